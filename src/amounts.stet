// Pairs documents whose references have nothing in common, but whose amounts agree.
import time { Date }
import ./documents { Documents, Rule, Scope }
import ./entries { Side, Terms }
import ./money { Thousandths }

// Any further apart, and equal amounts are likelier to be a coincidence or a monthly fee.
const max_days_apart = 31

// Some unpaired documents of one company, taken together.
data Lot { documents: List<Size>, worth: Thousandths, lines: Size, date: Date }

pub fn pair(edit found: Documents, scope: Scope, terms: Terms) {
  pair_lots(
    edit found,
    singles(found, :sale, scope),
    singles(found, :purchase, scope),
    terms,
    :amount,
  )
}

fn singles(found: Documents, side: Side, scope: Scope) -> List<Lot> {
  var lots = List<Lot>()
  for at, document in found.all {
    total = document.total(scope)
    if document.side == side and found.is_unpaired(at) and total.worth != 0 {
      lots.push(Lot {
        documents: [at],
        worth: total.worth,
        lines: total.lines,
        date: document.date,
      })
    }
  }

  lots
}

fn agree(a: Lot, b: Lot, terms: Terms) -> Bool {
  (a.worth - b.worth).abs() <= terms.slack(a.lines + b.lines)
}

// Pairs single documents with lots that agree with them. The nearest dates go first.
fn pair_lots(edit found: Documents, heads: [Lot], others: [Lot], terms: Terms, rule: Rule) {
  (heads_by_day, others_by_day) = (by_day(heads), by_day(others))
  for distance in 0..=max_days_apart {
    for day, on_day in heads_by_day {
      for other_day in [day + distance, day - distance] {
        if others_by_day.get(other_day) is some(near) {
          pair_sorted(edit found, on_day, near, terms, rule)
        }
      }
    }
  }
}

// Each day's lots are in order of worth.
fn by_day(lots: [Lot]) -> Map<Int, List<Lot>> {
  var days = Map<Int, List<Lot>>()
  for lot in lots.sorted_by(each => (each.date, each.worth)) {
    days.get_or_insert(lot.date.day_number(), []).push(lot)
  }

  days
}

fn pair_sorted(edit found: Documents, heads: [Lot], others: [Lot], terms: Terms, rule: Rule) {
  var i = 0, j = 0
  while i < heads.size and j < others.size {
    if not found.is_unpaired(heads[i].documents[0]) {
      i += 1
    } else if not found.is_unpaired(others[j].documents[0]) {
      j += 1
    } else if agree(heads[i], others[j], terms) {
      found.join(heads[i].documents[0], others[j].documents, rule)
    } else if heads[i].worth < others[j].worth {
      i += 1
    } else {
      j += 1
    }
  }
}
