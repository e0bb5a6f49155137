// Pairs documents whose references have nothing in common, but whose amounts agree.
import time { Date }
import ./documents { Documents, Rule, Scope }
import ./entries { Side, Terms }
import ./money { Currency, Thousandths }
import ./worth { Worth }

// Any further apart, and equal amounts are likelier to be a coincidence or a monthly fee.
const max_days_apart = 31

// Whether documents are compared by what their bills say, or by what their booked amounts are
// worth.
type Basis = bills | books

// Some unpaired documents of one company, taken together.
data Lot {
  documents: List<Size> = [],
  worth: Worth = Worth.of(0),
  currency: Currency,       // that `worth` is in
  rounded_lines: Size = 0,  // A bill's amount is exact, so it has none.
  date: Date,
}

fn Lot.add(edit self, other: Lot) {
  @documents.extend(other.documents)
  @worth.add(other.worth)
  @rounded_lines += other.rounded_lines
  if other.date > @date { @date = other.date }
}

pub fn pair(edit found: Documents, scope: Scope, terms: Terms) {
  for basis in bases(found, scope) {
    sales = singles(found, :sale, scope, basis, terms)
    pair_lots(edit found, sales, singles(found, :purchase, scope, basis, terms), terms, :amount)
  }

  for span in Span.all {
    for basis in bases(found, scope) {
      for side in Side.all {
        others = batches(summable(found, side.opposite(), scope, basis, terms), span)
        pair_lots(edit found, singles(found, side, scope, basis, terms), others, terms, :sum)
      }
    }
  }

  for basis in bases(found, scope) {
    for side in Side.all { pair_combinations(edit found, side, scope, basis, terms) }
  }
}

// With no foreign bill left, the bills are the books. A rule mustn't then be tried twice, since its
// second try could find sums among what its first had left.
fn bases(found: Documents, scope: Scope) -> List<Basis> {
  if found.all.any(each => each.rule == :unpaired and each.total(scope).has_foreign_bill) {
    [:bills, :books]
  } else {
    [:books]
  }
}

fn singles(found: Documents, side: Side, scope: Scope, basis: Basis, terms: Terms) -> List<Lot> {
  var lots = List<Lot>()
  for at, document in found.all {
    if document.side != side or not found.is_unpaired(at) { continue }
    total = document.total(scope)
    (currency, worth, rounded_lines): (Currency, Worth, Size) = match basis {
      :bills => (total.bill_currency else continue, Worth.of(total.bill_amount), 0)
      :books => (terms.seller_currency, total.worth, total.lines)
    }

    if worth.sign() != 0 {
      lots.push(Lot { documents: [at], currency, worth, rounded_lines, date: document.date })
    }
  }

  lots
}

fn agree(a: Lot, b: Lot, terms: Terms) -> Bool {
  (a.worth.rounded() - b.worth.rounded()).abs() <= terms.slack(a.rounded_lines + b.rounded_lines)
    and a.currency == b.currency
}

// Bills only agree exactly, so their currency is just needed to break a tie.
fn Lot.is_before(self, other: Lot) -> Bool {
  (@worth.rounded(), @currency[..]) < (other.worth.rounded(), other.currency[..])
}

// Pairs single documents with lots that agree with them. The nearest dates go first.
fn pair_lots(
  edit found: Documents,
  take heads: List<Lot>,
  take others: List<Lot>,
  terms: Terms,
  rule: Rule,
) {
  (heads_by_day, others_by_day) = (by_day(heads), by_day(others))
  for distance in 0..=max_days_apart {
    for day, on_day in heads_by_day {
      for other_day in [day + distance, day - distance] {
        if others_by_day.get(other_day) is some(near) {
          pair_sorted(edit found, on_day, near, terms, rule)
        }
      }
    }
  }
}

// Each day's lots are in order of worth, and then of currency.
fn by_day(take lots: List<Lot>) -> Map<Int, List<Lot>> {
  lots.sort_by(each => (each.date, each.worth.rounded(), each.currency[..]))
  var days = Map<Int, List<Lot>>()
  for lot in take lots { days.get_or_insert(lot.date.day_number(), []).push(lot) }

  days
}

fn pair_sorted(edit found: Documents, heads: [Lot], others: [Lot], terms: Terms, rule: Rule) {
  var i = 0, j = 0
  while i < heads.size and j < others.size {
    if not found.is_unpaired(heads[i].documents[0]) {
      i += 1
    } else if not found.is_unpaired(others[j].documents[0]) {
      j += 1
    } else if agree(heads[i], others[j], terms) {
      found.join(heads[i].documents[0], others[j].documents, rule)
    } else if heads[i].is_before(others[j]) {
      i += 1
    } else {
      j += 1
    }
  }
}

// ## One document for several
// Bills are only added to bills, and credit notes to credit notes. Otherwise a pair of opposite
// mistakes could vanish into any sum.

// A document that next month's lines turn from one into the other would still cancel the rest of a
// sum in this month's figures, so it's left out. So is one that's billed as one and booked as the
// other, since a sum of bills may yet be split by the books.
fn summable(found: Documents, side: Side, scope: Scope, basis: Basis, terms: Terms) -> List<Lot> {
  var lots = singles(found, side, scope, basis, terms)
  lots.retain(lot => {
    booked = found.all[lot.documents[0]].booked
    opposite = -lot.worth.sign()
    booked.worth.sign() != opposite and (basis == :books or booked.bill_amount.sign() != opposite)
  })

  lots
}

// How much a company may book as one line.
type Span = day | week | month

fn Span.start(self, date: Date) -> Date {
  match self {
    :day => date
    :week => date.monday()
    :month => date.with_day(1)
  }
}

fn batches(lots: [Lot], span: Span) -> List<Lot> {
  var spans = Map<(Date, Bool, Currency), Lot>()
  for lot in lots {
    key = (span.start(lot.date), lot.worth.sign() > 0, copy lot.currency)
    spans.get_or_insert_by(key, () => Lot { currency: lot.currency, date: lot.date }).add(lot)
  }

  spans.values().filter(batch => batch.documents.size > 1)
}

// Among more documents than these, the search is slow, and some sum would fit by chance.
const max_searched = 200
const max_combined = 12

// Pairs a document with the only combination of the other company's that adds up to it.
fn pair_combinations(edit found: Documents, side: Side, scope: Scope, basis: Basis, terms: Terms) {
  heads = singles(found, side, scope, basis, terms)
  others = summable(found, side.opposite(), scope, basis, terms)
  if heads.size + others.size > max_searched { return }

  for head in heads {
    candidates =
      others.filter(other => found.is_unpaired(other.documents[0]) and is_candidate(other, head))
    if candidates.size <= max_combined
        and only_combination(head, candidates, terms) is some(chosen) {
      found.join(head.documents[0], chosen, :sum)
    }
  }
}

fn is_candidate(lot: Lot, whole: Lot) -> Bool {
  (some_of, all_of) = (lot.worth.rounded(), whole.worth.rounded())
  (0 < some_of < all_of or all_of < some_of < 0)
    and lot.currency == whole.currency
    and time.days_between(lot.date, whole.date).abs() <= max_days_apart
}

// Some of the candidates. Each is rounded by itself, since there are too few for that to exceed
// their allowance.
data Combination {
  positions: Int = 0,  // a bit for each
  amount: Thousandths = 0,
  rounded_lines: Size = 0,
}

fn Combination.plus(self, other: Combination) -> Combination {
  Combination {
    positions: @positions | other.positions,
    amount: @amount + other.amount,
    rounded_lines: @rounded_lines + other.rounded_lines,
  }
}

// A table does this for every unpaired document in the group. So it only lists the combinations of
// each half of the candidates, and puts together those that come near the whole.
fn only_combination(whole: Lot, candidates: [Lot], terms: Terms) -> List<Size>? {
  half = candidates.size / 2
  (firsts, seconds) =
    (combinations(candidates, 0, half), combinations(candidates, half, candidates.size))
  target = whole.worth.rounded()
  most_slack =
    terms.slack(whole.rounded_lines + candidates.sum(candidate => candidate.rounded_lines))

  var only: Combination? = none, end = seconds.size
  for first in firsts {
    while end > 0 and first.amount + seconds[end - 1].amount > target + most_slack { end -= 1 }
    for second in reverse seconds[..end] {
      both = first.plus(second)
      if both.amount < target - most_slack { break }
      if (both.amount - target).abs() <= terms.slack(whole.rounded_lines + both.rounded_lines)
          and both.positions.count_ones() > 1 {
        if only is not none { return none }
        only = both
      }
    }
  }

  chosen = (try only).positions
  var documents = List<Size>()
  for at, candidate in candidates {
    if (chosen >> at) & 1 == 1 { documents.extend(candidate.documents) }
  }

  documents
}

// Returns every combination of the candidates in a range of positions, in order of amount.
fn combinations(candidates: [Lot], start: Size, end: Size) -> List<Combination> {
  var all: List<Combination> = [Combination {}]
  for at in start..end {
    (amount, rounded_lines) = (candidates[at].worth.rounded(), candidates[at].rounded_lines)
    candidate = Combination { positions: 1 << at, amount, rounded_lines }
    all = with_and_without(all, candidate)
  }

  all
}

// Adding a candidate keeps them in order, so the two lists only have to be merged.
fn with_and_without(sorted: [Combination], candidate: Combination) -> List<Combination> {
  var merged = List<Combination>(), next = 0
  merged.reserve(2 * sorted.size)
  for each in sorted {
    larger = each.plus(candidate)
    while next < sorted.size and sorted[next].amount < larger.amount {
      merged.push(sorted[next])
      next += 1
    }

    merged.push(larger)
  }

  merged.extend(sorted[next..])
  merged
}
