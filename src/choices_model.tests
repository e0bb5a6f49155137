// A plain model of which choices count. It writes each choice in place of the line's reference,
// puts the lines under each chosen one together, and pairs the rest with no choices. Each line's id
// is its position.
import random
import ./entries { Entry, Side }
import ./pairing { pair }
import ./pairing_samples { books_per_seed, drawn_books, ids_in }
import ./references
import ./samples { one_currency }

// Returns the reference that a line's choice puts it under, if any.
fn destination(lines: [Entry], line: Entry) -> Text? {
  chosen = references.key(try line.pair_with)
  var named =
    lines.filter(other => other.side != line.side and references.key(other.reference) == chosen)
  if named.is_empty() { return none }
  if line.side == :purchase { return chosen }

  if named.any(other => other.period != :next_month) {
    named.retain(other => other.period != :next_month)
  }

  places = named.map(other => destination(lines, other) else copy chosen)
  if places.has(chosen) { return chosen }
  if places.all(place => place == places[0]) { places[0] } else { none }
}

fn with_choice_as_reference(lines: [Entry], line: Entry) -> Entry {
  Entry { ..copy line, reference: destination(lines, line) else line.reference, pair_with: none }
}

// Drops the choice of each purchase that would have no sale under the reference that it names.
fn without_strays(lines: [Entry]) -> List<Entry> {
  sold = lines
    .filter(line => line.side == :sale)
    .map(line => references.key(with_choice_as_reference(lines, line).reference))
  lines.map(line => {
    is_stray = line.side == :purchase
      and line.pair_with is some(chosen)
      and not sold.has(references.key(chosen))
    if is_stray { Entry { ..copy line, pair_with: none } } else { copy line }
  })
}

// Also drops the choice of each sale that has nowhere to go. A stray that has come back gives it
// somewhere, unless that would take it away from a purchase that has chosen it.
fn before_barring(lines: [Entry]) -> List<Entry> {
  kept = without_strays(lines)
  chosen = kept.filter(line => line.side == :purchase).filter_map(line => destination(kept, line))
  kept.map(line => {
    is_held = destination(lines, line) is none and chosen.has(references.key(line.reference))
    if is_held or destination(kept, line) is none {
      Entry { ..copy line, pair_with: none }
    } else {
      copy line
    }
  })
}

fn breaks_the_rule(lines: [Entry], ids: [Int]) -> Bool {
  var sides_with_several = 0
  for side in Side.all {
    own = ids.map(id => copy lines[id]).filter(line => line.side == side)
    names = Set.of(own.map(line => references.key(line.reference))).keys()
    if names.size >= 2 { sides_with_several += 1 }

    for counts_next_month in [true, false] {
      by_hand = own.filter(line => {
        destination(lines, line) is not none and (counts_next_month or line.period != :next_month)
      })

      totals = names.map(name => {
        by_hand.filter(line => references.key(line.reference) == name).sum(line => line.amount)
      })

      if totals.any(total => total > 0) and totals.any(total => total < 0) { return true }
    }
  }

  sides_with_several == 2
}

fn with_every_choice(lines: [Entry]) -> List<List<Int>> {
  moved = lines.map(line => with_choice_as_reference(lines, line))
  var by_hand = List<List<Int>>(), rest = List<Entry>()
  for line in moved {
    together = moved
      .filter(other => references.key(other.reference) == references.key(line.reference))
      .map(other => other.id)
    if together.any(id => destination(lines, lines[id]) is not none) {
      _ = by_hand.push_unique(together)
    } else {
      rest.push(line)
    }
  }

  (by_hand + ids_in(pair(rest, one_currency))).sorted()
}

fn plainly_paired(take lines: List<Entry>) -> List<List<Int>> {
  matches = with_every_choice(lines)
  barred = matches.filter(ids => breaks_the_rule(lines, ids))
  if barred.is_empty() { return matches }
  for ids in barred {
    for id in ids { lines[id].pair_with = none }
  }

  plainly_paired(lines)
}

test "the choices that count are those that a plain model keeps" (seed: Int) {
  var rng = random.new(seed)
  for _ in 0..books_per_seed {
    lines = drawn_books(edit rng)
    expect ids_in(pair(lines, one_currency)).sorted() == plainly_paired(before_barring(lines))
  }
}
