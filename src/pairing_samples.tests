// Helpers for the tests of pairing, amounts and choices.
import random
import ./entries { Entry, Side, Terms }
import ./pairing { Match, pair }
import ./samples { one_currency }

// Describes each match by its rule and its lines' references.
pub fn paired(lines: [Entry], terms: Terms = one_currency) -> List<Text> {
  pair(lines, terms)
    .map(found => "{found.rule.name}: {found.lines.map(line => copy line.reference).join(" ")}")
}

pub fn ids_in(matches: [Match]) -> List<List<Int>> {
  matches.map(found => found.lines.map(line => line.id))
}

pub fn choosing(line: Entry, reference: Str) -> Entry {
  Entry { ..copy line, pair_with: Text(reference) }
}

// Books in which about half of the lines have a choice. There are few references and amounts, so
// choices often meet, name a line that has moved itself, or leave lines to be paired by amount.
pub fn drawn_books(edit rng: random.Rng) -> List<Entry> {
  var lines = List<Entry>()
  for id in 0..rng.below(16) {
    side = Side.all[rng.below(2)]
    amount = samples.Books(rng.below(7) - 2)
    line = Entry { ..samples.entry(side, drawn_name(edit rng), amount, drawn_day(edit rng)), id }
    lines.push(if rng.below(2) == 0 { choosing(line, drawn_name(edit rng)) } else { line })
  }

  lines
}

pub fn drawn_name(edit rng: random.Rng) -> Str {
  names = ["A", "a", "B", "C", "D", "E", "A,B", "C;D"]
  names[rng.below(names.size)]
}

// One that's carried forward, in this month, or in the next.
pub fn drawn_day(edit rng: random.Rng) -> Int { [-5, 15, 15, 16, 40][rng.below(5)] }

pub const books_per_seed = 200
