// Works out a pair of companies' differences for a month, and adds them up.
import json { Json }
import sql { Row }
import ./documents { Rule }
import ./entries { Entry, Side, Terms }
import ./explain { Split }
import ./money { Money }
import ./netting
import ./pairing { Match }

pub type Difference {
  pub readonly rule: Rule,
  pub readonly lines: List<Entry>,
  by_hand: ProofOnly<List<Entry>>,
  pub readonly split: Split,
}
  // What's held against the limit keeps a match's rules, whatever makes it.
  claim netting.has_one_document_on_a_side(@lines)
  claim not netting.could_cancel(@by_hand)

fn Difference.new(take found: Match, terms: Terms) -> Difference {
  Difference {
    rule: found.rule,
    split: explain.split(found.lines, terms),
    by_hand: found.by_hand,
    lines: found.lines,
  }
}

// Whether it's carried into the next month. One company's lines may add up to nothing, and still be
// waiting for those that the other has booked there.
pub fn Difference.is_open(self) -> Bool {
  not @split.is_agreed() or @is_waiting_for(:sale) or @is_waiting_for(:purchase)
}

fn Difference.is_waiting_for(self, side: Side) -> Bool {
  @lines.any(line => line.side == side)
    and not @lines.any(line => line.side == side and line.is_booked())
}

// `lines` are one company's sales and the other's purchases.
pub fn differences(lines: [Entry], terms: Terms) -> List<Difference> {
  // Each line that's in the books at the month's end is in exactly one difference.
  claim every line: Entry {
    if line.period != :next_month { times_in(result, line) == lines.count(each => each == line) }
  }

  matches = pairing.pair(lines, terms)
  spec paired = matches
  var all = List<Difference>()
  for at, found in take matches {
    invariant every line: Entry {
      if line.period != :next_month { times_in(all, line) == pairing.times_in(paired[..at], line) }
    }

    if found.lines.any(line => line.is_booked()) { all.push(Difference(found, terms)) }
  }

  all
}

spec fn times_in(all: [Difference], line: Entry) -> Int {
  all.sum(found => found.lines.count(each => each == line))
}

pub data Totals is Json, Row {
  difference: Money,
  timing: Money,
  exchange: Money,
  unexplained: Money,

  // The unexplained parts with their signs left off. This is what's held against the limit.
  gross_unexplained: Money,
}

// What's over and what's under both count, so no difference makes up for another.
pub spec fn gross_unexplained(all: [Difference]) -> Int {
  all.sum(found => max(i128(found.split.unexplained), 0))
    - all.sum(found => min(i128(found.split.unexplained), 0))
}

pub fn Totals.new(all: [Difference]) -> Totals {
  claim result.timing + result.exchange + result.unexplained == result.difference
  claim result.difference == all.sum(found => found.split.difference)
  claim result.timing == all.sum(found => found.split.timing)
  claim result.exchange == all.sum(found => found.split.exchange)

  claim i128(result.gross_unexplained) == gross_unexplained(all)

  // No difference is hidden by the others.
  claim every found in all {
    -result.gross_unexplained <= found.split.unexplained <= result.gross_unexplained
  }

  Totals {
    difference: all.sum(found => found.split.difference),
    timing: all.sum(found => found.split.timing),
    exchange: all.sum(found => found.split.exchange),
    unexplained: all.sum(found => found.split.unexplained),
    gross_unexplained: all.sum(found => found.split.unexplained.abs()),
  }
}
