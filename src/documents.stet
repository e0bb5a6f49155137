// A document is one company's lines that have the same reference. Documents are what get paired.
import json { Json }
import time { Date }
import ./entries { Entry, Side }
import ./money { Thousandths }
import ./references

// Why documents were paired.
pub type Rule = unpaired | reference | listed_references | amount | sum
pub Rule is Json

// Which of a document's lines to add up.
pub type Scope = booked | with_next_month

pub data Total { worth: Thousandths = 0, lines: Size = 0 }

fn Total.add(edit self, line: Entry) {
  @worth += line.worth
  @lines += 1
}

pub data Document {
  side: Side,
  key: references.Key,
  date: Date,  // of its earliest line
  booked: Total = Total {},
  with_next_month: Total = Total {},

  // The position of the document that heads its match, which is its own until it's paired.
  head: Size,
  rule: Rule = :unpaired,
}

pub fn Document.total(self, scope: Scope) -> Total {
  match scope {
    :booked => @booked
    :with_next_month => @with_next_month
  }
}

fn Document.add(edit self, line: Entry) {
  if line.date < @date { @date = line.date }
  if line.is_booked() { @booked.add(line) }
  @with_next_month.add(line)
}

pub type Documents {
  pub readonly all: List<Document> = [],
  pub readonly position_for_line: List<Size> = [],
  positions: Map<(Side, references.Key), Size> = Map(),
}

pub fn Documents.new(lines: [Entry]) -> Documents {
  var found = Documents {}
  for index, key in pairing_keys(lines) {
    line = lines[index]
    at = found.positions.get_or_insert((line.side, copy key), found.all.size)
    if at == found.all.size {
      found.all.push(Document { side: line.side, key, date: line.date, head: at })
    }

    found.all[at].add(line)
    found.position_for_line.push(at)
  }

  found
}

// Returns the key that each line is paired under. A line's `pair_with` only counts while the sister
// has that reference, so nobody can use it to merge their own documents and net off their
// differences.
fn pairing_keys(lines: [Entry]) -> List<references.Key> {
  var keys = lines.map(line => references.key(line.reference))
  var first_with = Map<(Side, references.Key), Size>()
  for at, line in lines { _ = first_with.get_or_insert((line.side, copy keys[at]), at) }

  // One side goes first and the other follows it, so lines that choose each other end up together.
  for side in [Side.purchase, Side.sale] {
    for at, line in lines {
      if line.side != side { continue }
      chosen = references.key(line.pair_with else continue)
      if first_with.get((side.opposite(), chosen)) is some(other) { keys[at] = keys[other] }
    }
  }

  keys
}

pub fn Documents.is_unpaired(self, at: Size) -> Bool { @all[at].rule == :unpaired }

pub fn Documents.find_unpaired(self, side: Side, key: Str) -> Size? {
  at = try @positions.get((side, Text(key)))
  if @is_unpaired(at) { at } else { none }
}

// Pairs one document with some of the other company's. A match never has several documents from
// both companies, since their differences could then cancel.
pub fn Documents.join(edit self, head: Size, others: [Size], rule: Rule) {
  require @is_unpaired(head), not others.is_empty()
  require others.all(at => @is_unpaired(at) and @all[at].side != @all[head].side)

  @all[head].rule = rule
  for at in others {
    @all[at].head = head
    @all[at].rule = rule
  }
}
