// A document is one company's lines that have the same reference. Documents are what get paired.
import json { Json }
import time { Date }
import ./choices { Choices }
import ./entries { Entry, Side }
import ./money { Thousandths }
import ./references

// Why documents were paired.
pub type Rule = unpaired | reference | listed_references | amount | sum
pub Rule is Json

// Which of a document's lines to add up.
pub type Scope = booked | with_next_month

pub data Total { worth: Thousandths = 0, lines: Size = 0 }

fn Total.add(edit self, line: Entry) {
  @worth += line.worth
  @lines += 1
}

pub data Document {
  side: Side,
  key: references.Key,
  date: Date,  // of its earliest line
  booked: Total = Total {},
  with_next_month: Total = Total {},

  // The position of the document that heads its match, which is its own until it's paired.
  head: Size,
  rule: Rule = :unpaired,
}

pub fn Document.total(self, scope: Scope) -> Total {
  match scope {
    :booked => @booked
    :with_next_month => @with_next_month
  }
}

fn Document.add(edit self, line: Entry) {
  if line.date < @date { @date = line.date }
  if line.is_booked() { @booked.add(line) }
  @with_next_month.add(line)
}

pub type Documents {
  pub readonly all: List<Document> = [],
  pub readonly position_for_line: List<Size> = [],
  positions: Map<(Side, references.Key), Size> = Map(),
}

pub fn Documents.new(lines: [Entry], choices: Choices) -> Documents {
  var found = Documents {}
  for index, line in lines {
    key = Text(choices.key(index))
    at = found.positions.get_or_insert((line.side, copy key), found.all.size)
    if at == found.all.size {
      found.all.push(Document { side: line.side, key, date: line.date, head: at })
    }

    found.all[at].add(line)
    found.position_for_line.push(at)
  }

  found
}

// Returns the positions of the lines in each match, or in each document that's unpaired.
pub fn Documents.lines_by_match(self) -> List<List<Size>> {
  var by_head = Map<Size, List<Size>>()
  for line, at in @position_for_line { by_head.get_or_insert(@all[at].head, []).push(line) }
  by_head.values()
}

pub fn Documents.is_unpaired(self, at: Size) -> Bool { @all[at].rule == :unpaired }

pub fn Documents.find_unpaired(self, side: Side, key: Str) -> Size? {
  at = try @positions.get((side, Text(key)))
  if @is_unpaired(at) { at } else { none }
}

// Pairs one document with some of the other company's. A match never has several documents from
// both companies, since their differences could then cancel.
pub fn Documents.join(edit self, head: Size, others: [Size], rule: Rule) {
  require @is_unpaired(head), not others.is_empty()
  require others.all(at => @is_unpaired(at) and @all[at].side != @all[head].side)

  @all[head].rule = rule
  for at in others {
    @all[at].head = head
    @all[at].rule = rule
  }
}
