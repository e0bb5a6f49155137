// A document is one company's lines that have the same reference. Documents are what get paired.
import json { Json }
import time { Date }
import ./choices { Choices }
import ./entries { Entry, Side }
import ./money { Currency, Thousandths }
import ./references
import ./worth { Worth }

// Why documents were paired.
pub type Rule = unpaired | reference | listed_references | amount | sum
pub Rule is Json

// Which of a document's lines to add up.
pub type Scope = booked | with_next_month

pub data Total {
  worth: Worth = Worth.of(0),
  lines: Size = 0,
  bill_currency: Currency? = none,  // if those lines are all billed in one
  bill_amount: Thousandths = 0,
  has_foreign_bill: Bool = false,
}

fn Total.add(edit self, line: Entry) {
  if @lines == 0 { @bill_currency = line.bill.currency }
  if @bill_currency != line.bill.currency { @bill_currency = none }
  if line.bill.is_foreign { @has_foreign_bill = true }
  @bill_amount += line.bill.amount
  @worth.add(line.worth)
  @lines += 1
}

pub data Document {
  side: Side,
  key: references.Key,
  date: Date,  // of its earliest line
  booked: Total = Total {},
  with_next_month: Total = Total {},
  has_choice: Bool = false,  // if one of its lines is paired by hand

  // The position of the document that heads its match, which is its own until it's paired.
  head: Size,
  rule: Rule = :unpaired,
}

pub fn Document.total(self, scope: Scope) -> read Total {
  match scope {
    :booked => @booked
    :with_next_month => @with_next_month
  }
}

pub fn Document.has_lines(self, scope: Scope) -> Bool { @total(scope).lines > 0 }

fn Document.add(edit self, line: Entry) {
  if line.date < @date { @date = line.date }
  if line.is_booked() { @booked.add(line) }
  @with_next_month.add(line)
}

// What a line's document goes by.
pub spec data Label { side: Side, key: references.Key }

pub type Documents {
  pub readonly all: List<Document> = [],
  pub readonly position_for_line: List<Size> = [],
  pub readonly labels: ProofOnly<List<Label>> = proof_only([]),  // for each line
  positions: Map<(Side, references.Key), Size> = Map(),
}
  // Each line is in the document that has its label.
  claim @labels.size == @position_for_line.size
  claim every line, at in @position_for_line {
    at < @all.size and @all[at].side == @labels[line].side and @all[at].key == @labels[line].key
  }

  // A match's other documents are all the other company's.
  claim every at, document in @all {
    document.head < @all.size and (document.head == at or @all[document.head].side != document.side)
  }

  // They have its rule, and its key too if that's why they're there.
  claim every at, document in @all {
    if document.head != at {
      document.rule != :unpaired
        and document.rule == @all[document.head].rule
        and (document.rule != :reference or document.key == @all[document.head].key)
    }
  }

pub fn Documents.new(lines: [Entry], choices: Choices) -> Documents {
  claim result.is_of(lines, choices)

  var all = List<Document>(), position_for_line = List<Size>()
  var positions = Map<(Side, references.Key), Size>()
  spec var labels = List<Label>()
  for index, line in lines {
    invariant every label, at in positions {
      at < all.size and all[at].side == label.0 and all[at].key == label.1
    }

    key = Text(choices.key(index))
    spec labels = labels + [Label { side: line.side, key }]
    at = positions.get_or_insert((line.side, copy key), all.size)
    if at == all.size {
      all.push(Document { side: line.side, key, date: line.date, head: at })
    }

    all[at].add(line)
    if choices.is_counted(index) { all[at].has_choice = true }
    position_for_line.push(at)
  }

  Documents { all, position_for_line, labels: proof_only(labels), positions }
}

pub spec fn Documents.is_of(self, lines: [Entry], choices: Choices) -> Bool {
  @labels.size == lines.size and every at, label in @labels {
    label.side == lines[at].side and label.key == choices.key(at)
  }
}

// The position of the document that heads a line's match.
pub fn Documents.head_for(self, line: Size) -> Size { @all[@position_for_line[line]].head }

pub fn Documents.is_unpaired(self, at: Size) -> Bool { @all[at].rule == :unpaired }

pub fn Documents.heads_match(self, at: Size, rule: Rule) -> Bool {
  @all[at].head == at and @all[at].rule == rule
}

pub fn Documents.find_unpaired(self, side: Side, key: Str) -> Size? {
  at = try @positions.get((side, Text(key)))
  if @is_unpaired(at) { at } else { none }
}

// Pairs one document with some of the other company's, or with more of them. A match never has
// several documents from both companies, since their differences could then cancel.
pub fn Documents.join(edit self, head: Size, others: [Size], rule: Rule) {
  require @is_unpaired(head) or @heads_match(head, rule), not others.is_empty()
  require others.all(at => @is_unpaired(at) and @all[at].side != @all[head].side)
  require rule != :unpaired
  require rule != :reference or others.all(at => @all[at].key == @all[head].key)

  @all[head].rule = rule
  for done, at in others {
    invariant every other, document in @all {
      before = (old @all)[other]
      is_joined = others[..done].has(other)
      document.side == before.side
        and document.key == before.key
        and document.head == (if is_joined { head } else { before.head })
        and document.rule == (if is_joined or other == head { rule } else { before.rule })
    }

    @all[at].head = head
    @all[at].rule = rule
  }
}
