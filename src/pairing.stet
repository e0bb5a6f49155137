// Pairs one company's sales with the other's purchases. The surest rules go first, and each only
// looks at the documents that are still unpaired.
import ./amounts
import ./choices { Choices }
import ./documents { Documents, Rule }
import ./entries { Entry, Terms }
import ./references

// Lines that belong together. If it's :unpaired, they're one company's document.
pub data Match { rule: Rule, lines: List<Entry> }

pub fn pair(lines: [Entry], terms: Terms) -> List<Match> {
  // No line is lost, counted twice or made up.
  claim every line: Entry { times_in(result, line) == lines.count(each => each == line) }

  // Any rule can add lines to those that a choice put together, so it's the finished matches that
  // are judged. A barred one has a choice to set aside, so this ends.
  var choices = Choices(lines)
  loop {
    choices.follow_chains(lines)
    found = pair_documents(lines, choices, terms)
    barred = found.lines_by_match().filter(together => choices.is_barred(lines, together))
    if barred.is_empty() { return gather(lines, found) }
    for together in barred { choices.set_aside(together) }
  }
}

fn pair_documents(lines: [Entry], choices: Choices, terms: Terms) -> Documents {
  var found = Documents(lines, choices)
  by_reference(edit found)
  by_listed_references(edit found)

  // Books that agree as they stand mustn't be pulled apart by a line that's booked next month.
  amounts.pair(edit found, :booked, terms)
  amounts.pair(edit found, :with_next_month, terms)
  found
}

pub spec fn times_in(matches: [Match], line: Entry) -> Int {
  matches.sum(found => found.lines.count(each => each == line))
}

fn by_reference(edit found: Documents) {
  for at in 0..found.all.size {
    if found.all[at].side == :sale
        and found.find_unpaired(:purchase, found.all[at].key) is some(other) {
      found.join(at, [other], :reference)
    }
  }
}

// One company has a document for each bill, and the other has one that lists several.
fn by_listed_references(edit found: Documents) {
  for at in 0..found.all.size {
    if not found.is_unpaired(at) { continue }
    side = found.all[at].side.opposite()
    named =
      references.names_in(found.all[at].key).filter_map(name => found.find_unpaired(side, name))
    if not named.is_empty() { found.join(at, named, :listed_references) }
  }
}

// Puts each line in the match that its document's head stands for.
fn gather(lines: [Entry], found: Documents) -> List<Match> {
  claim every line: Entry { times_in(result, line) == lines.count(each => each == line) }

  var matches = found.all.map(document => Match { rule: document.rule, lines: [] })
  for at, line in lines {
    invariant every other: Entry {
      times_in(matches, other) == lines[..at].count(each => each == other)
    }

    matches[found.all[found.position_for_line[at]].head].lines.push(line)
  }

  matches.retain(each => not each.lines.is_empty())
  matches
}
