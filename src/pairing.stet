// Pairs one company's sales with the other's purchases. The surest rules go first, and each only
// looks at the documents that are still unpaired.
import ./amounts
import ./choices { Choices }
import ./documents { Documents, Rule, Scope }
import ./entries { Entry, Terms }
import ./netting
import ./references

// Lines that belong together. If it's :unpaired, they're one company's document.
pub type Match {
  pub readonly rule: Rule,
  pub readonly lines: List<Entry>,
  pub readonly by_hand: ProofOnly<List<Entry>>,  // those whose choices count
}
  // Several documents are never with several, and those that are paired by hand don't cancel.
  claim netting.has_one_document_on_a_side(@lines)
  claim not netting.could_cancel(@by_hand)

  // A line is only paired by hand if its own accountant chose that. Any other that's paired by
  // reference is there by its own, so `by_hand` leaves out none that a choice has moved.
  claim every line in @by_hand { @lines.has(line) and line.pair_with is not none }
  claim if @rule is :reference | :unpaired { netting.rest_share_a_reference(@lines, @by_hand) }

pub fn pair(lines: [Entry], terms: Terms) -> List<Match> {
  // No line is lost, counted twice or made up.
  claim every line: Entry { times_in(result, line) == lines.count(each => each == line) }

  // It's the finished matches that are judged, whatever rule made them. A barred one has a choice
  // to set aside, so this ends.
  var choices = Choices(lines)
  loop {
    invariant choices.is_for(lines)

    choices.follow_chains(lines)
    found = pair_documents(lines, choices, terms)
    by_head = lines_by_head(lines, found)
    barred = by_head.filter(together => choices.is_barred(lines, together))
    if barred.is_empty() { return gather(lines, choices, found, by_head) }
    for together in barred { choices.set_aside(together) }
  }
}

fn pair_documents(lines: [Entry], choices: Choices, terms: Terms) -> Documents {
  claim result.is_of(lines, choices)

  var found = Documents(lines, choices)

  // Books that agree as they stand mustn't be pulled apart by a line that's booked next month, so
  // each rule is first tried without those.
  for scope in Scope.all {
    by_reference(edit found, scope)
    by_listed_references(edit found, scope)
  }

  for scope in Scope.all { amounts.pair(edit found, scope, terms) }
  found
}

pub spec fn times_in(matches: [Match], line: Entry) -> Int {
  matches.sum(found => found.lines.count(each => each == line))
}

// What a choice has put under one reference is paired at once, whatever its month.
fn by_reference(edit found: Documents, scope: Scope) {
  for at in 0..found.all.size {
    if found.all[at].side != :sale or not found.is_unpaired(at) { continue }
    other = found.find_unpaired(:purchase, found.all[at].key) else continue
    if [at, other].all(each => found.all[each].has_lines(scope))
        or [at, other].any(each => found.all[each].has_choice) {
      found.join(at, [other], :reference)
    }
  }
}

// One company has a document for each bill, and the other has one that lists several.
fn by_listed_references(edit found: Documents, scope: Scope) {
  // A list that has found a bill in this month goes first for those in the next.
  for at in 0..found.all.size {
    if found.heads_match(at, :listed_references) { take_listed(edit found, at, scope) }
  }

  for at in 0..found.all.size {
    if found.is_unpaired(at) and found.all[at].has_lines(scope) {
      take_listed(edit found, at, scope)
    }
  }
}

fn take_listed(edit found: Documents, list: Size, scope: Scope) {
  side = found.all[list].side.opposite()
  named = references.names_in(found.all[list].key)
    .filter_map(name => found.find_unpaired(side, name))
    .filter(other => found.all[other].has_lines(scope))
  if not named.is_empty() { found.join(list, named, :listed_references) }
}

// Returns the positions of the lines in the match that each document heads.
fn lines_by_head(lines: [Entry], found: Documents) -> List<List<Size>> {
  claim is_by_head(result, lines, found)
  claim every line: Entry {
    times_at(result, lines, line) == lines.count(each => each == line)
  }

  var by_head = List.filled(found.all.size, List<Size>())
  for at in 0..lines.size {
    invariant is_by_head(by_head, lines, found)
    invariant every line: Entry {
      times_at(by_head, lines, line) == lines[..at].count(each => each == line)
    }

    by_head[found.head_for(at)].push(at)
  }

  by_head
}

spec fn is_by_head(by_head: [List<Size>], lines: [Entry], found: Documents) -> Bool {
  by_head.size == found.all.size and every head, together in by_head {
    every at in together {
      at < lines.size and at < found.position_for_line.size and found.head_for(at) == head
    }
  }
}

spec fn times_at(by_head: [List<Size>], lines: [Entry], line: Entry) -> Int {
  by_head.sum(together => together.count(at => lines.get(at) == line))
}

fn gather(
  lines: [Entry],
  choices: Choices,
  found: Documents,
  by_head: [List<Size>],
) -> List<Match> {
  proved require choices.is_for(lines),
    found.is_of(lines, choices),
    is_by_head(by_head, lines, found)
  proved require every together in by_head { choices.allows(lines, together) }
  claim every line: Entry { times_in(result, line) == times_at(by_head, lines, line) }

  var matches = List<Match>()
  for head, together in by_head {
    invariant every line: Entry {
      times_in(matches, line) == times_at(by_head[..head], lines, line)
    }

    if together.is_empty() { continue }
    matches.push(Match {
      rule: found.all[head].rule,
      lines: together.map(at => copy lines[at]),
      by_hand: proof_only(choices.by_hand(lines, together)),
    })
  }

  matches
}
