// Decides what keeps a pair of companies from closing a month, and who has to act next.
import json { Json }
import ./access { Pair }
import ./answers { Answer }
import ./entries { Entry }
import ./money { Money }
import ./months { Month }
import ./reconcile { Difference }
import ./statements { Statement }

// The pair's two companies go by the order of their codes.
pub type Party = first | second | controller

pub fn Party.name_in(self, pair: Pair) -> Text {
  match self {
    :first => pair.first
    :second => pair.second
    :controller => access.controller_party
  }
}

fn Party.named(name: Str, pair: Pair) -> Party {
  if name == pair.first { :first } else if name == pair.second { :second } else { :controller }
}

// ## Whose turn a difference is

// It's nobody's unless some of it is unexplained.
pub fn next_party(statement: Statement, found: Difference, pair: Pair) -> Party? {
  if found.split.unexplained == 0 { return none }

  line = statement.line(found.lines[0])
  presumed = if is_seller_first(found.lines) { line.seller() } else { line.buyer() }
  given = statement.answers_about(found)
  opinions = Opinions {
    first: opinion(given, :first, pair),
    second: opinion(given, :second, pair),
    controller: opinion(given, :controller, pair),
  }

  whose_turn(opinions, Party.named(presumed, pair))
}

// The seller's bill is taken to be right, so the buyer goes first unless there's no bill, or only
// the seller has a line that's off rate.
fn is_seller_first(lines: [Entry]) -> Bool {
  lines.all(line => line.side == :purchase)
    or (lines.any(line => line.bill.is_off_rate)
      and not lines.any(line => line.side == :purchase and line.bill.is_off_rate))
}

fn opinion(given: [Answer], party: Party, pair: Pair) -> Party? {
  answer = try given.first_where(each => each.party == party.name_in(pair))
  Party.named(answer.must_adjust, pair)
}

// Which company each party has said must adjust for a difference.
data Opinions { first: Party?, second: Party?, controller: Party? }

// Returns who has to act on an unexplained difference. `presumed` does, until someone says
// otherwise.
fn whose_turn(opinions: Opinions, presumed: Party) -> Party {
  // The controller has the last word, and a disagreement is never left between the two companies.
  claim if opinions.controller is some(ruling) { result == ruling }
  claim if opinions.controller is none
      and opinions.first is some(one)
      and opinions.second is some(other) {
    result == if one == other { one } else { :controller }
  }

  if opinions.controller is some(ruling) { return ruling }
  if opinions.first is some(one) and opinions.second is some(other) and one != other {
    return :controller
  }

  opinions.first else opinions.second else presumed
}

// ## What keeps a pair from closing

pub type Obstacle = not_submitted(Party) | no_closing_rates | over_limit | too_much_to_carry

pub data Standing {
  has_first_submitted: Bool,
  has_second_submitted: Bool,
  has_closing_rates: Bool,
  gross_unexplained: Money,
  limit: Money,
  can_be_carried: Bool,  // if next month has room for what's still open
}

pub fn Standing.new(statement: Statement, month: Month, pair: Pair) -> Standing {
  claim result.gross_unexplained == statement.totals.gross_unexplained
    and result.limit == month.limit()
  claim result.can_be_carried == statement.can_be_carried()

  Standing {
    has_first_submitted: month.company(pair.first).has_submitted(month.name),
    has_second_submitted: month.company(pair.second).has_submitted(month.name),
    has_closing_rates: statement.has_closing_rates(month, pair),
    gross_unexplained: statement.totals.gross_unexplained,
    limit: month.limit(),
    can_be_carried: statement.can_be_carried(),
  }
}

// Returns the first thing that has to be dealt with before either company may close, or none if
// they may.
pub fn obstacle(standing: Standing) -> Obstacle? {
  claim (result is none)
    == (standing.has_first_submitted
      and standing.has_second_submitted
      and standing.has_closing_rates
      and standing.gross_unexplained <= standing.limit
      and standing.can_be_carried)

  if not standing.has_first_submitted { return :not_submitted(:first) }
  if not standing.has_second_submitted { return :not_submitted(:second) }
  if not standing.has_closing_rates { return :no_closing_rates }
  if standing.gross_unexplained > standing.limit { return :over_limit }
  if not standing.can_be_carried { return :too_much_to_carry }
  none
}

// ## Who acts next for a pair

pub type Action = submit | publish_rates | resolve | close
pub Action is Json

pub data Step { party: Party, action: Action }

// For a month that isn't frozen yet.
pub fn next_step(statement: Statement, month: Month, pair: Pair) -> Step? {
  found = obstacle(Standing(statement, month, pair)) else return closing_step(month, pair)
  step_past(found, Waiting(statement, pair))
}

// What's left to do once nothing is in the way, as in a frozen month. It's none if both have
// closed.
pub fn closing_step(month: Month, pair: Pair) -> Step? {
  for party in [Party.first, Party.second] {
    company = month.company(party.name_in(pair))
    if not company.has_closed(month.name) {
      return Step {
        party,
        action: if company.has_submitted(month.name) { :close } else { :submit },
      }
    }
  }

  none
}

fn step_past(found: Obstacle, waiting: Waiting) -> Step {
  // Nobody is told to resolve differences while more is waiting for someone else.
  claim if result.action == :resolve {
    every other: Party { waiting.on(other) <= waiting.on(result.party) }
  }

  match found {
    :not_submitted(party) => Step { party, action: :submit }
    :no_closing_rates => Step { party: :controller, action: :publish_rates }
    :over_limit | :too_much_to_carry => Step { party: waiting.busiest(), action: :resolve }
  }
}

// How much of the gross unexplained amount is waiting for each party.
data Waiting { first: Money = 0, second: Money = 0, controller: Money = 0 }

fn Waiting.new(statement: Statement, pair: Pair) -> Waiting {
  var waiting = Waiting {}
  for found in statement.differences {
    party = next_party(statement, found, pair) else continue
    amount = found.split.unexplained.abs()
    match party {
      :first => waiting.first += amount
      :second => waiting.second += amount
      :controller => waiting.controller += amount
    }
  }

  waiting
}

// Returns the party with the most. A tie goes to the first company, and then to the second.
fn Waiting.busiest(self) -> Party {
  if @first >= max(@second, @controller) {
    :first
  } else if @second >= @controller {
    :second
  } else {
    :controller
  }
}

spec fn Waiting.on(self, party: Party) -> Money {
  match party {
    :first => @first
    :second => @second
    :controller => @controller
  }
}
