// Decides what keeps a pair of companies from closing a month, and who has to act next.
import json { Json }
import ./access { Pair }
import ./money { Money }

// The pair's two companies go by the order of their codes.
pub type Party = first | second | controller

pub fn Party.name_in(self, pair: Pair) -> Text {
  match self {
    :first => pair.first
    :second => pair.second
    :controller => access.controller_party
  }
}

pub fn Party.named(name: Str, pair: Pair) -> Party {
  if name == pair.first { :first } else if name == pair.second { :second } else { :controller }
}

// Which company each party has said must adjust for a difference.
pub data Opinions { first: Party?, second: Party?, controller: Party? }

// Returns who has to act on an unexplained difference. `presumed` does, until someone says
// otherwise.
pub fn whose_turn(opinions: Opinions, presumed: Party) -> Party {
  // The controller has the last word, and a disagreement is never left between the two companies.
  claim if opinions.controller is some(ruling) { result == ruling }
  claim if opinions.controller is none
      and opinions.first is some(one)
      and opinions.second is some(other) {
    result == if one == other { one } else { :controller }
  }

  if opinions.controller is some(ruling) { return ruling }
  if opinions.first is some(one) and opinions.second is some(other) and one != other {
    return :controller
  }

  opinions.first else opinions.second else presumed
}

pub type Action = submit | publish_rates | resolve | close
pub Action is Json

pub data Step { party: Party, action: Action }

// How much of the gross unexplained amount is waiting for each party.
pub data Waiting { first: Money = 0, second: Money = 0, controller: Money = 0 }

pub fn Waiting.on(self, party: Party) -> Money {
  match party {
    :first => @first
    :second => @second
    :controller => @controller
  }
}

pub fn Waiting.add(edit self, party: Party, amount: Money) {
  match party {
    :first => @first += amount
    :second => @second += amount
    :controller => @controller += amount
  }
}

pub data Standing {
  has_first_submitted: Bool,
  has_second_submitted: Bool,
  has_closing_rates: Bool,
  gross_unexplained: Money,
  limit: Money,
  can_be_carried: Bool,  // if next month has room for what's still open
  waiting: Waiting,
}

// Returns what has to happen before either company may close, or none if they may.
pub fn obstacle(standing: Standing) -> Step? {
  claim (result is none)
    == (standing.has_first_submitted
      and standing.has_second_submitted
      and standing.has_closing_rates
      and standing.gross_unexplained <= standing.limit
      and standing.can_be_carried)

  // Nobody is told to resolve differences while more is waiting for someone else.
  claim if result is some(step) and step.action == :resolve {
    every other: Party {
      standing.waiting.on(other) <= standing.waiting.on(step.party)
    }
  }

  if not standing.has_first_submitted { return Step { party: :first, action: :submit } }
  if not standing.has_second_submitted { return Step { party: :second, action: :submit } }
  if not standing.has_closing_rates { return Step { party: :controller, action: :publish_rates } }
  if standing.gross_unexplained <= standing.limit and standing.can_be_carried { return none }

  waiting = standing.waiting
  party: Party = if waiting.first >= max(waiting.second, waiting.controller) {
    :first
  } else if waiting.second >= waiting.controller {
    :second
  } else {
    :controller
  }

  Step { party, action: :resolve }
}
