// Guesses where a missing line is. If my sister has none for my bill, it may have booked that with
// a third company.
import json { Json }
import time { Date }
import ./companies { Code, Company }
import ./entries { Side }
import ./lines { Line, Number }
import ./money { Amount, Currency }
import ./references

pub data Mark is Json { counterparty: Code, number: Number }

const max_days_apart = 31

// What the seller's and the buyer's lines for one bill have in common.
data Trace { key: references.Key, currency: Currency, amount: Amount }

fn trace_of(line: Line, owner: Company) -> Trace {
  Trace {
    key: references.key(line.reference),
    currency: line.bill_currency else owner.currency,
    amount: line.bill_amount else line.amount,
  }
}

// Looks for some of `own`'s lines in `sister`'s books. It only keeps the best line for each, since
// those books needn't fit in memory.
type Search {
  own: Company,
  sister: Company,

  // By the side and the bill that are looked for, and then by the number of the day.
  best: Map<(Side, Trace), Map<Int, Line?>>,
}

fn Search.new(lines: [Line], own: Company, sister: Company) -> Search {
  var best = Map<(Side, Trace), Map<Int, Line?>>()
  for line in lines {
    edit by_day = best.get_or_insert((line.side.opposite(), trace_of(line, own)), Map())
    by_day[line.date.day_number()] = none
  }

  Search { own, sister, best }
}

fn Search.consider(edit self, other: Line) {
  if other.company != @sister.code or other.counterparty == @own.code { return }

  edit by_day = @best.get((other.side, trace_of(other, @sister))) else return
  middle = Int(other.date.day_number())
  for day in middle - max_days_apart..=middle + max_days_apart {
    edit best = by_day.get(day) else continue
    if best is some(held) and rank(held, day) <= rank(other, day) { continue }
    best = other
  }
}

// The lowest is best. A company's ids with one sister are in the order of their upload.
fn rank(other: Line, day: Int) -> (Int, Str, Int) {
  ((other.date.day_number() - day).abs(), other.counterparty, other.id)
}

fn Search.mark(self, line: Line) -> Mark? {
  by_day = try @best.get((line.side.opposite(), trace_of(line, @own)))
  other = try try by_day.get(line.date.day_number())
  Mark { counterparty: other.counterparty, number: other.number }
}
