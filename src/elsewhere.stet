// Guesses where a missing line is. If my sister has none for my bill, it may have booked that with
// a third company.
import json { Json }
import server/db { Tx }
import server/row
import ./access { Pair, Viewer }
import ./companies { Code, Company }
import ./entries { Side }
import ./lines { Line, Number }
import ./money { Amount, Currency }
import ./months { Month }
import ./reconcile { Difference }
import ./references
import ./statements { Statement }

pub data Mark is Json { counterparty: Code, number: Number }

const max_days_apart = 31

// The lines to look for in some of a statement's differences. They're in those that are
// unexplained, and have nothing of the sister's.
pub fn missing_lines(statement: Statement, among: [Difference]) -> List<Line> {
  among.flat_map(found => {
    if found.rule != :unpaired or found.split.unexplained == 0 { return [] }
    found.lines.map(entry => copy statement.line(entry))
  })
}

// Returns the marks for some of a pair's lines, by their ids. A mark shows a line of another pair,
// so only the lines that the viewer may see are searched. A company's own lines then never have
// one.
pub fn marks(
  edit tx: Tx,
  viewer: Viewer,
  month: Month,
  pair: Pair,
  lines: [Line],
) -> Map<Int, Mark> {
  var found = Map<Int, Mark>()
  for code in [pair.first, pair.second] {
    (own, sister) = (month.company(code), month.company(pair.other_than(code)))
    missing = lines.filter(line => line.company == code)
    ids = similar_lines(edit tx, viewer, missing, own, sister)
    if ids.is_empty() { continue }

    var search = Search(missing, own, sister)
    for batch in ids.chunks(batch_size) {
      // The inner subquery hides how many there are, so Postgres goes by the primary key.
      rows = access.lines_seen_by(viewer).where("id in (select unnest((select {batch}::int8[])))")
      for other in tx.all<Line>("select * from {rows}") { search.consider(other) }
    }

    for line in missing { found[line.id] = search.mark(line) else continue }
  }

  found
}

// A sister may have millions of lines with third companies, so they're read this many at a time.
const batch_size = 10_000

// Returns the ids of the sister's lines that are worth reading. The database can't compare
// references, but it can leave out most lines by date and amount.
fn similar_lines(
  edit tx: Tx,
  viewer: Viewer,
  missing: [Line],
  own: Company,
  sister: Company,
) -> List<Int> {
  dates = missing.map(line => line.date)
  (first, last) = (dates.min() else return [], dates.max() else return [])
  amounts = Set.of(missing.map(line => line.bill_amount else line.amount)).keys()

  // Written this way, the amounts are always hashed. As a join, or with `= any`, Postgres may go
  // through them all for each line.
  row.required(tx.one<List<Int>>("""
    select coalesce(array_agg(id), '\{}') from {access.lines_seen_by(viewer)}
    where company = {sister.code} and counterparty <> {own.code}
      and date between {first}::date - {max_days_apart}::int and {last}::date + {max_days_apart}::int
      and (coalesce(bill_amount, amount) in (select unnest((select {amounts}::numeric[])))) is true
    """))
}

// All that a line in the sister's books has to agree on exactly.
data Trace { side: Side, key: references.Key, currency: Currency, amount: Amount }

fn trace_of(line: Line, owner: Company, side: Side) -> Trace {
  claim result == traced(line, owner, side)

  Trace {
    side,
    key: references.key(line.reference),
    currency: line.bill_currency else owner.currency,
    amount: line.bill_amount else line.amount,
  }
}

// The best line so far for each day that one is missing on, by the day's number.
type Days = Map<Int, Line?>

// Looks for some of `own`'s lines in `sister`'s books. It only keeps the best line for each, since
// those books needn't fit in memory.
type Search {
  own: Company,
  sister: Company,
  best: Map<Trace, Days>,
  seen: ProofOnly<List<Line>> = proof_only([]),
}
  // What's kept for a day has been seen, and fits.
  claim every trace, days in @best {
    every day, best in days {
      if best is some(held) {
        @seen.has(held) and has_trace(held, trace, @own, @sister) and is_near(held, day)
      }
    }
  }

  // Nothing better has been seen.
  claim every trace, days in @best {
    every day, best in days {
      every other in @seen {
        if has_trace(other, trace, @own, @sister) and is_near(other, day) {
          best is some(held) and goes_first(held, other, day)
        }
      }
    }
  }

fn Search.new(lines: [Line], own: Company, sister: Company) -> Search {
  claim result.own == own and result.sister == sister and result.seen.is_empty()
  claim every line in lines { is_sought(line, own, result.best) }

  var best = Map<Trace, Days>()
  for at, line in lines {
    invariant every earlier in lines[..at] { is_sought(earlier, own, best) }

    edit days = best.get_or_insert(trace_of(line, own, line.side.opposite()), Map())
    days[line.date.day_number()] = none
  }

  Search { own, sister, best }
}

fn Search.consider(edit self, other: Line) {
  claim @seen == old @seen + [other] and @own == old @own and @sister == old @sister
  claim every line: Line {
    is_sought(line, @own, @best) == is_sought(line, @own, old @best)
  }

  @seen = proof_only(@seen + [other])
  if other.company != @sister.code or other.counterparty == @own.code { return }
  if edit @best.get(trace_of(other, @sister, other.side)) is some(days) { offer(edit days, other) }
}

fn offer(edit days: Days, other: Line) {
  claim every day: Int {
    days.get(day) == after_offer((old days).get(day), other, day)
  }

  middle = Int(other.date.day_number())
  for day in middle - max_days_apart..middle + max_days_apart + 1 {
    invariant every each: Int {
      before = (old days).get(each)
      days.get(each) == if each < day { after_offer(before, other, each) } else { before }
    }

    edit best = days.get(day) else continue
    if best is some(held) and rank(held, day) <= rank(other, day) { continue }
    best = other
  }
}

// The lowest is best. A company's ids with one sister are in the order of their upload.
fn rank(other: Line, day: Int) -> (Int, Str, Int) {
  ((other.date.day_number() - day).abs(), other.counterparty, other.id)
}

fn Search.mark(self, line: Line) -> Mark? {
  spec its_day = line.date.day_number()

  // There's a mark if any line could be this one, and it names the best of those.
  claim if is_sought(line, @own, @best) and @seen.any(other => @could_be(line, other)) {
    result is not none
  }

  claim if result is some(mark) {
    any named in @seen {
      named.counterparty == mark.counterparty
        and named.number == mark.number
        and @could_be(line, named)
        and every other in @seen {
          if @could_be(line, other) { goes_first(named, other, its_day) }
        }
    }
  }

  days = try @best.get(trace_of(line, @own, line.side.opposite()))
  found = try try days.get(line.date.day_number())
  Mark { counterparty: found.counterparty, number: found.number }
}

// ## For the claims

// These three are the rules in README.md and NOTES.md, in their own words.
spec fn Search.could_be(self, line: Line, other: Line) -> Bool {
  other.company == @sister.code
    and other.counterparty != @own.code
    and other.side != line.side
    and references.key(other.reference) == references.key(line.reference)
    and (other.bill_currency else @sister.currency) == (line.bill_currency else @own.currency)
    and (other.bill_amount else other.amount) == (line.bill_amount else line.amount)
    and is_near(other, line.date.day_number())
}

spec fn is_near(other: Line, day: Int) -> Bool { day - 31 <= other.date.day_number() <= day + 31 }

spec fn goes_first(one: Line, other: Line, day: Int) -> Bool {
  lead = (other.date.day_number() - day).abs() - (one.date.day_number() - day).abs()
  if lead != 0 { return lead > 0 }
  if one.counterparty != other.counterparty { return one.counterparty < other.counterparty }
  one.id <= other.id
}

spec fn traced(line: Line, owner: Company, side: Side) -> Trace {
  Trace {
    side,
    key: references.key(line.reference),
    currency: line.bill_currency else owner.currency,
    amount: line.bill_amount else line.amount,
  }
}

spec fn has_trace(other: Line, trace: Trace, own: Company, sister: Company) -> Bool {
  other.company == sister.code
    and other.counterparty != own.code
    and traced(other, sister, other.side) == trace
}

spec fn is_sought(line: Line, own: Company, best: Map<Trace, Days>) -> Bool {
  best.get(traced(line, own, line.side.opposite())) is some(days)
    and days.has(line.date.day_number())
}

spec fn after_offer(before: Line??, other: Line, day: Int) -> Line?? {
  best = before else return none
  if not is_near(other, day) or (best is some(held) and goes_first(held, other, day)) {
    return before
  }

  some(some(other))
}
