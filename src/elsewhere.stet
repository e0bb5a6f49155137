// Guesses where a missing line is. If my sister has none for my bill, it may have booked that with
// a third company.
import json { Json }
import server/db { Tx }
import server/row
import ./access { Pair, Viewer }
import ./companies { Code, Company }
import ./entries { Side }
import ./lines { Line, Number }
import ./money { Amount, Currency }
import ./months { Month }
import ./references

pub data Mark is Json { counterparty: Code, number: Number }

const max_days_apart = 31

// Returns the marks for some of a pair's lines, by their ids. A mark shows a line of another pair,
// so only the lines that the viewer may see are searched. A company's own lines then never have
// one.
pub fn marks(
  edit tx: Tx,
  viewer: Viewer,
  month: Month,
  pair: Pair,
  lines: [Line],
) -> Map<Int, Mark> {
  var found = Map<Int, Mark>()
  for code in [pair.first, pair.second] {
    (own, sister) = (month.company(code), month.company(pair.other_than(code)))
    missing = lines.filter(line => line.company == code)
    ids = similar_lines(edit tx, viewer, missing, own, sister)
    if ids.is_empty() { continue }

    var search = Search(missing, own, sister)
    for batch in ids.chunks(batch_size) {
      // The inner subquery hides how many there are, so Postgres goes by the primary key.
      rows = access.lines_seen_by(viewer).where("id in (select unnest((select {batch}::int8[])))")
      for other in tx.all<Line>("select * from {rows}") { search.consider(other) }
    }

    for line in missing { found[line.id] = search.mark(line) else continue }
  }

  found
}

// A sister may have millions of lines with third companies, so they're read this many at a time.
const batch_size = 10_000

// Returns the ids of the sister's lines that are worth reading. The database can't compare
// references, but it can leave out most lines by date and amount.
fn similar_lines(
  edit tx: Tx,
  viewer: Viewer,
  missing: [Line],
  own: Company,
  sister: Company,
) -> List<Int> {
  dates = missing.map(line => line.date)
  (first, last) = (dates.min() else return [], dates.max() else return [])
  amounts = Set.of(missing.map(line => line.bill_amount else line.amount)).keys()

  // Written this way, the amounts are always hashed. As a join, or with `= any`, Postgres may go
  // through them all for each line.
  row.required(tx.one<List<Int>>("""
    select coalesce(array_agg(id), '\{}') from {access.lines_seen_by(viewer)}
    where company = {sister.code} and counterparty <> {own.code}
      and date between {first}::date - {max_days_apart}::int and {last}::date + {max_days_apart}::int
      and (coalesce(bill_amount, amount) in (select unnest((select {amounts}::numeric[])))) is true
    """))
}

// What the seller's and the buyer's lines for one bill have in common.
data Trace { key: references.Key, currency: Currency, amount: Amount }

fn trace_of(line: Line, owner: Company) -> Trace {
  Trace {
    key: references.key(line.reference),
    currency: line.bill_currency else owner.currency,
    amount: line.bill_amount else line.amount,
  }
}

// Looks for some of `own`'s lines in `sister`'s books. It only keeps the best line for each, since
// those books needn't fit in memory.
type Search {
  own: Company,
  sister: Company,

  // By the side and the bill that are looked for, and then by the number of the day.
  best: Map<(Side, Trace), Map<Int, Line?>>,
}

fn Search.new(lines: [Line], own: Company, sister: Company) -> Search {
  var best = Map<(Side, Trace), Map<Int, Line?>>()
  for line in lines {
    edit by_day = best.get_or_insert((line.side.opposite(), trace_of(line, own)), Map())
    by_day[line.date.day_number()] = none
  }

  Search { own, sister, best }
}

fn Search.consider(edit self, other: Line) {
  if other.company != @sister.code or other.counterparty == @own.code { return }

  edit by_day = @best.get((other.side, trace_of(other, @sister))) else return
  middle = Int(other.date.day_number())
  for day in middle - max_days_apart..=middle + max_days_apart {
    edit best = by_day.get(day) else continue
    if best is some(held) and rank(held, day) <= rank(other, day) { continue }
    best = other
  }
}

// The lowest is best. A company's ids with one sister are in the order of their upload.
fn rank(other: Line, day: Int) -> (Int, Str, Int) {
  ((other.date.day_number() - day).abs(), other.counterparty, other.id)
}

fn Search.mark(self, line: Line) -> Mark? {
  by_day = try @best.get((line.side.opposite(), trace_of(line, @own)))
  other = try try by_day.get(line.date.day_number())
  Mark { counterparty: other.counterparty, number: other.number }
}
