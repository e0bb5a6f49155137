// A statement is a pair of companies' differences for a month, in both directions of trade.
import codec
import sha256
import sql { Row }
import server/db { Tx }
import ./access { Pair }
import ./answers { Answer }
import ./capacity
import ./carrying
import ./companies { Company }
import ./converting
import ./entries { Entry }
import ./lines { Line }
import ./money { Currency, Money }
import ./months { Month }
import ./reconcile { Difference, Totals }

pub type Statement {
  // The largest unexplained ones come first, then timing, and then those that agree.
  pub readonly differences: List<Difference>,
  pub readonly totals: Totals,
  lines: Map<Int, Line>,
  answers: Map<Text, List<Answer>>,  // by their difference's id
}
  claim i128(@totals.gross_unexplained) == reconcile.gross_unexplained(@differences)

pub fn empty() -> Statement {
  Statement { differences: [], totals: Totals([]), lines: Map(), answers: Map() }
}

pub fn work_out(edit tx: Tx, edit month: Month, pair: Pair) -> Statement {
  open = carrying.open_lines(edit tx, month, pair)
  month.rates.include(
    edit tx,
    Set.of(open.filter_map(line => line.bill_currency.map(each => Text(each)))),
  )
  (first, second) = (month.company(pair.first), month.company(pair.second))
  var differences = one_way(month, open, first, second) + one_way(month, open, second, first)
  differences.sort_by(found => (-found.split.unexplained.abs(), -found.split.timing.abs()))

  var by_id = Map<Int, Line>()
  for line in take open { by_id[line.id] = line }

  totals = Totals(differences)
  Statement { totals, differences, lines: by_id, answers: answers.load(edit tx, pair) }
}

fn one_way(month: Month, open: [Line], seller: Company, buyer: Company) -> List<Difference> {
  billed = open.filter_map(line => {
    if line.seller() == seller.code { converting.entry(month, line, seller, buyer) } else { none }
  })

  // With no line in the books yet, there may be no closing rates either.
  if not billed.any(line => line.is_booked()) { return [] }
  reconcile.differences(billed, converting.terms(month, billed, seller, buyer))
}

// The stored line that an entry was made from.
pub fn Statement.line(self, entry: Entry) -> read Line { @lines[entry.id] }

pub fn Statement.answers_about(self, found: Difference) -> List<Answer> {
  if @answers.is_empty() { return [] }  // This saves hashing its lines.
  @answers.get(id_of(found)) else []
}

// Names a difference by its lines, so it keeps its id for just as long as it keeps those.
pub fn id_of(found: Difference) -> Text {
  ids = found.lines.map(line => line.id).sorted()
  codec.hex(sha256.sha256("{ids}")[..12])
}

pub fn Statement.can_be_carried(self) -> Bool {
  capacity.to_carry.holds(carrying.lines_to_carry(@differences), @lines)
}

// The currencies of the booked lines' foreign bills.
pub fn Statement.bill_currencies(self) -> List<Currency> {
  var currencies = Set<Currency>()
  for found in @differences {
    for line in found.lines {
      if line.is_booked() and line.bill.is_foreign { currencies.add(line.bill.currency) }
    }
  }

  currencies.keys()
}

pub fn Statement.has_closing_rates(self, month: Month, pair: Pair) -> Bool {
  if @differences.is_empty() { return true }

  own = [pair.first, pair.second].map(code => copy month.company(code).currency)
  (own + @bill_currencies()).all(
    currency => month.rates.has_one_dated(currency, month.name.last_day())
  )
}

// A statement without its details.
pub data Outcome is Row {
  totals: Totals,
  unexplained_limit: Money,
  open_differences: Int,
  all_differences: Int,
}

pub fn Statement.outcome(self, month: Month) -> Outcome {
  Outcome {
    totals: @totals,
    unexplained_limit: month.limit(),
    open_differences: @differences.count(found => found.is_open()),
    all_differences: @differences.size,
  }
}
