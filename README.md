# Sister Company Reconciliation

An HTTP service, on Postgres, that pairs one subsidiary's sales lines with another's purchase lines,
and explains the differences before either can close the month.

Each month, accountants upload their own company's lines. The service pairs them, and splits each
difference into **timing**, **exchange** and **unexplained**. The controller's table shows every
pair of companies, and who has to act next. A company submits the month when its lines are all in,
and can close it once each of its pairs is within the limit. NOTES.md has the rules in detail.

## Running it
    stet build
    export ADMIN_TOKEN=$(openssl rand -hex 16)   # the first controller's token
    kit/bin/with-database tmp/main               # with a development database

It listens on 127.0.0.1:8080, unless you set `HOST` and `PORT`. In production, run the program by
itself, with `DATABASE_URL` (Postgres 14 or later) and `HOSTS` (its host names). It creates its own
tables, and several copies can share them.

## A month, from start to close
In another shell that has the same `ADMIN_TOKEN`:

```sh
as() { token=$1; path=$2; shift 2; curl -s "127.0.0.1:${PORT:-8080}$path" -H "Authorization: Bearer $token" "$@"; }
hire() {
  id=$(as $ADMIN_TOKEN /accounts --json '{"name":"'$1'","role":"accountant","company":"'$2'"}' | tr -dc 0-9)
  as $ADMIN_TOKEN /accounts/$id/token -X POST | cut -d'"' -f4
}

as $ADMIN_TOKEN /group -X PUT --json '{"currency":"EUR","unexplained_limit":50}'
as $ADMIN_TOKEN /companies --json '{"code":"DE","name":"Acme GmbH","currency":"EUR","first_month":"2026-11"}'
as $ADMIN_TOKEN /companies --json '{"code":"US","name":"Acme Inc","currency":"USD","first_month":"2026-11"}'
as $ADMIN_TOKEN /rates -X PUT --json '{"rates":[{"currency":"USD","date":"2026-11-01","rate":0.8},
  {"currency":"USD","date":"2026-11-30","rate":0.9}]}'
DE=$(hire Greta DE); US=$(hire Sam US)

as $DE /lines/csv --data-binary 'number,counterparty,side,reference,date,amount
1,US,sale,INV-1,2026-11-10,800
2,US,sale,INV-2,2026-11-30,450
3,US,sale,INV-3,2026-11-12,160'
as $US /lines/csv --data-binary 'number,counterparty,side,reference,date,amount
a,DE,purchase,inv001,2026-11-11,1000
b,DE,purchase,PO 77,2026-12-02,500
c,DE,purchase,inv003,2026-11-12,100'
as $DE /months/2026-11/submit -X POST; as $US /months/2026-11/submit -X POST

as $ADMIN_TOKEN /months/2026-11         # 420.00 = 450.00 timing - 110.00 exchange + 80.00 unexplained
as $DE /months/2026-11/close -X POST    # 409 over_limit, and the table says that US is next
as $US /months/2026-11/pairs/DE/US      # INV-3 comes first
as $US /adjustments --json '{"number":"J1","counterparty":"DE","side":"purchase","reference":"inv003",
  "date":"2026-11-12","amount":100,"reason":"The second page was missed"}'
as $DE /months/2026-11/close -X POST; as $US /months/2026-11/close -X POST
as $ADMIN_TOKEN /months/2026-11         # "can_group_report":true
```

## Foreign bills
A line or an adjustment may say what its bill does, in `bill_currency` and `bill_amount`. In CSV those
columns are optional, and their cells may be empty. Their headings have to be spelled just so, or they're
ignored. A line without them is billed in its company's currency, at its `amount`.

A difference **goes by its bills** if both companies have lines in it, all billed in one currency and
none off rate. (NOTES.md has the whole test.) The gap between the bills is then timing or unexplained,
at that currency's closing rate, and the rest is exchange. So a sale of €9,000 agrees with a purchase of
$10,000 that's billed at €9,000. Any other difference **goes by the books**, and its purchases are
converted at the controller's rates. Pairing tries each rule for amounts on the bills first.

A line is **off rate** if its amount differs from its bill's, at the controller's rates for its date, by
more than the group's `rate_tolerance` plus one smallest unit. That starts at 5%. A pair's report marks
such a line `"off_rate":true`. If only the seller has one in an unexplained difference, it acts first.

**A booking error within the tolerance passes as exchange.** With the dollar at 0.90, a bill of €900 can
be booked as $1,050.01 with nothing unexplained. Each line has that allowance, and so does its reversal.

**A correction needs bill figures too.** Without them it's billed in its company's currency, so a foreign
bill's whole difference goes by the books again, and what the bank's rate changed is unexplained.

**A difference that goes by the books ignores its bills.** If its booked amounts agree, nothing is
unexplained, even where the bills differ. An off-rate mark alone doesn't stop a close.

## Pairing by hand
An accountant can say which of the sister's references one of their own lines belongs with. That can
pair one document with one, or several bills with one.

The service decides which choices count in five steps. The order of the uploads never matters.

1. **Purchases move.** Each goes to the reference that it names, if the seller has an open line with that one.
2. **Sales move.** Each goes to the reference that it names, if one of the buyer's purchases with that
   reference is still under it. If those have all gone to one other reference, the sale follows them. If they
   have gone to several, the sale is stranded, and stays under its own. Next month's purchases only count
   here if none with that reference is booked.
3. **Lone purchases return.** A purchase goes back to its own reference if no sale is now under the one that
   it chose. This is only judged once.
4. **Stranded sales join them.** A stranded sale goes to the reference that it names if one of its purchases
   has just returned there. It stays where it is if another purchase has chosen this sale's reference.
5. **Choices are barred** if they make a difference in which either of these is true:
   - Each company has lines of two or more references. Those are the lines' own references.
   - One company's lines that are paired by hand, added up by their own reference, give both a total above
     zero and a total below zero. The totals are taken with next month's lines, and without them.

   None of the choices on that difference's lines then counts. If that makes another such difference, the same
   goes for it. A purchase that returns this way doesn't free a stranded sale until the buyer removes its choice.

A line whose choice doesn't count is paired as if it had none. The choice is still saved and shown, and it
counts once the obstacle is gone.

**A bill and its credit note, with one net purchase.** Say that DE has INV-1 for 1,000 and CN-2 for
-200, and FR has PO-7 for 800. If DE pairs both with PO-7, neither choice counts. So DE pairs only
CN-2 with PO-7, and FR pairs PO-7 with INV-1. That puts all three in one difference.

**The service can't tell whether a choice that passes this rule is true.** A wrong one can still
hide a difference. A pair's report shows each line's `pair_with`, for the controller to review.

## A bill that's booked with the wrong sister
Say that DE bills US, and US books that as FR's. The report of DE and US then marks DE's line with the
counterparty and number of US's:

    "booked_elsewhere":{"counterparty":"FR","number":"p1"}

That's looked for on each line of an `unpaired` difference with an unexplained part, among the sister's
lines with third companies. It needs the opposite side, the same reference (not `pair_with`), exactly the
same bill currency and amount, and a date at most 31 days away. Of several, it names the nearest in date.
A mark changes nothing else. A frozen month has none, but a line that's carried forward can have one.

**Only the controller and the company that booked the named line see a mark.** Here that's US. DE doesn't,
since the line is between US and FR.

**A mark is only a guess, and can be a coincidence.** US may really have a bill from FR with that reference
and amount. It's named even if it's paired where it is.

**Books in two currencies need bill figures to get one.** Nothing is converted, so a sale of €900 only
finds a purchase of $1,000 if one of them says what the bill does.

## Reversals and credit notes
Where a difference goes by its bills, a reversal just counts at its bill amount. This section is about
those that go by the books.

Within a difference, each day's purchases are added up, and the days are taken in order, next month's
included. A day whose total has the opposite sign to what's left of the earlier days undoes them,
latest first, at their rates. Any remainder goes at its own day's rates. So $1,000 at 0.90, then $500
at 0.80 and then -$700 leave $800 at 0.90.

Real credit notes are the exception. Where the seller has lines of both signs in the difference, a
purchase below zero that equals one of them at its own date's rates, within two lines' rounding, keeps
those rates and is left out of the days' totals. Each of the seller's lines serves once, for the
earliest purchase.

This doesn't change which lines are paired, or a difference whose purchases all have one sign. A
purchase that was settled when its month closed is in no later difference, so it can't be undone there.

**A correction must use the original line's rate, or the rate's movement on it is unexplained.** Say
that a bill of €720 was booked as $1,000 at 0.90, and the dollar is now 0.80. Then -$200 puts it right.
Converting the extra €180 at the new rate gives -$225, which leaves €22.50 unexplained.

## Routes
| Who | Route | Body, or what it does |
|-|-|-|
| Controller | `PUT /group` | `currency`, `unexplained_limit`, and `rate_tolerance` (0 to 25) to change that |
| | `POST /companies` | `code`, `name`, `currency`, `first_month`, and `decimals` if that isn't 2 |
| | `POST /accounts`, `GET /accounts` | `name`, `role` (`accountant` or `controller`), and an accountant's `company` |
| | `POST`, `DELETE /accounts/:id/token` | Replaces or revokes its token. For account 1, change `ADMIN_TOKEN` instead |
| | `PUT /rates` | `rates`, each a `currency`, a `date` and the `rate` of one unit in the group's currency |
| | `POST /months/:month/reopen/:company` | Reopens that company's latest closed month |
| Accountant | `POST /lines`, `POST /lines/csv` | `lines`, or CSV rows: `number`, `counterparty`, `side` (`sale` or `purchase`), `reference`, `date`, `amount`, and optionally `bill_currency` with `bill_amount` |
| | `POST /adjustments` | One line's fields, and a `reason` |
| | `POST /withdrawals` | `numbers` of uploaded lines to remove |
| | `PUT`, `DELETE /lines/:id/pairing` | `pair_with`, the sister's reference that this line belongs with |
| | `POST /months/:month/submit` | Says that the company's lines are all in |
| | `POST /months/:month/close` | Closes the month |
| Both | `GET /months/:month` | The table: totals for each pair, and the `next` party and action |
| | `GET /months/:month/pairs/:a/:b` | A pair's differences and their lines, worst first. Takes `offset` and `limit` |
| | `PUT /months/:month/pairs/:a/:b/answers/:difference` | Which company `must_adjust`, and a `note` |
| | `GET /lines` | Takes `company`, `counterparty` and `month` |
| | `GET /group`, `GET /companies`, `GET /rates/:currency` | |

An accountant sees only the pairs that their company is in. Lines, accounts and rates come in pages,
so pass a reply's `next` as `after`. Send amounts as numbers or strings. A report's figures are
strings, in the group's currency. A refusal has an `error`, and usually a `code` or a `field`. A
write takes an `idempotency-key` header. `GET /healthz` needs no token.

If a CSV file has a column named `currency` or `company`, each cell there must be empty, or the
caller's own currency or code. Case and surrounding spaces don't matter, in those headings or their
cells. Otherwise the whole file gets 400, naming the row and the column. Other columns are ignored.
JSON refuses unknown fields.

A group can have 300 companies, and a request 10,000 lines or 10 MB. A company can have 50,000 open
lines with each sister. A pair of that size takes about half a second to report, and holds a core
meanwhile. With the longest references, it takes up to 5 s and 800 MB. Other writes wait for a close.
Looking for lines that are booked elsewhere adds about half a second for each million that the sister has
around those dates, and about 6 s if they all have a missing line's amount.

**There's a limit to what a pair can carry into its next month.** An open difference carries all of its
lines, so one cent that's left unexplained carries every month's rent under that reference. A pair may carry:
- 2,000,000 lines,
- with 250,000 different references,
- and 400 MB (400,000,000 bytes) in their `number`, `reference`, `pair_with` and `reason`.

At 50,000 lines a month on each side, that's 20 months with short references, or 7 with the longest. A close
that would carry more gets 409 `too_much_to_carry`, with the `counterparty`, and the table says `resolve`.
Once enough of the open differences are put right, the month closes. A pair at all three limits takes up to
a minute and 6 GB to report or close, so give the server that much for each that's worked out at once. One
request may use 8 GB. Adjustments and choices are never refused for their size, so hundreds of thousands of
the longest, on top of such a pair, could still exceed that.

## What's proved
The proofs about figures and pairing start from the lines and rates that they're given. Giving them the
right ones is only tested: both directions of trade, which company is the seller, which month a line is
in, each rate and each smallest unit. So is telling whether two references are the same.

The figures
- Timing, exchange and unexplained add up exactly to each difference, and to a pair's total.
- A difference with lines from only one company is wholly unexplained.
- A difference has no timing part unless it has a line in this month and a line in the next.
- A line is billed as its bill figures say, or else in its company's currency at its amount. It's off
  rate just when its bill is foreign, and it's outside the group's tolerance at the rates for its date.
- A difference with a foreign bill goes by its bills just when it passes NOTES.md's test. Its timing and
  unexplained parts then add up to the gap between the booked bills, at their closing rate, to a cent.
  No more than that is unexplained, and both parts are zero if the bills agree. How much of the gap
  may be timing is only tested.
- Every other difference is split by the books, including any with no foreign bill, or with a booked line
  that's off rate.
- If the purchases total zero at the month's end, and the sales all have one sign and are billed in the
  seller's currency, nothing is exchange, apart from rounding.

A difference that's split by the books
- Each purchase is converted at the rates for its own date, and a difference at those for the month's
  last day.
- If the purchases all have one sign and come to exactly the sales at those rates, and both companies have
  lines, nothing is timing or unexplained, however many there are. With both signs, that's only tested.
- The purchases' **booked worth** is the sum of those conversions, rounded once to a thousandth, if they all
  have one sign or the books have one currency. Otherwise it follows the rule for reversals, which is only
  tested, and the next two rules take it on trust.
- Exchange is never more than the change from that worth to the month's end, plus rounding and a cent.
- Where both companies have lines, what's unexplained is at most the gap between the sales and that worth.
  It's at least that gap, less rounding and next month's net lines. Both hold to a cent. If rounding covers
  the gap, nothing is timing or unexplained.
- If the purchases total zero at the month's end, and the sales all have one sign, nothing is exchange,
  apart from rounding.
- Nothing is exchange between books in one currency.

Pairing and the limit
- Pairing puts each booked line that it's given in exactly one difference.
- No difference has several of one company's references together with several of the other's. For
  choices made by hand that's proved outright. That the automatic rules only join one document with
  the other company's is checked on every call.
- A company never has both a bill and a credit note paired by hand in one difference, with next month's
  lines or without. That only covers lines with a `pair_with` of their own. A bill and a credit note can
  still cancel if just one of them has that, if they share a reference, or if one line lists both.
- The amount that's held against the limit adds up every difference's unexplained part without its sign.
  A pair's month is only ever frozen when that's within the limit. That a company can't close until all its
  pairs are frozen isn't proved, but the database checks it on every close.
- The booked lines of every difference with a timing or an unexplained part are on the list to carry
  forward. So are those of a difference in which the other company only has next month's lines.
- A month is only frozen if that list passes the test of how much may be carried. The test itself, and that
  the next month then fits in memory, are only tested.
- Given the answers about a difference, the controller's decides whose turn it is. Without one, two
  companies that disagree pass it to the controller.

Lines that are booked elsewhere
- Of the sister's lines that a search is given, a mark names one with a third company that has the
  opposite side, the same reference and bill, and a date within 31 days. It's the nearest, then the first by
  code, then the one with the lowest id. A line that's searched for gets a mark if there's any such line.
  Which lines are searched for, reading the sister's, and putting each mark on its line are only tested.
- No route but a pair's report looks for marks, so the table, a close and an answer never do.

Every route, including any that's added later
- It only asks to write the lines of the signed-in accountant's company, and only asks to submit,
  close or answer as the caller. An upload or an adjustment puts that company and that accountant on
  each line.
- It only asks for a pair's lines, statements and answers if the caller is in that pair, or is a
  controller.
- It has taken its lock before it asks to write a line, an answer, a statement, a company, a rate or
  the limit.

Those last proofs (src/main.stet) stop at the functions in src/access.stet, since a proof can't see
what SQL does. They don't cover a function that's added there without a claim of its own. That only a
controller can change the limit, rates, companies and accounts, or reopen a month, isn't proved either.

## What's checked at run time
The database refuses a close that lacks a frozen statement for each sister, a statement that's over
its limit or doesn't add up, a change to a statement or its differences, a change to a line's figures,
a line that's added to or removed from a closed month, and a line that isn't added by one of its
company's accountants. Each write of a line is limited to the caller's company.

## What's only tested
- Which lines are paired, how references are compared, and exactly how much of a difference is timing
  or exchange. Several months in a row are compared with plain models, in one currency and in two, and
  with bills in either or a third.
  Telling references apart is tried with every letter, mark, number, space, punctuation mark and symbol in
  Unicode. The search for a combination is compared with a plain one.
- That where a choice goes doesn't depend on the order of the lines, which is tried on shuffled books.
- That many small foreign lines are paired with their exact total.
- That next month's lines don't pull apart what references have paired in this month.
- That a sum never sets a bill against a credit note in the month's books, nor a sum of bills in those.
- That splitting by the books ignores bill figures, and that books without any are paired as before.
- Refusing bad bill figures, the closing rates that bills need and that a close fixes, and that a seller
  with an off-rate line acts first.
- That choices never put a company's documents together where its sister has no line, and that those
  which keep the rules do count. Both are tested on drawn books and against a plain model.
- That a `booked_elsewhere` mark changes nothing else in a report, goes once its line is withdrawn, isn't
  frozen, and isn't shown to a company outside the named line's pair.
- That a row which is marked with another company or currency is refused.
- Counting a company's lines with each sister, for their ids. It's proved that different companies or
  counts never give the same id.
- Finding a month's lines, rates and answers, and saving and showing its figures.
- That a token finds its own account, and that src/access.stet's statements reach just the rows that
  they should. A test tries every route as an outsider, and as each side of a pair.
- That no reply depends on another pair's data. A month is played with and without their dealings, and
  every route has to give an outsider the same status and body. How long a reply takes isn't covered.
  Lines that were stored when ids came from one sequence keep them, gaps and all.
- Requests that race. A close is overlapped with ten kinds of write, at each of their statements, and
  the outcome has to be as if they came in turn. Two races are also simulated in over 100 orders each.
- The largest inputs, on two copies of the server, and how long the search for combinations makes the table.
- Measuring what a pair carries, and that a pair at those limits can still close. The scripts in slow/ try
  the largest, and take minutes each, so the gate leaves them out. To run one on an empty database:
  `DATA=$(mktemp -d) PORT=8080 PROGRAM=tmp/main kit/bin/with-database slow/rent.py`.
