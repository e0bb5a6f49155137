# Sister Company Reconciliation

Companies under one owner bill each other, and their books must agree before the group can report. This HTTP
service, which keeps its data in Postgres, finds out where they don't agree, and who has to put that right.

Each month, every company's accountant uploads its sales and purchase lines, in its own currency. The
service pairs one company's sales with its sister's purchases, and splits each difference into three parts:

- **Timing** is what one company has booked this month, and the other books in the next.
- **Exchange** is what comes from exchange rates, and from rounding.
- **Unexplained** is the rest, on which the two companies really disagree.

The group's controller sets a limit on what a pair of companies may leave unexplained, and neither can close
the month while they are over it. The controller's table shows every pair, and who has to act next.

If you are new here, read these:
- [Running the server](#running-the-server)
- [Running a month](#running-a-month)
- [What is proved, and what is only tested](#what-is-proved-and-what-is-only-tested)
- [Known limits](#known-limits), and [limits on size](#limits-on-size)

Look up the [routes](#routes) and [the rules in detail](#the-rules-in-detail) when you need them. NOTES.md
has the rules that must always hold and the finer points, and AGENTS.md shows a programmer around the code.

## Running the server
These commands build the server, and start it in the background with a development database.

    stet build
    export ADMIN_TOKEN=$(openssl rand -hex 16)
    kit/bin/with-database tmp/main > server.log 2>&1 &

`ADMIN_TOKEN` is the first controller's token. After a few seconds, server.log says `ready`. The server then
listens on 127.0.0.1:8080, unless you set `HOST` and `PORT`. In production, run the program by itself, and
set `DATABASE_URL` (Postgres 14 or later) and `HOSTS` (its host names). It creates its own tables, and
several copies can share them.

## Running a month
This example takes a German and an American company through November 2026. Run it in the same shell, on a
database that is still empty. The replies are wrapped here to fit the page.

First, define two helpers. `call` sends a request with someone's token, and `hire` adds an accountant and
prints their token.

```sh
call() {
  token=$1 route=$2; shift 2
  curl -sS "127.0.0.1:${PORT:-8080}$route" -H "Authorization: Bearer $token" "$@" | awk 1
}
hire() {
  id=$(call $ADMIN_TOKEN /accounts --json '{"name":"'$1'","role":"accountant","company":"'$2'"}' | tr -dc 0-9)
  call $ADMIN_TOKEN /accounts/$id/token -X POST | cut -d'"' -f4
}
```

**1. The controller sets up the group.** It reports in euros, with a limit of 50. The dollar is worth 0.80
during the month, and 0.90 on its last day.

```sh
call $ADMIN_TOKEN /group -X PUT --json '{"currency":"EUR","unexplained_limit":50}'
call $ADMIN_TOKEN /companies --json '{"code":"DE","name":"Acme GmbH","currency":"EUR","first_month":"2026-11"}'
call $ADMIN_TOKEN /companies --json '{"code":"US","name":"Acme Inc","currency":"USD","first_month":"2026-11"}'
call $ADMIN_TOKEN /rates -X PUT --json '{"rates":[{"currency":"USD","date":"2026-11-01","rate":0.8},
  {"currency":"USD","date":"2026-11-30","rate":0.9}]}'
DE=$(hire Greta DE)
US=$(hire Sam US)
```

**2. Each accountant uploads their lines, and submits the month** to say that they are all in. US has booked
the first bill correctly, the second in December under a reference of its own, and only half of the third.

```sh
call $DE /lines/csv --data-binary 'number,counterparty,side,reference,date,amount
1,US,sale,INV-1,2026-11-10,800
2,US,sale,INV-2,2026-11-30,450
3,US,sale,INV-3,2026-11-12,160'
call $US /lines/csv --data-binary 'number,counterparty,side,reference,date,amount
a,DE,purchase,inv001,2026-11-11,1000
b,DE,purchase,PO 77,2026-12-02,500
c,DE,purchase,inv003,2026-11-12,100'
call $DE /months/2026-11/submit -X POST
call $US /months/2026-11/submit -X POST
```
```json
{"added":3,"unchanged":0}
{"added":3,"unchanged":0}
```

**3. The controller reads the table.** The books are 420.00 apart, and 80.00 of that is unexplained. That is
over the limit, so US has to act, and DE's close is refused.

```sh
call $ADMIN_TOKEN /months/2026-11
call $DE /months/2026-11/close -X POST
```
```json
{"month":"2026-11","currency":"EUR","can_group_report":false,"pairs":[{"companies":["DE","US"],
  "difference":"420.00","timing":"450.00","exchange":"-110.00","unexplained":"80.00",
  "gross_unexplained":"80.00","limit":"50.00","is_over_limit":true,"open_differences":2,"closed_by":[],
  "next":{"party":"US","action":"resolve"}}]}
{"error":"too much is unexplained with a sister","code":"over_limit","counterparty":"US"}
```

**4. US finds the difference, and adjusts its own side.** A pair's report lists the worst difference first,
with its lines. The command below only prints their references.

```sh
call $US '/months/2026-11/pairs/DE/US?limit=1' | grep -o '"reference":"[^"]*"'
call $US /adjustments --json '{"number":"J1","counterparty":"DE","side":"purchase","reference":"inv003",
  "date":"2026-11-12","amount":100,"reason":"The second page was missed"}'
```
```json
"reference":"INV-3"
"reference":"inv003"
{"id":2001000000004}
```

**5. Both companies close, and the group can report.** The month's figures are now frozen. The late bill is
still open, so it is carried into December.

```sh
call $DE /months/2026-11/close -X POST
call $US /months/2026-11/close -X POST
call $ADMIN_TOKEN /months/2026-11
```
```json
{"month":"2026-11","currency":"EUR","can_group_report":true,"pairs":[{"companies":["DE","US"],
  "difference":"330.00","timing":"450.00","exchange":"-120.00","unexplained":"0.00",
  "gross_unexplained":"0.00","limit":"50.00","is_over_limit":false,"open_differences":1,
  "closed_by":["DE","US"]}]}
```

## What is proved, and what is only tested
A proved rule holds for every input, and a tested one has held for the inputs that were tried. In short, it
is proved that a difference's parts add up, that no booked line is lost or counted twice in pairing, that no
pair's month is frozen over the limit, and that a route only asks to write the caller's own lines. Which
lines are paired, exactly how much is timing, and what the SQL does are only tested. `stet prove --thorough`
checks the proofs, and `stet test --thorough --scripts` runs the tests. The terms below are explained in
[the rules](#the-rules-in-detail).

### What is proved
The proofs about figures and pairing start from the lines and rates that they're given. Giving them the
right ones is only tested: both directions of trade, which company is the seller, which month a line is in,
each rate and each smallest unit. So is telling whether two references are the same.

This is proved of every difference's figures:
- Timing, exchange and unexplained add up exactly to each difference, and to a pair's total.
- A difference with lines from only one company is wholly unexplained.
- A difference has no timing part unless it has a line in this month and a line in the next.
- A line is billed as its bill figures say, or else in its company's currency at its amount. It's off rate
  just when its bill is foreign, and it's outside the group's tolerance at the rates for its date.
- A difference with a foreign bill goes by its bills just when it passes the test for that. Its timing and
  unexplained parts then add up to the gap between the booked bills, at their closing rate, to a cent. No
  more than that is unexplained, and both parts are zero if the bills agree. How much of the gap may be
  timing is only tested.
- Every other difference is split by the books, including any with no foreign bill, or with a booked line
  that's off rate.
- If the purchases total zero at the month's end, and the sales all have one sign and are billed in the
  seller's currency, nothing is exchange, apart from rounding.

This is proved of a difference that goes by the books:
- Each purchase is converted at the rates for its own date, and a difference at those for the month's last
  day.
- If the purchases all have one sign and come to exactly the sales at those rates, and both companies have
  lines, nothing is timing or unexplained, however many there are. With both signs, that's only tested.
- The purchases' **booked worth** is the sum of those conversions, rounded once to a thousandth, if they all
  have one sign or the books have one currency. Otherwise it follows the rule for reversals, which is only
  tested, and the next two rules take it on trust.
- Exchange is never more than the change from that worth to the month's end, plus rounding and a cent.
- Where both companies have lines, what's unexplained is at most the gap between the sales and that worth.
  It's at least that gap, less rounding and next month's net lines. Both hold to a cent. If rounding covers
  the gap, nothing is timing or unexplained.
- If the purchases total zero at the month's end, and the sales all have one sign, nothing is exchange,
  apart from rounding.
- Nothing is exchange between books in one currency.

This is proved of pairing and the limit:
- Pairing puts each booked line that it's given in exactly one difference.
- No difference has several of one company's references together with several of the other's. For choices
  made by hand that's proved outright. That the automatic rules only join one document with the other
  company's is checked on every call.
- A company never has both a bill and a credit note paired by hand in one difference, with next month's
  lines or without. That only covers lines with a `pair_with` of their own. A bill and a credit note can
  still cancel if just one of them has that, if they share a reference, or if one line lists both.
- The amount that's held against the limit adds up every difference's unexplained part without its sign. A
  pair's month is only ever frozen when that's within the limit. That a company can't close until all its
  pairs are frozen isn't proved, but the database checks it on every close.
- The booked lines of every difference with a timing or an unexplained part are on the list to carry
  forward. So are those of a difference in which the other company only has next month's lines.
- A month is only frozen if that list passes the test of how much may be carried. The test itself, and that
  the next month then fits in memory, are only tested.
- Given the answers about a difference, the controller's decides whose turn it is. Without one, two
  companies that disagree pass it to the controller.

This is proved of the search for lines that are booked elsewhere:
- Of the sister's lines that a search is given, a mark names one with a third company that has the opposite
  side, the same reference and bill, and a date within 31 days. It's the nearest, then the first by code,
  then the one with the lowest id. A line that's searched for gets a mark if there's any such line. Which
  lines are searched for, reading the sister's, and putting each mark on its line are only tested.
- No route but a pair's report looks for marks, so the table, a close and an answer never do.

This is proved of every route, including any that's added later:
- It only asks to write the lines of the signed-in accountant's company, and only asks to submit, close or
  answer as the caller. An upload or an adjustment puts that company and that accountant on each line.
- It only asks for a pair's lines, statements and answers if the caller is in that pair, or is a controller.
- It has taken its lock before it asks to write a line, an answer, a statement, a company, a rate or the
  limit.

Those last proofs (src/main.stet) stop at the functions in src/access.stet, since a proof can't see what SQL
does. They don't cover a function that's added there without a claim of its own. That only a controller can
change the limit, rates, companies and accounts, or reopen a month, isn't proved either.

### What is checked at run time
The database refuses a close that lacks a frozen statement for each sister, a statement that's over its
limit or doesn't add up, a change to a statement or its differences, a change to a line's figures, a line
that's added to or removed from a closed month, and a line that isn't added by one of its company's
accountants. Each write of a line is limited to the caller's company.

### What is only tested
These are tested, but not proved:
- Which lines are paired, how references are compared, and exactly how much of a difference is timing or
  exchange. Several months in a row are compared with plain models, in one currency and in two, and with
  bills in either or a third. Telling references apart is tried with every letter, mark, number, space,
  punctuation mark and symbol in Unicode. The search for a combination is compared with a plain one.
- That where a choice goes doesn't depend on the order of the lines, which is tried on shuffled books.
- That many small foreign lines are paired with their exact total.
- That next month's lines don't pull apart what references have paired in this month.
- That a sum never sets a bill against a credit note in the month's books, nor a sum of bills in those.
- That splitting by the books ignores bill figures, and that books without any are paired by their booked
  amounts alone.
- Refusing bad bill figures, the closing rates that bills need and that a close fixes, and that a seller
  with an off-rate line acts first.
- That choices never put a company's documents together where its sister has no line, and that those which
  keep the rules do count. Both are tested on drawn books and against a plain model.
- That a `booked_elsewhere` mark changes nothing else in a report, goes once its line is withdrawn, isn't
  frozen, and isn't shown to a company outside the named line's pair.
- That a row which names another company or currency is refused.
- Counting a company's lines with each sister, for their ids. It's proved that different companies or counts
  never give the same id.
- Finding a month's lines, rates and answers, and saving and showing its figures.
- That a token finds its own account, and that src/access.stet's statements reach just the rows that they
  should. A test tries every route as an outsider, and as each side of a pair.
- That no reply depends on another pair's data. A month is played with and without their dealings, and every
  route has to give an outsider the same status and body. How long a reply takes isn't covered. Lines that
  were stored when ids came from one sequence keep them, gaps and all.
- Requests that race. A close is overlapped with ten kinds of write, at each of their statements, and the
  outcome has to be as if they came in turn. Two races are also simulated in over 100 orders each.
- The largest inputs, on two copies of the server, and how long the search for combinations makes the table.
- That the example above gets the replies that it shows.
- Measuring what a pair carries, and that a pair at those limits can still close. The scripts in slow/ try
  the largest, and take minutes each, so the gate leaves them out. To run one on an empty database:
  `DATA=$(mktemp -d) PORT=8080 PROGRAM=tmp/main kit/bin/with-database slow/rent.py`.

## Known limits
Each of these follows from the rules, and has been left as it is. The first eight let a month close with a
real difference in it, so a controller should look out for them.

1. A buyer can settle a foreign bill by booking one cent. A large purchase and its reversal, each within the
   rate tolerance, can come to the whole bill in their bill figures, but to one cent in the books. The rest
   passes as exchange.
2. Bills can differ tenfold and still close, if the booked amounts agree. The line is marked off rate in the
   pair's report, but the table shows no sign of that.
3. The service can't tell whether a choice by hand is true. Moving a purchase from a bill that is over to
   one that is under cancels both differences. A pair's report shows each line's `pair_with`, for review.
4. A seller can turn a bill that its sister never booked into timing, by reversing it next month and pairing
   both lines with a purchase that already agrees.
5. A buyer can put any gap off by a month, by uploading next month's purchase, closing, and withdrawing it.
6. A buyer can put a bill off for good, and not just by a month. When it books the bill, it takes that
   amount off another one, and puts that back a month later, and so on. It is timing each month.
7. One line of 0 that lists both a bill and a credit note, such as `INV-2;CN-3`, cancels them against each
   other.
8. A booking error within the rate tolerance passes as exchange. With the dollar at 0.90, a bill of €900 can
   be booked as $1,050.01 with nothing unexplained.
9. One line of 0 undoes the controller's answer about a difference, since it changes that difference's
   lines.
10. The CSV headings `Bill_Currency` and `Bill_Amount` are ignored without a word, because of their
    capitals. Those lines have to be withdrawn and uploaded again to get their bill figures.
11. Cancelling a foreign bill that was settled in a closed month, without bill figures, leaves the rate's
    movement unexplained, which can block the close.
12. Next month's credit note can stop a month that agrees from closing. If both companies book it under a
    bill's reference, that bill is no longer paired by its amount.
13. Reversing an adjustment that lacked bill figures doesn't undo its harm. The difference still goes by the
    books.
14. A close of a later month can lock out a closing rate that another pair still needs. Only the rate that
    is already in force is then accepted, unless that later month is reopened.
15. A company that is added by mistake can't be removed. It stops the others from closing until it has an
    accountant who submits each month.
16. A large close can make other companies' writes fail. They wait for it, and after 30 s they get 503 and
    aren't saved. That has been seen with 28 sisters at 50,000 lines a side. Twenty refused closes of a pair
    with the most open lines, sent at once, hold writes up for as long, and so can one close of a pair that
    carries the most.

## Limits on size
| What | At most |
|-|-|
| Companies in a group | 300 |
| One request | 10,000 lines, or 10 MB |
| A company's open lines with one sister | 50,000 |
| Lines that a pair carries into its next month | 2,000,000 |
| Different references among those | 250,000 |
| Bytes in their `number`, `reference`, `pair_with` and `reason` | 400,000,000 |

A pair with the most open lines takes about half a second to report, and holds a core meanwhile. With the
longest references, it takes up to 5 s and 800 MB. Looking for lines that are booked elsewhere adds about
half a second for each million that the sister has around those dates, and about 6 s if they all have a
missing line's amount.

An open difference carries all of its lines, so one cent that is left unexplained carries every month's rent
under that reference. At 50,000 lines a month on each side, the limits allow 20 such months with short
references, or 7 with the longest. A close that would carry more gets 409 `too_much_to_carry`, with the
`counterparty`, and the table says `resolve`. Once enough of the open differences are put right, the month
closes.

A pair at all three limits on carrying takes up to a minute and 6 GB to report or close, so give the server
that much for each that is worked out at once. One request may use 8 GB. There is no quota on requests,
adjustments or choices, so hundreds of thousands of the longest of those, on top of such a pair, could still
exceed that.

## Routes
| Who | Route | Body, or what it does |
|-|-|-|
| Controller | `PUT /group` | `currency`, `unexplained_limit`, and `rate_tolerance` (0 to 25) to change that |
| | `POST /companies` | `code`, `name`, `currency`, `first_month`, and `decimals` if that isn't 2 |
| | `POST /accounts`, `GET /accounts` | `name`, `role` (`accountant` or `controller`), and an accountant's `company` |
| | `POST`, `DELETE /accounts/:id/token` | Replaces or revokes its token. For account 1, change `ADMIN_TOKEN` instead |
| | `PUT /rates` | `rates`, each a `currency`, a `date` and the `rate` of one unit in the group's currency |
| | `POST /months/:month/reopen/:company` | Reopens that company's latest closed month |
| Accountant | `POST /lines`, `POST /lines/csv` | `lines`, or CSV rows: `number`, `counterparty`, `side` (`sale` or `purchase`), `reference`, `date`, `amount`, and optionally `bill_currency` with `bill_amount` |
| | `POST /adjustments` | One line's fields, and a `reason` |
| | `POST /withdrawals` | `numbers` of uploaded lines to remove |
| | `PUT`, `DELETE /lines/:id/pairing` | `pair_with`, the sister's reference that this line belongs with |
| | `POST /months/:month/submit` | Says that the company's lines are all in |
| | `POST /months/:month/close` | Closes the month |
| Both | `GET /months/:month` | The table: totals for each pair, and the `next` party and action |
| | `GET /months/:month/pairs/:a/:b` | A pair's differences and their lines, worst first. Takes `offset` and `limit` |
| | `PUT /months/:month/pairs/:a/:b/answers/:difference` | Which company `must_adjust`, and a `note` |
| | `GET /lines` | Takes `company`, `counterparty` and `month` |
| | `GET /group`, `GET /companies`, `GET /rates/:currency` | |

An accountant sees only the pairs that their company is in. Lines, accounts and rates come in pages, so pass
a reply's `next` as `after`. Send amounts as numbers or strings. A report's figures are strings, in the
group's currency. A refusal has an `error`, and usually a `code` or a `field`. A write takes an
`idempotency-key` header. `GET /healthz` needs no token.

If a CSV file has a column named `currency` or `company`, each cell there must be empty, or the caller's own
currency or code. Case and surrounding spaces don't matter, in those headings or their cells. Otherwise the
whole file gets 400, which names the row and the column. The two bill columns are optional, and their cells
may be empty. Any other column is ignored, but JSON with an unknown field is refused.

## The rules in detail

### Pairing lines
The service pairs lines by their references, then by lists of references, and then by amounts and sums.
NOTES.md has the exact order. Where that goes wrong, an accountant can make a **choice**, by giving one of
their own lines the sister's reference as its `pair_with`. That can pair one document with one, or several
bills with one.

The service decides which choices count in five steps. The order of the uploads never matters.

1. **Purchases move.** Each goes to the reference that it names, if the seller has an open line with that
   one.
2. **Sales move.** Each goes to the reference that it names, if one of the buyer's purchases with that
   reference is still under it. If those have all gone to one other reference, the sale follows them. If
   they have gone to several, the sale is stranded, and stays under its own. Next month's purchases only
   count here if none with that reference is booked.
3. **Lone purchases return.** A purchase goes back to its own reference if no sale is now under the one that
   it chose. This is only judged once.
4. **Stranded sales join them.** A stranded sale goes to the reference that it names if one of its purchases
   has just returned there. It stays where it is if another purchase has chosen this sale's reference.
5. **Choices are barred** if they make a difference in which either of these is true:
   - Each company has lines of two or more references. Those are the lines' own references.
   - One company's lines that are paired by hand, added up by their own reference, give both a total above
     zero and a total below zero. The totals are taken with next month's lines, and without them.

   None of the choices on that difference's lines then counts. If that makes another such difference, the
   same goes for it. A purchase that returns this way doesn't free a stranded sale until the buyer removes
   its choice.

A line whose choice doesn't count is paired as if it had none. The choice is still saved and shown, and it
counts once the obstacle is gone.

A bill and its credit note can still go with one net purchase. Say that DE has INV-1 for 1,000 and CN-2 for
-200, and FR has PO-7 for 800. If DE pairs both with PO-7, neither choice counts. So DE pairs only CN-2 with
PO-7, and FR pairs PO-7 with INV-1. That puts all three in one difference.

### Explaining a difference
A difference is the sales less the purchases, both at the closing rates, which are those of the month's last
day. It is explained either by its bills or by the books.

A line or an adjustment may say what its bill does, in `bill_currency` and `bill_amount`. Without those
**bill figures**, it is billed in its company's currency, at its `amount`. A line is **off rate** if its
amount differs from its bill's, at the controller's rates for its date, by more than the group's
`rate_tolerance` plus one smallest unit. The tolerance starts at 5%, and each line has that allowance,
including a reversal. A pair's report marks such a line `"off_rate":true`, which doesn't stop a close by
itself.

**A difference goes by its bills** if all of these are true:
- Both companies have lines in it.
- Those lines are all billed in one currency, and none is off rate.
- If its booked purchases total zero, so do their bill amounts.

That test includes next month's lines, unless the booked ones pass it alone and their bill amounts agree.
The gap between the bills is then timing or unexplained, at their currency's closing rate, and the rest of
the difference is exchange. Nothing is allowed for rounding, and a reversal just counts at its bill amount.
So a sale of €9,000 agrees with a purchase of $10,000 that is billed at €9,000.

A correction to a foreign bill needs bill figures too. Without them it is billed in its company's currency,
and the whole difference goes by the books again.

**Any other difference goes by the books,** and its bill figures are ignored. The bill is taken to be in the
seller's currency, and each purchase is converted at the controller's rates for its own date. What those
explain is exchange. If a company books at its bank's rate instead, what that changes is unexplained.

**By the books, a reversal goes by the rates of what it undoes.** Each day's purchases are added up, and the
days are taken in order, next month's included. A day whose total has the opposite sign to what is left of
the earlier days undoes them, latest first, at their rates. Any remainder goes at its own day's rates. So
$1,000 at 0.90, then $500 at 0.80 and then -$700 leave $800 at 0.90. Lines are still paired at their own
dates' rates. A purchase that was settled when its month closed is in no later difference, so it can't be
undone there.

A correction therefore has to use the original line's rate. Say that a bill of €720 was booked as $1,000 at
0.90, and the dollar is now 0.80. Then -$200 puts it right. Converting the extra €180 at the new rate gives
-$225, which leaves €22.50 unexplained.

**A real credit note keeps its own date's rates,** and is left out of the days' totals. That is a purchase
below zero which equals one of the seller's lines at those rates, within two lines' rounding, in a
difference where the seller has lines of both signs. Each of the seller's lines serves once, for the
earliest purchase. A credit note that the buyer books in parts is taken for a reversal, and so is one whose
line in the seller's books was nearer to an earlier purchase. So books that only agree with every line at
its own date's rates can still have something unexplained.

### Finding a bill that is booked with the wrong sister
Say that DE bills US, and US books that as FR's. The report of DE and US then marks DE's line with the
counterparty and number of US's:

    "booked_elsewhere":{"counterparty":"FR","number":"p1"}

The service looks for that on each line of an `unpaired` difference that has an unexplained part, among the
sister's lines and adjustments with third companies. It needs the opposite side, the same reference (not
`pair_with`), exactly the same bill currency and amount, and a date at most 31 days away. Of several, it
names the nearest in date. Nothing is converted, so a sale of €900 only finds a purchase of $1,000 if one of
them has bill figures.

A mark is only a guess, since US may really have a bill from FR with that reference and amount. Only the
controller and the company that booked the named line see it. Here DE gets the report as if there were no
mark, since the line is between US and FR. A frozen month has no marks, but a line that is carried forward
can have one.
