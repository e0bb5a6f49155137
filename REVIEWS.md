# Reviews

## 2027-01-07, at 99db808
I read all the code, and ran two copies of the built server on one database. I tried odd CSV files, amounts,
months and offsets, strangers, repeated keys, a late-joining company, marks as each party, and the largest
pairs (up to 40 for one company). For 120 pairs of random books, with lists, choices and foreign bills, I
closed four months from both sides at once, and then reopened one and restarted. No line was lost or counted
twice, the parts added up, and no frozen figure changed.

Unless a case says otherwise, the group is in euros with a limit of 50, DE and FR keep euros, US keeps
dollars at 0.90 throughout, and dates are in November 2026. Bill figures are in brackets.

### Bugs
**1. Punctuation between two letters, or two digits, makes references differ.**
- Input: DE has a sale to FR, `DE-INV-42`, of 1,000 on 11-03. FR has a purchase, `DEINV42`, of 990 that day.
- Right: NOTES.md says "References are compared without case, punctuation, symbols or leading zeros". So
  that's one difference, paired by `reference`, with 10.00 unexplained, which is within the limit.
- Got: two `unpaired` differences, of 1000.00 and -990.00, so 1,990.00 counts against the limit. A bill that's
  booked with the wrong sister under those two spellings gets no `booked_elsewhere` mark either.
- `2026-0043` and `20260043` aren't paired, and nor are `FİŞ-1` and `fiş-1`. A test keeps `1-23` apart from
  `12-3` on purpose, so for digits it may be NOTES.md that's wrong. No test or note covers letters.

**2. A pair within every limit can't close its fifth month, even once nothing is unexplained.**
- Input: from January 2026, each month DE has 50,000 sales to FR of 100, and FR has the same purchases. All
  have one 500-byte reference (`RENT ` and 495 `x`). One of January's purchases is 99.99. Both close each month.
- Right: May closes, with 0.01 unexplained. NOTES.md warns of this only for the 17th month.
- Got: May's close gives both companies 500, "this needs more than a request's memory limit". It still does
  after FR adjusts the cent, when the table shows 0.00 and tells DE to close. So the group can't report.

**3. The table takes minutes when many pairs have a few small lines left over.**
- Input: 50 companies in euros. Each has 100 sales to each sister (`INV-n`, of 1000 + n) and 12 purchases from
  each (`PO-n`, of 10 + n), dated the (n mod 28 + 1)th. That's 274,400 lines. The controller reads the table.
- Right: a few seconds. With a 13th purchase for each pair, it takes 3.3 s.
- Got: 117 s. With 20 companies and 42,560 lines of like amounts it took 14 s. A group may have 300.

### For the owner to decide
README.md or NOTES.md names each of these gaps. I saw each one, and it could hurt.
1. **A buyer can settle a bill by booking one cent.** DE has a sale of 900. Under its reference, US books
   10,450 [EUR 9,900] and -10,449.99 [EUR -9,000]. Neither is off rate, so 899.99 is exchange though no rate
   moved. US closes, and nothing is carried. Larger lines would cover any bill. Rule 11 only stops a total of 0.
2. **A choice can cancel opposite differences.** INV-1 and INV-2 are each 1,000. FR books 1,000 and 500 under
   INV-1, and 500 under INV-2, so 1,000.00 counts. Once FR pairs its extra 500 with INV-2, nothing does.
3. **A seller can turn a bill that its sister never booked into timing.** DE has INV-9 of 50,000, and reverses it
   on 12-03. It pairs both lines with a purchase of 100 that already agrees. All 50,000.00 is then timing.
4. **A buyer can put any gap off by a month.** FR uploads a December purchase for a sale of 100,000, closes
   November, and withdraws it. November keeps 100,000.00 of timing, and December shows it as unexplained.
5. **One line of 0 cancels a bill against a credit note,** if it lists both: `INV-2;CN-3`, for 7,000 and -7,000.
6. **One line of 0 undoes the controller's ruling.** The controller says that DE must adjust. DE uploads a line
   of 0 under that reference, the ruling vanishes from the report, and FR is next.
7. **Bills that differ tenfold can close.** A sale of 900 and a purchase of $1,000 [EUR 9,000] leave nothing
   unexplained. The line is marked off rate, but the table shows no sign of it.
8. **Headings `Bill_Currency` and `Bill_Amount` are dropped without a word,** though `Currency` is understood.
   $1,040 [EUR 900] for a sale of 900 then leaves 36.00 unexplained, and has to be withdrawn to add its bill.
9. **A large close makes other companies' writes fail.** With 28 sisters at 50,000 lines a side, it took 42 s.
   Another pair's adjustment waited 30 s, got 503 and wasn't saved. README.md says only that writes wait.

## 2027-01-07, second review, at ea561c3
I read all the code, and tried the built server where the first review hadn't. The cases have its defaults.
These found nothing:
- 3,800 bills with a known answer among 20 companies in five currencies, with daily rates, shuffled uploads,
  and late, split, listed, reversed and missing purchases. Over three closes, each pair's amount against
  the limit was right to the cent.
- Killing the server, or cutting its database connections, during large uploads and closes. Nothing was half
  saved, and an upload that was sent again was saved once.
- 50,000 carried lines, 28 years of daily rates for 30 currencies, and 300 companies that all trade and close.
  Their open table took 29 to 42 s, on a busy machine.
- NUL bytes, broken quotes, ragged rows, a byte order mark, the years 0 and 9999, and bad page cursors.

### Bugs
**1. A seller's choice is paired with the wrong purchase, depending on the order of the buyer's upload.**
- Input: DE has sales to FR, INV-1 of 1,000 and INV-2 of 500. FR uploads two purchases under PO-7, first 990
  and then 490. All are dated 11-03. FR pairs the 990 with INV-1, and DE pairs INV-2 with PO-7.
- Right: INV-1 goes with the 990, and INV-2 with the 490, which is still under PO-7. NOTES.md says that a
  `pair_with` stands in for the line's reference, and none of README.md's rules bars these. So 20.00 counts,
  and both can close. That's just what happens if FR uploads the 490 first.
- Got: INV-1 and INV-2 both go with the 990, and the 490 is `unpaired`. 1,000.00 counts, and both closes get
  409 `over_limit`. The plain model in src/pairing.tests also goes by the first line with a reference.

**2. A right adjustment, made as NOTES.md says, breaks up a bill and credit note paired as README.md says.**
- Input: DE has INV-1 of 1,000 and CN-2 of -200, and FR has PO-7 of 700, all on 11-03. As in "A bill and its
  credit note, with one net purchase", DE pairs CN-2 with PO-7, and FR pairs PO-7 with INV-1. That leaves 100.00
  for FR. FR adjusts by 100 under INV-1, "the reference that the line it corrects is paired under".
- Right: the books now agree at 800, so nothing is unexplained, and FR can close.
- Got: 201, and then neither choice counts. There are three differences, 1,800.00 counts, and the close gets 409.
  The adjustment can't be withdrawn, and reversing it makes that 1,900.00. Entering it again under PO-7, paired
  with INV-1, makes it 2,000.00. I only got out by then having both companies redo their choices around CN-2.
- The rule that bars choices is applied as written, so it may be the advice that's wrong. Adjusting under PO-7
  from the start works, if FR also pairs that adjustment with INV-1.

**3. Books that agree exactly have an unexplained difference, when there are many small foreign lines.**
- Input: JP keeps yen with no decimals, at 0.006135 throughout. DE has one sale to JP, FEE, of 1,227. JP has
  2,000 purchases of ¥100, T-0 to T-1999. All are dated 11-30, and none has bill figures.
- Right: ¥200,000 is exactly €1,227, so the sale is paired with that day's `sum`, and nothing is unexplained.
  Neither company has rounded anything. With 1,000 such purchases and a sale of 613.50, nothing is.
- Got: 2,001 differences, with 2,447.00 against the limit, and the close gets 409. It starts at 1,001 purchases.
- With every line under FEE, a difference of 0.00 is split into 1.00 of exchange and -1.00 unexplained, though
  no rate moved. With 50,000 purchases and a sale of 30,675, that's 25.00 and -25.00.

### For the owner to decide
These are in addition to the first review's. Each follows from a rule in README.md or NOTES.md, and I saw each.
1. **A buyer can put a bill off for good, and not just by a month.** DE has a sale of 100,000 in September, which
   FR books in October. In October FR also books -100,000 under another bill that agrees, and 100,000 there in
   November, and so on. Four months closed with 100,000.00 of timing and nothing unexplained, though FR's books
   never had the bill at a month's end.
2. **Cancelling a settled foreign bill blocks the close.** €9,000 and $10,000 agree in November, which closes.
   Both reverse them exactly in December, with the dollar at 0.80. 1,000.00 is unexplained, and US is told to act.
3. **Next month's credit note can stop a month that agrees from closing.** DE's INV-1 and FR's PO-7, each of
   1,000, are paired by amount. Both then upload -200 under INV-1 for 12-03, and November has 2,000.00 against it.
4. **Reversing an adjustment that lacked bill figures doesn't undo its harm.** DE has a sale of 9,000, and US has
   $9,360 [EUR 8,100] under its reference. US adjusts by $1,040, reverses that, and enters $1,040 [EUR 900].
   The bills now agree, but the difference still goes by the books, and 360.00 stays unexplained.
5. **One company's close can lock out a closing rate that another still needs.** The dollar has no rate for 11-30.
   FR trades with US in November, and DE only in December. DE closes both months. FR's close then needs that
   rate, but the true one gets 409, and only that of 11-01 is accepted, unless December is reopened.
6. **A company that's added by mistake stops the others from closing,** until it's given an accountant who
   submits each month. It can't be removed.
