# Reviews

## 2027-01-07, at 99db808
I read all the code, and ran two copies of the built server on one database. I tried odd CSV files, amounts,
months and offsets, strangers, repeated keys, a late-joining company, marks as each party, and the largest
pairs (up to 40 for one company). For 120 pairs of random books, with lists, choices and foreign bills, I
closed four months from both sides at once, and then reopened one and restarted. No line was lost or counted
twice, the parts added up, and no frozen figure changed.

Unless a case says otherwise, the group is in euros with a limit of 50, DE and FR keep euros, US keeps
dollars at 0.90 throughout, and dates are in November 2026. Bill figures are in brackets.

### Bugs
**1. Punctuation between two letters, or two digits, makes references differ.**
- Input: DE has a sale to FR, `DE-INV-42`, of 1,000 on 11-03. FR has a purchase, `DEINV42`, of 990 that day.
- Right: NOTES.md says "References are compared without case, punctuation, symbols or leading zeros". So
  that's one difference, paired by `reference`, with 10.00 unexplained, which is within the limit.
- Got: two `unpaired` differences, of 1000.00 and -990.00, so 1,990.00 counts against the limit. A bill that's
  booked with the wrong sister under those two spellings gets no `booked_elsewhere` mark either.
- `2026-0043` and `20260043` aren't paired, and nor are `FİŞ-1` and `fiş-1`. A test keeps `1-23` apart from
  `12-3` on purpose, so for digits it may be NOTES.md that's wrong. No test or note covers letters.

**2. A pair within every limit can't close its fifth month, even once nothing is unexplained.**
- Input: from January 2026, each month DE has 50,000 sales to FR of 100, and FR has the same purchases. All
  have one 500-byte reference (`RENT ` and 495 `x`). One of January's purchases is 99.99. Both close each month.
- Right: May closes, with 0.01 unexplained. NOTES.md warns of this only for the 17th month.
- Got: May's close gives both companies 500, "this needs more than a request's memory limit". It still does
  after FR adjusts the cent, when the table shows 0.00 and tells DE to close. So the group can't report.

**3. The table takes minutes when many pairs have a few small lines left over.**
- Input: 50 companies in euros. Each has 100 sales to each sister (`INV-n`, of 1000 + n) and 12 purchases from
  each (`PO-n`, of 10 + n), dated the (n mod 28 + 1)th. That's 274,400 lines. The controller reads the table.
- Right: a few seconds. With a 13th purchase for each pair, it takes 3.3 s.
- Got: 117 s. With 20 companies and 42,560 lines of like amounts it took 14 s. A group may have 300.

### For the owner to decide
README.md or NOTES.md names each of these gaps. I saw each one, and it could hurt.
1. **A buyer can settle a bill by booking one cent.** DE has a sale of 900. Under its reference, US books
   10,450 [EUR 9,900] and -10,449.99 [EUR -9,000]. Neither is off rate, so 899.99 is exchange though no rate
   moved. US closes, and nothing is carried. Larger lines would cover any bill. Rule 11 only stops a total of 0.
2. **A choice can cancel opposite differences.** INV-1 and INV-2 are each 1,000. FR books 1,000 and 500 under
   INV-1, and 500 under INV-2, so 1,000.00 counts. Once FR pairs its extra 500 with INV-2, nothing does.
3. **A seller can turn a bill that its sister never booked into timing.** DE has INV-9 of 50,000, and reverses it
   on 12-03. It pairs both lines with a purchase of 100 that already agrees. All 50,000.00 is then timing.
4. **A buyer can put any gap off by a month.** FR uploads a December purchase for a sale of 100,000, closes
   November, and withdraws it. November keeps 100,000.00 of timing, and December shows it as unexplained.
5. **One line of 0 cancels a bill against a credit note,** if it lists both: `INV-2;CN-3`, for 7,000 and -7,000.
6. **One line of 0 undoes the controller's ruling.** The controller says that DE must adjust. DE uploads a line
   of 0 under that reference, the ruling vanishes from the report, and FR is next.
7. **Bills that differ tenfold can close.** A sale of 900 and a purchase of $1,000 [EUR 9,000] leave nothing
   unexplained. The line is marked off rate, but the table shows no sign of it.
8. **Headings `Bill_Currency` and `Bill_Amount` are dropped without a word,** though `Currency` is understood.
   $1,040 [EUR 900] for a sale of 900 then leaves 36.00 unexplained, and has to be withdrawn to add its bill.
9. **A large close makes other companies' writes fail.** With 28 sisters at 50,000 lines a side, it took 42 s.
   Another pair's adjustment waited 30 s, got 503 and wasn't saved. README.md says only that writes wait.
