# Notes

## Rules that must always hold
1. The timing, exchange and unexplained parts of a difference add up to it exactly.
2. Only my company's accountants can add, adjust or withdraw my company's lines, and a row that names
   another company or currency is never booked as mine.
3. Neither company closes while their unexplained differences exceed the limit, and being over on one bill
   never makes up for being under on another.
4. Every open line is counted once: pairing never loses one, or uses one twice.
5. A bill that my sister has no line for is never explained away.
6. Once I've closed a month, its figures don't change unless the controller reopens it.
7. A company that isn't part of a pair never sees that pair's lines or differences, and no reply to it
   depends on them, apart from who has closed.
8. Pairing by hand never puts several of my documents together with several of my sister's, or where my
   sister has no line. The bills and the credit notes that I pair by hand never cancel each other.
9. I can pair by hand one document with one, or several bills with one. Where a choice goes never depends on
   the order in which lines were uploaded.
10. If my purchases in a difference total zero at the month's end, and my sister's lines there all have one
    sign and are billed in its own currency, none of it is exchange, apart from rounding.
11. Where a difference goes by its bills, a gap between our booked bill amounts is never exchange, beyond a
    cent, and if they agree nothing is unexplained. A difference with a booked line that's off rate is split
    as if no line had bill figures.
12. A difference that goes by the books, and agrees exactly at the controller's rates, has nothing
    unexplained, however many lines it has. For this, a reversal goes by the rates of what it undoes.
13. A `booked_elsewhere` mark always names a line that's stored now, with the same reference and bill. It
    never changes a figure, a pairing, a difference's id, who acts next or whether a month can close.
14. Uploads and closes that were accepted never leave a pair too large to close once its differences are put
    right.

## Other rules
These are the rules that neither SPEC.md nor README.md gives.

The group
- The limit is one amount in the group's currency, which the controller sets. It applies to each pair of
  companies, with both directions of trade added together. Reaching it is allowed.
- The `rate_tolerance` may have two places, and is kept if it's left out or null. Open months follow a new
  one at once.
- A company can't change its currency or first month.
- Of the other pairs, a company only knows who has submitted and closed each month. A close does show that
  all of that company's pairs were within the limit.

Lines
- A line belongs to the month of its date, which has to be open for both companies. Both currencies need a
  rate on or before that date. A credit note has a negative amount.
- A line's `number` is unique in its company. Sending the same line again changes nothing, and sending a
  different one is refused, so withdraw the old one first. One bad line stops an upload.
- A wrong `currency` or `company` in a CSV file is named like any bad line's field, so the second row's is
  `lines[1].currency`. The `error` gives its line in the file too.
- A line's `id` counts its company's lines with that sister, up to 999,999,999, and is never used again.
  Lines are listed by company and sister, and then in the order that they were uploaded. Those that were
  stored before ids were made this way keep theirs, and come first.
- A reference needs a letter or a digit, and may have 500 bytes. An amount may be up to a trillion.
- A line's bill figures never change. A bill amount has an amount's range, and up to three places.
- It's 400 for one bill figure without the other, which names the one that's missing. Opposite signs, or the
  company's own currency with a different amount, name `bill_amount`. Zero has no sign. A currency with no
  rate on or before the line's date is 409 `rate_missing`, and names `bill_currency`.
- A line that's sent again needs the same bill figures, or none if it had none. Adding them makes it a
  different line, even in the company's own currency.
- To tell whether a line is off rate, its bill's amount is converted to the nearest thousandth of the
  company's currency. The tolerance is a percentage of that, and the smallest unit is the company's.
- An adjustment is a line with a reason, and can't be withdrawn. Give it the same reference and the same
  `pair_with` as the line it corrects. The cap on open lines doesn't stop it.
- That cap counts the lines in the months that a company hasn't closed, and not those carried forward.

Pairing, in the order that it's tried
- References are compared without case, spaces, punctuation, symbols or leading zeros, so `R.E. 42` is
  `re042`. But between two digits, a space, a punctuation mark or a symbol keeps the numbers apart: `1-23`
  is `1/23`, and isn't `12-3` or `123`.
- Accents and vowel marks count, unless they're on a symbol. A digit is the same in any script.
- One company's lines with the same reference are one document, and are added up.
- For the rule that bars choices, a line is paired by hand if its choice counts, even one of the same
  reference. Totals are of booked amounts, and not of bills. All the differences that break the rule lose
  their choices at once, including those that are wholly in next month.
- Documents with the same reference are paired, whatever their amounts. Then one that lists several
  references, between `,`, `;` or `+`, takes those that are left.
- Those two are tried first among the documents that have a line booked by the month's end, and then on all
  that are left, next month's too. Lines that a choice puts together stay together, whatever their month.
- A list that has found a bill in this month also takes those that it names in the next, if pairing by the
  same reference leaves them unpaired. It goes before any list that has found nothing yet.
- One line may list both a bill and a credit note, for a buyer who books them net. That isn't pairing by
  hand.
- Then equal amounts up to 31 days apart are paired, nearest dates first.
- Then one document is paired with the sister's remaining ones for a day, a week or a month, or with the
  only combination that adds up to it. Those all have one sign, and none has the other at the month's end.
  Combinations are tried among at most 12 candidates, and only when at most 200 documents are left.
- Each of those five (equal amounts, a day, a week, a month, a combination) is tried on bill amounts and
  then on booked ones, before the next. If no document that's left has a foreign bill, it's tried once. So
  equal booked amounts go before an exact sum of bills, which then has to be paired by hand.
- Bill amounts must agree exactly, among documents whose lines being added are all billed in one currency,
  off rate or not. Each currency has its own sums and its own 12 candidates, but the 200 counts them all. A
  document whose bills total one sign, and whose booked worth has the other, is in no sum of bills.
- Amounts are tried on the lines that are booked by the month's end, and then with next month's too.
- Several documents are never paired with several.

Explaining
- A rate holds until its currency's next one, so the figures are provisional until the last day's is
  published.
- By the books, exchange between two currencies also takes rounding: half of the larger smallest unit for
  each line, up to 100 lines.
- Converted purchases are added up first, and their total is rounded to a thousandth. That also goes for
  pairing a document, or a day's, a week's or a month's. A combination adds its documents' rounded totals.
- A credit note that equals several of the seller's lines, within rounding, uses the nearest in amount. Of
  one day's credit notes, the first that was uploaded goes first.
- Timing is a gap that opened this month, as far as next month's lines in that difference close it. They
  have to be uploaded. If they're withdrawn after the close, the gap is unexplained next month.
- Rent that's always booked a month behind under one reference is unexplained, since each month's sale and
  purchase net off. Giving each month's bill its own reference avoids that.
- A month shows everything since the pair's last frozen month, and what that one left open. A difference
  stays open if it has a timing or an unexplained part, or if one company's lines in it are all next
  month's.
- Nothing is written off. What's unexplained but within the limit counts again each month until it's put
  right.

A bill that's booked with the wrong sister
- Of lines that are equally near in date, a mark names the one whose counterparty's code sorts first, and
  then the first uploaded. That line may be paired, named by another mark, in a closed month, or with a
  company that joins later.
- Next month's lines in a difference are marked too.
- A list of references is only the same as another list of just those references.

Who acts next
- For a pair: a company that hasn't submitted, then the controller if a closing rate is missing, then
  whoever has the most waiting for them if it's over the limit or has too much to carry, and then a company
  that hasn't closed. A tie, as when all that's open is timing, goes to the company whose code sorts first.
- For an unexplained difference: the buyer, or the seller if there's no sale, or if only the seller has a
  line there that's off rate, counting next month's. An answer passes it to the company that it names.
  Answers change no figure, and lapse when the difference's lines change. One that's given during a close is
  either in the frozen statement or refused.

Closing
- A month can be submitted from its last day, in UTC. That covers earlier months, and the company can still
  correct its lines. Months are closed in order, and reopened in reverse.
- A company can't close until every company has submitted the month, so a slow one holds up the group.
- A pair needs the closing rates of both companies' currencies, and of every bill currency on its booked
  lines, including those carried forward. It's frozen on all of those currencies' rates.
- README.md's limits on what's carried count the booked lines of the open differences, in both directions of
  trade. Reaching one is allowed. For those, each spelling of a reference counts separately, and a pair
  that's also over the limit on what's unexplained gets `over_limit`.
- The first company of a pair to close freezes the pair's figures, off-rate marks and limit for both.
- Once a month has been frozen on a currency's rates, those up to its end can't be changed. The rate that's
  already in force on a day can still be published for it, as a closing rate may have to be.
- A company whose month is reopened has to submit it again.
