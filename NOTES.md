# Notes

## Open questions about the spec
Each has the answer that the program goes by today.

1. **What is the limit?** One amount in the group's currency, which the controller sets. It applies
   to each pair of companies, with both directions of trade added together. Reaching it is allowed.
2. **Which currency is a bill in?** The seller's. A bill in another currency still agrees if both
   companies book it on the same day. Otherwise a rate's movement may be left unexplained.
3. **Whose exchange rates count?** Only the controller's. If a company books at its bank's rate,
   what that changes is unexplained, or else any error could be passed off as an exchange rate.
4. **How late may the other side be, for a difference to be timing?** One month, and its line has to
   be uploaded. A promise to book it explains nothing.
5. **What happens to an unexplained difference that was within the limit?** It's carried into the
   next month, and counts there again until it's put right. Nothing is written off.
6. **What if one company wants to close before its sister has uploaded?** It can't. Every company
   has to submit the month first. So one slow company holds up the whole group.
7. **Can a closed month be changed?** Only if the controller reopens it for both companies of a pair.
8. **Can a company leave the group, or change its currency?** Not yet.

## Rules that must always hold
1. The timing, exchange and unexplained parts of a difference add up to it exactly.
2. Only my company's accountants can add, adjust or withdraw my company's lines.
3. Neither company closes while their unexplained differences exceed the limit, and being over on
   one bill never makes up for being under on another.
4. Every open line is counted once: pairing never loses one, or uses one twice.
5. A bill that my sister has no line for is never explained away.
6. Once I've closed a month, its figures don't change unless the controller reopens it.
7. A company that isn't part of a pair never sees that pair's lines or differences.
