// Within one difference, amounts are added with their signs. So these are the rules about what it
// may hold, which keep choices from cancelling opposite mistakes before they reach the limit. Only
// claims use them.
import ./entries { Entry, Side }
import ./references { Key }

// Whether all of one company's lines among these have the same reference.
pub spec fn is_one_document(lines: [Entry], side: Side) -> Bool {
  every one in lines {
    every other in lines {
      if one.side == side and other.side == side {
        references.key(one.reference) == references.key(other.reference)
      }
    }
  }
}

pub spec fn has_one_document_on_a_side(lines: [Entry]) -> Bool {
  is_one_document(lines, :sale) or is_one_document(lines, :purchase)
}

// What one company's lines with this reference add up to, in its own currency.
pub spec fn total(lines: [Entry], side: Side, key: Key) -> Int {
  lines.sum(line => if line.side == side and references.key(line.reference) == key {
    line.amount
  } else {
    0
  })
}

// Whether a company has both a bill and a credit note among these lines.
pub spec fn has_bill_and_credit(lines: [Entry], side: Side) -> Bool {
  (any key: Key { total(lines, side, key) > 0 }) and any key: Key { total(lines, side, key) < 0 }
}

// Whether some of these lines could cancel, with next month's or without them.
pub spec fn could_cancel(lines: [Entry]) -> Bool {
  booked = lines.filter(line => line.period != :next_month)
  any side: Side {
    has_bill_and_credit(lines, side) or has_bill_and_credit(booked, side)
  }
}

// Whether the lines that aren't in `by_hand` all have the same reference.
pub spec fn rest_share_a_reference(lines: [Entry], by_hand: [Entry]) -> Bool {
  every one in lines {
    every other in lines {
      by_hand.has(one)
        or by_hand.has(other)
        or references.key(one.reference) == references.key(other.reference)
    }
  }
}
