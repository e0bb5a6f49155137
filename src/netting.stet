// Within one difference, amounts are added with their signs. So these are the rules about what it
// may hold, which keep opposite mistakes from cancelling before they reach the limit. Only claims
// use them.
import ./entries { Entry, Side }
import ./references

// Whether all of one company's lines among these have the same reference.
pub spec fn is_one_document(lines: [Entry], side: Side) -> Bool {
  every one in lines {
    every other in lines {
      if one.side == side and other.side == side {
        references.key(one.reference) == references.key(other.reference)
      }
    }
  }
}

pub spec fn has_one_document_on_a_side(lines: [Entry]) -> Bool {
  is_one_document(lines, :sale) or is_one_document(lines, :purchase)
}
