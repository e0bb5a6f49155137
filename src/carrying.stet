// How much a pair may carry into its next month. That month is worked out in memory, with all that
// was carried, so without a limit it could be too large to close even once it agreed.
import ./lines { Line }

pub data Capacity { lines: Size, references: Size, bytes: Size }

// statements.route_limits has room for this, and for the two months that a close adds to it.
pub const capacity = Capacity { lines: 2_000_000, references: 250_000, bytes: 400_000_000 }

// Whether it has room for the lines with these ids.
pub fn Capacity.holds(self, ids: [Int], lines: Map<Int, Line>) -> Bool {
  if ids.size > @lines or ids.sum(id => bytes_of_text(lines[id])) > @bytes { return false }
  if ids.size <= @references { return true }

  var references = Set<Str>()
  for id in ids { references.add(lines[id].reference) }
  references.size <= @references
}

fn bytes_of_text(line: Line) -> Int {
  line.number.size
    + line.reference.size
    + (line.pair_with?.size else 0)
    + (line.reason?.size else 0)
}
