// How much a pair may carry into its next month, and what a request may use to work that out. The
// month is worked out in memory, with all that was carried, so without a limit it could be too
// large to close even once it agreed.
import server/http
import ./lines { Line }

pub data Capacity { lines: Size, references: Size, bytes: Size }

pub const to_carry = Capacity { lines: 2_000_000, references: 250_000, bytes: 400_000_000 }

// For any route that works out a statement. It has room for all that may be carried, and for the
// two months that a close adds to that. slow/most_carried.py runs the largest.
pub const route_limits = http.Options { cpu: 60s, time_limit: 10m, memory: 8 << 30 }

// Whether it has room for the lines with these ids.
pub fn Capacity.holds(self, ids: [Int], lines: Map<Int, Line>) -> Bool {
  if ids.size > @lines or ids.sum(id => bytes_of_text(lines[id])) > @bytes { return false }
  if ids.size <= @references { return true }

  var references = Set<Str>()
  for id in ids { references.add(lines[id].reference) }
  references.size <= @references
}

fn bytes_of_text(line: Line) -> Int {
  line.number.size
    + line.reference.size
    + (line.pair_with?.size else 0)
    + (line.reason?.size else 0)
}
