// Writes a difference as the JSON that a pair's report shows, and that a frozen month keeps.
import format { Flat }
import json { Encoder, Json, RawJson }
import ./access { Pair }
import ./elsewhere { Mark }
import ./lines { Line }
import ./reconcile { Difference }
import ./statements { Statement }
import ./turns

// `marks` are by their lines' ids.
pub fn whole(
  statement: Statement,
  found: Difference,
  pair: Pair,
  marks: Map<Int, Mark>,
) -> RawJson {
  var pieces = List<Text>()
  in_pieces(statement, found, pair, marks, piece => pieces.push(piece))
  joined(pieces)
}

// A difference may have millions of lines, which is more JSON than Postgres takes as one value.
const lines_per_piece = 10_000

// `off_rate` is left out unless it's true.
data LineView is Json { line: Flat<Line>, off_rate: Bool?, booked_elsewhere: Mark? }

// Hands over the JSON a piece at a time. The pieces only make sense once they're joined.
pub fn in_pieces<E>(
  statement: Statement,
  found: Difference,
  pair: Pair,
  marks: Map<Int, Mark>,
  on_piece: fn(Str) fails E,
) {
  var out = Encoder()
  out.open_object()
  add_heading(edit out, statement, found, pair)
  out.add_name("lines")
  out.open_list()
  for at, entry in found.lines {
    if at > 0 and at % lines_per_piece == 0 { on_piece(out.take_written()) }
    view = LineView {
      line: Flat(statement.line(entry)),
      off_rate: if entry.bill.is_off_rate { true } else { none },
      booked_elsewhere: marks.get(entry.id),
    }

    out.add_value(view, json.encode_to<LineView>)
  }

  out.close_list()
  out.close_object()
  on_piece(out.finish())
}

pub fn joined(pieces: [Text]) -> RawJson {
  RawJson.read_json(pieces.join("")) else panic("they're the pieces of one difference")
}

// All that's shown of a difference, apart from its lines.
fn add_heading(edit out: Encoder, statement: Statement, found: Difference, pair: Pair) {
  first = statement.line(found.lines[0])
  add_field(edit out, "id", statements.id_of(found))
  add_field(edit out, "seller", first.seller())
  add_field(edit out, "buyer", first.buyer())
  add_field(edit out, "paired_by", found.rule)
  add_field(edit out, "difference", found.split.difference)
  add_field(edit out, "timing", found.split.timing)
  add_field(edit out, "exchange", found.split.exchange)
  add_field(edit out, "unexplained", found.split.unexplained)
  if turns.next_party(statement, found, pair) is some(party) {
    add_field(edit out, "next_party", party.name_in(pair))
  }

  add_field(edit out, "answers", statement.answers_about(found))
}

fn add_field<T: Json>(edit out: Encoder, name: Str, value: T) {
  out.add_name(name)
  out.add_value(value, json.encode_to<T>)
}
