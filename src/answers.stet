// Each party can say which company has to adjust for an unexplained difference. That decides whose
// turn it is, and never changes a figure.
import error
import json { Json }
import sql { Row }
import time { YearMonth }
import server/db { Tx }
import server/http
import server/verbs { Verbs }
import ./access { Pair, Respondent }
import ./capacity
import ./companies { Code }
import ./frozen
import ./lines { Reason }
import ./months
import ./statements

pub fn add_routes(edit router: http.Router<Text>) {
  router.with(capacity.route_limits, slow => {
    slow.change("PUT /months/:month/pairs/:a/:b/answers/:difference", give)
  })
}

pub data Answer is Json, Row { party: Text, must_adjust: Code, note: Reason, given_by: Int }

data Stored is Row { first: Code, second: Code, difference: Text, answer: Answer }

// The answers about each of a pair's differences, by its id.
pub fn load(edit tx: Tx, pair: Pair) -> Map<Text, List<Answer>> {
  var found = Map<Text, List<Answer>>()
  for row in tx.all<Stored>("select * from {access.answers_of(pair)} order by party") {
    found.get_or_insert(row.difference, []).push(row.answer)
  }

  found
}

data NewAnswer is Json { must_adjust: Code, note: Reason }

// This replaces the party's last answer.
fn give(
  respondent: Respondent,
  edit tx: Tx,
  month: YearMonth,
  a: Str,
  b: Str,
  difference: Str,
  new: NewAnswer,
) {
  viewer = respondent.viewer
  var shared = months.load(edit tx, month)
  pair = shared.pair(viewer, a, b)
  if new.must_adjust != a and new.must_adjust != b {
    fail error.with_field(error.bad_request("isn't one of the pair"), "must_adjust")
  }

  if frozen.outcome(edit tx, pair, month) is not none {
    fail error.conflict(
      "that difference has been carried into the next month",
      code: "month_closed",
    )
  }

  all = statements.work_out(edit tx, edit shared, pair).differences
  if not all.any(found => found.split.unexplained != 0 and statements.id_of(found) == difference) {
    fail error.not_found("no unexplained difference has that id, so its lines may have changed")
  }

  answer = Answer {
    party: viewer.party(),
    must_adjust: new.must_adjust,
    note: new.note,
    given_by: viewer.id,
  }

  _ = tx.insert_all(
    access.own_answers(respondent),
    [Stored { first: pair.first, second: pair.second, difference, answer }],
    on_conflict: """
      (first, second, difference, party) do update
      set must_adjust = excluded.must_adjust, note = excluded.note, given_by = excluded.given_by
      """,
  )
}
