// Turns a failure into a response.
import error
import json
import server/http
import ./companies { Code }

// Names the sister company that a refusal is about. That's for the caller, and stays out of the
// log.
pub fn about(take refusal: error.Error, sister: Code) -> error.Error {
  error.with_sentence(refusal, `{counterparty}`, [("counterparty", copy sister)])
}

pub fn respond(request: http.Request, refusal: error.Error) -> http.Response {
  (_, values) = refusal.sentence() else return http.json_errors(request, refusal)
  var body = json.object().put("error", refusal.public_message()).put("code", refusal.code)
  for (name, value) in values { body = body.put(name, value) }
  http.json(refusal.status, body.finish())
}
