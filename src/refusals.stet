// How a refusal is worded for the caller.
import error
import json
import server/http

// Says which district a refusal is about, in a field of the reply that isn't logged.
pub fn about_district(take refusal: error.Error, district: Str) -> error.Error {
  error.with_sentence(refusal, `{district}`, [("district", district)])
}

pub fn render(request: http.Request, e: error.Error) -> http.Response {
  (_, details) = e.sentence() else return http.json_errors(request, e)
  var body = json.object().put("error", e.public_message()).put("code", e.client_code())
  for (name, value) in details { body = body.put(name, value) }
  http.json(e.status, body.finish())
}
