// How a refusal is worded for the caller.
import error
import json
import server/http

// Says which district a refusal is about, in a field of the reply that isn't logged.
pub fn about_district(take refusal: error.Error, district: Str) -> error.Error {
  error.with_sentence(refusal, `{district}`, [("district", district)])
}

// The same for a name that the caller sent, which may be any text.
pub fn about_field(take refusal: error.Error, field: Str) -> error.Error {
  error.with_sentence(refusal, `{field}`, [("field", field)])
}

// Adds a field to the reply, whose value is already JSON. It isn't logged either.
pub fn with_json(take refusal: error.Error, name: Str, take value: Text) -> error.Error {
  error.with_attachment(refusal, name, value.into_bytes())
}

pub fn render(request: http.Request, e: error.Error) -> http.Response {
  details = e.sentence().map(((_, values)) => values) else []
  if details.is_empty() and e.attachments().is_empty() { return http.json_errors(request, e) }
  var body = json.object().put("error", e.public_message()).put("code", e.client_code())
  for (name, value) in details { body = body.put(name, value) }
  for (name, value) in e.attachments() { body = body.raw(name, value.utf8_lossy()) }
  http.json(e.status, body.finish())
}
