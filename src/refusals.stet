// Refusals whose messages name a district, a class or a group. An Error's own message is logged, so
// it can't hold such text.
import error
import json { Json }
import server/http { Request, Response }

// The client gets this message about this field, in place of the refusal's own.
pub fn explained(take refusal: error.Error, field: Str, message: Str) -> error.Error {
  error.with_sentence(error.with_field(refusal, field), `{explanation}`, [("explanation", message)])
}

data Body is Json { error: Text, message: Text, field: Text }

// Answers every failure, in the format of `http.coded_errors`.
pub fn respond(request: Request, failure: error.Error) -> Response {
  some((_, [("explanation", message)])) =
    failure.sentence() else return http.coded_errors(request, failure)

  field = error.field_of(failure)
  body = Body { error: failure.client_code(), message: "{field}: {message}", field }
  http.json(failure.status, json.encode(body))
}
