// Answers every failure in the service.
import error
import json { Json }
import server/http { Request, Response }

// Adds a sentence for the caller alone. An error's own message is logged, so it can't quote a name.
pub fn with_hint(take failure: error.Error, hint: Text) -> error.Error {
  error.with_sentence(failure, `{hint}`, [("hint", hint)])
}

data Refusal is Json { error: Text, message: Text, field: Text? }

// Responds as `http.coded_errors` does, with any hint after the message.
pub fn respond(request: Request, failure: error.Error) -> Response {
  some((_, [("hint", hint)])) = failure.sentence() else return http.coded_errors(request, failure)
  field = error.field_of(failure)
  refusal = Refusal {
    error: failure.client_code(),
    message: "{failure.public_message()} {hint}",
    field: if field.is_empty() { none } else { field },
  }

  http.json(failure.status, json.encode(refusal))
}
