// An error response that explains itself.
import json { Json }
import server/http { Response }
import ./reason { Reason, ReasonView }

// This has the fields of every other error, and the reasons too.
data Refusal is Json { error: Text, message: Text, reasons: List<ReasonView> }

pub fn respond(code: Str, message: Str, reasons: [Reason]) -> Response {
  http.json(409, json.encode(Refusal { error: code, message, reasons: reason.views(reasons) }))
}
