// Error responses that explain themselves.
import json { Json }
import server/http { Response }
import ./reason { Reason, ReasonView }

// This has the fields of every other error, and the reasons too.
data Refusal is Json { error: Text, message: Text, reasons: List<ReasonView> }

pub fn respond(code: Str, message: Str, reasons: [Reason]) -> Response {
  http.json(409, json.encode(Refusal { error: code, message, reasons: reason.views(reasons) }))
}

data WrongPieces is Json { error: Text, message: Text, missing: List<Text>, unexpected: List<Text> }

pub fn wrong_pieces(missing: [Text], unexpected: [Text]) -> Response {
  message = "the build's pieces aren't the ones that were named"
  http.json(409, json.encode(WrongPieces { error: "wrong_pieces", message, missing, unexpected }))
}
