// Ways to read and check the replies that scenes of several routes get.
import server/scenarios { Reply }
import ./callers { tester }

// The names in a reply's list of pieces.
pub fn names_in(reply: Reply, list: Str = "pieces") -> List<Text> {
  List.filled_by(reply.int_at("{list}.size"), i => reply.text_at("{list}.{i}.name"))
}

// The messages in a reply's list of reasons.
pub fn messages_in(reply: Reply, list: Str) -> List<Text> {
  List.filled_by(reply.int_at("{list}.size"), i => reply.text_at("{list}.{i}.message"))
}

pub fn expect_bad_name(reply: Reply) {
  expect reply.status() == 400 and reply.text_at("field") == "name"
  expect reply.text_at("message") == "name: must be 1 to 100 letters, digits or . _ -"
}

// Expects a download list of these pieces, which are named without their ".apk".
pub fn expect_list(path: Str, pieces: [Text], left_out: [Text]) {
  list = tester().get(path)
  expect names_in(list) == pieces.map(name => "{name}.apk")
  expect messages_in(list, "left_out") == left_out
}

pub const cannot_run_base = "the device can't run this build"
const cannot_get_features = "the device can't get every feature that was asked for"

pub fn expect_refusal(path: Str, reasons: [Text], message: Str = cannot_get_features) {
  refused = tester().get(path)
  expect refused.status() == 409 and refused.text_at("error") == "cannot_install"
  expect refused.text_at("message") == message
  expect messages_in(refused, "reasons") == reasons and not refused.contains(".apk")
}
