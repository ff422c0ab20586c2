// Runs the built server with the largest build and the largest lab that it accepts, kills it, and
// checks the answers that it gives once it has started again. A second build has the longest chain
// of dependencies.
import exec
import json
import tasks
import web
import ./harness { check, client, start }

const device_count = 2_000
const module_count = 200
const pieces_per_module = 25  // a main one, 16 processor types, 2 densities and 6 languages
const large_piece_bytes = 64 << 20

fn put(api: web.Client, path: Url, content_type: Str, body: [u8]) {
  _ = api.request(path, web.Request { method: "PUT", body: :bytes(content_type, body) })
}

// Each name is as long as it may be.
fn piece_name(number: Int) -> Text { "{number.zero_pad(96)}.apk" }

fn upload_piece(machine: web.Client, build: Str, number: Int) {
  (m, n) = (number / pieces_per_module, number % pieces_per_module)
  module = if m == 0 { "base" } else { "feature{m}" }

  // The last feature has only the devices' last choice of processor, so each has to be tried.
  maker = if m == module_count - 1 and n < 16 { "other" } else { "cpu" }
  piece: Url = "/builds/{build}/pieces/{piece_name(number)}?module={module}"
  path = match n {
    0 => piece.add_query_param("hardware", "sensor499")
    1..=16 => piece.add_query_param("processor", "{maker}{n - 1}")
    17..=18 => piece.add_query_param("density", "{n * 20}")
    else => piece.add_query_param("language", "en-v{n - 19}")
  }

  body = List.filled(if number == 0 { large_piece_bytes } else { 100 }, u8(number % 256))
  put(machine, path, "application/octet-stream", body)
}

// Each device has the longest lists that it may. Its number picks one of 64 sets of languages.
fn register_device(staff: web.Client, number: Int) {
  languages =
    List.filled_by(32, i => if i < 6 and ((number >> i) & 1) == 1 { "en-v{i}" } else { "en-x{i}" })
  profile = json.object()
    .put("processors", List.filled_by(16, i => "cpu{i}"))
    .put("density", 320)
    .put("languages", languages)
    .put("os_version", 34)
    .put("hardware", List.filled_by(500, i => "sensor{i}"))
  put(staff, "/devices/d{number}", "application/json", profile.finish())
}

// Expects a limit to refuse the request, and to say so.
fn check_is_full(api: web.Client, path: Url, body: Str, limit: Str) {
  sent = api.send(path, web.Request { method: "PUT", body: :bytes("application/json", body) })
  check(
    sent is :response(reply) and reply.status == 409 and reply.body.contains(limit),
    "a limit didn't hold",
  )
}

// Names the wrong pieces, which gives the longest refusal, and then the right ones.
fn publish(machine: web.Client, build: Str) {
  count = module_count * pieces_per_module
  for (first, status) in [(count, 409), (0, 200)] {
    body = json.object().put("pieces", List.filled_by(count, i => piece_name(first + i))).finish()
    began = Clock.monotonic()
    sent =
      machine.send("/builds/{build}/publish", web.Request { method: "POST", body: :json(body) })
    Console.print("publishing took {Clock.monotonic() - began}")
    check(sent is :response(reply) and reply.status == status, "publishing didn't give {status}")
  }
}

// Publishes a base and 199 features. Each depends on the next 16, and the last needs NFC.
fn publish_chain(machine: web.Client) -> Text {
  build = machine.post("/builds", :json(`{"app":"shop","version":"1"}`)).json().at("id").text()
  put(machine, "/builds/{build}/pieces/base.apk", "text/plain", "bytes")
  for m in 1..module_count {
    var path: Url = "/builds/{build}/pieces/{m}.apk?module=f{m.zero_pad(3)}"
    for next in m + 1..min(m + 17, module_count) {
      path = path.add_query_param("depends_on", "f{next.zero_pad(3)}")
    }

    if m == module_count - 1 { path = path.add_query_param("hardware", "nfc") }
    put(machine, path, "text/plain", "bytes")
  }

  _ = machine.request("/builds/{build}/publish", web.Request { method: "POST" })
  build
}

fn timed_report(tester: web.Client, path: Url) -> json.Doc {
  began = Clock.monotonic()
  report = tester.get(path).json()
  took = Clock.monotonic() - began
  Console.print("a report took {took}")
  check(took < 10s, "a report took {took}")
  report
}

// No device has NFC until this gives it to one.
fn check_chain(staff: web.Client, tester: web.Client, build: Str) {
  group =
    timed_report(tester, "/builds/{build}/report").at("identical_installs").item(0).items().count()
  check(group == device_count, "the devices aren't all in one group")
  report: Url = "/builds/{build}/report"
  for path in [report.add_query_param("with", "f001"), report.add_query_param("only", "f001")] {
    refused = timed_report(tester, path).at("cannot_run").items().count()
    check(refused == device_count, "a device can get a feature without NFC")
  }

  list: Url = "/builds/{build}/installs/d0"
  check(tester.get(list).json().at("pieces").items().count() == 1, "a feature came without NFC")
  profile =
    `{"processors":["x86"],"density":160,"languages":["de"],"os_version":25,"hardware":["nfc"]}`
  put(staff, "/devices/d0", "application/json", profile)
  check(
    tester.get(list).json().at("pieces").items().count() == module_count,
    "a feature is missing",
  )

  half = tester.get(list.add_query_param("only", "f100")).json()
  check(half.at("pieces").items().count() == 101, "`only` didn't give the rest of the chain")
}

// Names every feature but the last, which is the one that keeps a device from its first processor.
fn check_only(tester: web.Client, build: Str) {
  var list: Url = "/builds/{build}/installs/d63", report: Url = "/builds/{build}/report"
  for m in 1..module_count - 1 {
    list = list.add_query_param("only", "feature{m}")
    report = report.add_query_param("only", "feature{m}")
  }

  install = tester.get(list).json()
  check(install.at("processor").text() == "cpu0", "an unwanted feature chose the processor")
  check(install.at("pieces").items().count() == (module_count - 1) * 9, "the list is wrong")

  unused = timed_report(tester, report).at("unused_pieces").items().count()
  check(unused == (module_count - 1) * 16 + pieces_per_module, "the unused pieces are wrong")
}

fn main() {
  var server = start()
  (machine, staff, tester) = (client("ci"), client("lena"), client("tom"))
  created = machine.post("/builds", :json(`{"app":"maps","version":"1"}`)).json()
  build = created.at("id").text()
  tasks.each_index(module_count * pieces_per_module, 16, i => upload_piece(machine, build, i))
  tasks.each_index(device_count, 16, i => register_device(staff, i))
  check_is_full(machine, "/builds/{build}/pieces/extra.apk?language=fr", "bytes", "as many pieces")
  profile = `{"processors":["x86"],"density":160,"languages":["de"],"os_version":25}`
  check_is_full(staff, "/devices/extra", profile, "as many devices")
  publish(machine, build)
  chain = publish_chain(machine)

  _ = exec.stop(server, :kill, 0s)
  server = start()

  // This device has all six languages, so each module gives it nine pieces.
  list = tester.get("/builds/{build}/installs/d63").json()
  check(list.at("processor").text() == "cpu15", "the processor is wrong")
  check(list.at("pieces").items().count() == module_count * 9, "the list is wrong")

  var bare: Url = "/builds/{build}/installs/d63"
  for m in 1..module_count { bare = bare.add_query_param("without", "feature{m}") }
  base_only = tester.get(bare).json()
  check(base_only.at("pieces").items().count() == 9, "a feature wasn't left out")
  check(base_only.at("left_out").items().count() == module_count - 1, "a reason is missing")

  base = tester.request("/builds/{build}/pieces/{piece_name(0)}", web.Request {
    max_body: large_piece_bytes,
  })

  check(base.body.size == large_piece_bytes, "the large piece is cut short")

  began = Clock.monotonic()
  report = tester.get("/builds/{build}/report").json()
  Console.print("the report took {Clock.monotonic() - began}")
  check(report.at("identical_installs").items().count() == 64, "the groups are wrong")
  check(
    report.at("unused_pieces").items().count() == module_count * 16,
    "the unused pieces are wrong",
  )
  check(report.at("cannot_run").items().count() == 0, "a device can't run the build")
  check_only(tester, build)
  check_chain(staff, tester, chain)
  _ = machine.request("/builds/{build}", web.Request { method: "DELETE" })
  check(exec.stop(server, :term, 10s) is :exited(0), "the server didn't stop cleanly")
}
