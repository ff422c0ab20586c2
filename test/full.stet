// Fills the built server's memory with the largest builds and devices, and then deletes some builds
// to make room.
import error
import exec
import json
import tasks
import web
import ./harness { check, client, start }

const pieces_per_build = 5_000
const max_devices = 2_000

fn status_of(api: web.Client, path: Url, request: web.Request) -> Int {
  // A panic here would hide the failure of another upload, which cancels this one.
  sent = api.send(path, request)
  :response(reply) = sent else fail error.other("the server didn't answer: {sent}")
  reply.status
}

fn new_build(machine: web.Client, version: Int) -> Text {
  body = json.object().put("app", "maps").put("version", "{version}").finish()
  machine.post("/builds", :json(body)).json().at("id").text()
}

// Uploads a piece whose names are as long as they may be. Returns false if there's no room for it.
fn upload(machine: web.Client, build: Str, number: Int) -> Bool {
  (name, module) = (number.zero_pad(100), "m".repeat(100))
  path: Url = "/builds/{build}/pieces/{name}?module={module}&processor={name}"
  request = web.Request { method: "PUT", body: :bytes("application/octet-stream", "x") }
  status = status_of(machine, path, request)
  check(status is 201 | 507, "an upload got {status}")
  status == 201
}

// Gives the build as many pieces as it may have. Returns false if there wasn't room for them all.
fn upload_all(machine: web.Client, build: Str) -> Bool {
  not tasks.map_index(pieces_per_build, 16, i => upload(machine, build, i)).has(false)
}

// Uploads to each build in turn, until there's no room.
fn fill(machine: web.Client, builds: [Text]) {
  for build in builds {
    if not upload_all(machine, build) { return }
  }

  panic("the server never filled up")
}

// Registers devices until there's no room, or the lab is full. They take memory much sooner than
// pieces do.
fn fill_lab(staff: web.Client) {
  profile = json.object()
    .put("processors", ["x86"])
    .put("density", 160)
    .put("languages", ["de"])
    .put("os_version", 25)
    .put("hardware", List.filled_by(500, i => i.zero_pad(100)))
  request = web.Request { method: "PUT", body: :json(profile.finish()) }
  for i in 0..max_devices {
    status = status_of(staff, "/devices/d{i}", request)
    check(status is 201 | 507, "a device got {status}")
    if status == 507 { return }
  }
}

fn main() {
  // If the store may fill up, the runtime asks for eight times the program's size, which is 18 MB
  // in a test. With less, a request that meets the store's compaction can get 503.
  server = start([exec.EnvVar { name: "STET_MEMORY", value: "160M" }])
  machine = client("ci")
  (builds, next) = (List.filled_by(20, i => new_build(machine, i)), new_build(machine, 20))
  (doomed, others) = (builds[..2], builds[2..])
  for build in doomed {
    check(upload_all(machine, build), "the server filled up too soon")
  }

  fill_lab(client("lena"))
  fill(machine, others)
  for build in doomed {
    status = status_of(machine, "/builds/{build}", web.Request { method: "DELETE" })
    check(status == 204, "deleting a build from a full server got {status}")
  }

  // The room may take a moment to come back.
  deadline = Clock.monotonic() + 60s
  for i in 0..1_000 {
    while not upload(machine, next, i) {
      check(Clock.monotonic() < deadline, "deleting builds made no room")
      _ = tasks.sleep(100ms)
    }
  }

  check(exec.stop(server, :term, 10s) is :exited(0), "the server didn't stop cleanly")
}
