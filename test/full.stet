// Fills the built server's memory with the largest builds, and then deletes some to make room.
import exec
import json
import tasks
import web
import ./harness { check, client, start }

const pieces_per_build = 5_000

fn status_of(api: web.Client, path: Url, request: web.Request) -> Int {
  :response(reply) = api.send(path, request) else panic("the server didn't answer")
  reply.status
}

fn new_build(machine: web.Client, version: Int) -> Text {
  body = json.object().put("app", "maps").put("version", "{version}").finish()
  machine.post("/builds", :json(body)).json().at("id").text()
}

// Uploads a piece whose names are as long as they may be. Returns false if there's no room for it.
fn upload(machine: web.Client, build: Str, number: Int) -> Bool {
  (name, module) = (number.zero_pad(100), "m".repeat(100))
  path: Url = "/builds/{build}/pieces/{name}?module={module}&processor={name}"
  request = web.Request { method: "PUT", body: :bytes("application/octet-stream", "x") }
  status = status_of(machine, path, request)
  check(status is 201 | 507, "an upload got {status}")
  status == 201
}

// Uploads to each build in turn, until there's no room.
fn fill(machine: web.Client, builds: [Text]) {
  for build in builds {
    fitted = tasks.map_index(pieces_per_build, 16, i => upload(machine, build, i))
    if fitted.has(false) { return }
  }

  panic("the server never filled up")
}

fn main() {
  server = start([exec.EnvVar { name: "STET_MEMORY", value: "48M" }])
  machine = client("ci")
  (builds, next) = (List.filled_by(20, i => new_build(machine, i)), new_build(machine, 20))
  fill(machine, builds)
  for build in builds[..2] {
    status = status_of(machine, "/builds/{build}", web.Request { method: "DELETE" })
    check(status == 204, "deleting a build from a full server got {status}")
  }

  // The room may take a moment to come back.
  deadline = Clock.monotonic() + 60s
  for i in 0..1_000 {
    while not upload(machine, next, i) {
      check(Clock.monotonic() < deadline, "deleting builds made no room")
      _ = tasks.sleep(100ms)
    }
  }

  check(exec.stop(server, :term, 10s) is :exited(0), "the server didn't stop cleanly")
}
