// What lab staff and build machines do in the scenes.
import json
import server/scenarios { Reply }
import ./callers { machine, staff }
import ./sample_devices { Device }

pub fn register(device: Device) -> Reply { staff().put("/devices/{device.name}", device.profile()) }

pub fn add_devices(devices: [Device]) {
  for device in devices { expect register(device).status() == 201 }
}

// Adds a plain device by each of these names.
pub fn add_plain_devices(names: [Text]) { add_devices(names.map(name => Device { name })) }

// Starts a build of the app "maps", and returns its path.
pub fn new_build(version: Str) -> Text {
  created = machine().post("/builds", "\{\"app\":\"maps\",\"version\":\"{version}\"}")
  "/builds/{created.text_at("id")}"
}

// Uploads a piece, such as "x86.apk?processor=x86". Its contents name it and its build.
pub fn upload(build: Str, name_and_query: Str) -> Reply {
  path = "{build}/pieces/{name_and_query}"
  machine().put(path, "bytes of {path.cut('?').0}", :text)
}

pub fn publish(build: Str) -> Reply { machine().post("{build}/publish", "") }

pub fn publish_naming(build: Str, names: [Text]) -> Reply {
  machine().post("{build}/publish", json.object().put("pieces", names).finish())
}

// Starts a build, uploads these pieces as `upload` does, and returns its path.
pub fn draft_with(version: Str, uploads: [Text]) -> Text {
  build = new_build(version)
  for piece in uploads { expect upload(build, piece).status() == 201 }
  build
}

pub fn published_with(version: Str, uploads: [Text]) -> Text {
  build = draft_with(version, uploads)
  expect publish(build).status() == 200
  build
}
