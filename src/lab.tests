// The people and the steps that the scenes share.
import json
import server/scenarios { Reply, TestClient, as_user }

pub const token_settings: List<Text> = [
  "BUILD_TOKENS=ci:ci-token-for-tests-only",
  "LAB_TOKENS=lena:lena-token-for-tests-only",
  "TESTER_TOKENS=tom:tom-token-for-tests-only",
]

pub fn signed_in(name: Str) -> TestClient {
  as_user(name).with_header("authorization", "Bearer {name}-token-for-tests-only")
}

pub fn machine() -> TestClient { signed_in("ci") }
pub fn staff() -> TestClient { signed_in("lena") }
pub fn tester() -> TestClient { signed_in("tom") }

pub const pixel = """
  \{"processors":["arm64","armv7"],"density":420,"languages":["en-GB","fr"],"os_version":34,
   "hardware":["camera"]}
  """

// Starts a build of the app "maps", and returns its path.
pub fn new_build(version: Str) -> Text {
  created = machine().post("/builds", "\{\"app\":\"maps\",\"version\":\"{version}\"}")
  "/builds/{created.text_at("id")}"
}

// Uploads a piece, such as "x86.apk?processor=x86". Its contents name it and its build.
pub fn upload(build: Str, name_and_query: Str) -> Reply {
  path = "{build}/pieces/{name_and_query}"
  machine().put(path, "bytes of {path.cut('?').0}", :text)
}

pub fn publish(build: Str) -> Reply { machine().post("{build}/publish", "") }

pub fn publish_naming(build: Str, names: [Text]) -> Reply {
  machine().post("{build}/publish", json.object().put("pieces", names).finish())
}

// The names in a reply's list of pieces.
pub fn names_in(reply: Reply, list: Str = "pieces") -> List<Text> {
  List.filled_by(reply.int_at("{list}.size"), i => reply.text_at("{list}.{i}.name"))
}

// The messages in a reply's list of reasons.
pub fn messages_in(reply: Reply, list: Str) -> List<Text> {
  List.filled_by(reply.int_at("{list}.size"), i => reply.text_at("{list}.{i}.message"))
}

// Uploads a whole build, and returns its path. The feature "ar" needs a camera, and is 32-bit.
pub fn maps_draft(version: Str) -> Text {
  build = new_build(version)
  for piece in [
    "base.apk?min_os=26&needs=processor&needs=density",
    "arm64.apk?processor=arm64",
    "armv7.apk?processor=armv7",
    "xhdpi.apk?density=320",
    "xxhdpi.apk?density=480",
    "de.apk?language=de",
    "fr.apk?language=fr",
    "ar.apk?module=ar&hardware=camera",
    "ar-armv7.apk?module=ar&processor=armv7",
  ] {
    expect upload(build, piece).status() == 201
  }

  build
}

pub fn maps_build(version: Str) -> Text {
  build = maps_draft(version)
  expect publish(build).status() == 200
  build
}
