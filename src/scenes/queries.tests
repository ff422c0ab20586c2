// Scenes of how every route refuses a query that it doesn't understand.
import server/scenarios { Reply }
import ./callers { machine, staff, tester, with_server }
import ./sample_builds { maps }
import ./sample_devices { camera_phone, tablet }
import ./steps { add_devices, add_plain_devices, draft_with, new_build, published_with }

with scenarios

fn expect_unknown_name(reply: Reply) {
  expect reply.status() == 400 and reply.text_at("error") == "unknown_name"
}

// A condition that's dropped gives an answer that looks right, to a question that nobody asked.
test "each list and report takes just its own conditions, and none that's empty" {
  with_server(() => {
    add_devices([camera_phone, tablet])
    (build, _) = (published_with("1", maps), new_build("2"))
    routes: List<(Text, List<Text>)> = [
      ("/builds", ["app", "version", "from", "limit"]),
      ("/devices", ["from", "limit"]),
      ("{build}/pieces", []),
      ("{build}/report", ["with", "without", "only"]),
      ("{build}/installs/camera_phone", ["with", "without", "only"]),
    ]

    for (path, own) in routes {
      from = if own.has("from") { tester().get("{path}?limit=1").text_at("next") } else { "a" }
      for sent in [
        "app=maps",
        "version=1",
        "from={from}",
        "limit=1",
        "with=ar",
        "without=ar",
        "only=ar",
        "module=ar",
      ] {
        name = sent.cut('=').0
        expect tester().get("{path}?{sent}").status() == if own.has(name) { 200 } else { 400 }
        expect tester().get("{path}?{sent[1..]}").text_at("error") == "unknown_name"

        is_first_page = name == "from" and own.has(name)
        expect tester().get("{path}?{name}=").status() == if is_first_page { 200 } else { 400 }
      }
    }
  })
}

test "a stray query doesn't delete a build or a piece, start a build or change a device" {
  with_server(() => {
    add_devices([camera_phone])
    (build, draft) = (published_with("1", ["base.apk"]), draft_with("2", ["base.apk"]))
    reads: List<Text> = ["/builds", "/devices", "{build}/pieces", "{draft}/pieces"]
    before = reads.map(path => tester().get(path).body)

    expect_unknown_name(machine().delete("{build}?piece=base.apk"))
    expect_unknown_name(machine().delete("{draft}/pieces/base.apk?module=pay"))
    expect_unknown_name(machine().post("/builds?publish=1", `{"app":"maps","version":"3"}`))
    expect_unknown_name(staff().put("/devices/camera_phone?hardware=nfc", tablet.profile()))
    expect_unknown_name(staff().delete("/devices/camera_phone?x=1"))
    expect tester().delete("{build}?piece=base.apk").status() == 403
    expect reads.map(path => tester().get(path).body) == before

    for path in [build, "{build}/pieces/base.apk", "/devices/camera_phone"] {
      expect tester().get("{path}?x=1").status() == 200
    }

    expect machine().delete("{build}?").status() == 204
  })
}

// This finds each route by itself, including any that's added later.
test "each route that changes something refuses a name that isn't its own" {
  with_server(() => {
    add_plain_devices(["base.apk"])
    id = draft_with("1", ["base.apk"]).trim_prefix("/builds/")
    before = scenarios.stored_rows()
    writes = scenarios.served_routes().filter(route => route.0 != "GET")
    expect writes.size >= 7

    for (method, pattern) in writes {
      caller = if pattern.starts_with("/devices") { staff() } else { machine() }
      path = pattern.replace(":id", id).replace(":name", "base.apk")
      var queries: List<Text> = ["x=1", "x=", "x", "=1", "&x=1", "%78=1", "Module=pay", "limit=1"]
      is_upload = method == "PUT" and pattern == "/builds/:id/pieces/:name"
      queries.append(if is_upload { ["module=pay&x=1"] } else { ["module=pay", "hardware=nfc"] })
      for query in queries {
        expect_unknown_name(caller.call(method, "{path}?{query}", ""))
      }
    }

    expect scenarios.stored_rows() == before
  })
}
