// These tests run the real server on a simulated network, disk and clock.
import tasks
import server/scenarios { anonymous, kill, start }
import ./lab { machine, new_build, pixel, signed_in, staff, tester }

with scenarios

fn with_server(scene: fn()) { scenarios.run(main, settings: lab.token_settings, scene) }

test "lab staff register a device, and replace its profile" {
  with_server(() => {
    added = staff().put("/devices/pixel", pixel)
    expect added.status() == 201 and added.json_at("languages") == `["en-gb","fr"]`
    replaced = staff().put("/devices/pixel", pixel.replace("34", "35"))
    expect replaced.status() == 200 and replaced.int_at("os_version") == 35
  })
}

test "nobody else registers a device" {
  with_server(() => {
    for stranger in [anonymous(), signed_in("eve")] {
      expect stranger.put("/devices/pixel", pixel).status() == 401
    }

    for other in [machine(), tester()] { expect other.put("/devices/pixel", pixel).status() == 403 }
  })
}

test "a bad profile is refused, and the field is named" {
  with_server(() => {
    for (good, bad, field) in [
      (`["arm64","armv7"]`, "[]", "processors"),
      ("armv7", "ARMv7", "processors[1]"),
      ("420", "0", "density"),
      ("en-GB", "English", "languages"),
      (`["en-GB","fr"]`, "[]", "languages"),
      ("34", "-1", "os_version"),
    ] {
      reply = staff().put("/devices/pixel", pixel.replace(good, bad))
      expect reply.status() == 400 and reply.text_at("field") == field
    }

    expect staff().put("/devices/my%20pixel", pixel).text_at("field") == "name"
  })
}

test "devices are listed in pages, outlast a crash, and can be removed" {
  with_server(() => {
    for name in ["c", "a", "b"] { expect staff().put("/devices/{name}", pixel).status() == 201 }
    kill()
    start([])

    first = tester().get("/devices?limit=2")
    expect first.int_at("devices.size") == 2 and first.text_at("devices.0.name") == "a"
    second = tester().get("/devices?limit=2&from={first.text_at("next")}")
    expect second.text_at("devices.0.name") == "c" and second.json_at("next") == "null"
    expect tester().get("/devices/b").int_at("density") == 420
    expect anonymous().get("/devices").status() == 401

    expect tester().delete("/devices/b").status() == 403
    expect staff().delete("/devices/b").status() == 204
    expect staff().delete("/devices/b").status() == 404
    expect tester().get("/devices/b").status() == 404
  })
}

test "builds are listed newest first, and found by app and version" {
  with_server(() => {
    (first, second) = (new_build("1.0"), new_build("1.1"))
    expect machine().post("/builds", `{"app":"mail","version":"1.0"}`).status() == 201
    expect tester().get(second).text_at("version") == "1.1"

    maps = tester().get("/builds?app=maps")
    expect maps.int_at("builds.size") == 2 and maps.text_at("builds.0.version") == "1.1"
    found = tester().get("/builds?app=maps&version=1.0")
    expect found.int_at("builds.size") == 1 and "/builds/{found.text_at("builds.0.id")}" == first

    expect machine().delete(first).status() == 204
    expect tester().get(first).status() == 404 and machine().delete(first).status() == 404
    expect new_build("1.0") != first  // A link to the old build can't lead to the new one.
  })
}

test "when two machines start the same version, only one build is made" {
  with_server(() => {
    statuses = simulate(only: [], () => {
      tasks.map_index(2, _ => machine().post("/builds", `{"app":"maps","version":"1"}`).status())
    })

    expect statuses.sorted() == [201, 409]
  })
}
