// Scenes of registering, showing and removing devices.
import json
import server/scenarios { anonymous, kill, start }
import ./callers { machine, signed_in, staff, tester, with_server }
import ./replies { expect_bad_name }
import ./sample_devices { Device, camera_phone }
import ./steps { add_plain_devices, register }

with scenarios

test "lab staff register a device, and replace its profile" {
  with_server(() => {
    added = register(camera_phone)
    expect added.status() == 201 and added.json_at("languages") == `["en-gb","fr"]`
    replaced = register(Device { ..camera_phone, os_version: 35 })
    expect replaced.status() == 200 and replaced.int_at("os_version") == 35
  })
}

test "nobody else registers a device" {
  with_server(() => {
    (path, profile) = ("/devices/camera_phone", camera_phone.profile())
    for stranger in [anonymous(), signed_in("eve")] {
      expect stranger.put(path, profile).status() == 401
    }

    for other in [machine(), tester()] { expect other.put(path, profile).status() == 403 }
  })
}

test "a bad profile is refused, and the field is named" {
  with_server(() => {
    for (device, field) in [
      (Device { processors: [] }, "processors"),
      (Device { processors: ["arm64", "ARMv7"] }, "processors[1]"),
      (Device { density: 0 }, "density"),
      (Device { languages: ["English", "fr"] }, "languages"),
      (Device { languages: [] }, "languages"),
      (Device { os_version: -1 }, "os_version"),
      (Device { name: "my%20phone" }, "name"),
    ] {
      reply = register(device)
      expect reply.status() == 400 and reply.text_at("field") == field
    }
  })
}

test "a profile is kept whole up to its limits, and refused past them" {
  with_server(() => {
    for (field, usual, prefix, limit) in [
      ("processors", `["arm64","armv7"]`, "cpu", 16),
      ("languages", `["en-GB","fr"]`, "en-v", 32),
      ("hardware", `["camera"]`, "sensor", 500),
    ] {
      items = List.filled_by(limit + 1, i => "{prefix}{i}")
      (longest, too_long) = (json.encode(items[..limit]), json.encode(items))
      (path, profile) = ("/devices/{field}", camera_phone.profile())
      expect staff().put(path, profile.replace(usual, longest)).status() == 201
      expect staff().put(path, profile.replace(usual, too_long)).text_at("field") == field
      expect tester().get(path).json_at(field) == longest
    }

    for (density, status) in [(1, 201), (10_000, 201), (10_001, 400)] {
      expect register(Device { name: "{density}", density }).status() == status
    }
  })
}

test "devices are listed in pages, outlast a crash, and can be removed" {
  with_server(() => {
    add_plain_devices(["c", "a", "b"])
    kill()
    start([])

    first = tester().get("/devices?limit=2")
    expect first.int_at("devices.size") == 2 and first.text_at("devices.0.name") == "a"
    second = tester().get("/devices?limit=2&from={first.text_at("next")}")
    expect second.text_at("devices.0.name") == "c" and second.json_at("next") == "null"
    expect tester().get("/devices/b").int_at("density") == 420
    expect anonymous().get("/devices").status() == 401

    expect tester().delete("/devices/b").status() == 403
    expect staff().delete("/devices/b").status() == 204
    expect staff().delete("/devices/b").status() == 404
    expect tester().get("/devices/b").status() == 404
  })
}

test "a device can't be given a bad name, though a bad profile is refused first" {
  with_server(() => {
    expect_bad_name(register(Device { name: "-a" }))
    expect tester().get("/devices/-a").status() == 404
    expect staff().delete("/devices/-a").status() == 404

    empty = staff().put("/devices/-a", "\{}")
    expect empty.status() == 400 and empty.text_at("field") == "processors"
  })
}

test "a profile is shown in the order that it was sent, and only its hardware loses repeats" {
  with_server(() => {
    added = register(Device {
      processors: ["x86", "arm64-v8a", "x86"],
      languages: ["fr", "EN", "fr"],
      hardware: ["nfc", "camera", "nfc"],
    })

    for shown in [added, tester().get("/devices/plain")] {
      expect shown.json_at("processors") == `["x86","arm64-v8a","x86"]`
      expect shown.json_at("languages") == `["fr","en","fr"]`
      expect shown.json_at("hardware") == `["nfc","camera"]`
    }
  })
}
