// Scenes of the lists that come in pages.
import json
import server/scenarios { kill, start }
import ./callers { machine, staff, tester, with_server }
import ./replies { names_in }
import ./steps { add_plain_devices, new_build }

with scenarios

// The text with an end cut off, or with a byte dropped, changed or added at any one place.
fn damaged(text: Str, letter: Str) -> List<Text> {
  var all = List<Text>()
  for at in 0..text.size {
    (start, rest) = (text[..at], text[at + 1..])
    all.append([
      "{start}",
      "{rest}",
      start + rest,
      start + letter + rest,
      start + letter + text[at..],
    ])
  }

  (all + [text + letter]).filter(each => each != text and each != "")
}

test "a page has 50 builds unless it asks for up to 200, and the next one has the rest" {
  with_server(() => {
    for version in 1..=51 { _ = new_build("{version}") }
    first = tester().get("/builds")
    expect first.int_at("builds.size") == 50 and first.text_at("builds.49.version") == "2"
    rest = tester().get("/builds?from={first.text_at("next")}")
    expect rest.int_at("builds.size") == 1 and rest.text_at("builds.0.version") == "1"
    expect tester().get("/builds?limit=200").int_at("builds.size") == 51
    expect tester().get("/builds?limit=201").status() == 400
  })
}

test "a `next` outlasts its row and a restart, and no other `from` is taken" {
  with_server(() => {
    add_plain_devices(["a", "b", "c"])
    for version in ["a", "b", "c"] { _ = new_build(version) }

    (devices, builds) = (tester().get("/devices?limit=2"), tester().get("/builds?limit=2"))
    expect names_in(devices, "devices") == ["a", "b"]
    (next_device, next_build) = (devices.text_at("next"), builds.text_at("next"))
    for (list, own, other) in [
      ("/devices", next_device, next_build),
      ("/builds", next_build, next_device),
    ] {
      for from in ["null", "zzz", "b", own[..own.size - 1], other] {
        refused = tester().get("{list}?from={from}")
        expect refused.status() == 400 and refused.text_at("field") == "from"
      }

      expect tester().get("{list}?from=").body == tester().get(list).body
    }

    for _ in 0..2 {
      last = tester().get("/devices?from={next_device}")
      expect names_in(last, "devices") == ["c"] and last.json_at("next") == "null"
      oldest = tester().get("/builds?from={next_build}")
      expect oldest.int_at("builds.size") == 1 and oldest.text_at("builds.0.version") == "a"

      _ = staff().delete("/devices/b")
      _ = machine().delete("/builds/{builds.text_at("builds.1.id")}")
      kill()
      start([])
    }
  })
}

// Each name begins the next one, so a cursor that's cut short may look like another row's.
test "paging gives each row once and ends, and refuses a `next` that's damaged in any way" {
  with_server(() => {
    (list, field) = each(("devices", "name"), ("builds", "version"))
    names: List<Text> = ["a", "a.", "a.0", "a.0_", "a.0_-"]
    add_plain_devices(names)
    for name in names.reversed() { _ = new_build(name) }

    var from = "", letter = each("A", "0", ".")
    for name in names {
      page = tester().get("/{list}?limit=1&from={from}")
      expect page.int_at("{list}.size") == 1 and page.text_at("{list}.0.{field}") == name
      if name == names.last() {
        expect page.json_at("next") == "null"
        break
      }

      from = page.text_at("next")
      for wrong in damaged(from, letter) {
        expect tester().get("/{list}?from={wrong}").status() == 400
      }
    }
  })
}

test "a filtered list of builds comes in pages too" {
  with_server(() => {
    for version in ["1", "2", "3"] {
      _ = machine()
        .post("/builds", json.object().put("app", "mail").put("version", version).finish())
      _ = new_build(version)
    }

    first = tester().get("/builds?app=maps&limit=2")
    expect first.int_at("builds.size") == 2 and first.text_at("builds.1.version") == "2"
    last = tester().get("/builds?app=maps&limit=1&from={first.text_at("next")}")
    expect last.text_at("builds.0.app") == "maps" and last.text_at("builds.0.version") == "1"
    expect last.json_at("next") == "null"
  })
}

test "a `next` that a script already holds still works" {
  with_server(() => {
    add_plain_devices(["a", "b", "c"])
    expect tester().get("/devices?limit=2").text_at("next") == "b.eab335e6"
    expect names_in(tester().get("/devices?limit=2&from=b.eab335e6"), "devices") == ["c"]
  })
}
