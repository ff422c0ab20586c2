// Scenes of starting, finding and deleting builds.
import tasks
import server/scenarios { kill, start, wait }
import ./callers { machine, tester, with_server }
import ./replies { names_in }
import ./sample_builds { base_and_french, many_pieces }
import ./sample_devices { camera_phone }
import ./steps { add_devices, draft_with, new_build, publish, published_with, upload }

with scenarios

test "builds are listed newest first, and found by app and version" {
  with_server(() => {
    (first, second) = (new_build("1.0"), new_build("1.1"))
    expect machine().post("/builds", `{"app":"mail","version":"1.0"}`).status() == 201
    expect tester().get(second).text_at("version") == "1.1"

    of_app = tester().get("/builds?app=maps")
    expect of_app.int_at("builds.size") == 2 and of_app.text_at("builds.0.version") == "1.1"
    found = tester().get("/builds?app=maps&version=1.0")
    expect found.int_at("builds.size") == 1 and "/builds/{found.text_at("builds.0.id")}" == first

    expect machine().delete(first).status() == 204
    expect tester().get(first).status() == 404 and machine().delete(first).status() == 404
    expect new_build("1.0") != first  // A link to the old build can't lead to the new one.
  })
}

test "a search for a build with a misspelled or empty version doesn't find another" {
  with_server(() => {
    for version in ["1.0", "2.0"] { _ = new_build(version) }
    expect tester().get("/builds?app=maps&{each("vesion=1.0", "version=")}").status() == 400
  })
}

test "when two machines start the same version, only one build is made" {
  with_server(() => {
    statuses = simulate(only: [], () => {
      tasks.map_index(2, _ => machine().post("/builds", `{"app":"maps","version":"1"}`).status())
    })

    expect statuses.sorted() == [201, 409]
  })
}

test "whatever fails while a build is deleted, its list is whole or gone, and another's is whole" {
  set_time_limit(120s)
  with_server(() => {
    add_devices([camera_phone])
    (doomed, other) = (published_with("1", base_and_french), published_with("2", base_and_french))
    whole: List<Text> = ["base.apk", "fr.apk"]
    (deleted, during) = simulate(() => {
      tasks.all(
        () => machine().delete(doomed),
        () => tester().get("{doomed}/installs/camera_phone"),
      )
    })

    if during.end is :status(200) { expect names_in(during) == whole }
    is_gone = tester().get(doomed).status() == 404
    if deleted.end is :status(204) { expect is_gone }
    if is_gone {
      expect tester().get("{doomed}/installs/camera_phone").status() == 404
    }

    for build in [doomed, other].filter(each => each == other or not is_gone) {
      expect names_in(tester().get("{build}/installs/camera_phone")) == whole
      for name in whole {
        expect tester().get("{build}/pieces/{name}").body == "bytes of {build}/pieces/{name}"
      }
    }
  })
}

test "whatever fails while a large build is deleted, it stays whole or all of it goes" {
  set_time_limit(5m)
  with_server(() => {
    // One change may remove 50 pieces, so this takes two.
    (doomed, other) = (published_with("1", many_pieces(51)), draft_with("2", ["base.apk"]))
    (deleted, during) = simulate(() => {
      replies = tasks.all(() => machine().delete(doomed), () => tester().get("{doomed}/pieces"))
      wait(1s)
      replies
    })

    if during.end is :status(200) { expect during.int_at("pieces.size") == 51 }
    is_gone = tester().get(doomed).status() == 404
    if deleted.end is :status(204) { expect is_gone }
    wait(2m)
    expect scenarios.stored_rows("pieces").size == if is_gone { 1 } else { 52 }
    expect tester().get("{other}/pieces/base.apk").body == "bytes of {other}/pieces/base.apk"
  })
}

test "no route reaches a deleted build's pieces while they wait to be removed" {
  with_server(() => {
    add_devices([camera_phone])
    build = published_with("1", many_pieces(200))
    scenarios.set_disk_fault(:slow(1s))
    expect machine().delete(build).status() == 204
    for route in ["", "/pieces", "/pieces/base.apk", "/installs/camera_phone", "/report"] {
      expect tester().get("{build}{route}").status() == 404
    }

    expect not scenarios.stored_rows("pieces").is_empty()
    expect upload(build, "base.apk").status() == 404 and publish(build).status() == 404
    expect names_in(tester().get("{new_build("1")}/pieces")).is_empty()
  })
}

test "the service goes on removing a deleted build's pieces after a restart" {
  with_server(() => {
    build = published_with("1", many_pieces(200))
    scenarios.set_disk_fault(:slow(1s))
    expect machine().delete(build).status() == 204
    kill()
    expect not scenarios.stored_rows("pieces").is_empty()

    scenarios.set_disk_fault(:ok)
    start([])
    wait(1m)
    expect scenarios.stored_rows("pieces").is_empty()
      and scenarios.stored_rows("deleted").is_empty()
  })
}

test "an app has one build of each version, and its name is matched exactly" {
  with_server(() => {
    _ = new_build("1")
    again = machine().post("/builds", `{"app":"maps","version":"1"}`)
    expect again.status() == 409 and again.text_at("error") == "version_taken"
    expect machine().post("/builds", `{"app":"Maps","version":"1"}`).status() == 201
  })
}
