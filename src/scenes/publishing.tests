// Scenes of publishing a build.
import json
import tasks
import server/scenarios { Reply, wait }
import ./callers { machine, tester, with_server }
import ./replies { messages_in, names_in }
import ./sample_builds { base_and_french, lone_cart }
import ./steps { draft_with, new_build, publish, publish_naming, upload }

with scenarios

fn expect_wrong_pieces(reply: Reply, missing: [Text], unexpected: [Text]) {
  expect reply.status() == 409 and reply.text_at("error") == "wrong_pieces"
  expect reply.json_at("missing") == json.encode(missing)
  expect reply.json_at("unexpected") == json.encode(unexpected)
}

test "a draft's pieces can change, and a published build's can't" {
  with_server(() => {
    build = draft_with("1", ["base.apk", "fr.apk?language=fr", "de.apk?language=de"])
    expect machine().delete("{build}/pieces/de.apk").status() == 204
    expect machine().delete("{build}/pieces/de.apk").status() == 404
    expect tester().get(build).json_at("published_at") == "null"

    published_at = publish(build).text_at("published_at")
    wait(1h)
    expect publish(build).text_at("published_at") == published_at
    expect upload(build, "base.apk").text_at("error") == "published"
    expect upload(build, "de.apk?language=de").text_at("error") == "published"
    expect machine().delete("{build}/pieces/fr.apk").text_at("error") == "published"
    expect names_in(tester().get("{build}/pieces")) == ["base.apk", "fr.apk"]
    expect machine().delete(build).status() == 204
  })
}

test "an upload that's still arriving when the build is published is refused" {
  with_server(() => {
    build = draft_with("1", ["base.apk"])
    replies = tasks.map_index(2, i => {
      if i == 0 {
        return machine().with_slow_body(10s).put("{build}/pieces/base.apk", "late", :text)
      }

      wait(2s)
      publish(build)
    })

    expect replies[0].text_at("error") == "published" and replies[1].status() == 200
    expect tester().get("{build}/pieces/base.apk").body == "bytes of {build}/pieces/base.apk"
  })
}

test "a build isn't published until it has the pieces that it says it needs" {
  with_server(() => {
    build = new_build("1")
    refused = publish(build)
    expect refused.status() == 409 and refused.text_at("error") == "incomplete"
    expect refused.json_at("reasons")
      == `[{"module":"base","code":"no_main_piece","message":"base has no main piece"}]`

    _ = upload(build, "base.apk?needs=processor")
    expect publish(build).text_at("reasons.0.code") == "no_needed_piece"
    expect upload(build, "x86.apk?processor=x86").status() == 201
    expect publish(build).status() == 200
  })
}

test "a build isn't published until it has the features that others depend on" {
  with_server(() => {
    build = draft_with("1", lone_cart)
    refused = publish(build)
    expect refused.status() == 409 and refused.text_at("error") == "incomplete"
    expect messages_in(refused, "reasons")
      == ["cart can't work without login", "cart can't work without pay"]
    expect refused.json_at("reasons.1")
      == `{"module":"cart","code":"no_dependency","message":"cart can't work without pay"}`

    for name in ["login", "pay"] { _ = upload(build, "{name}.apk?module={name}") }
    expect publish(build).status() == 200
  })
}

test "a build isn't published without a piece that's being removed at the same time" {
  with_server(() => {
    build = draft_with("1", ["base.apk?needs=processor", "x86.apk?processor=x86"])
    (published, removed) = simulate(only: [], () => {
      tasks.all(() => publish(build), () => machine().delete("{build}/pieces/x86.apk"))
    })

    kept = names_in(tester().get("{build}/pieces"))
    if published.status() == 200 {
      expect removed.text_at("error") == "published" and kept == ["base.apk", "x86.apk"]
    } else {
      expect published.text_at("error") == "incomplete"
      expect removed.status() == 204 and kept == ["base.apk"]
    }
  })
}

test "a build isn't published while a piece that's named is still arriving" {
  with_server(() => {
    build = draft_with("1", base_and_french)
    (uploaded, early) = tasks.all(
      () => {
        path = "{build}/pieces/arm64.apk?processor=arm64-v8a"
        machine().with_slow_body(10s).put(path, "native code", :text)
      },
      () => {
        wait(5s)
        publish_naming(build, ["base.apk", "arm64.apk", "base.apk"])
      },
    )

    expect_wrong_pieces(early, missing: ["arm64.apk"], unexpected: ["fr.apk"])
    expect uploaded.status() == 201

    names: List<Text> = ["fr.apk", "base.apk", "arm64.apk"]
    first = publish_naming(build, names)
    wait(1h)
    again = publish_naming(build, names)
    expect first.status() == 200 and again.status() == 200
    expect again.text_at("published_at") == first.text_at("published_at")

    late = publish_naming(build, ["base.apk"])
    expect_wrong_pieces(late, missing: [], unexpected: ["arm64.apk", "fr.apk"])
  })
}

test "a doubtful request to publish is refused, and the names are checked before the gaps" {
  with_server(() => {
    build = draft_with("1", ["base.apk?needs=processor"])
    for body in [
      `{}`,
      `{"pieces": []}`,
      `{"pieces": null}`,
      `{"peices": ["base.apk"]}`,
      `{"pieces": ["a/b"]}`,
      `{"pieces": ["base.apk"], "force": true}`,
      `{"pieces": ["x86.apk"], "pieces": ["base.apk"]}`,
      `["base.apk"]`,
      "null",
      " ",
    ] {
      expect machine().post("{build}/publish", body).status() == 400
    }

    expect machine().post("{build}/publish?pieces=base.apk", "").status() == 400
    other_case = publish_naming(build, ["Base.apk"])
    expect_wrong_pieces(other_case, missing: ["Base.apk"], unexpected: ["base.apk"])
    expect publish_naming(build, ["base.apk"]).text_at("error") == "incomplete"
    expect tester().get(build).json_at("published_at") == "null"
  })
}

test "up to 5,000 different pieces may be named, and the wrong ones come once each in byte order" {
  with_server(() => {
    build =
      draft_with("1", ["b?density=1", "a_?density=2", "Z?density=3", "a-?density=4", "9?density=5"])
    expect_wrong_pieces(
      publish_naming(build, ["y", "x_", "b", "X", "y", "x.", "10"]),
      missing: ["10", "X", "x.", "x_", "y"],
      unexpected: ["9", "Z", "a-", "a_"],
    )

    names = List.filled_by(5_001, i => i.zero_pad(100))
    expect publish_naming(build, names).status() == 400
    expect publish_naming(build, names[1..] + names[1..2]).int_at("missing.size") == 5_000
  })
}

test "a build that's published by naming its pieces has just those, whatever it races with" {
  with_server(() => {
    build = draft_with("1", base_and_french)
    named: List<Text> = ["base.apk", "fr.apk"]
    replies = simulate(only: [], () => tasks.map_index(3, i => match i {
      0 => upload(build, "de.apk?language=de")
      1 => publish_naming(build, named)
      else => machine().delete("{build}/pieces/fr.apk")
    }))

    if replies[1].status() == 200 {
      expect names_in(tester().get("{build}/pieces")) == named
    } else {
      expect replies[1].text_at("error") == "wrong_pieces"
      expect tester().get(build).json_at("published_at") == "null"
    }
  })
}
