// Scenes of uploading a piece: its bytes, its conditions and the limits on its size.
import codec
import json
import sha256
import tasks
import server/scenarios { anonymous, power_loss, start }
import ./callers { machine, tester, with_server }
import ./replies { expect_bad_name, names_in }
import ./steps { draft_with, new_build, published_with, upload }

with scenarios

// Sends just the head of an upload, on a connection that stays open. Returns the refusal, or none
// if the server is waiting for the bytes.
fn announce(build: Str, name: Str, size: Int) -> Int? {
  head = "PUT {build}/pieces/{name} HTTP/1.1\r\nhost: 127.0.0.1\r\ncontent-length: {size}\r\n"
    + "authorization: Bearer [REDACTED]\r\n\r\n"
  scenarios.main_host().edit_disk(disk => disk.free_bytes = 100 << 30)  // It starts with only 1 GB.
  :status(status) = scenarios.write("{build} {name}", head, 1s)[0].end else return none
  status
}

test "a piece is kept byte for byte through a power loss, and goes with its build" {
  with_server(() => {
    (build, contents) = (new_build("1"), List.filled_by(1_000, i => u8(i % 256)))
    path = "{build}/pieces/base.apk"
    hash = codec.hex(sha256.sha256(contents))
    added =
      machine().call_with_bytes("PUT", "{path}?min_os=26&needs=processor&sha256={hash}", contents)
    expect added.status() == 201 and added.text_at("url") == path and added.int_at("size") == 1_000
    expect added.text_at("sha256") == hash and added.json_at("needs") == `["processor"]`

    power_loss()
    start([])
    expect tester().get(path).bytes() == contents
    expect anonymous().get(path).status() == 401
    expect machine().delete(build).status() == 204
    expect tester().get(path).status() == 404 and upload(build, "base.apk").status() == 404
  })
}

test "a piece with doubtful conditions or contents is refused" {
  with_server(() => {
    build = new_build("1")
    for conditions in [
      "procesor=x86",
      "processor=",
      "language=",
      "min_os=",
      "module=",
      "hardware=",
      "module=Base",
      "processor=x86&processor=arm64",
      "processor=x86&density=320",
      "language=fr&min_os=30",
      "language=fr&hardware=nfc",
      "processor=x86&needs=density",
      "density=320&language=fr",
      "module=ar&procesor=x86",
      "density=10001",
      "min_os=0",
      "language=French",
      "density=0",
      "needs=luck",
      "sha256=00",
    ] {
      expect upload(build, "a.apk?{conditions}").status() == 400
    }

    expect upload(build, ".hidden").status() == 400
    expect machine().put("{build}/pieces/a.apk", "", :text).text_at("error") == "empty_piece"
    expect tester().get("{build}/pieces/a.apk").status() == 404
  })
}

test "a piece's conditions are shown as they were sent, with up to 16 kinds of hardware" {
  with_server(() => {
    (build, sensors) = (new_build("1"), List.filled_by(17, i => "sensor{i}"))
    expect upload(build, "a.apk?hardware={sensors.join("&hardware=")}").status() == 400
    _ = upload(
      build,
      "a.apk?min_os=26&needs=language&needs=density&hardware={sensors[..16].join("&hardware=")}",
    )
    _ = upload(build, "b.apk?module=ar&processor=x86")
    _ = upload(build, "c.apk?density=320")
    _ = upload(build, "d.apk?language=pt_BR")

    listed = tester().get("{build}/pieces")
    for (field, sent) in [
      ("0.module", `"base"`),
      ("0.min_os", "26"),
      ("0.needs", `["density","language"]`),
      ("1.module", `"ar"`),
      ("1.processor", `"x86"`),
      ("2.density", "320"),
      ("3.language", `"pt-br"`),
    ] {
      expect listed.json_at("pieces.{field}") == sent
    }

    expect listed.json_at("pieces.0.hardware") == json.encode(sensors[..16])
  })
}

test "only a feature's main piece has dependencies, which are up to 16 other features" {
  with_server(() => {
    (build, others) = (draft_with("1", ["base.apk"]), List.filled_by(17, i => "f{i.zero_pad(2)}"))
    for sent in [
      "base.apk?depends_on=pay",
      "x.apk?module=cart&density=480&depends_on=pay",
      "x.apk?module=cart&processor=x86&depends_on=pay",
      "x.apk?module=cart&language=fr&depends_on=pay",
      "x.apk?module=cart&depends_on=base",
      "x.apk?module=cart&depends_on=cart",
      "x.apk?module=cart&depends_on=pay&depends_on=cart",
      "x.apk?module=cart&depends_on=Pay",
      "x.apk?module=cart&depends_on=",
      "x.apk?module=cart&depends_on=pay&depends_on=",
      "x.apk?module=cart&depends_on={others.join("&depends_on=")}",
    ] {
      expect upload(build, sent).status() == 400
    }

    twice = others[..16].reversed() + others[..16]
    most = upload(build, "x.apk?module=cart&depends_on={twice.join("&depends_on=")}")
    expect most.status() == 201 and most.json_at("depends_on") == json.encode(others[..16])
  })
}

test "a main piece shows its dependencies once each and in byte order, even if it has none" {
  with_server(() => {
    build = new_build("1")
    expect upload(build, "base.apk").json_at("depends_on") == "[]"
    cart = upload(build, "cart.apk?module=cart&depends_on=pay&depends_on=login&depends_on=pay")
    expect cart.status() == 201 and cart.json_at("depends_on") == `["login","pay"]`
    expect not upload(build, "fr.apk?module=cart&language=fr").contains("depends_on")

    power_loss()
    start([])
    listed = tester().get("{build}/pieces")
    expect listed.json_at("pieces.0.depends_on") == "[]"
    expect listed.json_at("pieces.1.depends_on") == `["login","pay"]`
  })
}

test "a piece may have 4 GiB, and no more" {
  with_server(() => {
    build = new_build("1")
    expect announce(build, "largest.apk", 4 << 30) is none
    expect announce(build, "too-large.apk", (4 << 30) + 1) == 413
  })
}

// The quota also limits the uploads that are still arriving, so this needn't send 32 GiB.
test "each build has a quota of 32 GiB" {
  with_server(() => {
    for build in [new_build("1"), new_build("2")] {
      for i in 0..8 { expect announce(build, "{i}.apk", 4 << 30) is none }
      expect announce(build, "one-more.apk", 1) == 503
    }
  })
}

// This runs many times, each with a different fault: a crash, a power loss, a full disk or a failed
// sync, at each write and sync in turn.
test "whatever fails, an acknowledged piece is kept, and no piece is cut short" {
  set_time_limit(120s)
  with_server(() => {
    (build, sent) = (new_build("1"), ["0.apk", "1.apk?language=fr"])
    replies = simulate(() => tasks.map_index(2, i => upload(build, sent[i])))
    kept = names_in(tester().get("{build}/pieces"))
    for i, reply in replies {
      if reply.end is :status(201) { expect kept.has("{i}.apk") }
    }

    for name in kept {
      expect tester().get("{build}/pieces/{name}").body == "bytes of {build}/pieces/{name}"
    }

    for i, name in sent {
      if not kept.has("{i}.apk") { expect upload(build, name).status() == 201 }
    }
  })
}

test "a piece can't be given a bad name" {
  with_server(() => {
    build = new_build("1")
    expect_bad_name(upload(build, "-a.apk"))
    expect tester().get("{build}/pieces/-a.apk").status() == 404
    expect machine().delete("{build}/pieces/-a.apk").status() == 404
  })
}

test "an upload that has several faults is told of the first, before its build is looked at" {
  with_server(() => {
    build = each(new_build("1"), published_with("2", ["base.apk"]), "/builds/none")
    unknown = upload(build, "-a.apk?x=1")
    expect unknown.status() == 400 and unknown.text_at("error") == "unknown_name"
    expect_bad_name(upload(build, "-a.apk?density=480&language=fr"))
    for (others, message) in [
      ("language=fr&min_os=30", "give only one of processor, density and language"),
      ("min_os=30&depends_on=pay", "min_os, hardware and needs belong on the module's main piece"),
    ] {
      refused = upload(build, "a.apk?density=480&{others}")
      expect refused.status() == 400 and refused.text_at("message") == message
    }
  })
}
