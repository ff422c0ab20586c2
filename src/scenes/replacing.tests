// Scenes of an upload whose name or slot another piece already has.
import codec
import sha256
import tasks
import server/scenarios { wait }
import ./callers { machine, tester, with_server }
import ./replies { names_in }
import ./sample_builds { base_and_french, base_and_pay }
import ./steps { draft_with, new_build, publish, upload }

with scenarios

test "a piece can be sent again by its name, but two names can't fill one slot" {
  with_server(() => {
    build = new_build("1")
    for conditions in ["", "processor=x86", "density=320", "language=pt-BR", "module=ar"] {
      name = "p{conditions.size}-{conditions.first_bytes(1)}"
      expect upload(build, "{name}?{conditions}").status() == 201
      expect upload(build, "{name}?{conditions}").status() == 200
      expect upload(build, "other?{conditions}").text_at("error") == "slot_taken"
    }

    expect upload(build, "other?min_os=30").text_at("error") == "slot_taken"
    expect upload(build, "other?language=PT_br").text_at("error") == "slot_taken"
    expect upload(new_build("2"), "other").status() == 201
  })
}

test "a name that differs only in case from another piece's is refused" {
  with_server(() => {
    build = draft_with("1", ["base.apk"])
    refused = upload(build, "Base.apk?density=480")
    expect refused.status() == 409 and refused.text_at("error") == "name_taken"
    expect upload(build, "BASE.APK?module=ar").text_at("error") == "name_taken"
    expect names_in(tester().get("{build}/pieces")) == ["base.apk"]
    expect upload(build, "base.apk").status() == 200
    expect upload(new_build("2"), "Base.apk").status() == 201
  })
}

test "of two names that differ only in case and are sent at once, one is kept" {
  with_server(() => {
    (build, sent) = (new_build("1"), ["fr.apk?language=fr", "FR.apk?language=fr-CA"])
    replies = simulate(only: [], () => tasks.map_index(2, i => upload(build, sent[i])))
    expect replies.map(reply => reply.status()).sorted() == [201, 409]
    (kept, refused) = if replies[0].status() == 201 { (0, 1) } else { (1, 0) }
    expect replies[refused].text_at("error") == "name_taken"

    expect machine().delete(replies[kept].text_at("url")).status() == 204
    expect upload(build, sent[refused]).status() == 201
  })
}

test "an upload that has another fault gets that error, and not `name_taken`" {
  with_server(() => {
    (build, name) = (draft_with("1", base_and_french), each("Fr.apk", "fr.apk"))
    expect upload(build, name).text_at("error") == "slot_taken"
    expect upload(build, "{name}?density=480&sha256=00").text_at("error") == "wrong_sha256"
    expect machine().put("{build}/pieces/{name}?density=480", "", :text).text_at("error")
      == "empty_piece"

    for i in 1..200 { _ = upload(build, "{i}.apk?module=m{i}") }
    full = upload(build, "other.apk?module=extra")
    expect full.status() == 409 and upload(build, "{name}?module=extra").body == full.body

    expect publish(build).status() == 200
    expect upload(build, "{name}?density=480").text_at("error") == "published"
  })
}

test "an upload can't replace a piece of another module, or one that's for something else" {
  with_server(() => {
    build = draft_with("1", base_and_pay)
    before = tester().get("{build}/pieces")
    for sent in [
      "arm64.apk?module=pay&processor=arm64-v8a",
      "arm64.apk?processor=x86",
      "arm64.apk?density=480",
      "pay.apk?module=cart",
    ] {
      refused = machine().put("{build}/pieces/{sent}", "other bytes", :text)
      expect refused.status() == 409 and refused.text_at("error") == "name_taken"
      expect not refused.text_at("message").contains("case")
    }

    expect upload(build, "arm64.apk").text_at("error") == "slot_taken"
    expect tester().get("{build}/pieces").body == before.body
    for name in names_in(before) {
      expect tester().get("{build}/pieces/{name}").body == "bytes of {build}/pieces/{name}"
    }
  })
}

test "a piece can be replaced by one for the same thing, and its name is free once it's removed" {
  with_server(() => {
    build = draft_with("1", base_and_pay)
    path = "{build}/pieces/arm64.apk"
    expect machine().put("{path}?processor=arm64-v8a", "new bytes", :text).status() == 200
    expect tester().get(path).body == "new bytes"
    pay = upload(build, "pay.apk?module=pay&min_os=30&hardware=nfc")
    expect pay.status() == 200 and pay.int_at("min_os") == 30
    expect upload(build, "pt.apk?language=pt-BR").status() == 201
    expect upload(build, "pt.apk?language=pt_br").status() == 200

    expect machine().delete(path).status() == 204
    expect upload(build, "arm64.apk?module=pay&processor=arm64-v8a").status() == 201
  })
}

test "an upload doesn't replace another piece that took its name while it was arriving" {
  with_server(() => {
    build = new_build("1")
    path = "{build}/pieces/a.apk"
    (slow, quick) = tasks.all(
      () => machine().with_slow_body(10s).put("{path}?density=480", "pictures", :text),
      () => {
        wait(5s)
        upload(build, "a.apk?module=pay")
      },
    )

    expect quick.status() == 201 and slow.status() == 409 and slow.text_at("error") == "name_taken"
    expect tester().get("{build}/pieces").json_at("pieces") == "[{quick.body}]"
    expect tester().get(path).body == "bytes of {path}"
  })
}

test "of overlapping uploads of one piece the last to finish wins, whatever its preconditions" {
  with_server(() => {
    path = "{new_build("1")}/pieces/base.apk"
    (header, value) = each(("if-none-match", "*"), ("if-match", `"other"`))
    (slow, quick) = tasks.all(
      () => machine().with_header(header, value).with_slow_body(10s).put(path, "slow", :text),
      () => {
        wait(5s)
        machine().put(path, "quick", :text)
      },
    )

    expect quick.status() == 201 and slow.status() == 200 and tester().get(path).body == "slow"
  })
}

test "of several different pieces that are sent at once by one name, one is kept" {
  with_server(() => {
    (build, sent) = (new_build("1"), ["density=480", "density=320", "module=pay&density=480"])
    path = "{build}/pieces/a.apk"
    replies = simulate(only: [], () => {
      tasks.map_index(3, i => machine().put("{path}?{sent[i]}", sent[i], :text))
    })

    expect replies.map(reply => reply.status()).sorted() == [201, 409, 409]
    for i, reply in replies {
      if reply.status() == 201 {
        expect tester().get("{build}/pieces").json_at("pieces") == "[{reply.body}]"
        expect tester().get(path).body == sent[i]
      } else {
        expect reply.text_at("error") == "name_taken"
      }
    }
  })
}

test "a piece that's sent again has its new bytes and conditions, unless it's refused" {
  with_server(() => {
    build = new_build("1")
    (path, hash) = ("{build}/pieces/a.apk", codec.hex(sha256.sha256("second")).upper_ascii())
    _ = machine().put("{path}?min_os=26&hardware=nfc", "first", :text)
    expect machine().put("{path}?min_os=30&sha256={hash}", "second", :text).status() == 200
    expect machine().put("{path}?sha256={hash}", "third", :text).text_at("error") == "wrong_sha256"

    expect tester().get(path).body == "second"
    listed = tester().get("{build}/pieces")
    expect listed.int_at("pieces.0.min_os") == 30 and listed.json_at("pieces.0.hardware") == "[]"
  })
}

test "when several machines send a base at once, only one is kept" {
  with_server(() => {
    build = new_build("1")
    statuses = simulate(only: [], () => tasks.map_index(3, i => upload(build, "{i}.apk").status()))
    expect statuses.sorted() == [201, 409, 409]
    expect tester().get("{build}/pieces").int_at("pieces.size") == 1
  })
}

test "`name_taken` says whether the name differs only in case, or is another piece's" {
  with_server(() => {
    build = draft_with("1", base_and_french)
    for (name, message) in [
      ("FR.apk", "another piece's name differs from that one only in case"),
      ("fr.apk", "the piece by that name is in another module, or is for something else"),
    ] {
      refused = upload(build, "{name}?language=de")
      expect refused.status() == 409 and refused.text_at("error") == "name_taken"
      expect refused.text_at("message") == message
    }
  })
}
