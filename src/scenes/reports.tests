// Scenes of a build's report.
import server/scenarios { Reply }
import ./callers { tester, with_server }
import ./replies { messages_in, names_in }
import ./sample_builds { arcade, lone_cart, maps, split_shop, without_nfc }
import ./sample_devices { Device, camera_phone, emulator, nfc_phone, tablet }
import ./steps { add_devices, add_plain_devices, draft_with, publish, published_with, register }

with scenarios

fn unable_in(report: Reply) -> List<Text> {
  List.filled_by(report.int_at("cannot_run.size"), i => report.text_at("cannot_run.{i}.device"))
}

test "a report covers the lab as it is now" {
  with_server(() => {
    build = draft_with("1", maps)
    add_devices([
      Device { ..camera_phone, name: "a" },
      Device { ..camera_phone, name: "b" },
      Device { ..camera_phone, name: "old", os_version: 25 },
    ])

    report = tester().get("{build}/report")
    expect report.json_at("is_published") == "false" and report.int_at("device_count") == 3
    expect report.int_at("cannot_run.size") == 1 and report.text_at("cannot_run.0.device") == "old"
    expect report.text_at("cannot_run.0.reasons.0.code") == "os_too_old"
    expect report.json_at("identical_installs") == `[["a","b"]]`
    expect names_in(report, "unused_pieces") == ["arm64.apk", "de.apk", "xhdpi.apk"]

    _ = register(Device { ..camera_phone, name: "b", languages: ["en-GB", "de"] })
    later = tester().get("{build}/report")
    expect later.json_at("identical_installs") == "[]"
    expect names_in(later, "unused_pieces") == ["arm64.apk", "xhdpi.apk"]
    _ = publish(build)
    expect tester().get("{build}/report").json_at("is_published") == "true"
    expect tester().get("/builds/none/report").status() == 404
  })
}

test "a report shows a device's first ten reasons, and counts all that its list gives" {
  with_server(() => {
    add_devices([camera_phone])
    for count in [9, 10, 11, 16] {
      sensors = List.filled_by(count, i => "sensor{i}")
      build = published_with("{count}", ["base.apk?hardware={sensors.join("&hardware=")}"])

      reasons = sensors.map(sensor => "base needs {sensor}, which the device lacks")
      expect messages_in(tester().get("{build}/installs/camera_phone"), "reasons") == reasons
      report = tester().get("{build}/report")
      expect messages_in(report, "cannot_run.0.reasons") == reasons.first_items(10)
      expect report.int_at("cannot_run.0.reason_count") == count
    }
  })
}

test "in a draft's report, a dependency that has no piece is off every list" {
  with_server(() => {
    add_devices([nfc_phone, tablet])
    build = draft_with("1", lone_cart)
    report = tester().get("{build}/report")
    expect names_in(report, "unused_pieces") == ["cart.apk"]
    expect report.json_at("unused_pieces.0.depends_on") == `["login","pay"]`

    for choice in ["with", "only"] {
      insisting = tester().get("{build}/report?{choice}=cart")
      expect insisting.int_at("cannot_run.size") == 2
      expect messages_in(insisting, "cannot_run.0.reasons")
        == ["cart can't work without login", "cart can't work without pay"]
      expect tester().get("{build}/report?{choice}=pay").text_at("error") == "no_such_feature"
    }
  })
}

test "a report is about the lists that its `with` and `without` give" {
  with_server(() => {
    add_devices([nfc_phone, tablet])
    path = "{published_with("1", split_shop)}/report"
    plain = tester().get(path)
    for list in ["cannot_run", "unused_pieces", "identical_installs"] {
      expect plain.json_at(list) == "[]"
    }

    with_gift = tester().get("{path}?with=gift")
    expect with_gift.int_at("cannot_run.size") == 1
    expect with_gift.text_at("cannot_run.0.device") == "tablet"
    expect messages_in(with_gift, "cannot_run.0.reasons")
      == ["cart has no code for arm64-v8a"] + without_nfc
    expect names_in(with_gift, "unused_pieces").sorted() == ["ar.apk", "ar64.apk", "b64.apk"]

    without_pay = tester().get("{path}?without=pay")
    expect without_pay.json_at("identical_installs") == `[["nfc_phone","tablet"]]`
    expect names_in(without_pay, "unused_pieces").sorted()
      == ["b32.apk", "cart.apk", "cart32.apk", "gift.apk", "pay.apk"]
  })
}

test "a report is about the lists that its `only` gives" {
  with_server(() => {
    add_devices([emulator, nfc_phone, tablet])
    path = "{published_with("1", arcade)}/report"
    pay = tester().get("{path}?only=pay")
    expect unable_in(pay) == ["emulator", "tablet"] and pay.json_at("identical_installs") == "[]"
    expect names_in(pay, "unused_pieces").sorted() == [
      "ar.apk", "ar64.apk", "b32.apk", "game.apk", "game32.apk", "map.apk", "map32.apk",
      "pay-fr.apk",
    ]

    ar = tester().get("{path}?only=ar")
    expect unable_in(ar) == ["emulator"]
      and ar.json_at("identical_installs") == `[["nfc_phone","tablet"]]`
    expect names_in(ar, "unused_pieces").sorted() == [
      "b32.apk", "game.apk", "game32.apk", "map.apk", "map32.apk", "pay-en.apk", "pay-fr.apk",
      "pay.apk",
    ]
  })
}

test "unused pieces are in order of module, with the base first, and a build's are in byte order" {
  with_server(() => {
    add_plain_devices(["a"])
    build = draft_with("1", [
      "base.apk",
      "z.apk?language=de",
      "a.apk?module=pay&hardware=gps",
      "m.apk?module=ar&hardware=gps",
      "b.apk?module=ar&density=480",
      "Y.apk?language=ja",
    ])

    expect names_in(tester().get("{build}/report"), "unused_pieces")
      == ["Y.apk", "z.apk", "b.apk", "m.apk", "a.apk"]
    expect names_in(tester().get("{build}/pieces"))
      == ["Y.apk", "a.apk", "b.apk", "base.apk", "m.apk", "z.apk"]
  })
}
