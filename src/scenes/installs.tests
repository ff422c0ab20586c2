// Scenes of a device's download list, and of the explanation that it may get instead.
import codec
import sha256
import server/scenarios
import ./callers { tester, with_server }
import ./replies { expect_list, messages_in, names_in }
import ./sample_builds { clashing_features, maps, shop, split_shop, without_nfc }
import ./sample_devices { Device, camera_phone, emulator, nfc_phone, tablet }
import ./steps {
  add_devices, add_plain_devices, draft_with, publish, published_with, register, upload,
}

with scenarios

test "a download list has the pieces that fit, and all are from the chosen build" {
  with_server(() => {
    add_devices([camera_phone])
    for build in [published_with("1", maps), published_with("2", maps)] {
      list = tester().get("{build}/installs/camera_phone")
      names = names_in(list)
      expect names == ["base.apk", "armv7.apk", "xxhdpi.apk", "fr.apk", "ar.apk", "ar-armv7.apk"]
      expect list.text_at("processor") == "armv7" and list.json_at("left_out") == "[]"

      var total = 0
      for i, name in names {
        contents = tester().get(list.text_at("pieces.{i}.url")).body
        expect contents == "bytes of {build}/pieces/{name}"
        expect list.text_at("pieces.{i}.sha256") == codec.hex(sha256.sha256(contents))
        total += contents.size
      }

      expect list.int_at("total_size") == total
    }
  })
}

test "a module goes only to a device that has all of its hardware" {
  with_server(() => {
    build = draft_with("1", ["base.apk"])
    added = upload(build, "pay.apk?module=pay&hardware=camera&hardware=nfc&hardware=gps")
    expect added.json_at("hardware") == `["camera","nfc","gps"]`
    _ = publish(build)

    kinds: List<Text> = ["camera", "nfc", "gps"]
    for lacking in ["camera", "nfc", "gps", "nothing"] {
      _ = register(Device { name: "rig", hardware: kinds.filter(kind => kind != lacking) })
      list = tester().get("{build}/installs/rig")
      if lacking == "nothing" {
        expect names_in(list) == ["base.apk", "pay.apk"] and list.json_at("left_out") == "[]"
      } else {
        expect names_in(list) == ["base.apk"]
        expect messages_in(list, "left_out") == ["pay needs {lacking}, which the device lacks"]
      }
    }
  })
}

test "features that share no processor type don't stop an install, and the device breaks a tie" {
  with_server(() => {
    add_devices([tablet, Device { name: "laptop", processors: ["x86"] + tablet.processors }])
    build = published_with("1", clashing_features)
    for device in ["tablet", "laptop"] {
      list = tester().get("{build}/installs/{device}")
      expect list.status() == 200 and list.text_at("processor") == "arm64-v8a"
      expect names_in(list) == ["base.apk", "ar.apk", "ar64.apk"]
      expect messages_in(list, "left_out") == ["scan has no code for arm64-v8a"]
      expect list.text_at("left_out.0.code") == "no_code"
    }

    expect names_in(tester().get("{build}/installs/tablet?without=ar"))
      == ["base.apk", "scan.apk", "scan32.apk"]

    report = tester().get("{build}/report")
    expect report.json_at("cannot_run") == "[]"
    expect names_in(report, "unused_pieces") == ["scan.apk", "scan32.apk"]
    expect report.json_at("identical_installs") == `[["laptop","tablet"]]`
  })
}

test "the processor type that the most features run on is chosen" {
  with_server(() => {
    add_devices([tablet])
    pay: List<Text> = ["pay.apk?module=pay", "pay32.apk?module=pay&processor=armeabi-v7a"]
    list = tester().get("{published_with("1", clashing_features + pay)}/installs/tablet")
    expect list.status() == 200 and list.text_at("processor") == "armeabi-v7a"
    expect names_in(list) == ["base.apk", "pay.apk", "pay32.apk", "scan.apk", "scan32.apk"]
    expect messages_in(list, "left_out") == ["ar has no code for armeabi-v7a"]
  })
}

test "a feature only comes with all that it depends on" {
  with_server(() => {
    add_devices([nfc_phone, tablet])
    path = "{published_with("1", shop)}/installs"
    expect_list("{path}/nfc_phone", ["base", "b64", "cart", "gift", "pay"], [])
    expect_list("{path}/tablet", ["base", "b64"], without_nfc)
    expect_list(
      "{path}/nfc_phone?without=cart",
      ["base", "b64", "pay"],
      ["cart was left out on request", "gift can't work without cart"],
    )

    expect_list(
      "{path}/tablet?without=gift&without=cart",
      ["base", "b64"],
      [
        "cart was left out on request",
        "gift was left out on request",
        "pay needs nfc, which the device lacks",
      ],
    )

    expect tester().get("{path}/nfc_phone").json_at("pieces.2.depends_on") == `["pay"]`
  })
}

test "only the features that would really be on the list count in choosing the processor type" {
  with_server(() => {
    add_devices([nfc_phone, tablet])
    build = published_with("1", split_shop)
    (on_phone, on_tablet) = ("{build}/installs/nfc_phone", "{build}/installs/tablet")
    expect_list(
      on_phone,
      ["base", "b32", "cart", "cart32", "gift", "pay"],
      ["ar has no code for armeabi-v7a"],
    )

    reasons = ["cart has no code for arm64-v8a"] + without_nfc
    expect_list(on_tablet, ["base", "b64", "ar", "ar64"], reasons)
    expect tester().get(on_phone).text_at("processor") == "armeabi-v7a"
    expect tester().get(on_tablet).text_at("processor") == "arm64-v8a"
  })
}

test "features that depend on each other in a circle come or go as one" {
  with_server(() => {
    add_devices([nfc_phone, tablet])
    build = published_with("1", [
      "base.apk", "a.apk?module=a&depends_on=b", "b.apk?module=b&depends_on=a&hardware=nfc",
    ])
    expect_list("{build}/installs/nfc_phone", ["base", "a", "b"], [])
    expect_list(
      "{build}/installs/tablet",
      ["base"],
      ["a can't work without b", "b needs nfc, which the device lacks", "b can't work without a"],
    )
  })
}

test "a device that can't run a build gets an explanation and no pieces" {
  with_server(() => {
    add_devices([
      Device { ..emulator, name: "old", density: 160, languages: ["de"], os_version: 25 },
    ])
    refused = tester().get("{published_with("1", maps)}/installs/old")
    expect refused.status() == 409 and refused.text_at("error") == "cannot_install"
    expect refused.text_at("reasons.0.message") == "base needs OS version 26 or later"
    expect refused.text_at("reasons.1.message") == "base has no code for x86"
    expect not refused.contains(".apk")
  })
}

test "there's no list for a draft, or for a build or a device that isn't there" {
  with_server(() => {
    add_devices([camera_phone])
    expect tester().get("{draft_with("1", maps)}/installs/camera_phone").text_at("error")
      == "not_published"
    expect tester().get("{published_with("2", maps)}/installs/nokia").status() == 404
    expect tester().get("/builds/none/installs/camera_phone").status() == 404
  })
}

test "a name that's repeated in a profile or an upload gives its reason once" {
  with_server(() => {
    add_devices([Device { name: "repeats", processors: ["arm64", "armv7", "arm64"] }])
    base = "base.apk?{"hardware=nfc&".repeat(10)}min_os=35"
    build = published_with("1", [base, "x86.apk?processor=x86"])

    reasons: List<Text> = [
      "base needs nfc, which the device lacks",
      "base needs OS version 35 or later",
      "base has no code for arm64",
      "base has no code for armv7",
    ]
    report = tester().get("{build}/report")
    expect report.int_at("cannot_run.0.reason_count") == 4
    expect messages_in(report, "cannot_run.0.reasons") == reasons
    expect messages_in(tester().get("{build}/installs/repeats"), "reasons") == reasons
  })
}

test "a list is refused for its build, its device, being a draft and its query, in that order" {
  with_server(() => {
    add_plain_devices(["a"])
    draft = draft_with("1", ["base.apk"])
    for (build, message) in [
      ("/builds/none", "there's no such build"),
      (draft[..], "there's no such device"),
    ] {
      missing = tester().get("{build}/installs/nokia?with=nope")
      expect missing.status() == 404 and missing.text_at("message") == message
    }

    early = tester().get("{draft}/installs/a?with=nope")
    expect early.status() == 409 and early.text_at("error") == "not_published"
  })
}
