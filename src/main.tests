// These tests run the real server on a simulated network, disk and clock.
import server/access_test { Customer }
import server/request_search
import server/scenarios { Reply }
import ./scenes/callers { machine, staff, tester, with_server }
import ./scenes/replies { cannot_run_base, expect_list, expect_refusal, messages_in, names_in }
import ./scenes/sample_builds { arcade, lone_cart, maps, shop, split_shop, without_nfc }
import ./scenes/sample_devices { Device, camera_phone, emulator, nfc_phone, tablet }
import ./scenes/steps { add_devices, draft_with, publish, publish_naming, published_with, register }

with scenarios

test "a tester can leave out a feature, but not the base" {
  with_server(() => {
    add_devices([camera_phone])
    path = "{published_with("1", maps)}/installs/camera_phone"
    list = tester().get("{path}?without=ar")
    expect names_in(list) == ["base.apk", "arm64.apk", "xxhdpi.apk", "fr.apk"]
    expect list.text_at("left_out.0.module") == "ar"
      and list.text_at("left_out.0.code") == "unwanted"
    for wrong in ["without=base", "without=vr", "witout=ar"] {
      expect tester().get("{path}?{wrong}").status() == 400
    }
  })
}

test "a list heeds every `without`, and gives every reason for what it leaves out" {
  with_server(() => {
    add_devices([camera_phone])
    build = published_with(
      "1",
      maps + [
        "chat.apk?module=chat",
        "pay.apk?module=pay&hardware=nfc&hardware=gps&min_os=35",
        "video.apk?module=video",
      ],
    )

    list = tester().get("{build}/installs/camera_phone?without=video&without=ar&without=video")
    expect names_in(list) == ["base.apk", "arm64.apk", "xxhdpi.apk", "fr.apk", "chat.apk"]
    expect messages_in(list, "left_out") == [
      "ar was left out on request",
      "pay needs nfc, which the device lacks",
      "pay needs gps, which the device lacks",
      "pay needs OS version 35 or later",
      "video was left out on request",
    ]

    expect tester().get("{build}/installs/camera_phone?without=ar&without=vr").text_at("error")
      == "no_such_feature"
    expect tester().get("{build}/installs/camera_phone?without=ar&witout=chat").text_at("error")
      == "unknown_name"
  })
}

test "the features that a tester insists on come first in choosing the processor type" {
  with_server(() => {
    add_devices([nfc_phone, tablet])
    path = "{published_with("1", split_shop)}/installs/nfc_phone"
    with_ar: List<Text> = ["base", "b64", "ar", "ar64", "pay"]
    no_cart = "cart has no code for arm64-v8a"
    expect_list("{path}?with=ar", with_ar, [no_cart, "gift can't work without cart"])
    expect_list("{path}?without=gift", with_ar, [no_cart, "gift was left out on request"])
    expect_list(
      "{path}?without=gift&with=cart",
      ["base", "b32", "cart", "cart32", "pay"],
      ["ar has no code for armeabi-v7a", "gift was left out on request"],
    )

    expect_refusal("{path}?with=ar&with=ar&with=gift", ["ar has no code for armeabi-v7a"])
  })
}

test "a tester who insists in vain is told about just that feature and what it depends on" {
  with_server(() => {
    add_devices([nfc_phone, tablet])
    path = "{published_with("1", shop)}/installs"
    expect_refusal("{path}/tablet?with=cart", [
      "cart can't work without pay",
      "pay needs nfc, which the device lacks",
    ])

    expect_refusal("{path}/nfc_phone?with=gift&without=pay", [
      "cart can't work without pay",
      "gift can't work without cart",
      "pay was left out on request",
    ])
  })
}

test "a tester can only insist on one of the build's features, and not also leave it out" {
  with_server(() => {
    add_devices([nfc_phone, tablet])
    path = "{published_with("1", shop)}/{each("installs/nfc_phone", "report")}"
    for query in ["with=base", "with=nope", "with=pay&with=nope", "without=nope"] {
      refused = tester().get("{path}?{query}")
      expect refused.status() == 400 and refused.text_at("error") == "no_such_feature"
    }

    for query in ["with=", "with=pay&with=", "with=Pay", "with=pay&without=pay", "wanted=pay"] {
      expect tester().get("{path}?{query}").status() == 400
    }
  })
}

test "in a draft's report, a dependency that has no piece is off every list" {
  with_server(() => {
    add_devices([nfc_phone, tablet])
    build = draft_with("1", lone_cart)
    report = tester().get("{build}/report")
    expect names_in(report, "unused_pieces") == ["cart.apk"]
    expect report.json_at("unused_pieces.0.depends_on") == `["login","pay"]`

    for choice in ["with", "only"] {
      insisting = tester().get("{build}/report?{choice}=cart")
      expect insisting.int_at("cannot_run.size") == 2
      expect messages_in(insisting, "cannot_run.0.reasons")
        == ["cart can't work without login", "cart can't work without pay"]
      expect tester().get("{build}/report?{choice}=pay").text_at("error") == "no_such_feature"
    }
  })
}

test "a report is about the lists that its `with` and `without` give" {
  with_server(() => {
    add_devices([nfc_phone, tablet])
    path = "{published_with("1", split_shop)}/report"
    plain = tester().get(path)
    for list in ["cannot_run", "unused_pieces", "identical_installs"] {
      expect plain.json_at(list) == "[]"
    }

    with_gift = tester().get("{path}?with=gift")
    expect with_gift.int_at("cannot_run.size") == 1
    expect with_gift.text_at("cannot_run.0.device") == "tablet"
    expect messages_in(with_gift, "cannot_run.0.reasons")
      == ["cart has no code for arm64-v8a"] + without_nfc
    expect names_in(with_gift, "unused_pieces").sorted() == ["ar.apk", "ar64.apk", "b64.apk"]

    without_pay = tester().get("{path}?without=pay")
    expect without_pay.json_at("identical_installs") == `[["nfc_phone","tablet"]]`
    expect names_in(without_pay, "unused_pieces").sorted()
      == ["b32.apk", "cart.apk", "cart32.apk", "gift.apk", "pay.apk"]
  })
}

test "a refusal's message says whether it's for the base or for a feature" {
  with_server(() => {
    add_devices([emulator, nfc_phone, tablet])
    path = "{published_with("1", arcade)}/installs"
    expect_refusal("{path}/tablet?with=pay", ["pay needs nfc, which the device lacks"])
    for query in ["", "with=pay", "only=pay", "only=base"] {
      expect_refusal("{path}/emulator?{query}", ["base has no code for x86"], cannot_run_base)
    }
  })
}

fn on_request(features: [Text]) -> List<Text> {
  features.map(name => "{name} was left out on request")
}

test "`only` leaves out the other features, which have no say in the processor type" {
  with_server(() => {
    add_devices([emulator, nfc_phone, tablet])
    path = "{published_with("1", arcade)}/installs/nfc_phone"
    expect_list(
      path,
      ["base", "b32", "en", "game", "game32", "map", "map32", "pay", "pay-en"],
      ["ar has no code for armeabi-v7a"],
    )
    expect tester().get(path).text_at("processor") == "armeabi-v7a"

    one = "{path}?only=pay"
    expect_list(one, ["base", "b64", "en", "pay", "pay-en"], on_request(["ar", "game", "map"]))
    expect tester().get(one).text_at("processor") == "arm64-v8a"

    two = "{path}?only=game&only=pay&only=game"
    expect_list(two, ["base", "b32", "en", "game", "game32", "pay", "pay-en"], on_request([
      "ar", "map",
    ]))
    expect tester().get(two).text_at("processor") == "armeabi-v7a"
  })
}

test "`only=base` gives the base alone, and changes nothing beside other names" {
  with_server(() => {
    add_devices([emulator, nfc_phone, tablet])
    path = "{published_with("1", arcade)}/installs/tablet"
    expect_list("{path}?only=base", ["base", "b64", "en"], on_request(["ar", "game", "map", "pay"]))
    for query in ["only=base&only=ar", "only=ar"] {
      expect_list("{path}?{query}", ["base", "b64", "en", "ar", "ar64"], on_request([
        "game", "map", "pay",
      ]))
    }
  })
}

test "a device that can't get all that `only` names is told about just those" {
  with_server(() => {
    add_devices([emulator, nfc_phone, tablet])
    path = "{published_with("1", arcade)}/installs"
    expect_refusal("{path}/tablet?only=pay", ["pay needs nfc, which the device lacks"])
    expect_refusal("{path}/nfc_phone?only=ar&only=game", ["game has no code for arm64-v8a"])
    expect_refusal("{path}/nfc_phone?only=ar&only=game&only=map", [
      "ar has no code for armeabi-v7a",
    ])
    expect_refusal("{path}/nfc_phone?only=ar&only=game&only=game", [
      "game has no code for arm64-v8a",
    ])
  })
}

test "`only` brings what a feature depends on, and not what depends on it" {
  with_server(() => {
    add_devices([nfc_phone, tablet])
    path = "{published_with("1", split_shop)}/installs"
    expect_list(
      "{path}/nfc_phone?only=gift",
      ["base", "b32", "cart", "cart32", "gift", "pay"],
      on_request(["ar"]),
    )

    expect_list("{path}/nfc_phone?only=pay", ["base", "b64", "pay"], on_request([
      "ar", "cart", "gift",
    ]))
    expect_refusal("{path}/tablet?only=gift", ["cart has no code for arm64-v8a"] + without_nfc)

    // Each type gives one named feature, and 32-bit code gives more of what they depend on.
    expect_refusal("{path}/nfc_phone?only=ar&only=gift", ["ar has no code for armeabi-v7a"])
  })
}

test "`only` names the base or the build's features, and goes with no other choice" {
  with_server(() => {
    add_devices([emulator, nfc_phone, tablet])
    path = "{published_with("1", arcade)}/{each("installs/nfc_phone", "report")}"
    for query in [
      "only=nope", "only=base&only=nope", "only=Pay", "only=ar,pay", "only=nope&with=pay",
      "with=base",
    ] {
      refused = tester().get("{path}?{query}")
      expect refused.status() == 400 and refused.text_at("error") == "no_such_feature"
    }

    for query in [
      "only=", "only=pay&only=", "only=pay&with=pay", "only=pay&without=ar", "only=base&with=ar",
    ] {
      refused = tester().get("{path}?{query}")
      expect refused.status() == 400 and refused.text_at("error") != "no_such_feature"
    }
  })
}

fn unable_in(report: Reply) -> List<Text> {
  List.filled_by(report.int_at("cannot_run.size"), i => report.text_at("cannot_run.{i}.device"))
}

test "a report is about the lists that its `only` gives" {
  with_server(() => {
    add_devices([emulator, nfc_phone, tablet])
    path = "{published_with("1", arcade)}/report"
    pay = tester().get("{path}?only=pay")
    expect unable_in(pay) == ["emulator", "tablet"] and pay.json_at("identical_installs") == "[]"
    expect names_in(pay, "unused_pieces").sorted() == [
      "ar.apk", "ar64.apk", "b32.apk", "game.apk", "game32.apk", "map.apk", "map32.apk",
      "pay-fr.apk",
    ]

    ar = tester().get("{path}?only=ar")
    expect unable_in(ar) == ["emulator"]
      and ar.json_at("identical_installs") == `[["nfc_phone","tablet"]]`
    expect names_in(ar, "unused_pieces").sorted() == [
      "b32.apk", "game.apk", "game32.apk", "map.apk", "map32.apk", "pay-en.apk", "pay-fr.apk",
      "pay.apk",
    ]
  })
}

test "a report covers the lab as it is now" {
  with_server(() => {
    build = draft_with("1", maps)
    add_devices([
      Device { ..camera_phone, name: "a" },
      Device { ..camera_phone, name: "b" },
      Device { ..camera_phone, name: "old", os_version: 25 },
    ])

    report = tester().get("{build}/report")
    expect report.json_at("is_published") == "false" and report.int_at("device_count") == 3
    expect report.int_at("cannot_run.size") == 1 and report.text_at("cannot_run.0.device") == "old"
    expect report.text_at("cannot_run.0.reasons.0.code") == "os_too_old"
    expect report.json_at("identical_installs") == `[["a","b"]]`
    expect names_in(report, "unused_pieces") == ["arm64.apk", "de.apk", "xhdpi.apk"]

    _ = register(Device { ..camera_phone, name: "b", languages: ["en-GB", "de"] })
    later = tester().get("{build}/report")
    expect later.json_at("identical_installs") == "[]"
    expect names_in(later, "unused_pieces") == ["arm64.apk", "xhdpi.apk"]
    _ = publish(build)
    expect tester().get("{build}/report").json_at("is_published") == "true"
    expect tester().get("/builds/none/report").status() == 404
  })
}

test "a report shows a device's first ten reasons, and counts all that its list gives" {
  with_server(() => {
    add_devices([camera_phone])
    for count in [9, 10, 11, 16] {
      sensors = List.filled_by(count, i => "sensor{i}")
      build = published_with("{count}", ["base.apk?hardware={sensors.join("&hardware=")}"])

      reasons = sensors.map(sensor => "base needs {sensor}, which the device lacks")
      expect messages_in(tester().get("{build}/installs/camera_phone"), "reasons") == reasons
      report = tester().get("{build}/report")
      expect messages_in(report, "cannot_run.0.reasons") == reasons.first_items(10)
      expect report.int_at("cannot_run.0.reason_count") == count
    }
  })
}

// Leaves a published build, a draft and a device, so that each route has something to work on.
fn set_up_lab(name: Str) -> Customer {
  _ = register(Device { ..camera_phone, name })
  (build, draft) = (published_with("{name}-1", maps), draft_with("{name}-2", maps))
  _ = publish_naming(build, names_in(tester().get("{build}/pieces")))
  _ = tester().get("{build}/installs/{name}")
  _ = tester().get("{build}/pieces/base.apk")
  _ = machine().delete("{draft}/pieces/de.apk")
  Customer {
    people: [machine(), staff(), tester()],
    refused: [
      (tester(), "POST PUT PATCH DELETE /*"),
      (machine(), "POST PUT PATCH DELETE /devices/*"),
      (staff(), "POST PUT PATCH DELETE /builds/*"),
    ],
  }
}

// This finds each route by itself, including any that's added later. The whole lab shares its data.
test "each route refuses strangers, and those whose job it isn't" {
  set_time_limit(5m)
  access_test.run(with_server, set_up_lab, [:shared("/*")])
}

// This sends thousands of generated requests, and fails if one breaks a rule in state.stet, causes
// a panic or gets a 500.
test "no sequence of requests breaks a rule" (seed: request_search.Seed) {
  request_search.run(with_server, seed, set_up_lab)
}

test "the server won't start if one name or token has two jobs" {
  scenarios.run(main, autostart: false, settings: callers.token_settings, () => {
    for clash in [
      "BUILD_TOKENS=ci:tom-token-for-tests-only",
      "BUILD_TOKENS=lena:another-token-for-tests",
      "LAB_TOKENS=lena:tom-token-for-tests-only",
      "LAB_TOKENS=tom:another-token-for-tests",
    ] {
      ended = scenarios.run_command(clash)
      expect ended.exit_code == 2 and ended.stderr.contains("shares a name or a token")
    }
  })
}

test "the server won't start unless all three lists of tokens are set" {
  missing = each("BUILD_TOKENS", "LAB_TOKENS", "TESTER_TOKENS")
  others = callers.token_settings.filter(setting => not setting.starts_with(missing))
  scenarios.run(main, autostart: false, settings: others, () => {
    ended = scenarios.run_command("")
    expect ended.exit_code == 2 and ended.stderr.contains(missing)
  })
}
