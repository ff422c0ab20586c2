// Scenes of a tester's `with`, `without` and `only`.
import server/scenarios
import ./callers { tester, with_server }
import ./replies { cannot_run_base, expect_list, expect_refusal, messages_in, names_in }
import ./sample_builds { arcade, maps, shop, split_shop, without_nfc }
import ./sample_devices { camera_phone, emulator, nfc_phone, tablet }
import ./steps { add_devices, published_with }

with scenarios

fn on_request(features: [Text]) -> List<Text> {
  features.map(name => "{name} was left out on request")
}

test "a tester can leave out a feature, but not the base" {
  with_server(() => {
    add_devices([camera_phone])
    path = "{published_with("1", maps)}/installs/camera_phone"
    list = tester().get("{path}?without=ar")
    expect names_in(list) == ["base.apk", "arm64.apk", "xxhdpi.apk", "fr.apk"]
    expect list.text_at("left_out.0.module") == "ar"
      and list.text_at("left_out.0.code") == "unwanted"
    for wrong in ["without=base", "without=vr", "witout=ar"] {
      expect tester().get("{path}?{wrong}").status() == 400
    }
  })
}

test "a list heeds every `without`, and gives every reason for what it leaves out" {
  with_server(() => {
    add_devices([camera_phone])
    build = published_with(
      "1",
      maps + [
        "chat.apk?module=chat",
        "pay.apk?module=pay&hardware=nfc&hardware=gps&min_os=35",
        "video.apk?module=video",
      ],
    )

    list = tester().get("{build}/installs/camera_phone?without=video&without=ar&without=video")
    expect names_in(list) == ["base.apk", "arm64.apk", "xxhdpi.apk", "fr.apk", "chat.apk"]
    expect messages_in(list, "left_out") == [
      "ar was left out on request",
      "pay needs nfc, which the device lacks",
      "pay needs gps, which the device lacks",
      "pay needs OS version 35 or later",
      "video was left out on request",
    ]

    expect tester().get("{build}/installs/camera_phone?without=ar&without=vr").text_at("error")
      == "no_such_feature"
    expect tester().get("{build}/installs/camera_phone?without=ar&witout=chat").text_at("error")
      == "unknown_name"
  })
}

test "the features that a tester insists on come first in choosing the processor type" {
  with_server(() => {
    add_devices([nfc_phone, tablet])
    path = "{published_with("1", split_shop)}/installs/nfc_phone"
    with_ar: List<Text> = ["base", "b64", "ar", "ar64", "pay"]
    no_cart = "cart has no code for arm64-v8a"
    expect_list("{path}?with=ar", with_ar, [no_cart, "gift can't work without cart"])
    expect_list("{path}?without=gift", with_ar, [no_cart, "gift was left out on request"])
    expect_list(
      "{path}?without=gift&with=cart",
      ["base", "b32", "cart", "cart32", "pay"],
      ["ar has no code for armeabi-v7a", "gift was left out on request"],
    )

    expect_refusal("{path}?with=ar&with=ar&with=gift", ["ar has no code for armeabi-v7a"])
  })
}

test "a tester who insists in vain is told about just that feature and what it depends on" {
  with_server(() => {
    add_devices([nfc_phone, tablet])
    path = "{published_with("1", shop)}/installs"
    expect_refusal("{path}/tablet?with=cart", [
      "cart can't work without pay",
      "pay needs nfc, which the device lacks",
    ])

    expect_refusal("{path}/nfc_phone?with=gift&without=pay", [
      "cart can't work without pay",
      "gift can't work without cart",
      "pay was left out on request",
    ])
  })
}

test "a tester can only insist on one of the build's features, and not also leave it out" {
  with_server(() => {
    add_devices([nfc_phone, tablet])
    path = "{published_with("1", shop)}/{each("installs/nfc_phone", "report")}"
    for query in ["with=base", "with=nope", "with=pay&with=nope", "without=nope"] {
      refused = tester().get("{path}?{query}")
      expect refused.status() == 400 and refused.text_at("error") == "no_such_feature"
    }

    for query in ["with=", "with=pay&with=", "with=Pay", "with=pay&without=pay", "wanted=pay"] {
      expect tester().get("{path}?{query}").status() == 400
    }
  })
}

test "a refusal's message says whether it's for the base or for a feature" {
  with_server(() => {
    add_devices([emulator, nfc_phone, tablet])
    path = "{published_with("1", arcade)}/installs"
    expect_refusal("{path}/tablet?with=pay", ["pay needs nfc, which the device lacks"])
    for query in ["", "with=pay", "only=pay", "only=base"] {
      expect_refusal("{path}/emulator?{query}", ["base has no code for x86"], cannot_run_base)
    }
  })
}

test "`only` leaves out the other features, which have no say in the processor type" {
  with_server(() => {
    add_devices([emulator, nfc_phone, tablet])
    path = "{published_with("1", arcade)}/installs/nfc_phone"
    expect_list(
      path,
      ["base", "b32", "en", "game", "game32", "map", "map32", "pay", "pay-en"],
      ["ar has no code for armeabi-v7a"],
    )
    expect tester().get(path).text_at("processor") == "armeabi-v7a"

    one = "{path}?only=pay"
    expect_list(one, ["base", "b64", "en", "pay", "pay-en"], on_request(["ar", "game", "map"]))
    expect tester().get(one).text_at("processor") == "arm64-v8a"

    two = "{path}?only=game&only=pay&only=game"
    expect_list(two, ["base", "b32", "en", "game", "game32", "pay", "pay-en"], on_request([
      "ar", "map",
    ]))
    expect tester().get(two).text_at("processor") == "armeabi-v7a"
  })
}

test "`only=base` gives the base alone, and changes nothing beside other names" {
  with_server(() => {
    add_devices([emulator, nfc_phone, tablet])
    path = "{published_with("1", arcade)}/installs/tablet"
    expect_list("{path}?only=base", ["base", "b64", "en"], on_request(["ar", "game", "map", "pay"]))
    for query in ["only=base&only=ar", "only=ar"] {
      expect_list("{path}?{query}", ["base", "b64", "en", "ar", "ar64"], on_request([
        "game", "map", "pay",
      ]))
    }
  })
}

test "a device that can't get all that `only` names is told about just those" {
  with_server(() => {
    add_devices([emulator, nfc_phone, tablet])
    path = "{published_with("1", arcade)}/installs"
    expect_refusal("{path}/tablet?only=pay", ["pay needs nfc, which the device lacks"])
    expect_refusal("{path}/nfc_phone?only=ar&only=game", ["game has no code for arm64-v8a"])
    expect_refusal("{path}/nfc_phone?only=ar&only=game&only=map", [
      "ar has no code for armeabi-v7a",
    ])
    expect_refusal("{path}/nfc_phone?only=ar&only=game&only=game", [
      "game has no code for arm64-v8a",
    ])
  })
}

test "`only` brings what a feature depends on, and not what depends on it" {
  with_server(() => {
    add_devices([nfc_phone, tablet])
    path = "{published_with("1", split_shop)}/installs"
    expect_list(
      "{path}/nfc_phone?only=gift",
      ["base", "b32", "cart", "cart32", "gift", "pay"],
      on_request(["ar"]),
    )

    expect_list("{path}/nfc_phone?only=pay", ["base", "b64", "pay"], on_request([
      "ar", "cart", "gift",
    ]))
    expect_refusal("{path}/tablet?only=gift", ["cart has no code for arm64-v8a"] + without_nfc)

    // Each type gives one named feature, and 32-bit code gives more of what they depend on.
    expect_refusal("{path}/nfc_phone?only=ar&only=gift", ["ar has no code for armeabi-v7a"])
  })
}

test "`only` names the base or the build's features, and goes with no other choice" {
  with_server(() => {
    add_devices([emulator, nfc_phone, tablet])
    path = "{published_with("1", arcade)}/{each("installs/nfc_phone", "report")}"
    for query in [
      "only=nope", "only=base&only=nope", "only=Pay", "only=ar,pay", "only=nope&with=pay",
      "with=base",
    ] {
      refused = tester().get("{path}?{query}")
      expect refused.status() == 400 and refused.text_at("error") == "no_such_feature"
    }

    for query in [
      "only=", "only=pay&only=", "only=pay&with=pay", "only=pay&without=ar", "only=base&with=ar",
    ] {
      refused = tester().get("{path}?{query}")
      expect refused.status() == 400 and refused.text_at("error") != "no_such_feature"
    }
  })
}
