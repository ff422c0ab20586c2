// Scenes of which language pieces a device gets.
import json
import server/scenarios
import ./callers { tester, with_server }
import ./replies { cannot_run_base, expect_list, expect_refusal, names_in }
import ./sample_devices { Device }
import ./steps { add_devices, draft_with, publish, published_with, register, upload }

with scenarios

test "a device whose language has a script also gets the pieces that leave it out" {
  with_server(() => {
    tags: List<Text> = ["zh", "zh-CN", "zh-TW", "zh-Hant", "zh-Hant-TW"]
    build = published_with("1", ["base.apk"] + tags.map(tag => "{tag}?language={tag}"))
    added = register(Device { name: "script", languages: ["zh-Hant-TW"] })
    expect added.json_at("languages") == `["zh-hant-tw"]`
    add_devices([
      Device { name: "both", languages: ["zh-Hant-TW", "zh-TW"] },
      Device { name: "no_script", languages: ["zh-TW"] },
    ])
    for device in ["script", "both"] {
      expect names_in(tester().get("{build}/installs/{device}"))
        == ["base.apk", "zh", "zh-Hant", "zh-Hant-TW", "zh-TW"]
    }

    expect names_in(tester().get("{build}/installs/no_script")) == ["base.apk", "zh", "zh-TW"]

    needy = published_with("2", [
      "base.apk?needs=language", "zh-CN?language=zh-CN", "zh-TW?language=zh-TW",
    ])
    expect names_in(tester().get("{needy}/installs/script")) == ["base.apk", "zh-TW"]
  })
}

test "a device gets its language's pieces in both the old spelling and the new" {
  with_server(() => {
    tags: List<Text> = ["iw", "he", "iw-IL", "in", "inh", "yi", "en-IN"]
    uploads = tags.map(tag => "{tag.lower_ascii()}.apk?language={tag}")
    build = published_with("1", ["base.apk?needs=language"] + uploads)
    for i, tag in ["he-IL", "he-Hebr-IL", "iw", "id-ID", "ji", "en-ID"] {
      expect register(Device { name: "d{i}", languages: [tag] }).json_at("languages")
        == json.encode([tag.lower_ascii()])
    }

    path = "{build}/installs"
    for device in ["d0", "d1"] {
      expect_list("{path}/{device}", ["base", "he", "iw-il", "iw"], [])
    }

    expect_list("{path}/d2", ["base", "he", "iw"], [])
    expect_list("{path}/d3", ["base", "in"], [])
    expect_list("{path}/d4", ["base", "yi"], [])
    expect_refusal("{path}/d5", ["base has none of the device's languages"], cannot_run_base)
    expect tester().get("{path}/d5").text_at("reasons.0.code") == "no_language"
    expect tester().get("{path}/d0").text_at("pieces.3.language") == "iw"

    report = tester().get("{build}/report")
    expect names_in(report, "unused_pieces") == ["en-in.apk", "inh.apk"]
    expect report.json_at("identical_installs") == `[["d0","d1"]]`
  })
}

test "a region that's written with Android's `r` loses it, in an upload and in a profile" {
  with_server(() => {
    build = draft_with("1", ["base.apk"])
    added = upload(build, "pt.apk?language=pt-rBR")
    expect added.status() == 201 and added.text_at("language") == "pt-br"
    expect upload(build, "pt2.apk?language=pt-BR").text_at("error") == "slot_taken"
    _ = publish(build)
    add_devices([Device { name: "brazilian", languages: ["pt-BR"] }])
    expect_list("{build}/installs/brazilian", ["base", "pt"], [])

    expect register(Device { languages: ["zh_rTW", "ru-RU", "en-rUSA"] }).json_at("languages")
      == `["zh-tw","ru-ru","en-rusa"]`
  })
}
