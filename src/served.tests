// Compares the real server with the plain version in model.tests. The proofs start and end at
// values, so this is what covers the way from a request to them, and from them to a reply.
import codec
import json
import random
import sha256
import server/scenarios { Reply }
import ./choices { ChoiceQuery }
import ./model { expected_answer, expected_findings, expected_gaps }
import ./piece { Piece }
import ./profile { Profile }
import ./scenes/callers { tester, with_server }
import ./scenes/replies { messages_in, names_in }
import ./scenes/sample_devices { Device }
import ./scenes/steps { add_devices, draft_with, publish }

with scenarios

fn query_for(piece: Piece) -> Text {
  conditions: List<Text> = match piece.target {
    :main(asked) => ["min_os={asked.min_os}"]
      + asked.hardware.map(name => "hardware={name}")
      + asked.needs.map(kind => "needs={kind.name}")
      + asked.depends_on.map(name => "depends_on={name}")
    :processor(name) => ["processor={name}"]
    :density(dpi) => ["density={dpi}"]
    :language(tag) => ["language={tag}"]
  }

  "module={piece.module}&{conditions.join("&")}"
}

fn query_of(choices: ChoiceQuery) -> Text {
  params = choices.wanted.map(name => "with={name}")
    + choices.without.map(name => "without={name}")
    + choices.only.map(name => "only={name}")
  params.join("&")
}

fn as_sent(name: Str, device: Profile) -> Device {
  Profile { processors, density, languages, os_version, hardware } = device
  Device { name, processors, density, languages, os_version, hardware: hardware.keys() }
}

fn check_report(path: Str, build: [Piece], devices: [(Text, Profile)], choices: ChoiceQuery) {
  report = tester().get("{path}/report?{query_of(choices)}")
  expected = expected_findings(build, devices, choices)
  expect report.int_at("device_count") == devices.size
  expect report.json_at("identical_installs") == json.encode(expected.groups)
  expect names_in(report, "unused_pieces").sorted() == expected.unused
  expect report.int_at("cannot_run.size") == expected.unable.size

  for i, (name, device) in devices.filter(each => expected.unable.has(each.0)) {
    reasons = expected_answer(build, device, choices).reasons
    shown = messages_in(report, "cannot_run.{i}.reasons")
    expect report.text_at("cannot_run.{i}.device") == name
    expect report.int_at("cannot_run.{i}.reason_count") == reasons.size
    expect shown.size == min(reasons.size, 10) and shown.all(reason => reasons.has(reason))
  }
}

fn check_list(path: Str, build: [Piece], name: Str, device: Profile, choices: ChoiceQuery) {
  list = tester().get("{path}/installs/{name}?{query_of(choices)}")
  expected = expected_answer(build, device, choices)
  pieces = expected.pieces else {
    expect list.status() == 409 and not list.contains("/pieces/")
    expect messages_in(list, "reasons").sorted() == expected.reasons
    expect list.text_at("message")
      == if expected.runs_base {
        "the device can't get every feature that was asked for"
      } else {
        "the device can't run this build"
      }

    return
  }

  expect names_in(list).sorted() == pieces
  expect messages_in(list, "left_out").sorted() == expected.reasons
  expect "/builds/{list.text_at("build")}" == path and list.text_at("device") == name

  // The other builds have pieces by the same names, but each file's contents name its own build.
  for i, piece in names_in(list) {
    url = "{path}/pieces/{piece}"
    expect list.text_at("pieces.{i}.url") == url
    expect list.text_at("pieces.{i}.sha256") == codec.hex(sha256.sha256("bytes of {url}"))
  }
}

test "the server's lists and reports agree with the plain version" (seed: u32) {
  set_time_limit(120s)
  with_server(() => {
    var rng = random.new(seed), devices = List<(Text, Profile)>()
    for i in 0..5 {
      var device = model.random_device(edit rng)
      device.languages.push("ja")  // A profile has to list one, and no build has this one.
      add_devices([as_sent("d{i}", device)])
      devices.push(("d{i}", device))
    }

    var builds = List<(Text, List<Piece>)>()
    for version in 0..3 {
      build = model.random_build(edit rng)
      path = draft_with("{version}", build.map(piece => "{piece.name}?{query_for(piece)}"))
      builds.push((path, build))
    }

    for (path, build) in builds {
      (published, gaps) = (publish(path), expected_gaps(build))
      check_report(path, build, devices, ChoiceQuery {})
      check_report(path, build, devices, model.random_choices(edit rng, build, 15))
      check_report(path, build, devices, model.random_only(edit rng, build))
      if not gaps.is_empty() {
        expect messages_in(published, "reasons").sorted() == gaps
        expect tester().get("{path}/installs/d0").text_at("error") == "not_published"
        continue
      }

      for (name, device) in devices {
        check_list(path, build, name, device, ChoiceQuery {})
        check_list(path, build, name, device, model.random_choices(edit rng, build, 50))
        check_list(path, build, name, device, model.random_choices(edit rng, build, 0))
        check_list(path, build, name, device, model.random_only(edit rng, build))
      }
    }
  })
}
