// Scenes of the server as a whole. Those of each job, and what they share, are in src/scenes.
import server/access_test { Customer }
import server/request_search
import server/scenarios
import ./scenes/callers { machine, staff, tester, with_server }
import ./scenes/replies { names_in }
import ./scenes/sample_builds { maps }
import ./scenes/sample_devices { Device, camera_phone }
import ./scenes/steps { draft_with, publish_naming, published_with, register }

with scenarios

// Leaves a published build, a draft and a device, so that each route has something to work on.
fn set_up_lab(name: Str) -> Customer {
  _ = register(Device { ..camera_phone, name })
  (build, draft) = (published_with("{name}-1", maps), draft_with("{name}-2", maps))
  _ = publish_naming(build, names_in(tester().get("{build}/pieces")))
  _ = tester().get("{build}/installs/{name}")
  _ = tester().get("{build}/pieces/base.apk")
  _ = machine().delete("{draft}/pieces/de.apk")
  Customer {
    people: [machine(), staff(), tester()],
    refused: [
      (tester(), "POST PUT PATCH DELETE /*"),
      (machine(), "POST PUT PATCH DELETE /devices/*"),
      (staff(), "POST PUT PATCH DELETE /builds/*"),
    ],
  }
}

// This finds each route by itself, including any that's added later. The whole lab shares its data.
test "each route refuses strangers, and those whose job it isn't" {
  set_time_limit(5m)
  access_test.run(with_server, set_up_lab, [:shared("/*")])
}

// This sends thousands of generated requests, and fails if one breaks one of `State.rules`, causes
// a panic or gets a 500.
test "no sequence of requests breaks a rule" (seed: request_search.Seed) {
  request_search.run(with_server, seed, set_up_lab)
}

test "the server won't start if one name or token has two jobs" {
  scenarios.run(main, autostart: false, settings: callers.token_settings, () => {
    for clash in [
      "BUILD_TOKENS=ci:tom-token-for-tests-only",
      "BUILD_TOKENS=lena:another-token-for-tests",
      "LAB_TOKENS=lena:tom-token-for-tests-only",
      "LAB_TOKENS=tom:another-token-for-tests",
    ] {
      ended = scenarios.run_command(clash)
      expect ended.exit_code == 2 and ended.stderr.contains("shares a name or a token")
    }
  })
}

test "the server won't start unless all three lists of tokens are set" {
  missing = each("BUILD_TOKENS", "LAB_TOKENS", "TESTER_TOKENS")
  others = callers.token_settings.filter(setting => not setting.starts_with(missing))
  scenarios.run(main, autostart: false, settings: others, () => {
    ended = scenarios.run_command("")
    expect ended.exit_code == 2 and ended.stderr.contains(missing)
  })
}
