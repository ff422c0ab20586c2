import ./names { Keyword }
import ./piece { Conditions }
import ./samples { art, code, lab_of, main_piece, messages, phone, words }

fn maps() -> Catalog {
  Catalog([
    main_piece("base", Conditions { min_os: 26 }),
    code("base", "arm64"),
    code("base", "armv7"),
    art("base", 160),
    art("base", 320),
    words("base", "de"),
  ])
}

test "different devices that get the same pieces are grouped" {
  report = survey(
    maps(),
    lab_of([
      ("a", phone()),
      ("b", Profile { ..phone(), density: 160 }),
      ("c", Profile { ..phone(), density: 640, languages: ["ja"], processors: ["arm64"] }),
    ]),
  )

  expect report.identical_installs == [["a", "c"]] and report.cannot_run.is_empty()
  expect report.unused_pieces == ["base.armv7", "base.de"]
}

test "devices that can't run the build receive nothing, and aren't a group" {
  old = Profile { ..phone(), os_version: 25 }
  report = survey(maps(), lab_of([("a", old), ("b", old)]))
  expect report.cannot_run.map(unable => unable.device) == ["a", "b"]
  expect messages(report.cannot_run[0].reasons) == ["base needs OS version 26 or later"]
  expect report.unused_pieces.size == 6 and report.identical_installs.is_empty()
}

expect survey(maps(), lab_of([])).unused_pieces.size == 6

test "a long list of reasons is cut, and counted" {
  device = Profile { ..phone(), processors: List.filled_by<Keyword>(12, i => "cpu{i}") }
  unable = survey(maps(), lab_of([("a", device)])).cannot_run[0]
  expect unable.reasons.size == 10 and unable.reason_count == 12
}
