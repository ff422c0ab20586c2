import ./catalog { Catalog }
import ./piece { Conditions }
import ./samples { art, code, main_piece, messages, names_of, phone, words }

fn base_of(pieces: [Piece]) -> Module {
  proved require terms.has_no_repeats(pieces)

  Catalog(pieces).base
}

fn density_for(screen: Dpi) -> List<Text> {
  module = base_of([art("base", 480), art("base", 160), art("base", 320)])
  names_of(pieces_for(module, Profile { ..phone(), density: screen }, "arm64"))
}

expect density_for(each(1, 160)) == ["base.160"]
expect density_for(each(161, 320)) == ["base.320"]
expect density_for(each(321, 480, 481, 10_000)) == ["base.480"]

test "a device gets each of its languages, and the wider ones that those belong to" {
  module =
    base_of(["de", "fi", "fil", "pt", "pt-br", "pt-pt", "fr-ca"].map(tag => words("base", tag)))
  device = Profile { ..phone(), languages: ["pt-br", "fil", "fr", "pt"] }
  expect names_of(pieces_for(module, device, "arm64")) == ["base.fil", "base.pt", "base.pt-br"]
}

test "a device gets the main piece, and code for one processor" {
  module = base_of([code("base", "arm64"), code("base", "armv7"), main_piece("base")])
  expect names_of(pieces_for(module, phone(), "armv7")) == ["base", "base.armv7"]
}

test "every obstacle is named" {
  conditions = Conditions { min_os: 31, hardware: ["camera", "nfc"], needs: [:language] }
  module = base_of([main_piece("base", conditions), code("base", "x86"), words("base", "de")])
  expect messages(obstacles(module, phone(), ["arm64", "armv7"])) == [
    "base needs nfc, which the device lacks",
    "base needs OS version 31 or later",
    "base has none of the device's languages",
    "base has no code for arm64",
    "base has no code for armv7",
  ]
}

test "each kind of hardware that's lacking is named" {
  module = base_of([main_piece("base", Conditions { hardware: ["nfc", "camera", "gps"] })])
  expect messages(obstacles(module, phone(), ["arm64"]))
    == ["base needs nfc, which the device lacks", "base needs gps, which the device lacks"]
}

test "a device that just meets the conditions has no obstacles" {
  conditions = Conditions { min_os: 30, hardware: ["camera"], needs: [:language] }
  module = base_of([main_piece("base", conditions), code("base", "armv7"), words("base", "en")])
  expect obstacles(module, phone(), ["arm64", "armv7"]).is_empty()
}
