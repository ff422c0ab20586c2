import ./piece { Conditions }
import ./samples { code, dependent, main_piece, messages, names_of, phone, words }

// The phone prefers arm64 to armv7.
fn installed(pieces: [Piece], unwanted: [Keyword] = []) -> Install {
  :ready(install) = plan(Catalog(pieces), phone(), Choices { unwanted: Set.of(unwanted) })
    else panic("it was refused")
  install
}

fn explanation(pieces: [Piece], choices: Choices = Choices {}) -> List<Text> {
  :refused(_, reasons) = plan(Catalog(pieces), phone(), choices) else panic("it wasn't refused")
  messages(reasons)
}

fn native(module: Keyword, processors: [Keyword]) -> List<Piece> {
  [main_piece(module)] + processors.map(processor => code(module, processor))
}

test "the device's order of processors decides, and not the build's" {
  install = installed(native("base", ["x86", "armv7", "arm64"]))
  expect install.processor == "arm64" and names_of(install.pieces) == ["base", "base.arm64"]
}

test "a build with no native code names no processor" {
  expect installed([main_piece("base")]).processor is none
}

test "one feature that has only 32-bit code makes the whole install 32-bit" {
  pieces = native("base", ["arm64", "armv7"]) + native("ar", ["armv7"])
  expect names_of(installed(pieces).pieces) == ["base", "base.armv7", "ar", "ar.armv7"]

  without = installed(pieces, ["ar"])
  expect names_of(without.pieces) == ["base", "base.arm64"]
  expect messages(without.left_out) == ["ar was left out on request"]
}

test "a feature that doesn't fit is left out whole, and has no say in the processor" {
  pay = [
    main_piece("pay", Conditions { hardware: ["nfc"] }),
    code("pay", "armv7"),
    words("pay", "en"),
  ]
  install = installed(native("base", ["arm64", "armv7"]) + pay)
  expect names_of(install.pieces) == ["base", "base.arm64"]
  expect messages(install.left_out) == ["pay needs nfc, which the device lacks"]
}

test "a feature that shares no processor with the base doesn't stop the base" {
  install = installed(native("base", ["arm64"]) + native("ar", ["armv7"]))
  expect names_of(install.pieces) == ["base", "base.arm64"]
  expect messages(install.left_out) == ["ar has no code for arm64"]
}

test "features that share no processor are never mixed, and the one that's left out is explained" {
  pieces = native("base", []) + native("ar", ["armv7"]) + native("video", ["arm64"])
  expect names_of(installed(pieces).pieces) == ["base", "video", "video.arm64"]
  expect messages(installed(pieces).left_out) == ["ar has no code for arm64"]
  expect installed(pieces, ["video"]).processor == "armv7"
}

test "only features that could be installed count, and the reasons are in order of feature" {
  pieces = native("base", [])
    + native("ar", ["arm64"])
    + native("chat", ["armv7"])
    + [main_piece("pay", Conditions { hardware: ["nfc"], min_os: 31 }), code("pay", "armv7")]
    + native("scan", ["armv7"])
    + native("video", ["x86"])
  expect messages(installed(pieces, ["scan"]).left_out) == [
    "chat has no code for arm64",
    "pay needs nfc, which the device lacks",
    "pay needs OS version 31 or later",
    "scan was left out on request",
    "video has no code for arm64",
    "video has no code for armv7",
  ]
}

test "a feature that can't come for want of another has no say in the processor" {
  pieces = native("base", ["arm64", "armv7"])
    + [dependent("cart", ["pay"]), code("cart", "armv7")]
    + [main_piece("pay", Conditions { hardware: ["nfc"] })]
  expect names_of(installed(pieces).pieces) == ["base", "base.arm64"]
}

test "a feature whose dependency has code for another processor comes with neither" {
  pieces = native("base", [])
    + [dependent("cart", ["pay"]), code("cart", "arm64")]
    + native("pay", ["armv7"])
  expect names_of(installed(pieces).pieces) == ["base", "pay", "pay.armv7"]
  expect messages(installed(pieces).left_out) == ["cart has no code for armv7"]
}

test "a missing piece of the base is explained" {
  expect explanation([main_piece("ar")]) == ["base has no main piece"]
  expect explanation(native("base", ["x86"]))
    == ["base has no code for arm64", "base has no code for armv7"]
}

test "a device that can't run the base is told just that, whatever the tester insists on" {
  pieces = native("base", ["x86"]) + [dependent("cart", ["pay"])]
  expect explanation(pieces, Choices { wanted: Set.of<Keyword>(["cart"]) })
    == ["base has no code for arm64", "base has no code for armv7"]
}

test "a refusal follows dependencies through a feature that's unwanted" {
  pieces = [
    main_piece("base"),
    dependent("gift", ["cart"]),
    dependent("cart", ["pay"]),
    main_piece("pay", Conditions { hardware: ["nfc"] }),
  ]
  choices = Choices { wanted: Set.of<Keyword>(["gift"]), unwanted: Set.of<Keyword>(["cart"]) }
  expect explanation(pieces, choices) == [
    "cart was left out on request",
    "gift can't work without cart",
    "pay needs nfc, which the device lacks",
  ]
}
