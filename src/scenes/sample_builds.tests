// The builds that the scenes share, as lists of uploads for `draft_with` or `published_with`.

// Its one feature, ar, needs a camera, and is only 32-bit.
pub const maps: List<Text> = [
  "base.apk?min_os=26&needs=processor&needs=density",
  "arm64.apk?processor=arm64",
  "armv7.apk?processor=armv7",
  "xhdpi.apk?density=320",
  "xxhdpi.apk?density=480",
  "de.apk?language=de",
  "fr.apk?language=fr",
  "ar.apk?module=ar&hardware=camera",
  "ar-armv7.apk?module=ar&processor=armv7",
]

pub const base_and_french: List<Text> = ["base.apk", "fr.apk?language=fr"]

pub const base_and_pay: List<Text> = [
  "base.apk", "arm64.apk?processor=arm64-v8a", "pay.apk?module=pay",
]

// It's incomplete, since neither of the features that cart depends on has a piece.
pub const lone_cart: List<Text> = [
  "base.apk", "cart.apk?module=cart&depends_on=pay&depends_on=login&depends_on=pay",
]

// ar is only 64-bit, and scan is only 32-bit.
pub const clashing_features: List<Text> = [
  "base.apk",
  "ar.apk?module=ar",
  "ar64.apk?module=ar&processor=arm64-v8a",
  "scan.apk?module=scan",
  "scan32.apk?module=scan&processor=armeabi-v7a",
]

// gift depends on cart, which depends on pay, which needs NFC.
pub const shop: List<Text> = [
  "base.apk",
  "b64.apk?processor=arm64-v8a",
  "b32.apk?processor=armeabi-v7a",
  "gift.apk?module=gift&depends_on=cart",
  "cart.apk?module=cart&depends_on=pay",
  "pay.apk?module=pay&hardware=nfc",
]

// In this one, cart is only 32-bit, and ar is only 64-bit.
pub const split_shop: List<Text> = shop + [
  "cart32.apk?module=cart&processor=armeabi-v7a",
  "ar.apk?module=ar",
  "ar64.apk?module=ar&processor=arm64-v8a",
]

// Why a device that has no NFC gets none of the shop's features.
pub const without_nfc: List<Text> = [
  "cart can't work without pay",
  "gift can't work without cart",
  "pay needs nfc, which the device lacks",
]

// ar is only 64-bit, and game and map are only 32-bit.
pub const arcade: List<Text> = [
  "base.apk",
  "b64.apk?processor=arm64-v8a",
  "b32.apk?processor=armeabi-v7a",
  "en.apk?language=en",
  "ar.apk?module=ar",
  "ar64.apk?module=ar&processor=arm64-v8a",
  "game.apk?module=game",
  "game32.apk?module=game&processor=armeabi-v7a",
  "map.apk?module=map",
  "map32.apk?module=map&processor=armeabi-v7a",
  "pay.apk?module=pay&hardware=nfc",
  "pay-en.apk?module=pay&language=en",
  "pay-fr.apk?module=pay&language=fr",
]

// When a build of these is deleted, base.apk is the last to go.
pub fn many_pieces(count: Int) -> List<Text> {
  ["base.apk"] + List.filled_by(count - 1, i => "{i + 1}.apk?density={i + 1}")
}
