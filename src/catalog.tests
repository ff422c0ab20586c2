import ./samples { art, code, dependent, main_piece, messages, words }

test "pieces are sorted into the base and the features" {
  catalog =
    Catalog([code("video", "x86"), main_piece("base"), main_piece("ar"), main_piece("video")])
  expect catalog.base.pieces == [main_piece("base")]
  expect catalog.features.map(feature => (feature.name, feature.pieces.size))
    == [("ar", 1), ("video", 2)]
  expect catalog.gaps().is_empty()
}

test "every module has to have a main piece" {
  expect messages(Catalog([]).gaps()) == ["base has no main piece"]
  expect messages(Catalog([main_piece("base"), words("ar", "fr")]).gaps())
    == ["ar has no main piece"]
}

test "a piece that a module needs has to be its own" {
  base = main_piece("base", Conditions { needs: [:processor, :density] })
  gaps = Catalog([base, art("base", 320), main_piece("ar"), code("ar", "x86")]).gaps()
  expect messages(gaps) == ["base needs a processor piece, and the build has none"]
}

test "each dependency that has no piece is a gap, after the feature's own" {
  cart = main_piece("cart", Conditions { needs: [:density], depends_on: ["login", "pay"] })
  pieces = [main_piece("base"), dependent("gift", ["cart", "pay"]), cart, words("login", "fr")]
  expect messages(Catalog(pieces).gaps()) == [
    "cart needs a density piece, and the build has none",
    "cart can't work without pay",
    "gift can't work without pay",
    "login has no main piece",
  ]
}

expect Catalog([main_piece("base"), dependent("a", ["b"]), dependent("b", ["a"])]).gaps().is_empty()
