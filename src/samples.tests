// Short ways to write pieces and devices in tests.
import server/store
import ./language { Language }
import ./names { Keyword }
import ./piece { Conditions, Dependencies, Piece }
import ./profile { Dpi, Profile }
import ./reason { Reason }

pub fn main_piece(module: Keyword, conditions: Conditions = Conditions {}) -> Piece {
  Piece { name: module, module, target: :main(conditions) }
}

pub fn dependent(module: Keyword, depends_on: Dependencies) -> Piece {
  main_piece(module, Conditions { depends_on })
}

pub fn code(module: Keyword, processor: Keyword) -> Piece {
  Piece { name: "{module}.{processor}", module, target: :processor(processor) }
}

pub fn art(module: Keyword, dpi: Dpi) -> Piece {
  Piece { name: "{module}.{dpi}", module, target: :density(dpi) }
}

pub fn words(module: Keyword, tag: Language) -> Piece {
  Piece { name: "{module}.{tag}", module, target: :language(tag) }
}

pub fn phone() -> Profile {
  Profile {
    processors: ["arm64", "armv7"],
    density: 320,
    languages: ["en-gb"],
    os_version: 30,
    hardware: Set.of<Keyword>(["camera"]),
  }
}

pub fn lab_of(devices: [(Text, Profile)]) -> store.Table<Text, Profile> {
  var lab = store.Table<Text, Profile>()
  for (name, device) in devices { lab.put(name, device) }
  lab
}

pub fn names_of(pieces: [Piece]) -> List<Text> { pieces.map(piece => piece.name) }

pub fn messages(reasons: [Reason]) -> List<Text> { reasons.map(reason => reason.view().message) }
