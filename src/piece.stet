// A piece of a build, and its conditions.
//
// A build is made of modules: the base, and any number of optional features. Each module has one
// main piece, and may have others, each for one processor type, screen density or language.
import json { Json }
import ./language { Language }
import ./names { Keyword, Label }
import ./profile { Dpi, OsVersion }

pub const base_module = "base"

pub data Piece { name: Label, module: Keyword, target: Target }

pub type Target = main(Conditions) | processor(Keyword) | density(Dpi) | language(Language)

// The kinds of piece that go with a main one.
pub type Kind = processor | density | language
pub Kind is Json

pub type NeededHardware = List<Keyword> where it.size <= 16, "must list at most 16 names"

// Names of features, each once and in byte order.
pub type Dependencies = List<Keyword> where it.size <= 16 and Set.of(it).size == it.size

// What a whole module asks for, as its main piece declares it.
pub data Conditions {
  min_os: OsVersion = 1,
  hardware: NeededHardware = [],
  // The module can't work without a piece of each of these kinds. Without this, native code that
  // was never uploaded would look like a module that has none.
  needs: List<Kind> = [],
  depends_on: Dependencies = [],  // The feature can't work without these others.
}

// Returns none for a main piece.
pub fn Target.kind(self) -> Kind? {
  match self {
    :main(_) => none
    :processor(_) => :processor
    :density(_) => :density
    :language(_) => :language
  }
}

// Says what a piece is for. No two pieces of one module may have the same slot.
pub fn Target.slot(self) -> Text {
  match self {
    :main(_) => "main"
    :processor(name) => "processor {name}"
    :density(dpi) => "density {dpi}"
    :language(tag) => "language {tag}"
  }
}
