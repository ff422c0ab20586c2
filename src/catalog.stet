// One build's pieces, sorted into modules.
import ./names { Keyword }
import ./piece { Conditions, Kind, Piece, base_module }
import ./reason { Reason }

pub type Module { pub readonly name: Keyword, pub readonly pieces: List<Piece> }

// There's always a base module, though it has no pieces until some are uploaded.
pub type Catalog { pub readonly base: Module, pub readonly features: List<Module> }

pub fn Catalog.new(pieces: [Piece]) -> Catalog {
  var features = List<Module>()
  for name, group in pieces.group_by(piece => piece.module) {
    if name != base_module { features.push(Module { name, pieces: group }) }
  }

  base = Module { name: base_module, pieces: pieces.filter(piece => piece.module == base_module) }
  Catalog { base, features: features.sorted_by(feature => feature.name[..]) }
}

// The pieces that are missing whatever the device is.
pub fn Catalog.gaps(self) -> List<Reason> {
  @base.gaps() + @features.flat_map(feature => feature.gaps())
}

pub fn Module.gaps(self) -> List<Reason> {
  conditions = @conditions() else return [Reason { module: @name, cause: :no_main_piece }]
  missing = conditions.needs.filter(kind => not @has_kind(kind))
  missing.map(kind => Reason { module: @name, cause: :no_needed_piece(kind) })
}

// Returns none if the module has no main piece.
pub fn Module.conditions(self) -> Conditions? {
  main = try @pieces.first_where(piece => piece.target is :main(_))
  :main(conditions) = main.target else panic("that piece was just found to be a main one")
  conditions
}

pub fn Module.has_kind(self, kind: Kind) -> Bool {
  @pieces.any(piece => piece.target.kind() == kind)
}
