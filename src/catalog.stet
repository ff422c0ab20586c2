// One build's pieces, sorted into modules.
part dependencies

import graph
import ./names { Keyword }
import ./piece { Conditions, Kind, Piece, base_module }
import ./reason { Reason }
import ./terms

pub type Module { pub readonly name: Keyword, pub readonly pieces: List<Piece> }
  claim every piece in @pieces { piece.module == @name }
  claim terms.has_no_repeats(@pieces)

// There's always a base module, though it has no pieces until some are uploaded.
pub type Catalog {
  pub readonly base: Module,
  pub readonly features: List<Module>,
  positions: FeaturePositions,
  requirements: List<Requirements>,  // of each feature
}
  claim @base.name == base_module
  claim every feature in @features { feature.name != base_module }
  claim @features.all_distinct(each => each.name)
  claim are_positions(@positions, @features)
  claim @requirements.size == @features.size and every at, feature in @features {
    are_requirements(@requirements[at], feature.name, @features, @positions)
  }

pub fn Catalog.new(pieces: [Piece]) -> Catalog {
  proved require terms.has_no_repeats(pieces)

  // No piece is added, and none is lost.
  claim identical(result.base.pieces, pieces.filter(piece => piece.module == base_module))
  claim every feature in result.features {
    identical(feature.pieces, pieces.filter(piece => piece.module == feature.name))
  }

  claim every piece in pieces {
    piece.module == base_module or any feature in result.features { feature.name == piece.module }
  }

  var features = List<Module>()
  groups = pieces.group_by(piece => piece.module)
  for name, group in groups {
    invariant every feature in features { not _rest.has(feature.name) }
    invariant features.all_distinct(each => each.name)

    if name != base_module { features.push(Module { name, pieces: group }) }
  }

  base = Module { name: base_module, pieces: pieces.filter(piece => piece.module == base_module) }
  prove every piece in pieces {
    piece.module == base_module or any feature in features { feature.name == piece.module }
  }

  prove features.all_distinct(each => each.name)
  spec unsorted = features
  sorted = features.sorted_by(feature => feature.name[..])
  prove every feature in unsorted { sorted.has(feature) }
  proof permutation_distinct(sorted, unsorted, each => each.name)
  positions = feature_positions(sorted)
  requirements = sorted.map(feature => requirements_of(feature.name, sorted, positions))
  Catalog { base, features: sorted, positions, requirements }
}

// The pieces that are missing whatever the device is.
pub fn Catalog.gaps(self) -> List<Reason> {
  claim result.is_empty()
    == (terms.is_whole(@base)
      and every feature in @features { terms.is_complete(feature, @features) })
  claim every reason: Reason {
    result.has(reason)
      == (terms.is_gap(reason, @base) or any feature in @features {
        terms.is_gap(reason, feature) or terms.is_absent_dependency(reason, feature, @features)
      })
  }

  @base.gaps() + @features.flat_map(feature => @gaps_of(feature))
}

fn Catalog.gaps_of(self, feature: Module) -> List<Reason> {
  claim result.is_empty() == terms.is_complete(feature, @features)
  claim every reason: Reason {
    result.has(reason)
      == (terms.is_gap(reason, feature) or terms.is_absent_dependency(reason, feature, @features))
  }

  feature.gaps() + feature.unmet_dependencies(name => @has_feature(name))
}

pub fn Catalog.has_feature(self, name: Keyword) -> Bool {
  claim result == terms.has_feature(@features, name)

  @positions.has(name)
}

pub fn Module.gaps(self) -> List<Reason> {
  claim result.is_empty() == terms.is_whole(self)
  claim every reason: Reason { result.has(reason) == terms.is_gap(reason, self) }

  conditions = @conditions() else return [Reason { module: @name, cause: :no_main_piece }]
  missing = conditions.needs.filter(kind => not @has_kind(kind))
  missing.map(kind => Reason { module: @name, cause: :no_needed_piece(kind) })
}

// Gives a reason for each feature that the module depends on and that isn't there, in byte order.
pub fn Module.unmet_dependencies(self, is_there: fn(Keyword) -> Bool) -> List<Reason> {
  claim result.all_distinct(each => each)
  claim result.is_empty() == every name: Keyword {
    if terms.depends_on(self, name) { is_there(name) }
  }

  claim every reason: Reason {
    result.has(reason)
      == (reason.module == @name
        and reason.cause is :no_dependency(name)
        and terms.depends_on(self, name)
        and not is_there(name))
  }

  conditions = @conditions() else return []
  missing = conditions.depends_on.filter(name => not is_there(name))
  missing.map(name => Reason { module: @name, cause: :no_dependency(name) })
}

// Returns none if the module has no main piece.
pub fn Module.conditions(self) -> read Conditions? {
  claim result == terms.conditions_of(self)

  main = try @pieces.first_where(piece => piece.target is :main(_))
  :main(conditions) = main.target else panic("that piece was just found to be a main one")
  conditions
}

pub fn Module.has_kind(self, kind: Kind) -> Bool {
  claim result == terms.has_kind(@pieces, kind)

  @pieces.any(piece => piece.target.kind() == kind)
}
