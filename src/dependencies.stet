// Which of a build's features each one requires: itself, and all that it depends on, directly or
// through others. A report asks this of every device and processor type, so it's worked out once,
// and kept by the features' positions.
part of catalog

// Where each feature is in the catalog's list of them, by name.
type FeaturePositions = Map<Keyword, Size>

// The positions of all that one feature requires, with none for a name that has no piece.
type Requirements = List<Size?>

fn feature_positions(features: [Module]) -> FeaturePositions {
  proved require features.all_distinct(each => each.name)
  claim are_positions(result, features)

  var positions = FeaturePositions()
  for at, feature in features { positions[feature.name] = at }

  positions
}

fn requirements_of(name: Keyword, features: [Module], positions: FeaturePositions) -> Requirements {
  proved require are_positions(positions, features)
  claim are_requirements(result, name, features, positions)

  follow([name], features, positions).keys().map(each => positions.get(each))
}

// Returns these names, and all that they depend on, directly or through others.
pub fn Catalog.required_by(self, names: Set<Keyword>) -> Set<Keyword> {
  claim every to: Keyword {
    result.has(to) == any from in names { terms.requires(@features, from, to) }
  }

  follow(names.keys(), @features, @positions)
}

fn follow(names: [Keyword], features: [Module], positions: FeaturePositions) -> Set<Keyword> {
  proved require are_positions(positions, features)
  claim every to: Keyword {
    result.has(to) == any from in names { terms.requires(features, from, to) }
  }

  found = graph.reachable(names, name => dependencies_of(name, features, positions))
  prove every from in found.keys() {
    every to in dependencies_of(from, features, positions) { found.has(to) }
  }

  prove every from in found.keys() {
    every to: Keyword {
      if terms.is_link(features, from, to) { found.has(to) }
    }
  }

  prove every to: Keyword { found.has(to) == found.keys().has(to) }
  proof terms.search_misses_nothing(features, names, found.keys())
  proof terms.search_adds_nothing(features, names, found.keys())
  found
}

fn dependencies_of(
  name: Keyword,
  features: [Module],
  positions: FeaturePositions,
) -> List<Keyword> {
  proved require are_positions(positions, features)
  claim every to: Keyword { result.has(to) == terms.is_link(features, name, to) }

  at = positions.get(name) else return []
  conditions = features[at].conditions() else return []
  conditions.depends_on
}

// Given a mark for each feature, it keeps the marks of those that only require marked ones.
pub fn Catalog.prune(self, marks: [Bool]) -> List<Bool> {
  proved require marks.size == @features.size
  claim result.size == @features.size
  claim every at, feature in @features {
    result[at] == every name: Keyword {
      if terms.requires(@features, feature.name, name) { terms.is_marked(@features, marks, name) }
    }
  }

  @requirements.map(required => required.all(position => position is some(at) and marks[at]))
}

// Whether there's a feature by this name, and it's marked.
pub fn Catalog.is_marked(self, marks: [Bool], name: Keyword) -> Bool {
  claim result == terms.is_marked(@features, marks, name)

  @positions.get(name) is some(at) and marks[at]
}

spec fn are_positions(positions: FeaturePositions, features: [Module]) -> Bool {
  (every name, at in positions { at < features.size and features[at].name == name })
    and every at, feature in features { positions.get(feature.name) == at }
}

spec fn are_requirements(
  required: [Size?],
  from: Keyword,
  features: [Module],
  positions: FeaturePositions,
) -> Bool {
  has_all = every to: Keyword {
    if terms.requires(features, from, to) { required.has(positions.get(to)) }
  }

  has_all and every position in required {
    any to: Keyword {
      terms.requires(features, from, to) and positions.get(to) == position
    }
  }
}
