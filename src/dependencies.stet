// Which of a build's features each one requires: itself, and all that it depends on, directly or
// through others. A report asks this of every device and processor type, so it's worked out once,
// and kept by the features' positions.
import graph
import ./catalog { Module }
import ./names { Keyword }
import ./terms

pub type Requirements {
  positions: Positions,
  // For each feature, the positions of those that it requires, with none for one that has no piece.
  required: List<List<Size?>>,
}

type Positions = Map<Keyword, Size>

pub fn Requirements.new(features: [Module]) -> Requirements {
  var positions = Positions()
  for at, feature in features { positions[feature.name] = at }
  required = features.map(feature => {
    required_by([feature.name], features, positions).keys().map(name => positions.get(name))
  })

  Requirements { positions, required }
}

// Returns these names, and all that they depend on, directly or through others.
fn required_by(names: [Keyword], features: [Module], positions: Positions) -> Set<Keyword> {
  graph.reachable(names, name => {
    at = positions.get(name) else return []
    conditions = features[at].conditions() else return []
    conditions.depends_on
  })
}

// The same, for the features that these requirements were made from.
pub fn Requirements.of(self, names: [Keyword], features: [Module]) -> Set<Keyword> {
  required_by(names, features, @positions)
}

// Given a mark for each feature, it leaves the marks of those that only require marked ones.
pub fn Requirements.prune(self, marks: [Bool]) -> List<Bool> {
  @required.map(positions => positions.all(position => position is some(at) and marks[at]))
}

// Whether there's a feature by this name, and it's marked.
pub fn Requirements.is_marked(self, marks: [Bool], name: Keyword) -> Bool {
  @positions.get(name) is some(at) and marks[at]
}
