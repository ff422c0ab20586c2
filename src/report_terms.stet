// The terms that the claims about reports use. They ask the code that makes download lists what it
// would give each device, with the same choices.
import server/store
import ./catalog { Catalog }
import ./choices { Choices }
import ./install
import ./profile { Profile }
import ./reason { Reason }
import ./terms { has_piece }

pub type Lab = store.Table<Text, Profile>

pub spec fn can_run(catalog: Catalog, choices: Choices, device: Profile) -> Bool {
  install.plan(catalog, device, choices) returns _
    and install.plan(catalog, device, choices) is :ready(_)
}

// The device's list has the piece by this name.
pub spec fn receives(catalog: Catalog, choices: Choices, device: Profile, name: Str) -> Bool {
  install.plan(catalog, device, choices) returns _
    and install.plan(catalog, device, choices) is :ready(ready)
    and any piece in ready.pieces { piece.name == name }
}

// The lab's device by this name is refused a list for `count` reasons, and these are the first ten.
pub spec fn is_refused(
  catalog: Catalog,
  choices: Choices,
  lab: Lab,
  name: Text,
  shown: [Reason],
  count: Int,
) -> Bool {
  lab.row(name) is some(device)
    and install.plan(catalog, device, choices) returns _
    and install.plan(catalog, device, choices) is :refused(_, reasons)
    and count == reasons.size
    and shown == reasons[..min(reasons.size, 10)]
}

// The build has a piece by this name, and it's on no device's list.
pub spec fn is_unused(catalog: Catalog, choices: Choices, lab: Lab, piece: Text) -> Bool {
  has_piece(catalog, piece) and every name: Text {
    if lab.row(name) is some(device) { not receives(catalog, choices, device, piece) }
  }
}

// Both devices get a list, and those have the same pieces.
pub spec fn get_the_same(catalog: Catalog, choices: Choices, a: Profile, b: Profile) -> Bool {
  can_run(catalog, choices, a) and can_run(catalog, choices, b) and every name: Text {
    receives(catalog, choices, a, name) == receives(catalog, choices, b, name)
  }
}

// The same, of the lab's devices by these names.
pub spec fn are_alike(catalog: Catalog, choices: Choices, lab: Lab, a: Text, b: Text) -> Bool {
  lab.row(a) is some(first)
    and lab.row(b) is some(second)
    and get_the_same(catalog, choices, first, second)
}
