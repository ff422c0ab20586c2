// Why the marks that a report keeps for each group say as much as the devices' lists do.
part of report

spec fn is_numbered(numbers: PieceNumbers) -> Bool {
  every at, entry in numbers.entry_list() { entry.value == at }
}

spec fn has_every_piece(numbers: PieceNumbers, catalog: Catalog) -> Bool {
  is_numbered(numbers) and every name: Text { numbers.has(name) == has_piece(catalog, name) }
}

// The device gets a list, and the marks say which pieces are on it.
spec fn describes(
  marks: [Bool],
  numbers: PieceNumbers,
  catalog: Catalog,
  choices: Choices,
  device: Profile,
) -> Bool {
  can_run(catalog, choices, device)
    and marks.size == numbers.size
    and every at, entry in numbers.entry_list() {
      marks[at] == receives(catalog, choices, device, entry.key)
    }
}

// Each group has devices, and its marks describe them all.
spec fn are_sound(
  groups: Groups,
  numbers: PieceNumbers,
  catalog: Catalog,
  choices: Choices,
  lab: Lab,
) -> Bool {
  every marks, group in groups {
    not group.is_empty() and every name in group {
      lab.row(name) is some(device) and describes(marks, numbers, catalog, choices, device)
    }
  }
}

spec fn is_grouped(groups: Groups, name: Text) -> Bool {
  any _, group in groups { group.has(name) }
}

// Each device that gets a list is in a group.
spec fn are_complete(groups: Groups, catalog: Catalog, choices: Choices, lab: Lab) -> Bool {
  every name: Text {
    if lab.row(name) is some(device) and can_run(catalog, choices, device) {
      is_grouped(groups, name)
    }
  }
}

spec fn is_unmarked(name: Text, numbers: PieceNumbers, groups: Groups) -> Bool {
  numbers.get(name) is some(at) and every marks, _ in groups { marks.get(at) != true }
}

proof fn lists_have_only_the_builds_pieces(catalog: Catalog, choices: Choices, device: Profile) {
  claim every name: Text {
    if receives(catalog, choices, device, name) { has_piece(catalog, name) }
  }
}

proof fn equal_marks_mean_equal_lists(
  catalog: Catalog,
  choices: Choices,
  numbers: PieceNumbers,
  a: Profile,
  a_marks: [Bool],
  b: Profile,
  b_marks: [Bool],
) {
  require has_every_piece(numbers, catalog)
  require describes(a_marks, numbers, catalog, choices, a)
    and describes(b_marks, numbers, catalog, choices, b)
  claim (a_marks == b_marks) == get_the_same(catalog, choices, a, b)

  lists_have_only_the_builds_pieces(catalog, choices, a)
  lists_have_only_the_builds_pieces(catalog, choices, b)
}

proof fn groups_show_what_is_unused(
  groups: Groups,
  numbers: PieceNumbers,
  catalog: Catalog,
  choices: Choices,
  lab: Lab,
) {
  require has_every_piece(numbers, catalog)
  require are_sound(groups, numbers, catalog, choices, lab)
    and are_complete(groups, catalog, choices, lab)
  claim every piece: Text {
    is_unmarked(piece, numbers, groups) == is_unused(catalog, choices, lab, piece)
  }
}

proof fn groups_show_who_is_alike(
  groups: Groups,
  numbers: PieceNumbers,
  catalog: Catalog,
  choices: Choices,
  lab: Lab,
) {
  require has_every_piece(numbers, catalog)
  require are_sound(groups, numbers, catalog, choices, lab)
    and are_complete(groups, catalog, choices, lab)
  claim every a: Text {
    every b: Text {
      are_alike(catalog, choices, lab, a, b)
        == any _, group in groups { group.has(a) and group.has(b) }
    }
  }

  prove every a: Text {
    every b: Text {
      are_alike(catalog, choices, lab, a, b)
        == any _, group in groups { group.has(a) and group.has(b) }
    }
  } by {
    pair_is_alike_in_one_group(groups, numbers, catalog, choices, lab, a, b)
  }
}

proof fn pair_is_alike_in_one_group(
  groups: Groups,
  numbers: PieceNumbers,
  catalog: Catalog,
  choices: Choices,
  lab: Lab,
  a: Text,
  b: Text,
) {
  require has_every_piece(numbers, catalog)
  require are_sound(groups, numbers, catalog, choices, lab)
    and are_complete(groups, catalog, choices, lab)
  claim are_alike(catalog, choices, lab, a, b)
    == any _, group in groups { group.has(a) and group.has(b) }

  prove every x in groups.entry_list() {
    every y in groups.entry_list() {
      if x.value.has(a) and y.value.has(b) {
        (x.key == y.key) == are_alike(catalog, choices, lab, a, b)
      }
    }
  } by {
    if lab.row(a) is some(first) and lab.row(b) is some(second) {
      equal_marks_mean_equal_lists(catalog, choices, numbers, first, x.key, second, y.key)
    }
  }
}
