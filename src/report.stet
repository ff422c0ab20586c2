// How one build fares across the whole lab.
part proofs/report

import ./catalog { Catalog }
import ./choices { Choices }
import ./install
import ./piece { Piece }
import ./profile { Profile }
import ./reason { Reason }
import ./report_terms { Lab, are_alike, can_run, get_the_same, is_refused, is_unused, receives }
import ./terms { has_piece }

// One device can have thousands of reasons. Its own download list gives them all.
const max_reasons_shown = 10

pub data Unable { device: Text, reasons: List<Reason>, reason_count: Int }

pub data Report {
  cannot_run: List<Unable>,
  unused_pieces: List<Text>,
  identical_installs: List<List<Text>>,  // Each group has two devices or more.
}

// Numbers the build's pieces, by name.
type PieceNumbers = Map<Text, Size>

// The devices that get a list, by whether they get each of the build's pieces. That takes far less
// memory than the pieces' names.
type Groups = Map<List<Bool>, List<Text>>

// Plans each device's install just as its download list does, given the same choices.
pub fn survey(catalog: Catalog, lab: Lab, choices: Choices = Choices {}) -> Report {
  // `cannot_run` has just the devices that are refused a list, with their reasons.
  claim every unable in result.cannot_run {
    is_refused(catalog, choices, lab, unable.device, unable.reasons, unable.reason_count)
  }

  claim every name: Text {
    if lab.row(name) is some(device) and not can_run(catalog, choices, device) {
      any unable in result.cannot_run { unable.device == name }
    }
  }

  // `unused_pieces` has just the build's pieces that are on no device's list.
  claim every piece: Text {
    result.unused_pieces.has(piece) == is_unused(catalog, choices, lab, piece)
  }

  // Two devices share a group just when their lists have the same pieces.
  claim every group in result.identical_installs {
    group.size >= 2 and group.all_distinct(name => name)
  }

  claim every group in result.identical_installs {
    every a in group {
      every b in group { are_alike(catalog, choices, lab, a, b) }
    }
  }

  claim every a: Text {
    every b: Text {
      if a != b and are_alike(catalog, choices, lab, a, b) {
        any group in result.identical_installs { group.has(a) and group.has(b) }
      }
    }
  }

  numbers = number_pieces(catalog)
  (cannot_run, groups) = sort_devices(catalog, choices, lab, numbers)
  proof groups_show_what_is_unused(groups, numbers, catalog, choices, lab)
  proof groups_show_who_is_alike(groups, numbers, catalog, choices, lab)
  identical_installs = groups.values().filter(group => group.size >= 2)
  Report { cannot_run, unused_pieces: unmarked(numbers, groups), identical_installs }
}

fn number_pieces(catalog: Catalog) -> PieceNumbers {
  claim has_every_piece(result, catalog)

  all_pieces = catalog.base.pieces + catalog.features.flat_map(feature => feature.pieces)
  var numbers = PieceNumbers()
  for at, piece in all_pieces {
    invariant is_numbered(numbers)
    invariant every name: Text {
      numbers.has(name) == any each in all_pieces[..at] { each.name == name }
    }

    if not numbers.has(piece.name) { numbers[piece.name] = numbers.size }
  }

  numbers
}

// Returns the devices that are refused a list, and the groups of the others.
fn sort_devices(
  catalog: Catalog,
  choices: Choices,
  lab: Lab,
  numbers: PieceNumbers,
) -> (List<Unable>, Groups) {
  proved require is_numbered(numbers)
  claim every unable in result.0 {
    is_refused(catalog, choices, lab, unable.device, unable.reasons, unable.reason_count)
  }

  claim every name: Text {
    if lab.row(name) is some(device) and not can_run(catalog, choices, device) {
      any unable in result.0 { unable.device == name }
    }
  }

  claim are_sound(result.1, numbers, catalog, choices, lab)
    and are_complete(result.1, catalog, choices, lab)
  claim every _, group in result.1 { group.all_distinct(name => name) }

  var cannot_run = List<Unable>(), groups = Groups()
  for row in lab.all() {
    invariant every unable in cannot_run {
      is_refused(catalog, choices, lab, unable.device, unable.reasons, unable.reason_count)
    }

    invariant are_sound(groups, numbers, catalog, choices, lab)
    invariant every _, group in groups {
      group.all_distinct(name => name) and every name in group { not _rest.rows_left().has(name) }
    }

    invariant every name: Text {
      if lab.row(name) is some(device) and not _rest.rows_left().has(name) {
        if can_run(catalog, choices, device) {
          is_grouped(groups, name)
        } else {
          any unable in cannot_run { unable.device == name }
        }
      }
    }

    name = row.key()
    match install.plan(catalog, row.value(), choices) {
      :ready(ready) => groups.get_or_insert(marks_of(ready.pieces, numbers), []).push(name)
      :refused(_, reasons) => {
        shown = reasons.first_items(max_reasons_shown)
        cannot_run.push(Unable { device: name, reasons: shown, reason_count: reasons.size })
      }
    }
  }

  (cannot_run, groups)
}

// Says whether an install has each of the build's pieces.
fn marks_of(pieces: [Piece], numbers: PieceNumbers) -> List<Bool> {
  proved require is_numbered(numbers)
  claim result.size == numbers.size
  claim every at, entry in numbers.entry_list() {
    result[at] == any piece in pieces { piece.name == entry.key }
  }

  var is_received = List.filled(numbers.size, false)
  for piece in pieces {
    is_received[numbers.get(piece.name) else panic("the piece is from this build")] = true
  }

  is_received
}

// Returns the names of the pieces that no group gets.
fn unmarked(numbers: PieceNumbers, groups: Groups) -> List<Text> {
  claim every name: Text { result.has(name) == is_unmarked(name, numbers, groups) }

  var names = List<Text>()
  for name, at in numbers {
    if not groups.any((is_received, _) => is_received[at]) { names.push(name) }
  }

  names
}
