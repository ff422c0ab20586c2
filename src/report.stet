// How one build fares across the whole lab.
import server/store
import ./catalog { Catalog }
import ./install
import ./piece { Piece }
import ./profile { Profile }
import ./reason { Reason }

// One device can have thousands of reasons. Its own download list gives them all.
const max_reasons_shown = 10

pub data Unable { device: Text, reasons: List<Reason>, reason_count: Int }

pub data Report {
  cannot_run: List<Unable>,
  unused_pieces: List<Text>,
  identical_installs: List<List<Text>>,  // Each group has two devices or more.
}

// Plans each device's install just as its download list does, with no feature turned off.
pub fn survey(catalog: Catalog, devices: store.Table<Text, Profile>) -> Report {
  all_pieces = catalog.base.pieces + catalog.features.flat_map(feature => feature.pieces)
  var positions = Map<Text, Size>()
  for at, piece in all_pieces { positions[piece.name] = at }

  var cannot_run = List<Unable>(), groups = Map<List<Bool>, List<Text>>()
  for row in devices.all() {
    name = row.key()
    match install.plan(catalog, row.value()) {
      :ready(ready) => groups.get_or_insert(marks(ready.pieces, positions), []).push(name)
      :refused(reasons) => {
        shown = reasons.first_items(max_reasons_shown)
        cannot_run.push(Unable { device: name, reasons: shown, reason_count: reasons.size })
      }
    }
  }

  var unused_pieces = List<Text>()
  for name, at in positions {
    if not groups.any((is_received, _) => is_received[at]) { unused_pieces.push(name) }
  }

  identical_installs = groups.values().filter(group => group.size >= 2)
  Report { cannot_run, unused_pieces, identical_installs }
}

// Says whether an install has each of the build's pieces. That takes far less memory than its
// names.
fn marks(pieces: [Piece], positions: Map<Text, Size>) -> List<Bool> {
  var is_received = List.filled(positions.size, false)
  for piece in pieces {
    is_received[positions.get(piece.name) else panic("the piece is from this build")] = true
  }

  is_received
}
