// The stored data, and the rules that every change to it has to follow.
import error
import server/attachments
import server/saved_state { Tx }
import server/store
import ./access
import ./catalog { Catalog }
import ./names { Keyword, Label }
import ./piece { Piece, Target }
import ./profile { Profile }
import ./terms

pub const max_builds = 100_000
pub const max_devices = 2_000
pub const max_pieces = 5_000  // in one build
pub const max_modules = 200   // in one build

// Removing a piece takes memory until the change is saved, and a full server has little to spare.
const max_pieces_removed = 50  // in one change

// An upload knows the rules about names by these messages, and gives its own errors in their place.
pub const namesake_message: Literal = "The build has that name in another case."
pub const other_piece_message: Literal = "The build has another piece by that name."

pub data Build { app: Label, version: Label, created_at: Moment, published_at: Moment? = none }

// Until then it's a draft, whose pieces may still be arriving.
pub fn Build.is_published(self) -> Bool { @published_at is not none }

pub data BuildIndexes { version: store.Index<(Text, Text)> }

BuildIndexes is store.Indexes<Text, Build> {
  fn add_keys(edit self, _id: Text, build: Build) {
    @version.add_unique((build.app, build.version))
  }
}

pub data StoredPiece { module: Keyword, target: Target, file: attachments.File }

pub data PieceIndexes {
  slot: store.Index<(Text, Text, Text)>,  // by build, module and slot
  module: store.Index<(Text, Text)>,      // by build and module
}

PieceIndexes is store.Indexes<(Text, Text), StoredPiece> {
  fn add_keys(edit self, key: (Text, Text), stored: StoredPiece) {
    @slot.add_unique((key.0, stored.module, stored.target.slot()))
    @module.add((key.0, stored.module))
  }
}

pub data DeletedIndexes { due: store.Due }

DeletedIndexes is store.Indexes<Text, Moment> {
  fn add_keys(edit self, _id: Text, due: Moment) { @due.add(due) }
}

pub type State {
  pub builds: store.Table<Text, Build, store.InMemory, BuildIndexes> = store.Table(),  // by id
  // by the build's id and the piece's name
  pub pieces: store.Table<(Text, Text), StoredPiece, store.InMemory, PieceIndexes> = store.Table(),
  pub devices: store.Table<Text, Profile> = store.Table(),  // by name
  // The ids of deleted builds that still have pieces, and when to remove some more.
  pub deleted: store.Table<Text, Moment, store.InMemory, DeletedIndexes> = store.Table(),
}

pub State is store.Tables

pub const database = saved_state.Database<State>.new()

pub fn State.build(self, id: Str) -> Build {
  @builds.get(id) else fail error.not_found("there's no such build")
}

// Fails unless the build's pieces may still change.
pub fn State.check_is_draft(self, id: Str) {
  if @build(id).is_published() {
    fail error.conflict("a published build can't be changed", code: "published")
  }
}

pub fn State.device(self, name: Str) -> Profile {
  @devices.get(name) else fail error.not_found("there's no such device")
}

pub fn State.piece(self, build_id: Str, name: Str) -> StoredPiece {
  _ = @build(build_id)
  @pieces.get((build_id, name)) else fail error.not_found("the build has no such piece")
}

pub fn State.catalog(self, build_id: Str) -> Catalog {
  // It has each piece that's stored for this build, with its conditions, and no others.
  claim every name: Text {
    terms.has_piece(result, name) == (@pieces.row((build_id, name)) is not none)
  }

  claim every piece in result.base.pieces { @stores(build_id, piece) }
  claim every feature in result.features {
    every piece in feature.pieces { @stores(build_id, piece) }
  }

  Catalog(@pieces_of(build_id))
}

pub spec fn State.stores(self, build_id: Str, piece: Piece) -> Bool {
  @pieces.row((build_id, piece.name)) is some(row)
    and row.module == piece.module
    and row.target == piece.target
}

pub fn State.pieces_of(self, build_id: Str) -> List<Piece> {
  // These are the build's own pieces, and all of them.
  claim every piece in result { @stores(build_id, piece) }
  claim every name: Text {
    if @pieces.row((build_id, name)) is not none {
      any piece in result { piece.name == name }
    }
  }

  claim terms.has_no_repeats(result)

  rows = @pieces.all().under(build_id).to_list()
  rows.map((((_, name), row)) => Piece { name, module: row.module, target: row.target })
}

fn State.module_count(self, build_id: Str) -> Size {
  var modules = Set<Text>()
  for row in @pieces.all().under(build_id) { modules.add(row.value().module) }
  modules.size
}

// Whether the build has another piece that would be the same file on macOS or Windows. This scans,
// since an index would take more memory than a server that's already full has to spare.
fn State.has_namesake(self, build_id: Str, name: Str) -> Bool {
  claim result == any other: Text {
    other != name
      and other.equals_no_case_ascii(name)
      and @pieces.row((build_id, other)) is not none
  }

  for row in @pieces.all().under(build_id) {
    other = row.key().1
    if other != name and other.equals_no_case_ascii(name) { return true }
  }

  false
}

// Adds a piece, or replaces the one that has its name. `rules` says when it may.
pub fn State.put_piece(edit self, build_id: Str, name: Label, take stored: StoredPiece) {
  @check_is_draft(build_id)
  if @pieces.has_conflict((build_id, name), stored) {
    fail error.conflict(
      "the module already has a piece for that, by another name",
      code: "slot_taken",
    )
  }

  @pieces.put((build_id, name), stored)
}

// The build goes at once, so nobody sees part of it, though its pieces may take more changes.
pub fn State.remove_build(edit self, id: Str, now: Moment) {
  _ = @build(id)
  @builds.remove(id)
  @sweep(id, now)
}

// Removes some of a deleted build's pieces, and keeps it in `deleted` if any are left.
pub fn State.sweep(edit self, id: Str, next_time: Moment) {
  require not @builds.has(id)

  keys = @pieces.all().under(id).limit(max_pieces_removed).keys()
  prove keys.size <= max_pieces_removed
  for done, key in keys {
    invariant (old @pieces).size() - @pieces.size() <= done

    @pieces.remove(key)
  }

  if @pieces.count_under(id) == 0 { @deleted.remove(id) } else { @deleted.put(id, next_time) }
}

pub State is saved_state.Stored {
  keeps_files = true

  fn rules(before: State, after: State, edit tx: Tx) {
    // A new table won't compile until it's listed here.
    State { builds, pieces, devices, deleted } = after

    // The service removes a deleted build's pieces in a job, which has no caller. A role can't show
    // that, since a job has the same one as a tester.
    (is_machine, is_service) = (tx.role == access.build_machine_role, tx.caller_id.is_empty())
    by_machine = builds.all_changes(before.builds, (_, _, _) => is_machine)
      and deleted.all_changes(
        before.deleted,
        (_, was, _) => is_machine or (is_service and was is not none),
      )
      and pieces.all_changes(before.pieces, ((id, _), _, new) => {
        is_machine or (is_service and new is none and before.deleted.has(id))
      })

    tx.guard_rule("only build machines change builds", by_machine)

    tx.guard_rule(
      "there's a limited number of builds",
      builds.size() <= max_builds,
      message: "There are too many builds. Delete some old ones.",
    )

    build_exists =
      pieces.all_changes(before.pieces, ((id, _), _, new) => { new is none or builds.has(id) })

    none_left = builds.all_changes(before.builds, (id, _, new) => {
      new is not none or pieces.count_under(id) == 0 or deleted.has(id)
    })

    all_swept = deleted.all_changes(before.deleted, (id, _, new) => {
      new is not none or pieces.count_under(id) == 0
    })

    kept_owned = tx.keeps_rule(
      "every piece belongs to a build, or is due to be removed",
      build_exists and none_left and all_swept,
    )
    proved require kept_owned

    stays_gone = builds.all_changes(
      before.builds,
      (id, _, new) => new is none or not deleted.has(id),
    ) and deleted.all_changes(before.deleted, (id, _, new) => new is none or not builds.has(id))
    tx.guard_rule("only a deleted build's pieces are due to be removed", stays_gone)

    // A published build can only be deleted, and then whole.
    same_build = builds.all_changes(before.builds, (_, was, new) => {
      new is none or was?.published_at is none or new == was
    })

    same_pieces = pieces.all_changes(before.pieces, ((id, _), _, _) => {
      before.builds.get(id)?.published_at is none or not builds.has(id)
    })

    kept_frozen = tx.keeps_rule("a published build never changes", same_build and same_pieces)
    proved require kept_frozen

    removes_few = before.pieces.size() - pieces.size() <= max_pieces_removed
    kept_small = tx.keeps_rule("a change removes only a few pieces", removes_few)
    proved require kept_small

    // Counting the modules takes a scan, so it's left until a piece is the first in its module.
    within_limits = pieces.all_changes(before.pieces, ((id, _), _, new) => {
      stored = new else return true
      is_known = before.pieces.count_by(it => it.module, (id, stored.module)) > 0
      pieces.count_under(id) <= max_pieces and (is_known or after.module_count(id) <= max_modules)
    })

    tx.guard_rule(
      "a build has a limited number of pieces and modules",
      within_limits,
      message: "The build has as many pieces or modules as it may.",
    )

    // Builds from before this rule may have such a pair, whose pieces can still be replaced. It's
    // after the limits, since an upload is told only the first rule that it breaks.
    names_differ = pieces.all_changes(before.pieces, ((id, name), was, new) => {
      was is not none or new is none or not after.has_namesake(id, name)
    })

    tx.guard_rule(
      "no new piece's name differs only in case from another's",
      names_differ,
      message: namesake_message,
    )

    // This is after the limits too.
    same_place = pieces.all_changes(before.pieces, (_, was, new) => {
      (replaced, stored) = (was else return true, new else return true)
      stored.module == replaced.module and stored.target.slot() == replaced.target.slot()
    })

    tx.guard_rule(
      "a piece keeps its module and what it's for",
      same_place,
      message: other_piece_message,
    )

    by_lab_staff =
      devices.all_changes(before.devices, (_, _, _) => tx.role == access.lab_staff_role)
    tx.guard_rule("only lab staff change devices", by_lab_staff)

    tx.guard_rule(
      "the lab has a limited number of devices",
      devices.size() <= max_devices,
      message: "The lab has as many devices as it may.",
    )
  }
}
