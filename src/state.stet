// The stored data. state_rules.stet has the rules that every change to it has to follow.
part state_rules

import error
import server/attachments
import server/saved_state { Tx }
import server/store
import ./access
import ./catalog { Catalog }
import ./names { Keyword, Label }
import ./piece { Piece, Target }
import ./profile { Profile }
import ./terms

pub const max_builds = 100_000
pub const max_devices = 2_000
pub const max_pieces = 5_000  // in one build
pub const max_modules = 200   // in one build

// Removing a piece takes memory until the change is saved, and a full server has little to spare.
const max_pieces_removed = 50  // in one change

pub data Build { app: Label, version: Label, created_at: Moment, published_at: Moment? = none }

// Until then it's a draft, whose pieces may still be arriving.
pub fn Build.is_published(self) -> Bool { @published_at is not none }

pub data BuildIndexes { version: store.Index<(Text, Text)> }

BuildIndexes is store.Indexes<Text, Build> {
  fn add_keys(edit self, _id: Text, build: Build) {
    @version.add_unique((build.app, build.version))
  }
}

pub data StoredPiece { module: Keyword, target: Target, file: attachments.File }

pub data PieceIndexes {
  slot: store.Index<(Text, Text, Text)>,  // by build, module and slot
  module: store.Index<(Text, Text)>,      // by build and module
}

PieceIndexes is store.Indexes<(Text, Text), StoredPiece> {
  fn add_keys(edit self, key: (Text, Text), stored: StoredPiece) {
    @slot.add_unique((key.0, stored.module, stored.target.slot()))
    @module.add((key.0, stored.module))
  }
}

pub data DeletedIndexes { due: store.Due }

DeletedIndexes is store.Indexes<Text, Moment> {
  fn add_keys(edit self, _id: Text, due: Moment) { @due.add(due) }
}

pub type State {
  pub builds: store.Table<Text, Build, store.InMemory, BuildIndexes> = store.Table(),  // by id
  // by the build's id and the piece's name
  pub pieces: store.Table<(Text, Text), StoredPiece, store.InMemory, PieceIndexes> = store.Table(),
  pub devices: store.Table<Text, Profile> = store.Table(),  // by name
  // The ids of deleted builds that still have pieces, and when to remove some more.
  pub deleted: store.Table<Text, Moment, store.InMemory, DeletedIndexes> = store.Table(),
}

pub State is store.Tables

pub const database = saved_state.Database<State>.new()

pub fn State.build(self, id: Str) -> Build {
  @builds.get(id) else fail error.not_found("there's no such build")
}

// Fails unless the build's pieces may still change.
pub fn State.check_is_draft(self, id: Str) {
  if @build(id).is_published() {
    fail error.conflict("a published build can't be changed", code: "published")
  }
}

pub fn State.device(self, name: Str) -> Profile {
  @devices.get(name) else fail error.not_found("there's no such device")
}

pub fn State.piece(self, build_id: Str, name: Str) -> StoredPiece {
  _ = @build(build_id)
  @pieces.get((build_id, name)) else fail error.not_found("the build has no such piece")
}

pub fn State.catalog(self, build_id: Str) -> Catalog {
  // It has each piece that's stored for this build, with its conditions, and no others.
  claim every name: Text {
    terms.has_piece(result, name) == (@pieces.row((build_id, name)) is not none)
  }

  claim every piece in result.base.pieces { @stores(build_id, piece) }
  claim every feature in result.features {
    every piece in feature.pieces { @stores(build_id, piece) }
  }

  Catalog(@pieces_of(build_id))
}

pub spec fn State.stores(self, build_id: Str, piece: Piece) -> Bool {
  @pieces.row((build_id, piece.name)) is some(row)
    and row.module == piece.module
    and row.target == piece.target
}

pub fn State.pieces_of(self, build_id: Str) -> List<Piece> {
  // These are the build's own pieces, and all of them.
  claim every piece in result { @stores(build_id, piece) }
  claim every name: Text {
    if @pieces.row((build_id, name)) is not none {
      any piece in result { piece.name == name }
    }
  }

  claim terms.has_no_repeats(result)

  rows = @pieces.all().under(build_id).to_list()
  rows.map((((_, name), row)) => Piece { name, module: row.module, target: row.target })
}

// Adds a piece, or replaces the one that has its name. `rules` says when it may.
pub fn State.put_piece(edit self, build_id: Str, name: Label, take stored: StoredPiece) {
  @check_is_draft(build_id)
  if @pieces.has_conflict((build_id, name), stored) {
    fail error.conflict(
      "the module already has a piece for that, by another name",
      code: "slot_taken",
    )
  }

  @pieces.put((build_id, name), stored)
}

// The build goes at once, so nobody sees part of it, though its pieces may take more changes.
pub fn State.remove_build(edit self, id: Str, now: Moment) {
  _ = @build(id)
  @builds.remove(id)
  @sweep(id, now)
}

// Removes some of a deleted build's pieces, and keeps it in `deleted` if any are left.
pub fn State.sweep(edit self, id: Str, next_time: Moment) {
  require not @builds.has(id)

  keys = @pieces.all().under(id).limit(max_pieces_removed).keys()
  prove keys.size <= max_pieces_removed
  for done, key in keys {
    invariant (old @pieces).size() - @pieces.size() <= done

    @pieces.remove(key)
  }

  if @pieces.count_under(id) == 0 { @deleted.remove(id) } else { @deleted.put(id, next_time) }
}
