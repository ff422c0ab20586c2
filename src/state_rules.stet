// The rules that every change to the stored data has to follow. Those with a `proved require` are
// proved of every route and job, as well as checked.
part of state

pub State is saved_state.Stored {
  keeps_files = true

  // A change is told only the first rule that it breaks, so their order decides its error. An
  // upload hears of its build's quota and limits before either rule about its name.
  fn rules(before: State, after: State, edit tx: Tx) {
    // A new table won't compile until it's listed here.
    State { builds, pieces, devices, deleted: _ } = after

    tx.guard_rule("only build machines change builds", may_change_builds(before, after, tx))
    tx.guard_rule(
      "there's a limited number of builds",
      builds.size() <= max_builds,
      message: "There are too many builds. Delete some old ones.",
    )

    kept_owned = tx.keeps_rule(
      "every piece belongs to a build, or is due to be removed",
      leaves_no_stray_piece(before, after),
    )
    proved require kept_owned

    tx.guard_rule(
      "only a deleted build's pieces are due to be removed",
      sweeps_only_deleted_builds(before, after),
    )

    kept_frozen = tx.keeps_rule("a published build never changes", keeps_published(before, after))
    proved require kept_frozen

    kept_small = tx.keeps_rule(
      "a change removes only a few pieces",
      before.pieces.size() - pieces.size() <= max_pieces_removed,
    )
    proved require kept_small

    tx.guard_rule(
      "a build has a limited number of pieces and modules",
      keeps_builds_within_limits(before, after),
      message: "The build has as many pieces or modules as it may.",
    )
    tx.guard_rule(
      "no new piece's name differs only in case from another's",
      adds_no_namesake(before, after),
      message: NameTaken.namesake.message,
    )
    tx.guard_rule(
      "a piece keeps its module and what it's for",
      keeps_pieces_in_place(before, after),
      message: NameTaken.other_piece.message,
    )

    tx.guard_rule("only lab staff change devices", may_change_devices(before, after, tx))
    tx.guard_rule(
      "the lab has a limited number of devices",
      devices.size() <= max_devices,
      message: "The lab has as many devices as it may.",
    )
  }
}

// What an upload is told if it breaks a rule about its name. Its route could test those first, but
// then they'd come before the quota and the limits.
table NameTaken | message: Literal {
  namesake      | "another piece's name differs from that one only in case"
  other_piece   | "the piece by that name is in another module, or is for something else"
}

// A rule can give a message but no code, so this adds the code to a change's failure.
pub fn with_error_code(take failure: error.Error) -> error.Error {
  taken =
    NameTaken.all.first_where(each => each.message == failure.public_message()) else return failure
  error.conflict("{taken.message}", code: "name_taken")
}

fn may_change_builds(before: State, after: State, tx: Tx) -> Bool {
  // The service removes a deleted build's pieces in a job, which has no caller. A role can't show
  // that, since a job has the same one as a tester.
  (is_machine, is_service) = (tx.role == access.build_machine_role, tx.caller_id.is_empty())
  after.builds.all_changes(before.builds, (_, _, _) => is_machine)
    and after.deleted.all_changes(before.deleted, (_, was, _) => {
      is_machine or (is_service and was is not none)
    })
    and after.pieces.all_changes(before.pieces, ((id, _), _, new) => {
      is_machine or (is_service and new is none and before.deleted.has(id))
    })
}

fn leaves_no_stray_piece(before: State, after: State) -> Bool {
  State { builds, pieces, deleted, .. } = after
  build_exists =
    pieces.all_changes(before.pieces, ((id, _), _, new) => { new is none or builds.has(id) })

  none_left = builds.all_changes(before.builds, (id, _, new) => {
    new is not none or pieces.count_under(id) == 0 or deleted.has(id)
  })

  all_swept = deleted.all_changes(before.deleted, (id, _, new) => {
    new is not none or pieces.count_under(id) == 0
  })

  build_exists and none_left and all_swept
}

fn sweeps_only_deleted_builds(before: State, after: State) -> Bool {
  State { builds, deleted, .. } = after
  builds.all_changes(before.builds, (id, _, new) => new is none or not deleted.has(id))
    and deleted.all_changes(before.deleted, (id, _, new) => new is none or not builds.has(id))
}

// A published build can only be deleted, and then whole.
fn keeps_published(before: State, after: State) -> Bool {
  same_build = after.builds.all_changes(before.builds, (_, was, new) => {
    new is none or was?.published_at is none or new == was
  })

  same_pieces = after.pieces.all_changes(before.pieces, ((id, _), _, _) => {
    before.builds.get(id)?.published_at is none or not after.builds.has(id)
  })

  same_build and same_pieces
}

// Counting the modules takes a scan, so it's left until a piece is the first in its module.
fn keeps_builds_within_limits(before: State, after: State) -> Bool {
  after.pieces.all_changes(before.pieces, ((id, _), _, new) => {
    stored = new else return true
    is_known = before.pieces.count_by(it => it.module, (id, stored.module)) > 0
    after.pieces.count_under(id) <= max_pieces
      and (is_known or after.module_count(id) <= max_modules)
  })
}

fn State.module_count(self, build_id: Str) -> Size {
  var modules = Set<Text>()
  for row in @pieces.all().under(build_id) { modules.add(row.value().module) }
  modules.size
}

// Builds from before this rule may have such a pair, whose pieces can still be replaced.
fn adds_no_namesake(before: State, after: State) -> Bool {
  after.pieces.all_changes(before.pieces, ((id, name), was, new) => {
    was is not none or new is none or not after.has_namesake(id, name)
  })
}

// Whether the build has another piece that would be the same file on macOS or Windows. This scans,
// since an index would take more memory than a server that's already full has to spare.
fn State.has_namesake(self, build_id: Str, name: Str) -> Bool {
  claim result == any other: Text {
    other != name
      and other.equals_no_case_ascii(name)
      and @pieces.row((build_id, other)) is not none
  }

  for row in @pieces.all().under(build_id) {
    other = row.key().1
    if other != name and other.equals_no_case_ascii(name) { return true }
  }

  false
}

fn keeps_pieces_in_place(before: State, after: State) -> Bool {
  after.pieces.all_changes(before.pieces, (_, was, new) => {
    (replaced, stored) = (was else return true, new else return true)
    stored.module == replaced.module and stored.target.slot() == replaced.target.slot()
  })
}

fn may_change_devices(before: State, after: State, tx: Tx) -> Bool {
  after.devices.all_changes(before.devices, (_, _, _) => tx.role == access.lab_staff_role)
}
