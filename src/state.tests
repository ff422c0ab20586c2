// These tests break each rule in `State.rules` on purpose. The routes never do, so nothing else
// would notice if a rule were weakened or removed.
import ./access { build_machine_role, lab_staff_role, tester_role }
import ./install
import ./samples { names_of, phone }

fn draft(version: Label) -> Build { Build { app: "maps", version, created_at: Moment.epoch() } }

fn stored(module: Keyword, target: Target) -> StoredPiece {
  StoredPiece { module, target, file: attachments.fake_file() }
}

fn x86() -> StoredPiece { stored("base", :processor("x86")) }

fn with_new_bytes(piece: StoredPiece) -> StoredPiece {
  StoredPiece { ..piece, file: attachments.fake_file("new bytes") }
}

fn sample() -> State {
  var state = State {}
  state.devices.put("phone", phone())
  state.builds.put("draft", draft("1"))
  state.pieces.put(("draft", "x86"), x86())
  state.builds.put("done", Build { ..draft("2"), published_at: Moment.epoch() })
  state.pieces.put(("done", "x86"), x86())
  state.deleted.put("gone", Moment.epoch())
  state.pieces.put(("gone", "x86"), x86())
  state
}

// Returns whether the rules let this caller make this edit to `before`.
fn is_allowed_on(before: State, caller: Str, role: Int, make_edit: fn(edit State)) -> Bool {
  var after = copy before, tx = saved_state.fake_tx(caller, Moment.epoch(), role)
  make_edit(edit after)
  saved_state.run_rules(before, after, edit tx)
  tx.broken_rule is none
}

fn is_allowed(role: Int, make_edit: fn(edit State)) -> Bool {
  is_allowed_on(sample(), "someone", role, make_edit)
}

// The service's own jobs have no caller, and the store gives them this role.
const service_role = 0

fn is_allowed_for_service(make_edit: fn(edit State)) -> Bool {
  is_allowed_on(sample(), "", service_role, make_edit)
}

test "only lab staff change devices" {
  role = each(tester_role, build_machine_role, lab_staff_role)
  expect is_allowed(role, state => state.devices.remove("phone")) == (role == lab_staff_role)
  expect is_allowed(role, state => state.devices.put("new", phone())) == (role == lab_staff_role)
}

test "the lab has at most 2,000 devices" {
  total = each(2_000, 2_001)
  is_kept = is_allowed(lab_staff_role, state => {
    for i in 1..total { state.devices.put("{i}", phone()) }
  })

  expect is_kept == (total == 2_000)
}

test "only build machines change builds" {
  role = each(tester_role, build_machine_role, lab_staff_role)
  is_machine = role == build_machine_role
  expect is_allowed(role, state => state.builds.put("draft", draft("renamed"))) == is_machine
  expect is_allowed(role, state => state.pieces.remove(("draft", "x86"))) == is_machine
  expect is_allowed(role, state => state.builds.put("new", draft("new"))) == is_machine
}

// Each way to change the builds' tables, and whether it's part of removing a deleted build's
// pieces.
table Edit        | is_cleanup: Bool {
  start_build     | false
  publish         | false
  delete_build    | false
  add_piece       | false
  replace_piece   | false
  remove_piece    | false
  start_removal   | false
  remove_leftover | true
  put_off_removal | true
  finish_removal  | true
}

fn Edit.make(self, edit state: State) {
  now = Moment.epoch()
  match self {
    :start_build => state.builds.put("new", draft("new"))
    :publish => state.builds.put("draft", Build { ..draft("1"), published_at: now })
    :delete_build => state.remove_build("done", now) catch _ { panic("the sample has it") }
    :add_piece => state.pieces.put(("draft", "a"), stored("ar", :density(1)))
    :replace_piece => state.pieces.put(("draft", "x86"), with_new_bytes(x86()))
    :remove_piece => state.pieces.remove(("draft", "x86"))
    :start_removal => state.deleted.put("other", now)
    :remove_leftover => state.pieces.remove(("gone", "x86"))
    :put_off_removal => state.deleted.put("gone", now + 24h)
    :finish_removal => state.sweep("gone", now)
  }
}

test "a build machine may make any edit to builds, the service only cleans up, and others make none" {
  change = each(Edit.all)
  expect is_allowed(build_machine_role, state => change.make(edit state))
  expect is_allowed_for_service(state => change.make(edit state)) == change.is_cleanup
  expect not is_allowed(each(tester_role, lab_staff_role), state => change.make(edit state))
}

test "there are at most 100,000 builds" {
  set_time_limit(120s)
  total = each(100_000, 100_001)
  is_kept = is_allowed(build_machine_role, state => {
    for i in state.builds.size()..total { state.builds.put("{i}", draft("v{i}")) }
  })

  expect is_kept == (total == 100_000)
}

test "every piece belongs to a build" {
  expect not is_allowed(build_machine_role, state => state.pieces.put(("none", "x86"), x86()))
  expect not is_allowed(build_machine_role, state => state.builds.remove("draft"))
  expect is_allowed(
    build_machine_role,
    state => state.remove_build("draft", Moment.epoch()) catch _ {},
  )
}

test "a deleted build's pieces can only be removed, which needs no caller" {
  (role, now) = (build_machine_role, Moment.epoch())
  expect is_allowed_for_service(state => state.sweep("gone", now))
  expect not is_allowed(tester_role, state => state.deleted.put("other", now))
  expect not is_allowed(role, state => state.deleted.remove("gone"))
  expect not is_allowed(role, state => state.deleted.put("draft", now))
  expect not is_allowed(role, state => state.builds.put("gone", draft("3")))
  expect not is_allowed(role, state => state.pieces.put(("gone", "a"), stored("ar", :density(1))))
}

test "a tester or lab staff can't remove a deleted build's pieces, or put that off" {
  role = each(tester_role, lab_staff_role)
  expect not is_allowed(role, state => state.pieces.remove(("gone", "x86")))
  expect not is_allowed(role, state => state.deleted.put("gone", Moment.epoch() + 24h))
}

test "a build has at most 5,000 pieces and 200 modules" {
  set_time_limit(120s)
  excess = each(0, 1)
  pieces_kept = is_allowed(build_machine_role, state => {
    for dpi in 1..5_000 + excess {
      state.pieces.put(("draft", "{dpi}"), stored("base", :density(dpi)))
    }
  })

  modules_kept = is_allowed(build_machine_role, state => {
    // The sample has a base. A module counts even if it has no main piece.
    for i in 1..200 + excess {
      state.pieces.put(("draft", "{i}"), stored("m{i}", :density(320)))
    }
  })

  expect pieces_kept == (excess == 0) and modules_kept == (excess == 0)
}

test "no change makes a new pair of names that differ only in case" {
  (role, first, second) = (build_machine_role, stored("ar", :density(1)), stored("ar", :density(2)))
  spellings: List<Text> = ["a-z.9", "A-z.9", "a-Z.9", "A-Z.9", "a_z.9", "a-z.99"]
  (a, b) = (each(0..6), each(0..6))
  is_kept = is_allowed(role, state => {
    state.pieces.put(("draft", spellings[a]), first)
    state.pieces.put(("draft", spellings[b]), second)
  })

  expect is_kept == (a == b or a >= 4 or b >= 4)
  expect not is_allowed(role, state => state.pieces.put(("draft", "X86"), first))
}

test "a stored pair of such names can be replaced, published and installed, or removed" {
  var before = sample()
  before.pieces.put(("draft", "base.apk"), stored("base", :main(piece.Conditions {})))
  before.pieces.put(("draft", "Base.apk"), stored("base", :density(320)))

  choice = each(0..3)
  expect is_allowed_on(before, "ci", build_machine_role, state => match choice {
    0 => state.put_piece("draft", "Base.apk", with_new_bytes(stored("base", :density(320))))
    1 => state.pieces.remove(("draft", "Base.apk"))
    else => state.builds.put("draft", Build { ..draft("1"), published_at: Moment.epoch() })
  })

  device = Profile { ..phone(), processors: ["x86"] }
  expect install.plan(before.catalog("draft"), device) is :ready(ready)
    and names_of(ready.pieces) == ["base.apk", "x86", "Base.apk"]
}

test "a piece can be replaced just by one of its module that's for the same thing" {
  // The first two are main pieces. Some of the others differ only in their kind.
  targets: List<Target> = [
    :main(piece.Conditions {}),
    :main(piece.Conditions { min_os: 30, hardware: ["nfc"], needs: [:density] }),
    :processor("main"),
    :processor("320"),
    :processor("pt"),
    :density(320),
    :density(480),
    :language("pt"),
    :language("pt-br"),
    :language("he"),
    :language("iw"),
  ]

  (a, b, module) = (each(0..targets.size), each(0..targets.size), each<Keyword>("pay", "base"))
  var before = sample()
  before.pieces.put(("draft", "a.apk"), stored("pay", targets[a]))

  is_kept = is_allowed_on(before, "ci", build_machine_role, state => {
    state.pieces.put(("draft", "a.apk"), with_new_bytes(stored(module, targets[b])))
  })

  expect is_kept == (module == "pay" and (a == b or max(a, b) < 2))
}

test "a published build never changes" {
  (role, arm) = (build_machine_role, stored("base", :processor("arm64")))
  expect not is_allowed(role, state => state.pieces.put(("done", "arm"), arm))
  expect not is_allowed(role, state => state.pieces.put(("done", "x86"), arm))
  expect not is_allowed(role, state => state.pieces.put(("done", "x86"), with_new_bytes(x86())))
  expect not is_allowed(role, state => state.pieces.remove(("done", "x86")))
  expect not is_allowed(role, state => state.builds.put("done", draft("2")))
  expect is_allowed(role, state => state.remove_build("done", Moment.epoch()) catch _ {})
}

test "a change removes at most 50 pieces" {
  total = each(50, 51)
  var before = sample()
  for dpi in 1..=total {
    before.pieces.put(("draft", "{dpi}"), stored("base", :density(dpi)))
  }

  is_kept = is_allowed_on(before, "ci", build_machine_role, state => {
    for dpi in 1..=total { state.pieces.remove(("draft", "{dpi}")) }
  })

  expect is_kept == (total == 50)
}
