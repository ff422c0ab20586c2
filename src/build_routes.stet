// The routes for builds.
import error
import json { Json }
import server/http { Request, Response, SignedIn }
import server/jobs
import server/saved_state { Tx }
import server/verbs { Verbs }
import ./access { BuildMachine }
import ./names { Label }
import ./paging { Listing, PageSize }
import ./query
import ./reason { Reason }
import ./refusal
import ./state { database, max_pieces, Build, State }

pub fn add_routes(edit router: http.Router<Text>) {
  router.read("GET /builds", list)
  router.read("GET /builds/:id", show)
  router.write("POST /builds", create)

  // The most pieces with the longest names take about half of this.
  router.with(http.Options { max_body: 1 << 20 }, group => {
    group.write("POST /builds/:id/publish", publish)
  })

  router.write("DELETE /builds/:id", remove)
  router.background(
    () => jobs.when_due(database, state => state.deleted.times(it => it.due), sweep)
  )
}

data BuildView { id: Text, app: Text, version: Text, created_at: Moment, published_at: Moment? }
BuildView is Json { writes_null = true }

fn view(id: Str, build: Build) -> BuildView {
  Build { app, version, created_at, published_at } = build
  BuildView { id, app, version, created_at, published_at }
}

data BuildQuery {
  app: Label?,
  version: Label?,
  from: Text = "",
  limit: PageSize = paging.default_size,
}

// An empty version, as from a script's unset variable, mustn't find every build.
BuildQuery is http.Query { null_is_none = false }

fn BuildQuery.matches(self, build: Build) -> Bool {
  (@app is none or @app == build.app) and (@version is none or @version == build.version)
}

data BuildList { builds: List<BuildView>, next: Text? }
BuildList is Json { writes_null = true }

// The newest is first. A filter can scan, because there are at most `max_builds` rows.
fn list(_: SignedIn<Text>, request: Request, sent: BuildQuery) -> BuildList {
  query.refuse_unknown_names(request, query.names_in<BuildQuery>)
  last = Listing.builds.last_key(sent.from)
  database.read(request, state => {
    page = state.builds.all().before(last).reversed().page("", sent.limit, (id, build) => {
      if sent.matches(build) { some(view(id, build)) } else { none }
    })

    BuildList { builds: page.items, next: Listing.builds.next(page, build => build.id) }
  })
}

fn show(_: SignedIn<Text>, request: Request, id: Str) -> BuildView {
  database.read(request, state => view(id, state.build(id)))
}

data NewBuild is Json { app: Label, version: Label }

fn create(machine: BuildMachine, request: Request, body: http.Later<NewBuild>) -> Response {
  query.refuse_unknown_names(request, [])
  new = body.read()
  database.write(request, machine.caller, (state, tx) => {
    id = tx.new_id()
    build = Build { app: new.app, version: new.version, created_at: tx.now }
    if state.builds.has_conflict(id, build) {
      fail error.conflict("the app already has a build with that version", code: "version_taken")
    }

    state.builds.insert(id, build)
    http.json_of(201, view(id, build))
  })
}

type PieceNames = List<Label>
  where 1 <= Set.of(it).size <= max_pieces, "must name 1 to 5,000 pieces"

data Manifest is Json { pieces: PieceNames }

fn publish(
  machine: BuildMachine,
  request: Request,
  id: Str,
  body: http.Body,
  manifest: http.Later<Manifest>,
) -> Response {
  query.refuse_unknown_names(request, [])
  named = if body.bytes.is_empty() { none } else { some(Set.of<Text>(manifest.read().pieces)) }
  database.write(request, machine.caller, (state, tx) => {
    match freeze(edit state, id, named, tx.now) {
      :published(build) => http.json_of(200, view(id, build))
      :wrong_pieces(wrong) => refusal.wrong_pieces(wrong.missing, wrong.unexpected)
      :incomplete(gaps) => refusal.respond("incomplete", "the build is missing some pieces", gaps)
    }
  })
}

type Outcome = published(Build) | wrong_pieces(Mismatch) | incomplete(List<Reason>)

data Mismatch { missing: List<Text>, unexpected: List<Text> }

// `named` is all the pieces that the build should have, if the machine said. Publishing again
// changes nothing, so a machine can retry.
fn freeze(edit state: State, id: Str, named: Set<Text>?, now: Moment) -> Outcome {
  // A build that's published by naming its pieces has exactly those.
  claim if succeeds and result is :published(build) {
    build.published_at is not none and state.builds.row(id) == build and agrees(state, id, named)
  }

  // Wrong names are refused before anything else is, and right ones never are.
  claim succeeds == ((old state).builds.row(id) is not none)
  claim if succeeds { (result is :wrong_pieces(_)) == not agrees(state, id, named) }
  claim if succeeds and result is :wrong_pieces(wrong) {
    named is some(names) and explains(wrong, state, id, names)
  }

  // Nothing changes unless a draft is published, and its pieces never do.
  claim identical(state.pieces, old state.pieces)
  claim identical(state, old state)
    or (succeeds and result is :published(_) and (old state).builds.row(id)?.published_at is none)

  var build = state.build(id)
  if named is some(names) {
    wrong = compare(state, id, names)
    if not wrong.missing.is_empty() or not wrong.unexpected.is_empty() {
      return :wrong_pieces(wrong)
    }
  }

  if not build.is_published() {
    gaps = state.catalog(id).gaps()
    if not gaps.is_empty() { return :incomplete(gaps) }
    build.published_at = now
    state.builds.put(id, build)
  }

  :published(build)
}

fn compare(state: State, id: Str, named: Set<Text>) -> Mismatch {
  claim explains(result, state, id, named)

  stored = state.pieces_of(id).map(piece => piece.name)
  Mismatch {
    missing: named.keys().filter(name => not state.pieces.has((id, name))).sorted(),
    unexpected: stored.filter(name => not named.has(name)).sorted(),
  }
}

// It lists just the names that aren't stored, and the stored pieces that aren't named.
spec fn explains(wrong: Mismatch, state: State, id: Str, named: Set<Text>) -> Bool {
  every name: Text {
    is_stored = state.pieces.row((id, name)) is not none
    wrong.missing.has(name) == (named.has(name) and not is_stored)
      and wrong.unexpected.has(name) == (is_stored and not named.has(name))
  }
}

// If any pieces are named, they're just the ones that the build has.
spec fn agrees(state: State, id: Str, named: Set<Text>?) -> Bool {
  names = named else return true
  every name: Text {
    names.has(name) == (state.pieces.row((id, name)) is not none)
  }
}

fn remove(machine: BuildMachine, request: Request, id: Str) -> Response {
  query.refuse_unknown_names(request, [])
  database.write(request, machine.caller, (state, tx) => {
    tx.allow_when_full()
    state.remove_build(id, tx.now)
    http.empty(204)
  })
}

fn sweep(edit state: State, edit tx: Tx, id: Str) {
  tx.allow_when_full()
  due = state.deleted.get(id) else panic("a row that's due is there")
  state.sweep(id, due + 1ms)
}
