// The routes for a build's pieces.
import error
import json { Json }
import server/attachments
import server/http { Request, Response, SignedIn }
import server/rules
import server/verbs { Verbs }
import ./access { BuildMachine }
import ./language
import ./names { Keyword, Label }
import ./piece { Conditions, Dependencies, Kind, NeededHardware, Target }
import ./profile { Dpi, OsVersion }
import ./query
import ./state { database, with_error_code, State, StoredPiece }

const max_piece_bytes = 4 << 30

pub fn add_routes(edit router: http.Router<Text>) {
  router.with(http.Options { max_body: max_piece_bytes, stream_body: true }, group => {
    group.write_stream("PUT /builds/:id/pieces/:name", upload)
  })

  router.read("GET /builds/:id/pieces", list)
  router.write("DELETE /builds/:id/pieces/:name", remove)
  router.stream("GET /builds/:id/pieces/:name", download)
}

pub data PieceView is Json {
  name: Text,
  module: Text,
  processor: Text? = none,
  density: Int? = none,
  language: Text? = none,
  min_os: Int? = none,
  hardware: List<Text>? = none,
  needs: List<Kind>? = none,
  depends_on: List<Text>? = none,
  size: Int,
  sha256: Text,
  url: Text,
}

fn view(build_id: Str, name: Str, stored: StoredPiece) -> PieceView {
  common = PieceView {
    name,
    module: stored.module,
    size: stored.file.blob.size,
    sha256: stored.file.sha256,
    url: "/builds/{build_id}/pieces/{name}",
  }

  match stored.target {
    :main(Conditions { min_os, hardware, needs, depends_on }) => PieceView {
      ..common,
      min_os,
      hardware,
      needs,
      depends_on,
    }
    :processor(processor) => PieceView { ..common, processor }
    :density(density) => PieceView { ..common, density }
    :language(tag) => PieceView { ..common, language: tag }
  }
}

// Shows some of a build's pieces, which it has to have.
pub fn views(state: State, build_id: Str, names: [Text]) -> List<PieceView> {
  claim are_shown(result, state, build_id, names)

  names.map(name => {
    stored = state.pieces.get((build_id, name)) else panic("the piece is from this build")
    view(build_id, name, stored)
  })
}

// There's a view of each of these pieces, in order.
pub spec fn are_shown(shown: [PieceView], state: State, build_id: Str, names: [Text]) -> Bool {
  shown.size == names.size
    and every at, name in names { leads_to(shown[at], state, build_id, name) }
}

// The view has the link, the size and the hash of the file that this build has by this name.
spec fn leads_to(shown: PieceView, state: State, build_id: Str, name: Str) -> Bool {
  state.pieces.row((build_id, name)) is some(stored)
    and shown.name == name
    and shown.url == "/builds/{build_id}/pieces/{name}"
    and shown.size == stored.file.blob.size
    and shown.sha256 == stored.file.sha256
}

data Upload {
  module: Keyword = piece.base_module,
  processor: Keyword?,
  density: Dpi?,
  language: Text?,
  min_os: OsVersion?,
  hardware: NeededHardware = [],
  needs: List<Kind> = [],
  depends_on: List<Keyword> = [],
  sha256: Text?,
}

// An empty value, as from a script's unset variable, mustn't pass for one that was left out.
Upload is http.Query { null_is_none = false }

const upload_names: [Str] = [
  "module", "processor", "density", "language", "min_os", "hardware", "needs", "depends_on",
  "sha256",
]

fn Upload.target(self) -> Target {
  // No condition in the query is dropped, and none is made up.
  claim if succeeds { @says(result) }

  var named = List<Target>()
  if @processor is some(name) { named.push(:processor(name)) }
  if @density is some(dpi) { named.push(:density(dpi)) }
  if @language is some(tag) {
    parsed = error.check_field("language", language.parse(tag), "must be a tag such as en or pt-BR")
    named.push(:language(parsed))
  }

  if named.is_empty() {
    needs = Kind.all.filter(kind => @needs.has(kind))
    depends_on = @dependencies()
    return :main(Conditions { min_os: @min_os else 1, hardware: @hardware, needs, depends_on })
  }

  error.check(named.size == 1, "give only one of processor, density and language")
  has_conditions = @min_os is not none or not @hardware.is_empty() or not @needs.is_empty()
  error.check(not has_conditions, "min_os, hardware and needs belong on the module's main piece")
  error.check(@depends_on.is_empty(), "depends_on belongs on a feature's main piece")
  named[0]
}

fn Upload.dependencies(self) -> Dependencies {
  if @depends_on.is_empty() { return [] }
  error.check(@module != piece.base_module, "depends_on belongs on a feature's main piece")
  are_others = @depends_on.all(name => name != piece.base_module and name != @module)
  error.check(are_others, "depends_on can't name the base, or the feature itself")
  names = Dependencies.of(Set.of(@depends_on).keys().sorted())
  error.check_field("depends_on", names, "must name at most 16 features")
}

spec fn Upload.says(self, target: Target) -> Bool {
  has_no_conditions =
    @min_os is none and @hardware.is_empty() and @needs.is_empty() and @depends_on.is_empty()
  match target {
    :main(asked) => @processor is none
      and @density is none
      and @language is none
      and asked.min_os == (@min_os else 1)
      and asked.hardware == @hardware
      and (every kind: Kind { asked.needs.has(kind) == @needs.has(kind) })
      and every name: Keyword { asked.depends_on.has(name) == @depends_on.has(name) }
    :processor(name) =>
      @processor == name and @density is none and @language is none and has_no_conditions
    :density(dpi) =>
      @density == dpi and @processor is none and @language is none and has_no_conditions
    :language(tag) => @language is some(text)
      and language.parse(text) == tag
      and @processor is none
      and @density is none
      and has_no_conditions
  }
}

fn upload(
  machine: BuildMachine,
  edit out: http.Stream,
  request: Request,
  id: Str,
  name: Str,
  sent: Upload,
) {
  query.refuse_unknown_names(request, upload_names)
  label = error.check_field("name", Label.of(name), "must be 1 to 100 letters, digits or . _ -")
  target = sent.target()
  attachments.receive(
    request,
    rules.caller(machine.caller),
    database.upload_folder(),
    max_piece_bytes,
    edit out,
    database,
    // Each build has a quota of its own.
    (state, _) => {
      state.check_is_draft(id)
      id
    },
    (state, _, file) => {
      check_contents(file, sent.sha256)
      stored = StoredPiece { module: sent.module, target, file }
      is_new = not state.pieces.has((id, label))
      state.put_piece(id, label, stored)
      http.json_of(if is_new { 201 } else { 200 }, view(id, label, stored))
    },
  ) catch e {
    fail with_error_code(e)
  }
}

fn check_contents(file: attachments.File, sha256: Str?) {
  error.check(file.blob.size > 0, "the piece is empty", "empty_piece")
  if sha256 is some(expected) {
    error.check(
      expected.lower_ascii() == file.sha256,
      "the piece has another sha256",
      "wrong_sha256",
    )
  }
}

fn download(_: SignedIn<Text>, edit out: http.Stream, request: Request, id: Str, name: Label) {
  file = database.read(request, state => state.piece(id, name).file)

  // This sends a range only if If-Range names the file. A published build needs that too, since a
  // download may have begun on its draft, before the piece was replaced.
  attachments.send(
    request,
    database.upload_folder(),
    file,
    "application/octet-stream",
    name,
    edit out,
  )
}

data PieceList is Json { pieces: List<PieceView> }

fn list(_: SignedIn<Text>, request: Request, id: Str) -> PieceList {
  query.refuse_unknown_names(request, [])
  database.read(request, state => {
    _ = state.build(id)
    rows = state.pieces.all().under(id).to_list()
    PieceList { pieces: rows.map((((_, name), stored)) => view(id, name, stored)) }
  })
}

fn remove(machine: BuildMachine, request: Request, id: Str, name: Label) -> Response {
  query.refuse_unknown_names(request, [])
  database.write(request, machine.caller, (state, _) => {
    state.check_is_draft(id)
    _ = state.piece(id, name)
    state.pieces.remove((id, name))
    http.empty(204)
  })
}
