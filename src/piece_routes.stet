// The routes for a build's pieces.
import error
import json { Json }
import server/attachments
import server/http { Request, Response, SignedIn }
import server/rules
import server/verbs { Verbs }
import ./access { BuildMachine }
import ./names { Label }
import ./piece_view { PieceView }
import ./query
import ./state { database, with_error_code, StoredPiece }
import ./upload_query { UploadQuery }

const max_piece_bytes = 4 << 30

pub fn add_routes(edit router: http.Router<Text>) {
  router.with(http.Options { max_body: max_piece_bytes, stream_body: true }, group => {
    group.write_stream("PUT /builds/:id/pieces/:name", upload)
  })

  router.read("GET /builds/:id/pieces", list)
  router.write("DELETE /builds/:id/pieces/:name", remove)
  router.stream("GET /builds/:id/pieces/:name", download)
}

fn upload(
  machine: BuildMachine,
  edit out: http.Stream,
  request: Request,
  id: Str,
  name: Str,
  sent: UploadQuery,
) {
  query.refuse_unknown_names(request, query.names_in<UploadQuery>)
  label = names.check_new_name(name)
  target = sent.target()
  attachments.receive(
    request,
    rules.caller(machine.caller),
    database.upload_folder(),
    max_piece_bytes,
    edit out,
    database,
    // Each build has a quota of its own.
    (state, _) => {
      state.check_is_draft(id)
      id
    },
    (state, _, file) => {
      check_contents(file, sent.sha256)
      stored = StoredPiece { module: sent.module, target, file }
      is_new = not state.pieces.has((id, label))
      state.put_piece(id, label, stored)
      http.json_of(if is_new { 201 } else { 200 }, piece_view.view(id, label, stored))
    },
  ) catch e {
    fail with_error_code(e)
  }
}

fn check_contents(file: attachments.File, sha256: Str?) {
  error.check(file.blob.size > 0, "the piece is empty", "empty_piece")
  if sha256 is some(expected) {
    error.check(
      expected.lower_ascii() == file.sha256,
      "the piece has another sha256",
      "wrong_sha256",
    )
  }
}

fn download(_: SignedIn<Text>, edit out: http.Stream, request: Request, id: Str, name: Label) {
  file = database.read(request, state => state.piece(id, name).file)

  // This sends a range only if If-Range names the file. A published build needs that too, since a
  // download may have begun on its draft, before the piece was replaced.
  attachments.send(
    request,
    database.upload_folder(),
    file,
    "application/octet-stream",
    name,
    edit out,
  )
}

data PieceList is Json { pieces: List<PieceView> }

fn list(_: SignedIn<Text>, request: Request, id: Str) -> PieceList {
  query.refuse_unknown_names(request, [])
  database.read(request, state => {
    _ = state.build(id)
    rows = state.pieces.all().under(id).to_list()
    PieceList { pieces: rows.map((((_, name), stored)) => piece_view.view(id, name, stored)) }
  })
}

fn remove(machine: BuildMachine, request: Request, id: Str, name: Label) -> Response {
  query.refuse_unknown_names(request, [])
  database.write(request, machine.caller, (state, _) => {
    state.check_is_draft(id)
    _ = state.piece(id, name)
    state.pieces.remove((id, name))
    http.empty(204)
  })
}
