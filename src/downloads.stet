// The route that gives a tester a download list.
import error
import json { Json }
import server/http { Request, Response, SignedIn }
import server/verbs { Verbs }
import ./install { Install }
import ./names { Keyword, Label }
import ./pieces { PieceView }
import ./query
import ./reason { ReasonView }
import ./refusal
import ./state { database, State }

pub fn add_routes(edit router: http.Router<Text>) {
  router.read("GET /builds/:id/installs/:device", show)
}

data DownloadList {
  build: Text,
  device: Text,
  processor: Text?,
  total_size: Int,
  pieces: List<PieceView>,
  left_out: List<ReasonView>,
}

DownloadList is Json { writes_null = true }

data Choices is http.Query { without: List<Keyword> = [] }

fn show(_: SignedIn<Text>, request: Request, id: Str, device: Label, choices: Choices) -> Response {
  query.refuse_unknown_names(request, ["without"])
  database.read(request, state => {
    (build, profile) = (state.build(id), state.device(device))
    if not build.is_published() {
      fail error.conflict("the build's pieces may still be arriving", code: "not_published")
    }

    catalog = state.catalog(id)
    are_features =
      choices.without.all(name => catalog.features.any(feature => feature.name == name))
    error.check(are_features, "without has to name one of the build's features", "no_such_feature")
    match install.plan(catalog, profile, choices.without) {
      :ready(ready) => http.json_of(200, download_list(state, id, device, ready))
      :refused(reasons) =>
        refusal.respond("cannot_install", "the device can't run this build", reasons)
    }
  })
}

fn download_list(state: State, build_id: Str, device: Str, ready: Install) -> DownloadList {
  views = ready.pieces.map(piece => {
    stored = state.pieces.get((build_id, piece.name)) else panic("the piece is from this build")
    pieces.view(build_id, piece.name, stored)
  })

  DownloadList {
    build: build_id,
    device,
    processor: ready.processor,
    total_size: views.sum(view => view.size),
    pieces: views,
    left_out: ready.left_out.map(reason => reason.view()),
  }
}
