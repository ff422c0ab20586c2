// The route that gives a tester a download list.
import error
import json { Json }
import server/http { Request, Response, SignedIn }
import server/verbs { Verbs }
import ./choices { ChoiceQuery }
import ./install { Install, Shortfall }
import ./names { Label }
import ./piece_view { PieceView }
import ./query
import ./reason { Reason, ReasonView }
import ./refusal
import ./state { database, State }

pub fn add_routes(edit router: http.Router<Text>) {
  router.read("GET /builds/:id/installs/:device", show)
}

data DownloadList {
  build: Text,
  device: Text,
  processor: Text?,
  total_size: Int,
  pieces: List<PieceView>,
  left_out: List<ReasonView>,
}

DownloadList is Json { writes_null = true }

type Answer = list(DownloadList) | explanation(Shortfall, List<Reason>)

table message_for(shortfall: Shortfall) -> Str {
  :base    => "the device can't run this build"
  :feature => "the device can't get every feature that was asked for"
}

fn show(
  _: SignedIn<Text>,
  request: Request,
  id: Str,
  device: Label,
  sent: ChoiceQuery,
) -> Response {
  query.refuse_unknown_names(request, query.names_in<ChoiceQuery>)
  database.read(request, state => match answer(state, id, device, sent) {
    :list(list) => http.json_of(200, list)
    :explanation(shortfall, reasons) =>
      refusal.respond("cannot_install", message_for(shortfall), reasons)
  })
}

fn answer(state: State, id: Str, device: Label, sent: ChoiceQuery) -> Answer {
  // A draft never gives a list.
  claim if succeeds {
    state.builds.row(id) is some(build) and build.published_at is not none
  }

  // A published build always has an answer for a registered device.
  claim if state.builds.row(id)?.published_at is not none
      and state.devices.row(device) is not none
      and sent.is_valid_for(state.catalog(id)) {
    succeeds
  }

  claim if succeeds { sent.is_valid_for(state.catalog(id)) }

  // The answer is all of the plan for that build, that device, and the whole query.
  claim if succeeds {
    state.devices.row(device) is some(profile)
      and match install.plan(state.catalog(id), profile, sent.choices(state.catalog(id))) {
        :ready(ready) => result is :list(list) and shows(list, ready, state, id)
        :refused(shortfall, reasons) =>
          result is :explanation(blamed, given) and blamed == shortfall and given == reasons
      }
  }

  (build, profile) = (state.build(id), state.device(device))
  if not build.is_published() {
    fail error.conflict("the build's pieces may still be arriving", code: "not_published")
  }

  catalog = state.catalog(id)
  sent.check(catalog)
  match install.plan(catalog, profile, sent.choices(catalog)) {
    :ready(ready) => :list(download_list(state, id, device, ready))
    :refused(shortfall, reasons) => :explanation(shortfall, reasons)
  }
}

// The list has each of the install's pieces, as this build stores it, and each of its reasons.
spec fn shows(list: DownloadList, ready: Install, state: State, build_id: Str) -> Bool {
  list.build == build_id
    and list.processor == ready.processor
    and list.total_size == list.pieces.sum(view => view.size)
    and piece_view.are_shown(list.pieces, state, build_id, ready.pieces.map(piece => piece.name))
    and reason.are_shown(list.left_out, ready.left_out)
}

fn download_list(state: State, build_id: Str, device: Str, ready: Install) -> DownloadList {
  claim shows(result, ready, state, build_id)

  views = piece_view.views(state, build_id, ready.pieces.map(piece => piece.name))
  DownloadList {
    build: build_id,
    device,
    processor: ready.processor,
    total_size: views.sum(view => view.size),
    pieces: views,
    left_out: reason.views(ready.left_out),
  }
}
