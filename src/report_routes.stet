// The route that reports on a build.
import json { Json }
import server/http { Request, SignedIn }
import server/verbs { Verbs }
import ./choices { ChoiceQuery }
import ./piece_view { PieceView }
import ./query
import ./reason { ReasonView }
import ./report { Report }
import ./state { database, State }

pub fn add_routes(edit router: http.Router<Text>) {
  // The largest build and lab take a few seconds, which is past a request's usual share of the CPU.
  router.with(http.Options { slow: :finish }, group => group.read("GET /builds/:id/report", show))
}

data UnableView { device: Text, reasons: List<ReasonView>, reason_count: Int }

data ReportView is Json {
  build: Text,
  is_published: Bool,
  device_count: Int,
  cannot_run: List<UnableView>,
  unused_pieces: List<PieceView>,
  identical_installs: List<List<Text>>,
}

fn show(_: SignedIn<Text>, request: Request, id: Str, sent: ChoiceQuery) -> ReportView {
  query.refuse_unknown_names(request, query.names_in<ChoiceQuery>)
  database.read(request, state => view(state, id, sent))
}

// A draft has a report too, which shows what would happen if it were published as it is.
fn view(state: State, id: Str, sent: ChoiceQuery) -> ReportView {
  // The reply is all of the survey of that build and the whole lab, for the whole query.
  claim if succeeds {
    choices = sent.choices(state.catalog(id))
    shows(result, report.survey(state.catalog(id), state.devices, choices), state, id)
  }

  // Every build has a report for any valid query, which says what it's about.
  claim succeeds == (state.builds.row(id) is not none and sent.is_valid_for(state.catalog(id)))
  claim if succeeds {
    result.build == id
      and result.is_published == (state.builds.row(id)?.published_at is not none)
      and result.device_count == state.devices.size()
  }

  build = state.build(id)
  catalog = state.catalog(id)
  sent.check(catalog)
  found = report.survey(catalog, state.devices, sent.choices(catalog))
  ReportView {
    build: id,
    is_published: build.is_published(),
    device_count: state.devices.size(),
    cannot_run: found.cannot_run.map(unable => UnableView {
      device: unable.device,
      reasons: reason.views(unable.reasons),
      reason_count: unable.reason_count,
    }),
    unused_pieces: piece_view.views(state, id, found.unused_pieces),
    identical_installs: found.identical_installs,
  }
}

spec fn shows(shown: ReportView, found: Report, state: State, id: Str) -> Bool {
  shown.identical_installs == found.identical_installs
    and piece_view.are_shown(shown.unused_pieces, state, id, found.unused_pieces)
    and shown.cannot_run.size == found.cannot_run.size
    and every at, unable in found.cannot_run {
      shown.cannot_run[at].device == unable.device
        and shown.cannot_run[at].reason_count == unable.reason_count
        and reason.are_shown(shown.cannot_run[at].reasons, unable.reasons)
    }
}
