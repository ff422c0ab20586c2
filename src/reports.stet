// The route that reports on a build.
import json { Json }
import server/http { Request, SignedIn }
import server/verbs { Verbs }
import ./pieces { PieceView }
import ./reason { ReasonView }
import ./report
import ./state { database }

pub fn add_routes(edit router: http.Router<Text>) {
  // The largest build and lab take a few seconds, which is past a request's usual share of the CPU.
  router.with(http.Options { slow: :finish }, group => group.read("GET /builds/:id/report", show))
}

data UnableView { device: Text, reasons: List<ReasonView>, reason_count: Int }

data ReportView is Json {
  build: Text,
  is_published: Bool,
  device_count: Int,
  cannot_run: List<UnableView>,
  unused_pieces: List<PieceView>,
  identical_installs: List<List<Text>>,
}

// A draft has a report too, which shows what would happen if it were published as it is.
fn show(_: SignedIn<Text>, request: Request, id: Str) -> ReportView {
  database.read(request, state => {
    build = state.build(id)
    found = report.survey(state.catalog(id), state.devices)
    ReportView {
      build: id,
      is_published: build.is_published(),
      device_count: state.devices.size(),
      cannot_run: found.cannot_run.map(unable => UnableView {
        device: unable.device,
        reasons: unable.reasons.map(reason => reason.view()),
        reason_count: unable.reason_count,
      }),
      unused_pieces: found.unused_pieces.map(name => pieces.view(id, name, state.piece(id, name))),
      identical_installs: found.identical_installs,
    }
  })
}
