// Stores app builds as separate pieces, and gives each lab device the ones that fit it. NOTES.md
// lists the rules that must always hold, and README.md says what checks each.

import cores
import settings
import system
import server/attachments
import server/config
import server/http
import server/saved_state
import ./access
import ./build_routes
import ./device_routes
import ./install_routes
import ./piece_routes
import ./query
import ./report_routes
import ./state { database }

const max_build_bytes = 32 << 30

// No route saves anything until it has refused the names in its query that it doesn't know.
claim before saved_state.Database.write(_, request, _, _) {
  query.refuse_unknown_names(request, _) returned _
}

claim before attachments.receive(request, _, _, _, _, _, _, _) {
  query.refuse_unknown_names(request, _) returned _
}

fn add_routes(edit router: http.Router<Text>) {
  build_routes.add_routes(edit router)
  device_routes.add_routes(edit router)
  install_routes.add_routes(edit router)
  piece_routes.add_routes(edit router)
  report_routes.add_routes(edit router)
  router.health("/healthz", () => true)
}

fn main() {
  system.private_file_modes()  // so that this machine's other users can't read what it saves
  host = settings.host("HOST") else "127.0.0.1"
  port = settings.port("PORT") else 8080
  tokens = access.tokens_from_env()
  http_config = http.Config { max_body: 65_536 }
  files = attachments.Options { max_bytes_per_owner: max_build_bytes }

  // Check the settings first, since opening the data may upgrade it, and that can't be undone.
  http_config.validate(host)
  with saved_state.Store = database.open(saved_state.Options { files }) {
    cores.each(config.core_count(port), _ => {
      http.serve(
        host,
        port,
        http_config,
        request => access.sign_in(tokens, request),
        http.coded_errors,
        add_routes,
        store: database.upkeep(),
      )
    })
  }
}
