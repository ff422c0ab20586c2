// How a stored piece is shown, wherever a reply has one.
import json { Json }
import ./piece { Conditions, Kind }
import ./state { State, StoredPiece }

pub data PieceView is Json {
  name: Text,
  module: Text,
  processor: Text? = none,
  density: Int? = none,
  language: Text? = none,
  min_os: Int? = none,
  hardware: List<Text>? = none,
  needs: List<Kind>? = none,
  depends_on: List<Text>? = none,
  size: Int,
  sha256: Text,
  url: Text,
}

pub fn view(build_id: Str, name: Str, stored: StoredPiece) -> PieceView {
  common = PieceView {
    name,
    module: stored.module,
    size: stored.file.blob.size,
    sha256: stored.file.sha256,
    url: "/builds/{build_id}/pieces/{name}",
  }

  match stored.target {
    :main(Conditions { min_os, hardware, needs, depends_on }) => PieceView {
      ..common,
      min_os,
      hardware,
      needs,
      depends_on,
    }
    :processor(processor) => PieceView { ..common, processor }
    :density(density) => PieceView { ..common, density }
    :language(tag) => PieceView { ..common, language: tag }
  }
}

// Shows some of a build's pieces, which it has to have.
pub fn views(state: State, build_id: Str, names: [Text]) -> List<PieceView> {
  claim are_shown(result, state, build_id, names)

  names.map(name => {
    stored = state.pieces.get((build_id, name)) else panic("the piece is from this build")
    view(build_id, name, stored)
  })
}

// There's a view of each of these pieces, in order.
pub spec fn are_shown(shown: [PieceView], state: State, build_id: Str, names: [Text]) -> Bool {
  shown.size == names.size
    and every at, name in names { leads_to(shown[at], state, build_id, name) }
}

// The view has the link, the size and the hash of the file that this build has by this name.
spec fn leads_to(shown: PieceView, state: State, build_id: Str, name: Str) -> Bool {
  state.pieces.row((build_id, name)) is some(stored)
    and shown.name == name
    and shown.url == "/builds/{build_id}/pieces/{name}"
    and shown.size == stored.file.blob.size
    and shown.sha256 == stored.file.sha256
}
