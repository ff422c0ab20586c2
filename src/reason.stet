// Why a module can't be installed.
import json { Json }
import ./names { Keyword }
import ./piece { Kind }

pub data Reason { module: Keyword, cause: Cause }

pub type Cause = no_main_piece | no_needed_piece(Kind)

pub data ReasonView is Json { module: Text, code: Text, message: Text }

pub fn Reason.view(self) -> ReasonView {
  (code, message) = match @cause {
    :no_main_piece => ("no_main_piece", "has no main piece")
    :no_needed_piece(kind) =>
      ("no_needed_piece", "needs a {kind.name} piece, and the build has none")
  }

  ReasonView { module: @module, code, message: "{@module} {message}" }
}
