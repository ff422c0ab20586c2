// Why a module can't be installed.
import json { Json }
import ./names { Keyword }
import ./piece { Kind }
import ./profile { OsVersion }

pub data Reason { module: Keyword, cause: Cause }

pub type Cause =
  | no_main_piece
  | no_needed_piece(Kind)
  | no_hardware(Keyword)
  | os_too_old(OsVersion)
  | no_language
  | no_code_for(Keyword)
  | no_dependency(Keyword)
  | unwanted

// A profile or a main piece may repeat a name, which is still just one thing to mend.
pub fn once_each(reasons: [Reason]) -> List<Reason> {
  claim result.all_distinct(each => each)
  claim result.is_empty() == reasons.is_empty()
  claim every reason: Reason { result.has(reason) == reasons.has(reason) }

  Set.of(reasons).keys()
}

pub data ReasonView is Json { module: Text, code: Text, message: Text }

pub fn Reason.view(self) -> ReasonView {
  claim result.module == @module

  (code, message) = match @cause {
    :no_main_piece => ("no_main_piece", "has no main piece")
    :no_needed_piece(kind) =>
      ("no_needed_piece", "needs a {kind.name} piece, and the build has none")
    :no_hardware(name) => ("no_hardware", "needs {name}, which the device lacks")
    :os_too_old(version) => ("os_too_old", "needs OS version {version} or later")
    :no_language => ("no_language", "has none of the device's languages")
    :no_code_for(processor) => ("no_code", "has no code for {processor}")
    :no_dependency(name) => ("no_dependency", "can't work without {name}")
    :unwanted => ("unwanted", "was left out on request")
  }

  ReasonView { module: @module, code, message: "{@module} {message}" }
}

// Scripts go by these codes, and the claims take `view`'s word for them.
test "each cause has its own code" {
  causes: List<Cause> = [
    :no_main_piece,
    :no_needed_piece(:density),
    :no_hardware("nfc"),
    :os_too_old(30),
    :no_language,
    :no_code_for("x86"),
    :no_dependency("pay"),
    :unwanted,
  ]
  expect causes.map(cause => Reason { module: "ar", cause }.view().code) == [
    "no_main_piece", "no_needed_piece", "no_hardware", "os_too_old", "no_language", "no_code",
    "no_dependency", "unwanted",
  ]
}

pub fn views(reasons: [Reason]) -> List<ReasonView> {
  claim are_shown(result, reasons)

  reasons.map(reason => reason.view())
}

// There's a view of each reason, in order.
pub spec fn are_shown(shown: [ReasonView], reasons: [Reason]) -> Bool {
  shown.size == reasons.size
    and every at, reason in reasons { reason.view() returns _ and shown[at] == reason.view() }
}
