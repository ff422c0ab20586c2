// Who may do what. Everyone who has a token may read, so a route that only reads takes `SignedIn`.
import error
import settings
import server/auth
import server/config
import server/http { SignedIn }
import server/verbs

// These are jobs and not ranks, so a higher one doesn't include a lower one.
pub const tester_role = 0
pub const build_machine_role = 1
pub const lab_staff_role = 2

pub type Tokens { testers: config.Tokens, build_machines: config.Tokens, lab_staff: config.Tokens }

pub fn tokens_from_env() -> Tokens {
  testers = config.tokens_from_env("TESTER_TOKENS")
  build_machines = config.tokens_from_env("BUILD_TOKENS")
  lab_staff = config.tokens_from_env("LAB_TOKENS")
  if clash(build_machines, testers) or clash(build_machines, lab_staff) {
    fail settings.invalid("BUILD_TOKENS", "shares a name or a token with another list")
  }

  if clash(lab_staff, testers) {
    fail settings.invalid("LAB_TOKENS", "shares a name or a token with TESTER_TOKENS")
  }

  Tokens { testers, build_machines, lab_staff }
}

// A shared token would have two roles, and two callers with one name would count as one.
fn clash(a: config.Tokens, b: config.Tokens) -> Bool {
  a.overlaps(b) or a.names().any(name => b.has(name))
}

pub fn sign_in(tokens: Tokens, request: http.SignInRequest) -> auth.SignIn<Text> {
  if auth.verify_token(request.bearer(), tokens.build_machines) is some(proof) {
    return auth.by_proof(proof, build_machine_role)
  }

  if auth.verify_token(request.bearer(), tokens.lab_staff) is some(proof) {
    return auth.by_proof(proof, lab_staff_role)
  }

  auth.by_proof(auth.verify_token(request.bearer(), tokens.testers), tester_role)
}

pub check LabStaff { pub readonly caller: SignedIn<Text> }

pub LabStaff is verbs.Caller<Text> {
  checks = ["lab staff"]
  fn admit(take by: SignedIn<Text>, _given: (), edit _tx: verbs.NoDatabase) -> LabStaff {
    if by.role != lab_staff_role { fail error.forbidden("only lab staff may do this") }
    LabStaff { caller: by }
  }
}

pub check BuildMachine { pub readonly caller: SignedIn<Text> }

pub BuildMachine is verbs.Caller<Text> {
  checks = ["build machine"]
  fn admit(take by: SignedIn<Text>, _given: (), edit _tx: verbs.NoDatabase) -> BuildMachine {
    if by.role != build_machine_role { fail error.forbidden("only a build machine may do this") }
    BuildMachine { caller: by }
  }
}
