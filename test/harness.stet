// What the scripts share, to run the built server and call it.
import error
import exec
import settings
import web

pub fn start(extra_settings: [exec.EnvVar] = []) -> exec.Child {
  program = settings.program("PROGRAM") else panic("PROGRAM isn't set")
  options = exec.Start {
    output: :pipe,
    error: :default,
    overrides: exec.any_environment(),
    settings: [
      exec.EnvVar { name: "BUILD_TOKENS", value: "ci:ci-token-for-tests-only" },
      exec.EnvVar { name: "LAB_TOKENS", value: "lena:lena-token-for-tests-only" },
      exec.EnvVar { name: "TESTER_TOKENS", value: "tom:tom-token-for-tests-only" },
    ] + extra_settings,
  }

  :started(server) = exec.start(program, options) else panic("the server didn't start")
  if Exec.stream(server, :output)?.next() is none { panic("the server didn't start") }
  server
}

pub fn client(name: Str) -> web.Client {
  url = settings.url("URL") else panic("URL isn't set")
  auth = web.bearer_from_secret("{name}-token-for-tests-only", url)
  web.Client { site: web.site(url), auth, timeout: 60s }
}

pub fn check(holds: Bool, what: LogLine) {
  if not holds { fail error.other(what) }
}
