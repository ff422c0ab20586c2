// The server that every scene runs, on a simulated network, disk and clock, and those who call it.
import server/scenarios { TestClient, as_user }
import ../main

pub const token_settings: List<Text> = [
  "BUILD_TOKENS=ci:ci-token-for-tests-only",
  "LAB_TOKENS=lena:lena-token-for-tests-only",
  "TESTER_TOKENS=tom:[REDACTED]",
]

pub fn with_server(scene: fn()) { scenarios.run(main.main, settings: token_settings, scene) }

pub fn signed_in(name: Str) -> TestClient {
  as_user(name).with_header("authorization", "Bearer {name}-token-for-tests-only")
}

pub fn machine() -> TestClient { signed_in("ci") }
pub fn staff() -> TestClient { signed_in("lena") }
pub fn tester() -> TestClient { signed_in("tom") }
