// Helpers for the scenes, which run the real server on a simulated network, disk and clock.
import server/scenarios { TestClient, as_user }
import ./main

const officer_token = "a-token-for-the-tests-only"

pub fn with_server(scene: fn()) {
  scenarios.run(main.main, settings: ["OFFICER_TOKENS=olga:{officer_token}"], scene)
}

pub fn officer() -> TestClient {
  as_user("olga").with_header("authorization", "Bearer {officer_token}")
}
