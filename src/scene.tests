// Helpers for the tests that run the real server on a simulated network, disk and clock. Each of
// those begins just after 09:00 on 2027-03-01.
import server/scenarios { TestClient, as_user }
import ./main

const operator_token = "the-operators-long-token"

pub fn with_server(scene: fn()) {
  scenarios.run(main.main, settings: ["OPERATOR_TOKEN={operator_token}"], scene)
}

pub fn operator() -> TestClient {
  as_user("operator").with_header("authorization", "Bearer {operator_token}")
}
