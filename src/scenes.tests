// Helpers for the tests that run the real server on a simulated network, disk and clock.
import server/scenarios { Reply, TestClient, as_user }
import ./main

pub fn with_server(scene: fn()) {
  scenarios.run(
    main.main,
    settings: [
      "ANALYST_TOKENS=ann:ann-token-0123456789", "OFFICER_TOKENS=otto:otto-token-0123456789",
    ],
    scene,
  )
}

pub fn signed_in(name: Str) -> TestClient {
  as_user(name).with_header("authorization", "Bearer {name}-token-0123456789")
}

pub fn analyst() -> TestClient { signed_in("ann") }
pub fn officer() -> TestClient { signed_in("otto") }

pub const usual_settings =
  `{"tolerance":{"position_m":0.05,"join_position_m":0.001,"join_velocity_m_per_s":0.0001}}`

pub fn register(name: Str) -> Reply { officer().put("/satellites/{name}", usual_settings) }
