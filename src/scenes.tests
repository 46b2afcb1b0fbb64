// Helpers for the tests that run the real server on a simulated network, disk and clock.
import json
import server/scenarios { Reply, TestClient, anonymous, as_user, move_clock }
import ./fixtures { circle, during, hour, hours, orbit_samples, rounded, sampled, still }
import ./main
import ./period { Period }
import ./timeline { Problem, ProblemKind }
import ./tolerance { Sample }

pub fn with_server(files: [(Str, [u8])] = [], scene: fn()) {
  scenarios.run(
    main.main,
    settings: [
      "ANALYST_TOKENS=ann:ann-token-0123456789", "OFFICER_TOKENS=otto:otto-token-0123456789",
    ],
    files: files,
    scene,
  )
}

pub fn set_clock(time: Moment) { move_clock(time - Clock.now()) }

pub fn signed_in(name: Str) -> TestClient {
  as_user(name).with_header("authorization", "Bearer {name}-token-0123456789")
}

pub fn analyst() -> TestClient { signed_in("ann") }
pub fn officer() -> TestClient { signed_in("otto") }

pub const usual_settings =
  `{"tolerance":{"position_m":0.05,"join_position_m":0.001,"join_velocity_m_per_s":0.0001}}`

pub fn register(name: Str) -> Reply { officer().put("/satellites/{name}", usual_settings) }

// A server that knows the satellite G07.
pub fn with_satellite(scene: fn()) {
  with_server(() => {
    expect register("G07").status() == 201
    scene()
  })
}

// A server on the files of a store that an earlier version wrote, less its journal's padding. The
// scene is given the paths of G07's drafts, newest first.
pub fn with_old_store(files: [(Str, [u8])], scene: fn([Text])) {
  paths = files.map(((name, _)) => "data/{name}")
  with_server(List.filled_by(files.size, i => (paths[i][..], files[i].1)), () => {
    listed = json.parse(officer().get("/satellites/G07/drafts").body).at("drafts")
    scene(listed.items().map(draft => "/satellites/G07/drafts/{draft.at("id").text()}"))
  })
}

// `options` is more fields of the upload, each with a comma after it.
pub fn upload_body(samples: [Sample], options: Str = "") -> Text {
  positions = samples.map(sample => {
    at = sample.position
    json.object().put("time", sample.time).put("x", at.x).put("y", at.y).put("z", at.z).finish()
  })

  "\{{options}\"positions\":[{positions.join(",")}]}"
}

pub fn post_draft(body: Str) -> Reply { analyst().post("/satellites/G07/drafts", body) }

pub fn post_samples(samples: [Sample], options: Str = "") -> Reply {
  post_draft(upload_body(samples, options))
}

// This returns the draft's path, as do the next three.
pub fn upload_samples(samples: [Sample], options: Str = "") -> Text {
  path_of(post_samples(samples, options))
}

pub fn upload_orbit(start: Int, end: Int, shift_m: F64 = 0.0) -> Text {
  upload_samples(orbit_samples(hours(start, end), shift_m))
}

pub fn upload_circle(period: Period, step: Duration = 5m, options: Str = "") -> Text {
  upload_samples(rounded(sampled(period, step, circle)), options)
}

pub fn upload_still(start: Str, end: Str, x: F64 = 26_000_000.0) -> Text {
  upload_samples(still(during(start, end), x: x))
}

pub fn path_of(uploaded: Reply) -> Text { "/satellites/G07/drafts/{uploaded.text_at("id")}" }

pub fn refusal_of(reply: Reply) -> Text { "{reply.status()} {reply.text_at("error")}" }

pub fn problems_of(draft: Str) -> List<Problem> {
  json.decode<List<Problem>>(officer().get("{draft}/preview").json_at("problems"))
}

// The maneuvers that a draft's preview lists, as JSON.
pub fn maneuvers_of(draft: Str) -> Text { officer().get("{draft}/preview").json_at("maneuvers") }

// Previews a draft, and returns the body that releases it.
pub fn approval_of(draft: Str) -> Text {
  json.object().put("revision", officer().get("{draft}/preview").int_at("revision")).finish()
}

pub fn approve(draft: Str) -> Reply { officer().post("{draft}/release", approval_of(draft)) }

// The preview lists just this problem, and the release is refused for it and changes nothing.
pub fn expect_only_problem(draft: Str, kind: ProblemKind, time: Moment) {
  feed = fetch_spans().body
  expect problems_of(draft) == [Problem { kind, time }]
  expect refusal_of(approve(draft)) == "409 {kind}"
  expect status_of(draft) == "open" and fetch_spans().body == feed
}

pub fn discard(draft: Str, by: TestClient = officer()) { expect by.delete(draft).status() == 204 }

pub fn post_restore(draft: Str, by: TestClient = officer()) -> Reply {
  by.post("{draft}/restore", "")
}

pub fn status_of(draft: Str) -> Text { officer().get(draft).text_at("status") }

pub fn fetch_spans(query: Str = "") -> Reply { anonymous().get("/satellites/G07/spans?{query}") }

pub fn position_at(time: Moment) -> Reply { anonymous().get("/satellites/G07/position?at={time}") }

// What a subscriber is told on each hour: # for a position, w for withdrawn and . for not released.
pub fn availability(first_hour: Int, end_hour: Int) -> Text {
  var chart = ""
  for count in first_hour..end_hour {
    reply = position_at(hour(count))
    if reply.text_at("status") == "available" {
      chart.add("#")
      continue
    }

    expect reply.text_at("status") == "unavailable" and not reply.body.contains("position")
    chart.add(if reply.text_at("reason") == "withdrawn" { "w" } else { "." })
  }

  chart
}

pub fn post_maneuver(start: Moment, end: Moment? = none) -> Reply {
  officer()
    .post("/satellites/G07/maneuvers", json.object().put("start", start).put("end", end).finish())
}

// A request that's accepted, and the query that it may have.
pub data Accepted { by: TestClient, method: Text, path: Text, body: Text = "", query: Text = "" }

// There's one for each route, and they're accepted in this order.
pub fn accepted_requests() -> List<Accepted> {
  (kept, unwanted, discarded) = (upload_orbit(10, 12), upload_orbit(10, 12), upload_orbit(10, 12))
  discard(discarded)
  (sat, upload) = ("/satellites/G07", upload_body(orbit_samples(hours(10, 12))))
  [
    Accepted { by: anonymous(), method: "GET", path: "/satellites" },
    Accepted {
      by: anonymous(),
      method: "GET",
      path: "{sat}/spans",
      query: "from={hour(9)}&limit=5",
    },
    Accepted { by: anonymous(), method: "GET", path: "{sat}/position", query: "at={hour(9)}" },
    Accepted { by: analyst(), method: "GET", path: "{sat}/drafts", query: "cursor=" },
    Accepted { by: analyst(), method: "GET", path: "{sat}/maneuvers", query: "cursor=" },
    Accepted { by: analyst(), method: "GET", path: kept },
    Accepted { by: analyst(), method: "GET", path: "{kept}/preview" },
    Accepted { by: analyst(), method: "POST", path: "{sat}/drafts", body: upload },
    Accepted { by: analyst(), method: "POST", path: "{discarded}/restore" },
    Accepted { by: analyst(), method: "DELETE", path: unwanted },
    Accepted { by: officer(), method: "POST", path: "{kept}/release", body: approval_of(kept) },
    Accepted {
      by: officer(),
      method: "POST",
      path: "{sat}/maneuvers",
      body: `{"start":"2027-03-01T11:00:00Z"}`,
    },
    Accepted { by: officer(), method: "PUT", path: sat, body: usual_settings },
  ]
}

// Every write changes the revision or a draft.
pub fn all_shown() -> Text {
  fetch_spans().body + officer().get("/satellites/G07/drafts").body
}
