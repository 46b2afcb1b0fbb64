import server/scenarios { TestClient, anonymous }
import ./fixtures { hour, hours, orbit_samples }
import ./scenes {
  analyst, approval_of, discard, fetch_spans, officer, refusal_of, upload_body, upload_orbit,
  usual_settings, with_satellite,
}

with scenarios

// A request that's accepted, and the query that it may have.
data Accepted { by: TestClient, method: Text, path: Text, body: Text = "", query: Text = "" }

// There's one for each route, and they're accepted in this order.
fn accepted_requests() -> List<Accepted> {
  (kept, unwanted, discarded) = (upload_orbit(10, 12), upload_orbit(10, 12), upload_orbit(10, 12))
  discard(discarded)
  (sat, upload) = ("/satellites/G07", upload_body(orbit_samples(hours(10, 12))))
  [
    Accepted { by: anonymous(), method: "GET", path: "/satellites" },
    Accepted {
      by: anonymous(),
      method: "GET",
      path: "{sat}/spans",
      query: "from={hour(9)}&limit=5",
    },
    Accepted { by: anonymous(), method: "GET", path: "{sat}/position", query: "at={hour(9)}" },
    Accepted { by: analyst(), method: "GET", path: "{sat}/drafts", query: "cursor=" },
    Accepted { by: analyst(), method: "GET", path: "{sat}/maneuvers", query: "cursor=" },
    Accepted { by: analyst(), method: "GET", path: kept },
    Accepted { by: analyst(), method: "GET", path: "{kept}/preview" },
    Accepted { by: analyst(), method: "POST", path: "{sat}/drafts", body: upload },
    Accepted { by: analyst(), method: "POST", path: "{discarded}/restore" },
    Accepted { by: analyst(), method: "DELETE", path: unwanted },
    Accepted { by: officer(), method: "POST", path: "{kept}/release", body: approval_of(kept) },
    Accepted {
      by: officer(),
      method: "POST",
      path: "{sat}/maneuvers",
      body: `{"start":"2027-03-01T11:00:00Z"}`,
    },
    Accepted { by: officer(), method: "PUT", path: sat, body: usual_settings },
  ]
}

// Every write changes the revision or a draft.
fn all_shown() -> Text {
  fetch_spans().body + officer().get("/satellites/G07/drafts").body
}

fn expect_refused_where_unknown(name: Str, value: Str, comes_first: Bool) {
  with_satellite(() => {
    for Accepted { by, method, path, body, query } in accepted_requests() {
      if not query.split('&').any(pair => pair.starts_with("{name}=")) {
        (shown, extra) = (all_shown(), "{name.percent_encode()}={value.percent_encode()}")
        mistaken = if comes_first { "{extra}&{query}" } else { "{query}&{extra}" }
        reply = by.call(method, "{path}?{mistaken}", body)
        expect refusal_of(reply) == "400 bad_request" and reply.text_at("field") == name
        expect all_shown() == shown
      }

      expect by.call(method, "{path}?{query}", body).status() < 300
    }
  })
}

type Word = Text where 1 <= it.size <= 40

test "each route refuses a parameter that it doesn't take, and changes nothing" (
  name: Word,
  value: Word?,
  comes_first: Bool,
) {
  set_time_limit(120s)
  expect_refused_where_unknown(name, value else "", comes_first)
}

test "that includes another route's parameter, and a name from its own path or body" {
  name = each("at", "from", "limit", "cursor", "AT", "name", "id", "revision")
  expect_refused_where_unknown(name, "1", true)
}

test "a caller who may not use a route is told that first" {
  with_satellite(() => {
    path = "/satellites/G07/maneuvers?dry_run=1"
    expect anonymous().post(path, "").status() == 401 and analyst().post(path, "").status() == 403
    expect officer().post(path, "").text_at("field") == "dry_run"
  })
}
