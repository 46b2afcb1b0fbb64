import server/scenarios { anonymous }
import ./scenes {
  Accepted, accepted_requests, all_shown, analyst, officer, refusal_of, with_satellite,
}

with scenarios

fn expect_refused_where_unknown(name: Str, value: Str, comes_first: Bool) {
  with_satellite(() => {
    for Accepted { by, method, path, body, query } in accepted_requests() {
      if not query.split('&').any(pair => pair.starts_with("{name}=")) {
        (shown, extra) = (all_shown(), "{name.percent_encode()}={value.percent_encode()}")
        mistaken = if comes_first { "{extra}&{query}" } else { "{query}&{extra}" }
        reply = by.call(method, "{path}?{mistaken}", body)
        expect refusal_of(reply) == "400 bad_request" and reply.text_at("field") == name
        expect all_shown() == shown
      }

      expect by.call(method, "{path}?{query}", body).status() < 300
    }
  })
}

type Word = Text where 1 <= it.size <= 40

test "each route refuses a parameter that it doesn't take, and changes nothing" (
  name: Word,
  value: Word?,
  comes_first: Bool,
) {
  set_time_limit(120s)
  expect_refused_where_unknown(name, value else "", comes_first)
}

test "that includes another route's parameter, and a name from its own path or body" {
  name = each("at", "from", "limit", "cursor", "AT", "name", "id", "revision")
  expect_refused_where_unknown(name, "1", true)
}

test "a caller who may not use a route is told that first" {
  with_satellite(() => {
    path = "/satellites/G07/maneuvers?dry_run=1"
    expect anonymous().post(path, "").status() == 401 and analyst().post(path, "").status() == 403
    expect officer().post(path, "").text_at("field") == "dry_run"
  })
}
