// Writes that are repeated with their idempotency key.
import server/scenarios { power_loss, wait }
import ./fixtures { clock, during, hours, orbit_samples }
import ./scenes {
  Accepted, accepted_requests, all_shown, analyst, approve, officer, position_at, refusal_of,
  upload_body, upload_circle, upload_still, with_satellite,
}

with scenarios

test "a maneuver that's repeated within seven days doesn't withdraw its replacement" {
  with_satellite(() => {
    expect approve(upload_circle(during("00:00", "06:00"))).status() == 200
    careful = officer().with_header("idempotency-key", "burn")
    (path, plan) = ("/satellites/G07/maneuvers", `{"start":"2040-01-01T04:00:00Z"}`)
    first = careful.post(path, plan)
    expect approve(upload_circle(during("04:00", "06:00"))).status() == 200

    wait(25h)
    expect careful.post(path, plan).body == first.body
    wait(24h * 6 + 23h - 25h)
    power_loss()
    scenarios.start([])
    last = careful.post(path, plan)
    expect last.status() == 201 and last.body == first.body

    expect officer().get(path).int_at("maneuvers.size") == 1
    expect position_at(clock("05:00")).text_at("status") == "available"
  })
}

// Sends each write with a key of its own, and returns the replies.
fn send_writes(requests: [Accepted]) -> List<Text> {
  requests.filter(request => request.method != "GET").map(request => {
    Accepted { by, method, path, body, query: _ } = request
    reply = by.with_header("idempotency-key", "{method}{path}").call(method, path, body)
    "{reply.status()} {reply.body}"
  })
}

fn expect_done_once(delay: Duration, restarts: Bool) {
  with_satellite(() => {
    requests = accepted_requests()
    sent_at = Clock.now()
    replies = send_writes(requests)
    expect replies.all(reply => reply.starts_with("20"))
    wait(sent_at + delay - Clock.now(), jumps: 10)
    if restarts {
      power_loss()
      scenarios.start([])
    }

    shown = all_shown()
    expect send_writes(requests) == replies and all_shown() == shown
  })
}

type Minutes = Int where 1 <= it < 7 * 24 * 60

test "any write that's repeated within seven days gets its first reply, and changes nothing" (
  delay: Minutes,
  restarts: Bool,
) {
  set_time_limit(120s)
  expect_done_once(1m * delay, restarts)
}

test "that lasts to the final moment" { expect_done_once(24h * 7, each(false, true)) }

test "after that, a repeat is a new request" {
  with_satellite(() => {
    careful = officer().with_header("idempotency-key", "burn")
    (path, plan) = ("/satellites/G07/maneuvers", `{"start":"2040-01-01T04:00:00Z"}`)
    expect careful.post(path, plan).status() == 201
    wait(24h * 7 + 5m)
    expect careful.post(path, plan).status() == 201
    expect officer().get(path).int_at("maneuvers.size") == 2
  })
}

test "a key that's used for another maneuver is refused, and withdraws nothing" {
  with_satellite(() => {
    expect approve(upload_still("00:00", "06:00")).status() == 200
    (careless, path) =
      (officer().with_header("idempotency-key", "burn"), "/satellites/G07/maneuvers")
    expect careless.post(path, `{"start":"2040-01-01T04:00:00Z"}`).status() == 201
    expect refusal_of(careless.post(path, `{"start":"2040-01-01T02:00:00Z"}`)) == "409 key_reused"
    expect officer().get(path).int_at("maneuvers.size") == 1
    expect position_at(clock("03:00")).text_at("status") == "available"
  })
}

test "a reused key is refused before a splice that can't be fitted, but after any other upload" {
  with_satellite(() => {
    (careless, path) =
      (analyst().with_header("idempotency-key", "update"), "/satellites/G07/drafts")
    expect careless.post(path, upload_body(orbit_samples(hours(10, 12)))).status() == 201
    splice = upload_body([], `"splice":{},`)
    expect refusal_of(careless.post(path, splice)) == "409 key_reused"
    expect refusal_of(careless.post(path, upload_body([]))) == "422 too_few_positions"
    expect careless.post("/satellites/G08/drafts", splice).status() == 404
  })
}
