import server/scenarios { anonymous, move_clock, power_loss, start }
import ./fixtures { clock, during, from_midnight, hour, orbit, still }
import ./scenes {
  approve, availability, fetch_spans, officer, position_at, post_maneuver, refusal_of, register,
  set_clock, upload_circle, upload_orbit, upload_samples, upload_still, with_satellite,
}

with scenarios

test "subscribers get a satellite's positions once they're released" {
  with_satellite(() => {
    draft = upload_orbit(10, 14)
    expect availability(9, 15) == "......" and fetch_spans().int_at("spans.size") == 0
    expect approve(draft).status() == 200
    expect availability(9, 15) == ".####."

    time = hour(11) + 1234.5s
    :available(motion) =
      json.decode<Whereabouts>(position_at(time).body) else panic("it's released")
    expect (motion.position - orbit(time)).length() < 0.005
    expect (motion.velocity - (orbit(time + 0.5s) - orbit(time - 0.5s))).length() < 0.0001
  })
}

test "spans that have begun read the same after a replacement and a power loss" {
  with_satellite(() => {
    expect approve(upload_orbit(10, 18)).status() == 200
    original = fetch_spans()
    move_clock(4h)
    expect approve(upload_orbit(14, 18, 0.03)).status() == 200
    power_loss()
    start([])

    history = fetch_spans("from={hour(0)}")
    for i in 0..4 {
      expect (history.json_at("spans.{i}") == original.json_at("spans.{i}")) == (i < 2)
    }

    expect fetch_spans().json_at("spans.0") == original.json_at("spans.1")
    expect availability(9, 19) == ".########."

    _ = register("G0")
    expect anonymous().get("/satellites/G0/spans?from={hour(0)}").int_at("spans.size") == 0
  })
}

test "pages run from the archive into the future, with each span once" {
  with_satellite(() => {
    expect approve(upload_orbit(10, 18)).status() == 200
    move_clock(8h)
    expect approve(upload_orbit(18, 22)).status() == 200

    limit = each(1, 2, 3, 6, 7)
    var starts = List<Moment>(), from = hour(0)
    loop {
      page = json.decode<Feed>(fetch_spans("from={from}&limit={limit}").body)
      expect 1 <= page.spans.size <= limit
      starts += page.spans.map(span => span.period.start)
      from = page.next else break
    }

    expect starts == [10, 12, 14, 16, 18, 20].map(count => hour(count))
  })
}

test "a page has a hundred spans, or up to a thousand" {
  with_satellite(() => {
    expect approve(upload_samples(still(from_midnight(202h)))).status() == 200
    first = fetch_spans()
    expect first.int_at("spans.size") == 100 and first.text_at("next") == "2040-01-09T08:00:00.000Z"
    for (query, count) in [("from={first.text_at("next")}", 1), ("limit=1000", 101)] {
      page = json.decode<Feed>(fetch_spans(query).body)
      expect page.spans.size == count and page.next is none
    }

    for refused in [fetch_spans("limit=0"), fetch_spans("limit=1001")] {
      expect refusal_of(refused) == "400 bad_request" and refused.text_at("field") == "limit"
    }
  })
}

test "an unknown satellite or a bad time is refused" {
  with_satellite(() => {
    expect anonymous().get("/satellites/G08/spans").status() == 404
    expect anonymous().get("/satellites/G08/position").status() == 404
    expect anonymous().get("/satellites/G07/position?at=noon").status() == 400
  })
}

test "withdrawn periods are listed in order of time" {
  with_satellite(() => {
    for first in [14, 10] {
      expect post_maneuver(hour(first), hour(first + 1)).status() == 201
    }

    listed = json.decode<Feed>(fetch_spans().body).unavailable
    expect listed.map(gone => gone.period.start) == [hour(10), hour(14)]
  })
}

test "a time that two maneuvers withdraw is reported against the later one" {
  with_satellite(() => {
    expect approve(upload_still("00:00", "08:00")).status() == 200
    first = post_maneuver(clock("02:30"), clock("04:30"))
    second = post_maneuver(clock("03:00"), clock("03:30"))
    for (time, announced, from, until) in [
      ("03:15", second, "03:00", "03:30"),
      ("02:00", first, "02:00", "06:00"),
      ("03:30", first, "02:00", "06:00"),
    ] {
      period = during(from, until)
      expect announced.json_at("withdrawn") == json.encode(period)
      expect position_at(clock(time)).json_at("withdrawal")
        == json.encode(Withdrawal { period, maneuver: announced.text_at("id") })
    }
  })
}

test "a mistaken query is refused, and doesn't get the answer for now" {
  with_satellite(() => {
    expect approve(upload_circle(during("00:00", "06:00"))).status() == 200
    for (query, field) in [
      ("position?time=2040-01-01T01:00:00Z", "time"),
      ("position?at=", "at"),
      ("position?at", "at"),
      ("spans?start=2040-01-01T01:00:00Z", "start"),
      ("spans?from=", "from"),
    ] {
      reply = anonymous().get("/satellites/G07/{query}")
      expect refusal_of(reply) == "400 bad_request" and reply.text_at("field") == field
    }

    plan = `{"start":"2040-01-01T03:00:00Z"}`
    expect officer().post("/satellites/G07/maneuvers?dry_run=1", plan).status() == 400
    expect position_at(clock("03:00")).text_at("status") == "available"

    set_clock(clock("03:00"))
    expect anonymous().get("/satellites/G07/position").text_at("status") == "available"
    expect anonymous().get("/satellites/G07/spans").int_at("spans.size") == 2
  })
}
