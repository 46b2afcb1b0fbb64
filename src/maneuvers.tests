import server/scenarios { anonymous, move_clock, power_loss, start }
import ./fixtures { clock, during, hour, hours }
import ./scenes {
  analyst, approve, availability, fetch_spans, maneuvers_of, officer, position_at, post_maneuver,
  problems_of, refusal_of, set_clock, upload_circle, upload_orbit, upload_still, with_satellite,
}

with scenarios

// Four spans are released, from hour 10 to hour 18.
fn with_spans(scene: fn()) {
  with_satellite(() => {
    expect approve(upload_orbit(10, 18)).status() == 200
    scene()
  })
}

test "a maneuver withdraws all later spans until replacements are released" {
  with_spans(() => {
    announced = post_maneuver(hour(15))
    expect announced.json_at("withdrawn") == json.encode(hours(14, 18))
    power_loss()
    start([])

    replacement = upload_orbit(16, 20, 900.0)
    expect availability(10, 20) == "####wwww.."
    feed = fetch_spans()
    expect feed.int_at("spans.size") == 2
    expect feed.json_at("unavailable.0.period") == json.encode(hours(14, 18))
    expect feed.text_at("unavailable.0.maneuver") == announced.text_at("id")

    expect approve(replacement).status() == 200
    expect availability(10, 20) == "####ww####"
    expect approve(upload_orbit(14, 15)).status() == 200
    expect availability(10, 20) == "#####w####"
    expect analyst().get("/satellites/G07/maneuvers").json_at("maneuvers.0") == announced.body
  })
}

test "a maneuver with an end leaves the later spans, and its replacement has to meet them" {
  with_spans(() => {
    expect post_maneuver(hour(10), hour(13)).status() == 201
    expect availability(10, 18) == "wwww####"
    expect refusal_of(approve(upload_orbit(10, 14, 900.0))) == "409 join_out_of_tolerance"
    expect approve(upload_orbit(10, 14)).status() == 200
    expect fetch_spans().int_at("unavailable.size") == 0
  })
}

test "a span that has begun keeps its curve, and is unavailable from the maneuver's start" {
  with_spans(() => {
    original = fetch_spans()
    move_clock(90m)
    expect post_maneuver(hour(11)).status() == 201
    expect approve(upload_orbit(12, 16, 900.0)).status() == 200

    feed = fetch_spans()
    for field in ["period", "x", "y", "z"] {
      expect feed.json_at("spans.0.{field}") == original.json_at("spans.0.{field}")
    }

    expect feed.text_at("spans.0.usable_until") == "{hour(11)}"
    expect position_at(hour(11) - 1us).text_at("status") == "available"
    expect fetch_spans("from={hour(11)}").json_at("spans.0.period") == json.encode(hours(12, 14))

    move_clock(4h)
    expect approve(upload_orbit(16, 18, 900.0)).status() == 200  // This archives the first span.
    expect availability(10, 18) == "#w######"
  })
}

test "a maneuver voids the open drafts that reach past its start" {
  with_spans(() => {
    (earlier, during, later) = (upload_orbit(12, 14), upload_orbit(12, 16), upload_orbit(18, 20))
    expect post_maneuver(hour(14), hour(15)).status() == 201
    for draft in [during, later] {
      expect officer().get(draft).text_at("status") == "voided"
      expect refusal_of(officer().post("{draft}/release", `{"revision":3}`)) == "409 draft_closed"
    }

    expect approve(earlier).status() == 200
  })
}

test "a maneuver beyond the released spans withdraws nothing, but still voids drafts" {
  with_spans(() => {
    draft = upload_orbit(18, 22)
    announced = post_maneuver(hour(each(18, 20)))
    expect announced.status() == 201 and not announced.contains("withdrawn")
    expect officer().get(draft).text_at("status") == "voided"
  })
}

test "only an officer announces a maneuver, and its period has to be valid and not long past" {
  with_spans(() => {
    plan = `{"start":"2027-03-01T12:00:00Z"}`
    expect anonymous().post("/satellites/G07/maneuvers", plan).status() == 401
    expect anonymous().get("/satellites/G07/maneuvers").status() == 401
    expect analyst().post("/satellites/G07/maneuvers", plan).status() == 403
    expect officer().post("/satellites/G08/maneuvers", plan).status() == 404
    expect refusal_of(post_maneuver(hour(8))) == "409 already_begun"
    expect post_maneuver(hour(12), hour(12)).status() == 400
    endless = `{"start":"2027-03-01T12:00:00Z","end":"9999-12-31T23:59:59-05:00"}`
    expect officer().post("/satellites/G07/maneuvers", endless).text_at("field") == "end"
    expect availability(10, 18) == "########"
  })
}

test "after an unplanned burn, an officer withdraws from now" {
  with_satellite(() => {
    expect approve(upload_circle(during("00:00", "06:00"))).status() == 200
    set_clock(clock("01:00:30"))
    expect refusal_of(post_maneuver(clock("00:59"))) == "409 already_begun"
    expect refusal_of(post_maneuver(clock("01:00"), clock("01:00:10"))) == "409 already_begun"

    announced = post_maneuver(clock("01:00"))
    expect announced.status() == 201
    for field in ["plan.start", "withdrawn.start"] {
      expect announced.text_at(field) == announced.text_at("announced.at")
    }

    expect officer().get("/satellites/G07/maneuvers").json_at("maneuvers.0") == announced.body
    expect position_at(clock("01:00:15")).text_at("status") == "available"
    expect position_at(clock("01:01")).text_at("reason") == "withdrawn"
  })
}

test "a preview lists a maneuver whose time it brings back, or that starts within it" {
  with_satellite(() => {
    expect approve(upload_still("00:00", "12:00")).status() == 200
    listed = "[{post_maneuver(clock("07:30")).body}]"
    expect maneuvers_of(upload_still("00:00", "06:00")) == "[]"
    expect maneuvers_of(upload_still("08:00", "12:00")) == listed

    replacement = upload_still("06:00", "12:00")
    expect maneuvers_of(replacement) == listed and approve(replacement).status() == 200
    expect maneuvers_of(upload_still("08:00", "12:00")) == "[]"
    expect maneuvers_of(upload_still("06:00", "08:00")) == listed
  })
}

test "it lists those in the break before it too, in order of start" {
  with_satellite(() => {
    if each(true, false) {
      expect approve(upload_still("00:00", "04:00")).status() == 200
    }

    announced = ["07:00", "05:00", "08:00"].map(time => post_maneuver(clock(time)).body)
    draft = upload_still("06:00", "08:00")
    expect maneuvers_of(draft) == "[{announced[1]},{announced[0]}]"
    expect problems_of(draft).is_empty()
  })
}

test "a tie is listed in order of announcement, whatever the clock said" {
  with_satellite(() => {
    first = post_maneuver(clock("07:00")).body
    move_clock(-1h)
    second = post_maneuver(clock("07:00"), clock("07:30")).body
    expect maneuvers_of(upload_still("06:00", "08:00")) == "[{first},{second}]"
  })
}
