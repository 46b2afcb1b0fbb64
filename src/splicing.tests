import tasks
import server/scenarios { Reply }
import ./fixtures { circle, clock, during, from_midnight, on_x, rounded, sampled, still }
import ./scenes {
  analyst, approve, fetch_spans, maneuvers_of, officer, path_of, position_at, post_draft,
  post_maneuver, post_samples, problems_of, refusal_of, set_clock, upload_body, upload_samples,
  with_satellite,
}
import ./span { Vector }

with scenarios

fn release(samples: [Sample], options: Str = "") {
  expect approve(upload_samples(samples, options)).status() == 200
}

fn with_half_day(scene: fn()) {
  with_satellite(() => {
    release(still(during("00:00", "12:00")))
    scene()
  })
}

const soon = `"splice":{},`
fn not_before(time: Str) -> Text { "\"splice\":\{\"not_before\":\"{clock(time)}\"}," }

// A time as `clock` reads it, with its date too unless it's on January 1.
fn reading(time: Moment) -> Text { "{time}".trim_prefix("2040-01-01T").trim_suffix(":00.000Z") }

// A draft's period, what it skips and borrows, and its problems.
fn summary(uploaded: Reply) -> Text {
  period = json.decode<Period>(uploaded.json_at("period"))
  splice = json.decode<Splice>(uploaded.json_at("splice"))
  var text = "{reading(period.start)} to {reading(period.end)}"
  text += ", skips {splice.skipped_before} and {splice.skipped_after}"
  for time in splice.borrowed { text += ", borrows {reading(time)}" }
  for problem in problems_of(path_of(uploaded)) { text += ", {problem.kind}" }
  text
}

test "a splice starts at the first handover that isn't before `not_before`" {
  with_half_day(() => {
    (limit, expected) = each(
      ("03:00", "04:00 to 16:00, skips 48 and 0"),
      ("04:00", "04:00 to 16:00, skips 48 and 0"),
      ("04:00:00.001", "06:00 to 16:00, skips 72 and 0"),
    )

    expect summary(post_samples(still(during("00:00", "16:00")), not_before(limit))) == expected
  })
}

test "a spliced draft shows its counts everywhere, however it's closed, and after a restart" {
  with_half_day(() => {
    counts = `{"skipped_before":12,"skipped_after":12,"borrowed":[]}`
    uploaded = post_samples(still(during("01:00", "09:00")), soon)
    draft = path_of(uploaded)
    expect summary(uploaded) == "02:00 to 08:00, skips 12 and 12"
    expect officer().get("{draft}/preview").json_at("splice") == counts

    status = each("released", "discarded", "voided")
    match status {
      "released" => expect approve(draft).json_at("splice") == counts
      "discarded" => expect analyst().delete(draft).status() == 204
      else => expect post_maneuver(clock("07:00")).status() == 201
    }

    scenarios.power_loss()
    scenarios.start([])
    shown = analyst().get(draft)
    expect shown.text_at("status") == status and shown.json_at("splice") == counts
    expect analyst().get("/satellites/G07/drafts").json_at("drafts.0.splice") == counts
  })
}

test "other drafts have no `splice`" {
  with_satellite(() => {
    uploaded = post_samples(still(during("00:00", "02:00")), each("", `"splice":null,`))
    draft = path_of(uploaded)
    for reply in [
      uploaded,
      officer().get("{draft}/preview"),
      approve(draft),
      officer().get(draft),
    ] {
      expect reply.status() < 300 and not reply.body.contains("splice")
    }
  })
}

test "positions that miss the boundaries borrow one at each end" {
  with_satellite(() => {
    release(rounded(sampled(during("00:00", "12:00"), 5m, circle)))
    uploaded = post_samples(rounded(sampled(during("01:02", "09:02"), 5m, circle)), soon)
    expect summary(uploaded) == "02:00 to 08:00, skips 12 and 13, borrows 02:00, borrows 08:00"
    expect officer().get("{path_of(uploaded)}/preview").int_at("spans.size") == 3
    expect approve(path_of(uploaded)).status() == 200
    for minutes in 0..720 {
      time = clock("00:00") + 1m * minutes
      told = json.decode<Vector>(position_at(time).json_at("position"))
      expect (told - circle(time)).length() <= 0.005
    }
  })
}

test "a daily file reaches back by one step to close the night's hole" {
  with_satellite(() => {
    three_hours = `"span_seconds":10800,`
    release(rounded(sampled(during("00:00", "23:45"), 15m, circle)), three_hours)
    tomorrow = Period { start: clock("00:00") + 24h, end: clock("23:45") + 24h }
    next_day = rounded(sampled(tomorrow, 15m, circle))
    expect summary(post_samples(next_day[1..], soon + three_hours))
      == "2040-01-02T00:15 to 2040-01-02T23:45, skips 0 and 0, between_out_of_tolerance"

    uploaded = post_samples(next_day, soon + three_hours)
    expect summary(uploaded) == "23:45 to 2040-01-02T23:45, skips 0 and 0, borrows 23:45"
    expect approve(path_of(uploaded)).status() == 200
    expect fetch_spans("from={clock("23:45")}").int_at("spans.size") == 8
    expect position_at(clock("23:50")).text_at("status") == "available"
  })
}

test "a span that a maneuver cuts short has no handover, and gets a minute's break" {
  with_satellite(() => {
    release(still(during("00:00", "02:00")))
    set_clock(clock("01:00"))
    samples = still(during("00:00", "06:00"), 30s)
    expect summary(post_samples(samples, soon)) == "02:00 to 06:00, skips 240 and 0"

    expect post_maneuver(clock("01:59:50")).status() == 201
    uploaded = post_samples(samples, soon)
    expect summary(uploaded) == "02:01 to 06:00, skips 242 and 0"
    expect approve(path_of(uploaded)).status() == 200
  })
}

test "a splice leaves 15 minutes for the preview unless it says otherwise, and hasn't begun" {
  with_satellite(() => {
    set_clock(clock("01:01"))
    samples = still(during("00:00", "06:00"))
    expect summary(post_samples(samples, soon)) == "01:20 to 06:00, skips 16 and 0"
    expect summary(post_samples(samples, not_before("00:00"))) == "01:05 to 06:00, skips 13 and 0"

    set_clock(clock("01:04:59"))
    expect summary(post_samples(samples, soon)) == "01:20 to 06:00, skips 16 and 0"
    set_clock(clock("01:05:01"))
    expect summary(post_samples(samples, soon)) == "01:25 to 06:00, skips 17 and 0"
  })
}

test "a spliced draft is never moved, and is checked again at its release" {
  with_half_day(() => {
    uploaded = post_samples(still(during("01:00", "09:00")), soon)
    set_clock(clock("01:59:30"))
    expect refusal_of(approve(path_of(uploaded))) == "409 already_begun"
    expect officer().get(path_of(uploaded)).body == uploaded.body
  })
}

test "a splice that can't be placed or fitted is refused, and nothing is saved" {
  with_half_day(() => {
    whole = still(during("00:00", "16:00"))
    (samples, limit, code) = each(
      (still(during("02:30", "03:30")), "00:00", "nothing_to_splice"),
      (whole, "16:00", "nothing_to_splice"),
      (List<Sample>(), "00:00", "too_few_positions"),
      (still(during("02:30", "03:20")), "00:00", "too_few_positions"),
      (still(during("00:00", "12:30")), "11:00", "too_few_positions"),
      (whole[..1] + whole, "03:00", "out_of_order"),
      (whole.reversed(), "16:00", "out_of_order"),
      (still(during("00:00", "04:30")) + still(during("05:00", "16:00")), "03:00", "too_sparse"),
    )

    expect refusal_of(post_samples(samples, not_before(limit))) == "422 {code}"
    expect analyst().get("/satellites/G07/drafts").int_at("drafts.size") == 1
  })
}

test "a hole among the skipped positions doesn't matter" {
  with_half_day(() => {
    samples = still(during("00:00", "16:00"))
      .filter(sample => not during("00:05", "02:00").has(sample.time))
    expect summary(post_samples(samples, not_before("03:00"))) == "04:00 to 16:00, skips 25 and 0"
  })
}

test "a malformed `splice` gets 400" {
  with_satellite(() => {
    for given in [`true`, `[]`, `"soon"`, `{"not_before":"soon"}`, `{"not_before":0}`, `{"at":0}`] {
      expect post_samples(still(during("00:00", "02:00")), "\"splice\":{given},").status() == 400
    }
  })
}

// An update from 00:00 that drifts by 4 cm an hour, and crosses the released path at an hour.
fn crossing_at(hour: Int, length: Duration = 16h) -> List<Sample> {
  drifting = sampled(from_midnight(length), 5m, time => {
    on_x(26_000_000.0 + 0.04 * (clock("00:00") + 1h * hour - time).float_seconds() / 3600.0)
  })

  rounded(drifting)
}

test "a drifting update waits for a handover where it joins, if that's all that's wrong" {
  with_half_day(() => {
    (outlier, expected): (Str?, Str) = each(
      (none, "06:00 to 16:00, skips 72 and 0"),
      ("01:30", "06:00 to 16:00, skips 72 and 0"),
      ("03:00", "02:00 to 16:00, skips 24 and 0, position_out_of_tolerance, join_out_of_tolerance"),
    )

    var samples = crossing_at(6)
    if outlier is some(time) {
      samples[(clock(time) - clock("00:00")) / 5m].position.x += 1.0
    }

    expect summary(post_samples(samples, not_before("01:00"))) == expected
  })
}

// `crossing_at(6)` every ten minutes, with a zigzag of 2 cm in the two hours from `start`. A curve
// is within tolerance of those positions, but its `between_m` isn't.
fn zigzag_from(start: Str) -> List<Sample> {
  drifting = crossing_at(6)
  var samples = List.filled_by(97, i => drifting[2 * i])
  middle = (clock(start) + 1h - clock("00:00")) / 10m
  for i in 1..6 {
    y = if i % 2 == 0 { 0.02 } else { -0.02 }
    samples[middle + i].position.y = y
    samples[middle - i].position.y = -y
  }

  samples
}

test "a span whose `between_m` is too large stops the waiting, unless it's skipped" {
  with_half_day(() => {
    expect summary(post_samples(zigzag_from("02:00"), not_before("01:00")))
      == "02:00 to 16:00, skips 12 and 0, between_out_of_tolerance, join_out_of_tolerance"
    expect summary(post_samples(zigzag_from("02:00"), not_before("03:00")))
      == "06:00 to 16:00, skips 36 and 0"
  })
}

test "a borrowed position is held to the tolerance, so one that's far off stops the waiting" {
  with_half_day(() => {
    samples = crossing_at(10).map(sample => Sample { ..sample, time: sample.time + 1s })
    expect summary(post_samples(samples, not_before("01:00")))
      .ends_with("skips 24 and 0, borrows 02:00, position_out_of_tolerance, join_out_of_tolerance")
  })
}

test "a later start borrows a position of its own" {
  with_half_day(() => {
    samples = crossing_at(6).map(sample => Sample { ..sample, time: sample.time + 2m })
    expect summary(post_samples(samples, not_before("01:00")))
      == "06:00 to 16:02, skips 72 and 0, borrows 06:00"
  })
}

test "of two handovers where it joins, it takes the first" {
  with_half_day(() => {
    expect summary(post_samples(crossing_at(7), not_before("01:00")))
      == "06:00 to 16:00, skips 72 and 0"
    expect summary(post_samples(crossing_at(7), not_before("07:00")))
      == "08:00 to 16:00, skips 96 and 0"
  })
}

test "an update that joins nowhere keeps its earliest start, even if a later one can't be fitted" {
  with_half_day(() => {
    end = each("16:00", "12:30")
    far = still(during("00:00", end), x: 26_005_000.0)
    uploaded = post_samples(far, not_before("01:00"))
    expect summary(uploaded) == "02:00 to {end}, skips 24 and 0, join_out_of_tolerance"
    expect refusal_of(approve(path_of(uploaded))) == "409 join_out_of_tolerance"
  })
}

test "it goes on past a start that can't be fitted" {
  with_satellite(() => {
    release(still(during("00:00", "12:00")), `"span_seconds":3600,`)

    // From 05:00, a span ends at 10:50, and is too short for the step of 10.5 minutes after 10:00.
    var samples = crossing_at(7).filter(sample => reading(sample.time) is not "10:05" | "10:55")
    for edit sample in samples {
      if reading(sample.time) is "10:10" | "11:00" { sample.time += 30s }
    }

    expect refusal_of(post_samples(samples, not_before("05:00"))) == "422 too_sparse"
    expect summary(post_samples(samples, not_before("04:00"))) == "06:00 to 16:00, skips 72 and 0"
  })
}

test "it tries twelve starts in all" {
  with_satellite(() => {
    release(still(from_midnight(30h)))
    expect summary(post_samples(crossing_at(24, 32h), not_before("01:00")))
      == "2040-01-02T00:00 to 2040-01-02T08:00, skips 288 and 0"
    expect summary(post_samples(crossing_at(26, 32h), not_before("01:00")))
      == "02:00 to 2040-01-02T08:00, skips 24 and 0, join_out_of_tolerance"
  })
}

test "it never passes over withdrawn time" {
  with_half_day(() => {
    first = post_samples(crossing_at(8), not_before("01:00"))
    expect summary(first) == "08:00 to 16:00, skips 96 and 0"
    announced = post_maneuver(clock("04:30"), clock("05:00"))
    expect officer().get(path_of(first)).text_at("status") == "voided"

    again = post_samples(crossing_at(8), not_before("01:00"))
    expect summary(again) == "02:00 to 16:00, skips 24 and 0, join_out_of_tolerance"
    expect maneuvers_of(path_of(again)) == "[{announced.body}]"
  })
}

test "a retry gets its first reply, even once there's nothing left to splice" {
  with_half_day(() => {
    body = upload_body(still(during("01:00", "09:00")), soon)
    careful = analyst().with_header("idempotency-key", "update-1")
    set_clock(clock("00:00"))
    first = careful.post("/satellites/G07/drafts", body)
    set_clock(clock("07:00"))
    expect refusal_of(post_draft(body)) == "422 nothing_to_splice"
    retry = careful.post("/satellites/G07/drafts", body)
    expect retry.status() == 201 and retry.body == first.body
  })
}

test "a splice that waits to be saved is stamped with the time that it was placed at" {
  with_half_day(() => {
    body = upload_body(still(during("01:00", "09:00")), soon)
    set_clock(clock("01:44:58"))
    scenarios.set_disk_fault(:slow(4s))
    (_, uploaded) = tasks.all(
      () => post_draft(body),
      () => {
        scenarios.wait(1s)
        post_draft(body)
      },
    )

    expect summary(uploaded) == "02:00 to 08:00, skips 12 and 12"
    expect json.decode<Moment>(uploaded.json_at("uploaded.at")) <= clock("01:45")
  })
}
