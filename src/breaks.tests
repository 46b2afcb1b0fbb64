import server/scenarios
import ./fixtures { clock }
import ./scenes {
  approve, fetch_spans, officer, position_at, post_maneuver, problems_of, refusal_of, set_clock,
  upload_resting, with_satellite,
}

with scenarios

fn near(start: Str, end: Str) -> Text { upload_resting(clock(start), clock(end)) }
fn far(start: Str, end: Str) -> Text { upload_resting(clock(start), clock(end), 26_005_000.0) }

fn expect_short_break(draft: Str, start: Str) {
  feed = fetch_spans().body
  expect problems_of(draft).map(problem => "{problem.kind} {problem.time}")
    == ["break_too_short {clock(start)}"]
  expect refusal_of(approve(draft)) == "409 break_too_short"
  expect officer().get(draft).text_at("status") == "open" and fetch_spans().body == feed
}

test "a draft can't jump away after a gap of a millisecond" {
  with_satellite(() => {
    expect approve(near("00:00", "04:00")).status() == 200
    expect_short_break(far("04:00:00.001", "08:00"), "04:00")
    expect position_at(clock("05:00")).text_at("reason") == "not_released"
  })
}

test "the break before a draft has to last a minute, however close the curves are" {
  with_satellite(() => {
    expect approve(near("00:00", "04:00")).status() == 200
    expect_short_break(near("04:00:59.999", "08:00"), "04:00")
    expect approve(far("04:01", "08:00")).status() == 200
  })
}

test "so does the break after it" {
  with_satellite(() => {
    expect approve(near("04:00", "08:00")).status() == 200
    expect_short_break(far("00:00", "03:59:30"), "03:59:30")
    expect approve(far("00:00", "03:59")).status() == 200
  })
}

test "the withdrawn end of a span that has begun is part of a break" {
  with_satellite(() => {
    expect approve(near("00:00", "02:00")).status() == 200
    set_clock(clock("01:00"))
    expect post_maneuver(clock("01:59:50")).status() == 201
    expect_short_break(far("02:00", "04:00"), "01:59:50")
    expect approve(far("02:00:50", "04:00")).status() == 200
  })
}
