import json
import server/scenarios
import ./fixtures { clock, hour, hours, resting, still, tick, ticks }
import ./scenes {
  approve, expect_only_problem, fetch_spans, maneuvers_of, position_at, post_maneuver, problems_of,
  set_clock, upload_samples, upload_still, with_satellite,
}
import ./tolerance { Tolerance }

with scenarios

const far_x = 26_005_000.0  // 5 km from where `upload_still` has it by default

fn expect_short_break(draft: Str, start: Str) {
  expect_only_problem(draft, :break_too_short, clock(start))
}

test "a draft can't jump away after a gap of a millisecond" {
  with_satellite(() => {
    expect approve(upload_still("00:00", "04:00")).status() == 200
    expect_short_break(upload_still("04:00:00.001", "08:00", far_x), "04:00")
    expect position_at(clock("05:00")).text_at("reason") == "not_released"
  })
}

test "the break before a draft has to last a minute, however close the curves are" {
  with_satellite(() => {
    expect approve(upload_still("00:00", "04:00")).status() == 200
    expect_short_break(upload_still("04:00:59.999", "08:00"), "04:00")
    expect approve(upload_still("04:01", "08:00", far_x)).status() == 200
  })
}

test "so does the break after it" {
  with_satellite(() => {
    expect approve(upload_still("04:00", "08:00")).status() == 200
    expect_short_break(upload_still("00:00", "03:59:30", far_x), "03:59:30")
    expect approve(upload_still("00:00", "03:59", far_x)).status() == 200
  })
}

test "the withdrawn end of a span that has begun is part of a break" {
  with_satellite(() => {
    expect approve(upload_still("00:00", "02:00")).status() == 200
    set_clock(clock("01:00"))
    announced = post_maneuver(clock("01:59:50"))
    (early, late) =
      (upload_still("02:00", "04:00", far_x), upload_still("02:00:50", "04:00", far_x))
    for draft in [early, late] { expect maneuvers_of(draft) == "[{announced.body}]" }
    expect_short_break(early, "01:59:50")
    expect approve(late).status() == 200
  })
}

// The tests below count time in ticks of 20 seconds, so a break has to last three of them.
fn tick_of(time: json.Node) -> Int { (time.decode<Moment>() - tick(0)) / 20s }

type Lead = Int where 4 <= it <= 12  // from now, and so over a minute away
type Ticks = Int where 1 <= it <= 6
type Length = Int where 1 <= it <= 3
type Kilometers = Int where 0 <= it <= 1

type Action =
  | publish(Lead, Length, Kilometers)
  | maneuver(Ticks, Length?)
  | time_passes(Ticks)
  | clock_set_back(Ticks)

type Actions = List<Action> where it.size <= 12

// A draft of one span, in which the satellite stands still.
fn upload_ticks(start: Int, end: Int, km: Kilometers) -> Text {
  upload_samples(still(ticks(start, end), 5s, 1000.0 * F64(km)), `"degree":3,`)
}

// Calls `on_release` with the first and the end tick of each draft that goes out.
fn play(actions: [Action], on_release: fn(Int, Int)) {
  var now = 0
  for action in actions {
    set_clock(tick(now) + 1s)
    match action {
      :publish(lead, length, km) => {
        (start, end) = (now + lead, now + lead + length)
        if approve(upload_ticks(start, end, km)).status() == 200 { on_release(start, end) }
      }
      :maneuver(lead, length) => {
        end = length.map(count => tick(now + lead + count))
        expect post_maneuver(tick(now + lead), end).status() == 201
      }
      :time_passes(count) => now += count
      :clock_set_back(count) => {
        // An open store's time stands still through a step back of up to a minute.
        now -= count
        scenarios.kill()
        set_clock(tick(now))
        scenarios.start([])
      }
    }
  }
}

data Fetched { start: Int, usable_until: Int, end: Int, x: F64 }

fn fetch_all() -> List<Fetched> {
  feed = json.parse(fetch_spans("from={clock("00:00")}").body)
  feed.at("spans").items().map(span => Fetched {
    start: tick_of(span.at("period").at("start")),
    usable_until: tick_of(span.at("usable_until")),
    end: tick_of(span.at("period").at("end")),
    x: span.at("x").item(0).float().round(),
  })
}

// Each tick at which a receiver has a position, with its x.
fn readings(spans: [Fetched]) -> List<(Int, F64)> {
  spans.flat_map(
    span => List.filled_by(span.usable_until - span.start, i => (span.start + i, span.x))
  )
}

test "no release makes a receiver jump without a minute's break" (actions: Actions) {
  set_time_limit(120s)
  with_satellite(() => {
    play([Action.publish(6, 3, 0)] + actions, (start, end) => {
      seen = readings(fetch_all())
      for i in 1..seen.size {
        ((last, from_x), (first, to_x)) = (seen[i - 1], seen[i])
        if first >= start and last < end { expect from_x == to_x or first - last > 3 }
      }
    })
  })
}

// The start of a draft's first short break, going only by what a subscriber is told.
fn short_break(spans: [Fetched], start: Int, end: Int) -> Int? {
  available = readings(spans).map(reading => reading.0)
  if available.last_where(at => at < start) is some(last)
      and start - (last + 1) is 1 | 2
      and not spans.any(span => span.start < start < span.end) {
    return last + 1
  }

  first = try available.first_where(at => at >= end)
  is_short = first - end is 1 | 2 and not spans.any(span => span.start < end < span.end)
  if is_short { end } else { none }
}

// After the actions, this previews a draft at each tick, including those that are past.
fn compare_breaks(actions: [Action], length: Length) {
  with_satellite(() => {
    play(actions, (_, _) => {})
    spans = fetch_all()
    for start in 2..18 {
      listed = problems_of(upload_ticks(start, start + length, 0))
        .filter(problem => problem.kind is :break_too_short)
      expect listed.size <= 1
      expect listed.first()?.time == short_break(spans, start, start + length).map(at => tick(at))
    }
  })
}

test "a preview lists just the first short break" (actions: Actions, length: Length) {
  set_time_limit(120s)
  compare_breaks([Action.publish(6, 3, 0), :publish(9, 1, 0)] + actions, length)
}

test "a break runs through spans that are wholly withdrawn, and into the archive" {
  withdrawing: List<Action> = [
    :publish(6, 3, 0),
    :publish(9, 1, 0),
    :publish(12, 1, 0),
    :time_passes(6),
    :maneuver(each(1, 3), 3),
  ]

  archiving: List<Action> = [:time_passes(6), :time_passes(6), :maneuver(6, 1)]
  compare_breaks(withdrawing + archiving[..each(0, 3)], 1)
}

test "a short break is listed once, after a jump" {
  with_satellite(() => {
    expect approve(upload_still("00:00", "02:00")).status() == 200
    expect approve(upload_still("04:00", "06:00")).status() == 200
    expect_short_break(upload_still("02:00:30", "03:59:59.999999"), "02:00")
    expect problems_of(upload_still("02:00", "03:59:59.999999", far_x)).map(problem => problem.kind)
      == [:join_out_of_tolerance, :break_too_short]
  })
}

test "the gaps beside a period reach to the nearest spans" {
  limits = Tolerance { position_m: 5.0, join_position_m: 1.0, join_velocity_m_per_s: 1.0 }
  var timeline = Timeline()
  for fit in [resting(10, 18, 0.0), resting(24, 26, 0.0)] {
    timeline.release(fit, none, limits, hour(9))
  }

  expect gaps_around(State {}, "G07", timeline, hours(20, 22)) == [hours(18, 20), hours(22, 24)]
  expect gaps_around(State {}, "G07", timeline, hours(18, 24)).is_empty()
}
