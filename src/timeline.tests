import ./fixtures { hour, hours, resting }

const limits = Tolerance { position_m: 5.0, join_position_m: 1.0, join_velocity_m_per_s: 1.0 }

// Four spans, from hour 10 to hour 18, all at 0.
fn released() -> Timeline {
  var timeline = Timeline()
  timeline.release(resting(10, 18, 0.0), none, limits, hour(9))
  timeline
}

fn Timeline.heights(self) -> List<F64> { @spans.map(span => span.coefficients[0].x) }

fn expect_refusal(fit: Fit, now: Moment, kind: ProblemKind, at_hour: Int) {
  var timeline = released()
  expect timeline.release(fit, none, limits, now) fails e
    and e == Problem { kind, time: hour(at_hour) }
  expect timeline == released()
}

test "a release replaces just the spans in its period, and may run past them" {
  var timeline = released()
  timeline.release(resting(12, 14, 1.0), none, limits, hour(12) - 1m - 1us)
  expect timeline.heights() == [0.0, 1.0, 0.0, 0.0]
  timeline.release(resting(16, 20, -1.0), none, limits, hour(13))
  expect timeline.heights() == [0.0, 1.0, 0.0, -1.0, -1.0]
}

test "a span can't be replaced from a minute before it begins" {
  expect_refusal(resting(12, 16, 0.0), hour(12) - each(1m, 1us), :already_begun, 12)
  expect_refusal(resting(12, 16, 0.0), hour(each(12, 13, 30)), :already_begun, 12)
}

test "a span can't be replaced in part" {
  expect_refusal(resting(17, 19, 0.0), hour(0), :splits_span, 17)
  expect_refusal(resting(11, 13, 0.0), hour(0), :splits_span, 11)
  var short = resting(12, 14, 0.0).spans[0]
  short.period = hours(12, 13)
  expect_refusal(Fit { spans: [short], samples: [] }, hour(0), :splits_span, 13)
}

test "a stray position is refused" {
  fit = Fit { spans: resting(12, 14, 0.0).spans, samples: resting(12, 14, 5.1).samples }
  expect_refusal(fit, hour(9), :position_out_of_tolerance, 12)
}

test "a jump is refused at a draft's start, at its end or inside it" {
  expect_refusal(resting(18, 20, 1.1), hour(9), :join_out_of_tolerance, 18)
  expect_refusal(resting(10, 12, 1.1), hour(9), :join_out_of_tolerance, 12)
  broken = Fit { spans: resting(20, 22, 0.0).spans + resting(22, 24, 1.1).spans, samples: [] }
  expect_refusal(broken, hour(9), :join_out_of_tolerance, 22)
}

test "there's no join across a gap" { expect released().joins(resting(20, 22, 500.0)).is_empty() }

test "ended spans are handed over, and setting the clock back doesn't reopen their time" {
  var timeline = released()
  timeline.release(resting(18, 20, 0.0), none, limits, hour(14))
  expect timeline.take_ended() == resting(10, 14, 0.0).spans
  expect timeline.spans == resting(14, 20, 0.0).spans
  expect timeline.release(resting(10, 12, 0.0), none, limits, hour(9)) fails Problem {
    kind: :already_begun,
    ..,
  }
}

test "only spans that haven't ended count against the quota" {
  var timeline = Timeline { spans: resting(10, 40_010, 0.0).spans }
  one_more = resting(40_010, 40_012, 0.0)
  expect timeline.release(one_more, none, limits, hour(11)) fails Problem {
    kind: :too_many_spans,
    ..,
  }

  timeline.release(resting(12, 14, 0.0), none, limits, hour(11))
  timeline.release(one_more, none, limits, hour(12))
}

fn Timeline.withdrawn_hours(self) -> List<Int> {
  List.filled_by(24, i => i).filter(i => @withdrawal_at(hour(i)) is not none)
}

test "a maneuver withdraws the whole of each future span that it overlaps" {
  var timeline = released()
  expect timeline.withdraw(each(hours(13, 15), hours(12, 16)), "burn", hour(9)) == hours(12, 16)
  expect timeline.spans.map(span => span.period) == [hours(10, 12), hours(16, 18)]
  expect timeline.withdrawn_hours() == [12, 13, 14, 15]
}

test "a replacement brings back only its own period, and has to meet the spans that stayed" {
  var timeline = released()
  _ = timeline.withdraw(hours(12, 20), "first", hour(9))
  _ = timeline.withdraw(hours(15, 17), "second", hour(9))
  timeline.release(resting(14, 16, 500.0), none, limits, hour(9))
  expect timeline.withdrawn_hours() == [12, 13, 16, 17, 18, 19]
  expect timeline.problems(resting(12, 14, 500.0), none, limits, hour(9))
    == [Problem { kind: :join_out_of_tolerance, time: hour(12) }]
}

test "a span that has begun stays, and the next needn't meet its withdrawn end" {
  var timeline = released()
  expect timeline.withdraw(hours(11, 18), "burn", hour(10)) == hours(11, 18)
  expect timeline.spans == resting(10, 12, 0.0).spans
  expect timeline.release(resting(11, 13, 0.0), none, limits, hour(10)) fails Problem {
    kind: :splits_span,
    ..,
  }

  timeline.release(resting(12, 18, 500.0), none, limits, hour(10))
  expect timeline.withdrawn_hours() == [11]
}

test "a short maneuver withdraws the rest of a span that has begun" {
  var timeline = released()
  burn = Period { start: hour(11), end: hour(11) + 5m }
  expect timeline.withdraw(burn, "burn", hour(10)) == hours(11, 12)
}

type Offset = Int where 0 <= it <= 9
type Length = Int where 1 <= it <= 3
type Step = hour_passes | upload(Offset, Length) | maneuver(Offset, Length)

// A plain model, hour by hour: when that hour's span starts, and whether the hour is withdrawn.
data Cell { span_start: Int? = none, is_withdrawn: Bool = false }

fn release_in_model(edit cells: List<Cell>, start: Int, end: Int, now: Int) -> Bool {
  splits = cells[start].span_start == start - 1 or cells[end].span_start == end - 1
  if start <= now or splits { return false }
  for at in start..end { cells[at] = Cell { span_start: at - (at - start) % 2 } }
  true
}

fn withdraw_in_model(edit cells: List<Cell>, start: Int, end: Int, now: Int) {
  affected = cells[start..end].filter_map(cell => cell.span_start)
  for at in 0..cells.size {
    if start <= at < end { cells[at].is_withdrawn = true }
    span_start = cells[at].span_start else continue
    if not affected.has(span_start) { continue }
    if span_start > now {
      cells[at] = Cell { is_withdrawn: true }
    } else if at >= start {
      cells[at].is_withdrawn = true
    }
  }
}

test "any run of releases and maneuvers matches the model" (steps: List<Step>) {
  var timeline = Timeline(), archive = List<Span>(), now = 0
  var cells = List.filled(steps.size + 20, Cell {})
  for step in steps {
    match step {
      :hour_passes => now += 1
      :upload(offset, length) => {
        (start, end) = (now + offset, now + offset + 2 * length)
        var was_released = true
        timeline.release(resting(start, end, 0.0), none, limits, hour(now)) catch _ {
          was_released = false
        }

        expect was_released == release_in_model(edit cells, start, end, now)
      }
      :maneuver(offset, length) => {
        _ = timeline.withdraw(hours(now + offset, now + offset + length), "burn", hour(now))
        withdraw_in_model(edit cells, now + offset, now + offset + length, now)
      }
    }

    archive += timeline.take_ended()
  }

  for at, cell in cells {
    covering = (archive + timeline.spans).filter(span => span.period.has(hour(at)))
    expect covering.size <= 1
    expect covering.first()?.period.start == cell.span_start.map(start => hour(start))
    expect (timeline.withdrawal_at(hour(at)) is not none) == cell.is_withdrawn
  }
}
