import ./fixtures { hour, hours, on_x, orbit, orbit_samples, rounded, sampled }
import ./timeline { Timeline }
import ./tolerance { Join }

const limits = Tolerance { position_m: 0.05, join_position_m: 1e-6, join_velocity_m_per_s: 1e-9 }

fn fit_orbit(period: Period, shift_m: F64, neighbors: Neighbors = Neighbors {}) -> Fit {
  prediction = Prediction { samples: orbit_samples(period, shift_m), span_length: 2h, degree: 9 }
  propose(prediction, limits, _ => neighbors)
}

test "a day's curves meet each other to a micrometer" {
  fit = fit_orbit(hours(0, 24), 0.0)
  expect fit.spans.size == 12 and fit.first_miss(limits) is none
  for i in 1..12 {
    expect limits.allows_join(Join.between(fit.spans[i - 1], fit.spans[i]))
  }
}

// Replaces the middle one of three spans, and returns its two joins.
fn joins_of_replacement(shift_m: F64) -> [Join; 2] {
  released = fit_orbit(hours(0, 6), 0.0).spans
  fit = fit_orbit(hours(2, 4), shift_m, Neighbors { before: released[0], after: released[2] })
  expect fit.first_miss(limits) is none
  [Join.between(released[0], fit.spans[0]), Join.between(fit.spans[0], released[2])]
}

test "a small correction is blended in with no jump" {
  for join in joins_of_replacement(0.03) { expect limits.allows_join(join) }
}

test "a correction that's too large to blend in shows as a jump of its own size" {
  for join in joins_of_replacement(3.0) { expect (join.position_m - 3.0).abs() < 0.01 }
}

fn Timeline.publish(edit self, samples: [Sample], span_length: Duration, degree: Degree) {
  fit = propose(Prediction { samples, span_length, degree }, limits, period => @neighbors(period))
  @release(fit, none, limits, hour(-1))
}

type Step = Int where 1 <= it <= 30       // in seconds
type LeftOver = Int where 0 <= it <= 120  // in steps

test "a smooth orbit is released wherever it ends, and so is its sequel" (
  seconds: Step,
  left_over: LeftOver,
) {
  step = 1s * seconds
  end = hour(2) + step * left_over
  var timeline = Timeline()
  first = rounded(sampled(Period { start: hour(0), end }, step, orbit))
  timeline.publish(first, 2h, 10)
  start = first[first.size - 1].time
  timeline.publish(rounded(sampled(Period { start, end: start + 2h }, 5m, orbit)), 2h, 10)
}

// The fit of as few of the first samples as are accepted.
fn thinnest_fit(samples: [Sample], degree: Degree) -> Fit {
  for count in 0..=samples.size {
    prediction = Prediction { samples: samples[..count], span_length: 2h, degree }
    return propose(prediction, limits, _ => Neighbors {}) catch _ { continue }
  }

  panic("these are enough for any degree")
}

type Jitter = Int where 0 <= it <= 2  // in fifths of a step

test "the fewest positions that are accepted settle the path between them" (
  degree: Degree,
  jitters: [Jitter; 60]?,
  start_minute: u16,
) {
  // Even a cubic follows the orbit for this minute, so any error comes from the rounding.
  exact = List.filled_by(60, i => {
    time = hour(0) + 1m * Int(start_minute) + 1s * i + 200ms * (jitters else [0; 60])[i]
    Sample { time, position: orbit(time) }
  })

  [curve] = thinnest_fit(rounded(exact), degree).spans else panic("it's one span")
  for i in 0..=500 {
    time = curve.period.start + curve.period.length() * i / 500
    expect (curve.motion_at(time).position - orbit(time)).length() <= limits.position_m
  }
}

// These follow two hours of the orbit to a millimeter.
type SmoothDegree = Int where 10 <= it <= 20
type Spare = Int where 0 <= it <= 11     // how many more positions than the degree needs
type Offset = Int where -30 <= it <= 30  // in centimeters
type Halvings = Int where 0 <= it <= 16

test "blending keeps a curve near the predicted path, between the positions too" (
  degree: SmoothDegree,
  spare: Spare,
  offset: Offset,
  halvings: Halvings,
  is_at_start: Bool,
) {
  // The neighbor is on a path that's off in position, and by up to 1 m/s in velocity.
  (period, steps) = (hours(2, 4), cutting.min_steps(degree) + spare)
  (beside, join) = if is_at_start { (hours(0, 2), hour(2)) } else { (hours(4, 6), hour(4)) }
  other_path = orbit_samples(beside, F64(offset) / 100.0).map(sample => {
    drift_m = 0.5.powi(halvings) * (sample.time - join).float_seconds()
    Sample { ..sample, position: sample.position + on_x(drift_m) }
  })

  neighbor = least_squares.fit_free(beside, other_path, 12)
  step = 1s * (7200 / steps)
  samples = List.filled_by(steps + 1, i => {
    time = if is_at_start { period.start + step * i } else { period.end - step * (steps - i) }
    Sample { time, position: orbit(time) }
  })

  neighbors = if is_at_start {
    Neighbors { before: neighbor }
  } else {
    Neighbors { after: neighbor }
  }

  [curve] = propose(Prediction { samples, span_length: 2h, degree }, limits, _ => neighbors).spans
    else panic("it's one span")
  for i in 0..=500 {
    time = curve.period.start + curve.period.length() * i / 500
    expect (curve.motion_at(time).position - orbit(time)).length() < 1.05 * limits.position_m
  }

  // A small difference is still blended in.
  if offset.abs() <= 1 and halvings >= 14 {
    jump = if is_at_start { Join.between(neighbor, curve) } else { Join.between(curve, neighbor) }
    expect limits.allows_join(jump)
  }
}

test "the wildest positions still give finite curves" (heights: [i8; 81], degree: Degree) {
  for step in [1us, 24h * 50_000] {
    samples = List.filled_by(81, i => {
      Sample { time: hour(0) + step * i, position: on_x(F64(heights[i]) / 128.0 * 1e10) }
    })

    prediction = Prediction { samples, span_length: step * cutting.min_steps(degree), degree }
    fit = propose(prediction, limits, _ => Neighbors {})
    expect fit.spans.all(span => span.is_finite() and fit.between_m(span).is_finite())
  }
}
