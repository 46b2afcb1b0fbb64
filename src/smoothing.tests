import ./fixtures { hour, hours, on_x, orbit_samples, rounded_samples }
import ./timeline { Timeline }
import ./tolerance { Join }

const limits = Tolerance { position_m: 0.05, join_position_m: 1e-6, join_velocity_m_per_s: 1e-9 }

fn fit_orbit(period: Period, shift_m: F64, neighbors: Neighbors = Neighbors {}) -> Fit {
  prediction = Prediction { samples: orbit_samples(period, shift_m), span_length: 2h, degree: 9 }
  propose(prediction, limits, _ => neighbors)
}

test "a day's curves meet each other to a micrometer" {
  fit = fit_orbit(hours(0, 24), 0.0)
  expect fit.spans.size == 12 and fit.first_miss(limits) is none
  for i in 1..12 {
    expect limits.allows_join(Join.between(fit.spans[i - 1], fit.spans[i]))
  }
}

// Replaces the middle one of three spans, and returns its two joins.
fn joins_of_replacement(shift_m: F64) -> [Join; 2] {
  released = fit_orbit(hours(0, 6), 0.0).spans
  fit = fit_orbit(hours(2, 4), shift_m, Neighbors { before: released[0], after: released[2] })
  expect fit.first_miss(limits) is none
  [Join.between(released[0], fit.spans[0]), Join.between(fit.spans[0], released[2])]
}

test "a small correction is blended in with no jump" {
  for join in joins_of_replacement(0.03) { expect limits.allows_join(join) }
}

test "a correction that's too large to blend in shows as a jump of its own size" {
  for join in joins_of_replacement(3.0) { expect (join.position_m - 3.0).abs() < 0.01 }
}

fn Timeline.publish(edit self, samples: [Sample], span_length: Duration, degree: Degree) {
  fit = propose(Prediction { samples, span_length, degree }, limits, period => @neighbors(period))
  @release(fit, limits, hour(-1))
}

type Step = Int where 1 <= it <= 30       // in seconds
type LeftOver = Int where 0 <= it <= 120  // in steps

test "a smooth orbit is released wherever it ends, and so is its sequel" (
  seconds: Step,
  left_over: LeftOver,
) {
  step = 1s * seconds
  end = hour(2) + step * left_over
  var timeline = Timeline()
  first = rounded_samples(Period { start: hour(0), end }, step)
  timeline.publish(first, 2h, 10)
  start = first[first.size - 1].time
  timeline.publish(rounded_samples(Period { start, end: start + 2h }, 5m), 2h, 10)
}

test "the wildest positions still give finite curves" (heights: [i8; 43], degree: Degree) {
  for step in [1us, 24h * 50_000] {
    samples = List.filled_by(43, i => {
      Sample { time: hour(0) + step * i, position: on_x(F64(heights[i]) / 128.0 * 1e10) }
    })

    prediction = Prediction { samples, span_length: step * (degree + 1), degree }
    expect propose(prediction, limits, _ => Neighbors {}).spans.all(span => span.is_finite())
  }
}
