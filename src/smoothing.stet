// Proposes the curves for a prediction. A release measures every join for itself, and the error at
// every position. What blending does to a curve between the positions is only looked at here.
import ./cutting
import ./fit { Fit }
import ./least_squares { Degree }
import ./period { Period }
import ./span { Motion, Span }
import ./tolerance { Sample, Tolerance }

pub data Prediction { samples: List<Sample>, span_length: Duration, degree: Degree }

// The released spans that a prediction's two ends have to meet.
pub data Neighbors { before: Span? = none, after: Span? = none }

// Pins the curves so that they meet each other and the neighbors in both position and velocity. If
// that pulls them too far from the path, each is fitted alone, and the joins then show the jumps.
pub fn propose(
  prediction: Prediction,
  tolerance: Tolerance,
  neighbors_of: fn(Period) -> Neighbors,
) -> Fit {
  // No supplied position is dropped, so a release checks them all.
  claim if succeeds { identical(result.samples, prediction.samples) }

  // It runs from the first of them to the last.
  claim if succeeds {
    prediction.samples.first()?.time == result.period().start
      and prediction.samples.last()?.time == result.period().end
  }

  Prediction { samples, span_length, degree } = prediction
  stretches = cutting.cut(samples, span_length, degree)
  alone = stretches.map(stretch => least_squares.fit_free(stretch.period, stretch.samples, degree))
  free = Fit { spans: alone, samples }
  pins = meeting_points(free.spans, neighbors_of(free.period()))
  pinned = List.filled_by(stretches.size, i => {
    least_squares.fit_pinned(
      stretches[i].period,
      stretches[i].samples,
      degree,
      pins[i],
      pins[i + 1],
    )
  })

  smooth = Fit { spans: pinned, samples }
  is_faithful = smooth.first_miss(tolerance) is none and stays_near(smooth, free, tolerance)
  if is_faithful { smooth } else { free }
}

// A pinned curve can match every sample, and still swing far out between two of them to meet its
// neighbor. There the free curve stands in for the path, give or take its own error.
fn stays_near(smooth: Fit, free: Fit, tolerance: Tolerance) -> Bool {
  for i, span in free.spans {
    swing_m = least_squares.greatest_distance(smooth.spans[i], span)
    own_m = free.errors_m(span).max() else panic("a span has a sample at each end")
    if not tolerance.allows_error(swing_m - own_m) { return false }
  }

  true
}

// The motion at the start of each span, and at the end of the last.
fn meeting_points(free: [Span], neighbors: Neighbors) -> List<Motion> {
  (first, last) = (free[0], free[free.size - 1])
  var points: List<Motion> = [(neighbors.before else first).motion_at(first.period.start)]
  for i in 1..free.size {
    time = free[i].period.start
    points.push(halfway(free[i - 1].motion_at(time), free[i].motion_at(time)))
  }

  points.push((neighbors.after else last).motion_at(last.period.end))
  points
}

fn halfway(one: Motion, other: Motion) -> Motion {
  Motion {
    position: one.position.mix(other.position, 0.5),
    velocity: one.velocity.mix(other.velocity, 0.5),
  }
}
