import ./fixtures { hour, hours, on_x, orbit, orbit_samples, span_on_x }

test "a polynomial is recovered from its samples" (weights: [i16; 21], degree: Degree) {
  period = hours(0, 4)
  original = span_on_x(period, weights[..degree + 1].map(weight => F64(weight)))
  samples = orbit_samples(period)
    .map(sample => Sample { ..sample, position: original.motion_at(sample.time).position })
  (first, last) = (original.motion_at(period.start), original.motion_at(period.end))
  for fitted in [
    fit_free(period, samples, degree),
    fit_pinned(period, samples, degree, first, last),
  ] {
    expect fitted.coefficients.size == degree + 1
    for k in 0..=degree {
      expect (fitted.coefficients[k] - original.coefficients[k]).length() < 1e-6
    }
  }
}

test "no change to a coefficient brings a free curve closer" (heights: [i16; 13]) {
  samples = List.filled_by(13, i => Sample { time: hour(i), position: on_x(F64(heights[i])) })
  fitted = fit_free(hours(0, 12), samples, 5)
  for k in 0..=5 {
    for nudge in [-0.01, 0.01] {
      var other = copy fitted
      other.coefficients[k].x += nudge
      expect squared_error(other, samples) > squared_error(fitted, samples)
    }
  }
}

fn squared_error(curve: Span, samples: [Sample]) -> F64 {
  samples.sum(sample => sample.error_m(curve).powi(2))
}

test "a pinned curve keeps its ends, whatever the samples say" {
  first = Motion { position: on_x(10.0), velocity: on_x(-3.0) }
  last = Motion { position: on_x(-50.0), velocity: on_x(7.0) }
  fitted = fit_pinned(hours(0, 2), orbit_samples(hours(0, 2)), each(3..=20), first, last)
  for (time, wanted) in [(hour(0), first), (hour(2), last)] {
    expect (fitted.motion_at(time).position - wanted.position).length() < 1e-5
    expect (fitted.motion_at(time).velocity - wanted.velocity).length() < 1e-7
  }
}

test "two hours of an orbit fit to a millimeter, even between the samples" {
  fitted = fit_free(hours(0, 2), orbit_samples(hours(0, 2)), each(10..=20))
  for minute in 0..=120 {
    time = hour(0) + 1m * minute
    expect (fitted.motion_at(time).position - orbit(time)).length() < 0.001
  }
}
