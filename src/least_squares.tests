import ./cutting
import ./fixtures { hour, hours, on_x, orbit, orbit_samples, span_on_x }

test "a polynomial is recovered from its samples" (weights: [i16; 21], degree: Degree) {
  period = hours(0, 4)
  original = span_on_x(period, weights[..degree + 1].map(weight => F64(weight)))
  samples = orbit_samples(period)
    .map(sample => Sample { ..sample, position: original.motion_at(sample.time).position })
  (first, last) = (original.motion_at(period.start), original.motion_at(period.end))
  for fitted in [
    fit_free(period, samples, degree),
    fit_pinned(period, samples, degree, first, last),
  ] {
    expect fitted.coefficients.size == degree + 1
    for k in 0..=degree {
      expect (fitted.coefficients[k] - original.coefficients[k]).length() < 1e-6
    }
  }
}

test "no change to a coefficient brings a free curve closer" (heights: [i16; 13]) {
  samples = List.filled_by(13, i => Sample { time: hour(i), position: on_x(F64(heights[i])) })
  fitted = fit_free(hours(0, 12), samples, 5)
  for k in 0..=5 {
    for nudge in [-0.01, 0.01] {
      var other = copy fitted
      other.coefficients[k].x += nudge
      expect squared_error(other, samples) > squared_error(fitted, samples)
    }
  }
}

fn squared_error(curve: Span, samples: [Sample]) -> F64 {
  samples.sum(sample => sample.error_m(curve).powi(2))
}

test "a pinned curve keeps its ends, whatever the samples say" {
  first = Motion { position: on_x(10.0), velocity: on_x(-3.0) }
  last = Motion { position: on_x(-50.0), velocity: on_x(7.0) }
  fitted = fit_pinned(hours(0, 2), orbit_samples(hours(0, 2)), each(3..=20), first, last)
  for (time, wanted) in [(hour(0), first), (hour(2), last)] {
    expect (fitted.motion_at(time).position - wanted.position).length() < 1e-5
    expect (fitted.motion_at(time).velocity - wanted.velocity).length() < 1e-7
  }
}

test "two hours of an orbit fit to a millimeter, even between the samples" {
  fitted = fit_free(hours(0, 2), orbit_samples(hours(0, 2)), each(10..=20))
  for minute in 0..=120 {
    time = hour(0) + 1m * minute
    expect (fitted.motion_at(time).position - orbit(time)).length() < 0.001
  }
}

// The closest curve by another method. It builds polynomials that are orthogonal over the samples,
// from their values there and at the other times, and adds up the samples' share of each.
fn plain_curve(samples: [Sample], degree: Int, other_seconds: [F64]) -> List<Vector> {
  seconds = samples.map(sample => (sample.time - hour(0)).float_seconds()) + other_seconds
  var basis = List<List<F64>>(), curve = List.filled(other_seconds.size, zero)
  for _ in 0..=degree {
    var values = List.filled_by(seconds.size, i => {
      if basis.last() is some(previous) { seconds[i] * previous[i] } else { 1.0 }
    })

    for earlier in basis + basis {  // The second pass takes out the first one's rounding.
      overlap = dot(values, earlier, samples.size)
      for i in 0..values.size { values[i] -= overlap * earlier[i] }
    }

    norm = dot(values, values, samples.size).sqrt()
    values = values.map(value => value / norm)
    var share = zero
    for i, sample in samples { share += sample.position.scale(values[i]) }
    for i in 0..curve.size { curve[i] += share.scale(values[samples.size + i]) }
    basis.push(values)
  }

  curve
}

fn dot(one: [F64], other: [F64], count: Size) -> F64 {
  List.filled_by(count, i => one[i] * other[i]).sum()
}

type Spare = Int where 0 <= it <= 20
type Step = Int where 8 <= it <= 12  // in seconds

test "`between_m` is the greatest distance between two plain curves, halfway between samples" (
  degree: Degree,
  spare: Spare,
  steps: [Step; 60],
  offsets: [(i8, i8, i8); 61],
) {
  samples = List.filled_by(cutting.min_steps(degree) + spare + 1, i => {
    (time, (x, y, z)) = (hour(0) + 1s * steps[..i].sum(), offsets[i])
    Sample { time, position: orbit(time) + Vector { x: F64(x), y: F64(y), z: F64(z) } }
  })

  halfway = List.filled_by(samples.size - 1, i => F64(steps[..i].sum()) + F64(steps[i]) / 2.0)
  lower = plain_curve(samples, degree, halfway)
  higher = plain_curve(samples, degree + 1, halfway)
  distances = List.filled_by(halfway.size, i => (higher[i] - lower[i]).length())
  period = Period { start: hour(0), end: samples[samples.size - 1].time }
  expect distances.max() is some(greatest)
    and (between_m(period, samples, degree) - greatest).abs() < 1e-5
}
