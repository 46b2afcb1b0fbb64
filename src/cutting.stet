// Cuts a prediction into the stretches that each get a curve.
import ./least_squares { Degree }
import ./period { Period }
import ./tolerance { Sample }

// Its samples include one at each end of its period, so that no curve is extrapolated.
pub data Stretch { period: Period, samples: List<Sample> }

pub type Unfittable = too_few | out_of_order(Moment) | too_sparse(Period)

// Each stretch ends at the last sample within `span_length` of its start. If what's left at the end
// is too short for a curve, it's added to the stretch before it.
pub fn cut(samples: [Sample], span_length: Duration, degree: Degree) -> List<Stretch> {
  claim if succeeds {
    result.first()?.period.start == samples[0].time
      and result.last()?.period.end == samples[samples.size - 1].time
  }

  check_count_and_order(samples, degree)
  var stretches = List<Stretch>(), first = 0
  while first < samples.size - 1 {
    invariant if stretches.is_empty() {
      first == 0
    } else {
      stretches[0].period.start == samples[0].time
        and stretches.last()?.period.end == samples[first].time
    }

    rest = samples[first..]
    own = rest[..next_size(rest, span_length, degree)]
    period = Period { start: own[0].time, end: own[own.size - 1].time }
    if not is_dense(own, degree) { fail Unfittable.too_sparse(period) }
    stretches.push(Stretch { period, samples: own })
    first += own.size - 1
  }

  stretches
}

pub fn check_count_and_order(samples: [Sample], degree: Degree) {
  if samples.size < degree + 2 { fail Unfittable.too_few }
  for i in 1..samples.size {
    if samples[i].time <= samples[i - 1].time { fail Unfittable.out_of_order(samples[i].time) }
  }
}

fn next_size(rest: [Sample], span_length: Duration, degree: Degree) -> Int {
  size = 2 + rest[2..].partition_point(sample => sample.time - rest[0].time <= span_length)
  left_over = rest[size - 1..]
  is_stub = duration_of(left_over) < span_length and not is_dense(left_over, degree)

  // However many samples a sliver has, their rounding swamps its velocity, and the spans beside it
  // would be pinned to that. Adding one to a stretch costs a smooth orbit under thrice the error.
  is_sliver = duration_of(left_over) < duration_of(rest[..size]) / (degree + 1)
  if is_stub or is_sliver { rest.size } else { size }
}

// With fewer samples, or with a hole among them, a curve could match them all and still be far off
// in between. Its errors would then tell the officer nothing.
fn is_dense(samples: [Sample], degree: Degree) -> Bool {
  longest_step = duration_of(samples) / min_steps(degree)
  every i in 1..samples.size { samples[i].time - samples[i - 1].time <= longest_step }
}

// A curve magnifies its samples' rounding near its ends. Keeping that small takes a number of steps
// that grows with the square of the degree.
pub fn min_steps(degree: Degree) -> Int { max(degree + 1, (degree * degree).ceil_div(10)) }

fn duration_of(samples: [Sample]) -> Duration { samples[samples.size - 1].time - samples[0].time }
