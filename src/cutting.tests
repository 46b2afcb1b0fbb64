import ./fixtures { hour, hours, on_x, orbit, orbit_samples, rounded, sampled }

fn periods_up_to(end: Moment) -> List<Period> {
  cut(orbit_samples(Period { start: hour(0), end }), 2h, 10).map(stretch => stretch.period)
}

expect periods_up_to(hour(4)) == [hours(0, 2), hours(2, 4)]
expect periods_up_to(hour(5)) == [hours(0, 2), hours(2, 4), hours(4, 5)]
expect periods_up_to(hour(1)) == [hours(0, 1)]

test "an end that's too short for a curve joins the span before it" {
  end = hour(4) + each(5m, 50m)
  expect periods_up_to(end) == [hours(0, 2), Period { start: hour(2), end }]
}

test "so does a sliver, however many samples it has" {
  (left_over, count) = each((10m - 10s, 1), (10m, 2))
  samples = rounded(sampled(Period { start: hour(0), end: hour(2) + left_over }, 10s, orbit))
  expect cut(samples, 2h, 11).size == count
}

test "a curve needs more samples than it has coefficients" {
  samples = orbit_samples(hours(0, 4))
  expect cut(samples[..each(0, 1, 11)], 2h, 10) fails :too_few
  expect cut(samples, 1h, 10).size == 4
  expect cut(samples, 1h, each(11, 12)) fails e and e == :too_sparse(hours(0, 1))
  expect cut(samples, 1s, 3) fails :too_sparse(_)
}

test "each degree has its least number of steps, for a span and for an end" {
  degree = each(3..=20)
  steps = [4, 5, 6, 7, 8, 9, 10, 11, 13, 15, 17, 20, 23, 26, 29, 33, 37, 40][degree - 3]
  samples = orbit_samples(hours(0, 7))
  expect cut(samples[..steps], 5m * steps, degree) fails _
  expect cut(samples[..steps + 1], 5m * steps, degree).size == 1
  expect cut(samples[..2 * steps], 5m * steps, degree).size == 1
  expect cut(samples[..2 * steps + 1], 5m * steps, degree).size == 2
}

test "a hole in the samples is refused" {
  var samples = orbit_samples(hours(0, 6))
  samples.remove_range(30, 33)
  expect cut(samples, 2h, 10) fails e and e == :too_sparse(hours(2, 4))
}

test "a time that repeats or goes back is refused" {
  var samples = orbit_samples(hours(0, 2))
  samples[13].time = hour(each(0, 1))
  expect cut(samples, 2h, 10) fails e and e == :out_of_order(samples[13].time)
}

type Step = Int where 8 <= it <= 12

test "uneven samples are all used, and neighbors share one" (steps: [Step; 60], extra: u8) {
  samples = List.filled_by(61, i => Sample {
    time: hour(0) + 1s * steps[..i].sum(),
    position: on_x(F64(i)),
  })

  var used: List<Sample> = [samples[0]]
  for stretch in cut(samples, 1s * (70 + Int(extra)), 3) {
    expect stretch.samples.size >= 5 and stretch.samples.first() == used.last()
    expect stretch.period.start == used.last()?.time
    used.extend(stretch.samples[1..])
    expect stretch.period.end == used.last()?.time
  }

  expect used == samples
}
