import ./fixtures { hour, hours, span_on_x }

const limits = Tolerance { position_m: 5.0, join_position_m: 2.0, join_velocity_m_per_s: 1.0 }

test "an error is a straight-line distance, and may equal the tolerance" {
  sample = Sample { time: hour(1), position: Vector { x: 7.0, y: 3.0, z: -4.0 } }
  expect sample.error_m(span_on_x(hours(0, 2), [7.0])) == 5.0
  expect limits.allows_error(5.0) and not limits.allows_error(5.000001)
}

fn may_follow_rest(coefficients: [F64]) -> Bool {
  limits.allows_join(
    Join.between(span_on_x(hours(0, 2), [0.0]), span_on_x(hours(2, 4), coefficients))
  )
}

test "a join is judged by its jump in position" {
  expect may_follow_rest([-2.0]) and not may_follow_rest([-2.001])
}

test "a join is judged by its jump in velocity" {
  expect may_follow_rest([3600.0, 3600.0]) and not may_follow_rest([3601.0, 3601.0])
}

test "a value that isn't a number is never within tolerance" {
  nan = (-1.0).sqrt()
  expect not limits.allows_error(nan) and not may_follow_rest([nan])
}
