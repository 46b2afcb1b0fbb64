import ./fixtures { hour, hours, span_on_x }

// T_k(cos a) = cos(k a), whose slope is k sin(k a) / sin(a).
test "each term follows the definition of its Chebyshev polynomial" {
  (k, minute) = (each(0..=20), each(1, 37, 60, 119))
  span = span_on_x(hours(0, 2), List.filled_by(21, i => if i == k { 1.0 } else { 0.0 }))
  angle = (F64(minute) / 60.0 - 1.0).acos()
  motion = span.motion_at(hour(0) + 1m * minute)
  expect (motion.position.x - (F64(k) * angle).cos()).abs() < 1e-12
  expect (motion.velocity.x - F64(k) * (F64(k) * angle).sin() / angle.sin() / 3600.0).abs() < 1e-12
}

test "a span can be read at both of its ends" {
  span = span_on_x(hours(0, 2), [100.0, 10.0, 1.0])
  expect span.motion_at(hour(0)).position.x == 91.0
  expect span.motion_at(hour(2)).position.x == 111.0
}
