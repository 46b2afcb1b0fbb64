import ./fixtures { hour, hours }

expect hours(1, 2).has(hour(1)) and not hours(1, 2).has(hour(2))

test "overlapping and covering agree with the moments that each period has" {
  (start, length) = (each(0..7), each(1..6))
  (fixed, other) = (hours(2, 5), hours(start, start + length))
  shared_hours = List.filled_by(12, i => hour(i)).count(time => fixed.has(time) and other.has(time))
  expect fixed.overlaps(other) == (shared_hours > 0)
  expect fixed.covers(other) == (shared_hours == length)
}
