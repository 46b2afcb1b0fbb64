import ./fixtures { hour, hours, on_x, span_on_x }

const limits = Tolerance { position_m: 5.0, join_position_m: 1.0, join_velocity_m_per_s: 1.0 }

// The curves are at 0 for two hours and then at 1, and there's a sample on each hour.
fn stepped(heights: [F64; 5]) -> Fit {
  Fit {
    spans: [span_on_x(hours(0, 2), [0.0]), span_on_x(hours(2, 4), [1.0])],
    samples: List.filled_by(5, i => Sample { time: hour(i), position: on_x(heights[i]) }),
  }
}

test "one stray position is found, wherever it is" {
  var heights = [0.0; 5]
  expect stepped(heights).first_miss(limits) is none
  stray = each(0..5)
  heights[stray] = 7.0
  expect stepped(heights).first_miss(limits) == hour(stray)
}

test "a position on a join has to suit both spans" {
  expect stepped([0.0, 0.0, each(5.5, -4.5), 1.0, 1.0]).first_miss(limits) == hour(2)
}

test "a span's errors are summed up from its own positions" {
  fit = stepped([9.0, 9.0, 2.0, -4.0, 0.0])
  errors = fit.errors_of(fit.spans[1])
  expect errors == Errors { ..errors, positions: 3, rms_m: 3.0, max_m: 5.0, max_at: hour(3) }

  // The closest line falls by 1 m an hour, and crosses the closest constant at hour 3.
  expect (errors.between_m - 0.5).abs() < 1e-12
}
