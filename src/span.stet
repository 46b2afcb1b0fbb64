// One piece of a satellite's path, and how a receiver works out a position from it.
import vectors
import ./period { Period }

pub type Vector = vectors.Vec3<F64>

// The position in meters is the sum of coefficients[k] * T_k(u), where T_k is the Chebyshev
// polynomial of degree k, and u goes from -1 to 1 over the period.
pub data Span { period: Period, coefficients: List<Vector> }

pub fn Span.is_finite(self) -> Bool { @coefficients.all(term => term.is_finite()) }

// In meters, and meters a second.
pub data Motion { position: Vector, velocity: Vector }

pub fn scaled_time(period: Period, time: Moment) -> F64 {
  2.0 * (time - period.start).float_seconds() / period.length().float_seconds() - 1.0
}

// Clenshaw's recurrence, with its derivative alongside.
pub fn Span.motion_at(self, time: Moment) -> Motion {
  u = scaled_time(@period, time)
  zero = Vector { x: 0.0, y: 0.0, z: 0.0 }
  var sum = zero, previous_sum = zero, slope = zero, previous_slope = zero
  for coefficient in reverse @coefficients {
    (slope, previous_slope) = (sum.scale(2.0) + slope.scale(2.0 * u) - previous_slope, slope)
    (sum, previous_sum) = (coefficient + sum.scale(2.0 * u) - previous_sum, sum)
  }

  u_per_second = 2.0 / @period.length().float_seconds()
  Motion {
    position: sum - previous_sum.scale(u),
    velocity: (slope - previous_sum - previous_slope.scale(u)).scale(u_per_second),
  }
}

pub spec fn is_in_order(spans: [Span]) -> Bool {
  every j in 0..spans.size {
    every i in 0..j { spans[i].period.end <= spans[j].period.start }
  }
}

pub proof fn order_from_neighbors(spans: [Span]) {
  require every i in 1..spans.size { spans[i - 1].period.end <= spans[i].period.start }
  claim is_in_order(spans)

  if spans.size > 1 { order_from_neighbors(spans[..spans.size - 1]) }
}
