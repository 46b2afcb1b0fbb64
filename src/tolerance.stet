// How far a satellite's curves may be from the supplied positions, and from each other.
import json { Json }
import ./span { Span, Vector }

pub type Allowance = F64 where it > 0.0 and it.is_finite(), "must be above zero"

// Each is a straight-line distance between two vectors, and a value that equals it is within it.
pub data Tolerance is Json {
  position_m: Allowance,
  join_position_m: Allowance,
  join_velocity_m_per_s: Allowance,
}

// Where an analyst predicts that the satellite will be.
pub data Sample { time: Moment, position: Vector }

pub fn Sample.error_m(self, span: Span) -> F64 {
  (span.motion_at(@time).position - @position).length()
}

// The jump that a receiver sees as it goes from one span to the next.
pub data Join is Json { time: Moment, position_m: F64, velocity_m_per_s: F64 }

pub fn Join.between(earlier: Span, later: Span) -> Join {
  time = later.period.start
  (leaving, entering) = (earlier.motion_at(time), later.motion_at(time))
  Join {
    time,
    position_m: (entering.position - leaving.position).length(),
    velocity_m_per_s: (entering.velocity - leaving.velocity).length(),
  }
}

// Both of these ask what's allowed, and not what's too large, so that a NaN is refused.
pub fn Tolerance.allows_error(self, error_m: F64) -> Bool { error_m <= @position_m }

pub fn Tolerance.allows_join(self, join: Join) -> Bool {
  join.position_m <= @join_position_m and join.velocity_m_per_s <= @join_velocity_m_per_s
}
