// How far a satellite's curves may be from the supplied positions, and from each other.
import json { Json }

pub type Allowance = F64 where it > 0.0 and it.is_finite(), "must be above zero"

// Each is a straight-line distance between two vectors, and a value that equals it is within it.
pub data Tolerance is Json {
  position_m: Allowance,
  join_position_m: Allowance,
  join_velocity_m_per_s: Allowance,
}
