// Times and curves that many tests use.
import ./period { Period }
import ./span { Span, Vector }

// Hours are counted from 2027-03-01T00:00:00Z. A scene starts just after hour 9.
pub fn hour(count: Int) -> Moment { Moment.from_seconds(1_803_859_200) + 1h * count }

pub fn hours(start: Int, end: Int) -> Period { Period { start: hour(start), end: hour(end) } }

pub fn on_x(x: F64) -> Vector { Vector { x, y: 0.0, z: 0.0 } }

pub fn span_on_x(period: Period, coefficients: [F64]) -> Span {
  Span { period, coefficients: coefficients.map(x => on_x(x)) }
}
