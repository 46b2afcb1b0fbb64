// Times, curves and orbits that many tests use.
import math { tau }
import time { parse }
import ./fit { Fit }
import ./period { Period }
import ./span { Span, Vector }
import ./tolerance { Sample }

// Hours are counted from 2027-03-01T00:00:00Z. A scene starts just after hour 9.
pub fn hour(count: Int) -> Moment { Moment.from_seconds(1_803_859_200) + 1h * count }

pub fn hours(start: Int, end: Int) -> Period { Period { start: hour(start), end: hour(end) } }

// A time on 2040-01-01, such as "04:00" or "04:00:59.999".
pub fn clock(reading: Str) -> Moment {
  seconds = if reading.size == 5 { ":00" } else { "" }
  parse("2040-01-01T{reading}{seconds}Z") else panic("it's a time of day")
}

pub fn during(start: Str, end: Str) -> Period { Period { start: clock(start), end: clock(end) } }

pub fn from_midnight(length: Duration) -> Period {
  Period { start: clock("00:00"), end: clock("00:00") + length }
}

// Ticks of 20 seconds are counted from noon on that day, so a minute is three of them.
pub fn tick(count: Int) -> Moment { clock("12:00") + 20s * count }
pub fn ticks(start: Int, end: Int) -> Period { Period { start: tick(start), end: tick(end) } }

pub fn on_x(x: F64) -> Vector { Vector { x, y: 0.0, z: 0.0 } }

pub fn span_on_x(period: Period, coefficients: [F64]) -> Span {
  Span { period, coefficients: coefficients.map(x => on_x(x)) }
}

// A slightly eccentric orbit like a GPS satellite's, as seen from the turning Earth.
pub fn orbit(time: Moment) -> Vector {
  seconds = (time - hour(0)).float_seconds()
  (mean_anomaly, earth_angle, tilt) = (tau * seconds / 43_082.0, tau * seconds / 86_164.0, 0.96)
  angle = mean_anomaly + 0.02 * mean_anomaly.sin()
  radius = 26_560_000.0 * (1.0 - 0.01 * mean_anomaly.cos())
  (x, y) = (radius * angle.cos(), radius * angle.sin() * tilt.cos())
  Vector {
    x: x * earth_angle.cos() + y * earth_angle.sin(),
    y: y * earth_angle.cos() - x * earth_angle.sin(),
    z: radius * angle.sin() * tilt.sin(),
  }
}

// README.md's orbit.
pub fn circle(time: Moment) -> Vector {
  angle = (time - clock("00:00")).float_seconds() / 60.0 / 114.3
  Vector { x: 26.56e6 * angle.cos(), y: 26.56e6 * angle.sin(), z: 0.0 }
}

// A Keplerian orbit like those of the two eccentric Galileo satellites. It's lowest at 00:00.
pub fn ellipse(time: Moment) -> Vector {
  (axis, eccentricity) = (27.977e6, 0.16)
  mean_anomaly = (time - clock("00:00")).float_seconds() * (3.986004418e14 / axis.powi(3)).sqrt()
  var anomaly = mean_anomaly
  for _ in 0..50 { anomaly = mean_anomaly + eccentricity * anomaly.sin() }
  Vector {
    x: axis * (anomaly.cos() - eccentricity),
    y: axis * (1.0 - eccentricity * eccentricity).sqrt() * anomaly.sin(),
    z: 0.0,
  }
}

// The orbit after a burn along x at hour 12.
pub fn after_burn(time: Moment, m_per_s: F64) -> Vector {
  orbit(time) + on_x(m_per_s * (time - hour(12)).float_seconds())
}

// A path at each step from a period's start, including its end if a step lands there.
pub fn sampled(period: Period, step: Duration, at: fn(Moment) -> Vector) -> List<Sample> {
  List.filled_by(period.length() / step + 1, i => {
    time = period.start + step * i
    Sample { time, position: at(time) }
  })
}

// To the nearest millimeter, as prediction files give them.
pub fn rounded(samples: [Sample]) -> List<Sample> {
  samples.map(sample => {
    Vector { x, y, z } = sample.position.scale(1000.0)
    Sample { ..sample, position: Vector { x: x.round(), y: y.round(), z: z.round() }.scale(0.001) }
  })
}

// The orbit every five minutes, moved along x by `shift_m`.
pub fn orbit_samples(period: Period, shift_m: F64 = 0.0) -> List<Sample> {
  sampled(period, 5m, time => orbit(time) + on_x(shift_m))
}

// A satellite that stands still at x, with a position at each step and one at the period's end.
pub fn still(period: Period, step: Duration = 5m, x: F64 = 26_000_000.0) -> List<Sample> {
  var samples = sampled(period, step, _ => on_x(x))
  if samples.last()?.time != period.end {
    samples.push(Sample { time: period.end, position: on_x(x) })
  }

  samples
}

// A perfect fit, in two-hour spans, for a satellite that stands still at x.
pub fn resting(start: Int, end: Int, x: F64) -> Fit {
  Fit {
    spans: List.filled_by(
      (end - start) / 2,
      i => span_on_x(hours(start + 2 * i, start + 2 * i + 2), [x]),
    ),
    samples: still(hours(start, end), 1h, x),
  }
}
