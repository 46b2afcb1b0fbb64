// Fits one span's curve to its samples.
import math { pi }
import ./period { Period }
import ./span { Motion, Span, Vector, scaled_time }
import ./tolerance { Sample }

// It takes a cubic to meet a position and a velocity at both ends.
pub type Degree = Int where 3 <= it <= 20

// A polynomial, as its Chebyshev terms: a degree and a weight for each.
type Shape = List<(Int, F64)>

const zero = Vector { x: 0.0, y: 0.0, z: 0.0 }

// The curve that's closest to the samples, which have to be spread over the period.
pub fn fit_free(period: Period, samples: [Sample], degree: Degree) -> Span {
  claim result.period == period

  shapes = List.filled_by(degree + 1, k => single_term(k))
  improved(Span { period, coefficients: List.filled(degree + 1, zero) }, shapes, samples)
}

// The closest of the curves that start and end with the given motions.
pub fn fit_pinned(
  period: Period,
  samples: [Sample],
  degree: Degree,
  first: Motion,
  last: Motion,
) -> Span {
  claim result.period == period

  var coefficients = hermite_cubic(period, first, last)
  coefficients.grow_to(degree + 1, zero)
  shapes = List.filled_by(degree - 3, k => flat_at_ends(k))
  improved(Span { period, coefficients }, shapes, samples)
}

// How far apart two curves of one period and degree ever are. A polynomial can't rise by more than
// 2% between points that are this dense, and crowd toward the ends as these do.
pub fn greatest_distance(one: Span, other: Span) -> F64 {
  apart = List.filled_by(one.coefficients.size, k => one.coefficients[k] - other.coefficients[k])
  steps = 8 * apart.size
  var greatest = 0.0
  for step in 0..=steps {
    greatest = max(greatest, length_at((pi * F64(step) / F64(steps)).cos(), apart))
  }

  greatest
}

// Estimates a curve's error between its samples. It's the greatest distance between the free curves
// of this degree and the next, at the times halfway between neighboring samples. It takes
// degree + 2 samples to fit the second.
pub fn between_m(period: Period, samples: [Sample], degree: Size) -> F64 {
  times = samples.map(sample => scaled_time(period, sample.time))
  var equations = Equations(degree + 2)
  for i, u in times {
    equations.add(chebyshev_terms(u, degree + 2), samples[i].position)
  }

  // Leaving out the last unknown gives the lower curve, so one pass over the samples serves both.
  var apart = equations.solve(degree + 2), greatest = 0.0
  for k, coefficient in equations.solve(degree + 1) { apart[k] -= coefficient }
  for i in 1..times.size {
    greatest = max(greatest, length_at((times[i - 1] + times[i]) / 2.0, apart))
  }

  greatest
}

fn length_at(u: F64, coefficients: [Vector]) -> F64 {
  var sum = zero
  for k, term in chebyshev_terms(u, coefficients.size) { sum += coefficients[k].scale(term) }
  sum.length()
}

fn single_term(k: Int) -> Shape { [(k, 1.0)] }

// Its value and its slope are zero at both ends, so adding it leaves a curve's joins alone.
fn flat_at_ends(k: Int) -> Shape {
  n = F64(k)
  [(k, 1.0), (k + 2, -2.0 * (n + 2.0) / (n + 3.0)), (k + 4, (n + 1.0) / (n + 3.0))]
}

fn hermite_cubic(period: Period, first: Motion, last: Motion) -> List<Vector> {
  seconds_per_u = period.length().float_seconds() / 2.0
  mean = (last.position + first.position).scale(0.5)
  rise = (last.position - first.position).scale(0.5)
  mean_slope = (last.velocity + first.velocity).scale(seconds_per_u / 2.0)
  quadratic = (last.velocity - first.velocity).scale(seconds_per_u / 8.0)
  cubic = (mean_slope - rise).scale(1.0 / 8.0)
  [mean - quadratic, rise - cubic, quadratic, cubic]
}

// Adds to the curve the mix of shapes that brings it closest to the samples.
fn improved(take curve: Span, shapes: [Shape], samples: [Sample]) -> Span {
  var equations = Equations(shapes.size)
  for sample in samples {
    terms = chebyshev_terms(scaled_time(curve.period, sample.time), curve.coefficients.size)
    row = shapes.map(shape => shape.sum(((k, weight)) => weight * terms[k]))
    equations.add(row, sample.position - curve.motion_at(sample.time).position)
  }

  for index, amount in equations.solve(shapes.size) {
    for (k, weight) in shapes[index] { curve.coefficients[k] += amount.scale(weight) }
  }

  curve
}

fn chebyshev_terms(u: F64, count: Size) -> List<F64> {
  var terms: List<F64> = [1.0, u]
  for k in 2..count { terms.push(2.0 * u * terms[k - 1] - terms[k - 2]) }
  terms
}

// A least-squares problem, kept as an upper triangle by Givens rotations. The normal equations
// would be shorter, but would lose twice as many digits, and a millimeter is the eleventh.
type Equations { rows: List<List<F64>>, targets: List<Vector> }

fn Equations.new(unknowns: Size) -> Equations {
  Equations {
    rows: List.filled(unknowns, List.filled(unknowns, 0.0)),
    targets: List.filled(unknowns, zero),
  }
}

fn Equations.add(edit self, take row: List<F64>, take target: Vector) {
  for pivot in 0..row.size {
    if row[pivot] == 0.0 { continue }
    edit kept = @rows[pivot]
    length = kept[pivot].hypot(row[pivot])
    (cos, sin) = (kept[pivot] / length, row[pivot] / length)
    for k in pivot..row.size {
      (kept[k], row[k]) = (cos * kept[k] + sin * row[k], cos * row[k] - sin * kept[k])
    }

    kept_target = @targets[pivot]
    @targets[pivot] = kept_target.scale(cos) + target.scale(sin)
    target = target.scale(cos) - kept_target.scale(sin)
  }
}

// The best amounts of the first `count` unknowns, if the others are zero.
fn Equations.solve(self, count: Size) -> List<Vector> {
  var amounts = List.filled(count, zero)
  for pivot, row in reverse @rows[..count] {
    var rest = @targets[pivot]
    for k in pivot + 1..count { rest -= amounts[k].scale(row[k]) }
    amounts[pivot] = rest.scale(1.0 / row[pivot])
  }

  amounts
}
