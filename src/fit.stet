// The least-squares fit of a mount to any number of stars.
import vectors { Vec3 }
import extra/space { Mat3, Quat }
import ./sky { Direction }

// One star's direction, and the direction of its readings.
pub data Match { in_sky: Direction, in_mount: Direction }

// A match, and where the tube would point with a quarter turn more tilt.
pub data Tiltable { star: Match, upward: Direction }

fn Tiltable.tilted(self, cos: F64, sin: F64) -> Tiltable {
  Tiltable {
    star: Match { ..@star, in_mount: @star.in_mount * cos + @upward * sin },
    upward: @upward * cos - @star.in_mount * sin,
  }
}

// How well the best rotation fits once `correction` is added to every tilt. `cost` is the sum of
// squared chords, and `is_falling` says whether a larger correction would lower it.
data Trial { correction: F64, cost: F64, is_falling: Bool }

fn trial(stars: [Tiltable], correction: F64) -> Trial {
  (cos, sin) = (correction.cos(), correction.sin())
  tilted = stars.map(star => star.tilted(cos, sin))
  to_mount = rotation(tilted.map(each => each.star)).transpose()
  var cost = 0.0, slope = 0.0
  for Tiltable { star, upward } in tilted {
    chord = star.in_mount - to_mount.apply(star.in_sky)
    cost += chord.length_squared()
    slope += chord.dot(upward)
  }

  Trial { correction, cost, is_falling: slope < 0.0 }
}

data Span { low: Trial, high: Trial }

fn Span.width(self) -> F64 { @high.correction - @low.correction }

fn Span.halves(self, stars: [Tiltable]) -> List<Span> {
  middle = trial(stars, (@low.correction + @high.correction) / 2.0)
  [Span { low: @low, high: middle }, Span { low: middle, high: @high }]
}

fn Span.better_end(self) -> Trial {
  if @high.cost < @low.cost { @high } else { @low }
}

// No correction in the span costs less than this, since the cost's second derivative is at most 2
// for each star.
fn Span.floor(self, stars: [Tiltable]) -> F64 {
  @better_end().cost - F64(stars.size) * @width() * @width() / 4.0
}

// This is for a narrow span. It follows the slope, since the cost is too flat at the bottom of a
// dip to find that accurately.
fn Span.best(self, stars: [Tiltable]) -> Trial {
  if not @low.is_falling or @high.is_falling { return @better_end() }
  var dip = self
  while dip.width() > 1e-15 {
    middle = trial(stars, (dip.low.correction + dip.high.correction) / 2.0)
    if middle.is_falling { dip.low = middle } else { dip.high = middle }
  }

  dip.high
}

// This many take 20° down to about the last place that's printed.
const halvings = 17

// Costs that differ by less than this may differ only by rounding.
const rounding = 1e-12

// Returns the angle to add to every tilt, from -limit to limit, that lets a rotation fit best. The
// cost can have more than one dip, so this keeps every span that might hold the lowest.
pub fn tilt_correction(stars: [Tiltable], limit: F64) -> F64 {
  var spans: List<Span> = [Span { low: trial(stars, -limit), high: trial(stars, limit) }]
  for _ in 0..halvings {
    spans = spans.flat_map(span => span.halves(stars))
    least = spans.map(span => span.better_end().cost).min() else panic("the best span is kept")
    spans.retain(span => span.floor(stars) <= least + rounding)
  }

  // Stars that are all equally near the pan axis fit just as well on its other side. The slight
  // penalty settles that tie in favor of the zero that the user gave.
  trials = spans.map(span => span.best(stars))
  best = trials.min_by(each => each.cost + rounding * each.correction.abs())
    else panic("the best span is kept")
  best.correction
}

// Returns the rotation from the mount to the sky that has the least sum of squared chords. It's
// never a mirror image, however much better one would fit. This is Horn's method, from "Closed-form
// solution of absolute orientation using unit quaternions" (1987).
pub fn rotation(matches: [Match]) -> Mat3<F64> {
  var x = Vec3<F64>.zero(), y = Vec3<F64>.zero(), z = Vec3<F64>.zero()
  for star in matches {
    x += star.in_sky * star.in_mount.x
    y += star.in_sky * star.in_mount.y
    z += star.in_sky * star.in_mount.z
  }

  parts = top_eigenvector([
    [x.x - y.y - z.z, x.y + y.x, z.x + x.z, y.z - z.y],
    [x.y + y.x, y.y - z.z - x.x, y.z + z.y, z.x - x.z],
    [z.x + x.z, y.z + z.y, z.z - x.x - y.y, x.y - y.x],
    [y.z - z.y, z.x - x.z, x.y - y.x, x.x + y.y + z.z],
  ])
  Mat3.from_quat(Quat { parts })
}

type Row = [F64; 4]

// This is well under the rounding error of a sum of unit vectors.
const negligible = 1e-18

// Returns a unit eigenvector for the largest eigenvalue of a symmetric matrix, by Jacobi's method.
// That gives one even if eigenvalues tie, as they do when several rotations fit equally well.
fn top_eigenvector(symmetric: [Row; 4]) -> Row {
  var matrix = symmetric, is_diagonal = false
  var eigenvectors: [Row; 4] = [
    [1.0, 0.0, 0.0, 0.0],
    [0.0, 1.0, 0.0, 0.0],
    [0.0, 0.0, 1.0, 0.0],
    [0.0, 0.0, 0.0, 1.0],
  ]
  while not is_diagonal {
    is_diagonal = true
    for p in 0..4 {
      for q in p + 1..4 {
        if matrix[p][q].abs() > negligible {
          eliminate(edit matrix, edit eigenvectors, p, q)
          is_diagonal = false
        }
      }
    }
  }

  diagonal = [matrix[0][0], matrix[1][1], matrix[2][2], matrix[3][3]]
  eigenvectors[diagonal.find_max_by(eigenvalue => eigenvalue) else never]
}

// Turns axes p and q by the least angle that makes the matrix's entry for them 0.
fn eliminate(edit matrix: [Row; 4], edit eigenvectors: [Row; 4], p: Int, q: Int) {
  require 0 <= p < q < 4

  cot_twice = (matrix[q][q] - matrix[p][p]) / (2.0 * matrix[p][q])
  sign = if cot_twice < 0.0 { -1.0 } else { 1.0 }
  tan = sign / (cot_twice.abs() + (cot_twice * cot_twice + 1.0).sqrt())
  cos = 1.0 / (tan * tan + 1.0).sqrt()
  sin = tan * cos
  for k in 0..4 {
    (matrix[k][p], matrix[k][q]) = turned(matrix[k][p], matrix[k][q], cos, sin)
  }

  for k in 0..4 {
    (matrix[p][k], matrix[q][k]) = turned(matrix[p][k], matrix[q][k], cos, sin)
    (eigenvectors[p][k], eigenvectors[q][k]) =
      turned(eigenvectors[p][k], eigenvectors[q][k], cos, sin)
  }

  // What rounding leaves here could be more than negligible, and the search would never end.
  matrix[p][q] = 0.0
  matrix[q][p] = 0.0
}

fn turned(a: F64, b: F64, cos: F64, sin: F64) -> (F64, F64) {
  (a * cos - b * sin, a * sin + b * cos)
}
