import vectors { vec3 }
import ./model { Latitude, Longitude }

data Point { longitude: Longitude, latitude: Latitude }

fn Point.direction(self) -> Direction {
  sky.direction(F64(@longitude).to_radians(), F64(@latitude).to_radians())
}

data Turn { angles: (Longitude, Longitude, Longitude) }

fn Turn.matrix(self, scale: F64 = 1.0) -> Mat3<F64> {
  (a, b, c) = @angles
  unit = scale.to_radians()
  Mat3.from_quat(Quat.from_euler(:xyz, F64(a) * unit, F64(b) * unit, F64(c) * unit))
}

fn squared_chords(matches: [Match], to_sky: Mat3<F64>) -> F64 {
  var sum = 0.0
  for star in matches {
    sum += (to_sky.apply(star.in_mount) - star.in_sky).length_squared()
  }

  sum
}

fn expect_rotation(matrix: Mat3<F64>) {
  expect (matrix.x.length() - 1.0).abs() < 1e-12 and (matrix.y.length() - 1.0).abs() < 1e-12
  expect (matrix.x.cross(matrix.y) - matrix.z).length() < 1e-12
  expect matrix.x.dot(matrix.y).abs() < 1e-12
}

test "exact stars give back their rotation" (turn: Turn, others: List<Point>) {
  points = [Point { longitude: 0, latitude: 0 }, Point { longitude: 20, latitude: 0 }] + others
  truth = turn.matrix()
  found = rotation(points.map(point => {
    Match { in_sky: truth.apply(point.direction()), in_mount: point.direction() }
  }))

  for off in [found.x - truth.x, found.y - truth.y, found.z - truth.z] {
    expect off.length() < 1e-12
  }
}

test "however bad the stars, no other rotation fits better, far or near" (
  stars: List<(Point, Point)>,
  turn: Turn,
) {
  matches = stars.map(((a, b)) => Match { in_sky: a.direction(), in_mount: b.direction() })
  found = rotation(matches)
  expect_rotation(found)
  for scale in [1.0, 0.01, -0.01, 1e-5, -1e-5] {
    other = turn.matrix(scale).times(found)
    expect squared_chords(matches, found) <= squared_chords(matches, other) + 1e-11
  }
}

test "a mirror image gets a rotation, even though many tie" {
  axes = [vec3(1.0, 0.0, 0.0), vec3(0.0, 1.0, 0.0), vec3(0.0, 0.0, 1.0)]
  matches = axes.map(axis => Match { in_sky: axis, in_mount: vec3(axis.x, -axis.y, axis.z) })
  expect_rotation(rotation(matches))
  expect (squared_chords(matches, rotation(matches)) - 4.0).abs() < 1e-12
}
