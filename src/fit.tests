import vectors { vec3 }
import ./model { Latitude, Longitude }

data Point { longitude: Longitude, latitude: Latitude }

fn Point.direction(self) -> Direction {
  sky.direction(F64(@longitude).to_radians(), F64(@latitude).to_radians())
}

data Turn { angles: (Longitude, Longitude, Longitude) }

fn Turn.matrix(self, scale: F64 = 1.0) -> Mat3<F64> {
  (a, b, c) = @angles
  unit = scale.to_radians()
  Mat3.from_quat(Quat.from_euler(:xyz, F64(a) * unit, F64(b) * unit, F64(c) * unit))
}

fn squared_chords(matches: [Match], to_sky: Mat3<F64>) -> F64 {
  var sum = 0.0
  for star in matches {
    sum += (to_sky.apply(star.in_mount) - star.in_sky).length_squared()
  }

  sum
}

fn expect_rotation(matrix: Mat3<F64>) {
  expect (matrix.x.length() - 1.0).abs() < 1e-12 and (matrix.y.length() - 1.0).abs() < 1e-12
  expect (matrix.x.cross(matrix.y) - matrix.z).length() < 1e-12
  expect matrix.x.dot(matrix.y).abs() < 1e-12
}

test "exact stars give back their rotation" (turn: Turn, others: List<Point>) {
  points = [Point { longitude: 0, latitude: 0 }, Point { longitude: 20, latitude: 0 }]
    + others.first_items(10)
  truth = turn.matrix()
  found = rotation(points.map(point => {
    Match { in_sky: truth.apply(point.direction()), in_mount: point.direction() }
  }))

  for off in [found.x - truth.x, found.y - truth.y, found.z - truth.z] {
    expect off.length() < 1e-12
  }
}

test "however bad the stars, no other rotation fits better, far or near" (
  stars: List<(Point, Point)>,
  turn: Turn,
) {
  matches = stars.map(((a, b)) => Match { in_sky: a.direction(), in_mount: b.direction() })
  found = rotation(matches)
  expect_rotation(found)
  for scale in [1.0, 0.01, -0.01, 1e-5, -1e-5] {
    other = turn.matrix(scale).times(found)
    expect squared_chords(matches, found) <= squared_chords(matches, other) + 1e-11
  }
}

test "a mirror image gets a rotation, even though many tie" {
  axes = [vec3(1.0, 0.0, 0.0), vec3(0.0, 1.0, 0.0), vec3(0.0, 0.0, 1.0)]
  matches = axes.map(axis => Match { in_sky: axis, in_mount: vec3(axis.x, -axis.y, axis.z) })
  expect_rotation(rotation(matches))
  expect (squared_chords(matches, rotation(matches)) - 4.0).abs() < 1e-12
}

// `lowered_by` is taken off the tube's tilt, in radians.
fn tiltable(in_sky: Direction, tube: Point, lowered_by: F64 = 0.0) -> Tiltable {
  (pan, tilt) = (F64(tube.longitude).to_radians(), F64(tube.latitude).to_radians() - lowered_by)
  Tiltable {
    star: Match { in_sky, in_mount: sky.direction(pan, tilt) },
    upward: sky.direction(pan, tilt + 90.0.to_radians()),
  }
}

// Fits three exact stars whose tilts are all short by `needed`.
fn correction_for(turn: Turn, latitude: Latitude, needed: F64) -> F64 {
  points = [0, 30, 60].map(longitude => Point { longitude, latitude })
  stars = points.map(point => tiltable(turn.matrix().apply(point.direction()), point, needed))
  tilt_correction(stars, 0.1)
}

test "exact stars give back their tilt correction" (turn: Turn) {
  needed = each(0.0, 0.05, -0.0999, 0.1)
  expect (correction_for(turn, each(0, 45, 80), needed) - needed).abs() < 1e-11
}

test "a correction that's out of range gives the better end, which may be the further one" (
  turn: Turn,
) {
  expect correction_for(turn, each(0, 45), -0.2) == -0.1

  // These stars are 10° from the axis. The ends put them 4.3° short of it, or 7.2° past it.
  expect correction_for(turn, 80, -0.2) == 0.1
}

test "of two corrections that fit equally well, the smaller is chosen" (turn: Turn) {
  // Stars that are all 3° from the axis fit just as well 3° past it, with the pan half a turn off.
  needed = each(0.0, -0.02, -0.04)
  expect (correction_for(turn, 87, needed) - needed).abs() < 1e-9
  expect (correction_for(turn, -87, -needed) + needed).abs() < 1e-9
}

fn cost_at(stars: [(Point, Point)], correction: F64) -> F64 {
  matches = stars.map(((a, b)) => tiltable(a.direction(), b, -correction).star)
  squared_chords(matches, rotation(matches))
}

fn expect_best_correction(stars: [(Point, Point)]) {
  limit = 10.0.to_radians()
  found = tilt_correction(stars.map(((a, b)) => tiltable(a.direction(), b)), limit)
  expect found.abs() <= limit
  least = cost_at(stars, found)
  for step in -97..=97 {
    expect least <= cost_at(stars, limit * F64(step) / 97.0) + 1e-11
  }
}

test "however bad the stars, no other correction in the range fits better" (
  three: [(Point, Point); 3],
  more: List<(Point, Point)>,
) {
  set_time_limit(120s)  // If every correction fits equally well, the search can skip none.
  expect_best_correction(three + more.first_items(9))
}

test "a narrow dip is found, right beside where the tube reaches the pan axis" {
  expect_best_correction([(96, 0), (95, 0), (94, 41), (90, 1)].map(((in_sky, pan)) => {
    (Point { longitude: in_sky, latitude: 80 }, Point { longitude: pan, latitude: 80 })
  }))
}
