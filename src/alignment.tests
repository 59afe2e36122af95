import ./encoder { Miss }
import ./helpers { band, in_tenths, j2000, position }
import ./model { Latitude, Longitude, Target, TrueMount, counts_per_degree }
import ./mount { Readings }
import ./pairing { Separations }

const plain = Mount { pan: in_tenths, tilt: in_tenths }

fn sighting(right_ascension: Str, declination: Str, pan: Int, tilt: Int) -> Sighting {
  Sighting {
    position: position(right_ascension, declination),
    readings: Readings { pan, tilt },
    time: j2000(),
  }
}

fn Alignment.counts(
  self,
  right_ascension: Str,
  declination: Str,
  later: Duration = 0s,
) -> (Int, Int) {
  pose = @goto(position(right_ascension, declination), j2000() + later)
  (pose.pan.count, pose.tilt.count)
}

test "a perfect equatorial mount reads hour angle and declination" {
  alignment = align(plain, band, [sighting("6h", "0d", 0, 0), sighting("2h", "40d", 600, 400)])
  expect alignment.counts("3h", "-20d") == (450, 3400)
  expect alignment.counts("3h", "-20d", 2h) == (751, 3400)
  expect degrees.from_radians(sky.latitude(alignment.pan_axis())) == 90
  no_miss = Miss { angle: 0, counts: 0 }
  expect alignment.error()
    == PointingError { on_sky: 0, on_axes: Misses { pan: no_miss, tilt: no_miss } }
}

test "a mismatch is shared equally between the stars" {
  alignment = align(plain, band, [sighting("6h", "0d", 0, 0), sighting("0h", "0d", 910, 0)])
  expect alignment.counts("6h", "0d") == (5, 0)
  expect alignment.counts("0h", "0d") == (905, 0)
  expect alignment.error().on_sky == 0.5
  expect alignment.error().on_axes
    == Misses { pan: Miss { angle: 0.5, counts: 5 }, tilt: Miss { angle: 0, counts: 0 } }
}

test "stars that were sighted on different sides each get their own readings back" {
  alignment = align(plain, band, [sighting("6h", "0d", 0, 0), sighting("2h", "40d", 2400, 1400)])
  expect alignment.counts("6h", "0d") == (0, 0)
  expect alignment.counts("2h", "40d") == (2400, 1400)
  expect alignment.counts("1h", "30d") == (2550, 1500)

  // That goto is already past the pan axis, so its other side is the normal one.
  other = alignment.flipped_goto(position("1h", "30d"), j2000())
  expect (other.pan.count, other.tilt.count) == (750, 300)
}

test "near the pan axis, the error in pan is larger than on the sky" {
  error =
    align(plain, band, [sighting("0h", "89d", 900, 890), sighting("6h", "0d", 0, 3598)]).error()
  expect error.on_sky == 0.1

  // The star is 1° from the axis, and atan(0.1) is 5.7°.
  expect 5.6 < error.on_axes.pan.angle < 5.8
}

test "a pair that's refused gives no alignment" {
  expect align(plain, band, [
    sighting("0h", "0d", 0, 0),
    sighting("1h", "0d", 900, 0),
  ]) fails :too_close(_)
}

type Reading = Int where 0 <= it < 3600

data AnySighting {
  longitude: Longitude,
  latitude: Latitude,
  pan: Reading,
  tilt: Reading,
  seconds: i32,
}

fn AnySighting.sighting(self) -> Sighting {
  Sighting {
    ..sighting("{@longitude}d", "{@latitude}d", @pan, @tilt),
    time: j2000() + Duration.from_seconds(@seconds),
  }
}

test "however bad the sightings, the error on the sky is half the mismatch" (
  a: AnySighting,
  b: AnySighting,
) {
  widest = Band { min: 0.0001, max: 179.9999 }
  alignment = align(plain, widest, [a.sighting(), b.sighting()]) catch _ { return }
  separations = Separations.of(plain, a.sighting(), b.sighting())
  mismatch = (separations.measured.units - separations.expected.units).abs()
  expect (2 * alignment.error().on_sky.units - mismatch).abs() <= 2  // Each figure is rounded.
}

// Returns the most that pan can change, in degrees, when the tube moves by `on_sky` from `tilt`.
// It can change by any amount if the tube can reach the pan axis.
fn widest_pan(on_sky: F64, tilt: Reading) -> F64 {
  from_pan_axis = F64((tilt % 1800 - 900).abs()) / 10.0
  if on_sky >= from_pan_axis { return 180.0 }
  (on_sky.to_radians().sin() / from_pan_axis.to_radians().sin()).asin().to_degrees()
}

test "an axis's error is no more than the mismatch explains" (a: AnySighting, b: AnySighting) {
  alignment = align(plain, band, [a.sighting(), b.sighting()]) catch _ { return }
  separations = Separations.of(plain, a.sighting(), b.sighting())
  mismatch = (separations.measured.units - separations.expected.units).abs()
  on_sky = F64(mismatch + 1) / 2.0 / 10_000.0  // Each separation is rounded.
  in_pan = max(widest_pan(on_sky, a.tilt), widest_pan(on_sky, b.tilt))

  // A goto is rounded to the nearest step, and then its miss is rounded up.
  error = alignment.error().on_axes
  expect F64(error.tilt.angle.units) <= on_sky * 10_000.0 + 1.5
  expect F64(error.pan.angle.units) <= in_pan * 10_000.0 + 1.5
}

test "a star on the pan axis fixes no pan, so that error can be half a turn" {
  error = align(plain, band, [sighting("0h", "90d", 0, 900), sighting("6h", "0d", 0, 2)]).error()
  expect error.on_sky == 0.1
  expect error.on_axes
    == Misses { pan: Miss { angle: 180, counts: 1800 }, tilt: Miss { angle: 0.1, counts: 1 } }
}

fn Pose.counts(self) -> Readings { Readings { pan: @pan.count, tilt: @tilt.count } }

test "after good sightings, a goto points at the object" (
  truth: TrueMount,
  night: u16,
  stars: (Target, Target),
  sides: (Side, Side),
  object: Target,
) {
  first = truth.sight(stars.0, night, sides.0)
  second = truth.sight(stars.1, night, sides.1)
  alignment = align(truth.as_described(), band, [first, second]) catch refusal {
    expect refusal is not :readings_in_line
    return
  }

  expect alignment.error().on_sky <= 0.0002
  pose = alignment.goto(object.position(), object.time(night))
  expect truth.miss(pose.counts(), object, night) < 0.001
  flipped = alignment.flipped_goto(object.position(), object.time(night))
  expect truth.miss(flipped.counts(), object, night) < 0.001
  for sighting in [first, second] {
    found = alignment.goto(sighting.position, sighting.time)
    off = (found.tilt.count - sighting.readings.tilt + 2).floor_mod(360 * counts_per_degree)
    expect off <= 4
  }
}
