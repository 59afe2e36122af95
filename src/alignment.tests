import ./encoder { Encoder, Miss }
import ./helpers { moment, position }
import ./mount { Axis, Readings }

const band = Band { min: 20, max: 160 }
const in_tenths = Axis { encoder: Encoder { counts_per_turn: 3600 } }
const plain = Mount { pan: in_tenths, tilt: in_tenths }

// At this time the catalog needs no precession, so the expected figures can be worked out by hand.
fn j2000() -> Moment { moment("2000-01-01T12:00:00Z") }

fn sighting(right_ascension: Str, declination: Str, pan: Int, tilt: Int) -> Sighting {
  Sighting {
    position: position(right_ascension, declination),
    readings: Readings { pan, tilt },
    time: j2000(),
  }
}

fn Alignment.counts(
  self,
  right_ascension: Str,
  declination: Str,
  later: Duration = 0s,
) -> (Int, Int) {
  pose = @goto(position(right_ascension, declination), j2000() + later)
  (pose.pan.count, pose.tilt.count)
}

test "a perfect equatorial mount reads hour angle and declination" {
  alignment = align(plain, band, sighting("6h", "0d", 0, 0), sighting("2h", "40d", 600, 400))
  expect alignment.counts("3h", "-20d") == (450, 3400)
  expect alignment.counts("3h", "-20d", 2h) == (751, 3400)
  expect degrees.from_radians(sky.latitude(alignment.pan_axis())) == 90
  no_miss = Miss { angle: 0, counts: 0 }
  expect alignment.error()
    == PointingError { on_sky: 0, on_axes: Misses { pan: no_miss, tilt: no_miss } }
}

test "a mismatch is shared equally between the stars" {
  alignment = align(plain, band, sighting("6h", "0d", 0, 0), sighting("0h", "0d", 910, 0))
  expect alignment.counts("6h", "0d") == (5, 0)
  expect alignment.counts("0h", "0d") == (905, 0)
  expect alignment.error().on_sky == 0.5
  expect alignment.error().on_axes
    == Misses { pan: Miss { angle: 0.5, counts: 5 }, tilt: Miss { angle: 0, counts: 0 } }
}

test "stars that were sighted on different sides each get their own readings back" {
  alignment = align(plain, band, sighting("6h", "0d", 0, 0), sighting("2h", "40d", 2400, 1400))
  expect alignment.counts("6h", "0d") == (0, 0)
  expect alignment.counts("2h", "40d") == (2400, 1400)
  expect alignment.counts("1h", "30d") == (2550, 1500)
}

test "near the pan axis, the error in pan is larger than on the sky" {
  error = align(plain, band, sighting("0h", "89d", 900, 890), sighting("6h", "0d", 0, 3598)).error()
  expect error.on_sky == 0.1

  // The star is 1° from the axis, and atan(0.1) is 5.7°.
  expect 5.6 < error.on_axes.pan.angle < 5.8
}

test "a pair that's refused gives no alignment" {
  expect align(
    plain,
    band,
    sighting("0h", "0d", 0, 0),
    sighting("1h", "0d", 900, 0),
  ) fails :too_close(_)
}

type Reading = Int where 0 <= it < 3600
type Longitude = Int where 0 <= it < 360
type Latitude = Int where -90 <= it <= 90

data AnySighting {
  longitude: Longitude,
  latitude: Latitude,
  pan: Reading,
  tilt: Reading,
  seconds: i32,
}

fn AnySighting.sighting(self) -> Sighting {
  Sighting {
    ..sighting("{@longitude}d", "{@latitude}d", @pan, @tilt),
    time: j2000() + Duration.from_seconds(@seconds),
  }
}

test "however bad the sightings, the error on the sky is half the mismatch" (
  a: AnySighting,
  b: AnySighting,
) {
  widest = Band { min: 0.0001, max: 179.9999 }
  alignment = align(plain, widest, a.sighting(), b.sighting()) catch _ { return }
  separations = Separations.of(plain, a.sighting(), b.sighting())
  mismatch = (separations.measured.units - separations.expected.units).abs()
  expect (2 * alignment.error().on_sky.units - mismatch).abs() <= 2  // Each figure is rounded.
}
