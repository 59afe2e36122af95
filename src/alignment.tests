import ./encoder { Encoder, Miss }
import ./helpers { moment, position }
import ./mount { Axis, Readings }

const band = Band { min: 20, max: 160 }
const in_tenths = Axis { encoder: Encoder { counts_per_turn: 3600 } }
const plain = Mount { pan: in_tenths, tilt: in_tenths }

// At this time the catalog needs no precession, so the expected figures can be worked out by hand.
fn j2000() -> Moment { moment("2000-01-01T12:00:00Z") }

fn sighting(right_ascension: Str, declination: Str, pan: Int, tilt: Int) -> Sighting {
  Sighting {
    position: position(right_ascension, declination),
    readings: Readings { pan, tilt },
    time: j2000(),
  }
}

fn Alignment.counts(
  self,
  right_ascension: Str,
  declination: Str,
  later: Duration = 0s,
) -> (Int, Int) {
  pose = @goto(position(right_ascension, declination), j2000() + later)
  (pose.pan.count, pose.tilt.count)
}

test "a perfect equatorial mount reads hour angle and declination" {
  alignment = align(plain, band, sighting("6h", "0d", 0, 0), sighting("2h", "40d", 600, 400))
  expect alignment.counts("3h", "-20d") == (450, 3400)
  expect alignment.counts("3h", "-20d", 2h) == (751, 3400)
  expect degrees.from_radians(sky.latitude(alignment.pan_axis())) == 90
  no_miss = Miss { angle: 0, counts: 0 }
  expect alignment.error()
    == PointingError { on_sky: 0, on_axes: Misses { pan: no_miss, tilt: no_miss } }
}

test "a mismatch is shared equally between the stars" {
  alignment = align(plain, band, sighting("6h", "0d", 0, 0), sighting("0h", "0d", 910, 0))
  expect alignment.counts("6h", "0d") == (5, 0)
  expect alignment.counts("0h", "0d") == (905, 0)
  expect alignment.error().on_sky == 0.5
  expect alignment.error().on_axes
    == Misses { pan: Miss { angle: 0.5, counts: 5 }, tilt: Miss { angle: 0, counts: 0 } }
}

test "stars that were sighted on different sides each get their own readings back" {
  alignment = align(plain, band, sighting("6h", "0d", 0, 0), sighting("2h", "40d", 2400, 1400))
  expect alignment.counts("6h", "0d") == (0, 0)
  expect alignment.counts("2h", "40d") == (2400, 1400)
  expect alignment.counts("1h", "30d") == (2550, 1500)
}

test "near the pan axis, the error in pan is larger than on the sky" {
  error = align(plain, band, sighting("0h", "89d", 900, 890), sighting("6h", "0d", 0, 3598)).error()
  expect error.on_sky == 0.1

  // The star is 1° from the axis, and atan(0.1) is 5.7°.
  expect 5.6 < error.on_axes.pan.angle < 5.8
}

test "a pair that's refused gives no alignment" {
  expect align(
    plain,
    band,
    sighting("0h", "0d", 0, 0),
    sighting("1h", "0d", 900, 0),
  ) fails :too_close(_)
}

type Reading = Int where 0 <= it < 3600
type Longitude = Int where 0 <= it < 360
type Latitude = Int where -90 <= it <= 90

data AnySighting {
  longitude: Longitude,
  latitude: Latitude,
  pan: Reading,
  tilt: Reading,
  seconds: i32,
}

fn AnySighting.sighting(self) -> Sighting {
  Sighting {
    ..sighting("{@longitude}d", "{@latitude}d", @pan, @tilt),
    time: j2000() + Duration.from_seconds(@seconds),
  }
}

test "however bad the sightings, the error on the sky is half the mismatch" (
  a: AnySighting,
  b: AnySighting,
) {
  widest = Band { min: 0.0001, max: 179.9999 }
  alignment = align(plain, widest, a.sighting(), b.sighting()) catch _ { return }
  separations = Separations.of(plain, a.sighting(), b.sighting())
  mismatch = (separations.measured.units - separations.expected.units).abs()
  expect (2 * alignment.error().on_sky.units - mismatch).abs() <= 2  // Each figure is rounded.
}

// Returns the most that pan can change, in degrees, when the tube moves by `on_sky` from `tilt`.
// It can change by any amount if the tube can reach the pan axis.
fn widest_pan(on_sky: F64, tilt: Reading) -> F64 {
  from_pan_axis = F64((tilt % 1800 - 900).abs()) / 10.0
  if on_sky >= from_pan_axis { return 180.0 }
  (on_sky.to_radians().sin() / from_pan_axis.to_radians().sin()).asin().to_degrees()
}

test "an axis's error is no more than the mismatch explains" (a: AnySighting, b: AnySighting) {
  alignment = align(plain, band, a.sighting(), b.sighting()) catch _ { return }
  separations = Separations.of(plain, a.sighting(), b.sighting())
  mismatch = (separations.measured.units - separations.expected.units).abs()
  on_sky = F64(mismatch + 1) / 2.0 / 10_000.0  // Each separation is rounded.
  in_pan = max(widest_pan(on_sky, a.tilt), widest_pan(on_sky, b.tilt))

  // A goto is rounded to the nearest step, and then its miss is rounded up.
  error = alignment.error().on_axes
  expect F64(error.tilt.angle.units) <= on_sky * 10_000.0 + 1.5
  expect F64(error.pan.angle.units) <= in_pan * 10_000.0 + 1.5
}

test "a star on the pan axis fixes no pan, so that error can be half a turn" {
  error = align(plain, band, sighting("0h", "90d", 0, 900), sighting("6h", "0d", 0, 2)).error()
  expect error.on_sky == 0.1
  expect error.on_axes
    == Misses { pan: Miss { angle: 180, counts: 1800 }, tilt: Miss { angle: 0.1, counts: 1 } }
}

// A mount that stands any way at all, modeled with the textbook's spherical trigonometry and none
// of the program's code. Its pan axis points at the zenith of some place, so it measures that
// place's azimuth and altitude.
data TrueMount {
  longitude: Longitude,
  latitude: Latitude,
  pan_at_north: Longitude,
  tilt_at_level: Longitude,
  reverses_pan: Bool,
  reverses_tilt: Bool,
}

// A star, up to 18 hours into a night.
data Target { right_ascension: Longitude, declination: Latitude, seconds: u16 }

const counts_per_degree = 10_000

fn Target.time(self, night: u16) -> Moment {
  j2000() + Duration.from_seconds(Int(night) * 86_400 + @seconds)
}

fn Target.position(self) -> Position { position("{@right_ascension}d", "{@declination}d") }

// Returns the hour angle at Greenwich and the declination, in radians. This takes sidereal time
// from the Earth rotation angle, and precession from the IAU 2006 angles, unlike the program.
fn Target.of_date(self, night: u16) -> (F64, F64) {
  days = F64(night) + F64(@seconds) / 86_400.0
  t = days / 36_525.0
  arcsecond = (1.0 / 3600.0).to_radians()
  zeta = (2.650545 + 2306.083227 * t + 0.2988499 * t * t + 0.01801828 * t * t * t) * arcsecond
  z = (-2.650545 + 2306.077181 * t + 1.0927348 * t * t + 0.01826837 * t * t * t) * arcsecond
  theta = (2004.191903 * t - 0.4294934 * t * t - 0.04182264 * t * t * t) * arcsecond
  sidereal = (360.0 * (0.779057273264 + 1.00273781191135448 * days)).to_radians()
    + (0.014506 + 4612.156534 * t + 1.3915817 * t * t) * arcsecond

  alpha = F64(@right_ascension).to_radians() + zeta
  delta = F64(@declination).to_radians()
  a = delta.cos() * alpha.sin()
  b = theta.cos() * delta.cos() * alpha.cos() - theta.sin() * delta.sin()
  c = theta.sin() * delta.cos() * alpha.cos() + theta.cos() * delta.sin()
  (sidereal - a.atan2(b) - z, c.atan2(a.hypot(b)))
}

// Returns the azimuth and altitude, in degrees.
fn TrueMount.horizontal(self, target: Target, night: u16) -> (F64, F64) {
  (greenwich, delta) = target.of_date(night)
  hour_angle = greenwich + F64(@longitude).to_radians()
  phi = F64(@latitude).to_radians()
  east = -delta.cos() * hour_angle.sin()
  north = phi.cos() * delta.sin() - phi.sin() * delta.cos() * hour_angle.cos()
  up = phi.sin() * delta.sin() + phi.cos() * delta.cos() * hour_angle.cos()
  (east.atan2(north).to_degrees(), up.atan2(east.hypot(north)).to_degrees())
}

fn reading(angle: F64, zero: Int, is_reversed: Bool) -> Int {
  counts = (angle * F64(counts_per_degree)).round().to_int() else panic("it's finite")
  turned = if is_reversed { -counts } else { counts }
  (zero * counts_per_degree + turned).floor_mod(360 * counts_per_degree)
}

fn TrueMount.sight(self, target: Target, night: u16, side: Side) -> Sighting {
  (azimuth, altitude) = @horizontal(target, night)
  (pan, tilt) = if side is :normal {
    (azimuth, altitude)
  } else {
    (azimuth + 180.0, 180.0 - altitude)
  }

  readings = Readings {
    pan: reading(pan, @pan_at_north, @reverses_pan),
    tilt: reading(tilt, @tilt_at_level, @reverses_tilt),
  }

  Sighting { position: target.position(), readings, time: target.time(night) }
}

// The program isn't told where the mount is, how it leans or where north is.
fn TrueMount.as_described(self) -> Mount {
  encoder = Encoder { counts_per_turn: 360 * counts_per_degree }
  Mount {
    pan: Axis { encoder, is_reversed: @reverses_pan },
    tilt: Axis { encoder, zero: @tilt_at_level * counts_per_degree, is_reversed: @reverses_tilt },
  }
}

// Returns the angle between where the mount points and where it should, in degrees.
fn TrueMount.miss(self, pose: Pose, target: Target, night: u16) -> F64 {
  pan = F64(pose.pan.count - @pan_at_north * counts_per_degree) / F64(counts_per_degree)
  tilt = F64(pose.tilt.count - @tilt_at_level * counts_per_degree) / F64(counts_per_degree)
  (azimuth, altitude) = @horizontal(target, night)
  across = ((if @reverses_pan { -pan } else { pan }) - azimuth).to_radians()
  actual = (if @reverses_tilt { -tilt } else { tilt }).to_radians()
  wanted = altitude.to_radians()
  cosine = actual.sin() * wanted.sin() + actual.cos() * wanted.cos() * across.cos()
  min(cosine, 1.0).acos().to_degrees()
}

test "after good sightings, a goto points at the object" (
  truth: TrueMount,
  night: u16,
  stars: (Target, Target),
  sides: (Side, Side),
  object: Target,
) {
  first = truth.sight(stars.0, night, sides.0)
  second = truth.sight(stars.1, night, sides.1)
  alignment = align(truth.as_described(), band, first, second) catch refusal {
    expect refusal is not :readings_in_line
    return
  }

  expect alignment.error().on_sky <= 0.0002
  expect truth.miss(alignment.goto(object.position(), object.time(night)), object, night) < 0.001
  for sighting in [first, second] {
    found = alignment.goto(sighting.position, sighting.time)
    off = (found.tilt.count - sighting.readings.tilt + 2).floor_mod(360 * counts_per_degree)
    expect off <= 4
  }
}
