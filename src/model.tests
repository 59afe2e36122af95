// A model of the sky and of a real mount, for tests to compare the program with.
import time
import ./encoder { Encoder }
import ./helpers { j2000, position }
import ./mount { Axis, Mount, Readings, Side }
import ./pairing { Sighting }
import ./sky { Position }

pub type Longitude = Int where 0 <= it < 360
pub type Latitude = Int where -90 <= it <= 90

// A mount that stands any way at all, modeled with the textbook's spherical trigonometry and none
// of the program's code. Its pan axis points at the zenith of some place, so it measures that
// place's azimuth and altitude.
pub data TrueMount {
  longitude: Longitude,
  latitude: Latitude,
  pan_at_north: Longitude,
  tilt_at_level: Longitude,
  reverses_pan: Bool,
  reverses_tilt: Bool,
}

// A star, up to 18 hours into a night.
pub data Target { right_ascension: Longitude, declination: Latitude, seconds: u16 }

pub const counts_per_degree = 10_000

pub fn Target.time(self, night: u16) -> Moment {
  j2000() + Duration.from_seconds(Int(night) * 86_400 + @seconds)
}

pub fn Target.position(self) -> Position { position("{@right_ascension}d", "{@declination}d") }

// Whole degrees that differ are the same place only at a pole.
pub fn Target.is_same_object(self, other: Target) -> Bool {
  @declination == other.declination
    and (@right_ascension == other.right_ascension or @declination.abs() == 90)
}

// Keeps the first star of each object, and at most twelve, so that none is replaced or pushed out.
pub fn distinct<T: Copy>(stars: [(Target, T)]) -> List<(Target, T)> {
  var kept = List<(Target, T)>()
  for star in stars {
    if kept.size < 12 and not kept.any(other => other.0.is_same_object(star.0)) { kept.push(star) }
  }

  kept
}

// Returns a goto line, or a star line if there are readings.
pub fn Target.line(self, night: u16, readings: Readings? = none) -> Text {
  object = "{@right_ascension}d {@declination}d"
  when = time.format(@time(night))
  typed = readings else return "goto {object} {when}\n"
  "star {object} {typed.pan} {typed.tilt} {when}\n"
}

// Returns the degrees between two points, each a longitude and a latitude in radians.
pub fn degrees_apart(a: (F64, F64), b: (F64, F64)) -> F64 {
  cosine = a.1.sin() * b.1.sin() + a.1.cos() * b.1.cos() * (a.0 - b.0).cos()
  cosine.clamp(-1.0, 1.0).acos().to_degrees()
}

pub fn Target.in_catalog(self) -> (F64, F64) {
  (F64(@right_ascension).to_radians(), F64(@declination).to_radians())
}

// Returns the hour angle at Greenwich and the declination, in radians. This takes sidereal time
// from the Earth rotation angle, and precession from the IAU 2006 angles, unlike the program.
pub fn Target.of_date(self, night: u16) -> (F64, F64) {
  days = F64(night) + F64(@seconds) / 86_400.0
  t = days / 36_525.0
  arcsecond = (1.0 / 3600.0).to_radians()
  zeta = (2.650545 + 2306.083227 * t + 0.2988499 * t * t + 0.01801828 * t * t * t) * arcsecond
  z = (-2.650545 + 2306.077181 * t + 1.0927348 * t * t + 0.01826837 * t * t * t) * arcsecond
  theta = (2004.191903 * t - 0.4294934 * t * t - 0.04182264 * t * t * t) * arcsecond
  sidereal = (360.0 * (0.779057273264 + 1.00273781191135448 * days)).to_radians()
    + (0.014506 + 4612.156534 * t + 1.3915817 * t * t) * arcsecond

  alpha = F64(@right_ascension).to_radians() + zeta
  delta = F64(@declination).to_radians()
  a = delta.cos() * alpha.sin()
  b = theta.cos() * delta.cos() * alpha.cos() - theta.sin() * delta.sin()
  c = theta.sin() * delta.cos() * alpha.cos() + theta.cos() * delta.sin()
  (sidereal - a.atan2(b) - z, c.atan2(a.hypot(b)))
}

// Returns the azimuth and altitude, in degrees.
pub fn TrueMount.horizontal(self, target: Target, night: u16) -> (F64, F64) {
  (greenwich, delta) = target.of_date(night)
  hour_angle = greenwich + F64(@longitude).to_radians()
  phi = F64(@latitude).to_radians()
  east = -delta.cos() * hour_angle.sin()
  north = phi.cos() * delta.sin() - phi.sin() * delta.cos() * hour_angle.cos()
  up = phi.sin() * delta.sin() + phi.cos() * delta.cos() * hour_angle.cos()
  (east.atan2(north).to_degrees(), up.atan2(east.hypot(north)).to_degrees())
}

fn reading(angle: F64, zero: Int, is_reversed: Bool) -> Int {
  counts = (angle * F64(counts_per_degree)).round().to_int() else panic("it's finite")
  turned = if is_reversed { -counts } else { counts }
  (zero * counts_per_degree + turned).floor_mod(360 * counts_per_degree)
}

pub fn TrueMount.sight(self, target: Target, night: u16, side: Side) -> Sighting {
  (azimuth, altitude) = @horizontal(target, night)
  (pan, tilt) = if side is :normal {
    (azimuth, altitude)
  } else {
    (azimuth + 180.0, 180.0 - altitude)
  }

  readings = Readings {
    pan: reading(pan, @pan_at_north, @reverses_pan),
    tilt: reading(tilt, @tilt_at_level, @reverses_tilt),
  }

  Sighting { position: target.position(), readings, time: target.time(night) }
}

// The program isn't told where the mount is, how it leans or where north is.
pub fn TrueMount.as_described(self) -> Mount {
  encoder = Encoder { counts_per_turn: 360 * counts_per_degree }
  Mount {
    pan: Axis { encoder, is_reversed: @reverses_pan },
    tilt: Axis { encoder, zero: @tilt_at_level * counts_per_degree, is_reversed: @reverses_tilt },
  }
}

pub fn TrueMount.is_past_zenith(self, counts: Readings) -> Bool {
  // The far side is the same half of the circle, whichever way the encoder counts.
  tilt = (counts.tilt - @tilt_at_level * counts_per_degree).floor_mod(360 * counts_per_degree)
  90 * counts_per_degree < tilt < 270 * counts_per_degree
}

// Returns the angle between where the mount points and where it should, in degrees.
pub fn TrueMount.miss(self, counts: Readings, target: Target, night: u16) -> F64 {
  pan = F64(counts.pan - @pan_at_north * counts_per_degree) / F64(counts_per_degree)
  tilt = F64(counts.tilt - @tilt_at_level * counts_per_degree) / F64(counts_per_degree)
  (azimuth, altitude) = @horizontal(target, night)
  across = (if @reverses_pan { -pan } else { pan }).to_radians()
  up = (if @reverses_tilt { -tilt } else { tilt }).to_radians()
  degrees_apart((across, up), (azimuth.to_radians(), altitude.to_radians()))
}
