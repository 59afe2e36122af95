// Catalog positions, and where they are at a given time.
//
// A mount stands still on the ground while the sky turns, so it's aligned with a frame that turns
// with the Earth: z is the north pole, and x is on the meridian of Greenwich.
import math { tau }
import vectors { Vec3, vec3 }
import extra/space { Quat }
import ./degrees { Arc }
import ./sexagesimal { Angle }

// A unit vector.
pub type Direction = Vec3<F64>

// Coordinates for the equinox J2000.
pub type Position { right_ascension: Angle, declination: Angle }

pub table Problem     | message: Str {
  bad_right_ascension | "a right ascension has to be at least 0h and under 24h"
  bad_declination     | "a declination has to be in degrees, from -90d to +90d"
}

pub fn Position.new(right_ascension: Angle, declination: Angle) -> Position {
  if not (0.0 <= right_ascension.turns() < 1.0) { fail Problem.bad_right_ascension }
  if declination.unit is :hours or declination.turns().abs() > 0.25 { fail Problem.bad_declination }
  Position { right_ascension, declination }
}

pub fn Position.text(self) -> Text { "{@right_ascension.text()} {@declination.text()}" }

// Longitude goes counterclockwise from x, as seen from z.
pub fn direction(longitude: F64, latitude: F64) -> Direction {
  Vec3.of(space.direction(longitude) * latitude.cos(), latitude.sin())
}

pub fn longitude(toward: Direction) -> F64 { space.angle_of(toward.xy()) }

// Unlike an arcsine, this is accurate near the poles.
pub fn latitude(toward: Direction) -> F64 { toward.z.atan2(toward.xy().length()) }

pub fn separation(a: Direction, b: Direction) -> Arc { degrees.arc(space.angle_between(a, b)) }

pub fn Position.catalog_direction(self) -> Direction {
  direction(@right_ascension.turns() * tau, @declination.turns() * tau)
}

// This compares a rounded angle, so it doesn't matter how each was typed.
pub fn Position.is_same_object(self, other: Position) -> Bool {
  separation(@catalog_direction(), other.catalog_direction()) == 0
}

// Returns the direction in the frame that turns with the Earth.
pub fn Position.direction_at(self, time: Moment) -> Direction {
  of_date = precession(time).rotate(@catalog_direction())
  direction(longitude(of_date) - sidereal_angle(time), latitude(of_date))
}

const days_per_century = 36_525.0

// UTC stands in for both UT1 and TT. It's within a second of the first, and precession is too slow
// to show the difference from the second.
fn days_since_j2000(time: Moment) -> F64 {
  (time - Moment.from_seconds(946_728_000)).float_seconds() / 86_400.0
}

// Greenwich mean sidereal time in radians, from Meeus, Astronomical Algorithms, formula 12.4.
fn sidereal_angle(time: Moment) -> F64 {
  days = days_since_j2000(time)
  t = days / days_per_century
  (280.46061837 + 360.98564736629 * days + (0.000387933 - t / 38_710_000.0) * t * t).to_radians()
}

// The rotation from J2000 to the equinox of the date, from Meeus's formula 21.3. Without it the sky
// would turn about the wrong pole, and the alignment would drift through the night.
fn precession(time: Moment) -> Quat<F64> {
  t = days_since_j2000(time) / days_per_century
  zeta = from_arcseconds((2306.2181 + (0.30188 + 0.017998 * t) * t) * t)
  z = from_arcseconds((2306.2181 + (1.09468 + 0.018203 * t) * t) * t)
  theta = from_arcseconds((2004.3109 - (0.42665 + 0.041833 * t) * t) * t)
  Quat.from_euler(:zyz, z, -theta, zeta)
}

fn from_arcseconds(arcseconds: F64) -> F64 { (arcseconds / 3600.0).to_radians() }
