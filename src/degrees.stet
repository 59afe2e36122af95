// Angles as they're printed. Every decision is made on these and not on floats, so that it agrees
// with the figures that the user sees.
import math { tau }

pub type Degrees = Decimal(4)

// The position of an axis.
pub type AxisAngle = Degrees where 0 <= it < 360

// The angle between two directions, or between two positions of an axis.
pub type Arc = Degrees where 0 <= it <= 180

// How far a direction is north of the equator.
pub type Latitude = Degrees where -90 <= it <= 90

// A full turn, in the smallest steps of Degrees.
pub const steps_per_turn = 3_600_000

pub fn from_radians(radians: F64) -> Degrees {
  steps = (radians / tau * F64(steps_per_turn)).round().to_int()
    else panic("angles come from finite directions")
  Degrees.units(steps)
}

pub fn axis_angle(radians: F64) -> AxisAngle {
  Degrees.units(from_radians(radians).units.floor_mod(steps_per_turn))
}

pub fn arc(radians: F64) -> Arc {
  Arc.of(from_radians(radians)) else panic("two directions are at most half a turn apart")
}

pub fn latitude(radians: F64) -> Latitude {
  Latitude.of(from_radians(radians)) else panic("no direction is past a pole")
}

test "an axis angle is rounded, and then wrapped into one turn" {
  expect axis_angle(-tau / 4.0) == 270
  expect axis_angle(tau * 1.5) == 180
  expect axis_angle(359.99994.to_radians()) == 359.9999
  expect axis_angle(each(359.99996.to_radians(), -1e-9)) == 0
}
