// The two axes of a mount, and the direction that they point the tube in.
//
// Altazimuth and equatorial mounts have the same geometry. The pan axis (azimuth or hour angle) is
// fixed to the ground, and carries the tilt axis (altitude or declination). In the mount's frame, z
// is along the pan axis, and x is where the tube points when pan and tilt are both 0.
import math { pi }
import ./degrees
import ./encoder { Encoder, Miss, Setting }
import ./sky { Direction }

// `zero` is the reading at which the axis's own angle is 0. Unless it's reversed, pan counts up
// clockwise as seen from z, and tilt counts up toward z. A zero that's been fitted is rarely a
// whole count, so `correction` is added to the axis's own angle, in radians.
pub data Axis { encoder: Encoder, zero: Int = 0, is_reversed: Bool = false, correction: F64 = 0.0 }

pub data Mount { pan: Axis, tilt: Axis }

pub data Readings { pan: Int, tilt: Int }
pub data Pose { pan: Setting, tilt: Setting, side: Side }
pub data Misses { pan: Miss, tilt: Miss }

// Two poses point the tube the same way. In the flipped one, the tube has been tilted past the pan
// axis, as it is after a German equatorial mount's meridian flip.
pub type Side = normal | flipped

pub fn Side.other(self) -> Side {
  if self is :normal { :flipped } else { :normal }
}

fn Axis.radians(self, reading: Int) -> F64 {
  turned = @encoder.radians(reading) - @encoder.radians(@zero)
  if @is_reversed { -(turned - @correction) } else { turned + @correction }
}

fn Axis.setting(self, radians: F64) -> Setting {
  turned = if @is_reversed { -(radians - @correction) } else { radians - @correction }
  @encoder.setting(degrees.axis_angle(turned + @encoder.radians(@zero)))
}

pub spec fn Mount.has_nearest_counts(self, pose: Pose) -> Bool {
  @pan.encoder.is_nearest(pose.pan) and @tilt.encoder.is_nearest(pose.tilt)
}

pub spec fn Mount.is_within(self, pose: Pose, readings: Readings, limits: Misses) -> Bool {
  @pan.encoder.is_within(pose.pan, readings.pan, limits.pan)
    and @tilt.encoder.is_within(pose.tilt, readings.tilt, limits.tilt)
}

pub spec fn Misses.is_at_most(self, limits: Misses) -> Bool {
  @pan.is_at_most(limits.pan) and @tilt.is_at_most(limits.tilt)
}

pub fn Mount.with_pan_reversed(self) -> Mount {
  claim result.pan.is_reversed != @pan.is_reversed
  claim identical(Axis { ..result.pan, is_reversed: @pan.is_reversed }, @pan)
  claim identical(result.tilt, @tilt)

  Mount { ..self, pan: Axis { ..@pan, is_reversed: not @pan.is_reversed } }
}

pub fn Mount.with_tilt_correction(self, correction: F64) -> Mount {
  Mount { ..self, tilt: Axis { ..@tilt, correction } }
}

// Returns where the tilt encoder is when the tube is square to the pan axis.
pub fn Mount.tilt_zero(self) -> Setting {
  claim @tilt.encoder.is_nearest(result)

  @tilt.setting(0.0)
}

pub fn Mount.direction(self, readings: Readings) -> Direction {
  sky.direction(-@pan.radians(readings.pan), @tilt.radians(readings.tilt))
}

// A tube that's along the pan axis counts as normal, whichever way its cosine is rounded.
pub fn Mount.side(self, readings: Readings) -> Side {
  if @tilt.radians(readings.tilt).cos() < -1e-12 { :flipped } else { :normal }
}

pub fn Mount.pose(self, toward: Direction, side: Side) -> Pose {
  claim @has_nearest_counts(result) and result.side == side

  pan = -sky.longitude(toward)
  tilt = sky.latitude(toward)
  match side {
    :normal => Pose { pan: @pan.setting(pan), tilt: @tilt.setting(tilt), side }
    :flipped => Pose { pan: @pan.setting(pan + pi), tilt: @tilt.setting(pi - tilt), side }
  }
}

pub fn Mount.misses(self, pose: Pose, readings: Readings) -> Misses {
  claim @is_within(pose, readings, result)
  claim every limits: Misses {
    @is_within(pose, readings, limits) == result.is_at_most(limits)
  }

  Misses {
    pan: @pan.encoder.miss(pose.pan, readings.pan),
    tilt: @tilt.encoder.miss(pose.tilt, readings.tilt),
  }
}

pub fn Misses.worst_of(all: [Misses]) -> Misses {
  require all.size > 0
  claim every misses in all { misses.is_at_most(result) }
  claim every limits: Misses {
    if every misses in all { misses.is_at_most(limits) } { result.is_at_most(limits) }
  }

  var worst = all[0]
  for misses in all {
    worst = Misses { pan: worst.pan.worst(misses.pan), tilt: worst.tilt.worst(misses.tilt) }
  }

  worst
}
