// The rotation from a mount to the sky, fitted to two or more sightings.
import math { pi }
import vectors { vec3 }
import extra/space { Mat3 }
import ./degrees { Arc }
import ./fit { Match, Tiltable }
import ./mount { Misses, Mount, Pose, Side }
import ./pairing { Band, Separations, Sighting }
import ./sky { Direction, Position }

// How far the fitted tilt zero may be from the given one, in degrees.
pub const max_tilt_correction = 10

// Only `align` makes one, so its sightings always include a pair that was accepted.
pub type Alignment {
  pub readonly mount: Mount,  // with the tilt zero that's in use
  pub readonly is_zero_fitted: Bool,
  pub readonly sightings: List<Sighting>,  // oldest first
  pub readonly separations: Separations?,
  to_sky: Mat3<F64>,
}
  claim @sightings.size >= 2
  claim (@separations is not none) == (@sightings.size == 2)

pub data PointingError {
  on_sky: Arc,
  // Near the pan axis, the miss in pan is much larger than the one on the sky.
  on_axes: Misses,
}

// Returns a right-handed frame whose x is midway between the two directions. Matching two such
// frames shares any mismatch equally between the stars, which is the least-squares fit.
fn frame(a: Direction, b: Direction) -> Mat3<F64> {
  x = (a + b).normalize() else panic("opposite directions are refused")
  y = (a - b).normalize() else panic("equal directions are refused")
  Mat3 { x, y, z: x.cross(y) }
}

fn matched(mount: Mount, star: Sighting) -> Match {
  Match { in_sky: star.direction(), in_mount: mount.direction(star.readings) }
}

fn best_rotation(mount: Mount, sightings: [Sighting]) -> Mat3<F64> {
  // Unlike the general fit, this stays accurate for a pair that's very close together.
  if sightings is [first, second] {
    in_sky = frame(first.direction(), second.direction())
    in_mount = frame(mount.direction(first.readings), mount.direction(second.readings))
    return in_sky.times(in_mount.transpose())
  }

  fit.rotation(sightings.map(star => matched(mount, star)))
}

fn best_tilt_correction(mount: Mount, sightings: [Sighting]) -> F64 {
  raised = mount.with_tilt_correction(pi / 2.0)
  stars = sightings.map(star => {
    Tiltable { star: matched(mount, star), upward: raised.direction(star.readings) }
  })

  fit.tilt_correction(stars, F64(max_tilt_correction).to_radians())
}

// Fails with a pairing.Refusal.
pub fn align(mount: Mount, band: Band, sightings: [Sighting]) -> Alignment {
  require sightings.size >= 2
  claim if succeeds { band.holds_a_pair(sightings) }
  claim fails == (pairing.refusal(mount, band, sightings) is not none)
  claim if succeeds { result.sightings == sightings }

  // Fitting changes only the tilt zero, and that's as given unless the stars can fix it.
  claim if succeeds {
    result.is_zero_fitted == pairing.can_fit_tilt_zero(mount, band, sightings)
      and identical(result.mount, mount.with_tilt_correction(result.mount.tilt.correction))
      and (result.is_zero_fitted or identical(result.mount, mount))
  }

  claim if succeeds and sightings is [first, second] {
    not result.is_zero_fitted and result.separations == Separations.of(mount, first, second)
  }

  if pairing.refusal(mount, band, sightings) is some(refusal) { fail refusal }
  is_zero_fitted = pairing.can_fit_tilt_zero(mount, band, sightings)
  fitted = if is_zero_fitted {
    mount.with_tilt_correction(best_tilt_correction(mount, sightings))
  } else {
    mount
  }

  separations = if sightings is [first, second] {
    Separations.of(mount, first, second)
  } else {
    none
  }

  to_sky = best_rotation(fitted, sightings)
  Alignment { mount: fitted, is_zero_fitted, sightings, separations, to_sky }
}

// Returns where the pan axis points, in the frame that turns with the Earth.
pub fn Alignment.pan_axis(self) -> Direction { @to_sky.apply(vec3(0.0, 0.0, 1.0)) }

fn Alignment.in_mount_frame(self, toward: Direction) -> Direction {
  @to_sky.transpose().apply(toward)
}

// Returns the star that's nearest, or the oldest of those that are.
fn Alignment.nearest_star(self, toward: Direction) -> Int {
  claim 0 <= result < @sightings.size
  claim every at, other in @sightings {
    spec least = sky.separation(toward, @sightings[result].direction())
    spec apart = sky.separation(toward, other.direction())
    if at < result { least < apart } else { least <= apart }
  }

  @sightings.find_min_by(star => sky.separation(toward, star.direction())) else never
}

// Returns the side on which the nearest star was sighted. The stars' sides may differ, and each has
// to get its own readings back.
fn Alignment.side_for(self, toward: Direction) -> Side {
  @mount.side(@sightings[@nearest_star(toward)].readings)
}

pub fn Alignment.goto(self, position: Position, time: Moment) -> Pose {
  claim @mount.has_nearest_counts(result)
  claim result.side == @mount.side(@sightings[@nearest_star(position.direction_at(time))].readings)

  toward = position.direction_at(time)
  @mount.pose(@in_mount_frame(toward), @side_for(toward))
}

// Like `goto`, but from the other side.
pub fn Alignment.flipped_goto(self, position: Position, time: Moment) -> Pose {
  claim @mount.has_nearest_counts(result)
  claim result.side != @mount.side(@sightings[@nearest_star(position.direction_at(time))].readings)

  toward = position.direction_at(time)
  @mount.pose(@in_mount_frame(toward), @side_for(toward).other())
}

// This compares a rounded angle, so that it agrees with the tilt that's printed.
pub fn Alignment.is_below_level(self, position: Position, time: Moment) -> Bool {
  sky.separation(position.direction_at(time), @pan_axis()) > 90
}

// Returns how far each star is from where its readings point, on the sky.
pub fn Alignment.star_misses(self) -> List<Arc> {
  claim result.size == @sightings.size

  @sightings.map(star => {
    sky.separation(@in_mount_frame(star.direction()), @mount.direction(star.readings))
  })
}

// Returns the most by which a goto to any of the stars misses its readings.
pub fn Alignment.error(self) -> PointingError {
  claim every star in @sightings {
    @mount.is_within(@goto(star.position, star.time), star.readings, result.on_axes)
  }

  // The errors aren't overstated: no smaller figure, in degrees or in counts, covers every goto.
  claim every limits: Misses {
    if every star in @sightings {
      @mount.is_within(@goto(star.position, star.time), star.readings, limits)
    } {
      result.on_axes.is_at_most(limits)
    }
  }

  claim @star_misses().has(result.on_sky) and every miss in @star_misses() { miss <= result.on_sky }

  misses = @sightings.map(star => @mount.misses(@goto(star.position, star.time), star.readings))
  PointingError { on_sky: @star_misses().max() else never, on_axes: Misses.worst_of(misses) }
}
