// The rotation from a mount to the sky, fitted to two sightings.
import vectors { vec3 }
import extra/space { Mat3 }
import ./degrees { Arc }
import ./mount { Misses, Mount, Pose, Side }
import ./pairing { Band, Separations, Sighting }
import ./sky { Direction, Position }

// Only `align` makes one, so its sightings are always a pair that was accepted.
pub type Alignment {
  pub readonly mount: Mount,
  pub readonly first: Sighting,
  pub readonly second: Sighting,
  to_sky: Mat3<F64>,
}

pub data PointingError {
  on_sky: Arc,
  // Near the pan axis, the miss in pan is much larger than the one on the sky.
  on_axes: Misses,
}

// Returns a right-handed frame whose x is midway between the two directions. Matching two such
// frames shares any mismatch equally between the stars, which is the least-squares fit.
fn frame(a: Direction, b: Direction) -> Mat3<F64> {
  x = (a + b).normalize() else panic("opposite directions are refused")
  y = (a - b).normalize() else panic("equal directions are refused")
  Mat3 { x, y, z: x.cross(y) }
}

// Fails with a pairing.Refusal.
pub fn align(mount: Mount, band: Band, first: Sighting, second: Sighting) -> Alignment {
  spec catalog =
    sky.separation(first.position.catalog_direction(), second.position.catalog_direction())
  claim if succeeds { band.min <= catalog <= band.max }
  claim fails == (Separations.of(mount, first, second).refusal(band) is not none)
  claim if succeeds {
    result.mount == mount and result.first == first and result.second == second
  }

  if Separations.of(mount, first, second).refusal(band) is some(refusal) { fail refusal }
  in_sky = frame(first.direction(), second.direction())
  in_mount = frame(mount.direction(first.readings), mount.direction(second.readings))
  Alignment { mount, first, second, to_sky: in_sky.times(in_mount.transpose()) }
}

// Returns where the pan axis points, in the frame that turns with the Earth.
pub fn Alignment.pan_axis(self) -> Direction { @to_sky.apply(vec3(0.0, 0.0, 1.0)) }

fn Alignment.in_mount_frame(self, toward: Direction) -> Direction {
  @to_sky.transpose().apply(toward)
}

spec fn Alignment.nearer_star(self, toward: Direction) -> Sighting {
  from_first = sky.separation(toward, @first.direction())
  if sky.separation(toward, @second.direction()) < from_first { @second } else { @first }
}

// Returns the side on which the nearer alignment star was sighted. The two sides may differ, and
// each star has to get its own readings back.
fn Alignment.side_for(self, toward: Direction) -> Side {
  is_first_nearer =
    sky.separation(toward, @first.direction()) <= sky.separation(toward, @second.direction())
  @mount.side(if is_first_nearer { @first.readings } else { @second.readings })
}

pub fn Alignment.goto(self, position: Position, time: Moment) -> Pose {
  claim @mount.has_nearest_counts(result)
  claim result.side == @mount.side(@nearer_star(position.direction_at(time)).readings)

  toward = position.direction_at(time)
  @mount.pose(@in_mount_frame(toward), @side_for(toward))
}

// Like `goto`, but from the other side.
pub fn Alignment.flipped_goto(self, position: Position, time: Moment) -> Pose {
  claim @mount.has_nearest_counts(result)
  claim result.side != @mount.side(@nearer_star(position.direction_at(time)).readings)

  toward = position.direction_at(time)
  @mount.pose(@in_mount_frame(toward), @side_for(toward).other())
}

// This compares a rounded angle, so that it agrees with the tilt that's printed.
pub fn Alignment.is_below_level(self, position: Position, time: Moment) -> Bool {
  sky.separation(position.direction_at(time), @pan_axis()) > 90
}

fn Alignment.error_at(self, sighting: Sighting) -> PointingError {
  PointingError {
    on_sky: sky.separation(
      @in_mount_frame(sighting.direction()),
      @mount.direction(sighting.readings),
    ),
    on_axes: @mount.misses(@goto(sighting.position, sighting.time), sighting.readings),
  }
}

// Returns the most by which a goto to either alignment star misses its readings.
pub fn Alignment.error(self) -> PointingError {
  claim @mount.is_within(@goto(@first.position, @first.time), @first.readings, result.on_axes)
  claim @mount.is_within(@goto(@second.position, @second.time), @second.readings, result.on_axes)

  // The errors aren't overstated: no smaller figure, in degrees or in counts, covers both gotos.
  spec to_first = @goto(@first.position, @first.time)
  spec to_second = @goto(@second.position, @second.time)
  claim every limits: Misses {
    if @mount.is_within(to_first, @first.readings, limits)
        and @mount.is_within(to_second, @second.readings, limits) {
      result.on_axes.is_at_most(limits)
    }
  }

  first = @error_at(@first)
  second = @error_at(@second)
  PointingError {
    on_sky: max(first.on_sky, second.on_sky),
    on_axes: first.on_axes.worst(second.on_axes),
  }
}
