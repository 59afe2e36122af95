// Decides whether sightings are fit to align on.
import ./degrees { Arc }
import ./mount { Mount, Readings }
import ./sky { Direction, Position }

pub data Sighting { position: Position, readings: Readings, time: Moment }

pub fn Sighting.direction(self) -> Direction { @position.direction_at(@time) }

// The separations that are allowed, including both ends.
pub data Band { min: Arc, max: Arc } where 0 < min <= max < 180

// Whether some two of the stars have a catalog separation in the band.
pub spec fn Band.holds_a_pair(self, sightings: [Sighting]) -> Bool {
  any j in 0..sightings.size {
    any i in 0..j {
      @min
        <= sky.separation(
          sightings[i].position.catalog_direction(),
          sightings[j].position.catalog_direction(),
        )
        <= @max
    }
  }
}

pub data Separations {
  catalog: Arc,
  // The catalog's, after the sky has turned between the sightings. Perfect sightings measure this.
  expected: Arc,
  measured: Arc,
}

// The first two hold the catalog separation, the next two the expected one.
pub type Refusal =
  | too_close(Arc)
  | too_opposite(Arc)
  | too_close_as_sighted(Arc)
  | too_opposite_as_sighted(Arc)
  | readings_in_line

pub fn Separations.of(mount: Mount, first: Sighting, second: Sighting) -> Separations {
  Separations {
    catalog: sky.separation(
      first.position.catalog_direction(),
      second.position.catalog_direction(),
    ),
    expected: sky.separation(first.direction(), second.direction()),
    measured: sky.separation(mount.direction(first.readings), mount.direction(second.readings)),
  }
}

pub fn Separations.refusal(self, band: Band) -> Refusal? {
  claim (result is none)
    == (band.min <= @catalog <= band.max
      and band.min <= @expected <= band.max
      and 0 < @measured < 180)

  if @catalog < band.min { return :too_close(@catalog) }
  if @catalog > band.max { return :too_opposite(@catalog) }
  if @expected < band.min { return :too_close_as_sighted(@expected) }
  if @expected > band.max { return :too_opposite_as_sighted(@expected) }
  if @measured == 0 or @measured == 180 { return :readings_in_line }
  none
}

// Returns how far off the measured separation is, if that calls for a warning.
pub fn Separations.mismatch_over(self, tolerance: Arc) -> Arc? {
  claim (result is none) == (@expected - tolerance <= @measured <= @expected + tolerance)
  claim if result is some(mismatch) {
    @measured == @expected + mismatch or @measured == @expected - mismatch
  }

  mismatch = max(@measured, @expected) - min(@measured, @expected)
  if mismatch > tolerance { mismatch } else { none }
}

pub fn is_accepted(mount: Mount, band: Band, first: Sighting, second: Sighting) -> Bool {
  Separations.of(mount, first, second).refusal(band) is none
}

// Returns none if any pair is accepted, and otherwise why the latest two aren't.
pub fn refusal(mount: Mount, band: Band, sightings: [Sighting]) -> Refusal? {
  require sightings.size >= 2
  claim (result is none) == any j in 0..sightings.size {
    any i in 0..j { is_accepted(mount, band, sightings[i], sightings[j]) }
  }

  latest = sightings.size - 1
  reason = try Separations.of(mount, sightings[latest - 1], sightings[latest]).refusal(band)
  for j, second in sightings {
    if sightings[..j].any(first => is_accepted(mount, band, first, second)) { return none }
  }

  reason
}

// Whether two pan readings are at least 60° apart, the short way around.
fn are_pans_apart(mount: Mount, first: Sighting, second: Sighting) -> Bool {
  spec turn = mount.pan.encoder.counts_per_turn
  claim result
    == (60 * turn <= 360 * (first.readings.pan - second.readings.pan).abs() <= 300 * turn)

  counts_per_turn = mount.pan.encoder.counts_per_turn
  one_way = (first.readings.pan - second.readings.pan).abs()
  min(one_way, counts_per_turn - one_way) >= counts_per_turn.ceil_div(6)
}

// At a single pan, a wrong tilt zero looks just like a mount that leans.
fn is_wide_triangle(mount: Mount, band: Band, a: Sighting, b: Sighting, c: Sighting) -> Bool {
  spec three = [a, b, c]
  spec are_all_accepted = every j in 0..3 {
    every i in 0..j { is_accepted(mount, band, three[i], three[j]) }
  }

  spec is_any_wide = any j in 0..3 {
    any i in 0..j { are_pans_apart(mount, three[i], three[j]) }
  }

  claim result == (are_all_accepted and is_any_wide)

  (are_pans_apart(mount, a, b) or are_pans_apart(mount, a, c) or are_pans_apart(mount, b, c))
    and is_accepted(mount, band, a, b)
    and is_accepted(mount, band, a, c)
    and is_accepted(mount, band, b, c)
}

// Whether the stars are spread widely enough for the tilt zero to be fitted to them.
pub fn can_fit_tilt_zero(mount: Mount, band: Band, sightings: [Sighting]) -> Bool {
  claim result == any k in 0..sightings.size {
    any j in 0..k {
      any i in 0..j {
        is_wide_triangle(mount, band, sightings[i], sightings[j], sightings[k])
      }
    }
  }

  for k, c in sightings {
    for j, b in sightings[..k] {
      if sightings[..j].any(a => is_wide_triangle(mount, band, a, b, c)) { return true }
    }
  }

  false
}
