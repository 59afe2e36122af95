// Decides whether an alignment gets a warning, and what to blame.
import ./alignment { Alignment, align, max_tilt_correction }
import ./degrees { Arc }
import ./mount { Mount }
import ./pairing { Band, Sighting }
import ./sky

// How far an equatorial mount's pan axis may be from the north pole, in degrees.
pub const max_from_pole = 10

// A star is given by its place among the sightings.
pub type Suspect = wrong_way | tilt_zero | star(Int)

pub fn fits_well(fitted: Alignment, tolerance: Arc) -> Bool {
  claim result == every miss in fitted.star_misses() { miss.units + miss.units <= tolerance.units }

  fitted.star_misses().all(miss => 2 * miss.units <= tolerance.units)
}

// Reversing either encoder gives a mirror image, so this finds a wrong-way tilt encoder too.
pub fn fits_well_reversed(mount: Mount, band: Band, sightings: [Sighting], tolerance: Arc) -> Bool {
  require sightings.size >= 2
  claim if align(mount.with_pan_reversed(), band, sightings) returns mirrored {
    result == every miss in mirrored.star_misses() { 2 * miss.units <= tolerance.units }
  } else {
    not result
  }

  reversed = align(mount.with_pan_reversed(), band, sightings) catch _ { return false }
  fits_well(reversed, tolerance)
}

// This compares a rounded angle, so that it agrees with the zero that's printed.
pub fn is_zero_at_limit(fitted: Alignment) -> Bool {
  spec steps = degrees.from_radians(fitted.mount.tilt.correction).units
  claim result == (fitted.is_zero_fitted and steps is -100_000 | 100_000)

  fitted.is_zero_fitted
    and degrees.from_radians(fitted.mount.tilt.correction).abs() == max_tilt_correction
}

// This compares a rounded angle too, so that it agrees with the "Pan axis" line.
pub fn is_off_pole(fitted: Alignment) -> Bool {
  90 - degrees.latitude(sky.latitude(fitted.pan_axis())) > max_from_pole
}

// This is for three or more stars, and returns none if they cast no doubt. `mount` is as the user
// described it.
pub fn suspect(mount: Mount, band: Band, fitted: Alignment, tolerance: Arc) -> Suspect? {
  spec misses = fitted.star_misses()
  spec is_mirrored = fits_well_reversed(mount, band, fitted.sightings, tolerance)
  claim (result is not none)
    == (is_mirrored
      or is_zero_at_limit(fitted)
      or any miss in misses { 2 * miss.units > tolerance.units })
  claim if result is some(blamed) {
    match blamed {
      :wrong_way => is_mirrored
      :tilt_zero => not is_mirrored and is_zero_at_limit(fitted)
      :star(worst) => not is_mirrored
        and not is_zero_at_limit(fitted)
        and 0 <= worst < misses.size
        and every at, miss in misses {
          if at < worst { miss < misses[worst] } else { miss <= misses[worst] }
        }
    }
  }

  // Stars that are almost in a line fit both ways, so a good fit doesn't clear the encoders.
  if fits_well_reversed(mount, band, fitted.sightings, tolerance) { return :wrong_way }
  if is_zero_at_limit(fitted) { return :tilt_zero }
  if fits_well(fitted, tolerance) { return none }
  :star(fitted.star_misses().find_max_by(miss => miss) else never)
}
