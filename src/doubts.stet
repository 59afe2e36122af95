// Decides which warning an alignment gets, if any. src/report.stet only puts it into words.
import ./alignment { Alignment, align, max_tilt_correction }
import ./degrees { Arc }
import ./pairing { Sighting }
import ./setup { Setup }
import ./sky

// How far an equatorial mount's pan axis may be from the north pole, in degrees.
pub const max_from_pole = 10

// The star that misses most, by its place among the sightings, when the stars don't fit.
pub data Misfit { star: Int, miss: Arc }

// These are in the order that they're tried. The first is only for a pair, and the next three are
// only for more stars.
pub type Doubt =
  | separation(off_by: Arc)
  | wrong_way(Misfit?)
  | tilt_zero(Misfit?)
  | star(Misfit)
  | off_pole

// Returns the first doubt that applies, since a report gets one warning at most.
pub fn first(setup: Setup, fitted: Alignment) -> Doubt? {
  spec is_many = fitted.sightings.size > 2
  spec is_mirrored = is_many and fits_reversed(setup, fitted.sightings)
  spec worst = misfit(fitted, setup.tolerance)
  spec is_axis_doubted = setup.kind is :equatorial and is_off_pole(fitted)
  spec are_stars_trusted = if fitted.separations is some(apart) {
    apart.expected - setup.tolerance <= apart.measured <= apart.expected + setup.tolerance
  } else {
    not is_mirrored and not is_zero_at_limit(fitted) and worst is none
  }

  // There's a warning just when the stars or the axis call for one.
  claim (result is none) == (are_stars_trusted and not is_axis_doubted)

  // Each warning is true, and none before it applies.
  claim if result is some(doubt) {
    match doubt {
      :separation(off_by) =>
        fitted.separations is some(apart) and apart.mismatch_over(setup.tolerance) == off_by
      :wrong_way(given) => is_mirrored and given == worst
      :tilt_zero(given) =>
        is_many and not is_mirrored and is_zero_at_limit(fitted) and given == worst
      :star(given) =>
        is_many and not is_mirrored and not is_zero_at_limit(fitted) and worst == given
      :off_pole => are_stars_trusted and is_axis_doubted
    }
  }

  if fitted.separations is some(apart) {
    if apart.mismatch_over(setup.tolerance) is some(off_by) { return :separation(off_by) }
  } else {
    found = misfit(fitted, setup.tolerance)

    // Stars that are almost in a line fit both ways, so a good fit doesn't clear the encoders.
    if fits_reversed(setup, fitted.sightings) { return :wrong_way(found) }
    if is_zero_at_limit(fitted) { return :tilt_zero(found) }
    if found is some(blamed) { return :star(blamed) }
  }

  // An altazimuth mount's axis may point anywhere, since the user's location isn't known.
  if setup.kind is :equatorial and is_off_pole(fitted) { :off_pole } else { none }
}

// Returns none if the stars fit, which is when no miss is over half the tolerance. Of stars that
// miss equally, it gives the oldest.
fn misfit(fitted: Alignment, tolerance: Arc) -> Misfit? {
  spec all = fitted.star_misses()
  claim (result is none) == every miss in all { miss.units + miss.units <= tolerance.units }
  claim if result is some(worst) {
    0 <= worst.star < all.size and worst.miss == all[worst.star] and every at, miss in all {
      if at < worst.star { miss < worst.miss } else { miss <= worst.miss }
    }
  }

  misses = fitted.star_misses()
  star = misses.find_max_by(miss => miss) else never
  if 2 * misses[star].units > tolerance.units { Misfit { star, miss: misses[star] } } else { none }
}

// Reversing either encoder gives a mirror image, so this finds a wrong-way tilt encoder too.
fn fits_reversed(setup: Setup, sightings: [Sighting]) -> Bool {
  require sightings.size >= 2
  claim if align(setup.mount.with_pan_reversed(), setup.band, sightings) returns mirrored {
    result == every miss in mirrored.star_misses() { 2 * miss.units <= setup.tolerance.units }
  } else {
    not result
  }

  reversed = align(setup.mount.with_pan_reversed(), setup.band, sightings) catch _ { return false }
  misfit(reversed, setup.tolerance) is none
}

// This compares a rounded angle, so that it agrees with the zero that's printed.
fn is_zero_at_limit(fitted: Alignment) -> Bool {
  // The claim has its own copy of the limit, in degrees, so that a slip in the code's is caught.
  spec from_given = degrees.from_radians(fitted.mount.tilt.correction)
  claim result == (fitted.is_zero_fitted and (from_given == -10 or from_given == 10))

  fitted.is_zero_fitted
    and degrees.from_radians(fitted.mount.tilt.correction).abs() == max_tilt_correction
}

// This compares a rounded angle too, so that it agrees with the "Pan axis" line.
fn is_off_pole(fitted: Alignment) -> Bool {
  claim result == (degrees.latitude(sky.latitude(fitted.pan_axis())) < 80)

  90 - degrees.latitude(sky.latitude(fitted.pan_axis())) > max_from_pole
}
