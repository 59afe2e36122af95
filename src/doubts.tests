import ./encoder { Encoder }
import ./helpers { band, j2000, position }
import ./mount { Axis, Mount, Readings }

const fine = Axis { encoder: Encoder { counts_per_turn: 3_600_000 } }
const plain = Mount { pan: fine, tilt: fine }

fn counts(angle: F64) -> Int { degrees.axis_angle(angle.to_radians()).units }

// A perfect equatorial mount would read minus the right ascension, and the declination.
fn sighting(right_ascension: Int, declination: Int, pan: F64, tilt: F64) -> Sighting {
  Sighting {
    position: position("{right_ascension}d", "{declination}d"),
    readings: Readings { pan: counts(pan), tilt: counts(tilt) },
    time: j2000(),
  }
}

fn doubt_among(stars: [Sighting], tolerance: Arc = 0.5, mount: Mount = plain) -> Doubt? {
  first(Setup { mount, kind: :altazimuth, band, tolerance }, align(mount, band, stars))
}

// Each reading is multiplied by its axis's sign, and `tilt_off` is added to the tilts.
fn spread(pan_sign: F64 = 1.0, tilt_sign: F64 = 1.0, tilt_off: F64 = 0.0) -> List<Sighting> {
  [(0, 10), (90, 50), (200, 30), (290, -10)].map(
    ((right_ascension, declination)) => sighting(
      right_ascension,
      declination,
      -F64(right_ascension) * pan_sign,
      F64(declination) * tilt_sign + tilt_off,
    )
  )
}

test "a miss has to be over half the tolerance" {
  // The middle star is 0.3° out along the line, so it misses by 0.2° and the others by 0.1°.
  stars = [sighting(0, 0, 0.0, 0.0), sighting(25, 0, -25.3, 0.0), sighting(50, 0, -50.0, 0.0)]
  expect doubt_among(stars, 0.4) == :wrong_way(none)  // They fit, and so does their mirror image.
  expect doubt_among(stars, 0.3999) == :star(Misfit { star: 1, miss: 0.2 })

  // A fourth star, off the line, rules the mirror image out.
  four = stars[..] + [sighting(25, 40, -25.1, 40.0)]
  expect doubt_among(four, 0.4) is none
  expect doubt_among(four, 0.3999) == :star(Misfit { star: 1, miss: 0.2 })
}

test "of stars that miss equally, the oldest is named" {
  (middle, west, east) =
    (sighting(25, 0, -25.0, 0.0), sighting(0, 0, 1.0, 0.0), sighting(50, 0, -51.0, 0.0))
  expect doubt_among(each([middle, west, east], [middle, east, west]))
    == :star(Misfit { star: 1, miss: 1 })
}

test "either encoder may count the wrong way, or have been reversed by mistake" {
  (pan_sign, tilt_sign) = each((-1.0, 1.0), (1.0, -1.0))
  stars = spread(pan_sign, tilt_sign, tilt_off: each(0.0, 7.0))
  expect doubt_among(stars) is some(:wrong_way(_))
  expect doubt_among(stars, mount: plain.with_pan_reversed()) is none
  expect doubt_among(stars, mount: Mount { ..plain, tilt: Axis { ..fine, is_reversed: true } })
    is none
  expect doubt_among(spread(), mount: plain.with_pan_reversed()) is some(:wrong_way(_))
}

test "a wrong way isn't blamed if reversing would still get a warning" {
  expect doubt_among(spread(pan_sign: -1.0, tilt_off: 15.0)) is some(:tilt_zero(_) | :star(_))
}

test "the zero is blamed if it's a full 10° out, whether or not a miss is too large" {
  sign = each(-1.0, 1.0)
  expect doubt_among(spread(tilt_off: sign * each(9.0, 9.9999))) is none
  expect doubt_among(spread(tilt_off: sign * each(10.0, 10.1, 12.0))) is some(:tilt_zero(_))
}

test "a wrong way is blamed before a zero that's at its limit" {
  expect doubt_among(spread(tilt_off: 12.0), tolerance: 180) is some(:wrong_way(_))
}

test "stars in a line fit both ways, so they get the warning whichever way pan counts" {
  sign = each(-1.0, 1.0)
  stars = [0, 50, 100].map(along => sighting(along, 0, sign * F64(along), 0.0))
  expect doubt_among(stars) == :wrong_way(none)
}
