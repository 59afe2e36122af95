// After good sightings on a generated mount, what's printed agrees with the model.
import server/scenarios
import ./model { Target, TrueMount, counts_per_degree, degrees_apart, distinct }
import ./mount { Side }
import ./nights { expect_only_one_star, last_report, printed_counts, twostar }
import ./transcript
import ./warnings { expect_due_warning }

// Returns the longitude and latitude that an altazimuth mount's "Pan axis" line gives, in radians.
fn printed_place(line: Str) -> (F64, F64) {
  longitude = transcript.degrees(line, ",").to_radians()
  latitude = transcript.degrees(line, "vertical at").to_radians()
  (
    if line.ends_with("west") { -longitude } else { longitude },
    if line.contains("south") { -latitude } else { latitude },
  )
}

test "after good sightings, the printed counts point at the object" (
  truth: TrueMount,
  date: u16,
  targets: (Target, Target, Target),
  sides: (Side, Side),
) with scenarios {
  (a, b, object) = targets
  input = a.line(date, truth.sight(a, date, sides.0).readings)
    + b.line(date, truth.sight(b, date, sides.1).readings)
    + object.line(date)
  var command = "align --counts {360 * counts_per_degree}"
  command += " --tilt-zero {truth.tilt_at_level * counts_per_degree}"
  if truth.reverses_pan { command += " --reverse-pan" }
  if truth.reverses_tilt { command += " --reverse-tilt" }
  result = twostar(command, input)
  if a.is_same_object(b) {
    expect_only_one_star(result, gotos: 1)
    return
  }

  if result.exit_code != 0 {
    expect result.stderr.contains("too close together")
      or result.stderr.contains("too near opposite")
    return
  }

  expect result.stderr == ""
  lines = result.stdout.lines()
  (pan_axis, goto) = (lines[4], lines[5])
  expect truth.miss(printed_counts(goto), object, date) < 0.001
  place = (F64(truth.longitude).to_radians(), F64(truth.latitude).to_radians())
  expect degrees_apart(printed_place(pan_axis), place) < 0.001
  altitude = truth.horizontal(object, date).1
  expect altitude.abs() < 0.001 or goto.ends_with("below the horizon") == (altitude < 0.0)

  equatorial = twostar("{command} --mount equatorial", input).stdout.lines()
  (usual, flipped) = (printed_counts(equatorial[5]), printed_counts(equatorial[6]))
  expect usual == printed_counts(goto)
  expect truth.miss(flipped, object, date) < 0.001
  expect ((flipped.pan - usual.pan).abs() - 180 * counts_per_degree).abs() <= 1

  // One pose is always on this side of the zenith, and a second is only given for that reason.
  expect not truth.is_past_zenith(printed_counts(lines[lines.size - 1]))
  is_at_zenith = altitude.abs() > 90.0 - 0.001  // Both sides have the same tilt there.
  if truth.is_past_zenith(usual) or (is_at_zenith and lines.size > 6) {
    expect lines[6..] == [equatorial[6]]
  } else {
    expect lines.size == 6
  }

  from_pole = F64(transcript.from_pole(equatorial[4])) / F64(transcript.steps_per_degree)
  latitude = if equatorial[4].contains("south") { from_pole - 90.0 } else { 90.0 - from_pole }
  expect from_pole <= 90.0 and (latitude - F64(truth.latitude)).abs() < 0.001
}

// Whether some three stars are plainly in the band in all three pairs, with pans plainly 60° apart.
fn is_well_spread(truth: TrueMount, date: u16, stars: [(Target, Side)]) -> Bool {
  pans = stars.map(((target, side)) => truth.sight(target, date, side).readings.pan)
  var partners = List.filled(stars.size, List<Int>())
  for i, (a, _) in stars {
    for j, (b, _) in stars {
      catalog = degrees_apart(a.in_catalog(), b.in_catalog())
      expected = degrees_apart(a.of_date(date), b.of_date(date))
      if 20.001 < catalog < 159.999 and 20.001 < expected < 159.999 { partners[i].push(j) }
    }
  }

  for i, others in partners {
    for j in others {
      is_wide = 60 * counts_per_degree <= (pans[i] - pans[j]).abs() <= 300 * counts_per_degree
      if is_wide and others.any(k => partners[j].has(k)) { return true }
    }
  }

  false
}

type ZeroError = Int where -100_000 <= it <= 100_000  // up to 10°, in the model's counts

test "after good sightings, gotos point at the object even with the zero 10° out" (
  truth: TrueMount,
  date: u16,
  four: [(Target, Side); 4],
  more: List<(Target, Side)>,
  zero_error: ZeroError,
  object: Target,
) with scenarios {
  stars = distinct(four + more)
  if not is_well_spread(truth, date, stars) { return }
  var input = ""
  for (target, side) in stars {
    input += target.line(date, truth.sight(target, date, side).readings)
  }

  input += object.line(date)
  turn = 360 * counts_per_degree
  true_zero = truth.tilt_at_level * counts_per_degree
  given_zero = (true_zero + zero_error).floor_mod(turn)
  var command = "align --stars 12 --mount equatorial --counts {turn} --tilt-zero {given_zero}"
  if truth.reverses_tilt { command += " --reverse-tilt" }
  reversed = "{command} --reverse-pan"
  (right, wrong) = if truth.reverses_pan { (reversed, command) } else { (command, reversed) }
  report = last_report(twostar(right, input), stars.size, gotos: 1) else panic("they're refused")
  mirrored = last_report(twostar(wrong, input), stars.size, gotos: 1) else panic("they're refused")
  expect report.fits(tolerance: 5000) and report.zero.ends_with(", fitted")
  expect_due_warning(report, mirrored, given_zero, tolerance: 5000)
  expect transcript.tilt_zero(report.zero).miss(true_zero, turn).steps < 10
  for goto in report.gotos {
    expect truth.miss(printed_counts(goto), object, date) < 0.001
  }
}
