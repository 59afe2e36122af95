// Whole nights with --stars, through the real main on a simulated machine.
import server/scenarios { CommandResult }
import ./model { Target, TrueMount, counts_per_degree, degrees_apart, distinct }
import ./mount { Side }
import ./nights { expect_night, last_report, printed_counts, twostar }
import ./transcript
import ./warnings { expect_due_warning }

test "a close pair may be among three, but is refused when a drop leaves it alone" with scenarios {
  input = """
    star Deneb 9475 1052 2027-01-07T19:04:30Z
    star Castor 3297 840 2027-01-07T19:08:00Z
    star Pollux 3334 723 2027-01-07T19:09:00Z
    goto Betelgeuse 2027-01-07T19:10:00Z
    drop Deneb
    goto Betelgeuse 2027-01-07T19:10:00Z
    drop Castor
    star Capella 3495 1681 2027-01-07T19:12:00Z
    """
  output = """
    Sighted Deneb.
    Aligned on Deneb and Castor.
      Separation:      catalog 101.3533°, expected 101.1977°, measured 101.2076°
      Pointing error:  pan 0.0037° (0 counts), tilt 0.0041° (0 counts), on the sky 0.0049°
      Pan axis:        vertical at 51.4997° north, 0.1370° west
    Aligned on Deneb, Castor and Pollux.
      Star misses:     Deneb 0.0039°, Castor 0.0153°, Pollux 0.0188°
      Tilt zero:       0.0000° (count 0), as given
      Pointing error:  pan 0.0171° (0 counts), tilt 0.0109° (0 counts), on the sky 0.0188°
      Pan axis:        vertical at 51.4950° north, 0.1292° west
    Betelgeuse at 2027-01-07T19:10:00Z: pan 157.5036° (count 4375), tilt 27.2575° (count 757)
    Dropped Deneb.
    Dropped Castor.
    Aligned on Pollux and Capella.
      Separation:      catalog 34.2369°, expected 34.7322°, measured 34.7161°
      Pointing error:  pan 0.0026° (0 counts), tilt 0.0080° (0 counts), on the sky 0.0080°
      Pan axis:        vertical at 51.5169° north, 0.1326° west

    """
  errors = """
    twostar: line 5: Castor and Pollux are too close together: they're 4.5056° apart, and the minimum is 20.0000°
    twostar: line 6: a goto needs an accepted pair of stars before it

    """
  expect_night("--counts 10000 --stars 3", input, CommandResult {
    exit_code: 1,
    stdout: output,
    stderr: errors,
  })
}

test "a third star finds the tilt zero, which also decides what's past the zenith" with scenarios {
  input = """
    star Capella 3442 1713 2027-01-07T19:00:00Z
    star Deneb 9475 1135 2027-01-07T19:04:30Z
    star Betelgeuse 4375 840 2027-01-07T19:10:00Z
    goto Rigel 2027-01-07T19:12:00Z
    star Mirfak 6517 2539 2027-01-07T20:20:02Z
    goto Dubhe 2027-01-07T20:25:00Z
    """
  output = """
    Sighted Capella.
    Aligned on Capella and Deneb.
      Separation:      catalog 78.1863°, expected 78.6187°, measured 73.1479°
      Pointing error:  pan 2.5545° (71 counts), tilt 2.6145° (73 counts), on the sky 2.7354°
      Pan axis:        vertical at 53.0092° north, 0.4773° east
    Aligned on Capella, Deneb and Betelgeuse.
      Star misses:     Capella 0.0079°, Deneb 0.0042°, Betelgeuse 0.0080°
      Tilt zero:       2.9904° (count 83), fitted
      Pointing error:  pan 0.0052° (0 counts), tilt 0.0079° (0 counts), on the sky 0.0080°
      Pan axis:        vertical at 51.4966° north, 0.1292° west
    Rigel at 2027-01-07T19:12:00Z: pan 176.2453° (count 4896), tilt 22.3993° (count 622)
    Aligned on Capella, Deneb, Betelgeuse and Mirfak.
      Star misses:     Capella 0.0080°, Deneb 0.0092°, Betelgeuse 0.0074°, Mirfak 0.0063°
      Tilt zero:       2.9869° (count 83), fitted
      Pointing error:  pan 0.0897° (2 counts), tilt 0.0071° (0 counts), on the sky 0.0092°
      Pan axis:        vertical at 51.5016° north, 0.1236° west
    Dubhe at 2027-01-07T20:25:00Z: pan 75.2661° (count 2091), tilt 37.9181° (count 1053)

    """
  errors = """
    twostar: line 2: warning: the measured separation is off by 5.4708°, and the tolerance is 0.5000°. Check the stars, the readings and the times

    """
  expect_night("--counts 10000 --stars 4", input, CommandResult { stdout: output, stderr: errors })
}

test "the zero is as given until the pans are far enough apart" with scenarios {
  input = """
    star Deneb 127 6230 2027-01-07T19:00:00Z
    star Rigel 722 1280 2027-01-07T19:05:00Z
    star Pollux 303 462 2027-01-07T19:10:00Z
    star Alpheratz 1625 440 2027-01-07T19:15:02Z
    goto Rigel 2027-01-07T19:05:00Z
    goto Vega 2027-01-07T19:20:00Z
    """
  output = """
    Sighted Deneb.
    Aligned on Deneb and Rigel.
      Separation:      catalog 122.1938°, expected 121.3830°, measured 123.2488°
      Pointing error:  pan 1.3467° (15 counts), tilt 0.7397° (17 counts), on the sky 0.9329°
      Pan axis:        4.8504° from the north celestial pole
    Aligned on Deneb, Rigel and Pollux.
      Star misses:     Deneb 0.8767°, Rigel 1.0135°, Pollux 0.2842°
      Tilt zero:       43.9453° (count 1000), as given
      Pointing error:  pan 1.3451° (15 counts), tilt 0.8386° (19 counts), on the sky 1.0135°
      Pan axis:        4.6443° from the north celestial pole
    Aligned on Deneb, Rigel, Pollux and Alpheratz.
      Star misses:     Deneb 0.0102°, Rigel 0.0159°, Pollux 0.0094°, Alpheratz 0.0143°
      Tilt zero:       48.7764° (count 1110), fitted
      Pointing error:  pan 0.0160° (0 counts), tilt 0.0085° (0 counts), on the sky 0.0159°
      Pan axis:        0.7041° from the north celestial pole
    Rigel at 2027-01-07T19:05:00Z: pan 63.4411° (count 722), tilt 56.2486° (count 1280)
      or flipped: pan 243.4411° (count 2770), tilt 221.3041° (count 5036)
    Vega at 2027-01-07T19:20:00Z: pan 46.9051° (count 534), tilt 266.9347° (count 6074)
      or flipped: pan 226.9051° (count 2582), tilt 10.6180° (count 242)

    """
  errors = """
    twostar: line 2: warning: the measured separation is off by 1.8658°, and the tolerance is 0.5000°. Check the stars, the readings and the times
    twostar: line 3: warning: Rigel misses by 1.0135°, which is over half the tolerance of 0.5000°. Sight it again, or drop it

    """
  expect_night(
    "--counts 4096 --tilt-counts 8192 --tilt-zero 1000 --reverse-tilt --mount equatorial --stars 4",
    input,
    CommandResult { stdout: output, stderr: errors },
  )
}

// Whether some three stars are plainly in the band in all three pairs, with pans plainly 60° apart.
fn is_well_spread(truth: TrueMount, date: u16, stars: [(Target, Side)]) -> Bool {
  pans = stars.map(((target, side)) => truth.sight(target, date, side).readings.pan)
  var partners = List.filled(stars.size, List<Int>())
  for i, (a, _) in stars {
    for j, (b, _) in stars {
      catalog = degrees_apart(a.in_catalog(), b.in_catalog())
      expected = degrees_apart(a.of_date(date), b.of_date(date))
      if 20.001 < catalog < 159.999 and 20.001 < expected < 159.999 { partners[i].push(j) }
    }
  }

  for i, others in partners {
    for j in others {
      is_wide = 60 * counts_per_degree <= (pans[i] - pans[j]).abs() <= 300 * counts_per_degree
      if is_wide and others.any(k => partners[j].has(k)) { return true }
    }
  }

  false
}

type ZeroError = Int where -100_000 <= it <= 100_000  // up to 10°, in the model's counts

test "after good sightings, gotos point at the object even with the zero 10° out" (
  truth: TrueMount,
  date: u16,
  four: [(Target, Side); 4],
  more: List<(Target, Side)>,
  zero_error: ZeroError,
  object: Target,
) with scenarios {
  stars = distinct(four + more)
  if not is_well_spread(truth, date, stars) { return }
  var input = ""
  for (target, side) in stars {
    input += target.line(date, truth.sight(target, date, side).readings)
  }

  input += object.line(date)
  turn = 360 * counts_per_degree
  true_zero = truth.tilt_at_level * counts_per_degree
  given_zero = (true_zero + zero_error).floor_mod(turn)
  var command = "align --stars 12 --mount equatorial --counts {turn} --tilt-zero {given_zero}"
  if truth.reverses_tilt { command += " --reverse-tilt" }
  reversed = "{command} --reverse-pan"
  (right, wrong) = if truth.reverses_pan { (reversed, command) } else { (command, reversed) }
  report = last_report(twostar(right, input), stars.size, gotos: 1) else panic("they're refused")
  mirrored = last_report(twostar(wrong, input), stars.size, gotos: 1) else panic("they're refused")
  expect report.fits(tolerance: 5000) and report.zero.ends_with(", fitted")
  expect_due_warning(report, mirrored, given_zero, tolerance: 5000)
  expect transcript.tilt_zero(report.zero).miss(true_zero, turn).steps < 10
  for goto in report.gotos {
    expect truth.miss(printed_counts(goto), object, date) < 0.001
  }
}
