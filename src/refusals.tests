// Whole nights whose stars are refused.
import server/scenarios { CommandResult }
import ./bad_sightings { BadPair, BadStars, rounding, two_theories }
import ./nights { expect_night, expect_only_one_star, last_report, plain_night, twostar }
import ./transcript

test "a pair outside the band gives no gotos" with scenarios {
  (option, reason) = each(
    ("--min-separation 80", "too close together: they're 78.1863° apart, and the minimum is 80"),
    ("--max-separation 70", "too near opposite: they're 78.1863° apart, and the maximum is 70"),
  )
  errors = """
    twostar: line 2: Capella and Deneb are {reason}.0000°
    twostar: line 3: a goto needs an accepted pair of stars before it
    twostar: line 4: a goto needs an accepted pair of stars before it

    """
  expect twostar("align --counts 10000 {option}", plain_night)
    == CommandResult { exit_code: 1, stdout: "Sighted Capella.\n", stderr: errors }
}

test "a close pair may be among three, but is refused when a drop leaves it alone" with scenarios {
  input = """
    star Deneb 9475 1052 2027-01-07T19:04:30Z
    star Castor 3297 840 2027-01-07T19:08:00Z
    star Pollux 3334 723 2027-01-07T19:09:00Z
    goto Betelgeuse 2027-01-07T19:10:00Z
    drop Deneb
    goto Betelgeuse 2027-01-07T19:10:00Z
    drop Castor
    star Capella 3495 1681 2027-01-07T19:12:00Z
    """
  output = """
    Sighted Deneb.
    Aligned on Deneb and Castor.
      Separation:      catalog 101.3533°, expected 101.1977°, measured 101.2076°
      Pointing error:  pan 0.0037° (0 counts), tilt 0.0041° (0 counts), on the sky 0.0049°
      Pan axis:        vertical at 51.4997° north, 0.1370° west
    Aligned on Deneb, Castor and Pollux.
      Star misses:     Deneb 0.0039°, Castor 0.0153°, Pollux 0.0188°
      Tilt zero:       0.0000° (count 0), as given
      Pointing error:  pan 0.0171° (0 counts), tilt 0.0109° (0 counts), on the sky 0.0188°
      Pan axis:        vertical at 51.4950° north, 0.1292° west
    Betelgeuse at 2027-01-07T19:10:00Z: pan 157.5036° (count 4375), tilt 27.2575° (count 757)
    Dropped Deneb.
    Dropped Castor.
    Aligned on Pollux and Capella.
      Separation:      catalog 34.2369°, expected 34.7322°, measured 34.7161°
      Pointing error:  pan 0.0026° (0 counts), tilt 0.0080° (0 counts), on the sky 0.0080°
      Pan axis:        vertical at 51.5169° north, 0.1326° west

    """
  errors = """
    twostar: line 5: Castor and Pollux are too close together: they're 4.5056° apart, and the minimum is 20.0000°
    twostar: line 6: a goto needs an accepted pair of stars before it

    """
  expect_night("--counts 10000 --stars 3", input, CommandResult {
    exit_code: 1,
    stdout: output,
    stderr: errors,
  })
}

test "three stars that are all close together give no gotos" with scenarios {
  input = """
    star Betelgeuse 2070 757 2027-01-07T19:10Z
    star Bellatrix 2294 826 2027-01-07T19:11Z
    star Rigel 2590 539 2027-01-07T19:12Z
    goto Sirius 21:00
    """
  output = """
    Sighted Betelgeuse.

    """
  errors = """
    twostar: line 2: Betelgeuse and Bellatrix are too close together: they're 7.5303° apart, and the minimum is 20.0000°
    twostar: line 3: no two of Betelgeuse, Bellatrix and Rigel can be aligned on. For example, Bellatrix and Rigel are too close together: they're 14.7891° apart, and the minimum is 20.0000°
    twostar: line 4: a goto needs an accepted pair of stars before it

    """
  expect_night("--counts 10000 --stars 3", input, CommandResult {
    exit_code: 1,
    stdout: output,
    stderr: errors,
  })
}

test "any pair is accepted in the band and refused outside it, unless its readings are in line" (
  night: BadPair,
) with scenarios {
  result = night.run()
  if night.stars.0.is_same_object(night.stars.1) {
    expect_only_one_star(result, gotos: 3)
  } else if result.exit_code == 0 {
    line = result.stdout.lines()[2]
    expect 20.0 <= transcript.degrees(line, "catalog") <= 160.0
    expect 20.0 <= transcript.degrees(line, "expected") <= 160.0
  } else {
    (catalog, expected, measured) = night.separations()
    expect (catalog - 90.0).abs() > 70.0 - rounding
      or (expected - 90.0).abs() > 70.0 - two_theories
      or (measured - 90.0).abs() > 90.0 - rounding
    expect result.exit_code == 1 and result.stdout.lines().size == 1
  }
}

test "if three or more stars are refused, so is every goto" (night: BadStars) with scenarios {
  stars = night.stars().size
  if stars < 3 { return }
  result = night.run()
  if last_report(result, stars, gotos: stars) is none {
    expect result.exit_code == 1 and result.stderr.count("a goto needs") == stars
  }
}
