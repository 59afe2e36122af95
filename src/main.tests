// These tests run the real main on a simulated machine.
import server/scenarios { CommandResult }
import ./model { Target, TrueMount, counts_per_degree, degrees_apart }
import ./mount { Readings, Side }
import ./nights {
  expect_night, expect_only_one_star, plain_answers, plain_night, printed_counts, twostar,
}
import ./transcript

test "a night's lines come from a file or from standard input" with scenarios {
  expect twostar("align --counts 10000 night", files: [("night", plain_night)])
    == CommandResult { stdout: plain_answers }
  expect twostar("align --counts 10000", plain_night) == CommandResult { stdout: plain_answers }
  expect twostar("align --counts 10000 -", plain_night) == CommandResult { stdout: plain_answers }
}

test "the options describe the encoders" with scenarios {
  // These are the same sightings, as other encoders would show them.
  (options, capella, deneb, counts) = each(
    ("--reverse-pan", "8863 1630", "2831 1052", "(count 7930), tilt 27.2575° (count 757)"),
    ("--reverse-tilt", "1137 8370", "7169 8948", "(count 2070), tilt 332.7425° (count 9243)"),
    ("--tilt-zero 9000", "1137 630", "7169 52", "(count 2070), tilt 351.2575° (count 9757)"),
    ("--tilt-counts 20000", "1137 3260", "7169 2104", "(count 2070), tilt 27.2575° (count 1514)"),
  )
  input = plain_night.replace("1137 1630", capella).replace("7169 1052", deneb)
  result = twostar("align --counts 10000 {options}", input)
  expect result.exit_code == 0 and result.stdout.lines()[5].ends_with(counts)
}

test "an equatorial mount is told how far its axis is from the pole" with scenarios {
  expect twostar("align --counts 10000 --mount equatorial", plain_night).stdout
    .contains("38.4898° from the north celestial pole")
}

test "a pair outside the band gives no gotos" with scenarios {
  (option, reason) = each(
    ("--min-separation 80", "too close together: they're 78.1863° apart, and the minimum is 80"),
    ("--max-separation 70", "too near opposite: they're 78.1863° apart, and the maximum is 70"),
  )
  errors = """
    twostar: line 2: Capella and Deneb are {reason}.0000°
    twostar: line 3: a goto needs an accepted pair of stars before it
    twostar: line 4: a goto needs an accepted pair of stars before it

    """
  expect twostar("align --counts 10000 {option}", plain_night)
    == CommandResult { exit_code: 1, stdout: "Sighted Capella.\n", stderr: errors }
}

test "without options, the band is 20° to 160° and the tolerance is 0.5°" with scenarios {
  (catalog, reading, exit_code, complaint) = each(
    ("20d", 200, 0, ""),
    ("160d", 1600, 0, ""),
    ("19.9999d", 200, 1, "too close together"),
    ("160.0001d", 1600, 1, "too near opposite"),
    ("89.5d", 900, 0, ""),
    ("89.4999d", 900, 0, "warning: the measured separation is off by 0.5001°"),
  )
  when = "2000-01-01T12:00:00Z"
  input = "star {catalog} 0d 0 0 {when}\nstar 0d 0d {reading} 0 {when}\n"
  result = twostar("align --counts 3600", input)
  expect result.exit_code == exit_code and result.stderr.contains(complaint)
  expect (result.stderr == "") == (complaint == "")
}

test "an altazimuth goto from past the zenith gives the other side too" with scenarios {
  input = """
    star Sirius 2538 242 2027-01-07T20:15:00Z
    star Mirfak 9205 2544 2027-01-07T20:20:00Z
    goto Mirfak 2027-01-07T20:20:00Z
    goto Dubhe 2027-01-07T20:25:00Z
    goto Rigel 2027-01-07T20:25:00Z
    goto Arcturus 2027-01-07T20:25:00Z
    """
  output = """
    Sighted Sirius.
    Aligned on Sirius and Mirfak.
      Separation:      catalog 79.9060°, expected 80.5119°, measured 80.4989°
      Pointing error:  pan 0.2053° (6 counts), tilt 0.0065° (0 counts), on the sky 0.0065°
      Pan axis:        vertical at 51.5048° north, 0.1114° west
    Mirfak at 2027-01-07T20:20:00Z: pan 331.5853° (count 9211), tilt 91.5808° (count 2544)
      or flipped: pan 151.5853° (count 4211), tilt 88.4192° (count 2456)
    Dubhe at 2027-01-07T20:25:00Z: pan 172.2716° (count 4785), tilt 145.0621° (count 4030)
      or flipped: pan 352.2716° (count 9785), tilt 34.9379° (count 970)
    Rigel at 2027-01-07T20:25:00Z: pan 111.4388° (count 3096), tilt 26.3703° (count 733)
    Arcturus at 2027-01-07T20:25:00Z: pan 158.9073° (count 4414), tilt 197.4848° (count 5486), below the horizon
      or flipped: pan 338.9073° (count 9414), tilt 342.5152° (count 9514)

    """
  expect_night("--counts 10000", input, CommandResult { stdout: output })
}

test "past the zenith is the tube's own tilt, and a correction can undo it" with scenarios {
  input = """
    star Sirius 2538 2758 2027-01-07T20:15:00Z
    star Mirfak 9205 456 2027-01-07T20:20:00Z
    goto Dubhe 2027-01-07T20:25:00Z
    star Mirfak 4994 556 2027-01-07T20:26:00Z
    goto Dubhe 2027-01-07T20:27:00Z
    """
  output = """
    Sighted Sirius.
    Aligned on Sirius and Mirfak.
      Separation:      catalog 79.9060°, expected 80.5119°, measured 80.4989°
      Pointing error:  pan 0.2053° (6 counts), tilt 0.0065° (0 counts), on the sky 0.0065°
      Pan axis:        vertical at 51.5048° north, 0.1114° west
    Dubhe at 2027-01-07T20:25:00Z: pan 172.2716° (count 4785), tilt 322.9379° (count 8970)
      or flipped: pan 352.2716° (count 9785), tilt 73.0621° (count 2030)
    Aligned on Sirius and Mirfak.
      Separation:      catalog 79.9060°, expected 81.2518°, measured 81.2377°
      Pointing error:  pan 0.1999° (6 counts), tilt 0.0070° (0 counts), on the sky 0.0070°
      Pan axis:        vertical at 51.5172° north, 0.0950° west
    Dubhe at 2027-01-07T20:27:00Z: pan 352.4753° (count 9791), tilt 72.8790° (count 2024)

    """
  expect_night("--counts 10000 --tilt-zero 3000 --reverse-tilt", input, CommandResult {
    stdout: output,
  })
}

test "a star that's exactly at the zenith isn't past it" with scenarios {
  input = """
    star Sirius 3644 270 2027-01-07T20:15:00Z
    star Mirfak 0 2500 2027-01-07T20:18:00Z
    goto Dubhe 2027-01-07T20:25:00Z
    """
  output = """
    Sighted Sirius.
    Aligned on Sirius and Mirfak.
      Separation:      catalog 79.9060°, expected 80.2684°, measured 80.2800°
      Pointing error:  pan 131.1840° (3,644 counts), tilt 0.0058° (0 counts), on the sky 0.0058°
      Pan axis:        vertical at 49.9589° north, 0.1100° west
    Dubhe at 2027-01-07T20:25:00Z: pan 31.7174° (count 881), tilt 33.6272° (count 934)

    """
  expect_night("--counts 10000", input, CommandResult { stdout: output })
}

test "a bad line is reported, and the rest are still answered" with scenarios {
  error = "twostar: line 1: 1h 60m: minutes and seconds have to be under 60\n"
  expect twostar("align --counts 10000", "star 1h 60m 0d 0 0 now\n{plain_night}")
    == CommandResult { exit_code: 1, stdout: plain_answers, stderr: error }
}

test "input that ends before the second star is a failure" with scenarios {
  expect twostar("align --counts 10000")
    == CommandResult { exit_code: 1, stderr: "twostar: an alignment needs two star lines\n" }
}

test "a bad command line exits with 2" with scenarios {
  (arguments, reason) = each(
    ("", "--counts is needed"),
    ("--counts 0", "has to be at least 1"),
    ("--counts 9 --tilt-counts 5 --tilt-zero 5", "--tilt-zero isn't a count"),
    ("--counts 9 --min-separation 0", "has to be over 0 and under 180"),
    ("--counts 9 --max-separation 180", "has to be over 0 and under 180"),
    ("--counts 9 --min-separation 170", "--min-separation is above --max-separation"),
    ("--counts 9 --tolerance -1", "has to be from 0 to 180"),
    ("--counts 9 --stars 1", "has to be from 2 to 12"),
    ("--counts 9 --stars 13", "has to be from 2 to 12"),
    ("--counts 9 missing", "no such file or folder"),
  )
  result = twostar("align {arguments}")
  expect result.exit_code == 2 and result.stdout == "" and result.stderr.contains(reason)
}

test "the stars are listed" with scenarios {
  lines = twostar("stars").stdout.lines()
  expect lines.size == 50 and lines[49] == "Vega             18h 36m 56.3s  +38d 47m 01s"
}

test "damaged input is answered or refused, and never crashes" (position: u16, byte: u8?)
    with scenarios {
  var input = copy plain_night.bytes
  at = Int(position) % input.size
  if byte is some(new) { input[at] = new } else { input.truncate(at) }
  result = twostar("align --counts 10000", input)
  expect result.exit_code == 0 or (result.exit_code == 1 and result.stderr != "")
}

// Returns the longitude and latitude that an altazimuth mount's "Pan axis" line gives, in radians.
fn printed_place(line: Str) -> (F64, F64) {
  longitude = transcript.degrees(line, ",").to_radians()
  latitude = transcript.degrees(line, "vertical at").to_radians()
  (
    if line.ends_with("west") { -longitude } else { longitude },
    if line.contains("south") { -latitude } else { latitude },
  )
}

test "after good sightings, the printed counts point at the object" (
  truth: TrueMount,
  date: u16,
  targets: (Target, Target, Target),
  sides: (Side, Side),
) with scenarios {
  (a, b, object) = targets
  input = a.line(date, truth.sight(a, date, sides.0).readings)
    + b.line(date, truth.sight(b, date, sides.1).readings)
    + object.line(date)
  var command = "align --counts {360 * counts_per_degree}"
  command += " --tilt-zero {truth.tilt_at_level * counts_per_degree}"
  if truth.reverses_pan { command += " --reverse-pan" }
  if truth.reverses_tilt { command += " --reverse-tilt" }
  result = twostar(command, input)
  if a.is_same_object(b) {
    expect_only_one_star(result, gotos: 1)
    return
  }

  if result.exit_code != 0 {
    expect result.stderr.contains("too close together")
      or result.stderr.contains("too near opposite")
    return
  }

  expect result.stderr == ""
  lines = result.stdout.lines()
  (pan_axis, goto) = (lines[4], lines[5])
  expect truth.miss(printed_counts(goto), object, date) < 0.001
  place = (F64(truth.longitude).to_radians(), F64(truth.latitude).to_radians())
  expect degrees_apart(printed_place(pan_axis), place) < 0.001
  altitude = truth.horizontal(object, date).1
  expect altitude.abs() < 0.001 or goto.ends_with("below the horizon") == (altitude < 0.0)

  equatorial = twostar("{command} --mount equatorial", input).stdout.lines()
  (usual, flipped) = (printed_counts(equatorial[5]), printed_counts(equatorial[6]))
  expect usual == printed_counts(goto)
  expect truth.miss(flipped, object, date) < 0.001
  expect ((flipped.pan - usual.pan).abs() - 180 * counts_per_degree).abs() <= 1

  // One pose is always on this side of the zenith, and a second is only given for that reason.
  expect not truth.is_past_zenith(printed_counts(lines[lines.size - 1]))
  is_at_zenith = altitude.abs() > 90.0 - 0.001  // Both sides have the same tilt there.
  if truth.is_past_zenith(usual) or (is_at_zenith and lines.size > 6) {
    expect lines[6..] == [equatorial[6]]
  } else {
    expect lines.size == 6
  }

  from_pole = F64(transcript.from_pole(equatorial[4])) / F64(transcript.steps_per_degree)
  latitude = if equatorial[4].contains("south") { from_pole - 90.0 } else { 90.0 - from_pole }
  expect from_pole <= 90.0 and (latitude - F64(truth.latitude)).abs() < 0.001
}
