// The command line, the input and the exit codes. Other whole nights are filed by their subject.
import server/scenarios { CommandResult }
import ./nights { expect_night, plain_answers, plain_night, twostar }

test "a night's lines come from a file or from standard input" with scenarios {
  expect twostar("align --counts 10000 night", files: [("night", plain_night)])
    == CommandResult { stdout: plain_answers }
  expect twostar("align --counts 10000", plain_night) == CommandResult { stdout: plain_answers }
  expect twostar("align --counts 10000 -", plain_night) == CommandResult { stdout: plain_answers }
}

test "the options describe the encoders" with scenarios {
  // These are the same sightings, as other encoders would show them.
  (options, capella, deneb, counts) = each(
    ("--reverse-pan", "8863 1630", "2831 1052", "(count 7930), tilt 27.2575° (count 757)"),
    ("--reverse-tilt", "1137 8370", "7169 8948", "(count 2070), tilt 332.7425° (count 9243)"),
    ("--tilt-zero 9000", "1137 630", "7169 52", "(count 2070), tilt 351.2575° (count 9757)"),
    ("--tilt-counts 20000", "1137 3260", "7169 2104", "(count 2070), tilt 27.2575° (count 1514)"),
  )
  input = plain_night.replace("1137 1630", capella).replace("7169 1052", deneb)
  result = twostar("align --counts 10000 {options}", input)
  expect result.exit_code == 0 and result.stdout.lines()[5].ends_with(counts)
}

test "an equatorial mount is told how far its axis is from the pole" with scenarios {
  expect twostar("align --counts 10000 --mount equatorial", plain_night).stdout
    .contains("38.4898° from the north celestial pole")
}

test "without options, the band is 20° to 160° and the tolerance is 0.5°" with scenarios {
  (catalog, reading, exit_code, complaint) = each(
    ("20d", 200, 0, ""),
    ("160d", 1600, 0, ""),
    ("19.9999d", 200, 1, "too close together"),
    ("160.0001d", 1600, 1, "too near opposite"),
    ("89.5d", 900, 0, ""),
    ("89.4999d", 900, 0, "warning: the measured separation is off by 0.5001°"),
  )
  when = "2000-01-01T12:00:00Z"
  input = "star {catalog} 0d 0 0 {when}\nstar 0d 0d {reading} 0 {when}\n"
  result = twostar("align --counts 3600", input)
  expect result.exit_code == exit_code and result.stderr.contains(complaint)
  expect (result.stderr == "") == (complaint == "")
}

test "the options set the band and the tolerance" with scenarios {
  input = """
    star Deneb 7169 1052 2027-01-07T19:04:30Z
    star Castor 991 841 2027-01-07T19:08:00Z
    star Pollux 1029 723 2027-01-07T19:09:00Z
    goto Betelgeuse 19:10
    """
  output = """
    Sighted Deneb.
    Aligned on Castor and Pollux.
      Separation:      catalog 4.5056°, expected 4.3982°, measured 4.4158°
      Pointing error:  pan 0.0028° (0 counts), tilt 0.0085° (0 counts), on the sky 0.0088°
      Pan axis:        vertical at 51.5213° north, 0.1070° west
    Betelgeuse at 2027-01-07T19:10:00Z: pan 74.5081° (count 2070), tilt 27.2592° (count 757)

    """
  errors = """
    twostar: line 2: Deneb and Castor are too near opposite: they're 101.3533° apart, and the maximum is 100.0000°
    twostar: line 3: warning: the measured separation is off by 0.0176°, and the tolerance is 0.0050°. Check the stars, the readings and the times

    """
  expect_night(
    "--counts 10000 --min-separation 4 --max-separation 100 --tolerance 0.005",
    input,
    CommandResult { exit_code: 1, stdout: output, stderr: errors },
  )
}

test "a bad line is reported, and the rest are still answered" with scenarios {
  error = "twostar: line 1: 1h 60m: minutes and seconds have to be under 60\n"
  expect twostar("align --counts 10000", "star 1h 60m 0d 0 0 now\n{plain_night}")
    == CommandResult { exit_code: 1, stdout: plain_answers, stderr: error }
}

test "a file may have comments, blank lines and mistakes" with scenarios {
  input = """
    # Tonight's list
    star Capella 1137 1630 2027-01-07T19:00:00Z

    star Deneb 7169 10000 2027-01-07T19:04:30Z
    star Deneb 7169 1052 2027-01-07T19:04:30Z  # centred again
    goto 5h35.3m -5°23' 21:00
    goto 5h 60m -5d 21:00
    goto 83.82d -5.39d 21:00
    """
  output = """
    Sighted Capella.
    Aligned on Capella and Deneb.
      Separation:      catalog 78.1863°, expected 78.6187°, measured 78.6157°
      Pointing error:  pan 0.0014° (0 counts), tilt 0.0014° (0 counts), on the sky 0.0015°
      Pan axis:        vertical at 51.5102° north, 0.1181° west
    05h 35m 18s -05d 23m 00s at 2027-01-07T21:00:00Z: pan 114.3847° (count 3177), tilt 30.0658° (count 835)
    +83d 49m 12s -05d 23m 24s at 2027-01-07T21:00:00Z: pan 114.3924° (count 3178), tilt 30.0608° (count 835)

    """
  errors = """
    twostar: line 4: the tilt reading is 10000, and has to be a count from 0 to 9999
    twostar: line 7: 5h 60m: minutes and seconds have to be under 60

    """
  expect twostar("align --counts 10000 night.txt", files: [("night.txt", input)])
    == CommandResult { exit_code: 1, stdout: output, stderr: errors }
}

test "input that ends before the second star is a failure" with scenarios {
  expect twostar("align --counts 10000")
    == CommandResult { exit_code: 1, stderr: "twostar: an alignment needs two star lines\n" }
}

test "a bad command line exits with 2" with scenarios {
  (arguments, reason) = each(
    ("", "--counts is needed"),
    ("--counts 0", "has to be at least 1"),
    ("--counts 9 --tilt-counts 5 --tilt-zero 5", "--tilt-zero isn't a count"),
    ("--counts 9 --min-separation 0", "has to be over 0 and under 180"),
    ("--counts 9 --max-separation 180", "has to be over 0 and under 180"),
    ("--counts 9 --min-separation 170", "--min-separation is above --max-separation"),
    ("--counts 9 --tolerance -1", "has to be from 0 to 180"),
    ("--counts 9 --stars 1", "has to be from 2 to 12"),
    ("--counts 9 --stars 13", "has to be from 2 to 12"),
    ("--counts 9 missing", "no such file or folder"),
  )
  result = twostar("align {arguments}")
  expect result.exit_code == 2 and result.stdout == "" and result.stderr.contains(reason)
}

test "no line is answered after a bad option" with scenarios {
  result =
    twostar("align --counts 10000 --stars 13", "star Capella 1137 1630 2027-01-07T19:00:00Z\n")
  expect result.exit_code == 2 and result.stdout == "" and result.stderr.contains("from 2 to 12")
}

test "the stars are listed" with scenarios {
  lines = twostar("stars").stdout.lines()
  expect lines.size == 50 and lines[49] == "Vega             18h 36m 56.3s  +38d 47m 01s"
}

test "damaged input is answered or refused, and never crashes" (position: u16, byte: u8?)
    with scenarios {
  var input = copy plain_night.bytes
  at = Int(position) % input.size
  if byte is some(new) { input[at] = new } else { input.truncate(at) }
  result = twostar("align --counts 10000", input)
  expect result.exit_code == 0 or (result.exit_code == 1 and result.stderr != "")
}
