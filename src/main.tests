// These tests run the real main on a simulated machine.
import server/scenarios { CommandResult, run_command }

// A level mount at 51.5° north, 0.1° west, with pan 0 at azimuth 40°. A separate calculation gave
// these readings, and the counts 2070.0, 757.6, 3177.9 and 835.4 for the gotos.
const night = """
  star Capella 1137 1630 2027-01-07T19:00:00Z
  star Deneb 7169 1052 2027-01-07T19:04:30Z
  goto Betelgeuse 2027-01-07T19:10:00Z
  goto 05h 35m 17.3s -05d 23m 28s 2027-01-07T21:00:00Z
  """

const answers = """
  Sighted Capella.
  Aligned on Capella and Deneb.
    Separation:      catalog 78.1863°, expected 78.6187°, measured 78.6157°
    Pointing error:  pan 0.0014° (0 counts), tilt 0.0014° (0 counts), on the sky 0.0015°
    Pan axis:        vertical at 51.5102° north, 0.1181° west
  Betelgeuse at 2027-01-07T19:10:00Z: pan 74.5123° (count 2070), tilt 27.2575° (count 757)
  05h 35m 17.3s -05d 23m 28s at 2027-01-07T21:00:00Z: pan 114.3904° (count 3178), tilt 30.0591° (count 835)

  """

fn with_tool(scene: fn()) {
  scenarios.run(main, autostart: false, files: [("night", night)], scene)
}

test "a night's lines come from a file or from standard input" with scenarios {
  with_tool(() => {
    expect run_command("align --counts 10000 night") == CommandResult { stdout: answers }
    expect run_command("align --counts 10000", input: night) == CommandResult { stdout: answers }
    expect run_command("align --counts 10000 -", input: night) == CommandResult { stdout: answers }
  })
}

test "the options describe the encoders" with scenarios {
  // These are the same sightings, as other encoders would show them.
  (options, capella, deneb, counts) = each(
    ("--reverse-pan", "8863 1630", "2831 1052", "(count 7930), tilt 27.2575° (count 757)"),
    ("--reverse-tilt", "1137 8370", "7169 8948", "(count 2070), tilt 332.7425° (count 9243)"),
    ("--tilt-zero 9000", "1137 630", "7169 52", "(count 2070), tilt 351.2575° (count 9757)"),
    ("--tilt-counts 20000", "1137 3260", "7169 2104", "(count 2070), tilt 27.2575° (count 1514)"),
  )
  input = night.replace("1137 1630", capella).replace("7169 1052", deneb)
  with_tool(() => {
    result = run_command("align --counts 10000 {options}", input: input)
    expect result.exit_code == 0 and result.stdout.lines()[5].ends_with(counts)
  })
}

test "an equatorial mount is told how far its axis is from the pole" with scenarios {
  with_tool(() => {
    expect run_command("align --counts 10000 --mount equatorial night").stdout
      .contains("38.4898° from the north celestial pole")
  })
}

test "a warning goes to standard error, and isn't a failure" with scenarios {
  warning = "twostar: line 2: warning: the measured separation is off by 0.0030°, and the "
    + "tolerance is 0.0010°. Check the stars, the readings and the times\n"
  with_tool(() => {
    expect run_command("align --counts 10000 --tolerance 0.001 night")
      == CommandResult { stdout: answers, stderr: warning }
  })
}

test "a pair outside the band gives no gotos" with scenarios {
  (option, reason) = each(
    ("--min-separation 80", "too close together: they're 78.1863° apart, and the minimum is 80"),
    ("--max-separation 70", "too near opposite: they're 78.1863° apart, and the maximum is 70"),
  )
  errors = """
    twostar: line 2: Capella and Deneb are {reason}.0000°
    twostar: line 3: a goto needs an accepted pair of stars before it
    twostar: line 4: a goto needs an accepted pair of stars before it

    """
  with_tool(() => {
    expect run_command("align --counts 10000 {option} night")
      == CommandResult { exit_code: 1, stdout: "Sighted Capella.\n", stderr: errors }
  })
}

test "a bad line is reported, and the rest are still answered" with scenarios {
  error = "twostar: line 1: 1h 60m: minutes and seconds have to be under 60\n"
  with_tool(() => {
    expect run_command("align --counts 10000", input: "star 1h 60m 0d 0 0 now\n{night}")
      == CommandResult { exit_code: 1, stdout: answers, stderr: error }
  })
}

test "input that ends before the second star is a failure" with scenarios {
  with_tool(() => {
    expect run_command("align --counts 10000")
      == CommandResult { exit_code: 1, stderr: "twostar: an alignment needs two star lines\n" }
  })
}

test "a bad command line exits with 2" with scenarios {
  (arguments, reason) = each(
    ("", "--counts is needed"),
    ("--counts 0", "has to be at least 1"),
    ("--counts 9 --tilt-counts 5 --tilt-zero 5", "--tilt-zero isn't a count"),
    ("--counts 9 --min-separation 0", "has to be over 0 and under 180"),
    ("--counts 9 --max-separation 180", "has to be over 0 and under 180"),
    ("--counts 9 --min-separation 170", "--min-separation is above --max-separation"),
    ("--counts 9 --tolerance -1", "has to be from 0 to 180"),
    ("--counts 9 missing", "no such file or folder"),
  )
  with_tool(() => {
    result = run_command("align {arguments}")
    expect result.exit_code == 2 and result.stdout == "" and result.stderr.contains(reason)
  })
}

test "the stars are listed" with scenarios {
  with_tool(() => {
    lines = run_command("stars").stdout.lines()
    expect lines.size == 50 and lines[49] == "Vega             18h 36m 56.3s  +38d 47m 01s"
  })
}

test "damaged input is answered or refused, and never crashes" (position: u16, byte: u8?)
    with scenarios {
  var input = copy night.bytes
  at = Int(position) % input.size
  if byte is some(new) { input[at] = new } else { input.truncate(at) }
  with_tool(() => {
    result = run_command("align --counts 10000", input: input)
    expect result.exit_code == 0 or (result.exit_code == 1 and result.stderr != "")
  })
}
