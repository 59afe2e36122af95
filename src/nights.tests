// Runs the real main on a simulated machine, for the tests of whole nights.
import server/scenarios { CommandResult }
import ./main
import ./mount { Readings }
import ./transcript

// A level mount at 51.5° north, 0.1° west, with pan 0 at azimuth 40°. A separate calculation gave
// these readings, and the counts 2070.0, 757.6, 3177.9 and 835.4 for the gotos.
pub const plain_night = """
  star Capella 1137 1630 2027-01-07T19:00:00Z
  star Deneb 7169 1052 2027-01-07T19:04:30Z
  goto Betelgeuse 2027-01-07T19:10:00Z
  goto 05h 35m 17.3s -05d 23m 28s 2027-01-07T21:00:00Z
  """

pub const plain_answers = """
  Sighted Capella.
  Aligned on Capella and Deneb.
    Separation:      catalog 78.1863°, expected 78.6187°, measured 78.6157°
    Pointing error:  pan 0.0014° (0 counts), tilt 0.0014° (0 counts), on the sky 0.0015°
    Pan axis:        vertical at 51.5102° north, 0.1181° west
  Betelgeuse at 2027-01-07T19:10:00Z: pan 74.5123° (count 2070), tilt 27.2575° (count 757)
  05h 35m 17.3s -05d 23m 28s at 2027-01-07T21:00:00Z: pan 114.3904° (count 3178), tilt 30.0591° (count 835)

  """

// Each run has a machine of its own, whose disk holds just `files`.
pub fn twostar(arguments: Str, input: [u8] = [], files: [(Str, [u8])] = []) -> CommandResult {
  var ended: CommandResult? = none
  scenarios.run(main.main, autostart: false, files: files, () => {
    ended = scenarios.run_command(arguments, input: input)
  })

  ended else panic("the command didn't run")
}

pub fn expect_night(options: Str, input: Str, expected: CommandResult) {
  expect twostar("align {options}", input) == expected
}

pub fn printed_counts(line: Str) -> Readings {
  Readings { pan: transcript.axis(line, "pan").count, tilt: transcript.axis(line, "tilt").count }
}

// The second star corrected the first, so it's only the gotos that are refused.
pub fn expect_only_one_star(result: CommandResult, gotos: Int) {
  expect result.exit_code == 1
  expect result.stdout.lines().map(line => line.starts_with("Sighted ")) == [true, true]
  expect result.stderr.lines().size == gotos
  expect result.stderr.count("a goto needs an accepted pair") == gotos
}

// What's printed for the last of three or more stars, on an equatorial mount, and for the gotos
// after it. `complaints` are the lines of standard error that are about that star's line.
pub data Report {
  misses: Text,
  zero: Text,
  error: Text,
  pan_axis: Text,
  gotos: List<Text>,  // each followed by its flipped line
  complaints: List<Text>,
}

// Returns none if the stars were refused.
pub fn last_report(result: CommandResult, stars: Int, gotos: Int) -> Report? {
  complaints = result.stderr.lines().filter(line => line.starts_with("twostar: line {stars}: "))
  if complaints.any(line => line.contains("no two of")) { return none }
  lines = result.stdout.lines().last_items(5 + 2 * gotos).map(line => "{line}")
  Report {
    misses: lines[1],
    zero: lines[2],
    error: lines[3],
    pan_axis: lines[4],
    gotos: lines[5..],
    complaints: complaints.map(line => "{line}"),
  }
}

// Whether no miss is over half the tolerance, which is in steps.
pub fn Report.fits(self, tolerance: Int) -> Bool {
  transcript.listed_steps(@misses).all(miss => 2 * miss <= tolerance)
}
