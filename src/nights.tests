// Runs the real main on a simulated machine, for the tests of whole nights.
import server/scenarios { CommandResult }
import ./main
import ./mount { Readings }
import ./transcript

// Each run has a machine of its own, whose disk holds just `files`.
pub fn twostar(arguments: Str, input: [u8] = [], files: [(Str, [u8])] = []) -> CommandResult {
  var ended: CommandResult? = none
  scenarios.run(main.main, autostart: false, files: files, () => {
    ended = scenarios.run_command(arguments, input: input)
  })

  ended else panic("the command didn't run")
}

pub fn expect_night(options: Str, input: Str, expected: CommandResult) {
  expect twostar("align {options}", input) == expected
}

pub fn printed_counts(line: Str) -> Readings {
  Readings { pan: transcript.axis(line, "pan").count, tilt: transcript.axis(line, "tilt").count }
}

// The second star corrected the first, so it's only the gotos that are refused.
pub fn expect_only_one_star(result: CommandResult, gotos: Int) {
  expect result.exit_code == 1
  expect result.stdout.lines().map(line => line.starts_with("Sighted ")) == [true, true]
  expect result.stderr.lines().size == gotos
  expect result.stderr.count("a goto needs an accepted pair") == gotos
}

// What's printed for the last of three or more stars, on an equatorial mount, and for the gotos
// after it. `complaints` are the lines of standard error that are about that star's line.
pub data Report {
  misses: Text,
  zero: Text,
  error: Text,
  pan_axis: Text,
  gotos: List<Text>,  // each followed by its flipped line
  complaints: List<Text>,
}

// Returns none if the stars were refused.
pub fn last_report(result: CommandResult, stars: Int, gotos: Int) -> Report? {
  complaints = result.stderr.lines().filter(line => line.starts_with("twostar: line {stars}: "))
  if complaints.any(line => line.contains("no two of")) { return none }
  lines = result.stdout.lines().last_items(5 + 2 * gotos).map(line => "{line}")
  Report {
    misses: lines[1],
    zero: lines[2],
    error: lines[3],
    pan_axis: lines[4],
    gotos: lines[5..],
    complaints: complaints.map(line => "{line}"),
  }
}

// Whether no miss is over half the tolerance, which is in steps.
pub fn Report.fits(self, tolerance: Int) -> Bool {
  transcript.listed_steps(@misses).all(miss => 2 * miss <= tolerance)
}
