// Runs the real main on a simulated machine, for the tests of whole nights.
import server/scenarios { CommandResult }
import ./main
import ./mount { Readings }
import ./transcript

// Each run has a machine of its own, whose disk holds just `files`.
pub fn twostar(arguments: Str, input: [u8] = [], files: [(Str, [u8])] = []) -> CommandResult {
  var ended: CommandResult? = none
  scenarios.run(main.main, autostart: false, files: files, () => {
    ended = scenarios.run_command(arguments, input: input)
  })

  ended else panic("the command didn't run")
}

pub fn expect_night(options: Str, input: Str, expected: CommandResult) {
  expect twostar("align {options}", input) == expected
}

pub fn printed_counts(line: Str) -> Readings {
  Readings { pan: transcript.axis(line, "pan").count, tilt: transcript.axis(line, "tilt").count }
}

// The second star corrected the first, so it's only the gotos that are refused.
pub fn expect_only_one_star(result: CommandResult, gotos: Int) {
  expect result.exit_code == 1
  expect result.stdout.lines().map(line => line.starts_with("Sighted ")) == [true, true]
  expect result.stderr.lines().size == gotos
  expect result.stderr.count("a goto needs an accepted pair") == gotos
}
