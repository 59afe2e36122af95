// The command line, and all of the program's input and output.
import cli
import io
import system
import unix { Stderr }
import ./degrees { Degrees }
import ./encoder { CountsPerTurn, Encoder }
import ./kept { StarLimit }
import ./mount { Axis, Mount }
import ./pairing { Band }
import ./session { Session }
import ./setup { MountKind, Setup }
import ./stars

// Aligns a telescope mount on two or more stars, and prints the axis angles that point at an
// object.
type Command =
  // answer "star OBJECT PAN TILT TIME", "goto OBJECT TIME" and "drop OBJECT" lines
  | align(file: cli.FileOrDash?, Options)
  | stars  // list the stars that can be given by name

Command is cli.Cli

type Separation = Degrees where 0 < it < 180, "has to be over 0 and under 180"
type Tolerance = Degrees where 0 <= it <= 180, "has to be from 0 to 180"

data Options {
  counts: CountsPerTurn,             // encoder counts in one revolution
  tilt_counts: CountsPerTurn?,       // the same for the tilt axis, if it differs
  tilt_zero: Int = 0,                // the tilt reading at altitude or declination 0
  reverse_pan: Bool,                 // pan counts up as azimuth or hour angle goes down
  reverse_tilt: Bool,                // tilt counts up as altitude or declination goes down
  mount: MountKind = :altazimuth,    // the kind of mount
  stars: StarLimit = 2,              // align on the latest N stars, from 2 to 12
  min_separation: Separation = 20,   // refuse stars that are closer than this
  max_separation: Separation = 160,  // refuse stars that are further apart than this
  tolerance: Tolerance = 0.5,        // warn if a separation is off by more, or a miss is over half
}
  where min_separation <= max_separation, "--min-separation is above --max-separation",
    0 <= tilt_zero < (tilt_counts else counts),
    "--tilt-zero isn't a count that the tilt encoder can show"

Options is cli.Cli {
  mount as "--mount",
  min_separation as "--min-separation DEGREES",
  max_separation as "--max-separation DEGREES",
  tolerance as "--tolerance DEGREES"
}

fn Options.setup(self) -> Setup {
  pan = Axis { encoder: Encoder { counts_per_turn: @counts }, is_reversed: @reverse_pan }
  tilt = Axis {
    encoder: Encoder { counts_per_turn: @tilt_counts else @counts },
    zero: @tilt_zero,
    is_reversed: @reverse_tilt,
  }

  band = Band { min: @min_separation, max: @max_separation }
  Setup { mount: Mount { pan, tilt }, kind: @mount, band, tolerance: @tolerance }
}

data OutputLost { reason: Text }

fn print(text: Str) {
  claim if succeeds { io.printed() == text }

  io.write_stdout(text) catch e { fail OutputLost { reason: "{e}" } }
}

fn complain(message: Str) {
  claim if succeeds {
    Stderr.write("twostar: {system.unquoted_line(message)}\n") returned :done
  }

  if Stderr.write("twostar: {system.unquoted_line(message)}\n") is :failed(reason) {
    fail OutputLost { reason: "standard error: {reason}" }
  }
}

fn warn(line_number: Int, warning: Str) {
  claim if succeeds {
    complain("line {line_number}: warning: {warning}") returned _
  }

  complain("line {line_number}: warning: {warning}")
}

fn refuse(line_number: Int, reason: Str) {
  claim if succeeds { complain("line {line_number}: {reason}") returned _ }

  complain("line {line_number}: {reason}")
}

// Answers each line as it arrives, and carries on after a mistake, since the user may be typing at
// the telescope. Returns the exit code.
fn run_session(take input: io.Reader, setup: Setup, limit: StarLimit) -> u8 {
  // What's printed is the reply to the latest line, and nothing else.
  claim before print(text) { last Session.answer returned reply and text == reply.text }
  claim never uses Stdout except [print]

  // Every reply, warning and refusal is written in full, or else the session fails.
  claim after Session.answer returned reply { print(text: reply.text) called }
  claim if succeeds { print never failed }
  claim if succeeds {
    after Session.answer returned reply {
      if reply.warning is some(warning) { warn(warning: warning) returned _ }
    }
  }

  claim if succeeds {
    after Session.answer returned reply {
      if reply.refusal is some(refusal) { refuse(reason: refusal) returned _ }
    }
  }

  claim if succeeds {
    after Session.answer failed invalid { refuse(reason: invalid.message) returned _ }
  }

  // Log.line and io.report drop a line that they can't write, without saying so.
  claim never uses Log except [complain]

  var session = Session(setup, limit), line_number = 0, has_refused = false
  input.each_line(line => {
    line_number += 1
    reply = session.answer(line, Clock.now()) catch invalid {
      refuse(line_number, invalid.message)
      has_refused = true
      return
    }

    print(reply.text)
    if reply.warning is some(warning) { warn(line_number, warning) }
    if reply.refusal is some(refusal) {
      refuse(line_number, refusal)
      has_refused = true
    }
  })

  if has_refused { return 1 }
  if session.is_aligned() { return 0 }
  complain("an alignment needs two star lines")
  1
}

fn run(command: Command) -> u8 {
  match command {
    :align(file, options) =>
      run_session(io.reader_or_stdin(file?.path()), options.setup(), options.stars)
    :stars => {
      print(stars.listing())
      0
    }
  }
}

fn main() -> u8 {
  command = cli.read<Command>("twostar") catch e { return cli.report(e) }
  run(command) catch failure {
    match failure {
      io.Error(e) => io.report(2, "twostar: {e}")
      OutputLost(lost) =>
        io.report(3, "twostar: output was lost: {system.unquoted_line(lost.reason)}")
    }
  }
}
