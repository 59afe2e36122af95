// Generated nights whose readings may be anything at all. Their mount is an equatorial one unless a
// test says otherwise, so that each goto has two lines.
import math { tau }
import server/scenarios { CommandResult }
import ./helpers { WholeTolerance }
import ./model { Target, degrees_apart, distinct }
import ./mount { Readings }
import ./nights { Report, last_report, twostar }
import ./setup { MountKind }

// One encoder, and what it showed for the two stars.
pub data AnyAxis { highest_count: u32, shown: (u32, u32) }

pub fn AnyAxis.counts(self) -> Int { Int(@highest_count) + 1 }
pub fn AnyAxis.first(self) -> Int { @shown.0 % @counts() }
pub fn AnyAxis.second(self) -> Int { @shown.1 % @counts() }
fn AnyAxis.radians(self, reading: Int) -> F64 { F64(reading) / F64(@counts()) * tau }

// Two stars, and then a goto to each of them and to another object.
pub data BadPair {
  date: u16,
  stars: (Target, Target),
  object: Target,
  pan: AnyAxis,
  tilt: AnyAxis,
  tolerance: WholeTolerance,
}

pub fn BadPair.run(self, kind: MountKind = :equatorial) -> CommandResult {
  (a, b) = @stars
  input = a.line(@date, Readings { pan: @pan.first(), tilt: @tilt.first() })
    + b.line(@date, Readings { pan: @pan.second(), tilt: @tilt.second() })
    + a.line(@date)
    + b.line(@date)
    + @object.line(@date)
  encoders = "--counts {@pan.counts()} --tilt-counts {@tilt.counts()}"
  twostar("align --mount {kind.name} {encoders} --tolerance {@tolerance}", input)
}

pub data PairOutput {
  separation: Text,
  error: Text,
  pan_axis: Text,
  gotos: List<Text>,
  stderr: Text,
}

// Returns none if the stars aren't accepted.
pub fn BadPair.output(self) -> PairOutput? {
  result = @run()
  if result.exit_code != 0 { return none }
  lines = result.stdout.lines().map(line => "{line}")
  expect lines.size == 11
  PairOutput {
    separation: lines[2],
    error: lines[3],
    pan_axis: lines[4],
    gotos: lines[5..],
    stderr: result.stderr,
  }
}

// The program rounds each angle to a step. The expected separation also depends on precession,
// where the model's newer theory differs by up to two steps.
pub const rounding = 0.0001
pub const two_theories = 0.0003

// Returns the catalog, expected and measured separations by the model, in degrees.
pub fn BadPair.separations(self) -> (F64, F64, F64) {
  (a, b) = @stars
  (
    degrees_apart(a.in_catalog(), b.in_catalog()),
    degrees_apart(a.of_date(@date), b.of_date(@date)),
    degrees_apart(
      (@pan.radians(@pan.first()), @tilt.radians(@tilt.first())),
      (@pan.radians(@pan.second()), @tilt.radians(@tilt.second())),
    ),
  )
}

// Up to twelve stars, and then a goto to each of them.
pub data BadStars {
  date: u16,
  four: [(Target, (u32, u32)); 4],
  more: List<(Target, (u32, u32))>,
  highest_counts: (u32, u32),
  tolerance: WholeTolerance,
}

pub fn BadStars.pan_turn(self) -> Int { Int(@highest_counts.0) + 1 }
pub fn BadStars.tilt_turn(self) -> Int { Int(@highest_counts.1) + 1 }

pub fn BadStars.stars(self) -> List<(Target, Readings)> {
  distinct(@four + @more).map(((target, (pan, tilt))) => {
    (target, Readings { pan: pan % @pan_turn(), tilt: tilt % @tilt_turn() })
  })
}

pub fn BadStars.run(self, options: Str = "") -> CommandResult {
  input = @stars().map(((target, readings)) => target.line(@date, readings)).join("")
    + @stars().map(((target, _)) => target.line(@date)).join("")
  encoders = "--counts {@pan_turn()} --tilt-counts {@tilt_turn()}"
  twostar(
    "align --stars 12 --mount equatorial {encoders} --tolerance {@tolerance} {options}",
    input,
  )
}

// Returns none if fewer than three stars are distinct, or if they're refused.
pub fn BadStars.report(self, options: Str = "") -> Report? {
  stars = @stars().size
  if stars < 3 { none } else { last_report(@run(options), stars, gotos: stars) }
}
