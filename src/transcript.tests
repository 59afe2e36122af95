// Reads figures back out of the printed text, as a user would, with none of the program's code.

pub const steps_per_degree = 10_000
const steps_per_turn = 360 * steps_per_degree

// An axis's position or its error. `steps` are ten-thousandths of a degree.
pub data Figures { steps: Int, count: Int }

fn after_label(line: Str, label: Str) -> Str {
  line.cut_text(label).1 else panic("expected {label} in {line}")
}

fn digits_before(text: Str, end: Str) -> Int {
  digits = text.cut_text(end).0.replace("counts", "").replace("count", "").replace(",", "")
  digits.trim().replace(".", "").parse_digits(10) else panic("expected a number in {text}")
}

// Reads the angle that follows `label`, in steps.
pub fn steps(line: Str, label: Str) -> Int { digits_before(after_label(line, "{label} "), "°") }

// Reads the angles in "Capella 0.0045°, Deneb 0.0027°", in steps.
pub fn listed_steps(line: Str) -> List<Int> {
  line.split(',').map(part => digits_before(part.cut_last(' ').1 else panic("no angle"), "°"))
}

pub fn degrees(line: Str, label: Str) -> F64 { F64(steps(line, label)) / F64(steps_per_degree) }

// Returns how far apart a "Separation" line's measured and expected angles are, in steps.
pub fn mismatch(line: Str) -> Int { (steps(line, "measured") - steps(line, "expected")).abs() }

// Reads "1.5000° (count 15)" or "1.5000° (15 counts)".
fn figures(text: Str) -> Figures {
  Figures { steps: digits_before(text, "°"), count: digits_before(after_label(text, "("), ")") }
}

// `name` is "pan" or "tilt".
pub fn axis(line: Str, name: Str) -> Figures { figures(after_label(line, "{name} ")) }

// Returns the rest of a report's line, which starts in the same column whatever its heading.
fn after_heading(line: Str, heading: Str) -> Text {
  after_label(line, "{heading}:".pad_end("Pointing error:  ".size))
}

pub fn tilt_zero(line: Str) -> Figures { figures(after_heading(line, "Tilt zero")) }

// Reads the angle in an equatorial mount's "Pan axis" line, in steps.
pub fn from_pole(line: Str) -> Int { digits_before(after_heading(line, "Pan axis"), "°") }

// Whether an equatorial mount's "Pan axis" line names the south pole, or is over 10° from the
// north.
pub fn is_off_pole(line: Str) -> Bool {
  line.contains("south") or from_pole(line) > 10 * steps_per_degree
}

fn short_way(difference: Int, circumference: Int) -> Int {
  min(difference.floor_mod(circumference), (-difference).floor_mod(circumference))
}

// Whether the encoder can show the count, and it's at most half a count from the angle.
pub fn Figures.is_nearest(self, counts_per_turn: Int) -> Bool {
  off = @steps * counts_per_turn - @count * steps_per_turn
  @steps < steps_per_turn
    and @count < counts_per_turn
    and 2 * short_way(off, steps_per_turn * counts_per_turn) <= steps_per_turn
}

// Returns how far this position is from a reading, with the angle rounded up.
pub fn Figures.miss(self, reading: Int, counts_per_turn: Int) -> Figures {
  off = @steps * counts_per_turn - reading * steps_per_turn
  Figures {
    steps: short_way(off, steps_per_turn * counts_per_turn).ceil_div(counts_per_turn),
    count: short_way(@count - reading, counts_per_turn),
  }
}
