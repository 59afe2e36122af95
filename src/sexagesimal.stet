// Angles as catalogs write them, such as 12h 34m 56.7s and -05d 23m 28s. They're held as integers,
// so that printing one never rounds it.

pub table Unit | mark: Ascii | per_turn: Int {
  hours        | 'h'         | 24
  degrees      | 'd'         | 360
}

const million = 1_000_000
const micros_per_minute = 60 * million
const micros_per_unit = 60 * micros_per_minute

// `micros` counts millionths of a second of the unit, up to one turn either way.
pub data Angle { unit: Unit, micros: Int }
  where -unit.per_turn * micros_per_unit <= micros <= unit.per_turn * micros_per_unit

pub table Problem | message: Str {
  malformed       | "expected an angle such as 12h 34m 56.7s or -05d 23m 28s"
  not_under_sixty | "minutes and seconds have to be under 60"
  over_a_turn     | "the angle is more than a full turn"
}

// One number of an angle, such as the 56.7 of 12h 34m 56.7s.
data Field { whole: Int = 0, millionths: Int = 0 } where whole >= 0, 0 <= millionths < million

data Fields { units: Field, minutes: Field = Field {}, seconds: Field = Field {} }

// Reads the digits after a decimal point, and drops those after the sixth. Rounding them could turn
// 59.9999999 into 60.
fn parse_millionths(digits: [u8]) -> Int? {
  if not digits.all(byte => byte.is_digit()) { return none }
  kept = digits.first_items(6)
  (try kept.parse_digits(10)) * 10.pow(6 - kept.size)
}

fn parse_field(text: [u8]) -> Field? {
  (whole, fraction) = text.cut('.')
  millionths = if fraction is some(digits) { try parse_millionths(digits) } else { 0 }
  Field { whole: try whole.parse_digits(10), millionths }
}

// Reads the field that ends with `mark`, and returns it with the text that follows.
fn next_field(text: [u8], mark: Ascii) -> (Field, [u8])? {
  (number, rest) = text.cut(mark)
  (try parse_field(number), (try rest).trim_start())
}

// Fields may be left off the end, and only the last one may have a fraction.
fn parse_fields(text: [u8], unit: Unit) -> Fields? {
  (units, after_units) = try next_field(text, unit.mark)
  if after_units.is_empty() { return Fields { units } }

  (minutes, after_minutes) = try next_field(after_units, 'm')
  if units.millionths > 0 { return none }
  if after_minutes.is_empty() { return Fields { units, minutes } }

  (seconds, after_seconds) = try next_field(after_minutes, 's')
  if minutes.millionths > 0 or not after_seconds.is_empty() { return none }
  Fields { units, minutes, seconds }
}

fn Field.in_millionths(self) -> Int { @whole * million + @millionths }

// Returns the size of the angle in millionths of a second.
fn Fields.magnitude(self, unit: Unit) -> Int {
  claim if succeeds { @minutes.whole < 60 and @seconds.whole < 60 }

  if @minutes.whole >= 60 or @seconds.whole >= 60 { fail Problem.not_under_sixty }
  if @units.whole > unit.per_turn { fail Problem.over_a_turn }
  micros = @units.in_millionths() * 3600 + @minutes.in_millionths() * 60 + @seconds.in_millionths()
  if micros > unit.per_turn * micros_per_unit { fail Problem.over_a_turn }
  micros
}

// The sign belongs to the whole angle, so -00d 30m is negative.
pub fn parse(text: [u8]) -> Angle {
  is_negative = text.first() == '-'
  unsigned = if is_negative or text.first() == '+' { text[1..] } else { text }
  unit: Unit = if unsigned.has('h') { :hours } else { :degrees }
  fields = parse_fields(unsigned, unit) else fail Problem.malformed
  micros = fields.magnitude(unit)
  Angle { unit, micros: if is_negative { -micros } else { micros } }
}

// Writes a decimal point and as few digits as are exact, or nothing for 0.
fn fraction_text(millionths: Int) -> Text {
  require 0 <= millionths < million

  if millionths == 0 { return "" }
  var digits = millionths, places = 6
  while digits % 10 == 0 {
    digits /= 10
    places -= 1
  }

  ".{digits.zero_pad(places)}"
}

pub fn Angle.text(self) -> Text {
  sign = if @micros < 0 { "-" } else if @unit is :degrees { "+" } else { "" }
  size = @micros.abs()
  units = (size / micros_per_unit).zero_pad(2)
  minutes = (size / micros_per_minute % 60).zero_pad(2)
  seconds = (size / million % 60).zero_pad(2)
  "{sign}{units}{Char(@unit.mark)} {minutes}m {seconds}{fraction_text(size % million)}s"
}

// Returns the angle as a fraction of a full turn.
pub fn Angle.turns(self) -> F64 { F64(@micros) / F64(@unit.per_turn * micros_per_unit) }
