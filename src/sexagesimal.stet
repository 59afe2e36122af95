// Angles as catalogs write them, such as 12h 34m 56.7s and -05d 23m 28s. They're held as integers,
// so that printing one never rounds it.
part proofs/sexagesimal, proofs/sexagesimal_forms

pub table Unit | mark: Ascii | per_turn: Int {
  hours        | 'h'         | 24
  degrees      | 'd'         | 360
}

const million = 1_000_000
const micros_per_minute = 60 * million
const micros_per_unit = 60 * micros_per_minute

// `micros` counts millionths of a second of the unit, up to one turn either way.
pub data Angle { unit: Unit, micros: Int }
  where -unit.per_turn * micros_per_unit <= micros <= unit.per_turn * micros_per_unit

pub table Problem | message: Str {
  malformed       | "expected an angle such as 12h 34m 56.7s or -05d 23m 28s"
  not_under_sixty | "minutes and seconds have to be under 60"
  over_a_turn     | "the angle is more than a full turn"
}

// One number of an angle, such as the 56.7 of 12h 34m 56.7s.
data Field { whole: Int = 0, millionths: Int = 0 } where whole >= 0, 0 <= millionths < million

data Fields { units: Field, minutes: Field = Field {}, seconds: Field = Field {} }

// Reads the digits after a decimal point, and drops those after the sixth. Rounding them could turn
// 59.9999999 into 60.
fn parse_millionths(digits: [u8]) -> Int? {
  if not digits.all(byte => byte.is_digit()) { return none }
  kept = digits.first_items(6)
  (try kept.parse_digits(10)) * 10.pow(6 - kept.size)
}

fn parse_field(text: [u8]) -> Field? {
  (whole, fraction) = text.cut('.')
  millionths = if fraction is some(digits) { try parse_millionths(digits) } else { 0 }
  Field { whole: try whole.parse_digits(10), millionths }
}

// Reads the field that ends with `mark`, and returns it with the text that follows. Only the last
// field may have a fraction.
fn next_field(text: [u8], mark: Ascii) -> (Field, [u8])? {
  (number, rest) = text.cut(mark)
  after = (try rest).trim_start()
  if number.has('.') and not after.is_empty() { return none }
  (try parse_field(number), after)
}

// Fields may be left off the end.
fn parse_fields(text: [u8], unit: Unit) -> Fields? {
  (units, after_units) = try next_field(text, unit.mark)
  if after_units.is_empty() { return Fields { units } }

  (minutes, after_minutes) = try next_field(after_units, 'm')
  if after_minutes.is_empty() { return Fields { units, minutes } }

  (seconds, after_seconds) = try next_field(after_minutes, 's')
  if not after_seconds.is_empty() { return none }
  Fields { units, minutes, seconds }
}

fn Field.in_millionths(self) -> Int { @whole * million + @millionths }

// Returns the size of the angle in millionths of a second.
fn Fields.magnitude(self, unit: Unit) -> Int {
  claim if succeeds { @minutes.whole < 60 and @seconds.whole < 60 }

  if @minutes.whole >= 60 or @seconds.whole >= 60 { fail Problem.not_under_sixty }
  if @units.whole > unit.per_turn { fail Problem.over_a_turn }
  micros = @units.in_millionths() * 3600 + @minutes.in_millionths() * 60 + @seconds.in_millionths()
  if micros > unit.per_turn * micros_per_unit { fail Problem.over_a_turn }
  micros
}

// The sign belongs to the whole angle, so -00d 30m is negative.
pub fn parse(text: [u8]) -> Angle {
  claim if succeeds { is_under_sixty(text) }

  is_negative = text.first() == '-'
  unsigned = if is_negative or text.first() == '+' { text[1..] } else { text }
  unit: Unit = if unsigned.has('h') { :hours } else { :degrees }
  fields = parse_fields(unsigned, unit) else fail Problem.malformed
  micros = fields.magnitude(unit)
  proof fields_are_under_sixty(unsigned, unit, fields)
  Angle { unit, micros: if is_negative { -micros } else { micros } }
}

// Writes the digits after a decimal point, without trailing zeros.
fn millionths_text(millionths: Int) -> Text {
  require 0 < millionths < million
  claim 1 <= result.size <= 6 and is_digits(result)
  claim parse_millionths(result) == millionths

  var digits = millionths, places = 6
  while digits % 10 == 0 {
    invariant 1 <= places <= 6 and 0 < digits < 10.power(places)
    invariant digits * 10.power(6 - places) == millionths
    decreases places

    digits /= 10
    places -= 1
  }

  proof number_reads_back(digits, places)
  digits.zero_pad(places)
}

fn Field.text(self) -> Text {
  claim spells(result, self)
  claim if @millionths == 0 { is_digits(result) }

  whole = @whole.zero_pad(2)
  proof number_reads_back(@whole, 2)
  if @millionths == 0 { return whole }
  fraction = millionths_text(@millionths)
  "{whole}.{fraction}"
}

fn Angle.fields(self) -> Fields {
  size = @micros.abs()
  Fields {
    units: Field { whole: size / micros_per_unit },
    minutes: Field { whole: size / micros_per_minute % 60 },
    seconds: Field { whole: size / million % 60, millionths: size % million },
  }
}

pub fn Angle.text(self) -> Text {
  // A printed angle reads back as the same angle.
  claim parse(result) == self

  sign = if @micros < 0 { "-" } else if @unit is :degrees { "+" } else { "" }
  fields = @fields()
  units = fields.units.text()
  minutes = fields.minutes.text()
  seconds = fields.seconds.text()
  text = "{sign}{units}{Char(@unit.mark)} {minutes}m {seconds}s"
  proof parses_full_form(text, sign, @unit, units, minutes, seconds, fields)
  text
}

// Returns the angle as a fraction of a full turn.
pub fn Angle.turns(self) -> F64 { F64(@micros) / F64(@unit.per_turn * micros_per_unit) }

spec fn is_digits(text: [u8]) -> Bool {
  every byte in text { '0' <= byte <= '9' }
}

spec fn is_numeric(byte: u8) -> Bool { '0' <= byte <= '9' or byte == '.' }

spec fn is_number(text: [u8]) -> Bool {
  text.size > 0 and every byte in text { is_numeric(byte) }
}

spec fn whole_part(number: [u8]) -> Int { value_of_digits(number.cut('.').0, 10) }

// Whether `start..end` is the whole of a number, and is followed by an m or an s.
spec fn is_minutes_or_seconds(text: [u8], start: Int, end: Int) -> Bool {
  0 <= start < end < text.size
    and (start == 0 or not is_numeric(text[start - 1]))
    and (every at in start..end { is_numeric(text[at]) })
    and text[end] is 'm' | 's'
}

// The rule of sixty, for any text at all. It assumes nothing about the form of an angle.
spec fn is_under_sixty(text: [u8]) -> Bool {
  every start in 0..text.size {
    every end in 0..text.size {
      if is_minutes_or_seconds(text, start, end) { whole_part(text[start..end]) < 60 }
    }
  }
}

// Whether `text` is one of the ways to write `field`.
spec fn spells(text: [u8], field: Field) -> Bool {
  text.size <= Size.max_items() and is_number(text) and parse_field(text) == field
}
