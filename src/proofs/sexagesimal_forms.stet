// Every way of writing an angle is read as its value, so `parse` doesn't keep the rule of sixty by
// refusing too much.
part of sexagesimal

// A number as it's typed. An empty `whole` means that its field is left off, and an empty
// `fraction` that it has no point.
pub spec data Numeral { whole: List<u8>, fraction: List<u8> }

// An angle as it's typed, with the blanks that come before its minutes and its seconds.
pub spec data Written {
  sign: List<u8>,
  unit: Unit,
  units: Numeral,
  first_gap: List<u8>,
  minutes: Numeral,
  second_gap: List<u8>,
  seconds: Numeral,
}

spec fn Numeral.is_given(self) -> Bool { @whole.size > 0 }

spec fn Numeral.is_valid(self) -> Bool {
  is_digits(@whole)
    and is_digits(@fraction)
    and @whole_value() <= Int.max_value()
    and (@is_given() or @fraction.size == 0)
}

spec fn Numeral.text(self) -> [u8] {
  if @fraction.size == 0 { @whole } else { @whole + "." + @fraction }
}

spec fn Numeral.whole_value(self) -> Int { value_of_digits(@whole, 10) }

// Digits after the sixth place are dropped.
spec fn Numeral.millionths(self) -> Int {
  places = min(@fraction.size, 6)
  value_of_digits(@fraction[..places], 10) * 10.power(6 - places)
}

spec fn Numeral.value(self) -> Int { @whole_value() * 1_000_000 + @millionths() }

spec fn is_blank(text: [u8]) -> Bool {
  every byte in text { byte == ' ' }
}

// Fields may be left off the end, and only the last one may have a fraction.
spec fn Written.is_valid(self) -> Bool {
  (@sign == "" or @sign == "+" or @sign == "-")
    and is_blank(@first_gap)
    and is_blank(@second_gap)
    and @units.is_valid()
    and @minutes.is_valid()
    and @seconds.is_valid()
    and @units.is_given()
    and (not @minutes.is_given() or @units.fraction.size == 0)
    and (not @seconds.is_given() or (@minutes.is_given() and @minutes.fraction.size == 0))
}

spec fn Written.after_minutes(self) -> [u8] {
  if @seconds.is_given() { @second_gap + @seconds.text() + "s" } else { [] }
}

spec fn Written.after_units(self) -> [u8] {
  if @minutes.is_given() { @first_gap + @minutes.text() + "m" + @after_minutes() } else { [] }
}

spec fn Written.unsigned(self) -> [u8] { @units.text() + [@unit.mark] + @after_units() }

// The size of the angle, in millionths of a second.
spec fn Written.magnitude(self) -> Int {
  @units.value() * 3600 + @minutes.value() * 60 + @seconds.value()
}

// Says how `parse` ends for an angle in any form, such as 12h 34m 56.7s, 5h60m or -83.82d.
pub proof fn every_form_is_read(text: [u8], written: Written) {
  require written.is_valid(), text == written.sign + written.unsigned()

  spec has_sixty = written.minutes.whole_value() >= 60 or written.seconds.whole_value() >= 60
  spec turn = if written.unit is :hours { 24 } else { 360 }
  claim if has_sixty {
    parse(text) fails :not_under_sixty
  } else if written.magnitude() > turn * 3600 * 1_000_000 {
    parse(text) fails :over_a_turn
  } else {
    parse(text) returns angle
      and angle.unit == written.unit
      and angle.micros
        == if written.sign == "-" { -written.magnitude() } else { written.magnitude() }
  }

  spec unsigned = text[written.sign.size..]
  shows_its_unit(unsigned, written)
  reads_written_fields(unsigned, written)
}

spec fn Numeral.is_read_as(self, field: Field) -> Bool {
  field.whole == @whole_value() and field.millionths == @millionths()
}

proof fn fraction_is_small(digits: [u8]) {
  require is_digits(digits)
  claim value_of_digits(digits, 10) < 10.power(digits.size)
}

proof fn reads_numeral(number: [u8], numeral: Numeral) {
  require number == numeral.text(), numeral.is_valid(), numeral.is_given()
  require number.size <= Size.max_items()
  claim is_number(number) and parse_field(number) is some(field) and numeral.is_read_as(field)

  if numeral.fraction.size > 0 {
    spec places = min(numeral.fraction.size, 6)
    fraction_is_small(numeral.fraction[..places])
    prove numeral.millionths() < million
  }
}

proof fn reads_written_field(text: [u8], numeral: Numeral, mark: Ascii, gap: [u8], rest: [u8]) {
  require text == numeral.text() + [mark] + gap + rest, text.size <= Size.max_items()
  require numeral.is_valid(), numeral.is_given(), mark >= 'a', is_blank(gap)
  require rest.size == 0 or (is_numeric(rest[0]) and numeral.fraction.size == 0)
  require rest.size > 0 or gap.size == 0
  claim next_field(text, mark) is some((field, after))
    and numeral.is_read_as(field)
    and after == rest

  reads_numeral(numeral.text(), numeral)
  prove (gap + rest).trim_start() == rest
}

proof fn reads_written_fields(text: [u8], written: Written) {
  require written.is_valid(), text == written.unsigned(), text.size <= Size.max_items()
  claim parse_fields(text, written.unit) is some(fields)
    and written.units.is_read_as(fields.units)
    and written.minutes.is_read_as(fields.minutes)
    and written.seconds.is_read_as(fields.seconds)

  spec from_seconds = written.seconds.text() + "s"
  spec from_minutes = written.minutes.text() + "m" + written.after_minutes()
  if not written.minutes.is_given() {
    reads_written_field(text, written.units, written.unit.mark, [], [])
  } else {
    reads_written_field(text, written.units, written.unit.mark, written.first_gap, from_minutes)
    if not written.seconds.is_given() {
      reads_written_field(from_minutes, written.minutes, 'm', [], [])
    } else {
      reads_written_field(from_minutes, written.minutes, 'm', written.second_gap, from_seconds)
      reads_written_field(from_seconds, written.seconds, 's', [], [])
    }
  }
}

proof fn shows_its_unit(text: [u8], written: Written) {
  require written.is_valid(), text == written.unsigned()
  claim text.size > 0 and is_numeric(text[0]) and text.has('h') == (written.unit is :hours)
}
