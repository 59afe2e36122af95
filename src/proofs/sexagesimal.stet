part of sexagesimal

proof fn reads_next_field(text: [u8], number: [u8], mark: Ascii, rest: [u8], field: Field) {
  require text == number + [mark] + rest, spells(number, field), mark >= 'a'
  require is_digits(number) or rest.size == 0
  claim next_field(text, mark) is some((found, after))
    and found == field
    and after == rest.trim_start()
}

proof fn reads_fields(
  text: [u8],
  unit: Unit,
  units: [u8],
  minutes: [u8],
  seconds: [u8],
  fields: Fields,
) {
  require text == units + [unit.mark, ' '] + minutes + "m " + seconds + "s"
  require spells(units, fields.units),
    spells(minutes, fields.minutes),
    spells(seconds, fields.seconds)
  require is_digits(units), is_digits(minutes)
  claim parse_fields(text, unit) == fields

  spec from_seconds = seconds + "s"
  spec from_minutes = minutes + "m " + from_seconds
  reads_next_field(text, units, unit.mark, " " + from_minutes, fields.units)
  prove (" " + from_minutes).trim_start() == from_minutes
  reads_next_field(from_minutes, minutes, 'm', " " + from_seconds, fields.minutes)
  prove (" " + from_seconds).trim_start() == from_seconds
  reads_next_field(from_seconds, seconds, 's', [], fields.seconds)
}

// Says how `parse` ends for any angle that's written with all three fields, as `Angle.text` does.
proof fn parses_full_form(
  text: [u8],
  sign: [u8],
  unit: Unit,
  units: [u8],
  minutes: [u8],
  seconds: [u8],
  fields: Fields,
) {
  require sign == "" or sign == "+" or sign == "-"
  require text == sign + units + [unit.mark, ' '] + minutes + "m " + seconds + "s"
  require spells(units, fields.units),
    spells(minutes, fields.minutes),
    spells(seconds, fields.seconds)
  require is_digits(units), is_digits(minutes)
  claim if fields.magnitude(unit) returns micros {
    parse(text) returns angle
      and angle.unit == unit
      and angle.micros == if sign == "-" { -micros } else { micros }
  }

  spec unsigned = text[sign.size..]
  prove unsigned[0] == units[0] and unsigned[units.size] == unit.mark
  prove unsigned.has('h') == (unit is :hours)
  reads_fields(unsigned, unit, units, minutes, seconds, fields)
}

// The rest of this file shows that `parse` keeps the rule of sixty, a field at a time.

proof fn field_is_its_number(number: [u8], field: Field) {
  require number.size <= Size.max_items(), parse_field(number) == field
  claim is_number(number) and field.whole == whole_part(number)

  spec point = number.cut('.').0.size
  prove every at in 0..point { is_numeric(number[at]) } by {
    prove number[at] == number.cut('.').0[at]
  }

  if number.cut('.').1 is some(digits) {
    prove every at in point + 1..number.size { is_numeric(number[at]) } by {
      prove number[at] == digits[at - point - 1]
    }
  }
}

// Something can be put in front, if it doesn't end in a number and holds no sixty itself.
proof fn prefix_adds_no_sixty(text: [u8], size: Int) {
  require 0 <= size <= text.size, is_under_sixty(text[size..])
  require size == 0 or not is_numeric(text[size - 1])
  require every start in 0..size {
    every end in 0..size {
      if is_minutes_or_seconds(text, start, end) { whole_part(text[start..end]) < 60 }
    }
  }

  claim is_under_sixty(text)

  spec rest = text[size..]
  prove every start in 0..text.size {
    every end in size..text.size {
      if is_minutes_or_seconds(text, start, end) { whole_part(text[start..end]) < 60 }
    }
  } by {
    prove start >= size
    prove is_minutes_or_seconds(rest, start - size, end - size)
    prove rest[start - size..end - size] == text[start..end]
  }
}

proof fn field_adds_no_sixty(text: [u8], mark: Ascii, field: Field, after: [u8]) {
  require next_field(text, mark) is some((found, rest)) and found == field and rest == after
  require mark is 'h' | 'd' or (mark is 'm' | 's' and field.whole < 60)
  require is_under_sixty(after)
  claim is_under_sixty(text)

  spec number = text.cut(mark).0
  spec size = text.size - after.size
  field_is_its_number(number, field)
  prove after == text[size..]
  prove every at in 0..number.size { is_numeric(text[at]) }
  prove every at in number.size + 1..size { text[at] <= ' ' }
  prefix_adds_no_sixty(text, size)
}

proof fn fields_are_under_sixty(text: [u8], unit: Unit, fields: Fields) {
  require parse_fields(text, unit) == fields, fields.minutes.whole < 60, fields.seconds.whole < 60
  claim is_under_sixty(text)

  if next_field(text, unit.mark) is some((units, after_units)) {
    if after_units.size > 0 and next_field(after_units, 'm') is some((minutes, after_minutes)) {
      if after_minutes.size > 0 and next_field(after_minutes, 's') is some((seconds, after)) {
        field_adds_no_sixty(after_minutes, 's', seconds, after)
      }

      field_adds_no_sixty(after_units, 'm', minutes, after_minutes)
    }

    field_adds_no_sixty(text, unit.mark, units, after_units)
  }
}
