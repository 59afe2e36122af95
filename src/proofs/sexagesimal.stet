part of sexagesimal

proof fn reads_next_field(text: [u8], number: [u8], mark: Ascii, rest: [u8], field: Field) {
  require text == number + [mark] + rest, spells(number, field), mark >= 'a'
  require is_digits(number) or rest.size == 0
  claim next_field(text, mark) is some((found, after))
    and found == field
    and after == rest.trim_start()
}

proof fn reads_fields(
  text: [u8],
  unit: Unit,
  units: [u8],
  minutes: [u8],
  seconds: [u8],
  fields: Fields,
) {
  require text == units + [unit.mark, ' '] + minutes + "m " + seconds + "s"
  require spells(units, fields.units),
    spells(minutes, fields.minutes),
    spells(seconds, fields.seconds)
  require is_digits(units), is_digits(minutes)
  claim parse_fields(text, unit) == fields

  spec from_seconds = seconds + "s"
  spec from_minutes = minutes + "m " + from_seconds
  reads_next_field(text, units, unit.mark, " " + from_minutes, fields.units)
  prove (" " + from_minutes).trim_start() == from_minutes
  reads_next_field(from_minutes, minutes, 'm', " " + from_seconds, fields.minutes)
  prove (" " + from_seconds).trim_start() == from_seconds
  reads_next_field(from_seconds, seconds, 's', [], fields.seconds)
}

// Says how `parse` ends for any angle that's written with all three fields, as `Angle.text` does.
proof fn parses_full_form(
  text: [u8],
  sign: [u8],
  unit: Unit,
  units: [u8],
  minutes: [u8],
  seconds: [u8],
  fields: Fields,
) {
  require sign == "" or sign == "+" or sign == "-"
  require text == sign + units + [unit.mark, ' '] + minutes + "m " + seconds + "s"
  require spells(units, fields.units),
    spells(minutes, fields.minutes),
    spells(seconds, fields.seconds)
  require is_digits(units), is_digits(minutes)
  claim if fields.magnitude(unit) returns micros {
    parse(text) returns angle
      and angle.unit == unit
      and angle.micros == if sign == "-" { -micros } else { micros }
  }

  spec unsigned = text[sign.size..]
  reads_fields(unsigned, unit, units, minutes, seconds, fields)
}

// The rest of this file shows that `parse` keeps the rule of sixty, a field at a time.

proof fn field_adds_no_sixty(text: [u8], mark: Ascii, field: Field, after: [u8]) {
  require next_field(text, mark) is some((found, rest)) and found == field and rest == after
  require mark is 'h' | 'd' or (mark is 'm' | 's' and field.whole < 60)
  require is_under_sixty(after)
  claim is_under_sixty(text)

  // Only blanks come between the mark and the next field, so no other number ends there.
  spec number = text.cut(mark).0
  spec size = text.size - after.size
  prove every at in number.size + 1..size { text[at] <= ' ' }
}

proof fn fields_are_under_sixty(text: [u8], unit: Unit, fields: Fields) {
  require parse_fields(text, unit) == fields, fields.minutes.whole < 60, fields.seconds.whole < 60
  claim is_under_sixty(text)

  if next_field(text, unit.mark) is some((units, after_units)) {
    if after_units.size > 0 and next_field(after_units, 'm') is some((minutes, after_minutes)) {
      if after_minutes.size > 0 and next_field(after_minutes, 's') is some((seconds, after)) {
        field_adds_no_sixty(after_minutes, 's', seconds, after)
      }

      field_adds_no_sixty(after_units, 'm', minutes, after_minutes)
    }

    field_adds_no_sixty(text, unit.mark, units, after_units)
  }
}
