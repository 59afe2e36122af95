part of sexagesimal

proof fn reads_next_field(text: [u8], number: [u8], mark: Ascii, rest: [u8], field: Field) {
  require text == number + [mark] + rest, spells(number, field), mark >= 'a'
  require is_digits(number) or rest.size == 0
  claim next_field(text, mark) is some((found, after))
    and found == field
    and after == rest.trim_start()
}

proof fn reads_fields(
  text: [u8],
  unit: Unit,
  units: [u8],
  minutes: [u8],
  seconds: [u8],
  fields: Fields,
) {
  require text == units + [unit.mark, ' '] + minutes + "m " + seconds + "s"
  require spells(units, fields.units),
    spells(minutes, fields.minutes),
    spells(seconds, fields.seconds)
  require is_digits(units), is_digits(minutes)
  claim parse_fields(text, unit) == fields

  spec from_seconds = seconds + "s"
  spec from_minutes = minutes + "m " + from_seconds
  reads_next_field(text, units, unit.mark, " " + from_minutes, fields.units)
  prove (" " + from_minutes).trim_start() == from_minutes
  reads_next_field(from_minutes, minutes, 'm', " " + from_seconds, fields.minutes)
  prove (" " + from_seconds).trim_start() == from_seconds
  reads_next_field(from_seconds, seconds, 's', [], fields.seconds)
}

// Says how `parse` ends for any angle that's written with all three fields, as `Angle.text` does.
proof fn parses_full_form(
  text: [u8],
  sign: [u8],
  unit: Unit,
  units: [u8],
  minutes: [u8],
  seconds: [u8],
  fields: Fields,
) {
  require sign == "" or sign == "+" or sign == "-"
  require text == sign + units + [unit.mark, ' '] + minutes + "m " + seconds + "s"
  require spells(units, fields.units),
    spells(minutes, fields.minutes),
    spells(seconds, fields.seconds)
  require is_digits(units), is_digits(minutes)
  claim if fields.minutes.whole >= 60 or fields.seconds.whole >= 60 {
    parse(text) fails :not_under_sixty
  }

  claim if fields.magnitude(unit) returns micros {
    parse(text) returns angle
      and angle.unit == unit
      and angle.micros == if sign == "-" { -micros } else { micros }
  }

  spec unsigned = text[sign.size..]
  prove unsigned[0] == units[0] and unsigned[units.size] == unit.mark
  prove unsigned.has('h') == (unit is :hours)
  reads_fields(unsigned, unit, units, minutes, seconds, fields)
}

// The rule of sixty, in terms of the text alone.
pub proof fn sixty_is_refused(
  text: [u8],
  sign: [u8],
  unit: Unit,
  units: [u8],
  minutes: [u8],
  seconds: [u8],
) {
  require sign == "" or sign == "+" or sign == "-"
  require text == sign + units + [unit.mark, ' '] + minutes + "m " + seconds + "s"
  require is_whole(units), is_whole(minutes), is_whole(seconds)
  claim if value_of_digits(minutes, 10) >= 60 or value_of_digits(seconds, 10) >= 60 {
    parse(text) fails :not_under_sixty
  }

  spec fields = Fields {
    units: Field { whole: value_of_digits(units, 10) },
    minutes: Field { whole: value_of_digits(minutes, 10) },
    seconds: Field { whole: value_of_digits(seconds, 10) },
  }

  parses_full_form(text, sign, unit, units, minutes, seconds, fields)
}

spec fn is_whole(text: [u8]) -> Bool {
  text.size > 0 and is_digits(text) and value_of_digits(text, 10) <= Int.max_value()
}
