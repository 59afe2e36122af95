import ./encoder { Encoder }
import ./helpers { moment, position }

const uneven = Mount {
  pan: Axis { encoder: Encoder { counts_per_turn: 10_000 } },
  tilt: Axis { encoder: Encoder { counts_per_turn: 4096 } },
}

fn now() -> Moment { moment("2027-01-07T20:00:00Z") }

// Describes the request, or gives the message that refuses it.
fn understood(line: [u8], latest: FullTime? = none) -> Text {
  request = parse(line, uneven, now(), latest) catch invalid { return invalid.message }
  match request else return "nothing" {
    :star(object, readings, when) =>
      "{object.label}|{readings.pan}|{readings.tilt}|{when.moment() - now()}"
    :goto(object, when) => "{object.label}|{when.moment() - now()}"
    :drop(object) => "drop {object.label}"
  }
}

test "a star is given by name or by coordinates" {
  expect understood("star kaus  australis 9999 0 now") == "Kaus Australis|9999|0|0s"
  expect understood("\tstar 5h35m17.3s -5d23m28s 1 4095 2027-01-07T21:00:30+01:00 # M42")
    == "05h 35m 17.3s -05d 23m 28s|1|4095|30s"
}

test "coordinates may be written in several ways" {
  written =
    each("5h 30m -5d 15m", "5.5h, -5.25d", "05h 30m 00s −05° 15′ 00\u{2033}", "5h30m -5°15'0\"")
  expect parse("goto {written} now", uneven, now(), none) == :goto(
    Object { label: "05h 30m 00s -05d 15m 00s", position: position("5.5h", "-5.25d") },
    :now(now()),
  )
  expect understood("goto 82.5d 5d now") == "+82d 30m 00s +05d 00m 00s|0s"
}

test "a drop has only an object" {
  expect understood("drop kaus  australis # slipped") == "drop Kaus Australis"
  expect understood("drop 5h35m17.3s -5d23m28s") == "drop 05h 35m 17.3s -05d 23m 28s"
  expect understood("drop") == "expected drop OBJECT"
  expect understood("drop Vega now").starts_with("Vega now isn't a star")
}

test "blank lines and comments ask for nothing" {
  expect understood(each("", "  ", "# goto Vega now")) == "nothing"
}

test "a reading has to be one that its encoder can show" {
  pan = each("-1", "10000", "1.5", "99999999999999999999")
  expect understood("star Vega {pan} 0 now")
    == "the pan reading is {pan}, and has to be a count from 0 to 9999"
  expect understood("star Vega 0 4096 now")
    == "the tilt reading is 4096, and has to be a count from 0 to 4095"
}

test "a time needs its date and its offset, or neither" {
  line = each("goto Vega 21:00Z", "goto Vega 2027-01-07T21:00:00", "goto 5h 5d")
  expect understood(line, each(none, times.parse_full("2027-01-07T20:00Z")))
    == "the line has to end with now, a time of day such as 21:30, "
      + "or a full time such as 2027-01-07T21:30+01:00"
}

test "a time of day is only for a goto, and needs a full time to go by" {
  latest = times.parse_full("2027-01-07T19:00+01:00")
  expect understood("goto Vega 21:01", latest) == "Vega|60s"
  expect understood("goto Vega 21:01")
    == "21:01 has no kept star's or earlier goto's date to go by, "
      + "so give a full time such as 2027-01-07T21:30+01:00"
  expect understood("star Vega 1 2 21:01", each(none, latest))
    == "the line has to end with now, or a full time such as 2027-01-07T21:30+01:00"
  expect understood("goto Vega 00:30", times.parse_full("9999-12-31T23:00Z"))
    == "00:30 would be outside the years 0 to 9999"
}

test "either kind of line may leave out a full time's seconds" {
  expect understood("star Vega 1 2 2027-01-07T21:01+01:00") == "Vega|1|2|60s"
  expect understood("goto Vega 2027-01-07T20:01Z") == "Vega|60s"
}

test "other mistakes say what's wrong" {
  expect understood("slew Vega now")
    == "expected star OBJECT PAN TILT TIME, or goto OBJECT TIME, or drop OBJECT"
  expect understood("star Vega 1 now") == "expected star OBJECT PAN TILT TIME"
  expect understood(each("goto Vega", "goto 21:30")) == "expected goto OBJECT TIME"
  expect understood("goto M42 now").starts_with("M42 isn't a star")
  expect understood(each("goto 5h 3m now", "goto 5d now")).starts_with("expected a star's name")
  expect understood("goto 5h 60m 1d now") == "5h 60m: minutes and seconds have to be under 60"
  expect understood("goto 5h 91d now").starts_with("a declination has to be")
  expect understood("goto 5h - 5d now").starts_with("5h -: expected an angle")
  expect understood([0xff]) == "the line isn't UTF-8"
}

test "the label of an object reads back as the same object" (
  a: sexagesimal.Angle,
  b: sexagesimal.Angle,
) {
  place = Position(a, b) catch _ { return }
  expect parse("goto {place.text()} now", uneven, now(), none)
    == :goto(Object { label: place.text(), position: place }, :now(now()))
}

type Marks = letters | ascii_symbols | primes

fn Marks.for_declination(self) -> [Str; 3] {
  match self {
    :letters => ["d", "m", "s"]
    :ascii_symbols => ["°", "'", "\""]
    :primes => ["°", "′", "\u{2033}"]
  }
}

// Writes out the fields, and gives the last one half a unit more if `has_half` is set.
fn typed_angle(fields: [Int], marks: [Str], gap: Str, has_half: Bool) -> Text {
  var text = ""
  for at, field in fields {
    fraction = if has_half and at == fields.size - 1 { ".5" } else { "" }
    text.add("{if at == 0 { "" } else { gap }}{field}{fraction}{marks[at]}")
  }

  text
}

test "a line's coordinates are accepted just when minutes and seconds are under sixty" {
  (minutes, seconds, count) = (each(0, 59, 60, 100), each(0, 59, 60, 100), each(2, 3))
  (gap, has_half) = (each("", " "), each(false, true))
  fields = [5, minutes, seconds]
  symbols_used = each(Marks.all).for_declination()
  hours = typed_angle(fields[..count], ["h", "m", "s"], gap, has_half)
  degrees = typed_angle(fields[..count], symbols_used, gap, has_half)
  in_hours = understood("goto {hours} 0d now")
  in_degrees = understood("star 0h -{degrees} 1 2 now")
  if fields[..count].any(field => field >= 60) {
    expect in_hours.ends_with("minutes and seconds have to be under 60")
    expect in_degrees.ends_with("minutes and seconds have to be under 60")
    return
  }

  whole_seconds = if count == 3 { seconds } else if has_half { 30 } else { 0 }
  fraction = if count == 3 and has_half { ".5" } else { "" }
  rest = "{minutes.zero_pad(2)}m {whole_seconds.zero_pad(2)}{fraction}s"
  expect in_hours == "05h {rest} +00d 00m 00s|0s"
  expect in_degrees == "00h 00m 00s -05d {rest}|1|2|0s"
}
