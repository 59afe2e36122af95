import ./helpers { moment }

test "a full time may leave out its seconds" {
  (zone, offset) =
    each(("Z", 0), ("z", 0), ("+01:00", 60), ("-03:30", -210), ("+0545", 345), ("-08", -480))
  expect parse_full("2027-01-07T21:30{each("", ":00")}{zone}")
    == FullTime { moment: moment("2027-01-07T21:30:00Z") - offset * 1m, offset }
}

test "a full time needs its date, its minutes and its offset, and only seconds have a fraction" {
  word = each(
    "",
    "21:30+01:00",
    "2027-01-07T21:30",
    "2027-01-07T21Z",
    "2027-01-07T21+01:00",
    "2027-01-07T21:30.5Z",
    "2027-01-07T21:30:Z",
    "2027-01-07T21:30+",
    "2027-01-07T21:3°Z",
    "2027-01-07T21:60Z",
    "2027-01-07T24:00Z",
    "2027-02-29T21:30Z",
    "9999-12-31T23:30-01:00",
  )
  expect parse_full(word) is none
}

test "a full time's seconds may have a fraction, or be a leap second" {
  word = each("2027-01-07T21:30:15.1234567+01:00", "2016-12-31T23:59:60Z")
  expect parse_full(word)?.moment == moment(word)
}

test "a time of day is from 00:00 to 23:59:59" {
  (hour, minute, second) = (each(0, 9, 23, 24), each(0, 59, 60), each(0, 59, 60))
  word = "{hour.zero_pad(2)}:{minute.zero_pad(2)}"
  expect parse_time_of_day(word) == TimeOfDay.of(hour, minute, 0)
  expect parse_time_of_day("{word}:{second.zero_pad(2)}") == TimeOfDay.of(hour, minute, second)
}

test "a time of day has two digits in each field, and no fraction or offset" {
  word = each(
    "21",
    "9:30",
    "+9:30",
    "21:3",
    "21:+3",
    "21.30",
    "21:30:",
    "21:30:5",
    "21:30.00",
    "21:30:00.0",
    "21:30:00.000",
    "21:30Z",
    "21:30+01",
    "21:°",
  )
  expect parse_time_of_day(word) is none
}

fn placed(typed: Str, by: Str) -> Moment? {
  full = parse_full(by) else panic("{by} isn't a full time")
  full.moment_showing(parse_time_of_day(typed) else panic("{typed} isn't a time of day"))
}

test "a time of day is from 6 hours before the full time to under 18 hours after it" {
  (full, typed, meant) = each(
    ("2027-01-07T20:04:30+01:00", "00:30", "2027-01-08T00:30:00+01:00"),
    ("2027-01-07T20:04:30+01:00", "20:04:30", "2027-01-07T20:04:30+01:00"),
    ("2027-01-07T20:04:30+01:00", "14:04:30", "2027-01-07T14:04:30+01:00"),
    ("2027-01-07T20:04:30+01:00", "14:04:29", "2027-01-08T14:04:29+01:00"),
    ("2027-01-07T20:04:30.000001+01:00", "14:04:30", "2027-01-08T14:04:30+01:00"),
    ("2028-03-01T02:00-23:59", "23:30", "2028-02-29T23:30:00-23:59"),
    ("1969-12-31T02:00+05:45", "20:00", "1969-12-30T20:00:00+05:45"),
  )
  expect placed(typed, by: full) == moment(meant)
}

test "a time of day stays within the years that a full time can have" {
  expect placed("23:59:59", by: "9999-12-31T23:00Z") == moment("9999-12-31T23:59:59Z")
  expect placed("00:00", by: "9999-12-31T23:00Z") is none
  expect placed("00:00", by: "0000-01-01T01:00Z") == moment("0000-01-01T00:00:00Z")
  expect placed("23:59:59", by: "0000-01-01T01:00Z") is none
}

test "a time of day is the one of three days' times, written in full, that's from -6h to 18h on" (
  seconds: i32,
  offset: Offset,
  typed: TimeOfDay,
) {
  full = FullTime { moment: Moment.from_seconds(seconds), offset }
  zone = Timestamp.of(full.moment).format_with_offset(offset)[19..]
  local = full.moment + offset * 1m
  written = [-24h, 0s, 24h].map(shift => moment("{time.date(local + shift)}T{typed}{zone}"))
  [meant] = written.filter(when => -6h <= when - full.moment < 18h) else panic("one is in the span")
  expect full.moment_showing(typed) == meant
}
