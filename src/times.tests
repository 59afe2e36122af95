import ./helpers { moment }

test "a full time may leave out its seconds" {
  (zone, offset) =
    each(("Z", 0), ("z", 0), ("+01:00", 60), ("-03:30", -210), ("+0545", 345), ("-08", -480))
  expect parse_full("2027-01-07T21:30{each("", ":00")}{zone}")
    == FullTime { moment: moment("2027-01-07T21:30:00Z") - offset * 1m, offset }
}

test "it needs its date, its minutes and its offset, and only seconds have a fraction" {
  word = each(
    "",
    "21:30+01:00",
    "2027-01-07T21:30",
    "2027-01-07T21Z",
    "2027-01-07T21+01:00",
    "2027-01-07T21:30.5Z",
    "2027-01-07T21:30:Z",
    "2027-01-07T21:30+",
    "2027-01-07T21:3°Z",
    "2027-01-07T21:60Z",
    "2027-01-07T24:00Z",
    "2027-02-29T21:30Z",
    "9999-12-31T23:30-01:00",
  )
  expect parse_full(word) is none
}

test "its seconds may have a fraction, or be a leap second" {
  word = each("2027-01-07T21:30:15.1234567+01:00", "2016-12-31T23:59:60Z")
  expect parse_full(word)?.moment == moment(word)
}
