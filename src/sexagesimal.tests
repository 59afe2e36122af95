fn reprinted(text: Str) -> Text { parse(text).text() }

test "the fields add up" {
  expect parse("12h 34m 56.7s") == Angle { unit: :hours, micros: 45_296_700_000 }
  expect parse("-05d 23m 28s") == Angle { unit: :degrees, micros: -19_408_000_000 }
  expect parse("6h").turns() == 0.25
  expect parse("-90d").turns() == -0.25
}

test "spaces and the later fields may be left out" {
  expect reprinted("12h34m56.7s") == "12h 34m 56.7s"
  expect reprinted("5h 34.5m") == "05h 34m 30s"
  expect reprinted("83.82d") == "+83d 49m 12s"
}

test "an angle of less than a degree keeps its sign" {
  expect reprinted("-00d 30m") == "-00d 30m 00s"
  expect reprinted("-0d 0m 0.05s") == "-00d 00m 00.05s"
}

test "seconds are never rounded up to sixty" {
  expect reprinted("23h 59m 59.99999999999999999999999s") == "23h 59m 59.999999s"
}

test "minutes and seconds have to be under sixty" {
  expect parse(
    each("1h 60m", "1h 60m 0s", "1h 0m 60s", "1d 0m 60.0s", "1d 99.5m")
  ) fails :not_under_sixty
}

test "sixty is refused with a fraction, without spaces and with fields left off" {
  expect parse(
    each("12h 34m 60.7s", "12h 60m 56.7s", "5h 60m", "5h60m", "-5d0m060s")
  ) fails :not_under_sixty
  expect reprinted("5h 0.75m") == "05h 00m 45s"
}

test "an angle is at most a turn" {
  expect reprinted("360d") == "+360d 00m 00s"
  expect parse(each("24h 0m 0.1s", "-361d", "9223372036854775807h")) fails :over_a_turn
}

test "anything else is malformed" {
  expect parse(
    each("", "-", "12", "h", "1h 2", "1h 2s", "1h -2m", "--1d", "1h 2m 3s 4", "1e1d")
  ) fails :malformed
  expect parse(each("1.h", ".5h", "1.5h 2m", "1h 2.5m 3s", "1h 2m 3.1234567xs")) fails :malformed
}

test "only the last field may have a fraction, even one that's zero or is dropped" {
  expect parse(each("1.0h 2m", "1h 2.0m 3s", "1.0000001d 2m")) fails :malformed
}

test "a printed angle reads back" (angle: Angle) { expect parse(angle.text()) == angle }

test "a damaged angle is refused, or else reads back" (position: u8, byte: u8) {
  var text = copy "-12d 34m 56.7s".bytes
  text[Int(position) % text.size] = byte
  angle = parse(text) catch _ { return }
  expect parse(angle.text()) == angle
}
