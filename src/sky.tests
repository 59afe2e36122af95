import ./helpers { moment, position }

test "sidereal time matches Meeus's examples 12.a and 12.b" {
  expect degrees.axis_angle(sidereal_angle(moment("1987-04-10T00:00:00Z"))) == 197.6932
  expect degrees.axis_angle(sidereal_angle(moment("1987-04-10T19:21:00Z"))) == 128.7379
}

test "precession matches Meeus's example 21.b" {
  theta_persei = position("41.054063d", "49.227750d").catalog_direction()
  of_date = precession(moment("2028-11-13T04:33:36Z")).rotate(theta_persei)
  expect (longitude(of_date).to_degrees() - 41.547214).abs() < 2e-6
  expect (latitude(of_date).to_degrees() - 49.348483).abs() < 2e-6
}

test "a star moves west by 15.041 degrees an hour" {
  star = position("280.460618d", "0d")  // This is over Greenwich at J2000.
  expect degrees.from_radians(longitude(star.direction_at(moment("2000-01-01T12:00:00Z")))) == 0
  expect degrees.from_radians(longitude(star.direction_at(moment("2000-01-01T13:00:00Z"))))
    == -15.0411
}

test "at any one time, stars are their catalog separation apart" {
  time = moment(each("0000-01-01T00:00:00Z", "2027-01-07T20:00:00Z", "9999-12-31T23:59:59Z"))
  a = position("23h", "0d").direction_at(time)
  expect separation(a, position("2h", "0d").direction_at(time)) == 45
  expect separation(a, position("0h", "90d").direction_at(time)) == 90
  expect separation(a, position("11h", "0d").direction_at(time)) == 180
}

test "coordinates have to be on the sky" {
  expect position("23h 59m 59.999999s", "-90d").text() == "23h 59m 59.999999s -90d 00m 00s"
  expect position(each("24h", "360d", "-0h 0m 1s"), "0d") fails :bad_right_ascension
  expect position("0h", each("90d 0m 0.000001s", "-91d", "1h")) fails :bad_declination
}
