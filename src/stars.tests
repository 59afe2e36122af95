import ./degrees

test "every star is found by its name, and has valid coordinates" {
  star = each(Star.all)
  expect find(star.title) == star
  expect star.position().text() == "{star.right_ascension} {star.declination}"
}

test "a name may be in any case, but has to be whole" {
  expect find("rigil KENTAURUS") == :rigil_kentaurus
  expect find("Deneb") == :deneb
  expect find(each("", "Veg", "Rigil")) is none
}

fn degrees_apart(a: Star, b: Star) -> degrees.Degrees? {
  apart = sky.separation(a.position().catalog_direction(), b.position().catalog_direction())
  apart.round(1, :half_up)
}

test "well-known pairs are the right distance apart" {
  expect degrees_apart(:castor, :pollux) == 4.5
  expect degrees_apart(:vega, :altair) == 34.2
  expect degrees_apart(:vega, :deneb) == 23.8
  expect degrees_apart(:betelgeuse, :rigel) == 18.6
  expect degrees_apart(:sirius, :procyon) == 25.7
  expect degrees_apart(:arcturus, :spica) == 32.8
  expect degrees_apart(:dubhe, :polaris) == 28.7
  expect degrees_apart(:rigil_kentaurus, :hadar) == 4.4
}
