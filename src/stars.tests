import ./degrees
import ./helpers { position }

test "every star is found by its name, and has valid coordinates" {
  star = each(Star.all)
  expect find(star.title) == star
  expect star.position().text() == "{star.right_ascension} {star.declination}"
}

test "a name may be in any case, but has to be whole" {
  expect find("rigil KENTAURUS") == :rigil_kentaurus
  expect find("Deneb") == :deneb
  expect find(each("", "Veg", "Rigil")) is none
}

fn degrees_apart(a: Star, b: Star) -> degrees.Degrees? {
  apart = sky.separation(a.position().catalog_direction(), b.position().catalog_direction())
  apart.round(1, :half_up)
}

test "well-known pairs are the right distance apart" {
  expect degrees_apart(:castor, :pollux) == 4.5
  expect degrees_apart(:vega, :altair) == 34.2
  expect degrees_apart(:vega, :deneb) == 23.8
  expect degrees_apart(:betelgeuse, :rigel) == 18.6
  expect degrees_apart(:sirius, :procyon) == 25.7
  expect degrees_apart(:arcturus, :spica) == 32.8
  expect degrees_apart(:dubhe, :polaris) == 28.7
  expect degrees_apart(:rigil_kentaurus, :hadar) == 4.4
}

// A second entry for each star: its J2000 right ascension in hours and declination in degrees, and
// then its galactic longitude and latitude. These were written from memory too, and not worked out
// from the catalog. If you change a star, take its new row from a published catalog.
table second_entry(star: Star) -> (F64, F64, F64, F64) {
  :achernar        => (1.628568, -57.23676, 290.84, -58.79)
  :acrux           => (12.443304, -63.09909, 300.13, -0.36)
  :adhara          => (6.977097, -28.97208, 239.83, -11.33)
  :albireo         => (19.512022, 27.95968, 62.11, 4.57)
  :aldebaran       => (4.598677, 16.50930, 180.97, -20.25)
  :alioth          => (12.900486, 55.95982, 122.18, 61.16)
  :alkaid          => (13.792344, 49.31327, 100.70, 65.32)
  :alnair          => (22.137218, -46.96098, 350.00, -52.47)
  :alnilam         => (5.603559, -1.20192, 205.21, -17.24)
  :alphard         => (9.459790, -8.65860, 241.49, 29.05)
  :alphecca        => (15.578130, 26.71469, 41.87, 53.77)
  :alpheratz       => (0.139794, 29.09043, 111.73, -32.84)
  :altair          => (19.846389, 8.86832, 47.74, -8.91)
  :antares         => (16.490128, -26.43200, 351.95, 15.06)
  :arcturus        => (14.261020, 19.18241, 15.05, 69.11)
  :atria           => (16.811082, -69.02772, 321.54, -15.26)
  :bellatrix       => (5.418851, 6.34970, 196.93, -15.95)
  :betelgeuse      => (5.919529, 7.40706, 199.79, -8.96)
  :canopus         => (6.399197, -52.69566, 261.21, -25.29)
  :capella         => (5.278155, 45.99799, 162.59, 4.57)
  :castor          => (7.576629, 31.88828, 187.44, 22.48)
  :deneb           => (20.690532, 45.28034, 84.28, 2.00)
  :denebola        => (11.817660, 14.57206, 250.64, 70.80)
  :diphda          => (0.726492, -17.98660, 111.33, -80.68)
  :dubhe           => (11.062130, 61.75103, 142.85, 51.01)
  :enif            => (21.736433, 9.87501, 65.57, -31.46)
  :fomalhaut       => (22.960846, -29.62224, 20.49, -64.91)
  :hadar           => (14.063723, -60.37304, 311.77, 1.25)
  :hamal           => (2.119558, 23.46242, 144.57, -36.20)
  :kaus_australis  => (18.402866, -34.38462, 359.19, -9.81)
  :kochab          => (14.845091, 74.15550, 112.65, 40.50)
  :markab          => (23.079348, 15.20526, 88.28, -40.38)
  :miaplacidus     => (9.219993, -69.71721, 285.98, -14.41)
  :mimosa          => (12.795351, -59.68876, 302.46, 3.18)
  :mirfak          => (3.405381, 49.86118, 146.57, -5.86)
  :mizar           => (13.398762, 54.92536, 113.11, 61.58)
  :nunki           => (18.921090, -26.29672, 9.56, -12.43)
  :peacock         => (20.427461, -56.73509, 340.91, -35.19)
  :polaris         => (2.530301, 89.26411, 123.28, 26.46)
  :pollux          => (7.755264, 28.02620, 192.23, 23.41)
  :procyon         => (7.655033, 5.22499, 213.70, 13.02)
  :rasalhague      => (17.582242, 12.56003, 35.89, 22.57)
  :regulus         => (10.139531, 11.96721, 226.43, 48.93)
  :rigel           => (5.242298, -8.20164, 209.24, -25.25)
  :rigil_kentaurus => (14.660138, -60.83398, 315.73, -0.68)
  :schedar         => (0.675122, 56.53733, 121.42, -6.30)
  :shaula          => (17.560144, -37.10382, 351.74, -2.21)
  :sirius          => (6.752477, -16.71612, 227.23, -8.89)
  :spica           => (13.419883, -11.16132, 316.11, 50.84)
  :vega            => (18.615649, 38.78369, 67.45, 19.24)
}

test "every star agrees with its second entry, to the last digit" {
  star = each(Star.all)
  (hours, declination, _, _) = second_entry(star)
  seconds_off = sexagesimal.parse(star.right_ascension).turns() * 86_400.0 - hours * 3600.0
  arcseconds_off = (sexagesimal.parse(star.declination).turns() * 360.0 - declination) * 3600.0

  // Allow half of the last digit of the catalog, and half of that of the second entry.
  expect seconds_off.abs() <= 0.05 + 0.0018 and arcseconds_off.abs() <= 0.5 + 0.018
}

// Galactic coordinates share no digits with the catalog's, so one slip can't be in both.
test "every star is where its galactic coordinates put it" {
  star = each(Star.all)
  (_, _, longitude, latitude) = second_entry(star)
  pole = position("192.85948d", "27.12825d").catalog_direction()
  centre = position("266.40499d", "-28.93617d").catalog_direction()
  galactic = sky.direction(longitude.to_radians(), latitude.to_radians())
  place = centre * galactic.x + pole.cross(centre) * galactic.y + pole * galactic.z
  expect sky.separation(place, star.position().catalog_direction()) <= 0.01
}

test "a star's title is its name" {
  star = each(Star.all)
  expect star.title.lower_ascii().replace(" ", "_") == star.name
}
