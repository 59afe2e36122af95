import ./encoder { CountsPerTurn, Encoder }
import ./helpers { band, in_degrees, moment, position }
import ./mount { Axis }

// The first star is at 0h on the equator, and is sighted with both readings 0.
fn separations(right_ascension: Str, later: Duration, pan: Int) -> Separations {
  time = moment("2000-01-01T20:00:00Z")
  Separations.of(
    Mount { pan: in_degrees, tilt: in_degrees },
    Sighting { position: position("0h", "0d"), readings: Readings { pan: 0, tilt: 0 }, time },
    Sighting {
      position: position(right_ascension, "0d"),
      readings: Readings { pan, tilt: 0 },
      time: time + later,
    },
  )
}

test "the expected separation allows for the sky's turn" {
  expect separations("6h", 1h, 75) == Separations { catalog: 90, expected: 74.9589, measured: 75 }
  expect separations("6h", 0s - 1h, 75).expected == 105.0411
}

test "the band includes its ends" {
  expect separations(each("20d", "160d", "200d", "340d"), 0s, 90).refusal(band) is none
  expect separations("19.9999d", 0s, 90).refusal(band) == :too_close(19.9999)
  expect separations("160.0001d", 0s, 90).refusal(band) == :too_opposite(160.0001)
}

test "the same star twice is refused, however far it has moved" {
  expect separations("0h", 4h, 60).refusal(band) == :too_close(0)
}

test "a pair is refused if the sky's turn takes it out of the band" {
  expect separations("2h", 1h, 15).refusal(band) == :too_close_as_sighted(14.9589)
  expect separations("14h", 1h, 165).refusal(band) == :too_opposite_as_sighted(165.0411)
}

test "readings along one line are refused" {
  expect separations("6h", 0s, each(0, 180)).refusal(band) == :readings_in_line
}

test "a mismatch has to be more than the tolerance, either way" {
  expect separations(each("89.5d", "90.5d"), 0s, 90).mismatch_over(0.5) is none
  expect separations(each("89.4999d", "90.5001d"), 0s, 90).mismatch_over(0.5) == 0.5001
}

// Each star is its right ascension on the equator, and its pan reading.
fn can_fit(stars: [(Int, Int)], counts_per_turn: CountsPerTurn = 360) -> Bool {
  mount = Mount { pan: Axis { encoder: Encoder { counts_per_turn } }, tilt: in_degrees }
  sightings = stars.map(((right_ascension, pan)) => Sighting {
    position: position("{right_ascension}d", "0d"),
    readings: Readings { pan, tilt: 0 },
    time: moment("2000-01-01T20:00:00Z"),
  })

  can_fit_tilt_zero(mount, band, sightings)
}

test "the tilt zero needs two pans that are 60° apart, the short way around" {
  expect can_fit([(0, 0), (30, 30), (60, each(60, 300))])
  expect can_fit([(0, 30), (30, 0), (60, 60)]) and can_fit([(0, 0), (30, 60), (60, 30)])
  expect not can_fit([(0, 0), (30, 30), (60, 59)])
  expect not can_fit([(0, 0), (30, 330), (60, 301)])
  expect can_fit([(0, 0), (30, 800), (60, 1667)], counts_per_turn: 10_000)
  expect not can_fit([(0, 0), (30, 800), (60, 1666)], counts_per_turn: 10_000)
}

test "the tilt zero needs its wide pans among three stars that are accepted in all three pairs" {
  expect not can_fit([(0, 0), (90, 90)])
  expect not can_fit([(0, 0), (90, 90), (each(10, 100), 130)])
  expect not can_fit([(0, 0), (10, 90), (90, 130)])
  expect not can_fit([(0, 0), (90, 90), (130, 90)])

  // The last star has the only pan that's far enough, but it's too close to two of the others.
  expect not can_fit([(0, 0), (30, 30), (55, 55), (15, 120)])
  expect can_fit([(0, 0), (30, 30), (55, 55), (5, 120)])
}
