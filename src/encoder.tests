fn count_at(counts_per_turn: CountsPerTurn, angle: AxisAngle) -> Int {
  Encoder { counts_per_turn }.setting(angle).count
}

test "an angle gets the nearest count" {
  expect count_at(10_000, 90) == 2500
  expect count_at(10_000, 0.0179) == 0
  expect count_at(10_000, 0.018) == 1
}

test "an angle just short of a turn gets count 0" {
  expect count_at(10_000, 359.9819) == 9999
  expect count_at(10_000, 359.982) == 0
}

test "the coarsest and the finest encoders" {
  expect count_at(1, each(0, 180, 359.9999)) == 0
  expect count_at(Int.max_value(), 180) == 1 << 62
}

test "a miss is measured the short way around" {
  encoder = Encoder { counts_per_turn: 3600 }
  expect encoder.miss(encoder.setting(359.87), 1) == Miss { angle: 0.23, counts: 2 }
  expect encoder.miss(encoder.setting(10), 100) == Miss { angle: 0, counts: 0 }
  expect encoder.miss(encoder.setting(0), 1800) == Miss { angle: 180, counts: 1800 }
}

test "a miss is rounded up" {
  encoder = Encoder { counts_per_turn: 7 }  // One count is 51.428571°.
  expect encoder.miss(encoder.setting(51.4286), 1) == Miss { angle: 0.0001, counts: 0 }
}
