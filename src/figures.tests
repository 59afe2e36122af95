// The rules that the printed figures keep, however bad the sightings are.
import server/scenarios
import ./bad_sightings { BadPair, rounding, two_theories }
import ./transcript { Figures }

test "a pair's printed separations are the model's" (night: BadPair) with scenarios {
  output = night.output() else return
  (catalog, expected, measured) = night.separations()
  expect (transcript.degrees(output.separation, "catalog") - catalog).abs() < rounding
  expect (transcript.degrees(output.separation, "expected") - expected).abs() < two_theories
  expect (transcript.degrees(output.separation, "measured") - measured).abs() < rounding
}

test "a pair's gotos give the count that's nearest each angle" (night: BadPair) with scenarios {
  output = night.output() else return
  for goto in output.gotos {
    expect transcript.axis(goto, "pan").is_nearest(night.pan.counts())
    expect transcript.axis(goto, "tilt").is_nearest(night.tilt.counts())
  }
}

test "a pair's error on each axis is the most by which a goto to its stars misses" (night: BadPair)
    with scenarios {
  output = night.output() else return
  for (name, axis) in [("pan", night.pan), ("tilt", night.tilt)] {
    first = transcript.axis(output.gotos[0], name).miss(axis.first(), axis.counts())
    second = transcript.axis(output.gotos[2], name).miss(axis.second(), axis.counts())
    expect transcript.axis(output.error, name)
      == Figures { steps: max(first.steps, second.steps), count: max(first.count, second.count) }
  }
}

test "a pair's error on the sky is half the mismatch in its separations" (night: BadPair)
    with scenarios {
  output = night.output() else return
  mismatch = transcript.mismatch(output.separation)
  expect (2 * transcript.steps(output.error, "on the sky") - mismatch).abs() <= 2
}
