// The rules that the printed figures keep, however bad the sightings are.
import server/scenarios
import ./bad_sightings { BadPair, BadStars, rounding, two_theories }
import ./model { degrees_apart }
import ./transcript { Figures }

test "a pair's printed separations are the model's" (night: BadPair) with scenarios {
  output = night.output() else return
  (catalog, expected, measured) = night.separations()
  expect (transcript.degrees(output.separation, "catalog") - catalog).abs() < rounding
  expect (transcript.degrees(output.separation, "expected") - expected).abs() < two_theories
  expect (transcript.degrees(output.separation, "measured") - measured).abs() < rounding
}

test "a pair's gotos give the count that's nearest each angle" (night: BadPair) with scenarios {
  output = night.output() else return
  for goto in output.gotos {
    expect transcript.axis(goto, "pan").is_nearest(night.pan.counts())
    expect transcript.axis(goto, "tilt").is_nearest(night.tilt.counts())
  }
}

test "a pair's error on each axis is the most by which a goto to its stars misses" (night: BadPair)
    with scenarios {
  output = night.output() else return
  for (name, axis) in [("pan", night.pan), ("tilt", night.tilt)] {
    first = transcript.axis(output.gotos[0], name).miss(axis.first(), axis.counts())
    second = transcript.axis(output.gotos[2], name).miss(axis.second(), axis.counts())
    expect transcript.axis(output.error, name)
      == Figures { steps: max(first.steps, second.steps), count: max(first.count, second.count) }
  }
}

test "a pair's error on the sky is half the mismatch in its separations" (night: BadPair)
    with scenarios {
  output = night.output() else return
  mismatch = transcript.mismatch(output.separation)
  expect (2 * transcript.steps(output.error, "on the sky") - mismatch).abs() <= 2
}

test "the tilt zero is as given, or else is fitted within 10° of that" (night: BadStars)
    with scenarios {
  report = night.report() else return
  zero = transcript.tilt_zero(report.zero)
  expect zero.miss(0, night.tilt_turn()).steps <= 10 * transcript.steps_per_degree
  expect report.zero.ends_with(", fitted") or zero == Figures { steps: 0, count: 0 }
}

test "on three or more stars, the zero and the gotos give the count that's nearest each angle" (
  night: BadStars,
) with scenarios {
  report = night.report() else return
  expect transcript.tilt_zero(report.zero).is_nearest(night.tilt_turn())
  for goto in report.gotos {
    expect transcript.axis(goto, "pan").is_nearest(night.pan_turn())
    expect transcript.axis(goto, "tilt").is_nearest(night.tilt_turn())
  }
}

test "on three or more stars, each axis's error is the most by which a goto to one misses" (
  night: BadStars,
) with scenarios {
  report = night.report() else return
  for (name, turn) in [("pan", night.pan_turn()), ("tilt", night.tilt_turn())] {
    var worst = Figures { steps: 0, count: 0 }
    for at, (_, readings) in night.stars() {
      reading = if name == "pan" { readings.pan } else { readings.tilt }
      miss = transcript.axis(report.gotos[2 * at], name).miss(reading, turn)
      worst = Figures { steps: max(worst.steps, miss.steps), count: max(worst.count, miss.count) }
    }

    expect transcript.axis(report.error, name) == worst
  }
}

test "a star's miss is how far its goto points from its readings" (night: BadStars) with scenarios {
  report = night.report() else return
  misses = transcript.listed_steps(report.misses)
  level = F64(transcript.tilt_zero(report.zero).steps) / 10_000.0
  for at, (_, readings) in night.stars() {
    goto = report.gotos[2 * at]
    pan = F64(readings.pan) / F64(night.pan_turn()) * 360.0
    tilt = F64(readings.tilt) / F64(night.tilt_turn()) * 360.0
    apart = degrees_apart(
      (
        transcript.degrees(goto, "pan").to_radians(),
        (transcript.degrees(goto, "tilt") - level).to_radians(),
      ),
      (pan.to_radians(), (tilt - level).to_radians()),
    )
    expect (F64(misses[at]) / 10_000.0 - apart).abs() < 0.0003  // Four figures are rounded.
  }
}

test "on three or more stars, the error on the sky is the largest miss" (night: BadStars)
    with scenarios {
  report = night.report() else return
  expect transcript.listed_steps(report.misses).max()
    == transcript.steps(report.error, "on the sky")
}
