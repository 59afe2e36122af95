// Whole nights whose stars are refused, or nearly are.
import server/scenarios
import ./bad_sightings { BadPair, BadStars, rounding, two_theories }
import ./nights { expect_only_one_star, last_report }
import ./transcript

test "any pair is accepted in the band and refused outside it, unless its readings are in line" (
  night: BadPair,
) with scenarios {
  result = night.run()
  if night.stars.0.is_same_object(night.stars.1) {
    expect_only_one_star(result, gotos: 3)
  } else if result.exit_code == 0 {
    line = result.stdout.lines()[2]
    expect 20.0 <= transcript.degrees(line, "catalog") <= 160.0
    expect 20.0 <= transcript.degrees(line, "expected") <= 160.0
  } else {
    (catalog, expected, measured) = night.separations()
    expect (catalog - 90.0).abs() > 70.0 - rounding
      or (expected - 90.0).abs() > 70.0 - two_theories
      or (measured - 90.0).abs() > 90.0 - rounding
    expect result.exit_code == 1 and result.stdout.lines().size == 1
  }
}

test "if three or more stars are refused, so is every goto" (night: BadStars) with scenarios {
  stars = night.stars().size
  if stars < 3 { return }
  result = night.run()
  if last_report(result, stars, gotos: stars) is none {
    expect result.exit_code == 1 and result.stderr.count("a goto needs") == stars
  }
}
