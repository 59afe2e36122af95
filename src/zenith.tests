// Whole nights with a star that's sighted at the zenith or past it.
import server/scenarios { CommandResult }
import ./nights { expect_night }

test "an altazimuth goto from past the zenith gives the other side too" with scenarios {
  input = """
    star Sirius 2538 242 2027-01-07T20:15:00Z
    star Mirfak 9205 2544 2027-01-07T20:20:00Z
    goto Mirfak 2027-01-07T20:20:00Z
    goto Dubhe 2027-01-07T20:25:00Z
    goto Rigel 2027-01-07T20:25:00Z
    goto Arcturus 2027-01-07T20:25:00Z
    """
  output = """
    Sighted Sirius.
    Aligned on Sirius and Mirfak.
      Separation:      catalog 79.9060°, expected 80.5119°, measured 80.4989°
      Pointing error:  pan 0.2053° (6 counts), tilt 0.0065° (0 counts), on the sky 0.0065°
      Pan axis:        vertical at 51.5048° north, 0.1114° west
    Mirfak at 2027-01-07T20:20:00Z: pan 331.5853° (count 9211), tilt 91.5808° (count 2544)
      or flipped: pan 151.5853° (count 4211), tilt 88.4192° (count 2456)
    Dubhe at 2027-01-07T20:25:00Z: pan 172.2716° (count 4785), tilt 145.0621° (count 4030)
      or flipped: pan 352.2716° (count 9785), tilt 34.9379° (count 970)
    Rigel at 2027-01-07T20:25:00Z: pan 111.4388° (count 3096), tilt 26.3703° (count 733)
    Arcturus at 2027-01-07T20:25:00Z: pan 158.9073° (count 4414), tilt 197.4848° (count 5486), below the horizon
      or flipped: pan 338.9073° (count 9414), tilt 342.5152° (count 9514)

    """
  expect_night("--counts 10000", input, CommandResult { stdout: output })
}

test "past the zenith is the tube's own tilt, and a correction can undo it" with scenarios {
  input = """
    star Sirius 2538 2758 2027-01-07T20:15:00Z
    star Mirfak 9205 456 2027-01-07T20:20:00Z
    goto Dubhe 2027-01-07T20:25:00Z
    star Mirfak 4994 556 2027-01-07T20:26:00Z
    goto Dubhe 2027-01-07T20:27:00Z
    """
  output = """
    Sighted Sirius.
    Aligned on Sirius and Mirfak.
      Separation:      catalog 79.9060°, expected 80.5119°, measured 80.4989°
      Pointing error:  pan 0.2053° (6 counts), tilt 0.0065° (0 counts), on the sky 0.0065°
      Pan axis:        vertical at 51.5048° north, 0.1114° west
    Dubhe at 2027-01-07T20:25:00Z: pan 172.2716° (count 4785), tilt 322.9379° (count 8970)
      or flipped: pan 352.2716° (count 9785), tilt 73.0621° (count 2030)
    Aligned on Sirius and Mirfak.
      Separation:      catalog 79.9060°, expected 81.2518°, measured 81.2377°
      Pointing error:  pan 0.1999° (6 counts), tilt 0.0070° (0 counts), on the sky 0.0070°
      Pan axis:        vertical at 51.5172° north, 0.0950° west
    Dubhe at 2027-01-07T20:27:00Z: pan 352.4753° (count 9791), tilt 72.8790° (count 2024)

    """
  expect_night("--counts 10000 --tilt-zero 3000 --reverse-tilt", input, CommandResult {
    stdout: output,
  })
}

test "a star that's exactly at the zenith isn't past it" with scenarios {
  input = """
    star Sirius 3644 270 2027-01-07T20:15:00Z
    star Mirfak 0 2500 2027-01-07T20:18:00Z
    goto Dubhe 2027-01-07T20:25:00Z
    """
  output = """
    Sighted Sirius.
    Aligned on Sirius and Mirfak.
      Separation:      catalog 79.9060°, expected 80.2684°, measured 80.2800°
      Pointing error:  pan 131.1840° (3,644 counts), tilt 0.0058° (0 counts), on the sky 0.0058°
      Pan axis:        vertical at 49.9589° north, 0.1100° west
    Dubhe at 2027-01-07T20:25:00Z: pan 31.7174° (count 881), tilt 33.6272° (count 934)

    """
  expect_night("--counts 10000", input, CommandResult { stdout: output })
}
