// Whole nights in which three or more stars find the tilt zero.
import server/scenarios { CommandResult }
import ./nights { expect_night }

test "a third star finds the tilt zero, which also decides what's past the zenith" with scenarios {
  input = """
    star Capella 3442 1713 2027-01-07T19:00:00Z
    star Deneb 9475 1135 2027-01-07T19:04:30Z
    star Betelgeuse 4375 840 2027-01-07T19:10:00Z
    goto Rigel 2027-01-07T19:12:00Z
    star Mirfak 6517 2539 2027-01-07T20:20:02Z
    goto Dubhe 2027-01-07T20:25:00Z
    """
  output = """
    Sighted Capella.
    Aligned on Capella and Deneb.
      Separation:      catalog 78.1863°, expected 78.6187°, measured 73.1479°
      Pointing error:  pan 2.5545° (71 counts), tilt 2.6145° (73 counts), on the sky 2.7354°
      Pan axis:        vertical at 53.0092° north, 0.4773° east
    Aligned on Capella, Deneb and Betelgeuse.
      Star misses:     Capella 0.0079°, Deneb 0.0042°, Betelgeuse 0.0080°
      Tilt zero:       2.9904° (count 83), fitted
      Pointing error:  pan 0.0052° (0 counts), tilt 0.0079° (0 counts), on the sky 0.0080°
      Pan axis:        vertical at 51.4966° north, 0.1292° west
    Rigel at 2027-01-07T19:12:00Z: pan 176.2453° (count 4896), tilt 22.3993° (count 622)
    Aligned on Capella, Deneb, Betelgeuse and Mirfak.
      Star misses:     Capella 0.0080°, Deneb 0.0092°, Betelgeuse 0.0074°, Mirfak 0.0063°
      Tilt zero:       2.9869° (count 83), fitted
      Pointing error:  pan 0.0897° (2 counts), tilt 0.0071° (0 counts), on the sky 0.0092°
      Pan axis:        vertical at 51.5016° north, 0.1236° west
    Dubhe at 2027-01-07T20:25:00Z: pan 75.2661° (count 2091), tilt 37.9181° (count 1053)

    """
  errors = """
    twostar: line 2: warning: the measured separation is off by 5.4708°, and the tolerance is 0.5000°. Check the stars, the readings and the times

    """
  expect_night("--counts 10000 --stars 4", input, CommandResult { stdout: output, stderr: errors })
}

test "the zero is as given until the pans are far enough apart" with scenarios {
  input = """
    star Deneb 127 6230 2027-01-07T19:00:00Z
    star Rigel 722 1280 2027-01-07T19:05:00Z
    star Pollux 303 462 2027-01-07T19:10:00Z
    star Alpheratz 1625 440 2027-01-07T19:15:02Z
    goto Rigel 2027-01-07T19:05:00Z
    goto Vega 2027-01-07T19:20:00Z
    """
  output = """
    Sighted Deneb.
    Aligned on Deneb and Rigel.
      Separation:      catalog 122.1938°, expected 121.3830°, measured 123.2488°
      Pointing error:  pan 1.3467° (15 counts), tilt 0.7397° (17 counts), on the sky 0.9329°
      Pan axis:        4.8504° from the north celestial pole
    Aligned on Deneb, Rigel and Pollux.
      Star misses:     Deneb 0.8767°, Rigel 1.0135°, Pollux 0.2842°
      Tilt zero:       43.9453° (count 1000), as given
      Pointing error:  pan 1.3451° (15 counts), tilt 0.8386° (19 counts), on the sky 1.0135°
      Pan axis:        4.6443° from the north celestial pole
    Aligned on Deneb, Rigel, Pollux and Alpheratz.
      Star misses:     Deneb 0.0102°, Rigel 0.0159°, Pollux 0.0094°, Alpheratz 0.0143°
      Tilt zero:       48.7764° (count 1110), fitted
      Pointing error:  pan 0.0160° (0 counts), tilt 0.0085° (0 counts), on the sky 0.0159°
      Pan axis:        0.7041° from the north celestial pole
    Rigel at 2027-01-07T19:05:00Z: pan 63.4411° (count 722), tilt 56.2486° (count 1280)
      or flipped: pan 243.4411° (count 2770), tilt 221.3041° (count 5036)
    Vega at 2027-01-07T19:20:00Z: pan 46.9051° (count 534), tilt 266.9347° (count 6074)
      or flipped: pan 226.9051° (count 2582), tilt 10.6180° (count 242)

    """
  errors = """
    twostar: line 2: warning: the measured separation is off by 1.8658°, and the tolerance is 0.5000°. Check the stars, the readings and the times
    twostar: line 3: warning: Rigel misses by 1.0135°, which is over half the tolerance of 0.5000°. Sight it again, or drop it

    """
  expect_night(
    "--counts 4096 --tilt-counts 8192 --tilt-zero 1000 --reverse-tilt --mount equatorial --stars 4",
    input,
    CommandResult { stdout: output, stderr: errors },
  )
}
