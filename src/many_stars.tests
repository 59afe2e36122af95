// Whole nights with --stars, through the real main on a simulated machine.
import server/scenarios { CommandResult, run_command }
import ./main

fn expect_night(options: Str, input: Str, expected: CommandResult) {
  scenarios.run(main.main, autostart: false, () => {
    expect run_command("align {options}", input: input) == expected
  })
}

test "a close pair may be among three, but is refused when a drop leaves it alone" with scenarios {
  input = """
    star Deneb 9475 1052 2027-01-07T19:04:30Z
    star Castor 3297 840 2027-01-07T19:08:00Z
    star Pollux 3334 723 2027-01-07T19:09:00Z
    goto Betelgeuse 2027-01-07T19:10:00Z
    drop Deneb
    goto Betelgeuse 2027-01-07T19:10:00Z
    drop Castor
    star Capella 3495 1681 2027-01-07T19:12:00Z
    """
  output = """
    Sighted Deneb.
    Aligned on Deneb and Castor.
      Separation:      catalog 101.3533°, expected 101.1977°, measured 101.2076°
      Pointing error:  pan 0.0037° (0 counts), tilt 0.0041° (0 counts), on the sky 0.0049°
      Pan axis:        vertical at 51.4997° north, 0.1370° west
    Aligned on Deneb, Castor and Pollux.
      Star misses:     Deneb 0.0039°, Castor 0.0153°, Pollux 0.0188°
      Tilt zero:       0.0000° (count 0), as given
      Pointing error:  pan 0.0171° (0 counts), tilt 0.0109° (0 counts), on the sky 0.0188°
      Pan axis:        vertical at 51.4950° north, 0.1292° west
    Betelgeuse at 2027-01-07T19:10:00Z: pan 157.5036° (count 4375), tilt 27.2575° (count 757)
    Dropped Deneb.
    Dropped Castor.
    Aligned on Pollux and Capella.
      Separation:      catalog 34.2369°, expected 34.7322°, measured 34.7161°
      Pointing error:  pan 0.0026° (0 counts), tilt 0.0080° (0 counts), on the sky 0.0080°
      Pan axis:        vertical at 51.5169° north, 0.1326° west

    """
  errors = """
    twostar: line 5: Castor and Pollux are too close together: they're 4.5056° apart, and the minimum is 20.0000°
    twostar: line 6: a goto needs an accepted pair of stars before it

    """
  expect_night("--counts 10000 --stars 3", input, CommandResult {
    exit_code: 1,
    stdout: output,
    stderr: errors,
  })
}

test "a third star finds the tilt zero, which also decides what's past the zenith" with scenarios {
  input = """
    star Capella 3442 1713 2027-01-07T19:00:00Z
    star Deneb 9475 1135 2027-01-07T19:04:30Z
    star Betelgeuse 4375 840 2027-01-07T19:10:00Z
    goto Rigel 2027-01-07T19:12:00Z
    star Mirfak 6517 2539 2027-01-07T20:20:02Z
    goto Dubhe 2027-01-07T20:25:00Z
    """
  output = """
    Sighted Capella.
    Aligned on Capella and Deneb.
      Separation:      catalog 78.1863°, expected 78.6187°, measured 73.1479°
      Pointing error:  pan 2.5545° (71 counts), tilt 2.6145° (73 counts), on the sky 2.7354°
      Pan axis:        vertical at 53.0092° north, 0.4773° east
    Aligned on Capella, Deneb and Betelgeuse.
      Star misses:     Capella 0.0079°, Deneb 0.0042°, Betelgeuse 0.0080°
      Tilt zero:       2.9904° (count 83), fitted
      Pointing error:  pan 0.0052° (0 counts), tilt 0.0079° (0 counts), on the sky 0.0080°
      Pan axis:        vertical at 51.4966° north, 0.1292° west
    Rigel at 2027-01-07T19:12:00Z: pan 176.2453° (count 4896), tilt 22.3993° (count 622)
    Aligned on Capella, Deneb, Betelgeuse and Mirfak.
      Star misses:     Capella 0.0080°, Deneb 0.0092°, Betelgeuse 0.0074°, Mirfak 0.0063°
      Tilt zero:       2.9869° (count 83), fitted
      Pointing error:  pan 0.0897° (2 counts), tilt 0.0071° (0 counts), on the sky 0.0092°
      Pan axis:        vertical at 51.5016° north, 0.1236° west
    Dubhe at 2027-01-07T20:25:00Z: pan 75.2661° (count 2091), tilt 37.9181° (count 1053)

    """
  errors = """
    twostar: line 2: warning: the measured separation is off by 5.4708°, and the tolerance is 0.5000°. Check the stars, the readings and the times

    """
  expect_night("--counts 10000 --stars 4", input, CommandResult { stdout: output, stderr: errors })
}

test "a star that's pushed out is gone, and two stars use the given zero again" with scenarios {
  input = """
    star Capella 3442 1622 2027-01-07T19:00:00Z
    star Deneb 9475 1044 2027-01-07T19:04:30Z
    star Betelgeuse 4375 749 2027-01-07T19:10:00Z
    star Dubhe 1871 814 2027-01-07T19:13:00Z
    drop Capella
    goto Rigel 2027-01-07T19:14:00Z
    drop 5h55m10.3s 7d24m25s
    goto Rigel 2027-01-07T19:14:00Z
    """
  output = """
    Sighted Capella.
    Aligned on Capella and Deneb.
      Separation:      catalog 78.1863°, expected 78.6187°, measured 79.1308°
      Pointing error:  pan 0.2398° (7 counts), tilt 0.2423° (7 counts), on the sky 0.2561°
      Pan axis:        vertical at 51.3460° north, 0.1783° west
    Aligned on Capella, Deneb and Betelgeuse.
      Star misses:     Capella 0.0079°, Deneb 0.0042°, Betelgeuse 0.0080°
      Tilt zero:       359.7144° (count 9992), fitted
      Pointing error:  pan 0.0052° (0 counts), tilt 0.0079° (0 counts), on the sky 0.0080°
      Pan axis:        vertical at 51.4966° north, 0.1292° west
    Aligned on Deneb, Betelgeuse and Dubhe.
      Star misses:     Deneb 0.0027°, Betelgeuse 0.0042°, Dubhe 0.0041°
      Tilt zero:       359.7120° (count 9992), fitted
      Pointing error:  pan 0.0046° (0 counts), tilt 0.0030° (0 counts), on the sky 0.0042°
      Pan axis:        vertical at 51.4966° north, 0.1364° west
    Rigel at 2027-01-07T19:14:00Z: pan 176.7144° (count 4909), tilt 19.3442° (count 537)
    Dropped Betelgeuse.
    Aligned on Deneb and Dubhe.
      Separation:      catalog 69.2034°, expected 69.6361°, measured 69.9007°
      Pointing error:  pan 0.1548° (4 counts), tilt 0.0713° (2 counts), on the sky 0.1323°
      Pan axis:        vertical at 51.2085° north, 0.0531° east
    Rigel at 2027-01-07T19:14:00Z: pan 176.6725° (count 4908), tilt 19.9169° (count 553)

    """
  errors = """
    twostar: line 2: warning: the measured separation is off by 0.5121°, and the tolerance is 0.5000°. Check the stars, the readings and the times
    twostar: line 5: Capella isn't one of the kept stars

    """
  expect_night("--counts 10000 --stars 3", input, CommandResult {
    exit_code: 1,
    stdout: output,
    stderr: errors,
  })
}
