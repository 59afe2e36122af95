// Whole nights with --stars, through the real main on a simulated machine.
import server/scenarios { CommandResult, run_command }
import ./main

fn expect_night(options: Str, input: Str, expected: CommandResult) {
  scenarios.run(main.main, autostart: false, () => {
    expect run_command("align {options}", input: input) == expected
  })
}

test "a close pair may be among three, but is refused when a drop leaves it alone" with scenarios {
  input = """
    star Deneb 9475 1052 2027-01-07T19:04:30Z
    star Castor 3297 840 2027-01-07T19:08:00Z
    star Pollux 3334 723 2027-01-07T19:09:00Z
    goto Betelgeuse 2027-01-07T19:10:00Z
    drop Deneb
    goto Betelgeuse 2027-01-07T19:10:00Z
    drop Castor
    star Capella 3495 1681 2027-01-07T19:12:00Z
    """
  output = """
    Sighted Deneb.
    Aligned on Deneb and Castor.
      Separation:      catalog 101.3533°, expected 101.1977°, measured 101.2076°
      Pointing error:  pan 0.0037° (0 counts), tilt 0.0041° (0 counts), on the sky 0.0049°
      Pan axis:        vertical at 51.4997° north, 0.1370° west
    Aligned on Deneb, Castor and Pollux.
      Star misses:     Deneb 0.0039°, Castor 0.0153°, Pollux 0.0188°
      Tilt zero:       0.0000° (count 0), as given
      Pointing error:  pan 0.0171° (0 counts), tilt 0.0109° (0 counts), on the sky 0.0188°
      Pan axis:        vertical at 51.4950° north, 0.1292° west
    Betelgeuse at 2027-01-07T19:10:00Z: pan 157.5036° (count 4375), tilt 27.2575° (count 757)
    Dropped Deneb.
    Dropped Castor.
    Aligned on Pollux and Capella.
      Separation:      catalog 34.2369°, expected 34.7322°, measured 34.7161°
      Pointing error:  pan 0.0026° (0 counts), tilt 0.0080° (0 counts), on the sky 0.0080°
      Pan axis:        vertical at 51.5169° north, 0.1326° west

    """
  errors = """
    twostar: line 5: Castor and Pollux are too close together: they're 4.5056° apart, and the minimum is 20.0000°
    twostar: line 6: a goto needs an accepted pair of stars before it

    """
  expect_night("--counts 10000 --stars 3", input, CommandResult {
    exit_code: 1,
    stdout: output,
    stderr: errors,
  })
}
