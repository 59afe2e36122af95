// Gotos that give just the time of day, through the real main on a simulated machine.
import server/scenarios { CommandResult }
import ./nights { expect_night }

const pair = """
  star Capella 1137 1630 2027-01-07T19:00:00Z
  star Deneb 7169 1052 2027-01-07T19:04:30Z

  """

const aligned = """
  Sighted Capella.
  Aligned on Capella and Deneb.
    Separation:      catalog 78.1863°, expected 78.6187°, measured 78.6157°
    Pointing error:  pan 0.0014° (0 counts), tilt 0.0014° (0 counts), on the sky 0.0015°
    Pan axis:        vertical at 51.5102° north, 0.1181° west

  """

const a_full_time = "a full time such as 2027-01-07T21:30+01:00"

test "a goto may give just the time of day" with scenarios {
  input = pair + """
    goto Betelgeuse 19:10
    goto 05h 35m 17.3s -05d 23m 28s 21:00:15
    """
  output = aligned + """
    Betelgeuse at 2027-01-07T19:10:00Z: pan 74.5123° (count 2070), tilt 27.2575° (count 757)
    05h 35m 17.3s -05d 23m 28s at 2027-01-07T21:00:15Z: pan 114.4598° (count 3179), tilt 30.0760° (count 835)

    """
  expect_night("--counts 10000", input, CommandResult { stdout: output })
}

test "a time of day has the full time's offset, and runs on past midnight" with scenarios {
  input = """
    star Capella 1137 1630 2027-01-07T20:00+01:00
    star Deneb 7169 1052 2027-01-07T20:04:30+01:00
    goto Sirius 23:59:59
    goto Sirius 00:00
    goto Regulus 00:30
    goto Arcturus 06:45
    """
  output = aligned + """
    Sirius at 2027-01-07T22:59:59Z: pan 130.3114° (count 3620), tilt 21.2478° (count 590)
    Sirius at 2027-01-07T23:00:00Z: pan 130.3156° (count 3620), tilt 21.2483° (count 590)
    Regulus at 2027-01-07T23:30:00Z: pan 73.3174° (count 2037), tilt 31.9417° (count 887)
    Arcturus at 2027-01-08T05:45:00Z: pan 105.8856° (count 2941), tilt 53.7487° (count 1493)

    """
  expect_night("--counts 10000", input, CommandResult { stdout: output })
}

test "the day changes 6 hours before the full time, which a time of day doesn't move"
    with scenarios {
  input = pair + """
    goto Vega 13:04:30
    goto Vega 13:04:29
    goto Regulus 03:00
    goto Vega 14:00
    """
  output = aligned + """
    Vega at 2027-01-07T13:04:30Z: pan 201.2917° (count 5591), tilt 69.3215° (count 1926)
    Vega at 2027-01-08T13:04:29Z: pan 202.8078° (count 5634), tilt 68.7819° (count 1911)
    Regulus at 2027-01-08T03:00:00Z: pan 139.8084° (count 3884), tilt 50.3237° (count 1398)
    Vega at 2027-01-07T14:00:00Z: pan 218.6441° (count 6073), tilt 61.1840° (count 1700)

    """
  expect_night("--counts 10000", input, CommandResult { stdout: output })
}

test "a goto's full time is the one to go by, even if it's earlier" with scenarios {
  input = pair + """
    goto Rigel 21:00
    goto Rigel 2027-12-31T21:00-03:30
    goto Regulus 01:15
    goto Rigel 2027-03-01T02:00:00+05:45
    goto Rigel 23:30
    """
  output = aligned + """
    Rigel at 2027-01-07T21:00:00Z: pan 120.9008° (count 3358), tilt 28.5711° (count 794)
    Rigel at 2028-01-01T00:30:00Z: pan 171.6682° (count 4769), tilt 25.4397° (count 707)
    Regulus at 2028-01-01T04:45:00Z: pan 168.1636° (count 4671), tilt 47.4149° (count 1317)
    Rigel at 2027-02-28T20:15:00Z: pan 165.8569° (count 4607), tilt 27.0926° (count 753)
    Rigel at 2027-02-28T17:45:00Z: pan 123.5262° (count 3431), tilt 29.0216° (count 806)

    """
  expect_night("--counts 10000", input, CommandResult { stdout: output })
}

test "a line that can't be read gives no full time" with scenarios {
  input = pair + """
    goto Nosuch 2027-06-01T22:00:00+02:00
    goto Betelgeuse 22:30
    """
  output = aligned + """
    Betelgeuse at 2027-01-07T22:30:00Z: pan 133.5785° (count 3711), tilt 45.7418° (count 1271)

    """
  error = "twostar: line 3: Nosuch isn't a star that `twostar stars` lists, "
    + "so give its coordinates\n"
  expect_night("--counts 10000", input, CommandResult {
    exit_code: 1,
    stdout: output,
    stderr: error,
  })
}

test "a time of day has to be in its exact form" with scenarios {
  input = pair + """
    goto Rigel 24:00
    goto Rigel 21:60
    goto Rigel 21:30:60
    goto Rigel 9:30
    goto Rigel 21:30Z
    goto Rigel 21:30:00.5
    goto Rigel 21:30
    """
  output = aligned + """
    Rigel at 2027-01-07T21:30:00Z: pan 129.3162° (count 3592), tilt 29.7746° (count 827)

    """
  hint = "the line has to end with now, a time of day such as 21:30, or {a_full_time}"
  error = [3, 4, 5, 6, 7, 8].map(line => "twostar: line {line}: {hint}\n").join("")
  expect_night("--counts 10000", input, CommandResult {
    exit_code: 1,
    stdout: output,
    stderr: error,
  })
}

test "a star can't be sighted at a time of day" with scenarios {
  input = pair + """
    star Rigel 2552 520 19:06
    goto Rigel 19:06
    """
  output = aligned + """
    Rigel at 2027-01-07T19:06:00Z: pan 91.8550° (count 2552), tilt 18.7150° (count 520)

    """
  error = "twostar: line 3: the line has to end with now, or {a_full_time}\n"
  expect_night("--counts 10000", input, CommandResult {
    exit_code: 1,
    stdout: output,
    stderr: error,
  })
}

test "a time of day works west of Greenwich, on three stars" with scenarios {
  input = """
    star Capella 6843 1261 2027-01-07T21:00-08:00
    star Rigel 6868 9755 2027-01-07T21:03-08:00
    star Pollux 5862 770 2027-01-07T21:07:20-08:00
    goto Sirius 22:30
    goto Denebola 02:10
    """
  output = """
    Sighted Capella.
    Aligned on Capella and Rigel.
      Separation:      catalog 54.2019°, expected 54.2140°, measured 54.2220°
      Pointing error:  pan 0.0001° (0 counts), tilt 0.0040° (0 counts), on the sky 0.0040°
      Pan axis:        0.7964° from the north celestial pole
    Aligned on Capella, Rigel and Pollux.
      Star misses:     Capella 0.0067°, Rigel 0.0045°, Pollux 0.0073°
      Tilt zero:       0.0000° (count 0), as given
      Pointing error:  pan 0.0082° (0 counts), tilt 0.0052° (0 counts), on the sky 0.0073°
      Pan axis:        0.7986° from the north celestial pole
    Sirius at 2027-01-08T06:30:00Z: pan 246.3544° (count 6843), tilt 342.6165° (count 9517)
      or flipped: pan 66.3544° (count 1843), tilt 197.3835° (count 5483)
    Denebola at 2027-01-08T10:10:00Z: pan 225.7996° (count 6272), tilt 13.9954° (count 389)
      or flipped: pan 45.7996° (count 1272), tilt 166.0046° (count 4611)

    """
  expect_night("--counts 10000 --mount equatorial --stars 3", input, CommandResult {
    stdout: output,
  })
}

test "a time of day doesn't go by a dropped star, and an offset may be +01 or +0100"
    with scenarios {
  input = """
    star Capella 1137 1630 2027-01-07T20:00+0100
    star Deneb 7169 1052 2027-01-07T20:04:30+01
    star Betelgeuse 2070 757 2027-01-07T19:10Z
    goto Sirius 23:00
    drop Betelgeuse
    goto Sirius 23:00
    """
  output = """
    Sighted Capella.
    Aligned on Capella and Deneb.
      Separation:      catalog 78.1863°, expected 78.6187°, measured 78.6157°
      Pointing error:  pan 0.0014° (0 counts), tilt 0.0014° (0 counts), on the sky 0.0015°
      Pan axis:        vertical at 51.5102° north, 0.1181° west
    Aligned on Capella, Deneb and Betelgeuse.
      Star misses:     Capella 0.0050°, Deneb 0.0011°, Betelgeuse 0.0045°
      Tilt zero:       359.9990° (count 0), fitted
      Pointing error:  pan 0.0086° (0 counts), tilt 0.0031° (0 counts), on the sky 0.0050°
      Pan axis:        vertical at 51.5127° north, 0.1187° west
    Sirius at 2027-01-07T23:00:00Z: pan 130.3187° (count 3620), tilt 21.2448° (count 590)
    Dropped Betelgeuse.
    Aligned on Capella and Deneb.
      Separation:      catalog 78.1863°, expected 78.6187°, measured 78.6157°
      Pointing error:  pan 0.0014° (0 counts), tilt 0.0014° (0 counts), on the sky 0.0015°
      Pan axis:        vertical at 51.5102° north, 0.1181° west
    Sirius at 2027-01-07T22:00:00Z: pan 115.2840° (count 3202), tilt 18.4777° (count 513)

    """
  expect_night("--counts 10000 --stars 3", input, CommandResult { stdout: output })
}

test "a goto's full time counts again once a later star is dropped" with scenarios {
  input = """
    star Capella 1137 1630 2027-01-07T19:00:00Z
    star Deneb 7169 1052 2027-01-07T19:04:30Z
    goto Rigel 2027-01-07T20:06+01:00
    star Betelgeuse 2070 757 2027-01-07T14:10-05:00
    goto Sirius 18:00
    drop Betelgeuse
    goto Sirius 23:00
    """
  output = """
    Sighted Capella.
    Aligned on Capella and Deneb.
      Separation:      catalog 78.1863°, expected 78.6187°, measured 78.6157°
      Pointing error:  pan 0.0014° (0 counts), tilt 0.0014° (0 counts), on the sky 0.0015°
      Pan axis:        vertical at 51.5102° north, 0.1181° west
    Rigel at 2027-01-07T19:06:00Z: pan 91.8550° (count 2552), tilt 18.7150° (count 520)
    Aligned on Capella, Deneb and Betelgeuse.
      Star misses:     Capella 0.0050°, Deneb 0.0011°, Betelgeuse 0.0045°
      Tilt zero:       359.9990° (count 0), fitted
      Pointing error:  pan 0.0086° (0 counts), tilt 0.0031° (0 counts), on the sky 0.0050°
      Pan axis:        vertical at 51.5127° north, 0.1187° west
    Sirius at 2027-01-07T23:00:00Z: pan 130.3187° (count 3620), tilt 21.2448° (count 590)
    Dropped Betelgeuse.
    Aligned on Capella and Deneb.
      Separation:      catalog 78.1863°, expected 78.6187°, measured 78.6157°
      Pointing error:  pan 0.0014° (0 counts), tilt 0.0014° (0 counts), on the sky 0.0015°
      Pan axis:        vertical at 51.5102° north, 0.1181° west
    Sirius at 2027-01-07T22:00:00Z: pan 115.2840° (count 3202), tilt 18.4777° (count 513)

    """
  expect_night("--counts 10000 --stars 3", input, CommandResult { stdout: output })
}

test "a refused goto's full time doesn't count, even once its cause is corrected" with scenarios {
  input = """
    star Capella 1137 1630 2027-01-07T19:00:00Z
    star Deneb 7169 1052 2027-01-07T19:04:30Z
    star Betelgeuse 7169 1052 2027-01-07T19:10Z
    goto Vega 2027-01-07T21:00+01:00
    star Betelgeuse 2070 757 2027-01-07T19:10Z
    goto Vega 21:30
    """
  output = """
    Sighted Capella.
    Aligned on Capella and Deneb.
      Separation:      catalog 78.1863°, expected 78.6187°, measured 78.6157°
      Pointing error:  pan 0.0014° (0 counts), tilt 0.0014° (0 counts), on the sky 0.0015°
      Pan axis:        vertical at 51.5102° north, 0.1181° west
    Aligned on Deneb and Betelgeuse.
      Separation:      catalog 115.4974°, expected 114.7859°, measured 114.7903°
      Pointing error:  pan 0.0002° (0 counts), tilt 0.0022° (0 counts), on the sky 0.0022°
      Pan axis:        vertical at 51.5165° north, 0.1193° west
    Vega at 2027-01-07T21:30:00Z: pan 297.1197° (count 8253), tilt 4.0167° (count 112)

    """
  errors = """
    twostar: line 3: Deneb and Betelgeuse are read as the same direction or as opposite ones, which fixes no rotation
    twostar: line 4: a goto needs an accepted pair of stars before it

    """
  expect_night("--counts 10000", input, CommandResult {
    exit_code: 1,
    stdout: output,
    stderr: errors,
  })
}
