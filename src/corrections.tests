// Whole nights in which a star is corrected, dropped or pushed out.
import server/scenarios { CommandResult }
import ./nights { expect_night, plain_answers, plain_night, twostar }

test "retyping the second star after a warning corrects it" with scenarios {
  input = """
    star Capella 1137 1630 2027-01-07T19:00:00Z
    star Deneb 7569 1052 2027-01-07T19:04:30Z
    star deneb 7175 1046 2027-01-07T19:06:00Z
    goto Betelgeuse 2027-01-07T19:10:00Z
    """
  output = """
    Sighted Capella.
    Aligned on Capella and Deneb.
      Separation:      catalog 78.1863°, expected 78.6187°, measured 74.3779°
      Pointing error:  pan 2.5014° (69 counts), tilt 1.9269° (54 counts), on the sky 2.1204°
      Pan axis:        vertical at 46.6204° north, 0.9618° west
    Aligned on Capella and Deneb.
      Separation:      catalog 78.1863°, expected 78.7612°, measured 78.7655°
      Pointing error:  pan 0.0020° (0 counts), tilt 0.0021° (0 counts), on the sky 0.0022°
      Pan axis:        vertical at 51.5047° north, 0.1115° west
    Betelgeuse at 2027-01-07T19:10:00Z: pan 74.5172° (count 2070), tilt 27.2635° (count 757)

    """
  errors = """
    twostar: line 2: warning: the measured separation is off by 4.2408°, and the tolerance is 0.5000°. Check the stars, the readings and the times

    """
  expect_night("--counts 10000", input, CommandResult { stdout: output, stderr: errors })
}

test "the only star is corrected, by its coordinates" with scenarios {
  input = """
    star Capella 1137 1660 2027-01-07T19:00:00Z
    star 5h16m41.4s 45d59m53s 1141 1634 2027-01-07T19:01:00Z
    star Deneb 7169 1052 2027-01-07T19:04:30Z
    goto Betelgeuse 2027-01-07T19:10:00Z
    """
  output = """
    Sighted Capella.
    Sighted 05h 16m 41.4s +45d 59m 53s.
    Aligned on 05h 16m 41.4s +45d 59m 53s and Deneb.
      Separation:      catalog 78.1863°, expected 78.5233°, measured 78.5261°
      Pointing error:  pan 0.0013° (0 counts), tilt 0.0013° (0 counts), on the sky 0.0014°
      Pan axis:        vertical at 51.5037° north, 0.1287° west
    Betelgeuse at 2027-01-07T19:10:00Z: pan 74.5021° (count 2070), tilt 27.2542° (count 757)

    """
  expect_night("--counts 10000", input, CommandResult { stdout: output })
}

test "either kept star may be corrected, and it then becomes the latest" with scenarios {
  input = """
    star Capella 1137 1630 2027-01-07T19:00:00Z
    star Deneb 7169 1052 2027-01-07T19:04:30Z
    star Betelgeuse 2170 757 2027-01-07T19:10:00Z
    goto Rigel 2027-01-07T19:11:00Z
    star Betelgeuse 2083 765 2027-01-07T19:12:00Z
    star Deneb 7206 1016 2027-01-07T19:14:00Z
    goto Rigel 2027-01-07T19:15:00Z
    """
  output = """
    Sighted Capella.
    Aligned on Capella and Deneb.
      Separation:      catalog 78.1863°, expected 78.6187°, measured 78.6157°
      Pointing error:  pan 0.0014° (0 counts), tilt 0.0014° (0 counts), on the sky 0.0015°
      Pan axis:        vertical at 51.5102° north, 0.1181° west
    Aligned on Deneb and Betelgeuse.
      Separation:      catalog 115.4974°, expected 114.7859°, measured 114.8760°
      Pointing error:  pan 0.0000° (0 counts), tilt 0.0450° (1 count), on the sky 0.0450°
      Pan axis:        vertical at 53.9970° north, 1.9632° east
    Rigel at 2027-01-07T19:11:00Z: pan 96.0969° (count 2669), tilt 18.4557° (count 513)
    Aligned on Deneb and Betelgeuse.
      Separation:      catalog 115.4974°, expected 114.5235°, measured 114.5236°
      Pointing error:  pan 0.0000° (0 counts), tilt 0.0001° (0 counts), on the sky 0.0001°
      Pan axis:        vertical at 51.5211° north, 0.1115° west
    Aligned on Betelgeuse and Deneb.
      Separation:      catalog 115.4974°, expected 115.7524°, measured 115.7487°
      Pointing error:  pan 0.0002° (0 counts), tilt 0.0019° (0 counts), on the sky 0.0019°
      Pan axis:        vertical at 51.5158° north, 0.1188° west
    Rigel at 2027-01-07T19:15:00Z: pan 93.9690° (count 2610), tilt 19.7394° (count 548)

    """
  expect_night("--counts 10000", input, CommandResult { stdout: output })
}

test "a refused correction leaves no alignment, until it's corrected too" with scenarios {
  input = """
    star Capella 1137 1630 2027-01-07T19:00:00Z
    star Deneb 7169 1052 2027-01-07T19:04:30Z
    star Deneb 1137 1630 2027-01-07T19:05:00Z
    goto Betelgeuse 2027-01-07T19:10:00Z
    star Deneb 7175 1046 2027-01-07T19:06:00Z
    goto Betelgeuse 2027-01-07T19:10:00Z
    """
  output = """
    Sighted Capella.
    Aligned on Capella and Deneb.
      Separation:      catalog 78.1863°, expected 78.6187°, measured 78.6157°
      Pointing error:  pan 0.0014° (0 counts), tilt 0.0014° (0 counts), on the sky 0.0015°
      Pan axis:        vertical at 51.5102° north, 0.1181° west
    Aligned on Capella and Deneb.
      Separation:      catalog 78.1863°, expected 78.7612°, measured 78.7655°
      Pointing error:  pan 0.0020° (0 counts), tilt 0.0021° (0 counts), on the sky 0.0022°
      Pan axis:        vertical at 51.5047° north, 0.1115° west
    Betelgeuse at 2027-01-07T19:10:00Z: pan 74.5172° (count 2070), tilt 27.2635° (count 757)

    """
  errors = """
    twostar: line 3: Capella and Deneb are read as the same direction or as opposite ones, which fixes no rotation
    twostar: line 4: a goto needs an accepted pair of stars before it

    """
  expect_night("--counts 10000", input, CommandResult {
    exit_code: 1,
    stdout: output,
    stderr: errors,
  })
}

test "a star that's only close to the latest doesn't correct it" with scenarios {
  input = """
    star Deneb 7169 1052 2027-01-07T19:04:30Z
    star Castor 991 841 2027-01-07T19:08:00Z
    star Pollux 1029 723 2027-01-07T19:09:00Z
    goto Betelgeuse 2027-01-07T19:10:00Z
    """
  output = """
    Sighted Deneb.
    Aligned on Deneb and Castor.
      Separation:      catalog 101.3533°, expected 101.1977°, measured 101.1774°
      Pointing error:  pan 0.0077° (0 counts), tilt 0.0086° (0 counts), on the sky 0.0102°
      Pan axis:        vertical at 51.5127° north, 0.1037° west

    """
  errors = """
    twostar: line 3: Castor and Pollux are too close together: they're 4.5056° apart, and the minimum is 20.0000°
    twostar: line 4: a goto needs an accepted pair of stars before it

    """
  expect_night("--counts 10000", input, CommandResult {
    exit_code: 1,
    stdout: output,
    stderr: errors,
  })
}

test "dropping the star that slipped restores the alignment" with scenarios {
  input = """
    star Capella 3442 1713 2027-01-07T19:00:00Z
    star Deneb 9475 1135 2027-01-07T19:04:30Z
    star Rigel 4857 603 2027-01-07T19:06:00Z
    star Castor 3334 806 2027-01-07T19:09:00Z
    drop castor
    goto Betelgeuse 2027-01-07T19:10:00Z
    """
  output = """
    Sighted Capella.
    Aligned on Capella and Deneb.
      Separation:      catalog 78.1863°, expected 78.6187°, measured 73.1479°
      Pointing error:  pan 2.5545° (71 counts), tilt 2.6145° (73 counts), on the sky 2.7354°
      Pan axis:        vertical at 53.0092° north, 0.4773° east
    Aligned on Capella, Deneb and Rigel.
      Star misses:     Capella 0.0045°, Deneb 0.0027°, Rigel 0.0043°
      Tilt zero:       2.9916° (count 83), fitted
      Pointing error:  pan 0.0038° (0 counts), tilt 0.0041° (0 counts), on the sky 0.0045°
      Pan axis:        vertical at 51.4971° north, 0.1251° west
    Aligned on Capella, Deneb, Rigel and Castor.
      Star misses:     Capella 1.7089°, Deneb 0.9510°, Rigel 0.9622°, Castor 2.7707°
      Tilt zero:       2.3915° (count 66), fitted
      Pointing error:  pan 1.2146° (34 counts), tilt 2.6462° (74 counts), on the sky 2.7707°
      Pan axis:        vertical at 50.8923° north, 1.7365° west
    Dropped Castor.
    Aligned on Capella, Deneb and Rigel.
      Star misses:     Capella 0.0045°, Deneb 0.0027°, Rigel 0.0043°
      Tilt zero:       2.9916° (count 83), fitted
      Pointing error:  pan 0.0038° (0 counts), tilt 0.0041° (0 counts), on the sky 0.0045°
      Pan axis:        vertical at 51.4971° north, 0.1251° west
    Betelgeuse at 2027-01-07T19:10:00Z: pan 157.5078° (count 4375), tilt 30.2506° (count 840)

    """
  errors = """
    twostar: line 2: warning: the measured separation is off by 5.4708°, and the tolerance is 0.5000°. Check the stars, the readings and the times
    twostar: line 4: warning: Castor misses by 2.7707°, which is over half the tolerance of 0.5000°. Sight it again, or drop it

    """
  expect_night("--counts 10000 --stars 5", input, CommandResult { stdout: output, stderr: errors })
}

test "a drop is no mistake, but the input still has to end with an alignment" with scenarios {
  expect twostar("align --counts 10000", "star Vega 0 0 now\ndrop Vega\n{plain_night}")
    == CommandResult { stdout: "Sighted Vega.\nDropped Vega.\n{plain_answers}" }
  expect twostar("align --counts 10000", "{plain_night}\ndrop Deneb") == CommandResult {
    exit_code: 1,
    stdout: "{plain_answers}Dropped Deneb.\n",
    stderr: "twostar: an alignment needs two star lines\n",
  }
}

test "a star that's pushed out is gone, and two stars use the given zero again" with scenarios {
  input = """
    star Capella 3442 1622 2027-01-07T19:00:00Z
    star Deneb 9475 1044 2027-01-07T19:04:30Z
    star Betelgeuse 4375 749 2027-01-07T19:10:00Z
    star Dubhe 1871 814 2027-01-07T19:13:00Z
    drop Capella
    goto Rigel 2027-01-07T19:14:00Z
    drop 5h55m10.3s 7d24m25s
    goto Rigel 2027-01-07T19:14:00Z
    """
  output = """
    Sighted Capella.
    Aligned on Capella and Deneb.
      Separation:      catalog 78.1863°, expected 78.6187°, measured 79.1308°
      Pointing error:  pan 0.2398° (7 counts), tilt 0.2423° (7 counts), on the sky 0.2561°
      Pan axis:        vertical at 51.3460° north, 0.1783° west
    Aligned on Capella, Deneb and Betelgeuse.
      Star misses:     Capella 0.0079°, Deneb 0.0042°, Betelgeuse 0.0080°
      Tilt zero:       359.7144° (count 9992), fitted
      Pointing error:  pan 0.0052° (0 counts), tilt 0.0079° (0 counts), on the sky 0.0080°
      Pan axis:        vertical at 51.4966° north, 0.1292° west
    Aligned on Deneb, Betelgeuse and Dubhe.
      Star misses:     Deneb 0.0027°, Betelgeuse 0.0042°, Dubhe 0.0041°
      Tilt zero:       359.7120° (count 9992), fitted
      Pointing error:  pan 0.0046° (0 counts), tilt 0.0030° (0 counts), on the sky 0.0042°
      Pan axis:        vertical at 51.4966° north, 0.1364° west
    Rigel at 2027-01-07T19:14:00Z: pan 176.7144° (count 4909), tilt 19.3442° (count 537)
    Dropped Betelgeuse.
    Aligned on Deneb and Dubhe.
      Separation:      catalog 69.2034°, expected 69.6361°, measured 69.9007°
      Pointing error:  pan 0.1548° (4 counts), tilt 0.0713° (2 counts), on the sky 0.1323°
      Pan axis:        vertical at 51.2085° north, 0.0531° east
    Rigel at 2027-01-07T19:14:00Z: pan 176.6725° (count 4908), tilt 19.9169° (count 553)

    """
  errors = """
    twostar: line 2: warning: the measured separation is off by 0.5121°, and the tolerance is 0.5000°. Check the stars, the readings and the times
    twostar: line 5: Capella isn't one of the kept stars

    """
  expect_night("--counts 10000 --stars 3", input, CommandResult {
    exit_code: 1,
    stdout: output,
    stderr: errors,
  })
}
