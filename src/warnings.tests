// Whole nights that get a warning, or whose mistake is too well hidden to get one.
import server/scenarios { CommandResult }
import ./bad_sightings { BadPair, BadStars }
import ./model { Target, TrueMount, counts_per_degree, distinct }
import ./mount { Readings, Side }
import ./nights { Report, expect_night, plain_answers, plain_night, printed_counts, twostar }
import ./transcript

test "a warning goes to standard error, and isn't a failure" with scenarios {
  warning = "twostar: line 2: warning: the measured separation is off by 0.0030°, and the "
    + "tolerance is 0.0010°. Check the stars, the readings and the times\n"
  expect twostar("align --counts 10000 --tolerance 0.001", plain_night)
    == CommandResult { stdout: plain_answers, stderr: warning }
}

test "with Polaris in the pair, only a third star shows that pan counts the wrong way"
    with scenarios {
  // This equatorial mount is right on the pole, and its pan counts backward. A separate calculation
  // gave these readings, and the counts 2630.9 and 1260.5 for Deneb.
  input = """
    star Polaris 5409 2483 2027-01-07T19:00:00Z
    star Capella 6307 1278 2027-01-07T19:02:00Z
    goto Deneb 2027-01-07T19:15:00Z
    """
  (option, from_pole, deneb) = each(
    ("--reverse-pan", "0.0076°", Readings { pan: 2631, tilt: 1261 }),
    ("", "0.6674°", Readings { pan: 15, tilt: 1274 }),
  )
  result = twostar("align --counts 10000 --mount equatorial {option}", input)
  expect result.exit_code == 0 and result.stderr == ""
  expect result.stdout.contains("{from_pole} from the north celestial pole")
  expect printed_counts(result.stdout.lines()[5]) == deneb
}

test "a third star shows a wrong-way encoder" with scenarios {
  input = """
    star Capella 6558 1630 2027-01-07T19:00:00Z
    star Deneb 525 1052 2027-01-07T19:04:30Z
    star Betelgeuse 5625 757 2027-01-07T19:10:01Z
    """
  output = """
    Sighted Capella.
    Aligned on Capella and Deneb.
      Separation:      catalog 78.1863°, expected 78.6187°, measured 78.6066°
      Pointing error:  pan 0.0057° (0 counts), tilt 0.0057° (0 counts), on the sky 0.0060°
      Pan axis:        vertical at 77.1168° north, 38.0688° east
    Aligned on Capella, Deneb and Betelgeuse.
      Star misses:     Capella 11.3789°, Deneb 7.6493°, Betelgeuse 12.1887°
      Tilt zero:       358.8459° (count 9968), fitted
      Pointing error:  pan 22.6841° (630 counts), tilt 4.1263° (115 counts), on the sky 12.1887°
      Pan axis:        vertical at 70.4210° north, 28.8986° east

    """
  errors = """
    twostar: line 3: warning: a star misses by 12.1887°, which is over half the tolerance of 0.5000°. An encoder may count the wrong way, so try adding or removing either --reverse-pan or --reverse-tilt. A slip can look the same, so check on another star, well off the line of the kept ones

    """
  expect_night("--counts 10000 --stars 3", input, CommandResult { stdout: output, stderr: errors })
}

test "a slip can look like a wrong-way encoder, so that warning asks for another star"
    with scenarios {
  input = """
    star Castor 1456 884 2027-01-08T03:56Z
    star Polaris 3344 2483 2027-01-08T03:59Z
    star Pollux 1479 777 2027-01-08T04:02Z
    goto Alphard 04:11
    """
  output = """
    Sighted Castor.
    Aligned on Castor and Polaris.
      Separation:      catalog 57.9326°, expected 57.9402°, measured 57.9482°
      Pointing error:  pan 0.3451° (10 counts), tilt 0.0040° (0 counts), on the sky 0.0040°
      Pan axis:        0.0117° from the north celestial pole
    Aligned on Castor, Polaris and Pollux.
      Star misses:     Castor 0.8746°, Polaris 0.0671°, Pollux 0.8412°
      Tilt zero:       0.0000° (count 0), as given
      Pointing error:  pan 1.9961° (55 counts), tilt 0.0640° (2 counts), on the sky 0.8746°
      Pan axis:        0.0827° from the north celestial pole
    Alphard at 2027-01-08T04:11:00Z: pan 29.1213° (count 809), tilt 351.1901° (count 9755)
      or flipped: pan 209.1213° (count 5809), tilt 188.8099° (count 5245)

    """
  errors = """
    twostar: line 3: warning: a star misses by 0.8746°, which is over half the tolerance of 0.5000°. An encoder may count the wrong way, so try adding or removing either --reverse-pan or --reverse-tilt. A slip can look the same, so check on another star, well off the line of the kept ones

    """
  expect_night("--counts 10000 --mount equatorial --stars 3", input, CommandResult {
    stdout: output,
    stderr: errors,
  })
}

test "stars in a line get a warning when an encoder counts the wrong way" with scenarios {
  input = """
    star Castor 3578 1766 2027-01-08T02:03Z
    star Sirius 3977 400 2027-01-08T02:06Z
    star Kochab 9292 1407 2027-01-08T02:09Z
    goto Denebola 02:10
    """
  output = """
    Sighted Castor.
    Aligned on Castor and Sirius.
      Separation:      catalog 50.0292°, expected 50.2067°, measured 50.1885°
      Pointing error:  pan 0.0064° (0 counts), tilt 0.0090° (0 counts), on the sky 0.0091°
      Pan axis:        vertical at 58.2259° north, 25.4635° west
    Aligned on Castor, Sirius and Kochab.
      Star misses:     Castor 0.2326°, Sirius 0.2291°, Kochab 0.1957°
      Tilt zero:       0.0000° (count 0), fitted
      Pointing error:  pan 0.4914° (14 counts), tilt 0.0800° (2 counts), on the sky 0.2326°
      Pan axis:        vertical at 58.1683° north, 24.6690° west
    Denebola at 2027-01-08T02:10:00Z: pan 56.6949° (count 1575), tilt 26.6462° (count 740)

    """
  errors = """
    twostar: line 3: warning: an encoder may count the wrong way, since the stars fit both ways: as they are, and with one reversed. Check on another star, well off the line of the kept ones, before adding or removing either --reverse-pan or --reverse-tilt

    """
  expect_night("--counts 10000 --stars 3", input, CommandResult { stdout: output, stderr: errors })
}

test "stars in a line get the wrong-way warning even if the encoders are right" with scenarios {
  input = """
    star Castor 3578 1766 2027-01-08T02:03Z
    star Sirius 3977 400 2027-01-08T02:06Z
    star Kochab 9292 1407 2027-01-08T02:09Z
    goto Denebola 02:10
    """
  output = """
    Sighted Castor.
    Aligned on Castor and Sirius.
      Separation:      catalog 50.0292°, expected 50.2067°, measured 50.1885°
      Pointing error:  pan 0.0064° (0 counts), tilt 0.0090° (0 counts), on the sky 0.0091°
      Pan axis:        vertical at 51.4983° north, 0.0107° east
    Aligned on Castor, Sirius and Kochab.
      Star misses:     Castor 0.0093°, Sirius 0.0091°, Kochab 0.0012°
      Tilt zero:       359.9994° (count 0), fitted
      Pointing error:  pan 0.0035° (0 counts), tilt 0.0092° (0 counts), on the sky 0.0093°
      Pan axis:        vertical at 51.4995° north, 0.0067° east
    Denebola at 2027-01-08T02:10:00Z: pan 233.0981° (count 6475), tilt 42.2189° (count 1173)

    """
  errors = """
    twostar: line 3: warning: an encoder may count the wrong way, since the stars fit both ways: as they are, and with one reversed. Check on another star, well off the line of the kept ones, before adding or removing either --reverse-pan or --reverse-tilt

    """
  expect_night("--counts 10000 --stars 3 --reverse-pan", input, CommandResult {
    stdout: output,
    stderr: errors,
  })
}

test "an altazimuth mount with both encoders reversed gets no warning" with scenarios {
  input = """
    star Capella 3442 1630 2027-01-07T19:00:00Z
    star Deneb 9475 1052 2027-01-07T19:04:30Z
    star Betelgeuse 4375 757 2027-01-07T19:10:00Z
    goto Rigel 19:12
    goto Antares 19:12
    """
  output = """
    Sighted Capella.
    Aligned on Capella and Deneb.
      Separation:      catalog 78.1863°, expected 78.6187°, measured 78.6066°
      Pointing error:  pan 0.0057° (0 counts), tilt 0.0057° (0 counts), on the sky 0.0060°
      Pan axis:        vertical at 51.4974° south, 179.8787° east
    Aligned on Capella, Deneb and Betelgeuse.
      Star misses:     Capella 0.0079°, Deneb 0.0042°, Betelgeuse 0.0080°
      Tilt zero:       0.0024° (count 0), fitted
      Pointing error:  pan 0.0052° (0 counts), tilt 0.0079° (0 counts), on the sky 0.0080°
      Pan axis:        vertical at 51.4966° south, 179.8708° east
    Rigel at 2027-01-07T19:12:00Z: pan 176.2453° (count 4896), tilt 19.4113° (count 539), below the horizon
    Antares at 2027-01-07T19:12:00Z: pan 345.7299° (count 9604), tilt 305.1607° (count 8477)

    """
  expect_night("--counts 10000 --stars 3 --reverse-pan --reverse-tilt", input, CommandResult {
    stdout: output,
  })
}

test "a zero that's over 10° out is blamed" with scenarios {
  input = """
    star Capella 3442 1230 2027-01-07T19:00:00Z
    star Deneb 9475 652 2027-01-07T19:04:30Z
    star Betelgeuse 4375 357 2027-01-07T19:10:00Z
    """
  output = """
    Sighted Capella.
    Aligned on Capella and Deneb.
      Separation:      catalog 78.1863°, expected 78.6187°, measured 104.1866°
      Pointing error:  pan 12.4856° (347 counts), tilt 11.2820° (313 counts), on the sky 12.7840°
      Pan axis:        vertical at 42.1479° north, 2.8793° west
    Aligned on Capella, Deneb and Betelgeuse.
      Star misses:     Capella 2.4163°, Deneb 5.6121°, Betelgeuse 3.3000°
      Tilt zero:       350.0000° (count 9722), fitted
      Pointing error:  pan 1.8031° (50 counts), tilt 5.4205° (151 counts), on the sky 5.6121°
      Pan axis:        vertical at 50.1131° north, 3.1089° west

    """
  errors = """
    twostar: line 2: warning: the measured separation is off by 25.5679°, and the tolerance is 0.5000°. Check the stars, the readings and the times
    twostar: line 3: warning: a star misses by 5.6121°, which is over half the tolerance of 0.5000°. Check --tilt-zero, since the fitted zero is a full 10° from it

    """
  expect_night("--counts 10000 --stars 3", input, CommandResult { stdout: output, stderr: errors })
}

test "a zero that stops at its limit gets a warning, though the stars fit" with scenarios {
  input = """
    star Capella 1054 1586 2027-01-08T00:41Z
    star Alphard 9337 64 2027-01-08T00:44Z
    star Bellatrix 1041 485 2027-01-08T00:47Z
    star Sirius 507 9842 2027-01-08T00:50Z
    star Aldebaran 1423 768 2027-01-08T00:53Z
    goto Dubhe 00:56
    """
  output = """
    Sighted Capella.
    Aligned on Capella and Alphard.
      Separation:      catalog 78.0864°, expected 77.6195°, measured 73.1331°
      Pointing error:  pan 3.8884° (108 counts), tilt 1.9426° (54 counts), on the sky 2.2432°
      Pan axis:        12.6623° from the north celestial pole
    Aligned on Capella, Alphard and Bellatrix.
      Star misses:     Capella 0.2171°, Alphard 0.1677°, Bellatrix 0.1128°
      Tilt zero:       10.0000° (count 278), fitted
      Pointing error:  pan 0.3115° (9 counts), tilt 0.1633° (5 counts), on the sky 0.2171°
      Pan axis:        1.2026° from the north celestial pole
    Aligned on Capella, Alphard, Bellatrix and Sirius.
      Star misses:     Capella 0.2069°, Alphard 0.2218°, Bellatrix 0.0692°, Sirius 0.1271°
      Tilt zero:       10.0000° (count 278), fitted
      Pointing error:  pan 0.3031° (8 counts), tilt 0.2217° (6 counts), on the sky 0.2218°
      Pan axis:        1.1559° from the north celestial pole
    Aligned on Capella, Alphard, Bellatrix, Sirius and Aldebaran.
      Star misses:     Capella 0.1724°, Alphard 0.2396°, Bellatrix 0.0999°, Sirius 0.1452°, Aldebaran 0.1082°
      Tilt zero:       10.0000° (count 278), fitted
      Pointing error:  pan 0.2431° (7 counts), tilt 0.2395° (7 counts), on the sky 0.2396°
      Pan axis:        1.1745° from the north celestial pole
    Dubhe at 2027-01-08T00:56:00Z: pan 312.8857° (count 8691), tilt 72.0755° (count 2002)
      or flipped: pan 132.8857° (count 3691), tilt 127.9245° (count 3553)

    """
  errors = """
    twostar: line 2: warning: the measured separation is off by 4.4864°, and the tolerance is 0.5000°. Check the stars, the readings and the times
    twostar: line 3: warning: check --tilt-zero, since the fitted zero is a full 10° from it
    twostar: line 4: warning: check --tilt-zero, since the fitted zero is a full 10° from it
    twostar: line 5: warning: check --tilt-zero, since the fitted zero is a full 10° from it

    """
  expect_night("--counts 10000 --mount equatorial --stars 5", input, CommandResult {
    stdout: output,
    stderr: errors,
  })
}

test "a slip is named until its star is sighted again" with scenarios {
  input = """
    star Capella 3442 1630 2027-01-07T19:00:00Z
    star Deneb 9475 1052 2027-01-07T19:04:30Z
    star Dubhe 1851 812 2027-01-07T19:07:00Z
    star Alpheratz 7829 1601 2027-01-07T19:08:30Z
    star Betelgeuse 4475 757 2027-01-07T19:10:00Z
    star Rigel 4896 539 2027-01-07T19:12:00Z
    star Betelgeuse 4401 773 2027-01-07T19:14:00Z
    goto Aldebaran 2027-01-07T19:15:00Z
    """
  output = """
    Sighted Capella.
    Aligned on Capella and Deneb.
      Separation:      catalog 78.1863°, expected 78.6187°, measured 78.6066°
      Pointing error:  pan 0.0057° (0 counts), tilt 0.0057° (0 counts), on the sky 0.0060°
      Pan axis:        vertical at 51.4974° north, 0.1213° west
    Aligned on Capella, Deneb and Dubhe.
      Star misses:     Capella 0.0066°, Deneb 0.0097°, Dubhe 0.0127°
      Tilt zero:       0.0095° (count 0), fitted
      Pointing error:  pan 0.0121° (0 counts), tilt 0.0084° (0 counts), on the sky 0.0127°
      Pan axis:        vertical at 51.4977° north, 0.1177° west
    Aligned on Capella, Deneb, Dubhe and Alpheratz.
      Star misses:     Capella 0.0061°, Deneb 0.0108°, Dubhe 0.0123°, Alpheratz 0.0026°
      Tilt zero:       0.0104° (count 0), fitted
      Pointing error:  pan 0.0126° (0 counts), tilt 0.0083° (0 counts), on the sky 0.0123°
      Pan axis:        vertical at 51.4975° north, 0.1203° west
    Aligned on Capella, Deneb, Dubhe, Alpheratz and Betelgeuse.
      Star misses:     Capella 0.8557°, Deneb 0.5517°, Dubhe 0.9489°, Alpheratz 0.6391°, Betelgeuse 2.0635°
      Tilt zero:       359.9254° (count 9998), fitted
      Pointing error:  pan 2.3227° (65 counts), tilt 0.4976° (14 counts), on the sky 2.0635°
      Pan axis:        vertical at 51.8758° north, 0.2856° east
    Aligned on Capella, Deneb, Dubhe, Alpheratz, Betelgeuse and Rigel.
      Star misses:     Capella 0.6514°, Deneb 0.3769°, Dubhe 0.7078°, Alpheratz 0.4676°, Betelgeuse 2.3597°, Rigel 0.8268°
      Tilt zero:       359.9600° (count 9999), fitted
      Pointing error:  pan 2.6555° (74 counts), tilt 0.3765° (10 counts), on the sky 2.3597°
      Pan axis:        vertical at 51.8003° north, 0.1959° east
    Aligned on Capella, Deneb, Dubhe, Alpheratz, Rigel and Betelgeuse.
      Star misses:     Capella 0.0058°, Deneb 0.0091°, Dubhe 0.0178°, Alpheratz 0.0073°, Rigel 0.0115°, Betelgeuse 0.0048°
      Tilt zero:       0.0061° (count 0), fitted
      Pointing error:  pan 0.0181° (1 count), tilt 0.0092° (0 counts), on the sky 0.0178°
      Pan axis:        vertical at 51.5032° north, 0.1232° west
    Aldebaran at 2027-01-07T19:15:00Z: pan 173.1358° (count 4809), tilt 46.0587° (count 1279)

    """
  errors = """
    twostar: line 5: warning: Betelgeuse misses by 2.0635°, which is over half the tolerance of 0.5000°. Sight it again, or drop it
    twostar: line 6: warning: Betelgeuse misses by 2.3597°, which is over half the tolerance of 0.5000°. Sight it again, or drop it

    """
  expect_night("--counts 10000 --stars 12", input, CommandResult { stdout: output, stderr: errors })
}

test "a time that's an hour late puts an equatorial mount's axis far from the pole" with scenarios {
  input = """
    star Canopus 1808 8536 2027-01-08T03:35Z
    star Adhara 1585 9194 2027-01-08T04:38Z
    goto Spica 03:50
    """
  output = """
    Sighted Canopus.
    Aligned on Canopus and Adhara.
      Separation:      catalog 24.5716°, expected 24.2590°, measured 24.4180°
      Pointing error:  pan 0.0387° (1 count), tilt 0.0778° (2 counts), on the sky 0.0795°
      Pan axis:        19.3666° from the north celestial pole
    Spica at 2027-01-08T03:50:00Z: pan 294.3089° (count 8175), tilt 331.2555° (count 9202)
      or flipped: pan 114.3089° (count 3175), tilt 208.7445° (count 5798)

    """
  errors = """
    twostar: line 2: warning: the pan axis is over 10° from the north celestial pole. Check the times, the encoders' directions and how the mount stands

    """
  expect_night("--counts 10000 --mount equatorial", input, CommandResult {
    stdout: output,
    stderr: errors,
  })
}

test "an equatorial mount's axis that's nearer the south pole gets a warning" with scenarios {
  input = """
    star Rigel 223 9765 2027-01-08T12:00:00Z
    star Regulus 2247 307 2027-01-08T12:03:00Z
    goto Canopus 12:10
    """
  output = """
    Sighted Rigel.
    Aligned on Rigel and Regulus.
      Separation:      catalog 75.7534°, expected 75.0329°, measured 75.0588°
      Pointing error:  pan 0.0129° (0 counts), tilt 0.0031° (0 counts), on the sky 0.0130°
      Pan axis:        32.9537° from the south celestial pole
    Canopus at 2027-01-08T12:10:00Z: pan 353.6674° (count 9824), tilt 35.6216° (count 989)
      or flipped: pan 173.6674° (count 4824), tilt 144.3784° (count 4011)

    """
  errors = """
    twostar: line 2: warning: the pan axis is over 10° from the north celestial pole. Check the times, the encoders' directions and how the mount stands

    """
  expect_night("--counts 10000 --mount equatorial", input, CommandResult {
    stdout: output,
    stderr: errors,
  })
}

test "three stars get the warning about the pole even though they fit" with scenarios {
  input = """
    star Capella 9503 1148 2027-01-08T12:00:00Z
    star Rigel 9843 9675 2027-01-08T12:03:00Z
    star Regulus 7776 37 2027-01-08T12:06:00Z
    goto Procyon 12:10
    """
  output = """
    Sighted Capella.
    Aligned on Capella and Rigel.
      Separation:      catalog 54.2019°, expected 54.2140°, measured 54.2176°
      Pointing error:  pan 0.0006° (0 counts), tilt 0.0018° (0 counts), on the sky 0.0018°
      Pan axis:        10.5196° from the north celestial pole
    Aligned on Capella, Rigel and Regulus.
      Star misses:     Capella 0.0025°, Rigel 0.0032°, Regulus 0.0037°
      Tilt zero:       0.0055° (count 0), fitted
      Pointing error:  pan 0.0037° (0 counts), tilt 0.0020° (0 counts), on the sky 0.0037°
      Pan axis:        10.5234° from the north celestial pole
    Procyon at 2027-01-08T12:10:00Z: pan 318.0484° (count 8835), tilt 356.5452° (count 9904)
      or flipped: pan 138.0484° (count 3835), tilt 183.4659° (count 5096)

    """
  errors = """
    twostar: line 2: warning: the pan axis is over 10° from the north celestial pole. Check the times, the encoders' directions and how the mount stands
    twostar: line 3: warning: the pan axis is over 10° from the north celestial pole. Check the times, the encoders' directions and how the mount stands

    """
  expect_night("--counts 10000 --mount equatorial --stars 3", input, CommandResult {
    stdout: output,
    stderr: errors,
  })
}

test "a slip is named before a pan axis that's far from the pole" with scenarios {
  input = """
    star Capella 4015 1663 2027-01-07T19:00:00Z
    star Deneb 7974 1024 2027-01-07T19:03:00Z
    star Rigel 4158 160 2027-01-07T19:06:00Z
    star Alpheratz 6531 907 2027-01-07T19:09:00Z
    star Pollux 3031 1054 2027-01-07T19:12:00Z
    goto Aldebaran 19:15
    """
  output = """
    Sighted Capella.
    Aligned on Capella and Deneb.
      Separation:      catalog 78.1863°, expected 78.4754°, measured 78.4562°
      Pointing error:  pan 0.0095° (0 counts), tilt 0.0092° (0 counts), on the sky 0.0096°
      Pan axis:        13.9995° from the north celestial pole
    Aligned on Capella, Deneb and Rigel.
      Star misses:     Capella 0.0081°, Deneb 0.0008°, Rigel 0.0079°
      Tilt zero:       0.0071° (count 0), fitted
      Pointing error:  pan 0.0029° (0 counts), tilt 0.0080° (0 counts), on the sky 0.0081°
      Pan axis:        13.9919° from the north celestial pole
    Aligned on Capella, Deneb, Rigel and Alpheratz.
      Star misses:     Capella 0.0070°, Deneb 0.0048°, Rigel 0.0093°, Alpheratz 0.0059°
      Tilt zero:       0.0080° (count 0), fitted
      Pointing error:  pan 0.0046° (0 counts), tilt 0.0092° (0 counts), on the sky 0.0093°
      Pan axis:        13.9928° from the north celestial pole
    Aligned on Capella, Deneb, Rigel, Alpheratz and Pollux.
      Star misses:     Capella 0.5475°, Deneb 0.3184°, Rigel 0.4760°, Alpheratz 0.1933°, Pollux 1.0699°
      Tilt zero:       0.2412° (count 7), fitted
      Pointing error:  pan 1.3419° (37 counts), tilt 0.3178° (9 counts), on the sky 1.0699°
      Pan axis:        13.5507° from the north celestial pole
    Aldebaran at 2027-01-07T19:15:00Z: pan 162.7914° (count 4522), tilt 30.2178° (count 839)
      or flipped: pan 342.7914° (count 9522), tilt 150.2646° (count 4174)

    """
  errors = """
    twostar: line 2: warning: the pan axis is over 10° from the north celestial pole. Check the times, the encoders' directions and how the mount stands
    twostar: line 3: warning: the pan axis is over 10° from the north celestial pole. Check the times, the encoders' directions and how the mount stands
    twostar: line 4: warning: the pan axis is over 10° from the north celestial pole. Check the times, the encoders' directions and how the mount stands
    twostar: line 5: warning: Pollux misses by 1.0699°, which is over half the tolerance of 0.5000°. Sight it again, or drop it

    """
  expect_night("--counts 10000 --mount equatorial --stars 5", input, CommandResult {
    stdout: output,
    stderr: errors,
  })
}

test "few stars can hide a small mistake, and get no warning" with scenarios {
  // Alnilam's tilt is 2° out, which the fitted zero takes up.
  slip = """
    star Alphard 9887 9756 2027-01-08T02:03Z
    star Regulus 9624 329 2027-01-08T02:06Z
    star Alnilam 1535 9911 2027-01-08T02:09Z
    """

  // The zero is really at count 83.
  wrong_zero = """
    star Rigel 8859 9856 2027-01-07T19:23Z
    star Enif 2007 361 2027-01-07T19:26Z
    """
  input = each(slip, wrong_zero)
  result = twostar("align --counts 10000 --mount equatorial --stars 3", input)
  expect result.exit_code == 0 and result.stderr == ""
}

const counts_per_turn = 360 * counts_per_degree

type Flattening = Int where 1 <= it <= 100

// Declinations are divided by `flattening`, so that the stars are often almost in a line.
data Night {
  truth: TrueMount,
  date: u16,
  three: [(Target, Side); 3],
  more: List<(Target, Side)>,
  flattening: Flattening,
}

// The last star's pan is `slip` counts out.
data Mistakes { is_pan_wrong_way: Bool = false, is_tilt_wrong_way: Bool = false, slip: i16 = 0 }

// Returns the warning on the last star's line, or "". Returns none if fewer than three stars are
// distinct, or if they're refused.
fn Night.warning(self, mistakes: Mistakes) -> Text? {
  stars = distinct((@three + @more).map(((target, side)) => {
    (Target { ..target, declination: target.declination / @flattening }, side)
  }))

  if stars.size < 3 { return none }
  var input = ""
  for at, (target, side) in stars {
    var readings = @truth.sight(target, @date, side).readings
    if at == stars.size - 1 {
      readings.pan = (readings.pan + mistakes.slip).floor_mod(counts_per_turn)
    }

    input += target.line(@date, readings)
  }

  var command = "align --stars 12 --counts {counts_per_turn}"
  command += " --tilt-zero {@truth.tilt_at_level * counts_per_degree}"
  if @truth.reverses_pan != mistakes.is_pan_wrong_way { command += " --reverse-pan" }
  if @truth.reverses_tilt != mistakes.is_tilt_wrong_way { command += " --reverse-tilt" }
  errors = twostar(command, input).stderr
  said = errors.cut_text("line {stars.size}: ").1 else return ""
  try said.strip_prefix("warning: ")
}

test "whatever the mistake, advice to reverse an encoder asks for another star" (
  night: Night,
  mistakes: Mistakes,
) with scenarios {
  warning = night.warning(mistakes) else return
  if warning.contains("wrong way") or warning.contains("--reverse") {
    expect warning.contains("another star, well off the line of the kept ones")
  }
}

test "after three or more good sightings, one wrong-way encoder always gets a warning" (
  night: Night,
) with scenarios {
  mistakes = each(Mistakes { is_pan_wrong_way: true }, Mistakes { is_tilt_wrong_way: true })
  warning = night.warning(mistakes) else return
  expect warning.contains("wrong way")
}

test "any pair gets the warning that its printed figures call for, and no other" (night: BadPair)
    with scenarios {
  output = night.output() else return
  mismatch = transcript.mismatch(output.separation)
  if mismatch > night.tolerance * transcript.steps_per_degree {
    expect transcript.steps(output.stderr, "is off by") == mismatch
    expect output.stderr.lines().size == 1 and not output.stderr.contains("pole")
  } else {
    expect output.stderr.lines().map(line => line.contains("pole"))
      == if transcript.is_off_pole(output.pan_axis) { [true] } else { [] }
    expect night.run(:altazimuth).stderr == ""
  }
}

// Works out which warning is due from the printed figures alone. `mirrored` is the report with the
// pan encoder reversed, and `given_zero` and `tolerance` are in steps.
pub fn expect_due_warning(report: Report, mirrored: Report, given_zero: Int, tolerance: Int) {
  zero = transcript.tilt_zero(report.zero)
  from_given = zero.miss(given_zero, 360 * transcript.steps_per_degree).steps
  rules = [
    (mirrored.fits(tolerance), "wrong way"),
    (from_given == 100_000, "--tilt-zero"),
    (not report.fits(tolerance), "Sight it again"),
    (transcript.is_off_pole(report.pan_axis), "pole"),
  ]
  (_, due) = rules.first_where(rule => rule.0) else {
    expect report.complaints.is_empty()
    return
  }

  expect report.complaints.size == 1
  for (_, words) in rules {
    expect report.complaints[0].contains(words) == (words == due)
  }

  if report.fits(tolerance) {
    expect not report.complaints[0].contains("miss")
  } else {
    expect transcript.steps(report.complaints[0], "misses by")
      == transcript.steps(report.error, "on the sky")
  }
}

test "any three or more stars get the warning that their printed figures call for, and no other" (
  night: BadStars,
) with scenarios {
  report = night.report() else return
  mirrored = night.report("--reverse-pan") else panic("a mirror image has the same separations")
  expect_due_warning(report, mirrored, 0, night.tolerance * transcript.steps_per_degree)
}
