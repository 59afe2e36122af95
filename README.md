# twostar

Aligns an altazimuth or equatorial telescope mount on two stars, and then prints the axis angles and
encoder counts that point it at any object. It needs neither your location nor where north is.

Build it with `stet release -o out/twostar`.

## Using it
Level the mount roughly, centre a star, and type its line. Do the same for a second star, and then
ask for objects. Each line is answered at once, and the lines may also come from a file.

    out/twostar align --counts 10000 <<END
    star Capella 1137 1630 2027-01-07T19:00:00Z
    star Deneb 7169 1052 2027-01-07T19:04:30Z
    goto Betelgeuse 2027-01-07T19:10:00Z
    goto 05h 35m 17.3s -05d 23m 28s 2027-01-07T21:00:00Z
    END

prints

    Sighted Capella.
    Aligned on Capella and Deneb.
      Separation:      catalog 78.1863°, expected 78.6187°, measured 78.6157°
      Pointing error:  pan 0.0014° (0 counts), tilt 0.0014° (0 counts), on the sky 0.0015°
      Pan axis:        vertical at 51.5102° north, 0.1181° west
    Betelgeuse at 2027-01-07T19:10:00Z: pan 74.5123° (count 2070), tilt 27.2575° (count 757)
    05h 35m 17.3s -05d 23m 28s at 2027-01-07T21:00:00Z: pan 114.3904° (count 3178), tilt 30.0591° (count 835)

The lines are `star OBJECT PAN TILT TIME` and `goto OBJECT TIME`, and `#` starts a comment.
- **OBJECT** is a name that `out/twostar stars` lists, or a J2000 right ascension and declination,
  such as `05h 35m 17.3s -05d 23m 28s`, `5h35.3m -5°23'` or `83.82d -5.39d`.
- **PAN** is the azimuth or hour angle encoder's reading. Its zero may be anywhere, and it counts up
  from north to east, or westward on an equatorial mount. If yours doesn't, add `--reverse-pan`.
- **TILT** is the altitude or declination encoder's. It's 0 with the tube square to the pan axis
  (or give that reading as `--tilt-zero`), and counts up toward the zenith or the north pole (or add
  `--reverse-tilt`).
- **TIME** is `now`, or a time with its offset from UTC, such as `2027-01-07T21:30:00+01:00`.

The *expected* separation is the catalog's, allowing for the sky's turn between the sightings. A
pair is refused unless both are from 20° to 160°. There's a warning if the measured one is more than
0.5° from the expected one. `out/twostar align --help` has the options for those and for the mount.

**To correct the latest star,** centre it again and type a new line for it, as often as you like.
That replaces the sighting, and pairs with the same star as before, even if that pair was refused.
Its name or its coordinates will do, so long as the catalog separation rounds to 0.0000°. A line for
any other star, including the earlier one of the pair, is a new sighting and pairs with the latest.

A goto uses the side of the mount on which you sighted the nearer alignment star. An equatorial
mount is always given the other side too, on an "or flipped" line. So is an altazimuth mount if that
star was sighted past the zenith, so that there's always a pose on this side of it:

    Dubhe at 2027-01-07T20:25:00Z: pan 172.2716° (count 4785), tilt 145.0621° (count 4030)
      or flipped: pan 352.2716° (count 9785), tilt 34.9379° (count 970)

Both lines point the same way, and only the first is ever marked "below the horizon". If the zenith
falls between two of your encoder's counts, the nearest count can be up to half a count past it.

The *pointing error* is the most by which a goto to either star misses its readings. Other objects
can be further off: refraction, flexure, axes that aren't square and the stars' own motion aren't
modeled.

**Try a third star before you trust a new setup.** An encoder that counts the wrong way fits two
stars just as well, with no warning, but other gotos are then wrong. So go to a star that's well off
the line through the first two.

The "Pan axis" line often shows that mistake too. It should be near where you are, or with
`--mount equatorial`, near the *north* pole, even if you're south of the equator. But it can look
right regardless if the two stars line up with the pan axis, as Polaris and any other star do on an
equatorial mount, or if both have a tilt of almost 0.

It exits with 0 if it aligned and answered every line, even with a warning or a correction. It exits
with 1 if a line or a pair was refused (even if you then corrected it) or there was no pair, 2 for a
bad option or unreadable input, and 3 if an answer, a warning or a refusal couldn't be written.

## What's proved, and what's tested
Proved, for every input:
- A goto's count, flipped or not, is from 0 to the counts per revolution minus one, and no other
  count is nearer its angle in degrees, going around the circle.
- No text is read as an angle if it has sixty or more minutes or seconds, whatever its form.
- An angle of at most a turn, with minutes and seconds under sixty, is read as its value, to six
  places. That holds with or without a sign, spaces, the later fields or a fraction in the last one.
- A sexagesimal angle that's printed reads back as the same angle.
- A reading is accepted just when its encoder can show it, and is the count that was typed.
- A star pairs with the one before it, unless their catalog separation is 0.0000°. Then it replaces
  that one, and pairs with the same star as that did, if there was one.
- A correction gets the same reply, and leaves the same stars and alignment for later lines, whatever
  the readings and the time in the line that it replaced.
- A pair, corrected or not, is accepted just when its catalog and expected separations are in the
  band, and its readings aren't the same direction or opposite ones. A refused pair leaves no
  alignment to use, and a goto, a comment or a line that can't be read changes nothing.
- An accepted pair gets a warning just when its measured separation is off by more than the tolerance.
- A goto to either alignment star, at the time of its sighting, is within the pan and tilt errors of
  its readings, in degrees and in counts. No smaller figures would cover both gotos, so the errors
  are exactly the larger misses. That the misses are small is only tested.
- A goto is worked out for the side on which the nearer alignment star was sighted, and "or flipped"
  for the other. An altazimuth goto has that second line just when the first is for the far side, so
  one for the near side is always printed. Where the poses then point is only tested.
- The goto, "or flipped", "Separation" and "Pointing error" lines, and the warning, hold exactly
  those figures, each in its place.
- Every answer, warning and refusal is written in full, or else the session ends in failure.

Those proofs begin once a line has been split into its object, readings and time. They take the
separations and a goto's angles as the trigonometry gives them, and don't rule out a crash.

Only tested:
- All of the trigonometry, including the separations themselves. Sidereal time and precession match
  textbook examples. On simulated mounts that stand any way at all, the printed gotos after exact
  sightings, flipped or not, land within 0.001° of an independent model's. The "Pan axis" line and
  "below the horizon" are compared with that model too.
- Which side of the zenith a reading is on, and that the near side's pose isn't past it. The poses
  of an altazimuth goto are checked against the same model.
- The size of the errors. The one on the sky is half the separation's mismatch, and the tilt error
  is no more than that, apart from rounding. The pan error is no more than that miss can cause at
  the star's distance from the pan axis, which is up to 180° for a star that's right beside it.
- Taking the input a line at a time, splitting a line, turning °, ' and " into letters, and reading
  names, times and options.
- The printed names and times, the wording of refusals, and the exit codes.
- The stars' coordinates. All fifty match second entries to the last digit, and their galactic
  coordinates to 0.01°. Those figures were written from memory too, so they catch a slip, but
  aren't a check against a published catalog.

Checked as it runs: the program stops, and prints no figure, if the trigonometry ever gives an angle
that isn't finite, or an accepted pair fixes no rotation. No input is known to cause that.
