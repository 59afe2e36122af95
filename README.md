# twostar

Aligns an altazimuth or equatorial telescope mount on two or more stars, and then prints the axis
angles and encoder counts that point it at any object. It needs neither your location nor where
north is.

Build it with `stet release -o out/twostar`.

## Using it
Level the mount roughly, centre a star, and type its line. Do the same for a second star, and then
ask for objects. Each line is answered at once, and the lines may also come from a file.

    out/twostar align --counts 10000 <<END
    star Capella 1137 1630 2027-01-07T19:00:00Z
    star Deneb 7169 1052 2027-01-07T19:04:30Z
    goto Betelgeuse 2027-01-07T19:10:00Z
    goto 05h 35m 17.3s -05d 23m 28s 2027-01-07T21:00:00Z
    END

prints

    Sighted Capella.
    Aligned on Capella and Deneb.
      Separation:      catalog 78.1863°, expected 78.6187°, measured 78.6157°
      Pointing error:  pan 0.0014° (0 counts), tilt 0.0014° (0 counts), on the sky 0.0015°
      Pan axis:        vertical at 51.5102° north, 0.1181° west
    Betelgeuse at 2027-01-07T19:10:00Z: pan 74.5123° (count 2070), tilt 27.2575° (count 757)
    05h 35m 17.3s -05d 23m 28s at 2027-01-07T21:00:00Z: pan 114.3904° (count 3178), tilt 30.0591° (count 835)

The lines are `star OBJECT PAN TILT TIME`, `goto OBJECT TIME` and `drop OBJECT`. `#` starts a
comment. A line with too few words is told its form.
- **OBJECT** is a name that `out/twostar stars` lists, or a J2000 right ascension and declination,
  such as `05h 35m 17.3s -05d 23m 28s`, `5h35.3m -5°23'` or `83.82d -5.39d`.
- **PAN** is the azimuth or hour angle encoder's reading. Its zero may be anywhere, and it counts up
  from north to east, or westward on an equatorial mount. If yours doesn't, add `--reverse-pan`.
- **TILT** is the altitude or declination encoder's. It's 0 with the tube square to the pan axis
  (or give that reading as `--tilt-zero`), and counts up toward the zenith or the north pole (or add
  `--reverse-tilt`).
- **TIME** is `now`, or a *full time*, with its date and its offset from UTC, such as
  `2027-01-07T21:30:00+01:00` or, without the seconds, `2027-01-07T21:30+01:00`. The offset may
  be written `+01` or `+0100` too. A goto may also give
  [just the time of day](#giving-just-the-time-of-day), as in `goto Vega 21:30`.

The *expected* separation is the catalog's, allowing for the sky's turn between the sightings. A
pair is refused unless both are from 20° to 160°. There's a warning if the measured one is more than
0.5° from the expected one. `out/twostar align --help` has the options for those and for the mount.

The latest two sightings are kept, even if they were refused, and a third pushes the oldest out.
**To correct a kept star,** centre it again and type a new line for it, as often as you like. That
replaces its sighting, and makes it the latest. **To forget one,** type `drop OBJECT`. For either,
its name or its coordinates will do, so long as the catalog separation rounds to 0.0000°. The stars
that are then kept are judged and reported afresh, and fewer than two leave no alignment.

A goto uses the side of the mount on which you sighted the nearest kept star. An equatorial
mount is always given the other side too, on an "or flipped" line. So is an altazimuth mount if that
star was sighted past the zenith, so that there's always a pose on this side of it:

    Dubhe at 2027-01-07T20:25:00Z: pan 172.2716° (count 4785), tilt 145.0621° (count 4030)
      or flipped: pan 352.2716° (count 9785), tilt 34.9379° (count 970)

Both lines point the same way, and only the first is ever marked "below the horizon". If the zenith
falls between two of your encoder's counts, the nearest count can be up to half a count past it.

The *pointing error* is the most by which a goto to any kept star misses its readings. Other objects
can be further off: refraction, flexure, axes that aren't square and the stars' own motion aren't
modeled.

**Every night, go to a further known star before you trust the alignment.** Choose one that's well
off the line of the kept ones. Some mistakes fit a pair with no warning, and other gotos are then
wrong:
- An encoder that counts the wrong way fits two stars just as well. Aligning on a third shows that,
  with `--stars 3`.
- A wrong tilt zero may fit them too. On Rigel and Enif, a zero that was 3° out put a goto 3.9° out.

The "Pan axis" line often shows such mistakes. It should be near where you are, or with
`--mount equatorial`, near the *north* pole, even if you're south of the equator. But a wrong-way
encoder can leave it looking right if the two stars line up with the pan axis, as Polaris and any
other star do on an equatorial mount, or if both have a tilt of almost 0.

With `--mount equatorial`, there's a warning if that line shows over 10.0000° from the north pole,
or names the south one. Check the times, the encoders' directions and how the mount stands. A report
gets one warning at most, and a pair's separation comes before this one.

It exits with 0 if it answered every line and ended up aligned, even with a warning, a correction or
a drop. It exits with 1 if a line or the stars were refused (even if you then corrected them) or
fewer than two were left, 2 for a bad option or unreadable input, and 3 if an answer, a warning or a
refusal couldn't be written.

## Giving just the time of day
A goto's time may be `HH:MM` or `HH:MM:SS`, from 00:00 to 23:59:59, with two digits in each field
and no fraction or offset. A `star` line still needs a full time or `now`.

    out/twostar align --counts 10000 <<END
    star Capella 1137 1630 2027-01-07T20:00+01:00
    star Deneb 7169 1052 2027-01-07T20:04:30+01:00
    goto Sirius 23:59:59
    goto Regulus 00:30
    END

ends with these, whose times are in UTC as always:

    Sirius at 2027-01-07T22:59:59Z: pan 130.3114° (count 3620), tilt 21.2478° (count 590)
    Regulus at 2027-01-07T23:30:00Z: pan 73.3174° (count 2037), tilt 31.9417° (count 887)

A time of day goes by the full time that you typed most recently, on a `star` or a `goto` line. It
has that offset, and is on the day that puts it from 6 hours before that time to under 18 hours
after it. So here `00:30` is `2027-01-08T00:30:00+01:00`.
- `now` and other times of day don't count, and nor does a line that can't be read or a goto that's
  refused, even once the sighting that caused its refusal is gone.
- A star's full time is forgotten once that sighting is dropped, replaced or pushed out, and the
  most recent one that's left is used.
- With no full time to go by, the goto is refused.
- **The offset doesn't follow a change of the clocks during the night.** For times after one, give a
  goto a full time with the new offset, and later times of day go by that.

## Aligning on more stars
`--stars N` keeps the latest N sightings, from 2 to 12. More stars can show up a slip or a wrong-way
encoder, and can find the tilt zero. Here the tube was levelled 3° out, and Castor is a slip:

    out/twostar align --counts 10000 --stars 5 <<END
    star Capella 3442 1713 2027-01-07T19:00:00Z
    star Deneb 9475 1135 2027-01-07T19:04:30Z
    star Rigel 4857 603 2027-01-07T19:06:00Z
    star Castor 3334 806 2027-01-07T19:09:00Z
    drop Castor
    goto Betelgeuse 2027-01-07T19:10:00Z
    END

The first two stars get the separation warning, since a pair always uses `--tilt-zero` as it's given.
The fourth gets a warning that names Castor, and the output ends with

    Dropped Castor.
    Aligned on Capella, Deneb and Rigel.
      Star misses:     Capella 0.0045°, Deneb 0.0027°, Rigel 0.0043°
      Tilt zero:       2.9916° (count 83), fitted
      Pointing error:  pan 0.0038° (0 counts), tilt 0.0041° (0 counts), on the sky 0.0045°
      Pan axis:        vertical at 51.4971° north, 0.1251° west
    Betelgeuse at 2027-01-07T19:10:00Z: pan 157.5078° (count 4375), tilt 30.2506° (count 840)

Three or more stars are accepted if any pair of them would be, and they all count equally in a
least-squares fit. The report lists them oldest first, with how far each misses on the sky.

The tilt zero is *fitted* if some three of the stars would be accepted in all three pairs, and two of
those have pan readings at least 60° apart. It's the best within 10° of `--tilt-zero`, and is used
for gotos and for what's past the zenith. Otherwise it's *as given*. **Use five stars to find the
zero,** since fewer can hide a slip in it.

The stars *fit* if no printed miss is over half the tolerance. A report gets one warning at most,
which is the first of these that applies:
1. An encoder may count the wrong way, as the stars would fit with one reversed. It could be either,
   so try `--reverse-pan` or `--reverse-tilt`, and see which puts the "Pan axis" line where it
   should be. Either way, check on another star, well off the line of the kept ones.
2. Check `--tilt-zero`, as the fitted zero's distance from it rounds to 10.0000°, even if they fit.
3. The stars don't fit, and the one that misses most is named. Sight it again, or drop it.
4. An equatorial mount's pan axis is over 10° from the north pole.

The limits are:
- **The star that's named may not be the bad one, especially among three.** The fit spreads a slip
  over all the stars and the tilt zero, and may even hide it. Another star, well away from the rest,
  makes it clearer.
- **A slip can go into the fitted zero, with no warning.** On Alphard, Regulus and Alnilam, a 2°
  slip in one tilt left no miss over 0.02°, and put a goto almost 7° out.
- **A slip can cause the "wrong way" warning, and reversing an encoder then hides it.** The warning
  goes, but gotos can be tens of degrees out. Only another star, well off the line of the kept ones,
  tells the two mistakes apart.
- **Stars in a line fit both ways,** however many there are. They get the "wrong way" warning even
  if your encoders are right, until you add a star that's off the line.
- Stars that are all the same distance from the pan axis, and within 10° of it, may fit two zeros
  equally well. The one nearer `--tilt-zero` is used. The default band rules this out.

## What's proved, and what's tested
The proofs begin once a line has been split into its object, readings and time. They take every
separation, miss and goto angle as the trigonometry gives it, so **that a goto points at its object
is only tested.** They don't rule out a crash.

Proved about counts and angles:
- Every count in a goto or a "Tilt zero" line is one that the encoder can show, and no other count
  is nearer the angle beside it.
- A reading is accepted just when its encoder can show it, and is the count that was typed.
- An angle with sixty or more minutes or seconds is never accepted, whatever its form.
- An angle of at most a turn, with minutes and seconds under sixty, is read as its value, to six
  places. That holds with or without a sign, spaces, the later fields or a fraction in the last one.
- A sexagesimal angle that's printed reads back as the same angle.

Proved about the kept stars:
- A star replaces the latest kept one whose catalog separation from it is 0.0000°. If there's none
  and no room, it pushes out the oldest.
- A drop finds its star in the same way, removes only that one, and prints its name as it was kept.
  If there's none, the drop is refused and changes nothing.
- The alignment always comes from the stars that are kept now. Refused stars leave no alignment.
- Nothing is kept of a sighting's readings or time once it's dropped, replaced or pushed out. But if
  it caused a goto to be refused, that goto's full time still doesn't count.
- A comment or a line that can't be read changes nothing. Nor does a goto, except that an answered
  one's full time becomes the one to go by.

Proved about refusals and warnings:
- A pair is accepted just when its catalog and expected separations are in the band, and its readings
  aren't the same direction or opposite ones. More stars are accepted just when some pair of them
  would be.
- The tilt zero is fitted just when some three stars are accepted in all three pairs, and two of them
  have pans at least 60° apart. Otherwise it's as given.
- An equatorial mount's report always has a warning if its "Pan axis" line is over 10° from the
  north pole, or names the south one.
- Apart from that, an accepted pair gets a warning just when its measured separation is off by more
  than the tolerance. More stars get one just when they don't fit, they would fit with the pan
  encoder reversed, or the fitted zero is at its limit.
- The warnings are tried in the order above. A star that's blamed has the largest miss, and is the
  oldest on a tie.

Proved about gotos and what's printed:
- A goto to any kept star, at the time of its sighting, is within the pan and tilt errors of its
  readings, in degrees and in counts. No smaller figures would cover all those gotos, and the error
  on the sky is the largest of the stars' misses.
- A goto uses the side on which the nearest kept star was sighted, the oldest on a tie, and "or
  flipped" uses the other. An altazimuth goto has that second line just when the first uses the side
  past the zenith.
- The goto, "or flipped", "Separation", "Tilt zero" and "Pointing error" lines, an equatorial
  mount's "Pan axis" line and the separation's warning hold exactly the figures that were worked
  out, each in its place.
- Every answer, warning and refusal is written in full, or else the session ends in failure.

Proved about a time of day:
- It's `HH:MM` or `HH:MM:SS`, from 00:00 to 23:59:59, and is never accepted on a `star` line.
- It goes by the latest full time of a kept star or an answered goto. That's proved until a `drop`,
  or a star that's sighted `now`. Finding the latest one that's left after those is only tested.
- Its moment shows the time that you typed, at that full time's offset, and is from 6 hours before
  the full time to under 18 hours after it. The time is refused just when there's no full time to go
  by, or that moment is outside the years 0 to 9999.
- The goto prints exactly what it would with that moment written in full, in UTC. Writing it with
  another offset is only tested.

Only tested:
- All of the trigonometry, including the separations themselves. Sidereal time and precession match
  textbook examples. On simulated mounts that stand any way at all, the printed gotos after exact
  sightings, flipped or not, land within 0.001° of an independent model's. The "Pan axis" line and
  "below the horizon" are compared with that model too.
- The fit to three or more stars. However bad the sightings, no other rotation or tilt zero that the
  tests try fits better. After exact ones, with `--tilt-zero` up to 10° out, the fitted zero and the
  printed gotos are within 0.001° of the model's.
- That three or more good sightings fit with pan reversed if either encoder counts the wrong way,
  and so get the warning.
- Which side of the zenith a reading is on, and that the near side's pose isn't past it. The poses
  of an altazimuth goto are checked against the same model.
- The size of a pair's errors. The one on the sky is half the separation's mismatch, and the tilt
  error is no more than that, apart from rounding. The pan error is no more than that miss can cause
  at the star's distance from the pan axis, which is up to 180° for a star that's right beside it.
- Taking the input a line at a time, splitting a line, turning °, ' and " into letters, and reading
  names, options and full times that leave out their seconds.
- The printed names and times, the "Star misses" line, the wording of refusals and of every warning
  but the separation's, and the exit codes.
- The stars' coordinates. All fifty match second entries to the last digit, and their galactic
  coordinates to 0.01°. Those figures were written from memory too, so they catch a slip, but
  aren't a check against a published catalog.

Checked as it runs: the program stops, and prints no figure, if the trigonometry ever gives an angle
that isn't finite, or an accepted pair fixes no rotation. No input is known to cause that.
