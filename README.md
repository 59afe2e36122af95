# twostar

twostar points a hobby telescope that has encoders but no hand controller. You centre two or more
stars and type in their encoder readings, and it then gives the axis angles and encoder counts for
any object. It works with altazimuth and equatorial mounts, and needs neither your location nor
where north is.

## Using it
Build it with `stet release -o out/twostar`. Level the mount roughly, centre a star, and type its
line. Do the same for a second star, and then ask for objects. Each line is answered at once, and
the lines may also come from a file. This mount's encoders have 10,000 counts in a revolution:

    out/twostar align --counts 10000 <<END
    star Capella 1137 1630 2027-01-07T19:00:00Z
    star Deneb 7169 1052 2027-01-07T19:04:30Z
    goto Betelgeuse 19:10
    goto 05h 35m 17.3s -05d 23m 28s 21:00
    END

It prints:

    Sighted Capella.
    Aligned on Capella and Deneb.
      Separation:      catalog 78.1863°, expected 78.6187°, measured 78.6157°
      Pointing error:  pan 0.0014° (0 counts), tilt 0.0014° (0 counts), on the sky 0.0015°
      Pan axis:        vertical at 51.5102° north, 0.1181° west
    Betelgeuse at 2027-01-07T19:10:00Z: pan 74.5123° (count 2070), tilt 27.2575° (count 757)
    05h 35m 17.3s -05d 23m 28s at 2027-01-07T21:00:00Z: pan 114.3904° (count 3178), tilt 30.0591° (count 835)

**Every night, go to a further known star before you trust the alignment.** Choose one that's well
off the line of the stars that you aligned on, since [some mistakes get no warning](#limits).

For an equatorial mount, add `--mount equatorial`. `out/twostar align --help` lists all the options.

### What you type
A line is `star OBJECT PAN TILT TIME`, `goto OBJECT TIME` or `drop OBJECT`. A `#` starts a comment.
- **OBJECT** is a name that `out/twostar stars` lists, or a J2000 right ascension and declination,
  such as `05h 35m 17.3s -05d 23m 28s`, `5h35.3m -5°23'` or `83.82d -5.39d`.
- **PAN** is the azimuth or hour angle reading. Its zero may be anywhere, and it counts up from
  north to east, or westward on an equatorial mount. If yours doesn't, add `--reverse-pan`.
- **TILT** is the altitude or declination reading. It's 0 with the tube square to the pan axis (or
  give that reading as `--tilt-zero`), and counts up toward the zenith or the north pole (or add
  `--reverse-tilt`).
- **TIME** is `now`, or a *full time* with its date and its offset from UTC, such as
  `2027-01-07T21:30+01:00`. Seconds are optional, and the offset may be `Z`, `+01` or `+0100` too.

A goto may also give just the time of day, as `HH:MM` or `HH:MM:SS`. That goes by the most recent
full time of a star that's still kept or a goto that was answered, and is refused if there's none.
It has that time's offset, and is from 6 hours before it to under 18 hours after it. The offset doesn't
follow a change of the clocks during the night, so after one, give a goto a new full time.

The latest two sightings are kept, even if they were refused, and a third pushes the oldest out. To
correct a kept star, centre it again and type a new line for it. To forget one, drop it. Its name or
its coordinates will do for either. The stars that are then kept are reported afresh, and fewer than
two leave no alignment.

### What it prints
The *expected* separation is the catalog's, allowing for the sky's turn between the sightings. By
default, a pair is refused unless both are from 20° to 160°. It's also refused if its readings are
the same direction or opposite ones. The *pointing error* is the most by which a goto to a kept star
misses its readings. The *pan axis* should be near where you are, or on an equatorial mount near the
north pole, even if you're south of the equator.

A goto's time is printed in UTC. Its angles are for the side of the mount on which you sighted the
nearest kept star. An "or flipped" line gives the other side, always on an equatorial mount, and on
an altazimuth one if that star was sighted past the zenith. An altazimuth goto also says if its
object is "below the horizon".

### Exit codes
| Code | Meaning |
|-|-|
| 0 | Every line was answered and the mount ended up aligned, even with warnings, corrections or drops. |
| 1 | A line or the stars were refused, even if you then corrected them, or fewer than two stars were left. |
| 2 | An option was wrong, or the input couldn't be read. |
| 3 | An answer, a warning or a refusal couldn't be written. |

## Aligning on more stars
`--stars N` keeps the latest N sightings, from 2 to 12. More stars can show up a slip or a wrong-way
encoder, and can find the tilt zero. They're accepted if any pair of them would be, and they all
count equally. Here the tube was levelled 3° out:

    out/twostar align --counts 10000 --stars 5 <<END
    star Capella 3442 1713 2027-01-07T19:00:00Z
    star Deneb 9475 1135 2027-01-07T19:04:30Z
    star Rigel 4857 603 2027-01-07T19:06:00Z
    END

The first two stars get a warning, since a pair always uses `--tilt-zero` as it's given. The third
finds the zero, and the output ends with how far each star misses on the sky:

    Aligned on Capella, Deneb and Rigel.
      Star misses:     Capella 0.0045°, Deneb 0.0027°, Rigel 0.0043°
      Tilt zero:       2.9916° (count 83), fitted
      Pointing error:  pan 0.0038° (0 counts), tilt 0.0041° (0 counts), on the sky 0.0045°
      Pan axis:        vertical at 51.4971° north, 0.1251° west

The zero is *fitted*, within 10° of `--tilt-zero`, if some three stars would be accepted in all
three pairs and two of those have pans at least 60° apart. Otherwise it's *as given*. **Use five
stars to find the zero,** since fewer can hide a slip in it.

## Warnings
A warning leaves the alignment in use. A report gets the first of these that applies, and no other.
The tolerance is 0.5° by default, and three or more stars *fit* if none misses by over half of it.
1. **A pair's measured separation is off** from the expected one by more than the tolerance. Check
   the stars, the readings and the times.
2. **An encoder may count the wrong way,** since three or more stars would fit with one reversed.
   Try `--reverse-pan` or `--reverse-tilt`, and see which puts the pan axis where it should be.
   Either way, check on another star, well off the line of the kept ones.
3. **The fitted zero is a full 10° from `--tilt-zero`,** even if the stars fit. Check that option.
4. **The stars don't fit,** and the one that misses most is named. Sight it again, or drop it.
5. **An equatorial mount's pan axis is over 10° from the north pole.** Check the times, the
   encoders' directions and how the mount stands.

## Limits
- **Other objects can be further off than the pointing error.** Refraction, flexure, axes that
  aren't square and the stars' own motion aren't modeled.
- **A pair can hide a wrong-way encoder or a wrong tilt zero.** On Rigel and Enif, a zero that was
  3° out put a goto 3.9° out. The "Pan axis" line often shows such mistakes. But a wrong-way encoder
  can leave it looking right if both stars have a tilt of almost 0, or if they line up with the pan
  axis, as Polaris and any other star do on an equatorial mount.
- **An altazimuth mount with both encoders reversed gets no warning.** The counts are still right,
  but "below the horizon" is back to front, and the "Pan axis" line names the far side of the Earth.
- **The star that's named may not be the bad one,** especially among three. The fit spreads a slip
  over all the stars, and may even hide it. Another star, well away from the rest, makes it clearer.
- **A slip can go into the fitted zero, with no warning.** On Alphard, Regulus and Alnilam, a 2°
  slip in one tilt left no miss over 0.02°, and put a goto almost 7° out.
- **A slip can cause the "wrong way" warning.** Reversing an encoder then hides it, and gotos can be
  tens of degrees out. Only another star, well off the line, tells the two mistakes apart.
- **Stars in a line fit both ways,** however many there are. They get the "wrong way" warning even
  if your encoders are right, until you add a star that's off the line.
- **Stars that are all equally near the pan axis,** within 10° of it, may fit two zeros equally
  well. The one nearer `--tilt-zero` is used. The default minimum separation rules this out.
- **A pose at the zenith can be half a count past it,** if the zenith falls between two counts.

## What's proved, and what's only tested
`stet prove` checks the proofs, and `stet test --scripts` runs the tests. The proofs take every
separation, miss and goto angle as the trigonometry gives it, so **that a goto points at its object
is only tested.** They begin once a line has been split into its parts, and don't rule out a crash.

These are proved:
- **Counts.** Each count that you're told to drive to is one that your encoder can show, and is the
  nearest to the angle beside it. A reading is accepted just when the encoder can show it.
- **Angles.** An angle with sixty or more minutes or seconds is refused. A well-formed one of up to
  a turn is read as its value, to six places, and one that's printed reads back the same.
- **Acceptance.** Whether the stars are accepted, and whether the tilt zero is fitted, follow the
  rules above. You're never aligned unless two kept stars are an allowed distance apart.
- **Kept stars.** The alignment comes from the stars that are kept now. A correction or a drop
  removes just the sighting that you name, and nothing is kept of its readings or its time. A line
  that can't be read changes nothing, and nor does a refused goto.
- **Warnings.** You get a warning just when one of the five applies, and it's the first that does.
  For the second, that's when the stars would fit with pan reversed.
- **Gotos.** A goto to a kept star, at the time that you sighted it, is within the pointing error of
  its readings, and that error isn't overstated. A goto uses the nearest kept star's side.
- **Times of day.** A time of day is answered for the moment described above, exactly as if you'd
  written that moment in full in UTC.
- **Output.** Gotos and the "Separation", "Tilt zero" and "Pointing error" lines show the figures
  that were worked out. If an answer, a warning or a refusal can't be written, the session fails.

These are only tested:
- **The trigonometry.** It's compared with textbook examples and with an independent model of
  mounts that stand any way at all. After exact sightings, gotos land within 0.001° of the model's.
  The pan axis, "below the horizon" and the sides of the zenith are compared with it too.
- **The fit.** No other rotation or tilt zero that the tests try fits better, and exact sightings
  find a zero that's up to 10° out. A pair's errors are no more than its mismatch explains.
- **One wrong-way encoder.** Three or more good sightings then fit in reverse, and get the warning.
- **The rest of the input and output.** That includes splitting a line, and reading its names,
  symbols and full times. It also includes the options and their defaults, the printed names and
  times, the "Star misses" line, the wording of warnings and refusals, and the exit codes.
- **The fifty stars' coordinates.** They're checked against second entries, which catches a slip.
  Both were written from memory, and haven't been compared with a published catalog.

The program also checks as it runs that every angle is finite, and that an accepted pair fixes a
rotation. If not, it stops and prints no figure. No input is known to cause that.
