# Notes

## Open questions
None.

## Rules that must always hold
1. A count that I'm told to drive to is one that my encoder can show, and it's the count nearest
   the angle that's printed beside it.
2. An angle with sixty or more minutes or seconds is never accepted, and an angle that's printed
   back to me reads as the same angle.
3. I'm never aligned on two stars whose catalog separation is outside the band.
4. A goto to either alignment star, at the time that I sighted it, gives the readings that I typed,
   to within the reported error, and that error is no more than the gotos really miss by.
5. I'm warned whenever the separation that I measured is off by more than the tolerance.
6. After good sightings, a goto points at the object, however my mount stands and however much
   later it is.
7. After I correct a star, no later report or goto depends on the readings or the time in the line
   that it replaced.
8. Every altazimuth goto gives me a pose that isn't past the zenith, and where it gives two, they
   point the same way. That's before rounding, since rule 1 still chooses the counts: if the zenith
   falls between two counts, the nearest may be up to half a count past it.

## Other rules
- The alignment is on the two latest sightings, so a third star pairs with the second, even if the
  pair before was refused. So does a new line for the first star. A line that can't be read changes
  nothing.
- A `star` line for the same object as the latest sighting corrects it, as often as you like. It
  replaces that sighting's name or coordinates, readings and time, and pairs with the same star,
  whether that pair was accepted, warned of or refused. The corrected pair is judged and reported
  like any other. If there's been only one star, the reply is "Sighted NAME." again.
- Two objects are the same if their catalog separation rounds to 0.0000°, however each was typed.
- A correction is no mistake, so it doesn't change the exit code. A refusal, of the corrected pair
  or of an earlier line, still makes that 1.
- The band is 20° to 160°, ends included, and the tolerance is 0.5°. Options change them.
- The warning compares the measured separation with the catalog's after allowing for the sky's turn
  between the sightings. Both the plain and the allowed-for separation have to be in the band.
- The error is reported for each axis and on the sky, and rule 4 is about the figures for the axes.
  A star by the pan axis may have a large pan error, up to 180°, even if it's sighted perfectly.
- A pair that could hide a wrong-way encoder gets no warning. README.md says to try a third star.
- A pair whose readings are the same direction or opposite ones is refused, since they fix no
  rotation. Any other measured separation gets at most a warning.
- The mismatch is shared equally between the two stars.
- Degrees are rounded to four places before they're compared with the band or the tolerance, or
  turned into a count. An axis's error is rounded up.
- A goto's angles are the encoders' own, from 0° to under 360°, so 10° below level is a tilt of 350°.
- An angle halfway between two counts gets the later one, and the count after the last is 0.
- A reading has to be from 0 to the counts per revolution minus one.
- A star may be sighted with the tube tilted past the zenith or the pole. A goto uses the same side
  as the nearer alignment star. The other side follows as "or flipped": always on an equatorial
  mount, and on an altazimuth one just when that star was sighted past the zenith.
- "Past the zenith" is the tube's own tilt, allowing for `--tilt-zero` and `--reverse-tilt`: over
  90° and under 270°. A star that's sighted exactly at the zenith isn't past it.
- An altazimuth goto below the mount's level is still printed, and its first line alone is marked
  "below the horizon". One whose tilt rounds to level isn't marked.
- In a sexagesimal angle only the last field may have a fraction, and digits after the sixth place
  are dropped. A right ascension is under 24h, and a declination is from -90° to 90°.
- The named stars are the fifty in src/stars.stet. README.md has to keep saying that they haven't
  been compared with a published catalog.
- Mistakes and warnings go to standard error with their line's number, and later lines are still
  answered. If one can't be written, the command stops there, as it does for any lost output.
