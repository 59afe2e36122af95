# Notes

## Open questions
- **Which separation does the warning use?** The sky turns by a degree in four minutes, so perfect
  sightings at different times don't measure the plain catalog separation. The warning compares the
  measured separation with the catalog's *after allowing for that turn*. Both the plain and the
  allowed-for separation have to be in the band.
- **What are the band and the tolerance?** The spec gives no numbers. They are 20° to 160°, ends
  included, and 0.5°. Options change them.
- **Which error are the readings reproduced within?** Near the zenith or the pole, a small miss on
  the sky is a large turn of the first axis. So the error is reported for each axis as well as on
  the sky, and the rule is about the figures for the axes. A star on the pan axis fixes no pan, so
  even a perfect sighting of one can report a pan error of up to 180°.
- **Should a wrong-way encoder be caught?** Two stars can't show one. With Polaris and Capella on an
  equatorial mount whose pan counts backward, the "Pan axis" line is 0.7° from the pole, there's no
  warning, and a goto to Deneb misses by 62°. README.md tells the user to try a third star. The
  command could instead warn of a pair that hides the mistake, but then every equatorial alignment
  on Polaris would get that warning.
- **Should an altazimuth goto ever be past the zenith?** A star that's read even 0.1° past it sends
  every object nearer that star to the far side, as in a tilt of 141° in place of 39°. That points
  at the object, but many mounts can't get there, and only an equatorial one is given both sides.
  The other side could be printed too whenever the tilt is past the zenith.
- **Should typing a star again correct it?** After a warning, a corrected line for the second star
  pairs with the line that it corrects. That's refused as too close, and the first star has to be
  typed again. It could instead replace the earlier sighting of the same star.
- **Which catalog?** The spec names none. The fifty stars in src/stars.stet were entered without a
  published catalog to hand, as were the figures that src/stars.tests compares them with, so they
  should be compared with one.

## Rules that must always hold
1. A count that I'm told to drive to is one that my encoder can show, and it's the count nearest
   the angle that's printed beside it.
2. An angle with sixty or more minutes or seconds is never accepted, and an angle that's printed
   back to me reads as the same angle.
3. I'm never aligned on two stars whose catalog separation is outside the band.
4. A goto to either alignment star, at the time that I sighted it, gives the readings that I typed,
   to within the reported error, and that error is no more than the gotos really miss by.
5. I'm warned whenever the separation that I measured is off by more than the tolerance.
6. After good sightings, a goto points at the object, however my mount stands and however much
   later it is.

## Other rules
- The alignment is on the two latest `star` lines, so a third star pairs with the second, even if
  the pair before was refused. A line that can't be read changes nothing.
- A pair whose readings are the same direction or opposite ones is refused, since they fix no
  rotation. Any other measured separation gets at most a warning.
- The mismatch is shared equally between the two stars.
- Degrees are rounded to four places before they're compared with the band or the tolerance, or
  turned into a count. An axis's error is rounded up.
- A goto's angles are the encoders' own, from 0° to under 360°, so 10° below level is a tilt of 350°.
- An angle halfway between two counts gets the later one, and the count after the last is 0.
- A reading has to be from 0 to the counts per revolution minus one.
- A star may be sighted with the tube tilted past the zenith or the pole. A goto uses the same side
  as the nearer alignment star. An equatorial mount is also given the other side, as "or flipped".
- An altazimuth goto below the mount's level is still printed, and is marked "below the horizon".
  One whose tilt rounds to level isn't marked.
- In a sexagesimal angle only the last field may have a fraction, and digits after the sixth place
  are dropped. A right ascension is under 24h, and a declination is from -90° to 90°.
- Mistakes and warnings go to standard error with their line's number, and later lines are still
  answered. If one can't be written, the command stops there, as it does for any lost output.
