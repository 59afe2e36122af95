# Notes

## Rules that must always hold
1. A count that I'm told to drive to is one that my encoder can show, and it's the count nearest
   the angle that's printed beside it.
2. An angle with sixty or more minutes or seconds is never accepted, and an angle that's printed
   back to me reads as the same angle.
3. I'm never aligned unless some two of the kept stars have a catalog separation in the band.
4. A goto to any kept star, at the time that I sighted it, gives the readings that I typed, to
   within the error that's reported for each axis, and that's no more than the gotos really miss by.
5. With two stars, I'm warned whenever the separation that I measured is off by more than the
   tolerance. With more, I'm warned whenever a printed miss is over half the tolerance.
6. After good sightings, a goto points at the object, however my mount stands and however much
   later it is. If the tilt zero is fitted, that holds even with `--tilt-zero` up to 10° out.
7. No report or goto depends on the readings or the time of a sighting once it's dropped, replaced
   or pushed out. The one exception is that a refused goto's full time never counts, even once the
   sighting that caused its refusal is gone.
8. Every altazimuth goto gives me a pose that isn't past the zenith, and where it gives two, they
   point the same way. That's before rounding, since rule 1 still chooses the counts.
9. A goto with a time of day prints exactly what it would with that moment written in full.
10. The moment that it's answered for shows the time of day that I typed, at the offset that it goes
    by.
11. After three or more good sightings, I'm always warned if just one encoder counts the wrong way.
    Good sightings are ones that would fit if it counted the right way.
12. I'm always warned when the fitted zero is at its limit.
13. I'm always warned when an equatorial mount's printed pan axis is over 10° from the north pole.

## Other rules
Reading a line:
- Mistakes and warnings go to standard error with their line's number, and later lines are still
  answered. If any output can't be written, the command stops there.
- A line with too few words is told its form, whatever else is wrong with it.
- In a sexagesimal angle only the last field may have a fraction, and digits after the sixth place
  are dropped. A right ascension is under 24h, and a declination is from -90° to 90°.
- A full time is read to the microsecond. A time of day is from 00:00 to 23:59:59, with two digits
  in each field and no fraction or offset. It's refused outside the years 0 to 9999 in UTC.
- A goto's full time still counts once its alignment is gone. A time of day that has none to go by,
  or that's on a `star` line, is told to give a "full time" before any other fault is named.

The kept stars:
- Two objects are the same if their catalog separation rounds to 0.0000°, however each was typed. If
  a line's object is the same as two kept stars, it replaces or drops only the later one.
- A correction replaces the star's name too, makes it the latest, and pushes nothing out. A `star`
  line that leaves just one star is answered "Sighted NAME."
- A drop prints "Dropped NAME." with the name as it was kept, before any report or refusal of the
  rest. Dropping an object that isn't kept is refused, and changes nothing.
- Three or more stars are accepted or refused with the given `--tilt-zero`, and their refusal gives
  the reason for the latest two. Refused stars leave no alignment.

The fit and the report:
- The fit has the least sum of squared chords between the stars' directions, as the sky stood at
  each sighting, and their readings' directions. So a pair shares its mismatch equally.
- The 60° between pans is the short way round, with no rounding. A fitted zero isn't rounded to a
  count.
- Degrees are rounded to four places before they're compared with the band, whose ends are included,
  or with the tolerance or another limit, or turned into a count. An axis's error is rounded up.
- A star by the pan axis may have a large pan error, up to 180°, even if it's sighted perfectly.
- A report lists the stars oldest first. If stars tie for the largest miss, or for the nearest to a
  goto, the oldest is chosen.
- A warning for three or more stars gives the largest miss just when they don't fit. If they fit
  both ways, the "wrong way" warning says so.

Gotos:
- A goto's angles are the encoders' own, from 0° to under 360°, so 10° below level is a tilt of 350°.
  An angle halfway between two counts gets the later one, and the count after the last is 0.
- "Past the zenith" is the tube's own tilt, allowing for the tilt zero, given or fitted, and for
  `--reverse-tilt`: over 90° and under 270°. A star sighted exactly at the zenith isn't past it.
- An altazimuth goto below the mount's level is still printed, and its first line alone is marked
  "below the horizon". One whose tilt rounds to level isn't marked.
