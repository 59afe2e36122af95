# Notes

## Rules that must always hold
1. A count that I'm told to drive to is one that my encoder can show, and it's the count nearest
   the angle that's printed beside it.
2. An angle with sixty or more minutes or seconds is never accepted, and an angle that's printed
   back to me reads as the same angle.
3. I'm never aligned unless some two of the kept stars have a catalog separation in the band.
4. A goto to any kept star, at the time that I sighted it, gives the readings that I typed, to
   within the reported error, and that error is no more than the gotos really miss by.
5. With two stars, I'm warned whenever the separation that I measured is off by more than the
   tolerance. With more, I'm warned whenever a printed miss is over half the tolerance.
6. After good sightings, a goto points at the object, however my mount stands and however much
   later it is. If the tilt zero is fitted, that holds even with `--tilt-zero` up to 10° out.
7. No report or goto depends on the readings or the time of a sighting once it's dropped, replaced
   or pushed out. The one exception is that a refused goto's full time never counts, even once the
   sighting that caused its refusal is gone.
8. Every altazimuth goto gives me a pose that isn't past the zenith, and where it gives two, they
   point the same way. That's before rounding, since rule 1 still chooses the counts: if the zenith
   falls between two counts, the nearest may be up to half a count past it.
9. A goto with a time of day prints exactly what it would with that moment written in full.
10. The moment that it's answered for shows the time of day that I typed, at the offset that it goes
    by.
11. After three or more good sightings, I'm always warned if just one encoder counts the wrong way.
12. I'm always warned when the fitted zero is at its limit.
13. I'm always warned when an equatorial mount's printed pan axis is over 10° from the north pole.

## Other rules
- The latest `--stars` sightings are kept, accepted or not: from 2 to 12, and 2 by default. One more
  pushes the oldest out for good. A line that can't be read changes nothing.
- A `star` line for a kept object replaces that sighting's name or coordinates, readings and time,
  and becomes the latest. It pushes nothing out. If it's the only star, the reply is "Sighted NAME."
- `drop OBJECT` forgets a kept star, and prints "Dropped NAME." with its name as kept, even if the
  rest are then refused. Dropping an object that isn't kept is refused, and changes nothing.
- After a `star` or a `drop`, the kept stars are judged and reported afresh. Two always use the given
  `--tilt-zero`. Fewer leave no alignment, and a drop that leaves fewer prints only "Dropped NAME."
- Two objects are the same if their catalog separation rounds to 0.0000°, however each was typed. If
  a line's object is the same as two kept stars, it replaces or drops only the later one.
- A correction or a drop is no mistake, so it doesn't change the exit code. A refusal, of the stars
  that it leaves or of an earlier line, still makes that 1. So does input whose last drop leaves no
  alignment.
- A full time has a date and an offset, and may leave out its seconds. It's read to the microsecond.
- A goto's time may be `HH:MM` or `HH:MM:SS`, from 00:00 to 23:59:59, with two digits in each field
  and no fraction or offset. A `star` line's may not, and its refusal asks for a "full time".
- A time of day goes by the most recently typed full time, of a star that's still kept, accepted or
  not, or of a goto that was answered. That goto still counts once its alignment is gone. With no
  such time, the refusal asks for a "full time", whatever else is wrong with the goto, unless the
  line has too few words. Any such line is told its form.
- A time of day never goes by the full time of a star that was dropped, replaced or pushed out.
- It has its full time's offset, and is from 6 hours before it to under 18 hours after it. If
  that's outside the years 0 to 9999 in UTC, it's refused, as it would be in full.
- Three or more stars are accepted if some pair of them would be, with the given `--tilt-zero`. If
  not, the refusal gives the reason for the latest two.
- All the kept stars count equally. The fit has the least sum of squared chords between their
  directions, as the sky stood at each sighting, and their readings' directions.
- The tilt zero is fitted too if some three stars would be accepted in all three pairs, and two of
  those three have pan readings at least 60° apart, the short way round and with no rounding. It's
  the best within 10° of `--tilt-zero`, and isn't rounded to a count. Of two that fit equally well,
  it's the one nearer `--tilt-zero`.
- In rule 11, good sightings are ones that would fit if the encoder counted the right way. With a
  slip as well, or a wrong tilt zero that isn't fitted, there may be another warning or none.
- An altazimuth mount with both encoders reversed gets no warning. Its counts are still right, but
  "below the horizon" is back to front, and the "Pan axis" line names the far side of the Earth.
- A warning for three or more stars gives the largest printed miss just when they don't fit. If
  stars tie for it, the oldest is named. If they fit both ways, the "wrong way" warning says so.
- The band is 20° to 160°, ends included, and the tolerance is 0.5°. Options change them.
- The separation warning compares a pair's measured one with the catalog's, allowing for the sky's
  turn between the sightings. Both the plain and the allowed-for separation have to be in the band.
- The error is reported for each axis and on the sky, and rule 4 is about the figures for the axes.
  A star by the pan axis may have a large pan error, up to 180°, even if it's sighted perfectly.
- A pair gets no warning just because it could hide a wrong-way encoder. Nor do few stars that
  could hide a slip or a wrong zero. README.md has to keep advising a further star every night.
- A pair whose readings are the same direction or opposite ones is refused, since they fix no
  rotation. Any other measured separation gets at most a warning.
- A pair's mismatch is shared equally between its two stars.
- Degrees are rounded to four places before they're compared with the band or the tolerance, or
  turned into a count. An axis's error is rounded up.
- A goto's angles are the encoders' own, from 0° to under 360°, so 10° below level is a tilt of 350°.
- An angle halfway between two counts gets the later one, and the count after the last is 0.
- A reading has to be from 0 to the counts per revolution minus one.
- A star may be sighted with the tube tilted past the zenith or the pole. A goto uses the same side
  as the nearest kept star, the oldest if they tie to four places. The other side follows as "or
  flipped": always on an equatorial mount, and on an altazimuth one just when that star was sighted
  past the zenith.
- "Past the zenith" is the tube's own tilt, allowing for the tilt zero, given or fitted, and for
  `--reverse-tilt`: over 90° and under 270°. A star sighted exactly at the zenith isn't past it.
- An altazimuth goto below the mount's level is still printed, and its first line alone is marked
  "below the horizon". One whose tilt rounds to level isn't marked.
- In a sexagesimal angle only the last field may have a fraction, and digits after the sixth place
  are dropped. A right ascension is under 24h, and a declination is from -90° to 90°.
- The named stars are the fifty in src/stars.stet. README.md has to keep saying that they haven't
  been compared with a published catalog.
- Mistakes and warnings go to standard error with their line's number, and later lines are still
  answered. If one can't be written, the command stops there, as it does for any lost output.
