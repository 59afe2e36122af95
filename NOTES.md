# Notes

## Open questions
- **Which separation does the warning use?** The sky turns by a degree in four minutes, so perfect
  sightings at different times don't measure the plain catalog separation. The warning compares the
  measured separation with the catalog's *after allowing for that turn*. Both the plain and the
  allowed-for separation have to be in the band.
- **What are the band and the tolerance?** The spec gives no numbers. They are 20° to 160°, ends
  included, and 0.5°. Options change them.
- **Which error are the readings reproduced within?** Near the zenith or the pole, a small miss on
  the sky is a large turn of the first axis. So the error is reported for each axis as well as on
  the sky, and the rule is about the figures for the axes.

## Rules that must always hold
1. A count that I'm told to drive to is one that my encoder can show, and it's the count nearest
   the angle that's printed beside it.
2. An angle with sixty or more minutes or seconds is never accepted, and an angle that's printed
   back to me reads as the same angle.
3. I'm never aligned on two stars whose catalog separation is outside the band.
4. A goto to either alignment star, at the time that I sighted it, gives the readings that I typed,
   to within the reported error.
5. I'm warned whenever the separation that I measured is off by more than the tolerance.
6. After good sightings, a goto points at the object, however my mount stands and however much
   later it is.
