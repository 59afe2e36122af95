# Reviews

## 2027-01-07, of bcee640
**No bug found.** All of this was run on the built program.

### What I tried
- 3,000 nights on 2 to 12 exact sightings, against a sky model of my own, with mounts at any angle,
  flipped stars, reversed encoders and a tilt zero up to 10° out. Wherever the zero was right or was
  fitted, every pose was within 0.0001°, with the nearest count, and one was on the near side.
- 3,000 mixes of stars, corrections, drops, bad lines and gotos, against a model of which full time
  counts. All 11,154 answered times of day had the right moment, including those at the 6-hour edge,
  across a leap day or a new year, and at offsets up to ±23:59.
- 4,000 nights of senseless or symmetrical readings, with 1 to 2^63 - 1 counts. None crashed, the
  reported errors were exact, and my own search found no better fit. The slowest took 3 s.
- About 100 odd lines, the edges of the band and the tolerance, and bad options. A byte order mark,
  CRLF, UTF-16, a 200 MB line, `now` on a slow pipe, closed streams, and the output fed back in.

### For the owner to decide
README.md or NOTES.md names each of these gaps, and each can give a wrong goto with no warning. The
examples use `--counts 10000`.

1. **Among three stars, the fitted tilt zero can hide a slip and make it larger.** With `--stars 3
   --mount equatorial`, and Alnilam's tilt 2° out (it should be 9967):

       star Alphard 9887 9756 2027-01-08T02:03Z
       star Regulus 9624 329 2027-01-08T02:06Z
       star Alnilam 1535 9911 2027-01-08T02:09Z
       goto Dubhe 02:10

   The error on the sky is reported as 0.0182°, but the zero is fitted 3.4° out, and the flipped
   goto's tilt is 111.7399° in place of 118.4744°. On 1,000 random altazimuth sets of each size, a 2°
   slip in the last star's tilt got no warning from that line in 10% of those with three stars, 2%
   with four and 0.1% with five. The warning blamed something else in 50%, 35% and 15%. Should
   README.md advise five stars, or the report say when the zero is poorly fixed?
2. **Forgetting a star can change what a time of day means.** This is NOTES.md's open question. With
   `--stars 3`:

       star Capella 1137 1630 2027-01-07T19:00Z
       star Deneb 7169 1052 2027-01-07T19:04:30Z
       star Betelgeuse 2070 757 2027-01-07T20:10+01:00
       goto Sirius 23:00
       drop Betelgeuse
       goto Sirius 23:00

   The first goto is for 22:00Z and the second for 23:00Z, 15° further in pan. Only the printed time
   shows it. The ticket's "most recent full time that the program has from me" can be read either way.
3. **Rule 7 has an exception that it doesn't state.** A replaced sighting still counts through the
   gotos that it caused to be refused:

       star Capella 1137 1630 2027-01-07T19:00Z
       star Deneb 7169 1052 2027-01-07T19:04:30Z
       goto Vega 2027-01-07T21:00+01:00
       star Deneb 7169 1052 now
       goto Vega 21:30

   The last goto is for 20:30Z. If the replaced line's readings are `1137 1630`, the first goto is
   refused, and the last is for 21:30Z. The ticket says that a refused goto doesn't count, so I take
   this as right. Should rule 7 say so?
4. **Three stars that look well spread can be in a line, and hide a wrong-way encoder.** With
   `--stars 3`, on a mount that needs `--reverse-pan` and wasn't given it:

       star Castor 3578 1766 2027-01-08T02:03Z
       star Sirius 3977 400 2027-01-08T02:06Z
       star Kochab 9292 1407 2027-01-08T02:09Z
       goto Denebola 02:10

   The goto is 111° from the star. The "Pan axis" line says 58° north, 25° west, for a site at 51.5°
   north on the Greenwich meridian. This happened to 17 of 3,000 random triples. The stars fit far
   better with the encoder reversed (0.0093° against 0.2326°), so should that get a warning too?
