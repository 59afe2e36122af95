# Reviews

## 2027-01-07, of bcee640
**No bug found.** All of this was run on the built program.

### What I tried
- 3,000 nights on 2 to 12 exact sightings, against a sky model of my own, with mounts at any angle,
  flipped stars, reversed encoders and a tilt zero up to 10° out. Wherever the zero was right or was
  fitted, every pose was within 0.0001°, with the nearest count, and one was on the near side.
- 3,000 mixes of stars, corrections, drops, bad lines and gotos, against a model of which full time
  counts. All 11,154 answered times of day had the right moment, including those at the 6-hour edge,
  across a leap day or a new year, and at offsets up to ±23:59.
- 4,000 nights of senseless or symmetrical readings, with 1 to 2^63 - 1 counts. None crashed, the
  reported errors were exact, and my own search found no better fit. The slowest took 3 s.
- About 100 odd lines, the edges of the band and the tolerance, and bad options. A byte order mark,
  CRLF, UTF-16, a 200 MB line, `now` on a slow pipe, closed streams, and the output fed back in.

### For the owner to decide
README.md or NOTES.md names each of these gaps, and each can give a wrong goto with no warning. The
examples use `--counts 10000`.

1. **Among three stars, the fitted tilt zero can hide a slip and make it larger.** With `--stars 3
   --mount equatorial`, and Alnilam's tilt 2° out (it should be 9967):

       star Alphard 9887 9756 2027-01-08T02:03Z
       star Regulus 9624 329 2027-01-08T02:06Z
       star Alnilam 1535 9911 2027-01-08T02:09Z
       goto Dubhe 02:10

   The error on the sky is reported as 0.0182°, but the zero is fitted 3.4° out, and the flipped
   goto's tilt is 111.7399° in place of 118.4744°. On 1,000 random altazimuth sets of each size, a 2°
   slip in the last star's tilt got no warning from that line in 10% of those with three stars, 2%
   with four and 0.1% with five. The warning blamed something else in 50%, 35% and 15%. Should
   README.md advise five stars, or the report say when the zero is poorly fixed?
2. **Forgetting a star can change what a time of day means.** This is NOTES.md's open question. With
   `--stars 3`:

       star Capella 1137 1630 2027-01-07T19:00Z
       star Deneb 7169 1052 2027-01-07T19:04:30Z
       star Betelgeuse 2070 757 2027-01-07T20:10+01:00
       goto Sirius 23:00
       drop Betelgeuse
       goto Sirius 23:00

   The first goto is for 22:00Z and the second for 23:00Z, 15° further in pan. Only the printed time
   shows it. The ticket's "most recent full time that the program has from me" can be read either way.
3. **Rule 7 has an exception that it doesn't state.** A replaced sighting still counts through the
   gotos that it caused to be refused:

       star Capella 1137 1630 2027-01-07T19:00Z
       star Deneb 7169 1052 2027-01-07T19:04:30Z
       goto Vega 2027-01-07T21:00+01:00
       star Deneb 7169 1052 now
       goto Vega 21:30

   The last goto is for 20:30Z. If the replaced line's readings are `1137 1630`, the first goto is
   refused, and the last is for 21:30Z. The ticket says that a refused goto doesn't count, so I take
   this as right. Should rule 7 say so?
4. **Three stars that look well spread can be in a line, and hide a wrong-way encoder.** With
   `--stars 3`, on a mount that needs `--reverse-pan` and wasn't given it:

       star Castor 3578 1766 2027-01-08T02:03Z
       star Sirius 3977 400 2027-01-08T02:06Z
       star Kochab 9292 1407 2027-01-08T02:09Z
       goto Denebola 02:10

   The goto is 111° from the star. The "Pan axis" line says 58° north, 25° west, for a site at 51.5°
   north on the Greenwich meridian. This happened to 17 of 3,000 random triples. The stars fit far
   better with the encoder reversed (0.0093° against 0.2326°), so should that get a warning too?

## 2027-01-07, of 2ddc714
**No bug found.** This review looked where the one above didn't, again on the built program.

### What I tried
- Waits of 11 minutes on a terminal, a pipe, a FIFO, a stopped process and unread output. Nothing was
  lost or timed out, and `now` was the time of its line. Also Ctrl-C, Ctrl-D and a hangup.
- A file cut at every byte, renamed over or emptied while in use, given twice, and reached through
  good, dangling and looping links. Also output that reached a limit on its size.
- About 100 lines that resemble good ones: pasted signs and spaces, `-0d 30m`, a date apart from its
  time, a leap second, the years 0 and 9999, and a microsecond past the 6-hour edge.
- 3,000 nights with unequal encoders and any tilt zero, each run again with one thing changed. The
  stars' order, repeated lines, and a dropped or pushed-out star changed no goto. A warning said
  "wrong way" just when reversing either encoder really did clear it.
- About 25,000 nights on visible stars, against a sky model of my own, with readings rounded to
  10,000 counts, and with refraction, a wrong tilt zero, a slip or a wrong hour. With only rounding
  and refraction, no goto was over 0.3° out. The rest gave the gaps below.

### For the owner to decide
The four above are still open. These too follow the rules as written, but can give a wrong goto with
no warning. The examples use `--counts 10000 --mount equatorial`.

5. **A pair can hide a wrong tilt zero or a wrong hour.** With the zero 3° out (it's 83):

       star Rigel 8859 9856 2027-01-07T19:23Z
       star Enif 2007 361 2027-01-07T19:26Z
       goto Capella 19:38

   The goto is 3.9° out, and the error on the sky is given as 0.1944°. There was no warning for 34%
   of such pairs on an equatorial mount, and 7% on an altazimuth one. Nor was there for 7% of pairs
   with one time an hour late, as here, where Adhara's should be 03:38:

       star Canopus 1808 8536 2027-01-08T03:35Z
       star Adhara 1585 9194 2027-01-08T04:38Z
       goto Spica 03:50

   That goto is 32° out, with an error of 0.0795°. The "Pan axis" line shows both mistakes, at 5° and
   19° from the pole. README.md advises a third star only for a new setup. Should it for every night?
6. **A slip can get the "wrong way" warning, and taking its advice hides the slip.** With `--stars
   3`, encoders that count the right way, and Pollux's pan 2° out (it should be 1423):

       star Castor 1456 884 2027-01-08T03:56Z
       star Polaris 3344 2483 2027-01-08T03:59Z
       star Pollux 1479 777 2027-01-08T04:02Z
       goto Alphard 04:11

   The goto is 1.1° out, and the warning suggests `--reverse-pan`. With that it's 47° out, with no
   warning, and the "Pan axis" line is a believable 1.1570° from the pole. It's rare: 12 of 7,957
   such slips got this warning. Should it be kept for stars that are well out of line?
7. **A fitted zero that stops at its limit gets no warning of its own.** With `--stars 5`, and the
   zero 11° out:

       star Capella 1054 1586 2027-01-08T00:41Z
       star Alphard 9337 64 2027-01-08T00:44Z
       star Bellatrix 1041 485 2027-01-08T00:47Z
       star Sirius 507 9842 2027-01-08T00:50Z
       star Aldebaran 1423 768 2027-01-08T00:53Z
       goto Dubhe 00:56

   The report says "10.0000° (count 278), fitted", and the goto is 1.2° out. No miss is over half the
   tolerance, so only the first pair is warned of, as it is for any zero that's well out. This is rare
   too: 2 of 2,000 such nights, with the zero 11° to 15° out. Should the limit always get a warning?

### Smaller things
- Offsets such as `+01` and `+0100` are accepted, which no page says. So a file that's cut short
  inside its last `+05:30` is answered for half an hour later, and exits with 0.
- A lone CR doesn't end a line, so a comment hides whatever follows one.
- NOTES.md says that a time of day with nothing to go by asks for a "full time", "whatever else is
  wrong". A line with too few words, such as `goto 21:30`, is told "expected goto OBJECT TIME"
  instead. That seems the better answer.
