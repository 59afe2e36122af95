#!/bin/sh
# Tries the built program, $PROGRAM, on what a simulated machine can't show.
set -eu

stars='star Capella 1137 1630 2027-01-07T19:00:00Z
star Deneb 7169 1052 2027-01-07T19:04:30Z'

wait_for() {
  tries=0
  until grep -q -- "$1" out; do
    tries=$((tries + 1))
    [ "$tries" -lt 300 ] || { echo "expected '$1', but got: $(cat out)"; exit 1; }
    sleep 0.1
  done
}

# Each line is answered while the input is still open, and "now" is the real clock's time.
mkfifo typed
: > out
"$PROGRAM" align --counts 10000 < typed > out &
exec 3> typed
echo "$stars" >&3
wait_for '^Aligned on Capella and Deneb'
before=$(date -u +%Y-%m-%d)
echo 'goto Vega now' >&3
wait_for '^Vega at '
grep -q -e "^Vega at $before" -e "^Vega at $(date -u +%Y-%m-%d)" out
exec 3>&-
wait $!

# A long list of objects is answered in full.
{ echo "$stars"; yes 'goto 05h 35m 17.3s -05d 23m 28s 2027-01-07T21:00:00Z' | head -n 100000; } > many
"$PROGRAM" align --counts 10000 many > out
[ "$(grep -c '(count 3178), tilt 30.0591' out)" = 100000 ]

# So is a long run of corrections, each with a goto from past the zenith.
{
  echo 'star Sirius 2538 242 2027-01-07T20:15:00Z'
  yes 'star Mirfak 9205 2544 2027-01-07T20:20:00Z
goto Dubhe 2027-01-07T20:25:00Z' | head -n 100000
} > corrections
"$PROGRAM" align --counts 10000 corrections > out
[ "$(grep -c '^Aligned on Sirius and Mirfak' out)" = 50000 ]
[ "$(grep -c '^  or flipped: .*(count 9785), tilt 34.9379' out)" = 50000 ]

# So is a long night on twelve stars, each of which pushes one out. The mount is a perfect
# equatorial one, except that its tilt zero is at count 30.
awk 'BEGIN {
  for (i = 0; i < 5000; i++) {
    ra = i * 77 % 360; dec = i * 13 % 80
    print "star " ra "d " dec "d " (360 - ra) % 360 * 10, dec * 10 + 30, "2000-01-01T12:00:00Z"
  }
  print "goto 3h -20d 2000-01-01T12:00:00Z"
}' > twelve
"$PROGRAM" align --counts 3600 --stars 12 twelve > out 2> err
[ "$(grep -c '^  Tilt zero:       3.0000° (count 30), fitted$' out)" = 4998 ]
[ "$(grep '^  Star misses:' out | tail -n 1 | grep -o ' 0.0000°' | wc -l)" -eq 12 ]
tail -n 1 out | grep -q 'pan 315.0000° (count 3150), tilt 343.0000° (count 3430)'
[ "$(grep -c -v '^twostar: line 2: warning' err)" = 0 ]

# So is a long plan by times of day, with a full time on every other line, after twelve stars.
{
  head -n 12 twelve
  yes 'goto Vega 2000-01-01T01:00-08:00
goto 3h -20d 04:00' | head -n 100000
} > plan
"$PROGRAM" align --counts 3600 --stars 12 plan > out 2> err
[ "$(grep -c ' at 2000-01-01T12:00:00Z: pan 315.0000° (count 3150), tilt 343' out)" = 50000 ]

# Output that's lost has its own exit code.
if [ -e /dev/full ]; then
  code=0
  "$PROGRAM" align --counts 10000 many > /dev/full 2> err || code=$?
  [ "$code" = 3 ]
  grep -q 'output was lost' err
fi

# So does a warning that's lost, and no goto is given on the alignment that it was about.
if [ -e /dev/full ]; then
  printf '%s\n' "$stars" 'goto Vega now' | sed 's/7169/7569/' > doubtful
  "$PROGRAM" align --counts 10000 doubtful > out 2> err
  grep -q 'warning: the measured separation is off by 4.2408' err
  code=0
  "$PROGRAM" align --counts 10000 doubtful > out 2> /dev/full || code=$?
  [ "$code" = 3 ] || { echo "a lost warning exited with $code"; exit 1; }
  [ "$(grep -c '^Vega at ' out)" = 0 ]

  # The same goes for the reason that a line or the whole input was refused.
  for lines in 'star Sirus 0 0 now' ''; do
    code=0
    echo "$lines" | "$PROGRAM" align --counts 10000 2> /dev/full || code=$?
    [ "$code" = 3 ] || { echo "a lost refusal exited with $code"; exit 1; }
  done
fi
