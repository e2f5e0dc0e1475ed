#!/bin/sh
# Runs the built program on a concert hall's worth of speakers: 144 at order 10, with every tenth
# one muted.
set -eu

awk 'BEGIN {
  print "name,x,y,z,muted"
  for (i = 0; i < 144; i++) {
    z = 1 - (i + 0.5) / 72; turn = i * 2.39996; r = 4 + i % 7; flat = r * sqrt(1 - z * z)
    printf "s%d,%.6f,%.6f,%.6f,%s\n", i, flat * cos(turn), flat * sin(turn), r * z, i % 10 ? "no" : "yes"
  }
}' > hall.csv

"$PROGRAM" hall.csv --out result --order 12 > report
cat report
grep -q '^Order: lowered from 12 to 10,' report
grep -q '^Best spot for one more speaker' report
tail -n 1 result/map.svg | grep -q '</svg>'
head -n 145 result/with-spot.csv | cmp - hall.csv
tail -n +146 result/with-spot.csv | grep -qx 'extra,[-0-9.]*,[-0-9.]*,[-0-9.]*,no'

# The first figures are those of the room as it is.
awk '/Direction:/ { exit !($4 + 0 < 2) }' report
awk '/Loudness:/ { exit !($3 + 0 < 0.3) }' report

awk -F, '
  function fail(why) { print "line " NR ": " why; failed = 1 }
  NF != 2 + 121 { fail("the wrong number of columns") }
  NR > 1 {
    i = NR - 2; is_silent = 1
    for (column = 3; column <= NF; column++) if ($column != "0") is_silent = 0
    is_muted = i % 10 == 0
    if (is_silent != is_muted) fail("a speaker should be silent just if it is muted")
    if ($2 != (is_muted ? 0 : int((6 - i % 7) / 343 * 48000 + 0.5))) fail("the wrong delay")
  }
  END { exit failed || NR != 145 }
' result/decoder.csv
