#!/bin/sh
# Runs the built program with --horizon on a large, even ring: 26 speakers, which carry order 12.
set -eu

awk 'BEGIN {
  print "name,azimuth,elevation,distance"
  for (i = 0; i < 26; i++) printf "s%d,%.9f,0,%d\n", i, i * 360 / 26, 4 + i % 7
}' > ring.csv

"$PROGRAM" ring.csv --out result --order 20 --horizon > report
cat report
grep -qx 'Order: lowered from 20 to 12, as there are too few speakers. Order 13 needs 27.' report
grep -qx 'With it, at order 13:' report
tail -n 1 result/map.svg | grep -q '</svg>'
awk -F, 'NF != 2 + 169 { failed = 1 } END { exit failed || NR != 27 }' result/decoder.csv

# The first figures are those of the room as it is.
awk '/Direction:/ { exit !($7 + 0 <= 1) }' report
awk '/Focus:/ { exit !($7 + 0 <= 90 / 13 + 3) }' report
awk '/Loudness:/ { exit !($3 + 0 <= 1 && $6 + 0 <= 2) }' report
