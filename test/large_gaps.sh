#!/bin/sh
# Closes up the gaps in one run of 500,000 pieces. Each is 10 mm long, with 2 mm lost below it.
set -eu
. "$(dirname "$0")/helpers.sh"

printf '* below 1\n' > rules
printf 'box,position_mm,depth_mm\n1,0,0\n2,0,6000000\n' > blocks
awk 'BEGIN {
  print "box,position_mm,length_mm,rock"
  for (i = 0; i < 500000; i++) print "1," i * 10 ",10,SST"
}' > pieces

# With this minimum, expects a gap after every so many pieces. The last gap takes what's left over.
expect_gaps() {
  expect_exit 0 --rules rules --blocks blocks --pieces pieces --min-gap "$1" --out table
  awk -v group="$2" 'BEGIN {
    for (above = group; above <= 500000; above += group) {
      top = 12 * above - 2 * group
      lost = 2 * group + (above + group > 500000 ? 2 * (500000 - above) : 0)
      printf "1,lost,,,,,%d,%d,%d,,\n", top, top + lost, lost
    }
  }' > expected
  grep ',lost,' table | cmp expected -
  [ "$(grep -c ',piece,.*,10,0,$' table)" = 500000 ]
}

expect_gaps 2 1
expect_gaps 5 3
expect_gaps 10000 5000
