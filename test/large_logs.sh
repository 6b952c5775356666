#!/bin/sh
# Looks for overlaps and ditto marks in a log of 500,000 pieces, each with a true note of two lines.
set -eu
. "$(dirname "$0")/helpers.sh"

printf '* below 1\n' > rules
printf 'box,position_mm,depth_mm\n1,0,0\n1,5000000,10000000\n' > blocks

# Pieces are 10 mm apart, and logged last to first. Every other one is 1 mm too long to pass.
awk 'BEGIN {
  print "box,position_mm,length_mm,rock,note"
  for (i = 499999; i >= 0; i--) print "1," i * 10 "," 20 + i % 2 ",SST,\"dips\n30, 45\""
}' > pieces

expect_exit 0 --rules rules --blocks blocks --pieces pieces --out table
[ "$(grep -c ',piece,' table)" = 500000 ]
awk 'BEGIN {
  for (at = 10; at < 5000000; at += 20) {
    printf "reconcile: the piece in box 1 at %d mm overlaps the piece or block at %d mm\n", at, at + 10
  }
  print "reconcile: corrected 1 of 1 runs, with 0 mm of lost core and 250000 mm of expansion"
}' | cmp - err

# Ditto marks are found even at the very end.
printf '2,0,10,SST,"\n2,10,10,SST,"\n' >> pieces
expect_exit 2 --rules rules --blocks blocks --pieces pieces
expect_no_output
grep -q 'pieces: a quote mark may be hiding rows, in the row that begins on line 1000002$' err
