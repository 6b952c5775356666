#!/bin/sh
# Reconciles one run of 500,000 pieces that nearly all fit, so that the nearest open place is far
# from most of them. The run is 1,000,000 mm short.
set -eu
. "$(dirname "$0")/helpers.sh"

printf '* below 1\n' > rules
printf 'box,position_mm,depth_mm\n1,0,0\n2,0,6000000\n' > blocks

# Pieces are 10 mm long, and take turns among these rocks. The one with this number doesn't fit.
log_pieces() {
  awk -v names="$1" -v loose="$2" 'BEGIN {
    count = split(names, rocks)
    print "box,position_mm,length_mm,rock,fits"
    for (i = 0; i < 500000; i++) print "1," i * 10 ",10," rocks[1 + i % count] "," (i == loose ? "n" : "y")
  }' > pieces
}

# Expects this exit code, and just these rows of lost core.
expect_lost() {
  expect_exit "$1" --rules rules --blocks blocks --pieces pieces --out table
  shift
  printf '%s\n' "$@" > expected
  grep ',lost,' table | diff expected -
  [ "$(grep -c ',piece,' table)" = 500000 ]
}

# Each piece takes 2 mm. The share of the 250,000th is halfway down, and goes to the deeper end.
log_pieces 'SST SH' 0
expect_lost 0 '1,lost,,,,,0,499998,499998,,' '1,lost,,,,,5499998,6000000,500002,,'

# Pieces of one rock are two to the rules, however many there are.
log_pieces 'SST sst' 100
expect_lost 0 '1,lost,,,,,1000,501000,500000,,' '1,lost,,,,,5500000,6000000,500000,,'

# A fitting piece after the last block closes the last open place.
log_pieces 'SST SH' -1
echo '2,0,10,SST,y' >> pieces
expect_lost 1 '1,lost,,,,,5000000,6000000,1000000,,broken_fit'
