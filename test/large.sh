#!/bin/sh
# Reconciles a hole far larger than any that has been drilled: 60 km, in 20,000 runs of 25 pieces.
# The library crashes on every hundredth run.
set -eu
. "$(dirname "$0")/helpers.sh"

printf 'COAL around 6\nCLAY above 3\nSH below 2 15\nGR below 0\n* below 1\n' > rules
awk 'BEGIN {
  split("COAL CLAY SH GR SST", rocks)
  print "box,position_mm,depth_mm" > "blocks"
  print "box,position_mm,length_mm,rock" > "pieces"
  for (run = 1; run <= 20001; run++) print run ",0," (run - 1) * 3000 > "blocks"
  for (run = 1; run <= 20000; run++) for (i = 0; i < 25; i++) {
    if (run % 100 == 0) print run "," i * 250 ",100,SST?" > "pieces"
    else print run "," i * 250 "," 1 + int(rand() * 230) "," rocks[1 + int(rand() * 5)] > "pieces"
  }
}'

expect_exit 1 --rules rules --blocks blocks --pieces pieces --out table
expect_text err 'corrected 19800 of 20000 runs'

# Every piece is there, in order.
awk -F, 'NR > 1 && $2 != "lost" { print $3 "," $4 "," $6 "," $5 }' table > printed
tail -n +2 pieces | cmp - printed

# The rows of each corrected run fill it exactly.
awk -F, '
  function fail(why) { print why; exit 1 }
  NR == 1 || $2 == "uncorrected" { next }
  !($1 in reached) { reached[$1] = ($1 - 1) * 3000 }
  $7 != reached[$1] || $8 < $7 || $9 != $8 - $7 { fail("misplaced: " $0) }
  { reached[$1] = $8 }
  END {
    for (run = 1; run <= 20000; run++) {
      if (run % 100 != 0 && reached[run] != run * 3000) fail("run " run " is not full")
    }
  }
' table

# Each run that crashed is reported, and no other.
sed -n 's/^reconcile: not corrected: run \([0-9]*\) .*/\1/p' err > reported
awk 'BEGIN { for (run = 100; run <= 20000; run += 100) print run }' | cmp - reported

# The summary's totals are what the logged lengths of the other runs come to.
awk -F, '
  NR > 1 && $1 % 100 != 0 { measured[$1] += $3 }
  END {
    for (run in measured) {
      if (measured[run] < 3000) lost += 3000 - measured[run]
      else expansion += measured[run] - 3000
      if (measured[run] < 1500 || measured[run] > 3600) flagged++
    }
    printf "reconcile: corrected 19800 of 20000 runs, "
    printf "with %d mm of lost core and %d mm of expansion, ", lost, expansion
    printf "and flagged %d runs\n", flagged
  }
' pieces > summary
tail -n 1 err | diff summary -

# The crashes changed no other run: each has the rows that it gets in a batch with no crash.
sed 's/SST?/SST/' pieces > mended
expect_exit 1 --rules rules --blocks blocks --pieces mended --out calm_table  # Some runs are flagged.
expect_text err 'corrected 20000 of 20000 runs'
awk -F, 'NR > 1 && $1 % 100 != 0' calm_table > calm_rows
awk -F, 'NR > 1 && $1 % 100 != 0' table | cmp calm_rows -

# If the last run is at the surface, it conflicts with all but run 1, which crosses its blocks, and
# run 19,999, which goes backward.
awk -F, -v OFS=, '$1 == 20000 { $3 = 1 } $1 == 20001 { $3 = 2 } { print }' blocks > slipped
expect_exit 1 --rules rules --blocks slipped --pieces mended --out table
[ "$(grep -c 'run 20000 is later in the boxes, but shallower$' err)" = 19997 ]
[ "$(grep -c ',,,,,blocks_out_of_order$' table)" = 500000 ]

# A bad byte is found even at the very end.
{ cat mended; printf '20000,9000,10,30\260\n'; } > latin
expect_exit 2 --rules rules --blocks blocks --pieces latin --out table
expect_text err "latin: it isn't UTF-8 text on line 500002,"
