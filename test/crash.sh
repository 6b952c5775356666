#!/bin/sh
# Crashes the real rules library, which only the built program can survive.
set -eu
. "$(dirname "$0")/helpers.sh"

printf 'COAL around 6\n* below 1\n' > rules
printf 'box,position_mm,depth_mm\n' > blocks
for box in 1 2 3 4 5 6 7 8; do echo "$box,0,${box}000" >> blocks; done
cat > pieces <<'END'
box,position_mm,length_mm,rock
1,0,800,SST?
2,0,800,COAL
3,0,400,COAL
3,400,400,
4,0,800,SANDSTONE
5,0,800,COAL
6,0,1000,SH/SST
7,0,800,GRÈS
END
cat > expected <<'END'
run,kind,box,position_mm,rock,measured_mm,top_mm,bottom_mm,length_mm,expansion_mm,problem
1,uncorrected,1,0,SST?,800,,,,,library_failed
2,lost,,,,,2000,2100,100,,
2,piece,2,0,COAL,800,2100,2900,800,0,
2,lost,,,,,2900,3000,100,,
3,uncorrected,3,0,COAL,400,,,,,library_failed
3,uncorrected,3,400,,400,,,,,library_failed
4,uncorrected,4,0,SANDSTONE,800,,,,,library_failed
5,lost,,,,,5000,5100,100,,
5,piece,5,0,COAL,800,5100,5900,800,0,
5,lost,,,,,5900,6000,100,,
6,piece,6,0,SH/SST,1000,6000,7000,1000,0,
7,uncorrected,7,0,GRÈS,800,,,,,library_failed
END
cat > expected_report <<'END'
reconcile: not corrected: run 1 (box 1, 1000 to 2000 mm): the rules library failed on the rock codes "SST?"
reconcile: not corrected: run 3 (box 3, 3000 to 4000 mm): the rules library failed on the rock codes "COAL", ""
reconcile: not corrected: run 4 (box 4, 4000 to 5000 mm): the rules library failed on the rock codes "SANDSTONE"
reconcile: not corrected: run 7 (box 7, 7000 to 8000 mm): the rules library failed on the rock codes "GRÈS"
reconcile: corrected 3 of 7 runs, with 400 mm of lost core and 0 mm of expansion
END

# Each crash costs one run, be it the first, the last or one straight after another.
expect_exit 1 --rules rules --blocks blocks --pieces pieces
diff expected out
grep '^reconcile:' err | diff expected_report -

# The pieces come through a pipe, which the program opens after it has loaded the rules. So the
# command in $1 runs between that load and the first crash.
expect_stop_after() {
  printf 'COAL around 6\n* below 1\n' > rules
  echo 'the last table' > table
  rm -f pipe
  mkfifo pipe
  timeout 60 sh -c "{ $1; cat pieces; } > pipe" &
  expect_exit 2 --rules rules --blocks blocks --pieces pipe --out table
  wait
  grep -q 'rules changed during the batch' err || fail "$1: it didn't say why it stopped"
  [ "$(cat table)" = 'the last table' ] || fail "$1: the old table was replaced"
}

expect_stop_after 'echo "* above 1" > rules'
expect_stop_after 'echo "* above 1" > new; mv new rules'
expect_stop_after 'echo nonsense > rules'
expect_stop_after 'rm rules'

# A change that keeps the file's size and its bytes, and only swaps two of them.
expect_stop_after 'printf "COAL around 1\n* below 6\n" > rules'
