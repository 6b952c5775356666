#!/bin/sh
# Tests the output and exit codes of the built program.
set -eu
. "$(dirname "$0")/helpers.sh"

printf 'COAL around 6\n' > rules
printf 'box,position_mm,depth_mm\n1,0,5000\n1,900,6000\n' > blocks
printf 'box,position_mm,length_mm,rock\n1,0,800,COAL\n' > pieces
cat > expected <<'END'
run,kind,box,position_mm,rock,measured_mm,top_mm,bottom_mm,length_mm,expansion_mm,problem
1,lost,,,,,5000,5100,100,,
1,piece,1,0,COAL,800,5100,5900,800,0,
1,lost,,,,,5900,6000,100,,
END

expect_exit 0 --rules rules --blocks blocks --pieces pieces
diff expected out

expect_exit 0 --rules rules --blocks blocks --pieces pieces --out table
diff expected table

printf 'SST below 1\n' > other
expect_exit 1 --rules other --blocks blocks --pieces pieces
expect_text out '1,uncorrected,1,0,COAL,800,,,,,no_rule'
expect_text err 'run 1 (box 1, 5000 to 6000 mm): there'\''s no rule for the rock code "COAL"'

# A rules file that takes the library more than one read.
awk 'BEGIN { for (i = 0; i < 5000; i++) print "R" i, "above 1"; print "COAL around 6" }' > many
expect_exit 0 --rules many --blocks blocks --pieces pieces
diff expected out

expect_exit 2 --rules missing --blocks blocks --pieces pieces
expect_text err 'missing: No such file or directory'

printf 'COAL around 6\n\000SST below 1\n' > binary
expect_exit 2 --rules binary --blocks blocks --pieces pieces
expect_text err "binary: it isn't a text file"

expect_exit 2 --rules rules --blocks blocks --pieces pieces --out ./rules
expect_text rules 'COAL around 6'

expect_exit 2 --rules rules --blocks blocks --pieces pieces --out missing/table
expect_text err 'no such file or folder'

expect_exit 0 --help
expect_text out '--min-gap MM'
