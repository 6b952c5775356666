#!/bin/sh
# A rules file means what an editor shows, however its lines end and wherever its comments are.
set -eu
. "$(dirname "$0")/helpers.sh"

printf 'box,position_mm,depth_mm\n1,0,0\n2,0,2500\n' > blocks
printf 'box,position_mm,length_mm,rock\n1,0,600,SST\n1,600,600,COAL\n1,1200,600,SH\n' > pieces

# Each word of each rule shows in this table.
cat > expected <<'END'
run,kind,box,position_mm,rock,measured_mm,top_mm,bottom_mm,length_mm,expansion_mm,problem
1,piece,1,0,SST,600,0,600,600,0,
1,lost,,,,,600,800,200,,
1,piece,1,600,COAL,600,800,1400,600,0,
1,lost,,,,,1400,1650,250,,
1,piece,1,1200,SH,600,1650,2250,600,0,
1,lost,,,,,2250,2500,250,,
END

# If a check fails, this shows the rules that it failed on.
trap '[ $? = 0 ] || od -c rules' EXIT

# Writes three lines, each with $between after it, and then the last rule with $end after it.
write_rules() { printf "# The site.$between* below 1${between}COAL around 2$between$1$end" > rules; }

for ending in '\n' '\r\n' '\r'; do
  for comment in '' ' \t' '#' ' # SST above 9'; do
    for end in '' "$ending" "$comment"; do
      # Besides plain lines, try a blank one after each, and a comment that has another ending.
      for more in '' "$ending" '#\n' '#\r\n' '#\r'; do
        between=$comment$ending$more

        write_rules 'SH above 4 150'
        expect_exit 0 --rules rules --blocks blocks --pieces pieces
        diff expected out

        if [ -z "$more" ]; then line=4; else line=7; fi
        write_rules 'SH beside 4 150'
        expect_exit 2 --rules rules --blocks blocks --pieces pieces
        expect_text err "line $line: the place"
      done
    done
  done
done

# An editor on Windows begins the file with a byte-order mark. A comment or a rule may come first.
for start in '' '\357\273\277'; do
  for ending in '\n' '\r\n' '\r'; do
    for first in "# The site.$ending* below 1" '* below 1 # any other'; do
      printf "$start$first${ending}COAL around 2${ending}SH above 4 150$ending" > rules
      expect_exit 0 --rules rules --blocks blocks --pieces pieces
      diff expected out
    done
  done
done
