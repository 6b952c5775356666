#!/bin/sh
# Whatever its path, a sound rules file is either used, or refused for that path and nothing else.
set -eu
. "$(dirname "$0")/helpers.sh"

printf 'box,position_mm,depth_mm\n1,0,0\n2,0,1000\n' > blocks
printf 'box,position_mm,length_mm,rock\n1,0,800,SST\n' > pieces
cat > expected <<'END'
run,kind,box,position_mm,rock,measured_mm,top_mm,bottom_mm,length_mm,expansion_mm,problem
1,lost,,,,,0,200,200,,
1,piece,1,0,SST,800,200,1000,800,0,
END

expect_used() {
  expect_exit 0 --rules "$1" --blocks blocks --pieces pieces
  diff expected out
}

# The message says that the path has to be UTF-8, unless other words are given.
expect_refused() {
  expect_exit 2 --rules "$1" --blocks blocks --pieces pieces
  expect_no_output
  expect_text err "${2:-path has to be UTF-8}"
}

# Puts the rules in a folder whose name has these bytes, and expects them to be used or refused.
expect_rules() {
  folder=$(printf "a$2z")
  mkdir -p "$folder"
  echo '* above 1' > "$folder/rules"
  "expect_$1" "$folder/rules"
}

for byte in $(seq 1 255); do
  if [ "$byte" = 10 ] || [ "$byte" -ge 128 ]; then outcome=refused; else outcome=used; fi
  expect_rules "$outcome" "\\$(printf %03o "$byte")"
done

# Characters of each size.
for bytes in '\303\251' '\357\277\275' '\360\237\252\250' '\364\217\277\277'; do
  expect_rules used "$bytes"
done

# One that's cut short, an overlong one, half of a UTF-16 pair, and the private U+10FEE9.
for bytes in '\342\202' '\300\257' '\355\240\200' '\364\217\273\251'; do
  expect_rules refused "$bytes"
done

echo '* above 1' > rules
ln -s rules link
expect_used link

# A folder named café in Latin-1. A link is a way round its name.
latin=$(printf 'caf\351')
mkdir "$latin"
cp rules "$latin"
expect_refused "$latin/rules"
ln -s "$latin" cafe
expect_used cafe/rules

# Rules that come through a pipe couldn't be loaded again after a crash, so they're refused.
cat rules | expect_refused /dev/stdin 'the rules must be in an ordinary file'

mkfifo piped_rules
timeout 60 sh -c 'cat rules > piped_rules' &
writer=$!
expect_refused piped_rules 'piped_rules: the rules must be in an ordinary file'
kill "$writer" 2> /dev/null || true
wait

# Even an ordinary file is refused under /dev.
expect_refused /dev/stdin '/dev' < rules
