#!/bin/sh
# Whatever its path, a sound rules file is either used, or refused for that path and nothing else.
set -eu

printf 'box,position_mm,depth_mm\n1,0,0\n2,0,1000\n' > blocks
printf 'box,position_mm,length_mm,rock\n1,0,800,SST\n' > pieces

# Puts the rules in a folder whose name has these bytes, and expects them to be used or refused.
expect_rules() {
  folder=$(printf "a$2z")
  mkdir -p "$folder"
  echo '* above 1' > "$folder/rules"
  code=0
  "$PROGRAM" --rules "$folder/rules" --blocks blocks --pieces pieces > out 2> err || code=$?
  case $1 in
    used) [ "$code" = 0 ] && grep -q '^1,lost,,,,,0,200,' out && return ;;
    refused) [ "$code" = 2 ] && [ ! -s out ] && grep -q 'path has to be UTF-8' err && return ;;
  esac

  printf '%s: expected the rules to be %s, but got %s: %s\n' "$2" "$1" "$code" "$(cat err)"
  exit 1
}

for byte in $(seq 1 255); do
  if [ "$byte" = 10 ] || [ "$byte" -ge 128 ]; then outcome=refused; else outcome=used; fi
  expect_rules "$outcome" "\\$(printf %03o "$byte")"
done

# Characters of each size.
for bytes in '\303\251' '\357\277\275' '\360\237\252\250' '\364\217\277\277'; do
  expect_rules used "$bytes"
done

# One that's cut short, an overlong one, half of a UTF-16 pair, and the private U+10FEE9.
for bytes in '\342\202' '\300\257' '\355\240\200' '\364\217\273\251'; do
  expect_rules refused "$bytes"
done
