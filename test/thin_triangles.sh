#!/bin/sh
# Looks for a survey's points among long, thin triangles, with the built program, $PROGRAM. Neither a
# replacement nor a removal may take over twice as long as clearing the model and then adding to it.
set -eu
. "$(dirname "$0")/helpers.sh"

# This notes a command's processor time in `seconds`, since other scripts run at the same time.
timed() { env time -q -a -o seconds -f %U "$PROGRAM" "$@"; }
take_seconds() { awk '{ sum += $1 } END { print sum }' seconds; rm seconds; }

expect_in_time() {
  took=$(take_seconds)
  echo "$1 took $took s, against $pair s"
  awk -v took="$took" -v pair="$pair" 'BEGIN { exit took > 2 * pair }'
}

# Takes the files of a model's points and of a survey, which have no location in common.
compare() {
  old=$(($(wc -l < "$1")))
  new=$(($(wc -l < "$2")))
  rm -rf model twin
  "$PROGRAM" create model
  expect "$("$PROGRAM" add model "$1")" "$old added, 0 updated"
  cp -r model twin

  expect "$(timed remove twin --within all)" "$old removed"
  expect "$(timed add twin "$2")" "$new added, 0 updated"
  pair=$(take_seconds)

  expect "$(timed remove model "$2")" "0 removed, $new not found"
  expect_in_time "$1: remove"
  expect "$(timed add model "$2" --replace all)" "$new added, 0 updated, $old removed"
  expect_in_time "$1: add --replace"
}

printf '%s\n' '-1 -1' '2001 -1' '2001 2001' '-1 2001' > all
awk 'BEGIN { for (i = 0; i < 1000000; i++) print i % 1000 + 0.5, int(i / 1000) + 0.5, 3 }' > grid
awk 'BEGIN {
  for (i = 0; i < 1000000; i++) printf "%.3f %d 5\n", int(i / 2) * 0.002, i % 2 * 1000
}' > transects
compare transects grid

# The triangles may lie any way, or fan out, and the survey may be much sparser than the model.
awk 'BEGIN { for (i = 0; i < 40000; i++) print i % 200 * 5 + 0.5, int(i / 200) * 5 + 0.5, 3 }' > sparse
shape() { awk "BEGIN { for (i = 0; i < 400000; i++) printf \"%.3f %.3f 5\\n\", $1, $2 }"; }
shape 'i % 2 * 1000' 'i / 400' > northward
shape 'i / 800 + i % 2 * 500.1' 'i / 800 + (1 - i % 2) * 500.1' > slanted
shape '500 + 499.9 * cos(i / 63662)' '500 + 499.9 * sin(i / 63662)' > ring
shape 'i ? i / 400 : 500' 'i ? 0 : 1000' > base_station
for points in northward slanted ring base_station; do compare $points sparse; done
