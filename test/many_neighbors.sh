#!/bin/sh
# Removes points that have very many neighbors, with the built program, $PROGRAM.
set -eu
. "$(dirname "$0")/helpers.sh"

# A command gets 40 s of processor time.
ulimit -t 40

terrain create model

# A base station has 400,000 neighbors, in the middle of a square or beside a transect.
awk 'BEGIN {
  n = 50000
  for (i = -n; i < n; i++) printf "%d %d 1\n%d %d 2\n%d %d 3\n%d %d 4\n", i, -n, n, i, -i, n, -n, -i
}' > square
awk 'BEGIN { for (i = 0; i < 400000; i++) print i, 300, 1 }' > transect
for survey in square transect; do
  { cat $survey; echo 0 0 9; } | terrain add model
  expect "$(echo 0 0 | terrain remove model)" "1 removed, 0 not found"
  terrain check model
  expect "$(terrain remove model $survey)" "400000 removed, 0 not found"
done

# Removed in spatial order, two long transects would take billions of flips.
awk 'BEGIN { for (i = 0; i < 200000; i++) print i % 100000, int(i / 100000) * 100000, 1 }' > banks
terrain add model banks
expect "$(terrain remove model banks)" "200000 removed, 0 not found"

expect_little_memory
