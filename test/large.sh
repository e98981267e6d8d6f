#!/bin/sh
# Makes and reads a model that's 20 times its memory, with the built program, $PROGRAM. Removing and
# shifting are left to large_removals.sh and large_shifts.sh. The survey is a shuffled grid, where
# every cell is a tie, of a sloping plane, where every height is known.
set -eu
. "$(dirname "$0")/helpers.sh"

awk 'BEGIN {
  for (i = 0; i < 1000000; i++) {
    cell = i * 618031 % 1000000
    x = cell % 1000
    y = int(cell / 1000)
    printf "%d %d %.2f\n", 500000 + x, 5400000 + y, 100 + x / 10 - y / 20
  }
}' > grid

terrain create model
expect "$(terrain add model grid)" "1000000 added, 0 updated"
expect "$(terrain info model | head -n 2 | tr '\n' ' ')" "points 1000000 triangles 1996002 "
expect "$(terrain triangles model | wc -l | tr -d ' ')" 1996002
expect "$(terrain height model 500123.4 5400567.8)" 83.950

# The diagonal meets 1,000 points, and crosses a cell's diagonal between each two.
terrain section model 499990 5399990 501010 5401010 > section
expect "$(wc -l < section | tr -d ' ')" 1999
expect "$(tail -n 1 section)" "1426.941 500999.000 5400999.000 149.950"
expect "$(terrain section model 500000 5400000 500600 5400800 --step 500 | tail -n 1)" \
  "1000.000 500600.000 5400800.000 120.000"

# A model's own points can be piped back into it.
expect "$(terrain points model | terrain add model)" "0 added, 1000000 updated"

# At least two links in three stay in their page.
terrain check model > verdict
awk '$1 == "sound:" && 3 * $2 >= 2 * $4 { good = 1 } END { exit !good }' verdict

# Inserted in spatial order, two long transects would take billions of flips.
awk 'BEGIN { for (i = 0; i < 200000; i++) print i % 100000, int(i / 100000) * 100000, 1 }' > transects
terrain create banks
expect "$(terrain add banks transects)" "200000 added, 0 updated"
terrain check banks

# A base station beside a transect is a corner of every triangle, and is measured again and again.
awk 'BEGIN {
  for (i = 0; i < 400000; i++) {
    print i, 0, 1
    if (i % 4 == 0) print 500, 300, i
  }
}' > revisits
terrain create base
expect "$(timeout 60 "$PROGRAM" add base revisits)" "400001 added, 99999 updated"
expect "$(terrain height base 500 300)" 399996.000

# A survey whose lines end with carriage returns alone is one long line.
tr '\n' '\r' < grid > one_line
expect "$(terrain add banks one_line 2>&1)" \
  "terrain: line 1: a line has to end with a line feed, within 64 KiB"

# The least memory is enough to sort a survey of any length. The program itself takes about 2M.
awk 'BEGIN { for (i = 0; i < 3000000; i++) print i % 5, int(i / 5) % 5, i % 1000 }' > gauges
terrain create pond
expect "$(env time -q -o peak -f %M "$PROGRAM" --memory 8K add pond gauges)" \
  "25 added, 2999975 updated"
expect "$(terrain height pond 4 4)" 999.000
[ "$(cat peak)" -le 6144 ] || { echo "add took $(cat peak) KiB with --memory 8K"; exit 1; }

# With the default of 128M, `add` and `check` take over 70M.
expect_little_memory
