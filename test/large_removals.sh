#!/bin/sh
# Removes and replaces a million points with the built program, $PROGRAM, in a model that's 20 times
# its memory, and compares what's left with a new model.
set -eu
. "$(dirname "$0")/helpers.sh"

# A command gets 40 s of processor time.
ulimit -t 40

# A grid of 1,000 by 1,000, which is OFFSET metres east of the origin.
grid() {
  awk -v offset="$1" 'BEGIN {
    for (i = 0; i < 1000000; i++) printf "%.1f %d %d\n", i % 1000 + offset, i / 1000, i % 97
  }'
}

grid 0 > first
terrain create model
terrain add model first

# The odd columns are taken out.
comb_outline > comb
expect "$(terrain points model --within comb | awk '$1 % 2 == 1 { n++ } END { print n, NR }')" \
  "500000 500000"
expect "$(terrain remove model --within comb)" "500000 removed"
terrain create even
awk '$1 % 2 == 0' first | terrain add even
expect "$(triangles_sum model)" "$(triangles_sum even)"

# Every side of this star crosses nearly every other. Going round it twice leaves only its sides.
awk 'BEGIN {
  for (i = 0; i < 10000; i++) {
    angle = i % 5000 * 2499 * 8 * atan2(1, 1) / 5000
    printf "%.3f %.3f\n", 500.123 + 900 * cos(angle), 500.456 + 900 * sin(angle)
  }
}' > star
terrain points model --within star > on_sides
[ "$(wc -l < on_sides)" -lt 1000 ] || { echo "the star is filled"; exit 1; }

# A new survey goes in the room that the old one leaves, even if it's somewhere else.
size=$(wc -c < model/terrain.mesh)
printf '0 0\n8000 0\n0 8000\n' > everything
expect "$(grid 5000.5 | terrain add model --replace everything)" \
  "1000000 added, 0 updated, 500000 removed"
[ "$(wc -c < model/terrain.mesh)" -le $((size + size / 10)) ] || { echo "the file grew"; exit 1; }
terrain check model

# A model's own points can be piped back, to take them out.
expect "$(terrain points model | terrain remove model)" "1000000 removed, 0 not found"
terrain check model

expect_little_memory
