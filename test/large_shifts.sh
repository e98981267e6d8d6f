#!/bin/sh
# Shifts a million points with the built program, $PROGRAM, in a model that's 20 times its memory,
# and compares the result with a new model.
set -eu
. "$(dirname "$0")/helpers.sh"

# A command gets 40 s of processor time.
ulimit -t 40

awk 'BEGIN { for (i = 0; i < 1000000; i++) print i % 1000, int(i / 1000), i % 97 }' > grid
terrain create model
terrain add model grid
before=$(cksum < model/terrain.mesh)

# The whole model goes to the limits, and comes back to the byte.
expect "$(terrain shift model 999999001 -1000000000 -0.001)" "1000000 moved"
expect "$(terrain height model 1000000000 -1000000000)" 28.999
terrain check model
expect "$(terrain shift model 0.001 0 0 2>&1 | grep -c range)" 1
expect "$(ls model)" terrain.mesh
expect "$(terrain shift model -999999001 1000000000 0.001)" "1000000 moved"
expect "$(cksum < model/terrain.mesh)" "$before"

# The odd columns are raised, and then each lands on the next. Then half of each lands on a column
# that stays.
comb_outline > comb
expect "$(terrain shift model 0 0 1 --within comb)" "500000 moved"
expect "$(terrain shift model 2 0 0 --within comb)" "500000 moved"
expect "$(terrain shift model -1 500 2 --within comb)" "499000 moved, 249500 updated"
terrain create fresh
{
  awk '$1 % 2 == 0 { print } $1 == 999 { print 1001, $2, $3 + 1 }' grid
  awk '$1 % 2 == 1 && $1 < 999 { print $1 + 1, $2 + 500, $3 + 3 }' grid
} | terrain add fresh
expect "$(triangles_sum model)" "$(triangles_sum fresh)"
terrain check model

expect_little_memory
