#!/bin/sh
# Kills the built program, $PROGRAM, while it's overwriting pages, and checks what's left.
set -eu

# Prints COUNT scattered points, for a SEED.
survey() {
  awk -v count="$1" -v seed="$2" 'BEGIN {
    srand(seed)
    for (i = 0; i < count; i++) printf "%.3f %.3f %.3f\n", rand() * 5000, rand() * 5000, rand() * 99
  }'
}

mesh_sum() { cksum < "$1/terrain.mesh"; }

survey 30000 1 > first
survey 150000 2 > second
"$PROGRAM" create before
"$PROGRAM" add before first
cp -r before after
"$PROGRAM" add after second --memory 256K

undone=0
for delay in 0 0.02 0.05 0.1 0.2; do
  rm -rf model
  cp -r before model
  "$PROGRAM" add model second --memory 256K &
  adder=$!
  while [ ! -e model/terrain.journal ] && kill -0 "$adder" 2> /dev/null; do sleep 0.01; done
  sleep "$delay"
  kill -9 "$adder" 2> /dev/null || true
  wait "$adder" || true

  expected=after
  if [ -e model/terrain.journal ]; then
    expected=before
    undone=$((undone + 1))
  fi

  "$PROGRAM" check model
  [ "$(mesh_sum model)" = "$(mesh_sum $expected)" ] || { echo "not as $expected the add"; exit 1; }
done

[ "$undone" -gt 0 ] || { echo "no kill came before the commit"; exit 1; }
