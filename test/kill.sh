#!/bin/sh
# Kills the built program, $PROGRAM, while it's overwriting pages, and checks what's left.
set -eu

# Prints COUNT scattered points, for a SEED.
survey() {
  awk -v count="$1" -v seed="$2" 'BEGIN {
    srand(seed)
    for (i = 0; i < count; i++) printf "%.3f %.3f %.3f\n", rand() * 5000, rand() * 5000, rand() * 99
  }'
}

mesh_sum() { cksum < "$1/terrain.mesh"; }

survey 30000 1 > first
survey 150000 2 > second
"$PROGRAM" create before
"$PROGRAM" add before first
cp -r before after
"$PROGRAM" add after second --memory 256K

undone=0
for delay in 0 0.02 0.05 0.1 0.2; do
  rm -rf model
  cp -r before model
  "$PROGRAM" add model second --memory 256K &
  adder=$!
  while [ ! -e model/terrain.journal ] && kill -0 "$adder" 2> /dev/null; do sleep 0.01; done
  sleep "$delay"
  kill -9 "$adder" 2> /dev/null || true
  wait "$adder" || true

  # A kill just after the commit leaves a journal too, but only a journal can bring back `before`.
  had_journal=$([ -e model/terrain.journal ] && echo yes || echo no)
  "$PROGRAM" check model
  if [ "$had_journal" = yes ] && [ "$(mesh_sum model)" = "$(mesh_sum before)" ]; then
    undone=$((undone + 1))
  elif [ "$(mesh_sum model)" != "$(mesh_sum after)" ]; then
    echo "the model is neither as it was before the add, nor as it is after"
    exit 1
  fi
done

[ "$undone" -gt 0 ] || { echo "no kill came before the commit"; exit 1; }
