#!/bin/sh
# Kills the built program, $PROGRAM, while it's overwriting pages, and checks what's left.
set -eu

# Prints COUNT scattered points, for a SEED.
survey() {
  awk -v count="$1" -v seed="$2" 'BEGIN {
    srand(seed)
    for (i = 0; i < count; i++) printf "%.3f %.3f %.3f\n", rand() * 5000, rand() * 5000, rand() * 99
  }'
}

mesh_sum() { cksum < "$1/terrain.mesh"; }

survey 30000 1 > first
survey 150000 2 > second
"$PROGRAM" create before
"$PROGRAM" add before first

# Takes a command, and its arguments after the model.
kill_during() {
  command=$1
  shift
  rm -rf after
  cp -r before after
  "$PROGRAM" "$command" after "$@" --memory 256K

  undone=0
  for delay in 0 0.02 0.05 0.1 0.2; do
    rm -rf model
    cp -r before model
    "$PROGRAM" "$command" model "$@" --memory 256K &
    changer=$!
    while [ ! -e model/terrain.journal ] && kill -0 "$changer" 2> /dev/null; do sleep 0.01; done
    sleep "$delay"
    kill -9 "$changer" 2> /dev/null || true
    wait "$changer" || true

    # A kill just after the commit leaves a journal too, but only a journal can bring back `before`.
    had_journal=$([ -e model/terrain.journal ] && echo yes || echo no)
    "$PROGRAM" check model
    if [ "$had_journal" = yes ] && [ "$(mesh_sum model)" = "$(mesh_sum before)" ]; then
      undone=$((undone + 1))
    elif [ "$(mesh_sum model)" != "$(mesh_sum after)" ]; then
      echo "the model is neither as it was before the $command, nor as it is after"
      exit 1
    fi
  done

  [ "$undone" -gt 0 ] || { echo "no kill came before the commit"; exit 1; }
}

printf '0 0\n5000 0\n5000 5000\n2500 3000\n0 5000\n' > reach
kill_during add second
kill_during add second --replace reach
kill_during remove first
kill_during remove --within reach
kill_during shift 1000 -0.5 2
kill_during shift 1000 -0.5 2 --within reach
