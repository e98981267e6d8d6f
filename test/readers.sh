#!/bin/sh
# Starts readers of the built program, $PROGRAM, side by side straight after a kill. Each prints more
# than a pipe holds, and `paste` takes a line from each in turn, so none can end before all have begun.
set -eu

awk 'BEGIN { for (i = 0; i < 10000; i++) print i % 100, int(i / 100), i % 7 }' > grid
"$PROGRAM" create model
"$PROGRAM" add model grid
mkfifo 10 20 30 40

killed=0
for try in $(seq 40); do
  "$PROGRAM" shift model 0 0 1 --memory 8K &
  changer=$!
  while [ ! -e model/terrain.journal ] && kill -0 "$changer" 2> /dev/null; do sleep 0.005; done
  kill -9 "$changer" 2> /dev/null || true
  wait "$changer" 2> /dev/null || true
  if [ -e model/terrain.journal ]; then killed=$((killed + 1)); fi

  for y in 10 20 30 40; do "$PROGRAM" section model 0 $y 99 $y --step 0.01 > $y & done
  rows=$(timeout 30 paste 10 20 30 40 | awk 'NF == 16 { n++ } END { print n + 0 }')
  wait
  [ "$rows" = 9901 ] || { echo "the readers hung or failed in try $try"; exit 1; }
done

[ "$killed" -gt 0 ] || { echo "no kill left a journal"; exit 1; }
