#!/bin/sh
# Every command of the built program, $PROGRAM, exits with 3 if its output can't be written.
set -eu

printf '0 0 1\n4 0 2\n0 3 3\n' > survey
"$PROGRAM" create model

for command in "add model survey" "height model 1 1" "section model 0 0 1 1" "points model" \
  "triangles model" "info model" "check model" "points model --within survey" \
  "add model survey --replace survey" "remove model --within survey" "remove model survey" \
  "shift model 1 1 1"; do
  code=0
  "$PROGRAM" $command > /dev/full || code=$?
  [ "$code" = 3 ] || { echo "'$command' exited with $code"; exit 1; }
done
