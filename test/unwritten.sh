#!/bin/sh
# A sheet that can't be written gives exit code 2, whether or not it lists problems.
set -eu
project=$(dirname "$0")/..
[ -c /dev/full ] || { echo "there's no /dev/full" > "$SKIP_FILE"; exit 0; }

for sample in pl broken; do
  code=0
  "$PROGRAM" --up-to 1000 "$project/samples/$sample.po" > /dev/full 2> errors || code=$?
  test "$code" = 2
  grep -qF 'plurals: the sheet is incomplete' errors
done
