#!/bin/sh
# Runs the built program, $PROGRAM, on each sample catalog, and compares the whole sheet.
set -eu
project=$(dirname "$0")/..

# Takes the sample, the exit code, any options, and the sheet's name if it isn't the sample's.
expect_sheet() {
  code=0
  "$PROGRAM" ${3:-} "$project/samples/$1.po" > sheet || code=$?
  diff "$project/test/sheets/${4:-$1}.txt" sheet
  [ "$code" = "$2" ] || { echo "$1: expected exit code $2, but got $code"; exit 1; }
}

for language in ar fr pl ru; do expect_sheet "$language" 0; done
expect_sheet broken 1
expect_sheet unfit 1 --problems-only
expect_sheet pl 0 '--counts 1,12,1022' pl-counts
