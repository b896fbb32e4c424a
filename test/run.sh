#!/bin/sh
# Runs the built program, $PROGRAM, on each sample catalog, and compares the whole sheet.
set -eu
project=$(dirname "$0")/..

expect_sheet() {
  code=0
  "$PROGRAM" ${3:-} "$project/samples/$1.po" > sheet || code=$?
  diff "$project/test/sheets/$1.txt" sheet
  [ "$code" = "$2" ] || { echo "$1: expected exit code $2, but got $code"; exit 1; }
}

for language in ar fr pl ru; do expect_sheet "$language" 0; done
expect_sheet broken 1
expect_sheet unfit 1 --problems-only
