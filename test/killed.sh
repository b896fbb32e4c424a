#!/bin/sh
# Kills the Python that's evaluating the rule, as a machine that's out of memory might.
set -eu
project=$(dirname "$0")/..
if [ ! -r /proc/self/stat ] || ! command -v pgrep > /dev/null; then
  echo "it needs /proc and pgrep" > "$SKIP_FILE"
  exit 0
fi

# Prints a process's children, and theirs.
descendants() {
  for child in $(pgrep -P "$1"); do echo "$child"; descendants "$child"; done
}

# Prints the first of those that has computed for half a second, which only the search does.
busy_python() {
  for child in $(descendants "$1"); do
    awk '$14 >= 50 { print $1 }' "/proc/$child/stat" 2> /dev/null || true
  done | head -n 1
}

"$PROGRAM" --up-to 10000000 "$project/samples/ar.po" > sheet 2> errors &
program=$!
python=
while [ -z "$python" ] && kill -0 "$program"; do
  sleep 0.05
  python=$(busy_python "$program")
done

kill -KILL "$python"
code=0
wait "$program" || code=$?
echo "plurals: the rule couldn't be evaluated, because Python stopped" | diff - errors
test "$code" = 2
test ! -s sheet
