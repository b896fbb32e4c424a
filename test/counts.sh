#!/bin/sh
# Asks for nearly as many counts as fit in one argument, largest first, at the end of the largest
# search, with the most forms.
set -eu

awk 'BEGIN {
  print "msgid \"\"\nmsgstr \"Plural-Forms: nplurals=100; plural=n % 100;\\n\""
  print "msgid \"%d file\"\nmsgid_plural \"%d files\""
  for (form = 0; form < 100; form++) print "msgstr[" form "] \"%d under " form "\""
}' > hundred.po

list=$(awk 'BEGIN { for (n = 10000000; n > 9984001; n--) printf "%d,", n; printf "%d", n }')
"$PROGRAM" --up-to 10000000 --counts "$list" hundred.po > sheet

awk '/ under [0-9]+$/ { print $(NF - 3), $(NF - 2), $NF }' sheet | sort -n > shown
awk 'BEGIN { for (n = 9984001; n <= 10000000; n++) print n, n, n % 100 }' | diff - shown
