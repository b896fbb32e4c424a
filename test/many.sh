#!/bin/sh
# Picks the one faulty message out of a large catalog, with a count that's the largest search's last.
set -eu

awk 'BEGIN {
  print "msgid \"\"\nmsgstr \"Plural-Forms: nplurals=2; plural=n % 10000000 != 0;\\n\""
  for (at = 0; at <= 20000; at++) {
    print "msgid \"%d file " at "\"\nmsgid_plural \"%d files " at "\""
    print "msgstr[0] \"" (at == 20000 ? "no" : "%d") " a\"\nmsgstr[1] \"%d b\""
  }
}' > many.po

code=0
"$PROGRAM" --problems-only --up-to 10000000 many.po > sheet || code=$?
test "$code" = 1
test "$(grep -c '^Line ' sheet)" = 1
tail -n 4 sheet > ending
diff - ending <<'END'
Left out: 20,000 messages with no problems.

1 problem
  - Form 0 of the message on line 80003 leaves out the count, so it reads the same for 0 and 10000000.
END
