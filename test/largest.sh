#!/bin/sh
# Runs the largest search, with the most forms, on a rule that never repeats and that breaks at the
# very last count.
set -eu

cat > irregular.po <<'END'
msgid ""
msgstr "Plural-Forms: nplurals=100; plural=n == 10000000 ? 100 : n * n / 10000019 % 100;\n"
END

code=0
"$PROGRAM" --up-to 10000000 irregular.po > sheet || code=$?
test "$code" = 1
grep -qF 'The smallest count that breaks the rule is 10000000: it gives form 100' sheet
test "$(grep -c 'such as' sheet)" = 100
