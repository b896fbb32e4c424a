#!/bin/sh
# Runs the built program, $PROGRAM, with the Python that ships beside it.
set -eu

cat > de.po <<'END'
msgid ""
msgstr "Plural-Forms: nplurals=2; plural=n != 1;\n"

msgid "%d file"
msgid_plural "%d files"
msgstr[0] "%d Datei"
msgstr[1] "%d Dateien"
END

"$PROGRAM" de.po > sheet
grep -qF 'every count from 0 to 3,000,000' sheet
grep -qF 'No problems found.' sheet
