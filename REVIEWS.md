# Reviews

## 2027-01-06, of 81b5f96
One small bug. I found none in `--counts`, the forms' counts or the smallest count that breaks a rule.

### What I tried
- 600 drawn rules and catalogs against Python's gettext, with and without `--counts` and `--problems-only`, and about 50 odd command lines.
- 2,564 installed catalogs, searching to 3,000. Three got no sheet, each for a malformed Plural-Forms. I read the 23 warnings about sentences, and all were true.
- Real catalogs converted to legacy charsets, escaped and rewrapped by msgconv, which gave the same sheets.
- About 50 odd messages, accept lines and rules, with `msgfmt --check-format` beside them.
- A catalog cut short at every byte, doubled, piped in, reached through a link, and in UTF-16. Also a .mo file, and the program's own sheet.
- 50,000 messages (3 s), and irregular 100-form rules searched to 10,000,000 (7 to 16 s).

### Bugs
**1. The count overwrites the start of a placeholder such as `%0.1f`, so the sheet shows a sentence that no user would see.** Run `tmp/main --counts 1,12` on:

```text
msgid ""
msgstr "Plural-Forms: nplurals=2; plural=n != 1;\n"

#, c-format
msgid "One hour"
msgid_plural "%0.1f hours"
msgstr[0] "Eine Stunde"
msgstr[1] "%0.1f Stunden"
```

- **Right answer:** `%0.1f Stunden` beside 12, as when the singular is "%0.1f hour". NOTES.md says that the count is filled in as plain digits, and that other placeholders stay as they're written. README.md lets the guess pick the wrong placeholder or none, but not part of one.
- **What it did:** it printed `12.1f Stunden`, and "No problems found". "One byte" / "0x%02x bytes" likewise gives `0x12x Bytes`. It happens without `--counts` too.
- **It also gives a false warning.** With `msgstr[1] "%.1f Stunden"` it says that form 1 "leaves out the count, so it reads the same for 0 and 2", and exits with 1. README.md says that widths don't matter, and msgfmt accepts the catalog.

### For the owner to decide
Each of these follows from a gap that README.md or NOTES.md names. The likeliest to hurt come first.

1. **A mistyped placeholder passes in a form that only one count chooses.** For "{n} file", Spanish form 0 `{número} archivo` gets "No problems found". So do `%(número)d archivo` and `%(n) archivo` for "%(n)d file". msgfmt refuses all three.
2. **A placeholder that the program doesn't know also upsets those that it does.** For "%S has %d files", the valid `%2$d Dateien in %1$S` isn't filled in, and is said to have "%2$d, which the original doesn't". The swapped `%d Dateien in %S`, which msgfmt refuses, passes. GCC's `%qD` and printf's `% d` get the same false warning.
3. **Under `qt-plural-format`, `%1` isn't compared.** For "%n files in %1", both `%n Datei` and `%n Dateien in %2` pass.
4. **If the guess picks no count, the warnings go wrong both ways.** French form 0 `Un fichier` for "{{count}} files" reads the same for 0 and 1 with no warning, though rule 10 in NOTES.md has no such exception. German form 0 `Einer übrig` for "%s left" / "%s left" is fine, but "leaves out %s".
5. **A plain percent sign can be taken for a placeholder,** even under `no-c-format`. Hungarian `10%-os kupon` for "Coupon for 10% off" is said to have `%-o`.
6. **Where GNU gettext differs from Python, the sheet doesn't say so.** With `n - 5 < 0`, the sheet has form 1 for 1, and GNU's ngettext gives form 0. With two Plural-Forms, `n != 1` and then `n > 1`, the sheet has form 0 for 0, and ngettext gives form 1.
7. **A second `--counts` silently replaces the first.** `--counts 1 --counts 2` lists only 2, and `--counts x --counts 1` gets a sheet.
8. **A file from which nothing was read exits with 0.** That's so for an empty one, and for samples/broken.po with bare carriage returns for line ends, which is one long comment to msgfmt too. The sheet does say that there are no plural messages.

## 2027-01-06, of c36c815
Three small bugs, each on uncommon input or in a rare event. The code is the same as in the review above, so its findings still stand. I found nothing wrong with the forms' counts, the patterns or the examples.

### What I tried
- The real rules of 14 more languages, such as Cornish, Breton, Manx and Hebrew, reading each pattern and its examples. Also rules at Python's limits of length and depth.
- The filled sentences of 928 installed catalogs with plural messages, reading those where the guess has a choice.
- About 30 messages with translators' idioms and other frameworks' placeholders, with `msgfmt --check-format` beside them. Also a catalog after `msgmerge`.
- 54 charset names, and Shift JIS and Big5 in the header itself.
- Python killed or stalled during a search, a stray gettext.py, an empty environment, closed streams, no main.foreign, and 24 runs at once.
- A 330 MB catalog (11 s), 50,000 strings with escapes, 200,000 comments with stray bytes, and 1,000 `--counts` for 2,000 messages (3 s or less each).

### Bugs
**1. The count is filled into `%.0s`, which prints nothing, and a form that hides the count that way isn't warned of.** Python's `%` refuses an unused argument, so `%.0s` is how a translator leaves the count out. Run `tmp/main` on:

```text
msgid ""
msgstr "Plural-Forms: nplurals=2; plural=n > 1;\n"

#, python-format
msgid "%s file"
msgid_plural "%s files"
msgstr[0] "Un fichier%.0s"
msgstr[1] "%s fichiers"
```

- **Right answer:** a warning that form 0 "leaves out the count, so it reads the same for 0 and 1", and exit code 1, as for a plain `Un fichier`. That's rule 10 in NOTES.md: msgfmt accepts the catalog, and Python prints `Un fichier` for both counts. The sheet shouldn't put a number in that sentence. NOTES.md sets aside a placeholder's width and grouping, but this is its precision.
- **What it did:** it printed `Un fichier0` and `Un fichier1`, said "No problems found", and exited with 0. `%(count).0s` does the same. None of the installed catalogs has this idiom.

**2. The count is filled into a date's format, inside another placeholder.** This is like the first review's bug, but here the place is in the middle of a `{…}`. With the same header, run `tmp/main --counts 1,12` on:

```text
#, python-brace-format
msgid "{0} file since {1:%d %b}"
msgid_plural "{0} files since {1:%d %b}"
msgstr[0] "{0} fichier depuis {1:%d %b}"
msgstr[1] "Des fichiers depuis {1:%d %b}"
```

- **Right answer:** `1 fichier depuis {1:%d %b}`, and a warning that form 1 leaves out the count. NOTES.md says that other placeholders stay as they're written, and README.md doesn't let the guess pick part of one.
- **What it did:** it printed `{0} fichier depuis {1:1 %b}` and `Des fichiers depuis {1:12 %b}`, and "No problems found".
- **It also gives a false warning.** `{0} fichiers depuis {1:%x}`, which only changes the date's format, "has %x where the original has %d".

**3. If Python dies during the search, the program panics.** Run `tmp/main --up-to 10000000 samples/ar.po`, and after two seconds `kill -9` the busy python3 that it started, as a machine that's out of memory might.

- **Right answer:** an error and exit code 2, which README.md gives for a sheet that couldn't be made. A Python that stalls does get that, after two minutes.
- **What it did:** it printed "stopped: Panic at std/foreign.stet:193" and a stack trace, and exited with 101. It printed no sheet, so nobody gets a wrong answer.

### For the owner to decide
Each of these follows from a gap or a rule that README.md or NOTES.md names. The likeliest to hurt come first.

1. **A lone `%` in place of `%%` can't be seen on the sheet.** For "%d items at 50%%", both `%d articles à 50 %%` and `%d articles à 50 %` are shown as `12 articles à 50 %`, with no problems. The second raises ValueError in Python, and msgfmt refuses it.
2. **Mixing numbered and unnumbered placeholders passes.** For "{} file in {}", `{1}: {} fichier` gets no warning, though Python raises ValueError. Nor does `%2$s : %d fichier` under `c-format`, which msgfmt refuses.
3. **An accept line can outlive its sentence.** When "%d files were changed" became "%d files were not changed", msgmerge copied `# plurals: accept 1` to the new, fuzzy message, and `--problems-only` left it out.
4. **Placeholders that the program doesn't know can be partly overwritten.** Drupal's "@count comments by %user" is shown as `@count commentaires de 12ser`, and `${count} fichiers` with no `sh-format` flag as `$12 fichiers`.
5. **Cornish's real rule is past the sheet's limits.** Form 2's 24 examples are mostly used up by 1000 to 20000, so 40000, 60000 and 80000 aren't shown. Its "and for" line hides 14000 to 19000 in "6 more runs".
6. **EUC-TW, VISCII and GEORGIAN-PS get no sheet,** with "there's no charset named VISCII". The charsets exist, but Python doesn't have them, and README.md's limits don't say so.
