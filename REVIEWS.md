# Reviews

## 2027-01-06, of 81b5f96
One small bug. I found none in `--counts`, the forms' counts or the smallest count that breaks a rule.

### What I tried
- 600 drawn rules and catalogs against Python's gettext, with and without `--counts` and `--problems-only`, and about 50 odd command lines.
- 2,564 installed catalogs, searching to 3,000. Three got no sheet, each for a malformed Plural-Forms. I read the 23 warnings about sentences, and all were true.
- Real catalogs converted to legacy charsets, escaped and rewrapped by msgconv, which gave the same sheets.
- About 50 odd messages, accept lines and rules, with `msgfmt --check-format` beside them.
- A catalog cut short at every byte, doubled, piped in, reached through a link, and in UTF-16. Also a .mo file, and the program's own sheet.
- 50,000 messages (3 s), and irregular 100-form rules searched to 10,000,000 (7 to 16 s).

### Bugs
**1. The count overwrites the start of a placeholder such as `%0.1f`, so the sheet shows a sentence that no user would see.** Run `tmp/main --counts 1,12` on:

```text
msgid ""
msgstr "Plural-Forms: nplurals=2; plural=n != 1;\n"

#, c-format
msgid "One hour"
msgid_plural "%0.1f hours"
msgstr[0] "Eine Stunde"
msgstr[1] "%0.1f Stunden"
```

- **Right answer:** `%0.1f Stunden` beside 12, as when the singular is "%0.1f hour". NOTES.md says that the count is filled in as plain digits, and that other placeholders stay as they're written. README.md lets the guess pick the wrong placeholder or none, but not part of one.
- **What it did:** it printed `12.1f Stunden`, and "No problems found". "One byte" / "0x%02x bytes" likewise gives `0x12x Bytes`. It happens without `--counts` too.
- **It also gives a false warning.** With `msgstr[1] "%.1f Stunden"` it says that form 1 "leaves out the count, so it reads the same for 0 and 2", and exits with 1. README.md says that widths don't matter, and msgfmt accepts the catalog.

### For the owner to decide
Each of these follows from a gap that README.md or NOTES.md names. The likeliest to hurt come first.

1. **A mistyped placeholder passes in a form that only one count chooses.** For "{n} file", Spanish form 0 `{número} archivo` gets "No problems found". So do `%(número)d archivo` and `%(n) archivo` for "%(n)d file". msgfmt refuses all three.
2. **A placeholder that the program doesn't know also upsets those that it does.** For "%S has %d files", the valid `%2$d Dateien in %1$S` isn't filled in, and is said to have "%2$d, which the original doesn't". The swapped `%d Dateien in %S`, which msgfmt refuses, passes. GCC's `%qD` and printf's `% d` get the same false warning.
3. **Under `qt-plural-format`, `%1` isn't compared.** For "%n files in %1", both `%n Datei` and `%n Dateien in %2` pass.
4. **If the guess picks no count, the warnings go wrong both ways.** French form 0 `Un fichier` for "{{count}} files" reads the same for 0 and 1 with no warning, though rule 10 in NOTES.md has no such exception. German form 0 `Einer übrig` for "%s left" / "%s left" is fine, but "leaves out %s".
5. **A plain percent sign can be taken for a placeholder,** even under `no-c-format`. Hungarian `10%-os kupon` for "Coupon for 10% off" is said to have `%-o`.
6. **Where GNU gettext differs from Python, the sheet doesn't say so.** With `n - 5 < 0`, the sheet has form 1 for 1, and GNU's ngettext gives form 0. With two Plural-Forms, `n != 1` and then `n > 1`, the sheet has form 0 for 0, and ngettext gives form 1.
7. **A second `--counts` silently replaces the first.** `--counts 1 --counts 2` lists only 2, and `--counts x --counts 1` gets a sheet.
8. **A file from which nothing was read exits with 0.** That's so for an empty one, and for samples/broken.po with bare carriage returns for line ends, which is one long comment to msgfmt too. The sheet does say that there are no plural messages.
