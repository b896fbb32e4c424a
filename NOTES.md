# Notes

## What must always hold
1. Every form that a searched count chooses is on my sheet. A form is only said not to have turned up if no searched count chose it, and I'm told which counts were searched.
2. The count beside a form really chooses that form, and no other count is filled into its sentence.
3. If my rule fails, or points outside its forms, I'm told the smallest count that breaks it.
4. What the sheet says about a pattern is true of every count that was searched.
5. If a message lacks one of the declared forms, I'm warned, even if I accepted that form or gave `--problems-only`.
6. If my catalog has a plural message and no Plural-Forms, I'm warned.
7. If the plural original shows the count, and a form that two searched counts choose leaves it out or hides it, I'm warned about that form, unless I accepted it. The warning's two counts really choose that form.
8. Each of my `--counts` that chooses a form is shown under that form, in every section where the form isn't missing. They change neither a sheet's problems nor its exit code.
9. A count never replaces just part of a placeholder that the program knows.
10. A backslash that my users would see never looks like a line break on the sheet.
11. If the rule's evaluation is cut short, I get no sheet, and exit code 2.

## Other rules
**Reading the catalog**
- Fuzzy messages are shown and marked, and obsolete ones (`#~`) are left out. A fuzzy or untranslated plural message needs a Plural-Forms like any other, and an obsolete one doesn't.
- The catalog is decoded by the charset in its header's Content-Type, or as UTF-8 if it declares none. Bytes that are written as escapes, such as `\363`, are in that charset too. If they aren't, that's a syntax error on the line where their string starts.
- A comment or an obsolete message may have bytes that aren't in the charset. The flags around them count, but a word that has them isn't a flag. Anywhere else they mean that there's no sheet, and the error gives the first line that has them, even if there's a syntax error above it.
- A syntax error, a second header, or a Plural-Forms that isn't `nplurals=N; plural=RULE` with N from 1 to 100, means that there's no sheet.
- A catalog with no Plural-Forms gets `n != 1`.
- A flag or an accept line has to be on a line of its own above its message, and below any obsolete one. A tab between an accept line's words, or a number such as `-1` or `0,2`, makes it mean nothing.

**The search and the examples**
- A rule that Python can't compile breaks at every count, so it's reported at 0. A negative index breaks a rule too, and a result beyond 64 bits counts as a failure.
- The search goes on past a count that breaks the rule, so the forms that other counts choose are still shown.
- If no pattern is found, each form's runs are listed.
- The usual examples are 0, 1 and 2, the edges of each exception, and the edges of each run. A run with the same form and length as an earlier one is skipped, unless it's that form's second. The search may have cut its last run short, so only that run's start is shown, and only if it's its form's second or longest.

**The sentences**
- A count is filled in as plain digits, whatever the placeholder's width or grouping. Other placeholders stay as they're written.
- A placeholder that matches the count's is the count's, so a count that the original has twice is only needed once. A `*` width takes an argument, so `%*d` doesn't match `%d`.
- A placeholder that hides the count may have any width, and counts as left out in an original too.
- A form that no count chooses is shown as it's written, even with a placeholder that hides the count. So is every form of a message in which the guess picks no count.
- Under a flag that settles the syntax, `%0`, `%01`, `$5` and `${count:-0}` aren't placeholders.
- Control characters and direction overrides are shown as escapes, such as `\t` and `\u202e`. The invisible left-to-right and right-to-left marks are left out.

**The problems and the errors**
- The warnings about a message's sentences follow its other problems, in order of form.
- `--problems-only` keeps no section for a problem with the rule, the header or another message on the same line.
- The `--counts` list is checked before the catalog is read. A list of the wrong shape is refused as that, even if it also has a count past the end of the search. A count may have any number of digits. If `--counts` or `--up-to` is given twice, the first isn't checked.
- Any stop in making the sheet, such as Python's death as it decodes the catalog, running out of memory or a bug in the program, gives exit code 2 and a one-line error.
