# Notes

## What must always hold
1. Every form that a searched count chooses is on my sheet.
2. The count beside a form really chooses that form.
3. If my rule fails, or points outside its forms, I'm told the smallest count that breaks it.
4. A form is only said not to have turned up if no searched count chose it, and I'm told which counts were searched.
5. If a message lacks one of the declared forms, I'm warned.
6. What the sheet says about a pattern is true of every count that was searched.
7. If my catalog has a plural message and no Plural-Forms, I'm warned.
8. A count that's filled into a sentence is the one printed beside it.
9. A backslash that my users would see never looks like a line break on the sheet.
10. If the plural original shows the count, and a form that two searched counts choose leaves it out, I'm warned about that form, unless I accepted it.
11. The two counts in such a warning really choose that form.
12. Neither accepting a form nor `--problems-only` hides that a form is missing.
13. Each of my `--counts` that chooses a form is shown under that form, in every section where the form isn't missing.
14. When there's a sheet, `--counts` changes neither its problems nor the exit code.
15. A count never replaces just part of a placeholder that the program knows. README.md says how text is read if it can be read either way.
16. A form that hides the count is judged like one that leaves it out.
17. If the rule's evaluation is cut short, I get no sheet, and exit code 2.

## Other rules
- The catalog is one PO file. Only its plural messages are shown. Fuzzy ones are shown and marked, and obsolete ones (`#~`) are left out.
- It's decoded by the charset in its header's Content-Type, or as UTF-8 if it declares none. Bytes that are written as escapes, such as `\363`, are in that charset too. If they aren't, that's a syntax error on the line where their string starts.
- A comment or an obsolete message may have bytes that aren't in the charset. The flags around them count, but a word that has them isn't a flag. Anywhere else they mean that there's no sheet, and the error gives the first line that has them, even if there's a syntax error above it.
- A syntax error, a second header, or a Plural-Forms that isn't `nplurals=N; plural=RULE` with N from 1 to 100, means that there's no sheet.
- Any other stop in making the sheet, such as Python's death as it decodes the catalog, running out of memory or a bug in the program, also gives exit code 2 and a one-line error.
- A catalog with no Plural-Forms gets `n != 1`, and its Rule line ends with ` (gettext's default)`. That's a problem only if it has a plural message. A fuzzy or untranslated one counts, and an obsolete one doesn't.
- A rule that Python can't compile breaks at every count, so it's reported at 0. A negative index breaks a rule too, and a result beyond 64 bits counts as a failure.
- The search goes on past a count that breaks the rule, so the forms that other counts choose are still shown.
- A translation that's only whitespace and invisible characters, such as direction marks, is missing. An untranslated message is missing every form.
- A pattern is only reported if it's seen twice in full, and covers the upper half of the search. Otherwise each form's runs are listed. A line lists 12 runs, and counts the rest.
- The usual examples are 0, 1 and 2, the edges of each exception, and the edges of each run. A run with the same form and length as an earlier one is skipped, unless it's that form's second. The search may have cut its last run short, so only that run's start is shown, and only if it's its form's second or longest. A form shows its smallest 24 examples at most.
- Under a flag that settles the syntax, `%0`, `%01`, `$5` and `${count:-0}` aren't placeholders. An `sh-format` message in which the guess picks no variable is shown as it's written.
- A count is filled in as plain digits, whatever the placeholder's width or grouping. Other placeholders stay as they're written.
- A placeholder that hides the count is shown as nothing, whatever its width, and counts as left out in an original too. A form that no count chooses is shown as it's written, with any such placeholder.
- Line breaks, control characters and direction overrides are shown as escapes, such as `\n`. Each backslash in the catalog's text is shown doubled, as in `C:\\Temp`. The invisible left-to-right and right-to-left marks are left out.
- Each declared form that isn't missing is compared with the original, also in a fuzzy message. It gets one warning at most: for a placeholder that the original lacks, or else for one that it leaves out, or else for leaving out the count, or else for a stray `%`. These follow their message's other problems, in order of form.
- A placeholder that matches the count's is the count's, so a count that the original has twice is only needed once. A `*` width takes an argument, so `%*d` doesn't match `%d`.
- A `# plurals: accept` line turns off only those warnings. Like a flag, it has to be on a line of its own above its message, and below any obsolete one. Only spaces separate its words, and a form number is only digits, so a line with a tab between them, or with `-1` or `0,2`, means nothing.
- `--problems-only` keeps the section of each message that has a problem of its own, even if another message shares its line. A problem with the rule or the header keeps none.
- With `--counts`, a form's examples are all of my counts that choose it, once each, smallest first. If there are none, it has just its smallest searched count. A count that breaks the rule is only in the heading's Counts line.
- The `--counts` list is checked before the catalog is read. A list of the wrong shape is refused as that, even if it also has a count past the end of the search. A count may have any number of digits. If the option is given twice, only the last list is read, as with `--up-to`.
