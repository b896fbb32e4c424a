# plurals

Prints a proofreading sheet for the plural messages in a gettext catalog (a PO file). The sheet says which counts choose each form, fills telling counts into every form, and warns about a broken rule, about forms that are missing or never chosen, and about sentences that don't fit their counts. Python 3.11's `gettext` module evaluates the rule, in a sandbox.

## Running it
Building needs Python 3.11 and a C compiler. Keep `tmp/main.foreign` beside the program.

    stet build
    tmp/main samples/pl.po

```text
Language  pl
Rule      nplurals=3; plural=n==1 ? 0 : n%10>=2 && n%10<=4 && (n%100<10 || n%100>=20) ? 1 : 2;
Searched  every count from 0 to 3,000,000
Pattern   repeats every 100 counts from 2 on

Among the counts searched
  form 0  chosen for  1
             such as  1
  form 1  chosen for  counts ending in 2-4
             but not  counts ending in 12-14
             such as  2, 4, 22, 24
  form 2  chosen for  counts ending in 0-1, 5-9
             and for  counts ending in 12-14
             but not  1
             such as  0, 5, 12, 14, 21, 25, 31, 112

Line 8: "%d file" / "%d files"
  form 0    1  1 plik
  form 1    2  2 pliki
            4  4 pliki
           22  22 pliki
           24  24 pliki
  form 2    0  0 plików
            5  5 plików
           12  12 plików
           14  14 plików
           21  21 plików
           25  25 plików
           31  31 plików
          112  112 plików

No problems found.
```

Read a form's lines from the top: each overrides those above it. A `-` in place of a count marks a form that no searched count chose.

samples/ also has Russian, Arabic, French, and a Czech catalog with mistakes in it:

    tmp/main --up-to 1000 samples/broken.po

The search covers every count from 0 to 3,000,000, which takes about a second, and is enough to see French's form for millions come round again. `--up-to` moves its end, as far as 10,000,000.

The exit code is 0 if the sheet lists no problems, 1 if it lists some, and 2 if the sheet couldn't be made or written. If the search is cut short, as when its Python is killed or stalls, there's a one-line error and no sheet.

## Choosing the counts
`--counts` puts your own counts in place of the usual examples, in the "such as" lines and in each message's section.

    tmp/main --counts 1,12,1022 samples/pl.po

```text
Language  pl
Rule      nplurals=3; plural=n==1 ? 0 : n%10>=2 && n%10<=4 && (n%100<10 || n%100>=20) ? 1 : 2;
Searched  every count from 0 to 3,000,000
Pattern   repeats every 100 counts from 2 on
Counts    1, 12, 1022

Among the counts searched
  form 0  chosen for  1
             such as  1
  form 1  chosen for  counts ending in 2-4
             but not  counts ending in 12-14
             such as  1022
  form 2  chosen for  counts ending in 0-1, 5-9
             and for  counts ending in 12-14
             but not  1
             such as  12

Line 8: "%d file" / "%d files"
  form 0     1  1 plik
  form 1  1022  1022 pliki
  form 2    12  12 plików

No problems found.
```

Write one or more counts in plain digits, with commas between them, and no spaces or leading zeros. Any other list, such as `1,000` or `2-4`, means no sheet and exit code 2. So does a count past the end of the search, and the error gives the smallest such count.

Order and repeats don't matter, and a form may have more than 24 of your counts. A count that breaks the rule is only shown in the Counts line. **A form that none of your counts chooses keeps one example,** the smallest searched count that does, so that it isn't taken for a form that's never chosen. With `--counts 1022`, form 0 above is still shown for 1, and form 2 for 0.

The search, the pattern, the "chosen for" lines, the problems and the exit code stay the same. It works together with `--problems-only`.

## Sentences that don't fit
Each declared form that isn't missing is compared with the English original, also in a fuzzy message. `--problems-only` leaves out the messages that have no problems, and says how many they are. The rest of the sheet and the exit code stay the same.

    tmp/main --problems-only samples/unfit.po

After the heading and the forms' counts, that prints:

```text
Line 8: "%d page was added" / "%d pages were added"
  form 0  0  Une page a été ajoutée
          1  Une page a été ajoutée
  form 1  2  2 pages ont été ajoutées

Line 13: "%d file in %s" / "%d files in %s"
  form 0  0  0 fichier
          1  1 fichier
  form 1  2  %s : %d fichiers

Line 18: "bit" / "bits"
  form 0  0  bit
          1  bit
  form 1  2  %u bits

Left out: 1 message with no problems.

4 problems
  - Form 0 of the message on line 8 leaves out the count, so it reads the same for 0 and 1.
  - Form 0 of the message on line 13 leaves out %s.
  - Form 1 of the message on line 13 has %s where the original has %d.
  - Form 1 of the message on line 18 has %u, which the original doesn't.
```

A form gets only the first of these warnings that applies, which names the leftmost placeholder.
1. It has a placeholder that matches neither the count's nor any in either original.
2. It leaves out a placeholder that both originals have, other than the count's.
3. It leaves out the count, though the plural original shows it and two or more searched counts choose the form. The two smallest are given. A form that one count chooses, or none, may do without.
4. It has a stray `%`, which is part of neither `%%` nor a known placeholder in the `%d` style, as in `50 %` or `%(n) archivo`. This is only checked in a message flagged `c-format` or `python-format`, if no Qt, KDE or shell flag settles its syntax, and neither original has a stray `%`.

A form that hides the count is judged like one that leaves it out. It's hidden by any `s` placeholder with a precision of zero that takes the count's argument, such as `%.0s`, `%(count).0s` or `{n:.0s}`, even where the original has `%d`. That's shown as nothing, so `Un fichier%.0s` reads `Un fichier`.

Two placeholders match if they take the same argument, by position or name. Unnamed ones in the `%d` style must also be of one sort: whole numbers (`d`, `i`, `u`), text (`s`, `@`), or the rest. Widths and sizes don't matter.

A message's syntax is the one that its flag settles, or else that of the count's placeholder. With neither, it's the first of the `%d`, `%{n}`, `{n}` and `%1` styles that the plural original uses, or else `%d`'s.

**These warnings rest on the guess** at where the count goes, which the next section describes. If it picks the wrong placeholder or none, a warning may be wrong, or a form that leaves out the count may get none.

If you mean a form to differ, as "several files" does, accept it in a comment above its message:

```text
# plurals: accept 1
msgid "%d file was changed"
```

The line takes one or more form numbers, with spaces between them, as in `# plurals: accept 0 2`, and several lines add up. It turns off these four warnings for those forms, in that message alone. Their sentences are still shown, and a form that's missing is still reported. A number that isn't a declared form is ignored, and a comment of any other shape means nothing.

## Where the count goes
The count is filled into placeholders such as `%d`, `%2$lu`, `%(count)s`, `{n}`, `%{count}` and `%1`. A catalog seldom says which placeholder takes the count, so that's a guess from the English original, which can pick the wrong one or none. It doesn't fill `{{count}}`, and in "%s files in %d seconds" it takes the `%d` for the count. The count that's printed beside each sentence doesn't depend on the guess.

Where text can be read as either of two placeholders, **the count never goes into the shorter one,** in the original or in a form, with or without a flag such as `c-format`. So it goes into neither the `%d` of `{1:%d %b}` nor the `%0` of `%0.1f`. A `{…}` whose format has a `%` is a date or a percentage, which doesn't take the count either, and nothing inside it is compared.
- The rule's limit is that the shorter one may be meant. The `%d` of C's `{size:%d}` is neither filled nor compared. In a message of the `%1` style with no KDE flag, the `%1` of `%1d` or `%1x` is compared, but isn't filled.
- Its one exception is `%{n}` in a message of the `{n}` style. That's a percent sign and then `{n}`, as Turkish writes it.

These flags settle a message's syntax, and nothing else in it is then a placeholder or an escape. If a message has several, the first in this list wins.
- `qt-plural-format`: the count goes into each `%n` and `%Ln`.
- `kde-format` or `kde-kuit-format`: the guess picks among `%1`, `%2` and so on. If it picks none, the count goes into `%1`.
- `sh-format`: the guess picks among the variables. `$name` and `${name}` are the same, and a name runs as far as a shell would read it.

## Limits
**The rule and the examples**
- Python's gettext alone judges a rule, though GNU gettext reads a few odd ones differently, such as `!n == 2` and `n - 5 < 0`. If a header has several Plural-Forms, the last is the one used, where GNU's uses the first. The sheet doesn't say when the two differ.
- Every listed problem gives exit code 1. That includes a form that's only for fractions, which no whole count chooses.
- A line lists 12 runs at most, and a form has 24 examples at most, unless they're from `--counts`. Cornish's real rule goes past both, so use `--counts` to see 40000, 60000 and 80000.
- A second `--counts` silently replaces the first.

**The catalog**
- Checking a catalog for repeated messages, or for forms out of order, is msgfmt's job. A `domain` line is refused.
- A file from which no message is read exits with 0, and its sheet says that there are no plural messages. That's so for an empty one, and for one that begins with a comment and ends its lines with bare carriage returns.
- A charset that Python lacks, such as EUC-TW, VISCII or GEORGIAN-PS, means no sheet.
- msgmerge copies an accept line to a changed message, where it still turns the warnings off.

**The sentences**
- Only placeholders that the program knows are compared. `{user.name}`, `{0!r}`, `{número}` and `%m` are plain text to it. So a mistyped one passes in a form that only one count chooses, unless it has a stray `%` that's checked.
- An unknown placeholder, such as `%S`, `%qD` or `% d`, takes no argument, so those after it are misnumbered. For "%S has %d files", the valid `%2$d Dateien in %1$S` is warned of, and the swapped `%d Dateien in %S` passes.
- The count may overwrite part of an unknown placeholder. Drupal's `%user` can be shown as `12ser`, and `${count}` with no `sh-format` flag as `$12`.
- A plain percent sign can be taken for a placeholder, even under `no-c-format`, so Hungarian `10%-os` is said to have `%-o`.
- A sentence with a stray `%` looks like one with `%%`, so it goes unseen wherever the fourth warning isn't checked.
- Mixing numbered and unnumbered placeholders, as in `{1}: {}` or `%2$s : %d`, passes, though Python or msgfmt refuses it.
- Under `qt-plural-format`, `%1` and `%2` aren't compared.
- If the guess picks no count, a form that leaves it out isn't warned of for "{{count}} files", and a sound one "leaves out %s" for "%s left" / "%s left". Nor is `%.0s` then taken to hide the count.

## What's proved
The proofs start from the catalog as it was read, and the form's number that Python gave for each count. They end at the cells of the sheet's tables, its list of problems and the exit code. They cover runs that finish.

**Finding a message's placeholders, guessing which takes the count, and telling whether a placeholder hides the count, or a `%` is stray and is to be checked, are only tested.** The rules below take those as given. If one is wrong, a sentence can be filled in wrongly, and a warning about it can be false or missing.

**The search**
- Python is asked about the catalog's own rule, for each count from 0 to the end of the search, and each answer stays with its count.
- A count is taken to choose a form exactly when Python gave that form's number for it, and the header declares that form.

**The examples and sentences**
- Every form that a searched count chooses gets an example, and every example chooses its form.
- Without `--counts`, zero is an example unless it breaks the rule. So are 1, 2, and the ends of the runs and exceptions that NOTES.md picks out, unless their form already has 24 smaller examples. A run is a stretch of counts that choose one form. Finding the exceptions, such as the teens, is only tested.
- With `--counts`, a form's examples are exactly your counts that choose it, once each and smallest first. If none does, its one example is the smallest searched count that does. Each is shown under that form, in every section where the form isn't missing.
- The heading's last line lists all of your `--counts`. Without the option there's no such line.
- Every plural message gets a section, in order. With `--problems-only`, exactly those with a problem of their own do, which includes any that lacks a form, and the number left out is right.
- Every section has a row for every declared form, under that form's label. A sentence is that form's translation, and if a count is filled in, it's the one beside it, which chooses that form.
- A form that's absent, or has only spaces and invisible characters, is marked `(missing)`, and a `-` stands for the count exactly when no searched count chose the form.

**The pattern**
- A form's "chosen for", "and for" and "but not" lines cover exactly the searched counts that choose it. Each line spells out its first 12 runs, and says how many more there are. "Counts ending in 12-14" means just that: their last two digits are 12 to 14.
- The heading gives the range that was searched. If it says "repeats every 100 counts from 2 on", that holds to the end of the search. The repeat was seen twice in full, and covers at least the upper half of the search.

**The problems and the exit code**
- If any searched count fails or gives an undeclared form, that's listed, with the smallest such count, what the rule did there, and how many counts break the rule. The reason for a failure is the first that Python gave.
- A declared form that no searched count chose is listed, with the range searched.
- Each form that a message lacks, or that it has beyond those declared, is listed with the message's line.
- A declared form that's neither missing nor accepted gets a warning exactly when one of the four under "Sentences that don't fit" applies. It gets the first that applies, with the form's number and the message's line. For the first two warnings, the right placeholder is picked, but that the words name it and say what's wrong is only tested.
- If the plural original shows the count, and a form that two searched counts choose leaves it out or hides it, that form is warned of unless it's accepted.
- The two counts in a warning are the smallest that choose its form.
- Neither accepting a form nor `--problems-only` keeps a missing form off the list, and the option changes neither the list nor the exit code.
- When there's a sheet, `--counts` changes neither the list nor the exit code. There's no sheet if one of its counts is past the end of the search.
- A missing Plural-Forms is listed exactly when the catalog has a plural message. The heading's Rule line ends with `(gettext's default)` exactly when Plural-Forms is missing.
- Nothing else is listed.
- Once the sheet is written, the exit code is 1 if there's any such problem, and otherwise 0. If it can't be made or written, the code is 2. That a command line which can't be read also gives 2 is only tested.

## What's only tested
- That a valid catalog gets a sheet at all, and that one with no Plural-Forms gets English's rule.
- Reading and decoding the catalog, including which messages are plural, which bytes are in comments and which forms a comment accepts.
- Which `--counts` lists are malformed, and the errors for a list, including which count is the smallest past the search.
- The Python that evaluates the rule, including that the reason it gives for a failure is the one for the smallest count that fails. That Python returns one answer for each count is checked on every call.
- That Python's death, in the search or in decoding, gives a one-line error, no sheet and exit code 2.
- That a repeat is found when there is one, and that it's the simplest. That the lines go by last digit first, which is what makes the teens an exception.
- Which syntax a message has, finding its placeholders, guessing which takes the count, and telling which hide it. That the count never replaces just part of a known placeholder.
- Which `%` is stray, which messages are checked for one, and the words of that warning.
- The order of the problems, that a form is warned of only once, and which of an original's spellings is quoted. These are compared with a plain model, for drawn messages in the `%d` style. So is that `--problems-only` leaves the rest of the sheet as it is.
- Lining the cells up in columns, which a library does. The tests read the printed sheet back, for drawn rules and catalogs.
- Escaping text that has direction marks, or control characters other than line breaks. Any other sentence or problem is proved to be shown as it is, but with `\\` for each backslash and `\n` for each line break. That the titles and the heading are escaped too is only tested.
- Each message's title, the heading's "Language" line, the rest of its "Rule" line, and the words of a problem beyond the facts above.
