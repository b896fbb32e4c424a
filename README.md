# plurals

Does your Polish message read correctly for 12 files, and for 22? This program prints a sheet for proofreading the plural messages in a gettext catalog (a PO file). The sheet says which counts choose each form, fills telling counts into every form, and lists the problems that it finds. Python 3.11's `gettext` module evaluates the plural rule, in a sandbox.

## Making a sheet
Build the program, which needs Python 3.11 and a C compiler, and give it a catalog. If you move the program, keep `tmp/main.foreign` beside it.

    stet build
    tmp/main samples/pl.po

```text
Language  pl
Rule      nplurals=3; plural=n==1 ? 0 : n%10>=2 && n%10<=4 && (n%100<10 || n%100>=20) ? 1 : 2;
Searched  every count from 0 to 3,000,000
Pattern   repeats every 100 counts from 2 on

Among the counts searched
  form 0  chosen for  1
             such as  1
  form 1  chosen for  counts ending in 2-4
             but not  counts ending in 12-14
             such as  2, 4, 22, 24
  form 2  chosen for  counts ending in 0-1, 5-9
             and for  counts ending in 12-14
             but not  1
             such as  0, 5, 12, 14, 21, 25, 31, 112

Line 8: "%d file" / "%d files"
  form 0    1  1 plik
  form 1    2  2 pliki
            4  4 pliki
           22  22 pliki
           24  24 pliki
  form 2    0  0 plików
            5  5 plików
           12  12 plików
           14  14 plików
           21  21 plików
           25  25 plików
           31  31 plików
          112  112 plików

No problems found.
```

Read a form's lines from the top, since each overrides those above it. In a message's section, a `-` in place of a count means that no searched count chose the form. A form is marked `(missing)` if it's absent, or has only spaces and invisible characters. A line break is shown as `\n`, and a backslash as `\\`.

The sheet lists these problems:
- The rule fails, or gives a form that the header doesn't declare. The sheet gives the smallest count that breaks it, what the rule did there, and how many counts break it.
- No searched count chooses one of the declared forms. The sheet gives the range that was searched.
- A message lacks a declared form, or has one that isn't declared.
- The catalog has a plural message and no Plural-Forms. Whenever that field is missing, the Rule line ends with `(gettext's default)`.
- A sentence doesn't fit its English original, as described below.

The exit code is 0 if the sheet lists no problems, 1 if it lists some, and 2 if the sheet couldn't be made or written. To see some problems, try `tmp/main samples/broken.po`. That folder also has Russian, Arabic and French catalogs.

## Options
**`--up-to N`** moves the end of the search, as far as 10,000,000. The usual search to 3,000,000 takes a second or two, and is enough to see French's form for millions come round again.

**`--problems-only`** leaves out the messages that have no problems of their own, and says how many they are.

**`--counts LIST`** shows your own counts in place of the usual examples, and adds a line to the heading that lists them.

    tmp/main --counts 1,12,1022 samples/pl.po

The message's section then reads:

```text
Line 8: "%d file" / "%d files"
  form 0     1  1 plik
  form 1  1022  1022 pliki
  form 2    12  12 plików
```

Write the counts in plain digits, with commas between them, and no spaces or leading zeros. Any other list, such as `1,000` or `2-4`, is refused. So is a count past the end of the search, and the error gives the smallest such count.

Each count is shown once, smallest first, under the form that it chooses. A count that breaks the rule is only in the heading. A form that none of your counts chooses keeps its smallest searched count, so that it isn't taken for a form that's never chosen.

You can combine the options. Neither `--problems-only` nor `--counts` changes the rest of the sheet, or its exit code.

## Sentences that don't fit
Each declared form that isn't missing is compared with the English original, even in a fuzzy message. `tmp/main samples/unfit.po` ends with these warnings:

```text
4 problems
  - Form 0 of the message on line 8 leaves out the count, so it reads the same for 0 and 1.
  - Form 0 of the message on line 13 leaves out %s.
  - Form 1 of the message on line 13 has %s where the original has %d.
  - Form 1 of the message on line 18 has %u, which the original doesn't.
```

A form gets only the first of these four warnings that applies, which names the leftmost placeholder at fault.
1. It has a placeholder that matches neither the count's nor any in the singular or plural original.
2. It leaves out a placeholder that both originals have, other than the count's.
3. It leaves out the count or hides it, though the plural original shows it and two or more searched counts choose the form. The warning gives the two smallest.
4. It has a stray `%`, which is part of neither `%%` nor a known placeholder in the `%d` style, as in `50 %` or `%(n) archivo`. This is only checked in a message flagged `c-format` or `python-format`, if no Qt, KDE or shell flag settles its syntax, and neither original has a stray `%`.

Two placeholders match if they take the same argument, by position or name. Unnamed ones in the `%d` style must also be of one sort: whole numbers (`d`, `i`, `u`), text (`s`, `@`), or the rest. Widths and sizes don't matter.

An `s` placeholder with a precision of zero, such as `%.0s`, `%(count).0s` or `{n:.0s}`, hides the count if it takes the count's argument, even where the original has `%d`. So `Un fichier%.0s` reads `Un fichier`.

If you mean a form to differ, as "several files" does, accept it in a comment above its message:

```text
# plurals: accept 1
msgid "%d file was changed"
```

This turns off the four warnings for that form, in that message alone. A line may list several forms with spaces between them, as in `# plurals: accept 0 2`, and several lines add up. A number that isn't a declared form is ignored, and a comment of any other shape means nothing.

## Where the count goes
The count is filled into placeholders such as `%d`, `%2$lu`, `%(count)s`, `{n}`, `%{count}` and `%1`. A catalog seldom says which placeholder takes the count, so **the program guesses from the English original.** If it picks the wrong one or none, a sentence can be filled in wrongly, and a warning can be false or missing. The count that's printed beside the sentence doesn't depend on the guess.

These flags settle a message's syntax, and nothing else in it is then a placeholder or an escape. If a message has several, the first in this list wins.
- Under `qt-plural-format`, the count goes into each `%n` and `%Ln`.
- Under `kde-format` or `kde-kuit-format`, the guess picks among `%1`, `%2` and so on. If it picks none, the count goes into `%1`.
- Under `sh-format`, the guess picks among the variables. `$name` and `${name}` are the same, and a name runs as far as a shell would read it.

Without those flags, the syntax is that of the count's placeholder. If there's none, it's the first of the `%d`, `%{n}`, `{n}` and `%1` styles that the plural original uses, or else `%d`'s.

Where text can be read as either of two placeholders, the count never goes into the shorter one, even under `c-format`. So it goes into neither the `%d` of `{1:%d %b}` nor the `%0` of `%0.1f`. A `{…}` whose format has a `%` is a date or a percentage, so it doesn't take the count, and nothing inside it is compared. The one exception is `%{n}` in a message of the `{n}` style, which is a percent sign and then `{n}`, as Turkish writes it.

## Limits
**The rule and the examples**
- Python's gettext alone judges a rule, though GNU gettext reads a few odd ones differently, such as `!n == 2` and `n - 5 < 0`. If a header has several Plural-Forms, the last is used, where GNU's uses the first. The sheet doesn't say when the two differ.
- A form that's only for fractions is a problem too, since no whole count chooses it.
- A line lists 12 runs of counts, and says how many more there are. A form shows its 24 smallest examples at most, unless they're from `--counts`. Cornish's real rule goes past both limits, so use `--counts` to see 40000, 60000 and 80000.
- A second `--counts` silently replaces the first.

**The catalog**
- Checking for repeated messages, or for forms out of order, is msgfmt's job. A `domain` line is refused.
- A file from which no message is read exits with 0, and its sheet says that there are no plural messages. That's so for an empty one, and for one that begins with a comment and ends its lines with bare carriage returns.
- A charset that Python lacks, such as EUC-TW, VISCII or GEORGIAN-PS, means no sheet.
- msgmerge copies an accept line to a changed message, where it still turns the warnings off.

**The guess**
- In "%s files in %d seconds", it takes the `%d` for the count. It can also take a .NET date, such as `{1:yyyy-MM-dd}`.
- It picks no count in "{{count}} files", so a form that leaves the count out isn't warned of. It picks none in "%s left" / "%s left" either, so a sound form "leaves out %s". With no count, `%.0s` isn't taken to hide one.
- The shorter of two readings may be the one that's meant. The `%d` of C's `{size:%d}` is neither filled nor compared. In a message of the `%1` style with no KDE flag, the `%1` of `%1d` or `%1x` is compared, but isn't filled.

**The placeholders**
- Those that the program doesn't know, such as `{user.name}`, `{0!r}`, `{número}` and `%m`, are plain text to it. So a mistyped one passes in a form that only one count chooses, unless it has a stray `%` that's checked.
- An unknown one, such as `%S`, `%qD` or `% d`, takes no argument, so those after it are misnumbered. For "%S has %d files", the valid `%2$d Dateien in %1$S` is warned of, and the swapped `%d Dateien in %S` passes.
- The count can land inside an unknown one. The field `{1.day:%d}` can be shown as `{1.day:12}`, Drupal's `%user` as `12ser`, and `${count}` with no `sh-format` flag as `$12`.
- A plain percent sign can be taken for a placeholder, even under `no-c-format`, so Hungarian `10%-os` is said to have `%-o`.
- A sentence with a stray `%` looks like one with `%%`, so it goes unseen wherever the fourth warning isn't checked.
- Mixing numbered and unnumbered placeholders, as in `{1}: {}` or `%2$s : %d`, passes, though Python or msgfmt refuses it.
- Under `qt-plural-format`, `%1` and `%2` aren't compared.

## What's proved
The proofs start from the catalog as it was read, with its placeholders and the guess, and from Python's answers. They end at the cells of the sheet's tables, its list of problems and the exit code, and they cover runs that finish.

- Python is asked about the catalog's own rule for every searched count. A count chooses a form exactly when Python gave that form's number and the header declares it.
- Every form that a searched count chooses has an example, and every example chooses its form. With `--counts`, the examples are exactly those described above. Otherwise they include those that NOTES.md picks out, up to the limit of 24.
- Every plural message has a section, in order, unless `--problems-only` rightly leaves it out. The section has every declared form, with its own translation or `(missing)`, and any count that's filled in is the one beside it.
- A form's "chosen for", "and for" and "but not" lines cover exactly the searched counts that choose it, up to the limit of 12 runs. The heading's range and counts are right. A repeat that it gives holds to the end of the search, was seen twice in full, and covers at least the upper half of the search.
- Each of the problems above is listed exactly when it applies, with the right line, form, counts and range, and nothing else is. A sentence gets the first warning that applies.
- Once the command line is read, the exit code is as described above.

## What's only tested
- Reading the command line and the catalog is only tested. That includes charsets, flags, accept lines, the default rule, and that a valid catalog gets a sheet at all.
- So are finding the placeholders, guessing which takes the count, keeping them whole, and telling which hides the count or which `%` is a stray to warn of.
- The Python code is only tested, including which failure's reason it gives, and what happens if it dies or stalls. That it returns one answer for each count is checked on every call.
- That the simplest repeat is found, and exceptions such as the teens, is only tested.
- So are the order of the problems, that a form is warned of only once, the words of the errors, and most words of the problems, the titles and the heading.
- Tests read the printed sheet back to check its columns and its escapes. Of the escapes, only `\n` and `\\` in a sentence or a problem are proved, and only in text that has no other control character or direction mark.
