# plurals

Prints a proofreading sheet for the plural messages in a gettext catalog (a PO file). The sheet says which counts choose each form, fills telling counts into every form, and warns about a broken rule and about forms that are missing or never chosen. Python 3.11's `gettext` module evaluates the rule, in a sandbox.

## Running it
Building needs Python 3.11 and a C compiler. Keep `tmp/main.foreign` beside the program.

    stet build
    tmp/main samples/pl.po

```text
Language  pl
Rule      nplurals=3; plural=n==1 ? 0 : n%10>=2 && n%10<=4 && (n%100<10 || n%100>=20) ? 1 : 2;
Searched  every count from 0 to 3,000,000
Pattern   repeats every 100 counts from 2 on

Among the counts searched
  form 0  chosen for  1
             such as  1
  form 1  chosen for  counts ending in 2-4
             but not  counts ending in 12-14
             such as  2, 4, 22, 24
  form 2  chosen for  counts ending in 0-1, 5-9
             and for  counts ending in 12-14
             but not  1
             such as  0, 5, 12, 14, 21, 25, 31, 112

Line 8: "%d file" / "%d files"
  form 0    1  1 plik
  form 1    2  2 pliki
            4  4 pliki
           22  22 pliki
           24  24 pliki
  form 2    0  0 plików
            5  5 plików
           12  12 plików
           14  14 plików
           21  21 plików
           25  25 plików
           31  31 plików
          112  112 plików

No problems found.
```

Read a form's lines from the top: each overrides those above it. A `-` in place of a count marks a form that no searched count chose.

samples/ also has Russian, Arabic, French, and a Czech catalog with mistakes in it:

    tmp/main --up-to 1000 samples/broken.po

The search covers every count from 0 to 3,000,000, which takes about a second, and is enough to see French's form for millions come round again. `--up-to` moves its end, as far as 10,000,000.

The exit code is 0 if the sheet lists no problems, 1 if it lists some, and 2 if the sheet couldn't be made or written.

## Where the count goes
The count is filled into placeholders such as `%d`, `%2$lu`, `%(count)s`, `{n}`, `%{count}` and `%1`. A catalog seldom says which placeholder takes the count, so that's a guess from the English original, which can pick the wrong one or none. It doesn't fill `{{count}}`, and in "%s files in %d seconds" it takes the `%d` for the count. The count that's printed beside each sentence doesn't depend on the guess.

These flags settle a message's syntax, and nothing else in it is then a placeholder or an escape. If a message has several, the first in this list wins.
- `qt-plural-format`: the count goes into each `%n` and `%Ln`.
- `kde-format` or `kde-kuit-format`: the guess picks among `%1`, `%2` and so on. If it picks none, the count goes into `%1`.
- `sh-format`: the guess picks among the variables. `$name` and `${name}` are the same, and a name runs as far as a shell would read it.

## Limits
- Python's gettext alone judges a rule, though GNU gettext reads a few odd ones differently, such as `!n == 2` and `n - 5 < 0`. If a header has several Plural-Forms, the last is the one used.
- Every listed problem gives exit code 1. That includes a form that's only for fractions, which no whole count chooses.
- Checking a catalog for repeated messages, or for forms out of order, is msgfmt's job. A `domain` line is refused.
- A line lists 12 runs at most, and a form has 24 examples at most.

## What's proved
The proofs start from the catalog as it was read and the indexes that Python returned. They end at the cells of the sheet's tables, its list of problems and the exit code. They cover runs that finish.

**The search**
- Python is asked about the catalog's own rule, for each count from 0 to the end of the search, and each answer stays with its count.
- A count is taken to choose a form exactly when its index is that form's, and the header declares that form.

**The examples and sentences**
- Every form that a searched count chooses gets an example, and every example chooses its form.
- Zero is an example unless it breaks the rule. So are 1, 2, and the edges of runs and of exceptions that NOTES.md describes, unless their form already has 24 smaller examples. Finding the exceptions is only tested.
- Every message has a row for every declared form, under that form's label. A sentence is that form's translation, and if a count is filled in, it's the one beside it, which chooses that form. Splitting the translation at its placeholders, and choosing which to fill, is only tested.
- A form that's absent, or has only spaces and invisible characters, is marked `(missing)`, and a `-` stands for the count exactly when no searched count chose the form.

**The pattern**
- A form's "chosen for", "and for" and "but not" lines cover exactly the searched counts that choose it. Each line spells out its first 12 runs, and says how many more there are. "Ending in" is only said of a power of ten, with a digit for each of its zeros.
- The heading gives the range that was searched. If it gives a cycle, that holds for every searched count from its start, was seen twice in full, and covers the upper half of the search.

**The problems and the exit code**
- If any searched count fails or gives an undeclared form, that's listed, with the smallest such count, the index that it gave or that it failed, and how many counts break the rule. The reason for a failure is the first that Python gave.
- A declared form that no searched count chose is listed, with the range searched.
- Each form that a message lacks, or that it has beyond those declared, is listed with the message's line.
- A missing Plural-Forms is listed exactly when the catalog has a plural message. The heading's Rule line ends with `(gettext's default)` exactly when Plural-Forms is missing.
- Nothing is listed that isn't so.
- Once the sheet is written, the exit code is 1 if there's any such problem, and otherwise 0. If it can't be made or written, the code is 2.

## What's only tested
- That a valid catalog gets a sheet at all, and that one with no Plural-Forms gets English's rule.
- Reading and decoding the catalog, including which messages are plural and which bytes are in comments.
- The Python that evaluates the rule, including that its reason is for a batch's first failure. That Python returns one answer for each count is checked on every call.
- That a cycle is found when there is one, and that it's the simplest. That the lines go by last digit first, which is what makes the teens an exception.
- Which syntax a message's flags settle, finding its placeholders, and guessing which takes the count.
- Lining the cells up in columns, which a library does. The tests read the printed sheet back, for drawn rules and catalogs.
- Escaping text that has direction marks, or control characters other than line breaks. Any other sentence or problem is proved to be shown as it is, but with `\\` for each backslash and `\n` for each line break. That the titles and the heading are escaped too is only tested.
- Each message's title, the heading's "Language" line, the rest of its "Rule" line, and the words of a problem beyond the facts above.
