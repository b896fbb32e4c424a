# plurals

Prints a proofreading sheet for the plural messages in a gettext catalog (a PO file). The sheet says which counts choose each form, fills telling counts into every form, and warns about a broken rule and about forms that are missing or never chosen. Python 3.11's `gettext` module evaluates the rule, in a sandbox.

## Running it
Building needs Python 3.11 and a C compiler. Keep `tmp/main.foreign` beside the program.

    stet build
    tmp/main samples/pl.po

```text
Language  pl
Rule      nplurals=3; plural=n==1 ? 0 : n%10>=2 && n%10<=4 && (n%100<10 || n%100>=20) ? 1 : 2;
Searched  every count from 0 to 3,000,000
Pattern   repeats every 100 counts from 2 on

Among the counts searched
  form 0  chosen for  1
             such as  1
  form 1  chosen for  counts ending in 2-4
             but not  counts ending in 12-14
             such as  2, 4, 22, 24
  form 2  chosen for  counts ending in 0-1, 5-9
             and for  counts ending in 12-14
             but not  1
             such as  0, 5, 12, 14, 21, 25, 31, 112

Line 8: "%d file" / "%d files"
  form 0    1  1 plik
  form 1    2  2 pliki
            4  4 pliki
           22  22 pliki
           24  24 pliki
  form 2    0  0 plików
            5  5 plików
           12  12 plików
           14  14 plików
           21  21 plików
           25  25 plików
           31  31 plików
          112  112 plików

No problems found.
```

Read a form's lines from the top: each overrides those above it. A `-` in place of a count marks a form that no searched count chose.

samples/ also has Russian, Arabic, French, and a Czech catalog with mistakes in it:

    tmp/main --up-to 1000 samples/broken.po

The search covers every count from 0 to 3,000,000, which takes about a second, and is enough to see French's form for millions come round again. `--up-to` moves its end, as far as 10,000,000.

The exit code is 0 if the sheet lists no problems, 1 if it lists some, and 2 if the sheet couldn't be made or written.

The count is filled into placeholders such as `%d`, `%2$lu`, `%(count)s`, `{n}`, `%{count}` and `%1`. A catalog doesn't say which placeholder takes the count, so that's a guess from the English original. The count that's printed beside each sentence doesn't depend on the guess.

## What's proved
Given the indexes that Python returned, and the catalog as it was read:
- A count is taken to choose a form exactly when its index is that form's, and the header declares that form.
- Every form that a searched count chooses gets an example, and every example chooses its form.
- If any searched count fails or gives an undeclared form, the smallest such count is the one that's found. If none does, none is found.
- A declared form is listed as never chosen exactly when no searched count chose it.
- A declared form is listed as missing from a message exactly when it's absent or blank.
- A cycle that's found holds for every searched count from its start.

## What's only tested
- Reading and decoding the catalog, and the Python that evaluates the rule. That Python returns one answer for each count is checked on every call.
- Finding a cycle when there is one, and the "chosen for" and "but not" lines.
- That the examples include zero, the edges of runs and the exceptions.
- The warning about forms beyond those declared, and the reason that's given for a broken rule.
- Filling in the sentences, and printing all of the above on the sheet.
