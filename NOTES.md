# Notes

## Open questions
- **Should a rule be judged as C would judge it too?** SPEC.md names Python's gettext, so only that is asked. It differs from GNU gettext on odd rules: `n && 2` gives 2 and not 1, `!n == 1` means `!(n == 1)`, and `n - 5` can be negative.
- **Should a warning fail a build?** It does for now: any problem on the sheet gives exit code 1. So a Russian catalog with a fourth form for fractions, which no whole count chooses, never exits with 0.

## What must always hold
1. Every form that a searched count chooses is on my sheet.
2. The count beside a form really chooses that form.
3. If my rule fails, or points outside its forms, I'm told the smallest count that breaks it.
4. A form is only said not to have turned up if no searched count chose it, and I'm told which counts were searched.
5. If a message lacks one of the declared forms, I'm warned.
6. What the sheet says about a pattern is true of every count that was searched.
