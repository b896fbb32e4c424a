// Placeholders such as %.0s, which take the count and print nothing.
import server/scenarios
import ./testing/tool { check, expect_sheet, judged, po_header, with_tool }
import ./warnings { far_apart, verdict }

test "a plural that hides the count doesn't show it" {
  expect verdict("File", "Files%.0s", each("Dateien", "Dateien%.0s"), pair: far_apart) == "fits"
}

test "a placeholder that hides another argument is compared like any other" {
  expect verdict("%d file", "%d files", "%d%.0s") == "has %.0s, which the original doesn't."
  expect verdict("%d file%.0s", "%d files%.0s", "%d") == "leaves out %.0s."
}

test "a form that hides the count reads without it, and is warned of" with scenarios {
  contents = po_header("nplurals=2; plural=n > 1") + """
    #, python-format
    msgid "%s file"
    msgid_plural "%s files"
    msgstr[0] "Un fichier%.0s"
    msgstr[1] "%s fichiers"

    #, python-format
    msgid "%(count)s page"
    msgid_plural "%(count)s pages"
    msgstr[0] "%(count).0sUne page"
    msgstr[1] "%(count)s pages"

    #, python-format
    msgid "%d line"
    msgid_plural "%d lines"
    msgstr[0] "Une ligne%.0s"
    msgstr[1] "%d lignes"
    """

  sections = """
    Line 5: "%s file" / "%s files"
      form 0   1  Un fichier
      form 1  12  12 fichiers

    Line 11: "%(count)s page" / "%(count)s pages"
      form 0   1  Une page
      form 1  12  12 pages

    Line 17: "%d line" / "%d lines"
      form 0   1  Une ligne
      form 1  12  12 lignes
    """

  with_tool(() => expect_sheet(check(contents, "--up-to 100 --counts 1,12"), sections, [
    "Form 0 of the message on line 5 leaves out the count, so it reads the same for 0 and 1.",
    "Form 0 of the message on line 11 leaves out the count, so it reads the same for 0 and 1.",
    "Form 0 of the message on line 17 leaves out the count, so it reads the same for 0 and 1.",
  ]))
}

test "a form that one count chooses may hide it, and other arguments aren't hidden" with scenarios {
  contents = po_header() + """
    #, python-format
    msgid "%d file"
    msgid_plural "%d files"
    msgstr[0] "Eine Datei%.0s"
    msgstr[1] "%d Dateien"

    #, python-format
    msgid "%d file in %s"
    msgid_plural "%d files in %s"
    msgstr[0] "%.0sEine Datei in %s"
    msgstr[1] "%d Dateien hier%.0s"
    """

  sections = """
    Line 5: "%d file" / "%d files"
      form 0   1  Eine Datei
      form 1  12  12 Dateien

    Line 11: "%d file in %s" / "%d files in %s"
      form 0   1  Eine Datei in %s
      form 1  12  12 Dateien hier%.0s
    """

  with_tool(() => expect_sheet(check(contents, "--up-to 100 --counts 1,12"), sections))
}

// An original's count, and how a placeholder for its argument is written around a format.
table Counted | text: Str   | start: Str | end: Str {
  number      | "%d"        | "%"        | ""
  string      | "%s"        | "%"        | ""
  numbered    | "%1$lu"     | "%1$"      | ""
  named       | "%(count)d" | "%(count)" | ""
  named_text  | "%(n)s"     | "%(n)"     | ""
  braced      | `{n}`       | `{n:`      | `}`
}

table Hiding | format: Str {
  zero       | ".0s"
  zeros      | ".00s"
  no_digits  | ".s"
  padded     | "-5.0s"
  wide       | ".0ls"
}

// Each has its own argument, whatever comes before it.
table Beside | text: Str {
  word       | "Datei"
  percent    | "50%%"
  stray      | "50 %"
  count      | "%1$d"
  named      | "%(count)s"
  second     | "%2$s"
  hidden     | "%2$.0s"
  third      | "%3$d"
  braced     | `{n}`
  other      | `{dir:.0s}`
}

type Besides = List<Beside> where it.size <= 3

test "a form or an original that hides the count is judged like one that leaves it out" (
  hiding: Hiding,
  beside: Besides,
  has_second: Bool,
) with scenarios {
  counted = each(Counted.all)
  flags = each("fuzzy", "python-format")
  hidden = "{counted.start}{hiding.format}{counted.end}"
  place = if has_second { " in %2$s" } else { "" }
  (singular, plural) = ("One file{place}", "{counted.text} files{place}")
  rest = beside.map(part => ", {part.text}").join("")
  with_tool(() => {
    left_out = judged(flags, singular, plural, "x{rest}")
    expect judged(flags, singular, plural, "x{hidden}{rest}") == left_out
    expect judged(flags, singular + hidden, plural, "x{rest}") == left_out
  })
}
