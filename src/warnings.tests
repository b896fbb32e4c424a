// The warnings about sentences that don't fit, and the lines that accept them.
import server/scenarios
import ./original { Original }
import ./survey { CountPair }
import ./testing/languages
import ./testing/reader
import ./testing/tool { check, expect_sheet, german_opening, po_header, with_tool }

pub fn verdict(
  singular: Str,
  plural: Str,
  translation: Str,
  flag: Str = "",
  pair: CountPair? = none,
) -> Text {
  Original.of(singular, plural, [flag]).misfit(translation, pair)?.text() else "fits"
}

test "unnamed placeholders in printf's style match if they're of one sort, whatever their size" {
  sorts: [[Str]] = [
    ["%d", "%i", "%'llu", "%1$-5zd", "%<PRIu64>"],
    ["%s", "%@", "%1$.8s"],
    ["%x", "%.1f", "%c", "%<PRIx64>"],
  ]

  (one, other) = (each(0..3), each(0..3))
  (expected, found) = (each(sorts[one]), each(sorts[other]))
  expect verdict("{expected} file", "{expected} files", found)
    == if one == other { "fits" } else { "has {found} where the original has {expected}." }
}

test "other placeholders match if they take the same argument" {
  (expected, found) = each(("%(n)d", "%(n)s"), (`{:d}`, `{0:x}`), (`%{n}`, `%{n:d}`), ("%1", "%01"))
  expect verdict("{expected} file", "{expected} files", found) == "fits"
  expect verdict("$n file", "$n files", `${n}`, "sh-format") == "fits"
  expect verdict("%(n)d file", "%(n)d files", "%d") == "has %d, which the original doesn't."
  expect verdict("%*d file", "%*d files", "%d") == "has %d, which the original doesn't."
}

test "the leftmost placeholder that neither original has is named" {
  expect verdict("%d file", "%d files", "%d %3$u %2$s") == "has %3$u, which the original doesn't."
  expect verdict("%d file in %s", "%d files", "%d %s") == "fits"
  expect verdict("%s file", "%d files", each("%s %1$d", "%d %1$s")) == "fits"
}

test "an original's placeholder is spelled as the plural's first, or else as the singular's" {
  expect verdict("%u file", "%1$ld files, %1$i", "%s") == "has %s where the original has %1$ld."
  expect verdict("%d file: %2$-9s %2$@", "%d files", "%d %d")
    == "has %d where the original has %2$-9s."
}

test "Qt's and KDE's count may be shown though the original doesn't show it" {
  expect verdict("file", "files", "%Ln %1 %d", "qt-plural-format") == "fits"
  expect verdict("file", "files", "%1 %d", "kde-format") == "fits"
  expect verdict("file", "files", "%1 %2", "kde-format") == "has %2, which the original doesn't."
}

test "the syntax is the flag's, or else the count's, or else the plural's first, or else printf's" {
  (plural, flag, found) = each(
    (`%d files`, "sh-format", "$x"),
    (`%s: {n} files`, "", `{x}`),
    (`%1: {a}: %{b}: %s: files`, "", "%9$s"),
    (`%1: {a}: %{b}: files`, "", `%{x}`),
    (`%1: {a}: files`, "", `{x}`),
    (`%1: files`, "", "%9"),
    ("files", "", "%9$s"),
  )

  expect verdict(plural.replace("files", "file"), plural, `$x {x} %{x} %9$s`, flag)
    == "has {found}, which the original doesn't."
}

test "a %1 that's also the start of printf's placeholder is still compared" {
  expect verdict("%1 day, %2 second", "%1 days, %2 seconds", "%1d %2s", pair: far_apart) == "fits"
  expect verdict("%1 day", "%1 days", "%1 %2s") == "has %2, which the original doesn't."
}

test "the singular has no say in the syntax" {
  expect verdict(`{user}'s file`, "files", `{x}`) == "fits"
}

test "the leftmost placeholder that's left out is named, as the plural spells it" {
  (singular, plural) = ("%3$u: %1$s, %2$s", "%3$u files: %2$-8s, %1$@, %2$s")
  expect verdict(singular, plural, "%3$u") == "leaves out %2$-8s."
  expect verdict(singular, plural, "%3$u %2$s") == "leaves out %1$@."
  expect verdict(singular, plural, "%s %s %d") == "fits"
}

test "a form may leave out what either original does" {
  expect verdict(`{a} is typing`, `{a} and {b} are typing`, `{a}`) == "fits"
  expect verdict("%d file in %s", "%d files", "%d") == "fits"
  expect verdict("%d file: %x", "%d files: %s", "%d") == "fits"
}

test "the count isn't one of the placeholders that every form needs" {
  expect verdict("%d file (%1$u)", "%d files (%1$u)", "Datei") == "fits"
}

test "a placeholder that's wrong is named before one that's left out" {
  expect verdict(`{user}: {n} file`, `{user}: {n} files`, `{usr}: {n}`)
    == `has {usr}, which the original doesn't.`
}

pub const far_apart = CountPair { first: 1, second: 1001 }
const reads_the_same = "leaves out the count, so it reads the same for 1 and 1001."

test "a form needs the count if two counts choose it and the plural shows it" {
  (slot, flag) = each(
    ("%d", ""),
    ("%(n)s", ""),
    (`%{n}`, ""),
    (`{}`, ""),
    ("%1", ""),
    ("%Ln", "qt-plural-format"),
    ("%1", "kde-format"),
    ("$n", "sh-format"),
  )

  singular = each("One file", "{slot} file")
  expect verdict(singular, "{slot} files", "Datei", flag, far_apart) == reads_the_same
  expect verdict(singular, "{slot} files", "{slot} Datei", flag, far_apart) == "fits"
  expect verdict(singular, "{slot} files", "Datei", flag) == "fits"
  expect verdict(singular, "files", "Datei", flag, far_apart) == "fits"
}

test "an escape or another syntax doesn't show the count" {
  expect verdict("%d file", "%d files", each("%%d", `{0}`, "% d"), pair: far_apart)
    == reads_the_same
}

test "any other misfit is named before the count" {
  expect verdict("%d file", "%d files", "%s", pair: far_apart)
    == "has %s where the original has %d."
  expect verdict("%d file: %s", "%d files: %s", "Datei", pair: far_apart) == "leaves out %s."
}

test "each form's placeholders are compared with the original's" with scenarios {
  contents = po_header(language: "de") + """
    msgid "%s: %d file"
    msgid_plural "%s: %d files"
    msgstr[0] "%2$lu Datei in %1$-8s"
    msgstr[1] "%d Dateien in %s"

    msgid "%d file in %s"
    msgid_plural "%d files in %s"
    msgstr[0] "%d Datei"
    msgstr[1] "Viele Dateien"

    msgid "bit"
    msgid_plural "bits"
    msgstr[0] "Bit"
    msgstr[1] "%u Bits"

    msgid "One file in %s"
    msgid_plural "%d files in %s"
    msgstr[0] "Eine Datei in %s"
    msgstr[1] "%d Dateien in %s (100%%)"
    """

  sections = """
    Line 4: "%s: %d file" / "%s: %d files"
      form 0  1  1 Datei in %1$-8s
      form 1  0  %d Dateien in %s
              2  %d Dateien in %s

    Line 9: "%d file in %s" / "%d files in %s"
      form 0  1  1 Datei
      form 1  0  Viele Dateien
              2  Viele Dateien

    Line 14: "bit" / "bits"
      form 0  1  Bit
      form 1  0  %u Bits
              2  %u Bits

    Line 19: "One file in %s" / "%d files in %s"
      form 0  1  Eine Datei in %s
      form 1  0  0 Dateien in %s (100%)
              2  2 Dateien in %s (100%)
    """

  problems: [Str] = [
    "Form 1 of the message on line 4 has %d where the original has %s.",
    "Form 0 of the message on line 9 leaves out %s.",
    "Form 1 of the message on line 9 leaves out %s.",
    "Form 1 of the message on line 14 has %u, which the original doesn't.",
  ]

  with_tool(() => expect_sheet(check(contents), sections, problems, opening: german_opening))
}

test "placeholders are compared in every syntax, and in fuzzy messages" with scenarios {
  contents = po_header(language: "de") + """
    msgid "\{user} has one file"
    msgid_plural "\{user} has \{count} files"
    msgstr[0] "\{usr} hat eine Datei"
    msgstr[1] "\{count:d} Dateien hat \{user}"

    msgid "\{user} left a comment"
    msgid_plural "\{user} left comments"
    msgstr[0] "\{user} hat kommentiert"
    msgstr[1] "Jemand hat kommentiert"

    msgid "%(count)d file"
    msgid_plural "%(count)d files"
    msgstr[0] "Eine Datei"
    msgstr[1] "%(count)s Dateien"

    #, kde-format
    msgid "Delete the file?"
    msgid_plural "Delete the files?"
    msgstr[0] "%1 Datei löschen?"
    msgstr[1] "Dateien löschen?"

    #, fuzzy, qt-plural-format
    msgid "%n file"
    msgid_plural "%n files"
    msgstr[0] "Eine Datei"
    msgstr[1] "%d Dateien"
    """

  sections = """
    Line 4: "\{user} has one file" / "\{user} has \{count} files"
      form 0  1  \{usr} hat eine Datei
      form 1  0  0 Dateien hat \{user}
              2  2 Dateien hat \{user}

    Line 9: "\{user} left a comment" / "\{user} left comments"
      form 0  1  \{user} hat kommentiert
      form 1  0  Jemand hat kommentiert
              2  Jemand hat kommentiert

    Line 14: "%(count)d file" / "%(count)d files"
      form 0  1  Eine Datei
      form 1  0  0 Dateien
              2  2 Dateien

    Line 20: "Delete the file?" / "Delete the files?"
      form 0  1  1 Datei löschen?
      form 1  0  Dateien löschen?
              2  Dateien löschen?

    Line 26: "%n file" / "%n files" (fuzzy)
      form 0  1  Eine Datei
      form 1  0  %d Dateien
              2  %d Dateien
    """

  problems: [Str] = [
    `Form 0 of the message on line 4 has {usr}, which the original doesn't.`,
    `Form 1 of the message on line 9 leaves out {user}.`,
    "Form 1 of the message on line 26 leaves out the count, so it reads the same for 0 and 2.",
  ]

  with_tool(() => expect_sheet(check(contents), sections, problems, opening: german_opening))
}

test "a form needs the count once the search reaches its second count" with scenarios {
  contents = po_header("nplurals=3; plural={languages.russian}", "ru") + """
    msgid "One file"
    msgid_plural "%d files"
    msgstr[0] "Один файл"
    msgstr[1] "%d файла"
    msgstr[2] "%d файлов"
    """

  sections = """
    Line 4: "One file" / "%d files"
      form 0  1  Один файл
      form 1  2  2 файла
              4  4 файла
      form 2  0  0 файлов
              5  5 файлов
    """

  with_tool(() => {
    expect_sheet(check(contents, "--up-to 20"), sections)

    result = check(contents, "--up-to {each(21, 300)}")
    expect reader.rows_of_form(result.stdout, "Line 4", 0) == ["1  Один файл", "21  Один файл"]
    expect_sheet(result, problems: [
      "Form 0 of the message on line 4 leaves out the count, so it reads the same for 1 and 21.",
    ])
  })
}

test "a form that no count chooses needs no count, but is still compared" with scenarios {
  contents = po_header("nplurals=3; plural=n==0 ? 5 : n==1 ? 0 : 1", "de") + """
    msgid "%d file"
    msgid_plural "%d files"
    msgstr[0] "Eine Datei"
    msgstr[1] "Viele Dateien"
    msgstr[2] "Dateien"

    msgid "%d page"
    msgid_plural "%d pages"
    msgstr[0] "Eine Seite"
    msgstr[1] "%d Seiten"
    msgstr[2] "%s Seiten"
    """

  sections = """
    Line 4: "%d file" / "%d files"
      form 0  1  Eine Datei
      form 1  2  Viele Dateien
      form 2  -  Dateien

    Line 10: "%d page" / "%d pages"
      form 0  1  Eine Seite
      form 1  2  2 Seiten
      form 2  -  %s Seiten
    """

  with_tool(() => expect_sheet(check(contents), sections, [
    "The smallest count that breaks the rule is 0: it gives form 5, but the header only declares "
      + "forms 0 to 2. It breaks for 1 of the counts searched.",
    "No count from 0 to 100 chose form 2. A larger count, or the mended rule, might choose it, so "
      + "this is no reason to delete it.",
    "Form 1 of the message on line 4 leaves out the count, so it reads the same for 2 and 3.",
    "Form 2 of the message on line 10 has %s where the original has %d.",
  ]))
}

test "an accepted form is still shown, and still reported if it's missing" with scenarios {
  contents = po_header("nplurals=2; plural=n > 1", "fr") + """
    # plurals: accept 0
    #  plurals:  accept  1 7
    #, c-format
    msgid "%d page"
    msgid_plural "%d pages"
    msgstr[0] "Une page"
    msgstr[1] "Plusieurs pages"

    msgid "%d cat"
    msgid_plural "%d cats"
    msgstr[0] "Un chat"
    msgstr[1] "%d chats"

    # plurals: accept 0 please
    msgid "%d field"
    msgid_plural "%d fields"
    msgstr[0] "Un champ"
    msgstr[1] "%d champs"

    # plurals: accept 0 1
    msgid "%d byte"
    msgid_plural "%d bytes"
    msgstr[0] "Un octet"
    msgstr[1] ""
    """

  sections = """
    Line 7: "%d page" / "%d pages"
      form 0  0  Une page
              1  Une page
      form 1  2  Plusieurs pages

    Line 12: "%d cat" / "%d cats"
      form 0  0  Un chat
              1  Un chat
      form 1  2  2 chats

    Line 18: "%d field" / "%d fields"
      form 0  0  Un champ
              1  Un champ
      form 1  2  2 champs

    Line 24: "%d byte" / "%d bytes"
      form 0  0  Un octet
              1  Un octet
      form 1  2  (missing)
    """

  with_tool(() => expect_sheet(check(contents), sections, [
    "Form 0 of the message on line 12 leaves out the count, so it reads the same for 0 and 1.",
    "Form 0 of the message on line 18 leaves out the count, so it reads the same for 0 and 1.",
    "The message on line 24 is missing form 1.",
  ]))
}
