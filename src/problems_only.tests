// Which sections --problems-only keeps. warnings_model.tests also tries it on drawn catalogs.
import server/scenarios
import ./testing/tool { check, expect_sheet, file_message, german_opening, po_header, with_tool }

test "--problems-only shows just the messages that a problem names" with scenarios {
  contents = po_header("nplurals=2; plural=n > 1", "fr") + """
    msgid "%d file"
    msgid_plural "%d files"
    msgstr[0] "%d fichier"
    msgstr[1] "%d fichiers"

    msgid "%d page"
    msgid_plural "%d pages"
    msgstr[0] "Une page"
    msgstr[1] ""
    msgstr[2] "%s pages"

    # plurals: accept 0
    msgid "%d cat"
    msgid_plural "%d cats"
    msgstr[0] "Un chat"
    msgstr[1] "%d chats"

    msgid "%d field"
    msgid_plural "%d fields"
    msgstr[0] "%d champ"
    msgstr[1] ""
    """

  opening = """
    Language  fr
    Rule      nplurals=2; plural=n > 1;
    Searched  every count from 0 to 100
    Pattern   no change from 2 on

    Among the counts searched
      form 0  chosen for  0-1
                 such as  0, 1
      form 1  chosen for  every count
                 but not  0-1
                 such as  2
    """

  sections = """
    Line 9: "%d page" / "%d pages"
      form 0  0  Une page
              1  Une page
      form 1  2  (missing)

    Line 21: "%d field" / "%d fields"
      form 0  0  0 champ
              1  1 champ
      form 1  2  (missing)

    Left out: 2 messages with no problems.
    """

  problems: [Str] = [
    "The message on line 9 is missing form 1.",
    "The message on line 9 has form 2, but the header only declares forms 0 to 1.",
    "Form 0 of the message on line 9 leaves out the count, so it reads the same for 0 and 1.",
    "The message on line 21 is missing form 1.",
  ]

  with_tool(
    () => expect_sheet(check(contents, "--problems-only --up-to 100"), sections, problems, opening)
  )
}

test "--problems-only counts what it leaves out, and doesn't pass that off as no messages"
    with scenarios {
  (copies, paragraph) = each(
    (0, "The catalog has no plural messages."),
    (1, "Left out: 1 message with no problems."),
    (1200, "Left out: 1,200 messages with no problems."),
  )

  message = file_message(["Eine Datei", "%d Dateien"])
  contents = po_header(language: "de") + message.repeat(copies)
  with_tool(() => {
    expect_sheet(check(contents, "--problems-only --up-to 100"), paragraph, opening: german_opening)
  })
}

test "a message isn't shown for the header's problem, or for another's on its line" with scenarios {
  contents = `msgid "a" msgid_plural "b" msgstr[0] "c" msgstr[1] "d" msgid "e" msgid_plural "f"`
  sections = """
    Line 1: "e" / "f"
      form 0  1  (missing)
      form 1  0  (missing)

    Left out: 1 message with no problems.
    """

  with_tool(() => expect_sheet(check(contents, "--problems-only --up-to 100"), sections, [
    "The header has no Plural-Forms, so gettext uses English's rule.",
    "The message on line 1 is missing forms 0, 1.",
  ]))
}
