// How the sheet shows line breaks, backslashes and control characters.
import server/scenarios
import ./catalog { Catalog, Message }
import ./evaluator { Answers }
import ./original { Original }
import ./sheet
import ./survey { Survey }
import ./testing/reader
import ./testing/tool { check, expect_sheet, file_message, german_opening, po_header, with_tool }

test "a mistyped line break doesn't look like one" with scenarios {
  messages: [Str] = [
    `msgid "%d file in C:\\Temp\nDelete?"`,
    `msgid_plural "%d files in C:\\Temp\nDelete?"`,
    `msgstr[0] "%d Datei in C:\\Temp\\nLöschen?"`,
    `msgstr[1] "%d Dateien in C:\\Temp\nLöschen?"`,
  ]

  section: [Str] = [
    `Line 4: "%d file in C:\\Temp\nDelete?" / "%d files in C:\\Temp\nDelete?"`,
    `  form 0  1  1 Datei in C:\\Temp\\nLöschen?`,
    `  form 1  0  0 Dateien in C:\\Temp\nLöschen?`,
    `          2  2 Dateien in C:\\Temp\nLöschen?`,
  ]

  contents = po_header(language: "de") + messages.join("\n")
  with_tool(() => expect_sheet(check(contents), section.join("\n"), opening: german_opening))
}

// A piece of a string, as the catalog writes it and as the sheet has to show it.
table Written     | text: Str  | shown: Str {
  backslash       | `\\`       | `\\`
  octal_backslash | `\134`     | `\\`
  line_break      | `\n`       | `\n`
  tab             | `\t`       | `\t`
  escape          | `\033`     | `\u001b`
  direction_mark  | "\u{200e}" | ""
  n               | "n"        | "n"
  t               | "t"        | "t"
  code            | "u001b"    | "u001b"
}

test "a backslash is doubled, and an escape isn't, wherever the catalog's text is printed" (
  pieces: List<Written>,
) with scenarios {
  written = "<{pieces.map(piece => piece.text).join("")}>"
  shown = "<{pieces.map(piece => piece.shown).join("")}>"

  // A line break would end a field of the header.
  in_field = pieces.filter(piece => piece != :line_break)
  field_written = "<{in_field.map(piece => piece.text).join("")}>"
  field_shown = "<{in_field.map(piece => piece.shown).join("")}>"

  with_tool(() => {
    sheet = check("""
      msgid "" msgstr "Language: {field_written}\\nPlural-Forms: nplurals=2; plural=n != 1;"
      msgctxt "{written}" msgid "%d {written}" msgid_plural "%d {written}"
      msgstr[0] "%d {written}"
      msgid "a" msgid_plural "b" msgstr[0] "{written}"
      """).stdout

    expect sheet.starts_with("Language  {field_shown}\n")
    title = "Line 2: \"%d {shown}\" / \"%d {shown}\" (context: {shown})"
    expect reader.rows_of_form(sheet, title, 0) == ["1  1 {shown}"]
    expect reader.rows_of_form(sheet, "Line 4", 0) == ["1  {shown}"]

    broken =
      check(po_header("nplurals=1; plural=\\\\{field_written}") + file_message([written])).stdout
    expect broken.starts_with("Rule      nplurals=1; plural=\\\\{field_shown};\n")
    expect reader.rows_of_form(broken, "Line 4", 0) == ["-  {shown}"]

    // Python quotes the rule's backslash, unless it refuses the rule for its length first.
    rule_size = `\<>`.size + in_field.sum(piece => if piece == :code { piece.text.size } else { 1 })
    expect broken.contains(
      if rule_size <= 1000 {
        `it fails (invalid token in plural form: \\).`
      } else {
        "it fails (plural form expression is too long)."
      }
    )
  })
}

test "a placeholder in a warning is escaped like the rest of the sheet" with scenarios {
  messages = `msgid "{n} file" msgid_plural "{n} files" msgstr[0] "{x:\\n\n\033}" msgstr[1] "{n}"`
  with_tool(() => expect_sheet(check(po_header(language: "de") + messages), problems: [
    `Form 0 of the message on line 4 has {x:\\n\n\u001b}, which the original doesn't.`,
  ]))
}

const opening_for_1_and_12 = """
  Rule      nplurals=2; plural=n != 1;
  Searched  every count from 0 to 100
  Pattern   no change from 2 on
  Counts    1, 12

  Among the counts searched
    form 0  chosen for  1
               such as  1
    form 1  chosen for  every count
               but not  1
               such as  12
  """

test "control characters are escaped in a catalog of another charset" with scenarios {
  contents = po_header(charset: "ISO-8859-2") + """
    #, fuzzy
    msgctxt "trash"
    msgid "%d file"
    msgid_plural "%d files"
    msgstr[0] "%d\\tplik\\033[2J"
    msgstr[1] "%d plik\\363w"
    """

  sections = """
    Line 5: "%d file" / "%d files" (context: trash) (fuzzy)
      form 0   1  1\\tplik\\u001b[2J
      form 1  12  12 plików
    """

  with_tool(() => {
    result = check(contents, "--up-to 100 --counts 1,12")
    expect_sheet(result, sections, [], opening_for_1_and_12)
  })
}

test "a direction mark is left out, and a direction override is escaped" with scenarios {
  contents = po_header() + """
    msgid "%d file"
    msgid_plural "%d files"
    msgstr[0] "\u{200f} "
    msgstr[1] "\u{200e}%d Dateien\u{202e}"
    """

  sections = """
    Line 4: "%d file" / "%d files"
      form 0   1  (missing)
      form 1  12  12 Dateien\\u202e
    """

  problems: [Str] = ["The message on line 4 is missing form 0."]

  with_tool(() => {
    result = check(contents, "--up-to 100 --counts 1,12")
    expect_sheet(result, sections, problems, opening_for_1_and_12)
  })
}

test "no character leaves a row blank without being reported" {
  for code in 0..u32(0x110000) {
    char = Char.of(code) else continue
    if not visible("{char}").is_blank() { continue }
    translations = Map<Int, Text>.of_pairs([(0, " {char}{char}")])
    message = Message { line: 1, original: Original.of("a", "b"), translations }
    expect message.missing_forms(1) == [0]
  }
}

test "the heading escapes the catalog's control characters" {
  declared_rule = catalog.Rule { form_count: 1, expression: "0\t+\r0" }
  odd = Catalog { language: "pl\x1b[2J", declared_rule, messages: [] }
  expect sheet.write(odd, Survey.of(Answers { indexes: [0] }, 1)).text.lines()[..2]
    == [`Language  pl\u001b[2J`, `Rule      nplurals=1; plural=0\t+\r0;`]
}
