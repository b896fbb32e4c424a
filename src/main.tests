// These tests run the real main, and the real Python, on a simulated machine.
import server/scenarios { CommandResult }
import ./testing/drawn {
  DrawnMessage, DrawnMessages, Indexes, NearbyIndex, Translation, catalog_of, expected_rows,
  rule_giving,
}
import ./testing/reader
import ./testing/tool { check, expect_sheet, file_message, judged, po_header, with_tool }

test "a sound catalog gets a sheet, and exits with 0" with scenarios {
  with_tool(() => {
    expect check(po_header() + file_message(["%d Datei", "%d Dateien"]), "--up-to 1000")
      == CommandResult {
        stdout: """
          Rule      nplurals=2; plural=n != 1;
          Searched  every count from 0 to 1,000
          Pattern   no change from 2 on

          Among the counts searched
            form 0  chosen for  1
                       such as  1
            form 1  chosen for  every count
                       but not  1
                       such as  0, 2

          Line 4: "%d file" / "%d files"
            form 0  1  1 Datei
            form 1  0  0 Dateien
                    2  2 Dateien

          No problems found.

          """,
      }
  })
}

// Reads the printed sheet, and compares it with a rule that's a plain list.
test "the sheet is true of any rule" (indexes: Indexes) with scenarios {
  with_tool(() => {
    sheet = check(
      po_header(rule_giving(indexes)) + file_message(["@0 %d", "@1 %d", "@2 %d"]),
      "--up-to {indexes.size - 1}",
    ).stdout
    for form in 0..3 {
      shown = sheet.lines().filter_map(line => line.cut_text("@{form} ").1?.to_int())
      expect shown.all(count => indexes[count] == form)
      expect shown.first() == indexes.find_where(index => index == form)
      expect sheet.contains("from 0 to {indexes.size - 1} chose form {form}.") == shown.is_empty()
    }

    smallest = indexes.find_where(index => index is not some(0..=2))
    expect sheet.cut_text("breaks the rule is ").1?.cut(':').0.to_int() == smallest
  })
}

// How each problem has to begin, worked out from SPEC.md and NOTES.md.
fn expected_problems(indexes: [NearbyIndex?], messages: [DrawnMessage]) -> List<Text> {
  var expected = List<Text>()
  if indexes.find_where(index => index is not some(0..=2)) is some(count) {
    fault: Text = match indexes[count] {
      some(index) => "gives form {index}, but the header only declares forms 0 to 2"
      none => "fails (integer division or modulo by zero)"
    }

    total = indexes.count(index => index is not some(0..=2))
    expected.push(
      "The smallest count that breaks the rule is {count}: it {fault}. It breaks for {total} of"
    )
  }

  for form in 0..3 {
    if indexes.any(index => index == form) { continue }
    expected.push("No count from 0 to {indexes.size - 1} chose form {form}.")
  }

  for at, message in messages {
    if message.is_obsolete { continue }
    subject = "The message on line {10 * at + 10}"
    missing = [0, 1, 2].filter(form => message.translations[form] != :written).map(n => "{n}")
    noun = if missing.size == 1 { "form" } else { "forms" }
    if not missing.is_empty() {
      expected.push("{subject} is missing {noun} {missing.join(", ")}.")
    }

    if message.translations[3] != :absent { expected.push("{subject} has form 3,") }
  }

  expected
}

// This covers what the claims take as given: the catalog's text, Python and the printed tables.
fn expect_true_sheet(indexes: [NearbyIndex?], messages: [DrawnMessage]) {
  result = check(catalog_of(indexes, messages), "--up-to {indexes.size - 1}")
  for form in 0..3 {
    counts = reader.examples(result.stdout, form)
    expect counts.all(count => indexes[count] == form)
    expect counts.first() == indexes.find_where(index => index == form)
    for at, message in messages {
      title = "Line {10 * at + 10}: \"%d file {at}\" / \"%d files {at}\""
      rows = reader.rows_of_form(result.stdout, title, form)
      if message.is_obsolete {
        expect rows.is_empty()
      } else {
        expect rows == expected_rows(at, form, message.translations[form], counts)
      }
    }
  }

  listed = reader.problems(result.stdout)
  expected = expected_problems(indexes, messages)
  expect listed.size == expected.size
  for at, beginning in expected { expect listed[at].starts_with(beginning) }
  expect result.exit_code == (if expected.is_empty() { 0 } else { 1 }) and result.stderr == ""
}

test "the sentences, the problems and the exit code are true of any catalog" (
  indexes: Indexes,
  messages: DrawnMessages,
) with scenarios {
  with_tool(() => expect_true_sheet(indexes, messages))
}

// A drawn catalog nearly always has several problems, and one of them would hide another's exit
// code.
test "one mistake alone is enough for exit code 1" with scenarios {
  sound = DrawnMessage {
    translations: [:written, :written, :written, :absent],
    is_reversed: false,
    is_obsolete: false,
  }

  with_tool(() => {
    for index in [2, 1, 3, -1] { expect_true_sheet([0, 1, NearbyIndex(index)], [sound]) }
    for index in [none, some(3), some(-1)] {
      expect_true_sheet([0, 1, 2, index.map(it => NearbyIndex(it))], [sound])
    }

    for form in 0..4 {
      for translation in Translation.all {
        var changed = sound
        changed.translations[form] = translation
        expect_true_sheet([0, 1, 2], [sound, changed])
      }
    }
  })
}

test "the count stays out of a date, which doesn't stand in for it" with scenarios {
  contents = po_header("nplurals=2; plural=n > 1") + """
    #, python-brace-format
    msgid "\{0} file since \{1:%d %b}"
    msgid_plural "\{0} files since \{1:%d %b}"
    msgstr[0] "\{0} fichier depuis \{1:%d %b}"
    msgstr[1] "Des fichiers depuis \{1:%d %b}"
    """

  sections = """
    Line 5: "\{0} file since \{1:%d %b}" / "\{0} files since \{1:%d %b}"
      form 0   1  1 fichier depuis \{1:%d %b}
      form 1  12  Des fichiers depuis \{1:%d %b}
    """

  with_tool(() => expect_sheet(check(contents, "--up-to 100 --counts 1,12"), sections, [
    "Form 1 of the message on line 5 leaves out the count, so it reads the same for 2 and 3.",
  ]))
}

test "a form may change a date's format" with scenarios {
  contents = po_header("nplurals=2; plural=n > 1") + """
    #, python-brace-format
    msgid "\{0} file since \{1:%d %b}"
    msgid_plural "\{0} files since \{1:%d %b}"
    msgstr[0] "\{0} fichier depuis \{1:%x}"
    msgstr[1] "\{0} fichiers depuis \{1:%x}"

    msgid "\{0} visit since \{1:%Y-%m-%d}"
    msgid_plural "\{0} visits since \{1:%Y-%m-%d}"
    msgstr[0] "\{0} visite depuis le \{1:%d/%m/%Y}"
    msgstr[1] "\{0} visites depuis le \{1:%Y-%m-%d}"
    """

  sections = """
    Line 5: "\{0} file since \{1:%d %b}" / "\{0} files since \{1:%d %b}"
      form 0   1  1 fichier depuis \{1:%x}
      form 1  12  12 fichiers depuis \{1:%x}

    Line 10: "\{0} visit since \{1:%Y-%m-%d}" / "\{0} visits since \{1:%Y-%m-%d}"
      form 0   1  1 visite depuis le \{1:%d/%m/%Y}
      form 1  12  12 visites depuis le \{1:%Y-%m-%d}
    """

  with_tool(() => expect_sheet(check(contents, "--up-to 100 --counts 1,12"), sections))
}

const without_count =
  "Form 1 of the message on line 6 leaves out the count, so it reads the same for 0 and 2."

table DatePart | text: Str {
  day          | "%d"
  bare_day     | "%-d"
  weekday      | "%u"
  month        | "%b"
  year         | "%Y"
  local        | "%x"
  seconds      | "%s"
  fraction     | "%3f"
  percent      | "%%"
  dash         | "-"
  space        | " "
  word         | " days"
}

type DateParts = List<DatePart> where it.size <= 4

// Every format has a day, with these parts around it.
data DateFormat { before: DateParts, after: DateParts }

fn DateFormat.field(self, name: Str) -> Text {
  format = (@before + [DatePart.day] + @after).map(part => part.text).join("")
  "\{{name}:{format}}"
}

test "a date stays as it's written, whatever its format, and is never taken for the count" (
  original_format: DateFormat,
  form_format: DateFormat,
  is_date_first: Bool,
) with scenarios {
  (count, name) = each((`{0}`, "1"), (`{n:d}`, "day"), (`%{n}`, "day"), ("%d", "0"), ("%1", "0"))
  flags = each("fuzzy", "python-brace-format")
  (original, date) = (original_format.field(name), form_format.field(name))
  plural = if is_date_first {
    "{original}: {count} files"
  } else {
    "{count} files since {original}"
  }

  singular = plural.replace("files", "file")
  with_tool(() => {
    expect judged(flags, singular, plural, "{date}: {count} Dateien") == ("{date}: 12 Dateien", [])
    expect judged(flags, singular, plural, "Seit {date}") == ("Seit {date}", [without_count])
    expect judged(flags, "File of {original}", "Files of {original}", date) == (date, [])
  })
}

test "the count doesn't overwrite the start of a placeholder" with scenarios {
  contents = po_header() + """
    #, c-format
    msgid "One hour"
    msgid_plural "%0.1f hours"
    msgstr[0] "Eine Stunde"
    msgstr[1] "%0.1f Stunden"

    #, c-format
    msgid "One day"
    msgid_plural "%5.1f days"
    msgstr[0] "Ein Tag"
    msgstr[1] "%.1f Tage"

    msgid "One byte"
    msgid_plural "0x%02x bytes"
    msgstr[0] "Ein Byte"
    msgstr[1] "0x%02x Bytes"

    #, kde-format
    msgid "Once"
    msgid_plural "%1x"
    msgstr[0] "Einmal"
    msgstr[1] "%1x"

    msgid "One file"
    msgid_plural "%1 files"
    msgstr[0] "Eine Datei"
    msgstr[1] "%1 Dateien"
    """

  sections = """
    Line 5: "One hour" / "%0.1f hours"
      form 0   1  Eine Stunde
      form 1  12  %0.1f Stunden

    Line 11: "One day" / "%5.1f days"
      form 0   1  Ein Tag
      form 1  12  %.1f Tage

    Line 16: "One byte" / "0x%02x bytes"
      form 0   1  Ein Byte
      form 1  12  0x%02x Bytes

    Line 22: "Once" / "%1x"
      form 0   1  Einmal
      form 1  12  12x

    Line 27: "One file" / "%1 files"
      form 0   1  Eine Datei
      form 1  12  12 Dateien
    """

  with_tool(() => expect_sheet(check(contents, "--up-to 100 --counts 1,12"), sections))
}

table Padding  | text: Str {
  unpadded     | ""
  narrow       | "1"
  wide         | "12"
  zeros        | "01"
  only_zero    | "0"
  left         | "-5"
  first        | "1$"
  first_padded | "1$02"
}

// A placeholder in printf's style, for the first argument.
data Conversion { padding: Padding, has_precision: Bool, is_long: Bool }

fn Conversion.text(self, letter: Str) -> Text {
  precision = if @has_precision { ".1" } else { "" }
  "%{@padding.text}{precision}{if @is_long { "l" } else { "" }}{letter}"
}

test "the count replaces all of a placeholder in printf's style, or none of it" (
  in_original: Conversion,
  in_form: Conversion,
) with scenarios {
  (letter, takes_count) = each(("d", true), ("s", true), ("f", false), ("x", false))
  flags = each("fuzzy", "c-format")
  (original, found) = (in_original.text(letter), in_form.text(letter))
  with_tool(() => {
    for singular in ["One hour", "{original} hour"] {
      expect judged(flags, singular, "{original} hours", "<{found}>")
        == ("<{if takes_count { "12" } else { found }}>", [])
    }

    // In a message of another syntax, it's never filled.
    for count in ["%1", `{0}`, `%{n}`] {
      expect judged(flags, "One hour", "{count} hours", "{count} <{found}>").0 == "12 <{found}>"
    }
  })
}
