// Text that can be read as either of two placeholders, such as {1:%d %b} and %0.1f.
import server/scenarios
import ./testing/tool { check, expect_sheet, judged, po_header, with_tool }

test "the count stays out of a date, which doesn't stand in for it" with scenarios {
  contents = po_header("nplurals=2; plural=n > 1") + """
    #, python-brace-format
    msgid "\{0} file since \{1:%d %b}"
    msgid_plural "\{0} files since \{1:%d %b}"
    msgstr[0] "\{0} fichier depuis \{1:%d %b}"
    msgstr[1] "Des fichiers depuis \{1:%d %b}"
    """

  sections = """
    Line 5: "\{0} file since \{1:%d %b}" / "\{0} files since \{1:%d %b}"
      form 0   1  1 fichier depuis \{1:%d %b}
      form 1  12  Des fichiers depuis \{1:%d %b}
    """

  with_tool(() => expect_sheet(check(contents, "--up-to 100 --counts 1,12"), sections, [
    "Form 1 of the message on line 5 leaves out the count, so it reads the same for 2 and 3.",
  ]))
}

test "a form may change a date's format" with scenarios {
  contents = po_header("nplurals=2; plural=n > 1") + """
    #, python-brace-format
    msgid "\{0} file since \{1:%d %b}"
    msgid_plural "\{0} files since \{1:%d %b}"
    msgstr[0] "\{0} fichier depuis \{1:%x}"
    msgstr[1] "\{0} fichiers depuis \{1:%x}"

    msgid "\{0} visit since \{1:%Y-%m-%d}"
    msgid_plural "\{0} visits since \{1:%Y-%m-%d}"
    msgstr[0] "\{0} visite depuis le \{1:%d/%m/%Y}"
    msgstr[1] "\{0} visites depuis le \{1:%Y-%m-%d}"
    """

  sections = """
    Line 5: "\{0} file since \{1:%d %b}" / "\{0} files since \{1:%d %b}"
      form 0   1  1 fichier depuis \{1:%x}
      form 1  12  12 fichiers depuis \{1:%x}

    Line 10: "\{0} visit since \{1:%Y-%m-%d}" / "\{0} visits since \{1:%Y-%m-%d}"
      form 0   1  1 visite depuis le \{1:%d/%m/%Y}
      form 1  12  12 visites depuis le \{1:%Y-%m-%d}
    """

  with_tool(() => expect_sheet(check(contents, "--up-to 100 --counts 1,12"), sections))
}

const without_count =
  "Form 1 of the message on line 6 leaves out the count, so it reads the same for 0 and 2."

table DatePart | text: Str {
  day          | "%d"
  bare_day     | "%-d"
  weekday      | "%u"
  month        | "%b"
  year         | "%Y"
  local        | "%x"
  seconds      | "%s"
  fraction     | "%3f"
  percent      | "%%"
  dash         | "-"
  space        | " "
  word         | " days"
}

type DateParts = List<DatePart> where it.size <= 4

// Every format has a day, with these parts around it.
data DateFormat { before: DateParts, after: DateParts }

fn DateFormat.field(self, name: Str) -> Text {
  format = (@before + [DatePart.day] + @after).map(part => part.text).join("")
  "\{{name}:{format}}"
}

test "a date stays as it's written, whatever its format, and is never taken for the count" (
  original_format: DateFormat,
  form_format: DateFormat,
  is_date_first: Bool,
) with scenarios {
  (count, name) = each((`{0}`, "1"), (`{n:d}`, "day"), (`%{n}`, "day"), ("%d", "0"), ("%1", "0"))
  flags = each("fuzzy", "python-brace-format")
  (original, date) = (original_format.field(name), form_format.field(name))
  plural = if is_date_first {
    "{original}: {count} files"
  } else {
    "{count} files since {original}"
  }

  singular = plural.replace("files", "file")
  with_tool(() => {
    expect judged(flags, singular, plural, "{date}: {count} Dateien") == ("{date}: 12 Dateien", [])
    expect judged(flags, singular, plural, "Seit {date}") == ("Seit {date}", [without_count])
    expect judged(flags, "File of {original}", "Files of {original}", date) == (date, [])
  })
}

test "the count doesn't overwrite the start of a placeholder" with scenarios {
  contents = po_header() + """
    #, c-format
    msgid "One hour"
    msgid_plural "%0.1f hours"
    msgstr[0] "Eine Stunde"
    msgstr[1] "%0.1f Stunden"

    #, c-format
    msgid "One day"
    msgid_plural "%5.1f days"
    msgstr[0] "Ein Tag"
    msgstr[1] "%.1f Tage"

    msgid "One byte"
    msgid_plural "0x%02x bytes"
    msgstr[0] "Ein Byte"
    msgstr[1] "0x%02x Bytes"

    #, kde-format
    msgid "Once"
    msgid_plural "%1x"
    msgstr[0] "Einmal"
    msgstr[1] "%1x"

    msgid "One file"
    msgid_plural "%1 files"
    msgstr[0] "Eine Datei"
    msgstr[1] "%1 Dateien"
    """

  sections = """
    Line 5: "One hour" / "%0.1f hours"
      form 0   1  Eine Stunde
      form 1  12  %0.1f Stunden

    Line 11: "One day" / "%5.1f days"
      form 0   1  Ein Tag
      form 1  12  %.1f Tage

    Line 16: "One byte" / "0x%02x bytes"
      form 0   1  Ein Byte
      form 1  12  0x%02x Bytes

    Line 22: "Once" / "%1x"
      form 0   1  Einmal
      form 1  12  12x

    Line 27: "One file" / "%1 files"
      form 0   1  Eine Datei
      form 1  12  12 Dateien
    """

  with_tool(() => expect_sheet(check(contents, "--up-to 100 --counts 1,12"), sections))
}

table Padding  | text: Str {
  unpadded     | ""
  narrow       | "1"
  wide         | "12"
  zeros        | "01"
  only_zero    | "0"
  left         | "-5"
  first        | "1$"
  first_padded | "1$02"
}

// A placeholder in printf's style, for the first argument.
data Conversion { padding: Padding, has_precision: Bool, is_long: Bool }

fn Conversion.text(self, letter: Str) -> Text {
  precision = if @has_precision { ".1" } else { "" }
  "%{@padding.text}{precision}{if @is_long { "l" } else { "" }}{letter}"
}

test "the count replaces all of a placeholder in printf's style, or none of it" (
  in_original: Conversion,
  in_form: Conversion,
) with scenarios {
  (letter, takes_count) = each(("d", true), ("s", true), ("f", false), ("x", false))
  flags = each("fuzzy", "c-format")
  (original, found) = (in_original.text(letter), in_form.text(letter))
  with_tool(() => {
    for singular in ["One hour", "{original} hour"] {
      expect judged(flags, singular, "{original} hours", "<{found}>")
        == ("<{if takes_count { "12" } else { found }}>", [])
    }

    // In a message of another syntax, it's never filled.
    for count in ["%1", `{0}`, `%{n}`] {
      expect judged(flags, "One hour", "{count} hours", "{count} <{found}>").0 == "12 <{found}>"
    }
  })
}
