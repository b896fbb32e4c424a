// Filling in the count. Which placeholder takes it is in guess.tests and flags.tests.
import server/scenarios
import ./testing/tool { check, expect_sheet, po_header, with_tool }

pub fn with_12(singular: Str, plural: Str, translation: Str, flag: Str = "") -> Text {
  english = Original.of(singular, plural, [flag])
  if english.count is none { "no slot" } else { english.fill(translation, 12) }
}

test "the count is filled in, whatever the syntax" {
  slot = each("%d", "%s", "%<PRIu64>", "%(count)s", `{n}`, `{}`, `{files}`, `%{count}`, "%1")
  expect with_12(each("One file", "{slot} file"), "{slot} files", "{slot} plików") == "12 plików"
}

test "a placeholder that wouldn't print plain digits isn't filled" {
  expect with_12("%(n)d file", "%(n)d files", "%(n)d, %(n)x") == "12, %(n)x"
}

test "a translation may leave the count out, or use it twice" {
  expect with_12("%d file in %s", "%d files in %s", "Plik w %s") == "Plik w %s"
  expect with_12("%(n)d file", "%(n)d files", "%(n)s, %(n)d, 5%%") == "12, 12, 5%"
}

test "a Turkish percent sign stays before the count" {
  expect with_12(`{n} percent`, `{n} percent`, `%{n}`) == "%12"
}

// Each is the count in its own syntax, with the way to write a percent sign there.
const spellings: [(Str, Str)] = [("%(n)d", "%%"), (`{n}`, "%"), (`%{n}`, "%%"), ("%1", "%")]

test "filling in the count keeps the signs around it" {
  (slot, percent) = each(spellings)
  (before, after) = (each("", "%", "$", "#", "("), each("", "%", "$", ")"))
  translation = before.replace("%", percent) + slot + after.replace("%", percent)
  expect with_12("{slot} file", "{slot} files", translation) == "{before}12{after}"
}

test "a placeholder in another syntax than the original's isn't filled" {
  (slot, _) = each(spellings)
  (other, _) = each(spellings)
  if not other.ends_with(slot) {
    expect with_12("{slot} file", "{slot} files", other) == other
  }
}

test "only a whole placeholder that prints plain digits is filled" with scenarios {
  contents = po_header() + """
    msgid "%(n)d file"
    msgid_plural "%(n)d files"
    msgstr[0] "%(n)s Datei"
    msgstr[1] "%(n)x Dateien"

    msgid "%1 day"
    msgid_plural "%1 days"
    msgstr[0] "%1T"
    msgstr[1] "%1d"

    msgid "\{n} percent"
    msgid_plural "\{n} percent"
    msgstr[0] "%\{n}"
    msgstr[1] "birkaç\{n:.0s}"

    #, c-format
    msgid "%d item"
    msgid_plural "%d items"
    msgstr[0] "%d Ding \{size:%d}"
    msgstr[1] "%d Dinge \{size:%%} zu 5%%"
    """

  opening = """
    Rule      nplurals=2; plural=n != 1;
    Searched  every count from 0 to 100
    Pattern   no change from 2 on
    Counts    1, 12

    Among the counts searched
      form 0  chosen for  1
                 such as  1
      form 1  chosen for  every count
                 but not  1
                 such as  12
    """

  sections = """
    Line 4: "%(n)d file" / "%(n)d files"
      form 0   1  1 Datei
      form 1  12  %(n)x Dateien

    Line 9: "%1 day" / "%1 days"
      form 0   1  1T
      form 1  12  %1d

    Line 14: "\{n} percent" / "\{n} percent"
      form 0   1  %1
      form 1  12  birkaç

    Line 20: "%d item" / "%d items"
      form 0   1  1 Ding \{size:%d}
      form 1  12  12 Dinge \{size:%%} zu 5%
    """

  problems: [Str] = [
    "Form 1 of the message on line 14 leaves out the count, so it reads the same for 0 and 2.",
  ]

  with_tool(() => {
    result = check(contents, "--up-to 100 --counts 1,12")
    expect_sheet(result, sections, problems, opening)
  })
}
