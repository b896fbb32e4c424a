import server/scenarios { CommandResult }
import ./evaluator { Answers }
import ./original { Original }
import ./testing/tool { check, english_pattern, expect_sheet, file_message, po_header, with_tool }

fn message(line: Int, translations: [(Int, Text)]) -> Message {
  Message { line, original: Original.of("file", "files"), translations: Map.of_pairs(translations) }
}

test "the rule's problems come first, and then each message's in order" {
  messages = [message(3, [(1, "b"), (2, "c")]), message(7, [(0, "a"), (1, "b")]), message(9, [])]
  survey = Survey.of(Answers { indexes: [0, none, 5] }, 2)
  found = find(Catalog { language: none, declared_rule: none, messages }, survey)
  expect found.map(problem => problem.text(survey)) == [
    "The header has no Plural-Forms, so gettext uses English's rule.",
    "The smallest count that breaks the rule is 1: it fails. It breaks for 2 of the counts searched.",
    "No count from 0 to 2 chose form 1. A larger count, or the mended rule, might choose it, so "
      + "this is no reason to delete it.",
    "The message on line 3 is missing form 0.",
    "The message on line 3 has form 2, but the header only declares forms 0 to 1.",
    "The message on line 9 is missing forms 0, 1.",
  ]
}

test "a rule that breaks is reported with its smallest count" with scenarios {
  with_tool(() => {
    past_last_form =
      po_header("nplurals=2; plural=n % 100 == 22 ? 2 : n != 1") + file_message(["%d a", "%d b"])
    expect_sheet(check(past_last_form, "--up-to 1000"), problems: [
      "The smallest count that breaks the rule is 22: it gives form 2, but the header only "
        + "declares forms 0 to 1. It breaks for 10 of the counts searched.",
    ])

    failing = po_header("nplurals=1; plural=0 / (n - 7)") + file_message(["%d a"])
    expect_sheet(check(failing, "--up-to 1000"), problems: [
      "The smallest count that breaks the rule is 7: it fails (integer division or modulo by "
        + "zero). It breaks for 1 of the counts searched.",
    ])

    unreadable = po_header("nplurals=1; plural=n = 1") + file_message(["%d a"])
    expect_sheet(check(unreadable, "--up-to 1000"), problems: [
      "The smallest count that breaks the rule is 0: it fails (invalid token in plural form: =). "
        + "It breaks for 1,001 of the counts searched.",
      "No count from 0 to 1,000 chose form 0. A larger count, or the mended rule, might choose "
        + "it, so this is no reason to delete it.",
    ])
  })
}

test "a form that never turned up is described with the range searched" with scenarios {
  with_tool(() => {
    contents = po_header("nplurals=2; plural=n > 1000") + file_message(["%d a", "%d b"])
    expect_sheet(check(contents, "--up-to 1000"), problems: [
      "No count from 0 to 1,000 chose form 1. A larger count might choose it, so this is no "
        + "reason to delete it.",
    ])

    expect check(contents, "--up-to 1001").exit_code == 0
  })
}

test "missing and undeclared forms, and a missing rule, are warned of" with scenarios {
  with_tool(() => {
    short = po_header("nplurals=3; plural=n % 3") + file_message(["%d a", ""])
    expect_sheet(check(short), problems: ["The message on line 4 is missing forms 1, 2."])

    long = po_header("nplurals=1; plural=0") + file_message(["%d a", "%d b"])
    expect_sheet(check(long), problems: [
      "The message on line 4 has form 1, but the header only declares form 0.",
    ])

    expect_sheet(check(german_files), problems: [
      "The header has no Plural-Forms, so gettext uses English's rule.",
    ])
  })
}

test "a translation that's only a direction mark is missing" with scenarios {
  with_tool(() => {
    contents = po_header() + file_message(["a", "\u{200f}"])
    expect_sheet(check(contents), problems: ["The message on line 4 is missing form 1."])
  })
}

const german_files = file_message(["%d Datei", "%d Dateien"])

test "a catalog with no plural messages needs no Plural-Forms" with scenarios {
  messages = """
    msgid "Open"
    msgstr "Otwórz"

    #~ msgid "%d file"
    #~ msgid_plural "%d files"
    #~ msgstr[0] "%d plik"
    #~ msgstr[1] "%d pliki"
    """

  with_tool(() => {
    expect check(po_header(none, "pl") + messages) == CommandResult {
      stdout: """
        Language  pl
        Rule      nplurals=2; plural=n != 1; (gettext's default)
        {english_pattern}

        The catalog has no plural messages.

        No problems found.

        """,
    }
  })
}

test "a catalog with a plural message does need Plural-Forms" with scenarios {
  with_tool(() => {
    expect check(po_header(none, "de") + german_files) == CommandResult {
      exit_code: 1,
      stdout: """
        Language  de
        Rule      nplurals=2; plural=n != 1; (gettext's default)
        {english_pattern}

        Line 4: "%d file" / "%d files"
          form 0  1  1 Datei
          form 1  0  0 Dateien
                  2  2 Dateien

        1 problem
          - The header has no Plural-Forms, so gettext uses English's rule.

        """,
    }
  })
}

table Entry    | is_plural: Bool | text: Str {
  translated   | true            | `msgid "a" msgid_plural "b" msgstr[0] "c" msgstr[1] "d"`
  fuzzy        | true            | "#, fuzzy\nmsgid \"a\" msgid_plural \"b\" msgstr[0] \"c\""
  untranslated | true            | `msgid "a" msgid_plural "b" msgstr[0] "" msgstr[1] ""`
  obsolete     | false           | `#~ msgid "a" msgid_plural "b" msgstr[0] "c" msgstr[1] "d"`
  single       | false           | `msgid "msgid_plural" msgstr ""`
  once_plural  | false           | "#, fuzzy\n#| msgid_plural \"b\"\nmsgid \"a\" msgstr \"c\""
}

// The claims start from the plural messages that were read, so this tries which entries those are.
test "a missing Plural-Forms is a problem exactly when some message is plural" (
  has_header: Bool,
  entries: List<Entry>,
) with scenarios {
  header = if has_header { po_header(none, "de") } else { "" }
  is_needed = entries.any(entry => entry.is_plural)
  with_tool(() => {
    result = check(header + entries.map(entry => entry.text).join("\n\n"))
    expect result.stdout.contains("  - The header has no Plural-Forms") == is_needed
    expect result.stdout.contains("plural=n != 1; (gettext's default)\n")
    expect result.exit_code == if is_needed { 1 } else { 0 }
  })
}
