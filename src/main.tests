// The whole sheet and the exit code, for any rule and any catalog. Each subject's own tests are in
// a file of its name, and the helpers that they share are in testing/.
import server/scenarios { CommandResult }
import ./testing/drawn {
  DrawnMessage, DrawnMessages, Indexes, NearbyIndex, Translation, catalog_of, expected_rows,
  rule_giving,
}
import ./testing/reader
import ./testing/tool { check, file_message, po_header, with_tool }

test "a sound catalog gets a sheet, and exits with 0" with scenarios {
  with_tool(() => {
    expect check(po_header() + file_message(["%d Datei", "%d Dateien"]), "--up-to 1000")
      == CommandResult {
        stdout: """
          Rule      nplurals=2; plural=n != 1;
          Searched  every count from 0 to 1,000
          Pattern   no change from 2 on

          Among the counts searched
            form 0  chosen for  1
                       such as  1
            form 1  chosen for  every count
                       but not  1
                       such as  0, 2

          Line 4: "%d file" / "%d files"
            form 0  1  1 Datei
            form 1  0  0 Dateien
                    2  2 Dateien

          No problems found.

          """,
      }
  })
}

// Reads the printed sheet, and compares it with a rule that's a plain list.
test "the sheet is true of any rule" (indexes: Indexes) with scenarios {
  with_tool(() => {
    sheet = check(
      po_header(rule_giving(indexes)) + file_message(["@0 %d", "@1 %d", "@2 %d"]),
      "--up-to {indexes.size - 1}",
    ).stdout
    for form in 0..3 {
      shown = sheet.lines().filter_map(line => line.cut_text("@{form} ").1?.to_int())
      expect shown.all(count => indexes[count] == form)
      expect shown.first() == indexes.find_where(index => index == form)
      expect sheet.contains("from 0 to {indexes.size - 1} chose form {form}.") == shown.is_empty()
    }

    smallest = indexes.find_where(index => index is not some(0..=2))
    expect sheet.cut_text("breaks the rule is ").1?.cut(':').0.to_int() == smallest
  })
}

// How each problem has to begin, worked out from SPEC.md and NOTES.md.
fn expected_problems(indexes: [NearbyIndex?], messages: [DrawnMessage]) -> List<Text> {
  var expected = List<Text>()
  if indexes.find_where(index => index is not some(0..=2)) is some(count) {
    fault: Text = match indexes[count] {
      some(index) => "gives form {index}, but the header only declares forms 0 to 2"
      none => "fails (integer division or modulo by zero)"
    }

    total = indexes.count(index => index is not some(0..=2))
    expected.push(
      "The smallest count that breaks the rule is {count}: it {fault}. It breaks for {total} of"
    )
  }

  for form in 0..3 {
    if indexes.any(index => index == form) { continue }
    expected.push("No count from 0 to {indexes.size - 1} chose form {form}.")
  }

  for at, message in messages {
    if message.is_obsolete { continue }
    subject = "The message on line {10 * at + 10}"
    missing = [0, 1, 2].filter(form => message.translations[form] != :written).map(n => "{n}")
    noun = if missing.size == 1 { "form" } else { "forms" }
    if not missing.is_empty() {
      expected.push("{subject} is missing {noun} {missing.join(", ")}.")
    }

    if message.translations[3] != :absent { expected.push("{subject} has form 3,") }
  }

  expected
}

// This covers what the claims take as given: the catalog's text, Python and the printed tables.
fn expect_true_sheet(indexes: [NearbyIndex?], messages: [DrawnMessage]) {
  result = check(catalog_of(indexes, messages), "--up-to {indexes.size - 1}")
  for form in 0..3 {
    counts = reader.examples(result.stdout, form)
    expect counts.all(count => indexes[count] == form)
    expect counts.first() == indexes.find_where(index => index == form)
    for at, message in messages {
      title = "Line {10 * at + 10}: \"%d file {at}\" / \"%d files {at}\""
      rows = reader.rows_of_form(result.stdout, title, form)
      if message.is_obsolete {
        expect rows.is_empty()
      } else {
        expect rows == expected_rows(at, form, message.translations[form], counts)
      }
    }
  }

  listed = reader.problems(result.stdout)
  expected = expected_problems(indexes, messages)
  expect listed.size == expected.size
  for at, beginning in expected { expect listed[at].starts_with(beginning) }
  expect result.exit_code == (if expected.is_empty() { 0 } else { 1 }) and result.stderr == ""
}

test "the sentences, the problems and the exit code are true of any catalog" (
  indexes: Indexes,
  messages: DrawnMessages,
) with scenarios {
  with_tool(() => expect_true_sheet(indexes, messages))
}

// A drawn catalog nearly always has several problems, and one of them would hide another's exit
// code.
test "one mistake alone is enough for exit code 1" with scenarios {
  sound = DrawnMessage {
    translations: [:written, :written, :written, :absent],
    is_reversed: false,
    is_obsolete: false,
  }

  with_tool(() => {
    for index in [2, 1, 3, -1] { expect_true_sheet([0, 1, NearbyIndex(index)], [sound]) }
    for index in [none, some(3), some(-1)] {
      expect_true_sheet([0, 1, 2, index.map(it => NearbyIndex(it))], [sound])
    }

    for form in 0..4 {
      for translation in Translation.all {
        var changed = sound
        changed.translations[form] = translation
        expect_true_sheet([0, 1, 2], [sound, changed])
      }
    }
  })
}
