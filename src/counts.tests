// What the sheet shows for --counts. Reading the list is in count_list.tests.
import server/scenarios { CommandResult }
import ./evaluator { Answers }
import ./sheet { no_messages }
import ./survey { Survey }
import ./testing/drawn { DrawnMessages, Indexes, catalog_of, expected_rows }
import ./testing/languages
import ./testing/reader
import ./testing/tool { check, expect_sheet, file_message, po_header, with_tool }

const polish_catalog = po_header("nplurals=3; plural={languages.polish}", "pl") + """
  #, c-format
  msgid "%d file"
  msgid_plural "%d files"
  msgstr[0] "%d plik"
  msgstr[1] "%d pliki"
  msgstr[2] "%d plików"
  """

test "--counts takes the place of the usual examples" with scenarios {
  with_tool(() => {
    expect check(polish_catalog, "--up-to 2000 --counts 1,12,1022") == CommandResult {
      stdout: """
        Language  pl
        Rule      nplurals=3; plural=n==1 ? 0 : n%10>=2 && n%10<=4 && (n%100<10 || n%100>=20) ? 1 : 2;
        Searched  every count from 0 to 2,000
        Pattern   repeats every 100 counts from 2 on
        Counts    1, 12, 1022

        Among the counts searched
          form 0  chosen for  1
                     such as  1
          form 1  chosen for  counts ending in 2-4
                     but not  counts ending in 12-14
                     such as  1022
          form 2  chosen for  counts ending in 0-1, 5-9
                     and for  counts ending in 12-14
                     but not  1
                     such as  12

        Line 5: "%d file" / "%d files"
          form 0     1  1 plik
          form 1  1022  1022 pliki
          form 2    12  12 plików

        No problems found.

        """,
    }
  })
}

test "each of the --counts is shown once, smallest first, in every section" with scenarios {
  contents = po_header("nplurals=3; plural={languages.russian}", "ru") + """
    #, c-format
    msgid "%d file"
    msgid_plural "%d files"
    msgstr[0] "%d файл"
    msgstr[1] "%d файла"
    msgstr[2] "%d файлов"

    #, c-format
    msgid "%d day in %s"
    msgid_plural "%d days in %s"
    msgstr[0] "%d день в %s"
    msgstr[1] "%d дня в %s"
    msgstr[2] "%d дней в %s"
    """

  with_tool(() => {
    expect check(contents, "--up-to 1000 --counts 1000,21,0,111,21,993,101") == CommandResult {
      stdout: """
        Language  ru
        Rule      nplurals=3; plural=n%10==1 && n%100!=11 ? 0 : n%10>=2 && n%10<=4 && (n%100<10 || n%100>=20) ? 1 : 2;
        Searched  every count from 0 to 1,000
        Pattern   repeats every 100 counts from 0 on
        Counts    0, 21, 101, 111, 993, 1000

        Among the counts searched
          form 0  chosen for  counts ending in 1
                     but not  counts ending in 11
                     such as  21, 101
          form 1  chosen for  counts ending in 2-4
                     but not  counts ending in 12-14
                     such as  993
          form 2  chosen for  counts ending in 0, 5-9
                     and for  counts ending in 11-14
                     such as  0, 111, 1000

        Line 5: "%d file" / "%d files"
          form 0    21  21 файл
                   101  101 файл
          form 1   993  993 файла
          form 2     0  0 файлов
                   111  111 файлов
                  1000  1000 файлов

        Line 12: "%d day in %s" / "%d days in %s"
          form 0    21  21 день в %s
                   101  101 день в %s
          form 1   993  993 дня в %s
          form 2     0  0 дней в %s
                   111  111 дней в %s
                  1000  1000 дней в %s

        No problems found.

        """,
    }
  })
}

test "--counts works with --problems-only, and leaves a warning's counts alone" with scenarios {
  contents = po_header("nplurals=2; plural=n > 1", "fr") + """
    #, c-format
    msgid "%d page was added"
    msgid_plural "%d pages were added"
    msgstr[0] "Une page a été ajoutée"
    msgstr[1] "%d pages ont été ajoutées"

    #, c-format
    msgid "%d file"
    msgid_plural "%d files"
    msgstr[0] "%d fichier"
    msgstr[1] "%d fichiers"

    #, c-format
    msgid "%d day"
    msgid_plural "%d days"
    msgstr[0] "%d jour"
    msgstr[1] ""
    """

  with_tool(() => {
    expect check(contents, "--problems-only --up-to 500 --counts 300,1,7") == CommandResult {
      exit_code: 1,
      stdout: """
        Language  fr
        Rule      nplurals=2; plural=n > 1;
        Searched  every count from 0 to 500
        Pattern   no change from 2 on
        Counts    1, 7, 300

        Among the counts searched
          form 0  chosen for  0-1
                     such as  1
          form 1  chosen for  every count
                     but not  0-1
                     such as  7, 300

        Line 5: "%d page was added" / "%d pages were added"
          form 0    1  Une page a été ajoutée
          form 1    7  7 pages ont été ajoutées
                  300  300 pages ont été ajoutées

        Line 17: "%d day" / "%d days"
          form 0  1  1 jour
          form 1  7  (missing)

        Left out: 1 message with no problems.

        2 problems
          - Form 0 of the message on line 5 leaves out the count, so it reads the same for 0 and 1.
          - The message on line 17 is missing form 1.

        """,
    }
  })
}

test "one of the --counts that breaks the rule is no form's example" with scenarios {
  contents = po_header("nplurals=2; plural=n%100==22 ? 2 : n != 1", "de") + """
    #, c-format
    msgid "%d file"
    msgid_plural "%d files"
    msgstr[0] "%d Datei"
    msgstr[1] "%d Dateien"
    """

  with_tool(() => {
    expect check(contents, "--up-to 1000 --counts 1,121,122,123") == CommandResult {
      exit_code: 1,
      stdout: """
        Language  de
        Rule      nplurals=2; plural=n%100==22 ? 2 : n != 1;
        Searched  every count from 0 to 1,000
        Pattern   repeats every 100 counts from 2 on
        Counts    1, 121, 122, 123

        Among the counts searched
          form 0  chosen for  1
                     such as  1
          form 1  chosen for  every count
                     but not  counts ending in 22
                     but not  1
                     such as  121, 123

        Line 5: "%d file" / "%d files"
          form 0    1  1 Datei
          form 1  121  121 Dateien
                  123  123 Dateien

        1 problem

        """
        + "  - The smallest count that breaks the rule is 22: it gives form 2, but the header only "
        + "declares forms 0 to 1. It breaks for 10 of the counts searched.\n",
    }
  })
}

test "a form may have more than 24 of the --counts" with scenarios {
  contents = po_header("nplurals=1; plural=0", "ja") + """
    #, c-format
    msgid "%d file"
    msgid_plural "%d files"
    msgstr[0] "%d 個のファイル"
    """

  counts = List.filled_by(26, at => "{75 + at}")
  rows = counts.map(count => "{count.pad_start(3)}  {count} 個のファイル").join("\n          ")
  with_tool(() => {
    expect check(contents, "--up-to 100 --counts {counts.join(",")}") == CommandResult {
      stdout: """
        Language  ja
        Rule      nplurals=1; plural=0;
        Searched  every count from 0 to 100
        Pattern   no change from 0 on
        Counts    {counts.join(", ")}

        Among the counts searched
          form 0  chosen for  every count
                     such as  {counts.join(", ")}

        Line 5: "%d file" / "%d files"
          form 0  {rows}

        No problems found.

        """,
    }
  })
}

test "a form that none of the --counts chooses isn't passed off as never chosen" with scenarios {
  contents =
    po_header("nplurals=4; plural={languages.polish}") + file_message(["", "%d b", "%d c", "%d d"])
  sections = """
    Line 4: "%d file" / "%d files"
      form 0     1  (missing)
      form 1  1022  1022 b
      form 2     0  0 c
      form 3     -  %d d
    """

  with_tool(() => expect_sheet(check(contents, "--up-to 2000 --counts 1022"), sections, [
    "No count from 0 to 2,000 chose form 3. "
      + "A larger count might choose it, so this is no reason to delete it.",
    "The message on line 4 is missing form 0.",
  ]))
}

// Returns the lines that don't come from the examples, with each run of spaces as one.
fn without_examples(sheet: Str) -> List<Text> {
  var kept = List<Text>(), is_in_message = false
  for line in sheet.lines() {
    if line.is_empty() { is_in_message = false }
    if not (is_in_message or line.starts_with("Counts ") or line.contains("such as")) {
      kept.push(line.words().list().join(" "))
    }

    if line.starts_with("Line ") { is_in_message = true }
  }

  kept
}

test "--counts gives a plain model's examples, and leaves the rest of the sheet alone" (
  indexes: Indexes,
  messages: DrawnMessages,
  first: u8,
  others: List<u8>,
  problems_only: Bool,
) with scenarios {
  written = (others + [first]).map(number => Int(number) % indexes.size)
  searched = List.filled_by(indexes.size, count => count)
  mine = searched.filter(count => written.has(count))
  options = "--up-to {indexes.size - 1} {if problems_only { "--problems-only" } else { "" }}"
  with_tool(() => {
    contents = catalog_of(indexes, messages)
    usual = check(contents, options)
    result = check(contents, "{options} --counts {written.map(n => "{n}").join(",")}")
    expect result.exit_code == usual.exit_code and result.stderr == ""
    expect without_examples(result.stdout) == without_examples(usual.stdout)
    expect result.stdout.cut_text("\n\n").0
      == "{usual.stdout.cut_text("\n\n").0}\nCounts    {mine.map(n => "{n}").join(", ")}"

    for form in 0..3 {
      var counts = mine.filter(count => indexes[count] == form)
      if counts.is_empty() {
        counts.extend(reader.examples(usual.stdout, form).first_items(1))
      }

      expect reader.examples(result.stdout, form) == counts
      for at, message in messages {
        title = "Line {10 * at + 10}:"
        if not usual.stdout.contains(title) { continue }
        expect reader.rows_of_form(result.stdout, title, form)
          == expected_rows(at, form, message.translations[form], counts)
      }
    }
  })
}

test "a form that none of the --counts chooses keeps its smallest searched count" with scenarios {
  contents = po_header("nplurals=2; plural=n > 1") + """
    #, c-format
    msgid "%d file"
    msgid_plural "%d files"
    msgstr[0] "%d fichier"
    msgstr[1] "%d fichiers"
    """

  sections = """
    Line 5: "%d file" / "%d files"
      form 0   0  0 fichier
      form 1  12  12 fichiers
    """

  with_tool(() => expect_sheet(check(contents, "--up-to 100 --counts 12"), sections))
}

// Returns each form's "such as" counts, and the heading's last line.
fn with_requested(indexes: [Int?], requested: [Int]) -> (List<List<Int>>, Text) {
  surveyed = Survey.of(Answers { indexes }, 3)
  text = sheet.write(no_messages, surveyed, choice: :requested(requested)).text
  last_line = text.cut_text("\n\n").0.cut_last('\n').1 else panic("the heading has one line")
  (List.filled_by(3, form => reader.examples(text, form)), last_line)
}

test "requested counts go under their forms, and one that breaks the rule is only in the heading" {
  expect with_requested([0, 1, 2, none, 3, 2, 1, 0, 1], [3, 4, 5, 6, 7, 8])
    == ([[7], [6, 8], [5]], "Counts    3, 4, 5, 6, 7, 8")
}

test "a form that no requested count chooses keeps its smallest count, if it has one" {
  expect with_requested([none, 1, 1, 0, 1, 0], [5]) == ([[5], [1], []], "Counts    5")
  expect with_requested([none, 1, 1, 0, 1, 0], [0]) == ([[3], [1], []], "Counts    0")
}
