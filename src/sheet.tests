// These tests read the printed sheet back. Most compare it with a rule that's a plain list.
import server/scenarios
import ./evaluator { Answers }
import ./testing/drawn { NearbyIndex, Period }
import ./testing/languages
import ./testing/reader
import ./testing/tool { check, expect_sheet, file_message, po_header, with_tool }

pub const no_messages = Catalog {
  language: none,
  declared_rule: catalog.Rule { form_count: 3, expression: "0" },
  messages: [],
}

fn sheet_for(indexes: [Int?]) -> Text { write(no_messages, Survey.of(Answers { indexes }, 3)).text }

// Returns how many of its answers the sheet left in runs that it doesn't list.
fn expect_true_pattern(indexes: [Int?]) -> Int {
  sheet = sheet_for(indexes)
  var unlisted = 0
  for form in 0..3 {
    lines = reader.description(sheet, form)
    for count, index in indexes {
      match reader.says_chosen(lines, count) {
        some(is_chosen) => expect is_chosen == (index == form)
        none => unlisted += 1
      }
    }
  }

  if reader.cycle(sheet) is some((start, period)) {
    forms = indexes.map(index => if index is some(0..=2) { index } else { none })
    expect forms[start..forms.size - period] == forms[start + period..]
  }

  unlisted
}

test "the printed pattern is true of every short rule" {
  for size in 1..=6 {
    for digits in 0..3.pow(size) {
      // Its indexes are 1, 2 and 3, of which the last breaks the rule.
      expect expect_true_pattern(List.filled_by(size, at => digits / 3.pow(at) % 3 + 1)) == 0
    }
  }
}

// Three periods of a rule that goes by last digit, apart from its marks.
fn periodic(opening: [Int?], period: Int, marks: [(Int, Int?)]) -> List<Int?> {
  var one_period = List<Int?>.filled_by(period, at => at % 10 / 4)
  for (at, index) in marks { one_period[at % period] = index }
  var indexes = one_period.repeat(3)
  for count, index in opening.first_items(period) { indexes[count] = index }
  indexes
}

test "the printed pattern is true, and whole, for each way of wording a period" {
  period = each(1, 7, 10, 20, 30, 100, 200, 1000)
  indexes = periodic([2, none, 0], period, [(5, 0), (11, 2), (12, 2), (113, 3), (999, 1)])
  expect reader.cycle(sheet_for(indexes)).map(((_, found)) => found) == period
  expect expect_true_pattern(indexes) == 0
}

test "the printed pattern is true of any rule" (
  opening: List<NearbyIndex?>,
  period: Period,
  marks: List<(u8, NearbyIndex?)>,
  repeats: Bool,
) {
  indexes = periodic(
    opening.map(index => index.map(it => Int(it))),
    period,
    marks.map(((at, index)) => (Int(at), index.map(it => Int(it)))),
  )

  _ = expect_true_pattern(if repeats { indexes } else { indexes[..period] })
}

test "a line with too many runs is true of those that it lists" {
  indexes = List<Int?>.filled_by(300, count => count * count / 307 % 3)
  expect expect_true_pattern(indexes) > 0
}

test "a missing form keeps its count, and an unseen form its text" with scenarios {
  with_tool(() => {
    sheet =
      check(po_header("nplurals=4; plural=n != 1") + file_message(["", "%d b", "%d c"])).stdout
    expect sheet.contains("""
      Line 4: "%d file" / "%d files"
        form 0  1  (missing)
        form 1  0  0 b
                2  2 b
        form 2  -  %d c
        form 3  -  (missing)
      """)
  })
}

test "a message's context and fuzziness are shown, and its line breaks are escaped" with scenarios {
  with_tool(() => {
    sheet = check("""
      #, fuzzy
      msgctxt "trash"
      msgid "file"
      msgid_plural "files"
      msgstr[0] "Datei\\n"
      """).stdout

    expect sheet.contains("""
      Line 2: "file" / "files" (context: trash) (fuzzy)
        form 0  1  Datei\\n
      """)
  })
}

const no_sections = "The catalog has no plural messages."

test "Arabic's six forms are described by their endings" with scenarios {
  contents = po_header("nplurals=6; plural={languages.arabic}")
  opening = """
    Rule      nplurals=6; plural={languages.arabic};
    Searched  every count from 0 to 1,000
    Pattern   repeats every 100 counts from 3 on

    Among the counts searched
      form 0  chosen for  0
                 such as  0
      form 1  chosen for  1
                 such as  1
      form 2  chosen for  2
                 such as  2
      form 3  chosen for  counts ending in 03-10
                 such as  3, 10, 103, 110
      form 4  chosen for  every count
                 but not  counts ending in 00-10
                 such as  11, 99, 111, 199
      form 5  chosen for  counts ending in 00-02
                 but not  0-2
                 such as  100, 102, 200, 202
    """

  with_tool(() => {
    result = check(contents, "--up-to 1000")
    expect_sheet(result, no_sections, [], opening)
  })
}

test "a count that breaks the rule is an exception to a pattern of remainders" with scenarios {
  contents = po_header("nplurals=2; plural=n==40 ? 1/0 : n%7==3")
  opening = """
    Rule      nplurals=2; plural=n==40 ? 1/0 : n%7==3;
    Searched  every count from 0 to 200
    Pattern   repeats every 7 counts from 41 on

    Among the counts searched
      form 0  chosen for  counts that leave 0-2, 4-6 when divided by 7
                 but not  40
                 such as  0, 1, 2, 4, 9, 39, 41, 44
      form 1  chosen for  counts that leave 3 when divided by 7
                 such as  3, 10
    """

  problems: [Str] = [
    "The smallest count that breaks the rule is 40: it fails (integer division or modulo by "
      + "zero). It breaks for 1 of the counts searched.",
  ]

  with_tool(() => {
    result = check(contents, "--up-to 200")
    expect_sheet(result, no_sections, problems, opening)
  })
}

test "with no pattern, the sheet lists 12 runs and counts the rest" with scenarios {
  contents = po_header("nplurals=2; plural=n%70==0 && n<950 || n==1000")
  opening = """
    Rule      nplurals=2; plural=n%70==0 && n<950 || n==1000;
    Searched  every count from 0 to 1,000
    Pattern   none found

    Among the counts searched
      form 0  chosen for  1-69, 71-139, 141-209, 211-279, 281-349, 351-419, 421-489, 491-559, 561-629, 631-699, 701-769, 771-839, and 2 more runs
                 such as  1, 2, 69, 71, 139, 911, 999
      form 1  chosen for  0, 70, 140, 210, 280, 350, 420, 490, 560, 630, 700, 770, and 3 more runs
                 such as  0, 70
    """

  with_tool(() => {
    result = check(contents, "--up-to 1000")
    expect_sheet(result, no_sections, [], opening)
  })
}
