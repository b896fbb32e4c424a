// Reads a printed sheet back, as a translator would. It shares no code with the program.

// The rows of the table that follows this title, without the space around them.
pub fn rows_under(sheet: Str, title: Str) -> List<Text> {
  var rows = List<Text>(), is_under = false
  for line in sheet.lines() {
    if is_under and line.is_empty() { break }
    if is_under { rows.push(line.trim()) }
    if line.starts_with(title) { is_under = true }
  }

  rows
}

// The rows from a form's label to the next form's, without the label.
pub fn rows_of_form(sheet: Str, title: Str, form: Int) -> List<Text> {
  var rows = List<Text>(), current: Int? = none
  for row in rows_under(sheet, title) {
    var rest: Text = row
    if row.strip_prefix("form ") is some(labeled) {
      (digits, after) = labeled.cut(' ')
      current = number(digits)
      rest = (after else "").trim()
    }

    if current == form { rows.push(rest) }
  }

  rows
}

pub fn number(digits: Str) -> Int {
  digits.replace(",", "").parse_digits(10) else panic("a number is misprinted")
}

pub fn examples(sheet: Str, form: Int) -> List<Int> {
  rows_of_form(sheet, "Among the counts searched", form)
    .filter_map(row => row.strip_prefix("such as  "))
    .flat_map(list => list.split_text(", ").map(digits => number(digits)))
}

// A "chosen for", "and for" or "but not" line.
pub data Line { is_chosen: Bool, scope: Scope, runs: List<(Text, Text)>, has_more: Bool }
pub type Scope = counts | endings | remainders(Int)

pub fn description(sheet: Str, form: Int) -> List<Line> {
  var lines = List<Line>()
  for at, row in rows_of_form(sheet, "Among the counts searched", form) {
    (label, some(phrase)) = row.cut_text("  ") else panic("a line has no phrase")
    if label == "such as" or phrase == "none of them" { continue }
    expect if at == 0 { label == "chosen for" } else { label == "and for" or label == "but not" }
    lines.push(read_line(label != "but not", phrase))
  }

  lines
}

fn read_line(is_chosen: Bool, phrase: Str) -> Line {
  if phrase == "every count" { return read_runs(is_chosen, :remainders(1), "0") }
  if phrase.strip_prefix("counts ending in ") is some(list) {
    return read_runs(is_chosen, :endings, list)
  }

  if phrase.trim_prefix("counts that leave ").cut_text(" when divided by ")
      is (list, some(divisor)) {
    return read_runs(is_chosen, :remainders(number(divisor)), list)
  }

  read_runs(is_chosen, :counts, phrase)
}

fn read_runs(is_chosen: Bool, scope: Scope, list: Str) -> Line {
  (listed, more) = list.cut_text(", and ")
  var runs = List<(Text, Text)>()
  for run in listed.split_text(", ") {
    (first, last) = run.cut('-')
    runs.push((first, last else first))
  }

  Line { is_chosen, scope, runs, has_more: more is not none }
}

// The last line that mentions a count decides. Returns none if that may be in a run that's
// unlisted.
pub fn says_chosen(lines: [Line], count: Int) -> Bool? {
  for _, line in reverse lines {
    var is_past_all = true
    for (first, last) in line.runs {
      value = match line.scope {
        :counts => count
        :endings => number(count.zero_pad(first.size).last_bytes(first.size))
        :remainders(divisor) => count % divisor
      }

      if number(first) <= value <= number(last) { return line.is_chosen }
      if value < number(first) { is_past_all = false }
    }

    if is_past_all and line.has_more { return none }
  }

  false
}

// Returns the start and the period that the heading gives.
pub fn cycle(sheet: Str) -> (Int, Int)? {
  summary = sheet.lines().filter_map(line => line.strip_prefix("Pattern "))[0]
  match summary.words().list()[..] {
    ["none", "found"] => none
    ["no", "change", "from", start, "on"] => (number(start), 1)
    ["repeats", "every", period, "counts", "from", start, "on"] => (number(start), number(period))
    else => panic("the pattern is misprinted")
  }
}

pub fn problems(sheet: Str) -> List<Text> {
  sheet.lines().filter_map(line => line.strip_prefix("  - "))
}
