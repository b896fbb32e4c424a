// Lays out the proofreading sheet.
import unicode
import ./catalog { Catalog, Message }
import ./cycle { Cycle }
import ./description
import ./examples
import ./pattern { Pattern }
import ./problems
import ./sentences
import ./survey { Survey }

pub data Sheet { text: Text, has_problems: Bool }

pub fn write(catalog: Catalog, survey: Survey) -> Sheet {
  claim result.has_problems == not problems.is_sound(catalog, survey)

  pattern = Pattern.of(survey.forms)
  counts_by_form = examples.pick(survey, pattern)
  var sections: List<Text> = [
    heading(catalog, survey, pattern.cycle),
    form_section(pattern, counts_by_form),
  ]
  for message in catalog.messages { sections.push(message_section(message, counts_by_form)) }
  if catalog.messages.is_empty() { sections.push("The catalog has no plural messages.\n") }

  found = problems.find(catalog, survey).map(problem => problem.text(survey))
  sections.push(problem_section(found))
  Sheet { text: sections.join("\n"), has_problems: not found.is_empty() }
}

fn heading(catalog: Catalog, survey: Survey, found: Cycle?) -> Text {
  rule = catalog.rule()
  var rows = List<List<Text>>()
  if catalog.language is some(language) { rows.push(["Language", visible(language)]) }
  rows.push(["Rule", "nplurals={rule.form_count}; plural={visible(rule.expression)};"])
  rows.push(["Searched", "every count from 0 to {survey.last_count().with_commas()}"])
  rows.push(["Pattern", cycle_summary(found)])
  unicode.format_table(rows, [])
}

fn cycle_summary(found: Cycle?) -> Text {
  Cycle { start, period } = found else return "none found"
  if period == 1 { return "no change from {start.with_commas()} on" }
  "repeats every {period.with_commas()} counts from {start.with_commas()} on"
}

fn form_section(pattern: Pattern, counts_by_form: [List<Int>]) -> Text {
  var rows = List<List<Text>>()
  for form, counts in counts_by_form {
    if counts.is_empty() {
      rows.push([form_label(form), "chosen for", "none of them"])
      continue
    }

    for at, line in description.lines(pattern.clauses(form)) {
      rows.push([form_label(form, at), line.0, line.1])
    }

    rows.push(["", "such as", counts.map(count => "{count}").join(", ")])
  }

  "Among the counts searched\n{unicode.format_table(rows, [:left, :right])}"
}

// Only the first of a form's rows is labeled.
fn form_label(form: Int, row: Int = 0) -> Text {
  if row == 0 { "  form {form}" } else { "" }
}

fn message_section(message: Message, counts_by_form: [List<Int>]) -> Text {
  slot = sentences.count_slot(message.singular, message.plural)
  var rows = List<List<Text>>()
  for form, counts in counts_by_form {
    translation = message.translation(form) else {
      rows.push([form_label(form), counts.first().map(count => "{count}") else "-", "(missing)"])
      continue
    }

    if counts.is_empty() { rows.push([form_label(form), "-", visible(translation)]) }
    for at, count in counts {
      sentence: Text = if slot is some(found) {
        found.fill(translation, count)
      } else {
        translation
      }

      rows.push([form_label(form, at), "{count}", visible(sentence)])
    }
  }

  "{message_title(message)}\n{unicode.format_table(rows, [:left, :right])}"
}

fn message_title(message: Message) -> Text {
  var title = "Line {message.line}: \"{message.singular}\" / \"{message.plural}\""
  if message.context is some(context) { title += " (context: {context})" }
  if message.is_fuzzy { title += " (fuzzy)" }
  visible(title)
}

fn problem_section(found: [Text]) -> Text {
  if found.is_empty() { return "No problems found.\n" }
  lines = found.map(problem => "  - {visible(problem)}\n")
  "{found.size.with_noun("problem")}\n{lines.join("")}"
}

// Keeps a catalog's text on one line, and stops it from controlling the terminal.
fn visible(text: Str) -> Text {
  var shown = ""
  for char in text.chars {
    match char {
      '\n' => shown.add(`\n`)
      '\t' => shown.add(`\t`)
      '\r' => shown.add(`\r`)

      // These invisible direction marks are common in Arabic and Hebrew, and only clutter a sheet.
      '\u{200e}' | '\u{200f}' | '\u{61c}' => {}
      _ if char.is_unsafe_to_print() => shown.add(`\u` + Int(char).hex(4))
      else => shown.push_char(char)
    }
  }

  shown
}

expect visible("a\n\tż\u{200f}\x1b[2J\u{202e}") == `a\n\tż\u001b[2J\u202e`
