// Decides what the proofreading sheet says.
import ./catalog { Catalog, Message }
import ./cycle { Cycle }
import ./description
import ./escaping { visible }
import ./examples { Choice }
import ./layout { Contents, Row, Section }
import ./original { Original }
import ./pattern { Clause, Pattern }
import ./problems
import ./survey { Form, Survey }

pub data Sheet { text: Text, has_problems: Bool }

pub fn write(
  catalog: Catalog,
  survey: Survey,
  problems_only: Bool = false,
  choice: Choice = :usual,
) -> Sheet {
  proved require choice.suits(survey)
  claim result.has_problems == not problems.is_sound(catalog, survey)
  claim result.text == contents(catalog, survey, problems_only, choice).text()

  found = contents(catalog, survey, problems_only, choice)
  Sheet { text: found.text(), has_problems: not found.problems.is_empty() }
}

spec fn marks_default_rule(rows: [List<Text>], catalog: Catalog) -> Bool {
  any row in rows {
    row is [name, value]
      and name == "Rule"
      and value.ends_with(if catalog.declared_rule is none { "; (gettext's default)" } else { ";" })
  }
}

spec fn gives_range(rows: [List<Text>], survey: Survey) -> Bool {
  any row in rows {
    row is [name, value]
      and name == "Searched"
      and value.bytes == "every count from 0 to " + decimal_with_commas(survey.forms.size - 1)
  }
}

spec fn gives_cycle(rows: [List<Text>], found: Cycle?) -> Bool {
  any row in rows {
    row is [name, value]
      and name == "Pattern"
      and value.bytes == match found {
        none => "none found"
        some(Cycle { start, period: 1 }) => "no change from " + decimal_with_commas(start) + " on"
        some(Cycle { start, period }) => "repeats every "
          + decimal_with_commas(period)
          + " counts from "
          + decimal_with_commas(start)
          + " on"
      }
  }
}

spec fn gives_requested(rows: [List<Text>], choice: Choice) -> Bool {
  :requested(requested) = choice
    else return every row in rows { row is [name, _] and name != "Counts" }

  rows is [.., last]
    and last is [name, value]
    and name == "Counts"
    and value.bytes == requested.map(count => signed_decimal(count)).join(", ")
}

spec fn says_unchosen(rows: [Row]) -> Bool {
  rows is [row] and row.lead == "chosen for" and row.text == "none of them"
}

// There's a row for each clause, in order, and then one that lists the examples.
spec fn describes(rows: [Row], clauses: [Clause], counts: [Int]) -> Bool {
  rows.size == clauses.size + 1
    and every at, clause in clauses {
      description.words(rows[at].lead.bytes, rows[at].text.bytes, clause)
    }
    and rows[clauses.size].lead == "such as"
    and rows[clauses.size].text.bytes == counts.map(count => signed_decimal(count)).join(", ")
}

spec fn shows_message(section: Section, message: Message, counts_by_form: [List<Int>]) -> Bool {
  section.title == message_title(message)
    and section.rows_by_form.size == counts_by_form.size
    and every form, counts in counts_by_form {
      shows_form(section.rows_by_form[form], message, form, counts)
    }
}

// A form that's missing, or that has no examples, gets a single row.
spec fn shows_form(rows: [Row], message: Message, form: Int, counts: [Int]) -> Bool {
  rows.size == (if message.has_text(form) { max(counts.size, 1) } else { 1 })
    and every at, row in rows {
      count = counts.get(at)
      row.lead.bytes == (if count is some(number) { signed_decimal(number) } else { "-" })
        and if message.has_text(form) and message.translations.get(form) is some(translation) {
          row.text == sentence(message.original, translation, count)
        } else {
          row.text == "(missing)"
        }
    }
}

spec fn has_true_counts(section: Section, survey: Survey) -> Bool {
  section.rows_by_form.size == survey.form_count and every form, rows in section.rows_by_form {
    rows.size > 0 and every row in rows {
      if problems.is_unseen(form, survey) {
        row.lead == "-"
      } else {
        any count, chosen in survey.forms {
          chosen == form and row.lead.bytes == signed_decimal(count)
        }
      }
    }
  }
}

spec fn shows_count(section: Section, form: Int, count: Int) -> Bool {
  0 <= form < section.rows_by_form.size
    and any row in section.rows_by_form[form] { row.lead.bytes == signed_decimal(count) }
}

fn contents(catalog: Catalog, survey: Survey, problems_only: Bool, choice: Choice) -> Contents {
  proved require choice.suits(survey)

  // The problems that are listed are those that were found, whichever counts are requested.
  claim result.problems.size == problems.find(catalog, survey).size
  claim every at, problem in problems.find(catalog, survey) {
    result.problems[at] == visible(problem.text(survey))
  }

  // gettext's default is never passed off as the catalog's own rule, nor the other way round.
  claim marks_default_rule(result.heading, catalog)

  // The heading gives the range that was searched, and the cycle that was found.
  claim gives_range(result.heading, survey)
    and gives_cycle(result.heading, cycle.find(survey.forms))

  claim gives_requested(result.heading, choice)

  // Each form is described by its own clauses, which pattern.clauses_are_true says are true.
  claim result.description.rows_by_form.size == survey.form_count
  claim every form, counts in examples.for_sheet(survey, Pattern.of(survey.forms), choice) {
    rows = result.description.rows_by_form[form]
    if problems.is_unseen(form, survey) {
      says_unchosen(rows)
    } else {
      describes(rows, Pattern.of(survey.forms).clauses(form), counts)
    }
  }

  // Each message that's shown has a section, which has each form's translation at that form's
  // examples. The others are counted.
  spec positions = shown_messages(catalog, survey, problems_only)
  claim result.messages.size == positions.size
  claim result.left_out == catalog.messages.size - positions.size
  claim every place, at in positions {
    shows_message(
      result.messages[place],
      catalog.messages[at],
      examples.for_sheet(survey, Pattern.of(survey.forms), choice),
    )
  }

  // No form is left out of a section, and none is beside a count that doesn't choose it.
  claim every section in result.messages { has_true_counts(section, survey) }

  // No requested count is lost from a section that has the form which it chooses.
  claim if choice is :requested(requested) {
    every place, at in positions {
      every count in requested {
        if survey.forms[count] is some(form) and catalog.messages[at].has_text(form) {
          shows_count(result.messages[place], form, count)
        }
      }
    }
  }

  pattern = Pattern.of(survey.forms)
  counts_by_form = examples.for_sheet(survey, pattern, choice)
  shown = shown_messages(catalog, survey, problems_only)
  Contents {
    heading: heading(catalog, survey, pattern.cycle, choice),
    description: form_section(pattern, counts_by_form),
    messages: shown.map(at => message_section(catalog.messages[at], counts_by_form)),
    left_out: catalog.messages.size - shown.size,
    problems: problems.find(catalog, survey).map(problem => visible(problem.text(survey))),
  }
}

// Returns the positions of the messages that get a section.
fn shown_messages(catalog: Catalog, survey: Survey, problems_only: Bool) -> List<Int> {
  // They keep their order, and none is shown twice.
  claim every at in result { 0 <= at < catalog.messages.size }
  claim every place in 1..result.size { result[place - 1] < result[place] }

  claim every at, message in catalog.messages {
    result.has(at) == not (problems_only and problems.is_faultless(message, survey))
  }

  // A message that lacks a form is always shown, whatever it accepts.
  claim every at, message in catalog.messages {
    every form in 0..survey.form_count { message.has_text(form) or result.has(at) }
  }

  if problems_only { return problems.faulty_messages(catalog, survey) }
  List.filled_by(catalog.messages.size, at => at)
}

fn heading(catalog: Catalog, survey: Survey, found: Cycle?, choice: Choice) -> List<List<Text>> {
  claim marks_default_rule(result, catalog)
  claim gives_range(result, survey) and gives_cycle(result, found)
  claim gives_requested(result, choice)

  rule = catalog.rule()
  source = if catalog.declared_rule is none { " (gettext's default)" } else { "" }
  var rows = List<List<Text>>()
  if catalog.language is some(language) { rows.push(["Language", visible(language)]) }
  rows.push(["Rule", "nplurals={rule.form_count}; plural={visible(rule.expression)};{source}"])
  rows.push(["Searched", "every count from 0 to {survey.last_count().with_commas()}"])
  rows.push(["Pattern", cycle_summary(found)])
  if choice is :requested(counts) { rows.push(["Counts", listed(counts)]) }
  rows
}

fn listed(counts: [Int]) -> Text { counts.map(count => "{count}").join(", ") }

fn cycle_summary(found: Cycle?) -> Text {
  Cycle { start, period } = found else return "none found"
  if period == 1 { return "no change from {start.with_commas()} on" }
  "repeats every {period.with_commas()} counts from {start.with_commas()} on"
}

fn form_section(pattern: Pattern, counts_by_form: [List<Int>]) -> Section {
  var rows_by_form = List<List<Row>>()
  for form, counts in counts_by_form { rows_by_form.push(description_rows(pattern, form, counts)) }
  Section { title: "Among the counts searched", rows_by_form }
}

fn description_rows(pattern: Pattern, form: Form, counts: [Int]) -> List<Row> {
  claim if counts.is_empty() {
    says_unchosen(result)
  } else {
    describes(result, pattern.clauses(form), counts)
  }

  if counts.is_empty() { return [Row { lead: "chosen for", text: "none of them" }] }

  var rows = description.lines(pattern.clauses(form)).map(((lead, text)) => Row { lead, text })
  rows.push(Row { lead: "such as", text: listed(counts) })
  rows
}

fn message_section(message: Message, counts_by_form: [List<Int>]) -> Section {
  claim shows_message(result, message, counts_by_form)
  claim every form, counts in counts_by_form {
    if message.has_text(form) {
      every count in counts { shows_count(result, form, count) }
    }
  }

  var rows_by_form = List<List<Row>>()
  for form, counts in counts_by_form {
    rows_by_form.push(sentence_rows(message.original, message.translation(form), counts))
  }

  Section { title: message_title(message), rows_by_form }
}

fn sentence_rows(original: Original, translation: Str?, counts: [Int]) -> List<Row> {
  text = translation
    else return [Row { lead: counts.first().map(count => "{count}") else "-", text: "(missing)" }]

  if counts.is_empty() {
    return [Row { lead: "-", text: sentence(original, text, none) }]
  }

  counts.map(count => Row { lead: "{count}", text: sentence(original, text, count) })
}

// With no count, the translation is shown as it's written.
fn sentence(original: Original, translation: Str, count: Int?) -> Text {
  claim if count is some(number) {
    result == visible(original.fill(translation, number))
  } else {
    result == visible(translation)
  }

  number = count else return visible(translation)
  visible(original.fill(translation, number))
}

fn message_title(message: Message) -> Text {
  original = message.original
  var title = "Line {message.line}: \"{original.singular}\" / \"{original.plural}\""
  if message.context is some(context) { title += " (context: {context})" }
  if message.is_fuzzy { title += " (fuzzy)" }
  visible(title)
}
