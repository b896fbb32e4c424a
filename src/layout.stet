// Turns what a sheet says into its text. This is the only place that labels a row with its form.
import unicode

pub data Contents {
  heading: List<List<Text>>,
  description: Section,
  messages: List<Section>,
  left_out: Size,  // how many messages have no section
  problems: List<Text>,
}

// A form's rows are at its position. Each row leads with a count, or a label such as "but not".
pub data Section { title: Text, rows_by_form: List<List<Row>> }
pub data Row { lead: Text, text: Text }

pub fn Contents.text(self) -> Text {
  // Each part is printed once, in order, and nothing else is.
  claim result
    == unicode.format_table(@heading, []).bytes
      + "\n"
      + @description.text().bytes
      + @messages.map(section => section.text()).join("").bytes
      + (if @left_out > 0 {
        "Left out: " + @left_out.with_noun("message").bytes + " with no problems.\n\n"
      } else if @messages.is_empty() {
        "The catalog has no plural messages.\n\n"
      } else {
        ""
      })
      + problem_list(@problems).bytes

  var text = "{unicode.format_table(@heading, [])}\n{@description.text()}"
  text.add(@messages.map(section => section.text()).join(""))
  if @left_out > 0 {
    text.add("Left out: {@left_out.with_noun("message")} with no problems.\n\n")
  } else if @messages.is_empty() {
    text.add("The catalog has no plural messages.\n\n")
  }

  text + problem_list(@problems)
}

// A blank line follows the table.
fn Section.text(self) -> Text {
  claim result
    == @title.bytes
      + "\n"
      + unicode.format_table(labeled(@rows_by_form), [:left, :right]).bytes
      + "\n"

  "{@title}\n{unicode.format_table(labeled(@rows_by_form), [:left, :right])}\n"
}

spec fn rows_above(rows_by_form: [List<Row>], form: Int) -> Int {
  rows_by_form.first_items(max(form, 0)).sum(rows => rows.size)
}

spec fn are_cells_of(cells: [Text], form: Int, at: Int, row: Row) -> Bool {
  cells.size == 3
    and cells[0].bytes == (if at == 0 { "  form " + signed_decimal(form) } else { "" })
    and cells[1] == row.lead
    and cells[2] == row.text
}

// Returns the cells of a table in which the first of each form's rows is labeled.
fn labeled(rows_by_form: [List<Row>]) -> List<List<Text>> {
  // The rows keep their order, so the nearest label at or above a row is its own form's.
  claim result.size == rows_above(rows_by_form, rows_by_form.size)
  claim are_labeled(result, rows_by_form, rows_by_form.size)

  var cells = List<List<Text>>()
  for form, rows in rows_by_form {
    for at, row in rows {
      invariant cells.size == rows_above(rows_by_form, form) + at

      cells.push([if at == 0 { "  form {form}" } else { "" }, row.lead, row.text])
    }
  }

  cells
}

// Whether the table has the rows of each form below `end` in their places.
spec fn are_labeled(table: [List<Text>], rows_by_form: [List<Row>], end: Int) -> Bool {
  end <= rows_by_form.size and every form in 0..end {
    every at, row in rows_by_form[form] {
      position = rows_above(rows_by_form, form) + at
      0 <= position < table.size and are_cells_of(table[position], form, at, row)
    }
  }
}

fn problem_list(problems: [Text]) -> Text {
  claim result
    == if problems.is_empty() {
      "No problems found.\n"
    } else {
      problems.size.with_noun("problem").bytes
        + "\n"
        + problems.flat_map(problem => "  - " + problem.bytes + "\n")
    }

  if problems.is_empty() { return "No problems found.\n" }
  var list = "{problems.size.with_noun("problem")}\n"
  for problem in problems { list.add("  - {problem}\n") }
  list
}
