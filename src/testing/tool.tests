// Runs the real main, and the real Python, on a simulated machine.
import server/scenarios { CommandResult, run_command, write_file }
import ../main
import ./reader

pub fn with_tool(scene: fn()) { scenarios.run(main.main, autostart: false, scene) }

// Runs the program on a catalog, which it knows as in.po.
pub fn check(contents: [u8], options: Str = "--up-to 100") -> CommandResult {
  write_file("in.po", contents)
  run_command("{options} in.po")
}

const english = "nplurals=2; plural=n != 1"

// Whatever its fields, the messages after it start on line 4.
pub fn po_header(rule: Str? = english, language: Str? = none, charset: Str? = "UTF-8") -> Text {
  var fields = ""
  if language is some(code) { fields += "Language: {code}\\n" }
  if charset is some(name) { fields += "Content-Type: text/plain; charset={name}\\n" }
  if rule is some(forms) { fields += "Plural-Forms: {forms};\\n" }
  "msgid \"\"\nmsgstr \"{fields}\"\n\n"
}

// The message "%d file", with a translation for each form.
pub fn file_message(translations: [Str]) -> Text {
  var text = "msgid \"%d file\"\nmsgid_plural \"%d files\"\n"
  for form, translation in translations { text += "msgstr[{form}] \"{translation}\"\n" }
  text
}

// A sheet's opening for English's rule and the search to 100, from the line after the rule.
pub const english_pattern = """
  Searched  every count from 0 to 100
  Pattern   no change from 2 on

  Among the counts searched
    form 0  chosen for  1
               such as  1
    form 1  chosen for  every count
               but not  1
               such as  0, 2
  """

// The same for a catalog that begins with `po_header(language: "de")`, from the sheet's first line.
pub const german_opening = "Language  de\nRule      {english};\n{english_pattern}"

// Expects a sheet that lists just these problems, and the exit code that goes with them. `opening`
// is its heading and its forms' counts, and `sections` is all between those and the problems.
pub fn expect_sheet(
  result: CommandResult,
  sections: Str? = none,
  problems: [Str] = [],
  opening: Str? = none,
) {
  expect result.stderr == "" and result.exit_code == if problems.is_empty() { 0 } else { 1 }
  paragraphs = result.stdout.split_text("\n\n")
  last = paragraphs.size - 1
  if opening is some(expected) { expect paragraphs[..2].join("\n\n") == expected }
  if sections is some(expected) { expect paragraphs[2..last].join("\n\n") == expected }
  expect paragraphs[last] == listing(problems)
}

fn listing(problems: [Str]) -> Text {
  if problems.is_empty() { return "No problems found.\n" }
  noun = if problems.size == 1 { "problem" } else { "problems" }
  "{problems.size} {noun}\n" + problems.map(problem => "  - {problem}\n").join("")
}

// The sentence for 12 and the problems, where form 1 is this translation and form 0 is accepted.
// The message is on line 6.
pub fn judged(flags: Str, singular: Str, plural: Str, translation: Str) -> (Text, List<Text>) {
  contents = po_header() + """
    # plurals: accept 0
    #, {flags}
    msgid "{singular}"
    msgid_plural "{plural}"
    msgstr[0] "x"
    msgstr[1] "{translation}"
    """

  result = check(contents, "--up-to 100 --counts 12")
  (
    reader.rows_of_form(result.stdout, "Line 6", 1)[0].trim_prefix("12  "),
    reader.problems(result.stdout),
  )
}
