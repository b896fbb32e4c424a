// Runs the real main, and the real Python, on a simulated machine.
import server/scenarios { CommandResult, run_command, write_file }
import ../main

pub fn with_tool(scene: fn()) { scenarios.run(main.main, autostart: false, scene) }

// Runs the program on a catalog, which it knows as in.po.
pub fn check(contents: [u8], options: Str = "--up-to 100") -> CommandResult {
  write_file("in.po", contents)
  run_command("{options} in.po")
}

const english = "nplurals=2; plural=n != 1"

// Whatever its fields, the messages after it start on line 4.
pub fn po_header(rule: Str? = english, language: Str? = none, charset: Str? = "UTF-8") -> Text {
  var fields = ""
  if language is some(code) { fields += "Language: {code}\\n" }
  if charset is some(name) { fields += "Content-Type: text/plain; charset={name}\\n" }
  if rule is some(forms) { fields += "Plural-Forms: {forms};\\n" }
  "msgid \"\"\nmsgstr \"{fields}\"\n\n"
}

// The message "%d file", with a translation for each form.
pub fn file_message(translations: [Str]) -> Text {
  var text = "msgid \"%d file\"\nmsgid_plural \"%d files\"\n"
  for form, translation in translations { text += "msgstr[{form}] \"{translation}\"\n" }
  text
}
