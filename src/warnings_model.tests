// Compares the warnings with a slow model that shares no code with the program.
import server/scenarios { CommandResult }
import ./testing/drawn { Indexes, NearbyIndex, rule_giving }
import ./testing/reader
import ./testing/tool { check, po_header, with_tool }

// A placeholder in printf's style. With no `argument`, it takes the next.
table Slot      | text: Str | argument: Str | sort: Str {
  number        | "%d"      | ""            | "whole"
  string        | "%s"      | ""            | "text"
  float         | "%.1f"    | ""            | "rest"
  first_long    | "%1$lu"   | "1"           | "whole"
  first_object  | "%1$@"    | "1"           | "text"
  second_int    | "%2$i"    | "2"           | "whole"
  second_padded | "%2$-8s"  | "2"           | "text"
  second_hex    | "%2$x"    | "2"           | "rest"
  named_number  | "%(a)d"   | "a"           | "any"
  named_string  | "%(a)s"   | "a"           | "any"
}

type Slots = List<Slot> where it.size <= 3

// A form may start as a copy of the plural, or few would get past the first check.
data SlottedForm { copied: u8, added: Slot?, is_missing: Bool, is_accepted: Bool }

// The plural has a number before "files", which is always the guess, and then its other slots.
data SlottedMessage {
  is_count_named: Bool,
  others: Slots,
  singular: SlottedForm,
  forms: [SlottedForm; 3],
}

type SlottedMessages = List<SlottedMessage> where it.size <= 4

fn SlottedMessage.plural(self) -> List<Slot> {
  var slots: List<Slot> = [if @is_count_named { :named_number } else { :number }]
  slots.extend(@others)
  slots
}

fn SlottedMessage.slots_of(self, form: SlottedForm) -> List<Slot> {
  var slots = List<Slot>()
  for at, slot in @plural() {
    if (form.copied >> at) % 2 == 1 { slots.push(slot) }
  }

  if form.added is some(slot) { slots.push(slot) }
  slots
}

fn slot_text(slots: [Slot]) -> Text { slots.map(slot => ",{slot.text}").join("") }

// Two placeholders match if they have the same key.
data Taken { text: Text, argument: Text, key: Text }

fn taken(slots: [Slot]) -> List<Taken> {
  var found = List<Taken>(), next = 0
  for slot in slots {
    if slot.argument == "" { next += 1 }
    argument: Text = if slot.argument == "" { "{next}" } else { slot.argument }
    found.push(Taken { text: slot.text, argument, key: "{argument} {slot.sort}" })
  }

  found
}

// The first of README.md's first three warnings that applies to a form which these counts choose.
fn expected_misfit(singular: [Taken], plural: [Taken], form: [Taken], counts: [Int]) -> Text? {
  originals = plural + singular
  for found in form {
    if originals.any(other => other.key == found.key) { continue }
    for other in originals {
      if other.argument == found.argument {
        return "has {found.text} where the original has {other.text}."
      }
    }

    return "has {found.text}, which the original doesn't."
  }

  keys = form.map(found => found.key)
  for needed in plural {
    if needed.key == plural[0].key or keys.has(needed.key) { continue }
    if singular.any(other => other.key == needed.key) { return "leaves out {needed.text}." }
  }

  if keys.has(plural[0].key) or counts.size < 2 { return none }
  "leaves out the count, so it reads the same for {counts[0]} and {counts[1]}."
}

// Returns the message's entry, which takes ten lines, and its problems if its msgid is on `line`.
fn SlottedMessage.modeled(self, line: Int, indexes: [NearbyIndex?]) -> (Text, List<Text>) {
  singular = @slots_of(@singular)
  var accepted = "", translations = "", missing = List<Text>(), problems = List<Text>()
  for form, drawn in @forms {
    slots = @slots_of(drawn)
    accepted += if drawn.is_accepted { "# plurals: accept {form} 3\n" } else { "\n" }
    translations += "msgstr[{form}] \"{if drawn.is_missing { "" } else { "x{slot_text(slots)}" }}\"\n"
    if drawn.is_missing { missing.push("{form}") }
    if drawn.is_missing or drawn.is_accepted { continue }

    counts = List.filled_by(indexes.size, count => count).filter(count => indexes[count] == form)
    if expected_misfit(taken(singular), taken(@plural()), taken(slots), counts) is some(misfit) {
      problems.push("Form {form} of the message on line {line} {misfit}")
    }
  }

  if not missing.is_empty() {
    noun = if missing.size == 1 { "form" } else { "forms" }
    problems.insert(0, "The message on line {line} is missing {noun} {missing.join(", ")}.")
  }

  entry = "{accepted}msgid \"file{slot_text(singular)}\"\n"
    + "msgid_plural \"{@plural()[0].text} files {slot_text(@others)}\"\n{translations}\n\n"

  (entry, problems)
}

test "the warnings are a plain model's, and --problems-only just leaves out the other sections" (
  indexes: Indexes,
  messages: SlottedMessages,
) with scenarios {
  var contents = po_header(rule_giving(indexes))
  var expected = List<Text>(), sound_titles = List<Text>()
  for at, message in messages {
    (entry, problems) = message.modeled(10 * at + 7, indexes)
    contents += entry
    expected.extend(problems)
    if problems.is_empty() { sound_titles.push("Line {10 * at + 7}:") }
  }

  with_tool(() => {
    whole = check(contents, "--up-to {indexes.size - 1}")
    listed = reader.problems(whole.stdout)
    expect listed.filter(problem => problem.contains(" message on line ")).join("\n")
      == expected.join("\n")
    expect whole.exit_code == (if listed.is_empty() { 0 } else { 1 })

    var paragraphs = whole.stdout.split_text("\n\n").map(paragraph => "{paragraph}")
    paragraphs.retain(paragraph => not sound_titles.any(title => paragraph.starts_with(title)))
    if not sound_titles.is_empty() {
      noun = if sound_titles.size == 1 { "message" } else { "messages" }
      paragraphs.insert(
        paragraphs.size - 1,
        "Left out: {sound_titles.size} {noun} with no problems.",
      )
    }

    expect check(contents, "--problems-only --up-to {indexes.size - 1}")
      == CommandResult { exit_code: whole.exit_code, stdout: paragraphs.join("\n\n") }
  })
}
