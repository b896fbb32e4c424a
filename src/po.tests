import server/scenarios
import ./testing/tool { check, with_tool }

const sample = """
  # A translator's comment
  #, c-format, fuzzy
  #| msgid "older"
  msgctxt "menu"
  msgid "%d file"
  msgid_plural ""
  "%d " "files"
  msgstr[0] "#1 \\"plik\\"\\n"
  msgstr[2] "plik\\303\\263w"

  #, fuzzy
  #~ msgid "gone"
  #~ msgstr "nie ma"

  msgid "Open"
  msgstr "Otw\\xc3\\xb3rz"
  """

test "every part of an entry is read, with either line ending and a byte order mark" {
  text = each("", "\u{feff}") + sample.replace("\n", each("\n", "\r\n"))
  translations = Map<Int, Text>.of_pairs([(0, "#1 \"plik\"\n"), (2, "plików")])
  expect parse(text) == [
    Entry {
      line: 4,
      flags: ["c-format", "fuzzy"],
      notes: ["A translator's comment"],
      context: "menu",
      id: "%d file",
      body: :plural("%d files", translations),
    },
    Entry { line: 15, id: "Open", body: :single("Otwórz") },
  ]
}

test "a fuzzy flag belongs to one entry" {
  entries = parse("#, fuzzy\nmsgid \"a\"\nmsgstr \"\"\nmsgid \"b\"\nmsgstr \"\"")
  expect entries.map(entry => entry.flags.has("fuzzy")) == [true, false]
}

test "flags are separated by commas or by spaces" {
  flags = each("c-format fuzzy", "fuzzy\tc-format", "c-format,fuzzy", "range: 1..5 fuzzy")
  expect parse("#, {flags}\nmsgid \"a\"\nmsgstr \"\"")[0].flags.has("fuzzy")
}

expect parse(`msgid "\a\b\t\n\v\f\r" msgstr ""`)[0].id.bytes == [7, 8, 9, 10, 11, 12, 13]
expect parse("# nothing").is_empty()
expect parse(`msgid "\1011" msgstr ""`)[0].id == "A1"

fn complaint(text: Str) -> Text {
  _ = parse(text) catch e { return "{e.line}: {e.message}" }
  "accepted"
}

test "a mistake is reported with its line" {
  expect complaint("\n\nhello") == "3: expected msgid"
  expect complaint(`msgid "a"`) == "1: expected msgstr"
  expect complaint(`msgid a`) == "1: expected a quoted string"
  expect complaint("msgid \"a\nmsgstr \"\"") == "1: the string has no closing quote"
  expect complaint(`msgid "\q"`) == "1: unknown escape"
  expect complaint(`msgid "\777"`) == "1: the escape is too large for a byte"
  expect complaint(`msgid "\377"`) == "1: the string's escapes aren't UTF-8"

  plural = "msgid \"a\"\nmsgid_plural \"b\"\n"
  expect complaint(plural + `msgstr "c"`) == "3: a plural message needs msgstr[N]"
  expect complaint(plural + `msgstr[-1] "c"`) == "3: expected a form's number"
  expect complaint(plural + `msgstr[0] "c" msgstr[0] "d"`) == "3: msgstr[0] is given twice"
}

test "any text reads back once it's quoted" (text: Text) {
  quoted = text.replace("\\", "\\\\").replace("\"", "\\\"").replace("\n", "\\n")
  expect parse("msgid \"{quoted}\" msgstr \"\"")[0].id == text
}

test "a damaged file is read or refused, and never panics" (position: u16, new_byte: u8?) {
  var bytes = copy sample.bytes
  index = Int(position) % bytes.size
  if new_byte is some(byte) { bytes[index] = byte } else { bytes.truncate(index) }
  _ = complaint(bytes.utf8_lossy())
}

table LineBreak    | text: Str {
  new_string       | "\"\n\""
  after_comment    | "\" # note\n\n  \""
  continued        | "\\\n"
  continued_by_dos | "\\\r\n"
}

// Cuts the text at the drawn places, though never just after a backslash.
fn wrapped(text: Str, cuts: [(u8, LineBreak)]) -> Text {
  var written = ""
  for at, char in text.char_list() {
    for (place, line_break) in cuts {
      if Int(place) % text.size == at and not text[..at].ends_with("\\") {
        written.add(line_break.text)
      }
    }

    written.push_char(char)
  }

  written
}

test "a catalog reads the same wherever and however its strings are wrapped" (
  cuts: List<(u8, LineBreak)>,
) with scenarios {
  header = `Content-Type: text/plain; charset=KOI8-R\nPlural-Forms: nplurals=1; plural=0;\n`
  contents = "msgid \"\"\nmsgstr \"{wrapped(header, cuts)}\"\n"
    + "msgid \"a\"\nmsgid_plural \"b\"\nmsgstr[0] \"{wrapped(`#1 \"@\" \t.`, cuts)}\"\n"

  with_tool(() => {
    result = check(contents.bytes.replace("@", [0xd6]))
    expect result.exit_code == 0 and result.stdout.contains(`0  #1 "ж" \t.`)
  })
}
