// Reads the syntax of a gettext PO file.
import scan { Scanner }
import ./charsets { Codecs }

pub data Entry {
  line: Int,
  flags: List<Text> = [],
  notes: List<Text> = [],  // the translator's comments, without the "# "
  context: Text? = none,
  id: Text,
  body: Body,
}

// A plural entry's translations are keyed by the N of msgstr[N], and may have gaps.
pub type Body = single(translation: Text) | plural(id: Text, translations: Map<Int, Text>)

const keyword_letters = ascii_set_where(c => c is 'a'..='z' | '_')
const digits = ascii_set("0123456789")
const hex_digits = ascii_set("0123456789abcdefABCDEF")
const flag_separators = ascii_set(", \t")
const plain_ascii = ascii_set_where(c => c is not '"' | '\\' | '\n')

// Obsolete entries (#~) are comments, and so aren't returned. `charset` is the one that the text
// was decoded from, which its escapes are still in.
pub fn parse(text: Str, charset: Str = "UTF-8") -> List<Entry> {
  lines = scan.LineIndex.new(text)
  var scanner = scan.new(text, scan.Comments { line: "#" })
  _ = scanner.eat("\u{feff}")
  var entries = List<Entry>(), previous_start = scanner.offset()
  while scanner.skip_to_token() is not none {
    start = scanner.offset()
    (flags, notes) = comments_at_end(scanner.text_since(previous_start))
    context = read_field(edit scanner, "msgctxt", charset)
    id = read_field(edit scanner, "msgid", charset) else fail scanner.error("expected msgid")
    body = read_body(edit scanner, charset)
    entries.push(Entry { line: lines.line_at(start), flags, notes, context, id, body })
    previous_start = start
  }

  entries
}

// Returns the flags and the notes just above an entry. Those above an obsolete entry are its own.
fn comments_at_end(before: Str) -> (List<Text>, List<Text>) {
  var flags = List<Text>(), notes = List<Text>()
  for _, untrimmed in reverse before.lines() {
    line = untrimmed.trim()
    if line.starts_with("#~") or not (line.is_empty() or line.starts_with("#")) { break }
    if line.strip_prefix("# ") is some(note) { notes.push(note) }
    listed = line.strip_prefix("#,") else continue
    for flag in listed.split_in(flag_separators) {
      if not flag.is_empty() { flags.push(flag) }
    }
  }

  notes.reverse()
  (flags, notes)
}

fn read_body(edit scanner: Scanner, charset: Str) -> Body {
  plural_id = read_field(edit scanner, "msgid_plural", charset) else {
    translation =
      read_field(edit scanner, "msgstr", charset) else fail scanner.error("expected msgstr")
    return :single(translation)
  }

  var translations = Map<Int, Text>()
  while scanner.eat_keyword("msgstr", keyword_letters) {
    if not scanner.eat_token("[") { fail scanner.error("a plural message needs msgstr[N]") }
    index = scanner.eat_word(digits).to_int() else fail scanner.error("expected a form's number")
    if translations.has(index) { fail scanner.error("msgstr[{index}] is given twice") }
    scanner.expect_token("]")
    translations[index] = read_strings(edit scanner, charset)
  }

  :plural(plural_id, translations)
}

// Returns none if the keyword doesn't come next.
fn read_field(edit scanner: Scanner, keyword: Str, charset: Str) -> Text? {
  if not scanner.eat_keyword(keyword, keyword_letters) { return none }
  read_strings(edit scanner, charset)
}

// Reads one or more quoted strings, and joins them.
fn read_strings(edit scanner: Scanner, charset: Str) -> Text {
  if scanner.skip_to_token() != '"' { fail scanner.error("expected a quoted string") }
  start = scanner.offset()
  unquote(edit scanner, charset) catch charsets.Undecodable(_) {
    fail scanner.error_at(start, "the string's escapes aren't {charset}")
  }
}

// Escapes stand for bytes, not characters. They're decoded along with the ASCII around them, which
// in Shift JIS or Big5 may be half of a letter.
fn unquote(edit scanner: Scanner, charset: Str) -> Text {
  var text = "", bytes = List<u8>()
  while scanner.eat_token("\"") {
    while not scanner.eat("\"") {
      // A backslash at the end of a line continues the string on the next.
      if scanner.eat("\\\n") or scanner.eat("\\\r\n") { continue }
      if scanner.eat("\\") {
        bytes.push(read_escape(edit scanner))
        continue
      }

      match scanner.peek_byte() {
        none | some('\n') => fail scanner.error("the string has no closing quote")
        some(0..=127) => bytes.extend(scanner.eat_while(plain_ascii))
        else => {
          text.add(decoded(replace(edit bytes, []), charset))
          text.add(scanner.eat_chars_while(char => Int(char) > 127))
        }
      }
    }
  }

  text + decoded(bytes, charset)
}

fn decoded(bytes: [u8], charset: Str) -> Text {
  if bytes.is_ascii() { bytes.utf8_lossy() } else { Codecs.decode(bytes, charset) }
}

const named_escapes: [(Str, u8)] = [
  ("n", '\n'),
  ("t", '\t'),
  ("r", '\r'),
  ("\"", '"'),
  ("\\", '\\'),
  ("a", 7),
  ("b", 8),
  ("v", 11),
  ("f", 12),
]

// Reads what follows a backslash.
fn read_escape(edit scanner: Scanner) -> u8 {
  for (name, byte) in named_escapes {
    if scanner.eat(name) { return byte }
  }

  code = if scanner.eat("x") {
    scanner.eat_while(hex_digits).parse_digits(16)
  } else {
    read_octal(edit scanner)
  }

  number = code else fail scanner.error("unknown escape")
  u8.of(number) else fail scanner.error("the escape is too large for a byte")
}

fn read_octal(edit scanner: Scanner) -> Int? {
  start = scanner.offset()
  for _ in 0..3 {
    if scanner.peek() is some('0'..='7') { _ = scanner.next() }
  }

  scanner.text_since(start).parse_digits(8)
}
