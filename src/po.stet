// Reads the syntax of a gettext PO file.
import scan { Scanner }

pub data Entry { line: Int, is_fuzzy: Bool = false, context: Text? = none, id: Text, body: Body }

// A plural entry's translations are keyed by the N of msgstr[N], and may have gaps.
pub type Body = single(translation: Text) | plural(id: Text, translations: Map<Int, Text>)

const keyword_letters = ascii_set_where(c => c is 'a'..='z' | '_')
const digits = ascii_set("0123456789")
const hex_digits = ascii_set("0123456789abcdefABCDEF")
const string_specials = ascii_set("\"\\\n")

// Obsolete entries (#~) are comments, and so aren't returned.
pub fn parse(text: Str) -> List<Entry> {
  lines = scan.LineIndex.new(text)
  var scanner = scan.new(text, scan.Comments { line: "#" })
  _ = scanner.eat("\u{feff}")
  var entries = List<Entry>(), previous_start = scanner.offset()
  while scanner.skip_to_token() is not none {
    start = scanner.offset()
    is_fuzzy = ends_with_fuzzy_flag(scanner.text_since(previous_start))
    context = read_field(edit scanner, "msgctxt")
    id = read_field(edit scanner, "msgid") else fail scanner.error("expected msgid")
    body = read_body(edit scanner)
    entries.push(Entry { line: lines.line_at(start), is_fuzzy, context, id, body })
    previous_start = start
  }

  entries
}

// Looks through the comments just above an entry. Those above an obsolete entry are its own.
fn ends_with_fuzzy_flag(before: Str) -> Bool {
  for _, untrimmed in reverse before.lines() {
    line = untrimmed.trim()
    if line.starts_with("#~") or not (line.is_empty() or line.starts_with("#")) { break }
    flags = line.strip_prefix("#,") else continue
    if flags.split(',').any(flag => flag.trim() == "fuzzy") { return true }
  }

  false
}

fn read_body(edit scanner: Scanner) -> Body {
  plural_id = read_field(edit scanner, "msgid_plural") else {
    translation = read_field(edit scanner, "msgstr") else fail scanner.error("expected msgstr")
    return :single(translation)
  }

  var translations = Map<Int, Text>()
  while scanner.eat_keyword("msgstr", keyword_letters) {
    if not scanner.eat_token("[") { fail scanner.error("a plural message needs msgstr[N]") }
    index = scanner.eat_word(digits).to_int() else fail scanner.error("expected a form's number")
    if translations.has(index) { fail scanner.error("msgstr[{index}] is given twice") }
    scanner.expect_token("]")
    translations[index] = read_strings(edit scanner)
  }

  :plural(plural_id, translations)
}

// Returns none if the keyword doesn't come next.
fn read_field(edit scanner: Scanner, keyword: Str) -> Text? {
  if scanner.eat_keyword(keyword, keyword_letters) { read_strings(edit scanner) } else { none }
}

// Reads one or more quoted strings, and joins them. Escapes stand for bytes, not characters.
fn read_strings(edit scanner: Scanner) -> Text {
  if scanner.skip_to_token() != '"' { fail scanner.error("expected a quoted string") }
  start = scanner.offset()
  var bytes = List<u8>()
  while scanner.eat_token("\"") {
    bytes.extend(scanner.eat_until_one_of(string_specials))
    while scanner.eat("\\") {
      bytes.push(read_escape(edit scanner))
      bytes.extend(scanner.eat_until_one_of(string_specials))
    }

    if not scanner.eat("\"") { fail scanner.error("the string has no closing quote") }
  }

  bytes.into_text() else fail scanner.error_at(start, "the string's escapes aren't UTF-8")
}

const named_escapes: [(Str, u8)] = [
  ("n", '\n'),
  ("t", '\t'),
  ("r", '\r'),
  ("\"", '"'),
  ("\\", '\\'),
  ("a", 7),
  ("b", 8),
  ("v", 11),
  ("f", 12),
]

// Reads what follows a backslash.
fn read_escape(edit scanner: Scanner) -> u8 {
  for (name, byte) in named_escapes {
    if scanner.eat(name) { return byte }
  }

  code = if scanner.eat("x") {
    scanner.eat_while(hex_digits).parse_digits(16)
  } else {
    read_octal(edit scanner)
  }

  number = code else fail scanner.error("unknown escape")
  u8.of(number) else fail scanner.error("the escape is too large for a byte")
}

fn read_octal(edit scanner: Scanner) -> Int? {
  start = scanner.offset()
  for _ in 0..3 {
    if scanner.peek() is some('0'..='7') { _ = scanner.next() }
  }

  scanner.text_since(start).parse_digits(8)
}
