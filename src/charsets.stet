// Decodes a catalog by the charset that its header declares, as gettext will when a program runs.
// charsets.py answers the port.

pub type Undecodable = unknown_charset | invalid_bytes

pub port Codecs {
  decode(contents: [u8], charset: Str) readonly -> Text fails Undecodable

  // Stray bytes are those that aren't in the charset, which has to be a known one. This returns
  // the text before, between and after them.
  decode_around_strays(contents: [u8], charset: Str) readonly -> List<Text>
}

pub data UnknownCharset { name: Text }
pub data StrayBytes { line: Int }

// Most catalogs have no stray bytes, so the slower search for them only follows a failure.
pub fn decode(contents: [u8], charset: Str) -> Text {
  Codecs.decode(contents, charset) catch e {
    match e {
      :unknown_charset => fail UnknownCharset { name: charset }
      :invalid_bytes => decode_with_strays(contents, charset)
    }
  }
}

// Decodes a catalog whose comments may have stray bytes, and fails at the first that are elsewhere.
fn decode_with_strays(contents: [u8], charset: Str) -> Text {
  parts = Codecs.decode_around_strays(contents, charset)
  var place = Place.between_strings, line = 1
  for part in parts[..parts.size - 1] {
    for byte in part.bytes { place = place_after(place, byte) }
    line += part.count("\n")
    if place != :comment { fail StrayBytes { line } }
  }

  parts.join("\u{fffd}")
}

// An obsolete message (#~) is a comment too.
type Place = between_strings | string | escape | comment

// A backslash at the end of a line continues a string, so a # on the next line begins no comment.
table place_after(place: Place, byte: u8) -> Place {
  :between_strings | '#'         => :comment
  :between_strings | '"'         => :string
  :string          | '\\'        => :escape
  :string          | '"' or '\n' => :between_strings
  :escape          | '\r'        => :escape
  :escape          | _           => :string
  :comment         | '\n'        => :between_strings
  _                | _           => place
}

const name_letters = ascii_set_where(c => c is 'a'..='z' | 'A'..='Z' | '0'..='9' | '_' | '-' | '.')

// A template's "CHARSET" is a blank that hasn't been filled in.
pub fn declared(contents: [u8]) -> Text {
  text = header(contents)
  start = text.lower_ascii().find_bytes("content-type:") else return "UTF-8"
  (line, _) = text[start..].cut_bytes(`\n`)
  (_, some(rest)) = line.cut_bytes("charset=") else return "UTF-8"
  name = rest[..rest.skip(0, name_letters)].utf8_lossy()
  if name.is_empty() or name == "CHARSET" { "UTF-8" } else { name }
}

// Returns the translation of the empty message that has no context, or nothing if there's none.
fn header(contents: [u8]) -> List<u8> {
  fields = skim(contents)
  for at, field in fields {
    if field.keyword == "msgid"
        and field.text.is_empty()
        and not (fields.get(at - 1) is some(previous) and previous.keyword == "msgctxt")
        and fields.get(at + 1) is some(next)
        and next.keyword == "msgstr" {
      return next.text
    }
  }

  []
}

// A keyword and its strings, which are joined, and keep their escapes as they're written.
type Field { keyword: [u8], text: List<u8> }

const keyword_letters = ascii_set_where(c => c is 'a'..='z' | '_')

// This can't use the PO parser, since in Shift JIS or Big5 half of a character may look like a
// backslash.
fn skim(contents: [u8]) -> List<Field> {
  var fields = List<Field>(), at = 0
  while contents.get(at) is some(byte) {
    if byte == '#' {
      at += contents[at..].find_or_end('\n')
    } else if keyword_letters.has(byte) {
      end = contents.skip(at, keyword_letters)
      fields.push(Field { keyword: contents[at..end], text: [] })
      at = end
    } else if byte == '"' and edit fields.last() is some(field) {
      at = copy_string(contents, at + 1, edit field.text) + 1
    } else {
      at += 1
    }
  }

  fields
}

// Returns where the string ends. That may be at the end of its line, since half of a character can
// hide its closing quote.
fn copy_string(contents: [u8], start: Int, edit text: List<u8>) -> Int {
  var at = start
  loop {
    match contents[at..] {
      [] | ['"' | '\n', ..] => return at
      ['\\', '\n', ..] => at += 2
      ['\\', '\r', '\n', ..] => at += 3
      ['\\', '\\' | '"', ..] => {
        text.extend(contents[at..at + 2])
        at += 2
      }
      [byte, ..] => {
        text.push(byte)
        at += 1
      }
    }
  }
}
