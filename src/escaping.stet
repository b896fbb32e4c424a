// Makes a catalog's text safe to print on one line of the sheet.

spec fn is_plain(text: Str) -> Bool {
  every char in text.chars { char == '\n' or not char.is_unsafe_to_print() }
}

// Every backslash begins a pair, so one that's followed by an n can't be taken for a line break.
spec fn escaped(text: [u8]) -> [u8] {
  text.flat_map(byte => match byte {
    '\\' => ['\\', '\\']
    '\n' => ['\\', 'n']
    else => [byte]
  })
}

// Keeps a catalog's text on one line, and stops it from controlling the terminal or passing for an
// escape.
pub fn visible(text: Str) -> Text {
  claim if is_plain(text) { result == escaped(text) }

  var shown = ""
  for char in text.chars {
    invariant if is_plain(text) {
      shown.bytes + escaped(_rest) == escaped(text) and is_plain(_rest)
    }

    match char {
      '\\' => shown.add(`\\`)
      '\n' => shown.add(`\n`)
      '\t' => shown.add(`\t`)
      '\r' => shown.add(`\r`)

      // These invisible direction marks are common in Arabic and Hebrew, and only clutter a sheet.
      '\u{200e}' | '\u{200f}' | '\u{61c}' => {}
      _ if char.is_unsafe_to_print() => shown.add(`\u` + Int(char).hex(4))
      else => shown.push_char(char)
    }
  }

  shown
}

expect visible("a\n\tż\u{200f}\x1b[2J\u{202e}") == `a\n\tż\u001b[2J\u202e`
