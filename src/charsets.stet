// Decodes a catalog by the charset that its header declares, as gettext will when a program runs.
// charsets.py answers the port.

pub type Undecodable = unknown_charset | invalid_bytes

pub port Codecs {
  decode(contents: [u8], charset: Str) readonly -> Text fails Undecodable
}

const name_letters = ascii_set_where(c => c is 'a'..='z' | 'A'..='Z' | '0'..='9' | '_' | '-' | '.')

// This can't use the PO parser, since in Shift JIS or Big5 half of a character may look like a
// backslash. A template's "CHARSET" is a blank that hasn't been filled in.
pub fn declared(contents: [u8]) -> Text {
  for line in unwrapped(contents).split('\n') {
    start = line.lower_ascii().find_bytes("content-type:") else continue
    (field, _) = line[start..].cut_bytes(`\n`)
    (_, some(rest)) = field.cut_bytes("charset=") else break
    name = rest[..rest.skip(0, name_letters)].utf8_lossy()
    if name.is_empty() or name == "CHARSET" { break }
    return name
  }

  "UTF-8"
}

// Leaves out the comments, and puts each string that's wrapped over several lines on one.
fn unwrapped(contents: [u8]) -> List<u8> {
  var joined = List<u8>()
  for untrimmed in contents.split('\n') {
    line = untrimmed.trim()
    if line.is_empty() or line.starts_with("#") { continue }
    if joined.ends_with("\"") and line.strip_prefix("\"") is some(rest) {
      _ = joined.pop()
      joined.extend(rest)
    } else {
      joined.push('\n')
      joined.extend(line)
    }
  }

  joined
}
