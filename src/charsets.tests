fn in_header(strings: [u8]) -> Text { declared(concat(["msgid \"\"\nmsgstr \"\"\n", strings])) }

expect in_header(`"Content-Type: text/plain; charset=ISO-8859-2\n"`) == "ISO-8859-2"

test "the header may have letters that end in a backslash" {
  name = concat([`"Last-Translator: `, [0x95, 0x5c], each(`\n"`, "\"\n\"\\n\""), "\n"])
  expect in_header(concat([name, `"Content-Type: text/plain; charset=SJIS\n"`])) == "SJIS"
}

test "the field may be wrapped over several strings, and its name may be in any case" {
  field = each(
    "\"Content-Type: text/plain; \"\n\"charset=ISO-8859-2\\n\"",
    "\"Content-\"\r\n  \"Type: text/plain; charset=ISO-\"\r\n\r\n\"8859-2\\n\"",
    `"content-type: text/plain; charset=ISO-8859-2\n"`,
  )

  expect declared("msgid \"\"\nmsgstr \"Language: pl\\n\"\n{field}\n") == "ISO-8859-2"
}

test "a catalog that declares no charset is UTF-8" {
  expect in_header(
    each(
      "",
      `"Content-Type: text/plain; charset=CHARSET\n"`,
      `"Content-Type: text/plain\n"`,
      "\"Content-Type: text/plain\\n\"\n\"X-Note: charset=KOI8-R\\n\"",
      "# Content-Type: text/plain; charset=KOI8-R",
    )
  ) == "UTF-8"
}

test "Python decodes older charsets" {
  expect Codecs.decode([0xf3, 0xbf], "iso-8859-2") == "óż"
  expect Codecs.decode([0x95, 0x5c], "Shift_JIS") == "表"
}

test "an unknown charset and invalid bytes are told apart" {
  expect Codecs.decode("a", each("runes", "base64")) fails :unknown_charset
  expect Codecs.decode([0xff], "UTF-8") fails :invalid_bytes
  expect Codecs.decode("+2AA-", "UTF-7") fails :invalid_bytes
}

test "half of a surrogate pair is stray, and so is all that a codec can't skip through" {
  expect decode_with_strays("#+2AA-\n", "UTF-7") == "#\u{fffd}\n"
  expect decode_with_strays("#\n\"+2AA-\"", "UTF-7") fails StrayBytes { line: 2 }
  expect decode_with_strays([0xff], each("idna", "punycode", "undefined")) fails StrayBytes {
    line: 1,
  }
}

// Each of these may be near the header, and none is the header. DECOY stands for a Content-Type.
table Neighbor  | text: Str {
  comment       | `# msgid "" msgstr "DECOY"`
  obsolete      | "#~ msgid \"\"\n#~ msgstr \"DECOY\""
  trailing      | `msgid "a" msgstr "b" # DECOY`
  original      | "msgid \"DECOY\"\nmsgstr \"\""
  translation   | "msgid \"\"\n\"wrapped\"\nmsgstr \"DECOY\""
  with_context  | "msgctxt \"\"\nmsgid \"\"\nmsgstr \"DECOY\""
  plural        | "msgid \"\"\nmsgid_plural \"DECOY\"\nmsgstr[0] \"DECOY\""
  quoted_header | `msgid "a" msgstr "\" msgid \"\" msgstr \"DECOY"`
}

type Header = absent | without_charset | with_charset

test "only the header declares the charset" (
  before: List<Neighbor>,
  header: Header,
  after: List<Neighbor>,
) {
  var entries = before.map(neighbor => "{neighbor.text}")
  if header != :absent { entries.push("msgid \"\"\nmsgstr \"Language: pl\\n\"") }
  if header == :with_charset {
    entries.push(`"Content-Type: text/plain; charset=ISO-8859-2\n"`)
  }

  entries.append(after.map(neighbor => "{neighbor.text}"))

  contents = entries.join("\n").replace("DECOY", `Content-Type: text/html; charset=KOI8-R\n`)
  expect declared(contents) == if header == :with_charset { "ISO-8859-2" } else { "UTF-8" }
}
