import codec
import server/scenarios { CommandResult }
import ./testing/reader
import ./testing/tool { check, expect_sheet, file_message, german_opening, po_header, with_tool }

fn in_header(strings: [u8]) -> Text { declared(concat(["msgid \"\"\nmsgstr \"\"\n", strings])) }

expect in_header(`"Content-Type: text/plain; charset=ISO-8859-2\n"`) == "ISO-8859-2"

test "the header may have letters that end in a backslash" {
  name = concat([`"Last-Translator: `, [0x95, 0x5c], each(`\n"`, "\"\n\"\\n\""), "\n"])
  expect in_header(concat([name, `"Content-Type: text/plain; charset=SJIS\n"`])) == "SJIS"
}

test "the field may be wrapped over several strings, and its name may be in any case" {
  field = each(
    "\"Content-Type: text/plain; \"\n\"charset=ISO-8859-2\\n\"",
    "\"Content-\"\r\n  \"Type: text/plain; charset=ISO-\"\r\n\r\n\"8859-2\\n\"",
    `"content-type: text/plain; charset=ISO-8859-2\n"`,
  )

  expect declared("msgid \"\"\nmsgstr \"Language: pl\\n\"\n{field}\n") == "ISO-8859-2"
}

test "a catalog that declares no charset is UTF-8" {
  expect in_header(
    each(
      "",
      `"Content-Type: text/plain; charset=CHARSET\n"`,
      `"Content-Type: text/plain\n"`,
      "\"Content-Type: text/plain\\n\"\n\"X-Note: charset=KOI8-R\\n\"",
      "# Content-Type: text/plain; charset=KOI8-R",
    )
  ) == "UTF-8"
}

test "Python decodes older charsets" {
  expect Codecs.decode([0xf3, 0xbf], "iso-8859-2") == "óż"
  expect Codecs.decode([0x95, 0x5c], "Shift_JIS") == "表"
}

test "an unknown charset and invalid bytes are told apart" {
  expect Codecs.decode("a", each("runes", "base64")) fails :unknown_charset
  expect Codecs.decode([0xff], "UTF-8") fails :invalid_bytes
  expect Codecs.decode("+2AA-", "UTF-7") fails :invalid_bytes
}

test "half of a surrogate pair is stray, and so is all that a codec can't skip through" {
  expect decode_with_strays("#+2AA-\n", "UTF-7") == "#\u{fffd}\n"
  expect decode_with_strays("#\n\"+2AA-\"", "UTF-7") fails StrayBytes { line: 2 }
  expect decode_with_strays([0xff], each("idna", "punycode", "undefined")) fails StrayBytes {
    line: 1,
  }
}

// Each of these may be near the header, and none is the header. DECOY stands for a Content-Type.
table Neighbor  | text: Str {
  comment       | `# msgid "" msgstr "DECOY"`
  obsolete      | "#~ msgid \"\"\n#~ msgstr \"DECOY\""
  trailing      | `msgid "a" msgstr "b" # DECOY`
  original      | "msgid \"DECOY\"\nmsgstr \"\""
  translation   | "msgid \"\"\n\"wrapped\"\nmsgstr \"DECOY\""
  with_context  | "msgctxt \"\"\nmsgid \"\"\nmsgstr \"DECOY\""
  plural        | "msgid \"\"\nmsgid_plural \"DECOY\"\nmsgstr[0] \"DECOY\""
  quoted_header | `msgid "a" msgstr "\" msgid \"\" msgstr \"DECOY"`
}

type Header = absent | without_charset | with_charset

test "only the header declares the charset" (
  before: List<Neighbor>,
  header: Header,
  after: List<Neighbor>,
) {
  var entries = before.map(neighbor => "{neighbor.text}")
  if header != :absent { entries.push("msgid \"\"\nmsgstr \"Language: pl\\n\"") }
  if header == :with_charset {
    entries.push(`"Content-Type: text/plain; charset=ISO-8859-2\n"`)
  }

  entries.append(after.map(neighbor => "{neighbor.text}"))

  contents = entries.join("\n").replace("DECOY", `Content-Type: text/html; charset=KOI8-R\n`)
  expect declared(contents) == if header == :with_charset { "ISO-8859-2" } else { "UTF-8" }
}

test "a catalog is read in the charset that it declares" with scenarios {
  with_tool(() => {
    latin = concat([
      `msgid "" msgstr "Content-Type: text/plain; charset=ISO-8859-2\n"`,
      `msgid "%d file" msgid_plural "%d files" msgstr[1] "%d plik`,
      [0xf3],
      `w"`,
    ])

    expect check(latin).stdout.contains("0 plików")
    expect check(latin.replace("ISO-8859-2", "UTF-8"))
      == CommandResult { exit_code: 2, stderr: "plurals: in.po:1: it isn't a PO file in UTF-8\n" }
    expect check(latin.replace("ISO-8859-2", "runes"))
      == CommandResult { exit_code: 2, stderr: "plurals: in.po: there's no charset named runes\n" }
  })
}

const one_form = "nplurals=1; plural=0"

// A message whose one translation needn't be UTF-8.
fn encoded_message(translation: [u8]) -> List<u8> {
  concat([`msgid "file" msgid_plural "files" msgstr[0] "`, translation, "\"\n"])
}

// Returns the first row of the catalog's first plural message, or else the error.
fn first_row(header: Str, messages: [u8]) -> Text {
  result = check(concat([header, messages]))
  reader.rows_of_form(result.stdout, "Line ", 0).first() else result.stderr
}

// `msgcat --escape` writes these.
test "escaped bytes are in the catalog's charset" with scenarios {
  with_tool(() => {
    expect first_row(po_header(one_form, charset: "GB2312"), encoded_message(`\304\277\302\274`))
      == "0  目录"
    expect first_row(po_header(one_form, charset: "ISO-8859-2"), encoded_message(`plik\363w`))
      == "0  plików"
  })
}

// In Shift JIS and Big5, a letter's second byte may be a backslash or an ASCII letter.
table Letter  | charset: Str | text: Str | hex: Str {
  polish_utf8 | "UTF-8"      | "ż"       | "c5bc"
  polish      | "ISO-8859-2" | "ó"       | "f3"
  russian     | "KOI8-R"     | "ж"       | "d6"
  chinese     | "GB2312"     | "目"      | "c4bf"
  taiwanese   | "Big5"       | "功"      | "a55c"
  kanji       | "Shift_JIS"  | "表"      | "955c"
  kana        | "Shift_JIS"  | "ア"      | "8341"
}

type Spelling = raw | octal | hex_strings | escaped_unless_ascii

fn spelled(bytes: [u8], spelling: Spelling) -> List<u8> {
  if spelling == :raw { return copy bytes }
  bytes.flat_map(byte => concat([
    match spelling {
      :hex_strings => "\\x{byte.hex(2)}\"\n\""
      :escaped_unless_ascii if byte == '\\' => `\\`
      :escaped_unless_ascii if byte < 128 => "{Char(byte)}"
      else => "\\{byte.to_radix(8, 3)}"
    },
  ]))
}

test "a translation reads the same however its bytes are spelled, in any charset" (
  letter: Letter,
  parts: List<(Bool, Spelling)>,
) with scenarios {
  var written = concat(["<"]), meant = "<"
  for (is_letter, spelling) in parts {
    bytes = codec.from_hex(if is_letter { letter.hex } else { "77" }) else panic("it's hex")
    written.extend(spelled(bytes, spelling))
    meant.add(if is_letter { letter.text } else { "w" })
  }

  with_tool(
    () => expect first_row(po_header(one_form, charset: letter.charset), encoded_message(written))
      == "0  {meant}"
  )
}

test "a message about Content-Type doesn't choose the charset" with scenarios {
  with_tool(() => {
    undeclared = po_header(one_form, charset: none)
    after = "\nmsgid \"Content-Type: text/html; charset=ISO-8859-1\"\nmsgstr \"\"\n"
    expect first_row(undeclared, file_message(["plików"]) + after) == "0  plików"

    before = "msgid \"Bad Content-Type: %s\"\nmsgstr \"\"\n\n"
    expect first_row(before + po_header(one_form, charset: "ISO-8859-2"), encoded_message([0xf3]))
      == "0  ó"
  })
}

const german_files = file_message(["%d Datei", "%d Dateien"])

const german_files_section = """
  Line 5: "%d file" / "%d files"
    form 0  1  1 Datei
    form 1  0  0 Dateien
            2  2 Dateien
  """

test "a comment or an obsolete message needn't be in the catalog's charset" with scenarios {
  messages = "{german_files}\n#~ msgid \"Close\"\n#~ msgstr \"Schließen\""
  in_ascii = concat(["# Józef\n", po_header(language: "de", charset: "ASCII") + messages])
  in_utf8 = concat(["# J", [0xf3], "zef\n", po_header(language: "de") + messages])
  with_tool(() => {
    expect_sheet(check(in_ascii), german_files_section, opening: german_opening)
    expect_sheet(check(in_utf8), german_files_section, opening: german_opening)
  })
}

test "a translation that isn't in the charset is refused with its line" with scenarios {
  messages = """
    msgid "%d book"
    msgid_plural "%d books"
    msgstr[0] "%d Buch"
    msgstr[1] "%d Bücher"
    """

  with_tool(() => {
    expect check("# Józef\n" + po_header(language: "de", charset: "ASCII") + messages)
      == CommandResult { exit_code: 2, stderr: "plurals: in.po:8: it isn't a PO file in ASCII\n" }
  })
}

// Bytes that aren't in a charset, though most begin a letter, and a letter that is. Some letters
// end in a backslash, and one is the replacement character.
table Stray | charset: Str | hex: Str | letter_hex: Str {
  latin     | "UTF-8"      | "f3"     | "efbfbd"
  cut_short | "UTF-8"      | "e282"   | "c5bc"
  ascii     | "ASCII"      | "c3b3"   | "77"
  windows   | "CP1252"     | "81"     | "f3"
  kanji     | "Shift_JIS"  | "95"     | "955c"
  taiwanese | "Big5"       | "a5"     | "a55c"
  japanese  | "EUC-JP"     | "8f"     | "c9bd"
  chinese   | "GB18030"    | "8130"   | "c4bf"
}

// Part of a catalog, in which @ stands for the stray bytes and * for the letter.
table Site        | is_comment: Bool | text: Str {
  comment         | true             | `# @ "@`
  reference       | true             | `  #: @ \`
  obsolete        | true             | "#~ msgid \"@\"\n#~ msgstr \"\"\n#~ \"@\""
  previous        | true             | "#| msgid \"@\"\nmsgid \"a\" msgstr \"\""
  inside_entry    | true             | "msgid \"a\"\n#@\nmsgstr \"\""
  after_letter    | true             | `msgid "a" msgstr "*" # @`
  after_escapes   | true             | `msgid "a" msgstr "\"\\" # @`
  after_continued | true             | "msgid \"a\" msgstr \"\\\n\" # @"
  flags           | true             | "#, @, fuzzy @ kde-format,@\n# @\nmsgid \"%1d\" msgid_plural \"%1d\" msgstr[1] \"%1d\""
  context         | false            | `msgctxt "@" msgid "a" msgstr ""`
  original        | false            | `msgid "@" msgstr "" # *`
  later_string    | false            | "msgid \"a\"\nmsgstr \"*\"\n\"@\""
  after_hash      | false            | `msgid "a" msgstr "\" # @"`
  continued       | false            | "msgid \"a\" msgstr \"\\\n# @ \""
  outside         | false            | "@ # a"
}

test "stray bytes change nothing in a comment, and elsewhere their first line is given" (
  stray: Stray,
  before: List<Site>,
  after: List<Site>,
  may_refuse: Bool,
  is_dos: Bool,
) with scenarios {
  var template = "", first_line: Int? = none
  for at, sites in [before, after] {
    if at == 1 {
      template += po_header(language: "de", charset: stray.charset) + german_files
    }

    for site in sites.filter(site => site.is_comment or may_refuse) {
      if not site.is_comment and first_line is none {
        first_line = (template + site.text.cut('@').0).count("\n") + 1
      }

      template += "{site.text}\n"
    }
  }

  // The last line has no line break, so a letter may be cut short by the end of the file.
  written = template.trim_end().replace("\n", if is_dos { "\r\n" } else { "\n" })
  letter = codec.from_hex(stray.letter_hex) else panic("it's hex")
  bytes = codec.from_hex(stray.hex) else panic("it's hex")
  with_tool(() => {
    result = check(written.bytes.replace("@", bytes).replace("*", letter))
    if first_line is some(line) {
      stderr = "plurals: in.po:{line}: it isn't a PO file in {stray.charset}\n"
      expect result == CommandResult { exit_code: 2, stderr }
    } else {
      expect result.stderr == ""
        and result == check(written.bytes.replace("@", "x").replace("*", letter))
    }
  })
}
