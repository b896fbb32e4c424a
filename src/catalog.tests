fn with_header(header: Str) -> Text { "msgid \"\"\nmsgstr \"{header}\"\n" }

test "the header gives the language and the rule, and only plural messages are kept" {
  catalog = parse("""
    msgid ""
    msgstr "Language-Team: Czech\\nLanguage: cs\\n"
    "plural-forms: nplurals=3; plural=n==1 ? 0 : "
    "n<5 ? 1 : 2;\\n"

    msgid "Open"
    msgstr "Otevřít"

    msgid "file"
    msgid_plural "files"
    msgstr[0] "soubor"
    """)

  expect catalog.language == "cs"
  expect catalog.rule() == Rule { form_count: 3, expression: "n==1 ? 0 : n<5 ? 1 : 2" }
  expect catalog.messages == [
    Message {
      line: 9,
      original: Original.of("file", "files"),
      translations: Map.of_pairs([(0, "soubor")]),
    },
  ]
}

test "the rule may end in any of the ways that real catalogs do" {
  ending = each("", ";", ";;", `;\\n`)
  expect parse(with_header("Plural-Forms: nplurals=1; plural=0{ending}")).declared_rule
    == Rule { form_count: 1, expression: "0" }
}

test "the rule is the header's last, and doesn't come from a message with a context" {
  one = `Plural-Forms: nplurals=1; plural=0;\n`
  two = `Plural-Forms: nplurals=2; plural=n > 1;\n`
  text = each(
    with_header(one + two),
    with_header(two + `a line that isn't a field\n`),
    with_header(two) + "msgctxt \"menu\"\n" + with_header(one),
  )

  expect parse(text).rule() == Rule { form_count: 2, expression: "n > 1" }
}

test "a blank field is as good as none" {
  expect parse(with_header(`Language: \nPlural-Forms: \n`))
    == Catalog { language: none, declared_rule: none, messages: [] }
}

test "a catalog with no rule gets gettext's default" {
  catalog = parse(each("", with_header("Language: pl")))
  expect catalog.declared_rule is none
  expect catalog.rule() == Rule { form_count: 2, expression: "n != 1" }
}

test "a rule that isn't declared properly is refused" {
  field = each(
    "nplurals=2",
    "plural=0; nplurals=1",
    "nplurals=2; plural = n != 1",
    "nplurals=INTEGER; plural=EXPRESSION;",
    "nplurals=0; plural=0",
    "nplurals=101; plural=0",
  )

  expect parse(with_header("Plural-Forms: {field}")) fails InvalidCatalog { line: 1, .. }
}

expect parse(with_header("") + with_header("")) fails InvalidCatalog { line: 3, .. }

test "forms are missing if they're absent or blank, and undeclared if they're past the last" {
  translations = Map<Int, Text>.of_pairs([(5, "e"), (0, "a"), (1, ""), (3, " "), (4, "d")])
  message = Message { line: 1, original: Original.of("file", "files"), translations }
  expect message.missing_forms(4) == [1, 2, 3]
  expect message.undeclared_forms(4) == [4, 5]
}

// gettext's manual lays its longer rules out like this.
test "a backslash continues a rule on the next line" {
  text = with_header("Plural-Forms: nplurals=2; \\\n    plural=n > 1;\\n")
  expect parse(text).rule() == Rule { form_count: 2, expression: "n > 1" }
}

const plural_entry = "msgid \"a\"\nmsgid_plural \"b\"\nmsgstr[0] \"c\"\n"

fn accepted(text: Str) -> List<List<Int>> {
  parse(text).messages.map(message => message.accepted_forms)
}

test "lines that accept forms add up, however they're spaced, and whatever is between them" {
  between = each("", "\n", "#, fuzzy\n", "#: a.c:1\n#| msgid \"z\"\n", "# plurals: accept 1 too\n")
  text = "# plurals: accept 0 2\n{between}  #   plurals:  accept   03 \n{plural_entry}"
  expect accepted(text.replace("\n", each("\n", "\r\n"))) == [[0, 2, 3]]
}

expect accepted("# plurals: accept {"9".repeat(30)} 1\n{plural_entry}") == [[1]]

test "a comment of any other shape accepts nothing" {
  comment = each(
    "# plurals: accept",
    "# plurals: accept 0 please",
    "# plurals: accept 0,1",
    "# plurals: accept 0 -1",
    "# plurals: accept +0",
    "# plurals: accept 0\t1",
    "# plurals: accept0",
    "# plurals:accept 0",
    "# Plurals: accept 0",
    "# not plurals: accept 0",
    "#plurals: accept 0",
    "#. plurals: accept 0",
    "#, plurals: accept 0",
    "## plurals: accept 0",
  )

  expect accepted("{comment}\n{plural_entry}") == [[]]
}

test "a form is only accepted in the message below the line" {
  line = "# plurals: accept 0\n"
  expect accepted(plural_entry + line + plural_entry + plural_entry) == [[], [0], []]
  expect accepted(plural_entry.trim() + line + plural_entry + line) == [[], []]

  other = each("msgid \"a\"\nmsgstr \"b\"\n", "#~ msgid \"a\"\n#~ msgstr \"b\"\n", with_header(""))
  expect accepted(line + other + plural_entry) == [[]]
}
