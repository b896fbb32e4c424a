// Takes the plural rule and the plural messages from a PO file.
import unicode
import ./charsets
import ./original { Original }
import ./po
import ./survey { FormCount }

pub data Catalog { language: Text?, declared_rule: Rule?, messages: List<Message> }
pub data Rule { form_count: FormCount, expression: Text }

pub data Message {
  line: Int,
  is_fuzzy: Bool = false,
  accepted_forms: List<Int> = [],  // these may differ from the original, and needn't be declared
  context: Text? = none,
  original: Original,
  translations: Map<Int, Text>,
}

pub data InvalidCatalog { line: Int, reason: Text }

// Reads a PO file's bytes, in the charset that it declares.
pub fn decode(contents: [u8]) -> Catalog {
  charset = charsets.declared(contents)
  text = charsets.decode(contents, charset) catch charsets.StrayBytes(strays) {
    fail InvalidCatalog { line: strays.line, reason: "it isn't a PO file in {charset}" }
  }

  parse(text, charset)
}

fn parse(text: Str, charset: Str = "UTF-8") -> Catalog {
  entries = po.parse(text, charset) catch e {
    fail InvalidCatalog { line: e.line, reason: e.message }
  }

  var catalog = Catalog { language: none, declared_rule: none, messages: [] }, has_header = false
  for entry in entries {
    line = entry.line
    match entry.body {
      :plural(plural, translations) => catalog.messages.push(Message {
        line,
        is_fuzzy: entry.flags.has("fuzzy"),
        accepted_forms: entry.notes.flat_map(note => forms_accepted_by(note)),
        context: entry.context,
        original: Original.of(entry.id, plural, entry.flags),
        translations,
      })
      :single(header) if entry.id.is_empty() and entry.context is none => {
        if has_header {
          fail InvalidCatalog { line, reason: "the catalog has a second header" }
        }

        has_header = true
        catalog.language = header_field(header, "Language")
        if header_field(header, "Plural-Forms") is some(field) {
          catalog.declared_rule = parse_rule(field, line)
        }
      }
      :single(_) => {}
    }
  }

  catalog
}

// Reads a note such as "plurals: accept 0 2". A number that's too large for an Int is no form's.
fn forms_accepted_by(note: Str) -> List<Int> {
  words = note.split(' ').filter(word => not word.is_empty())
  ["plurals:", "accept", ..] = words else return []
  numbers = words[2..]
  if not numbers.all(number => number.bytes.all(byte => byte.is_digit())) { return [] }
  numbers.filter_map(number => number.parse_digits(10))
}

// If a field is repeated, the last one counts, as it does in Python's gettext.
fn header_field(header: Str, name: Str) -> Text? {
  for _, line in reverse header.lines() {
    (key, some(value)) = line.cut(':') else continue
    if key.trim().equals_no_case_ascii(name) and not value.is_blank() { return value.trim() }
  }

  none
}

// This is as strict as gettext, which takes no space before either `=`.
fn parse_rule(field: Str, line: Int) -> Rule {
  parts = field.split(';').map(part => part.trim())
  malformed = InvalidCatalog { line, reason: "Plural-Forms has to be \"nplurals=N; plural=RULE;\"" }
  [first, second, ..] = parts else fail malformed
  number = first.strip_prefix("nplurals=") else fail malformed
  expression = second.strip_prefix("plural=") else fail malformed

  if number.trim().parse_digits(10) is some(count) and FormCount.of(count) is some(form_count) {
    return Rule { form_count, expression: expression.trim() }
  }

  fail InvalidCatalog { line, reason: "nplurals has to be a number from 1 to {survey.max_forms}" }
}

// gettext uses English's rule for a catalog that declares none.
pub fn Catalog.rule(self) -> Rule {
  claim if @declared_rule is some(declared) { result == declared }

  @declared_rule else Rule { form_count: 2, expression: "n != 1" }
}

// Whether the form has anything that a reader would see.
pub spec fn Message.has_text(self, form: Int) -> Bool {
  @translations.get(form) is some(text) and any char in text.chars {
    not char.is_space() and not unicode.is_default_ignorable(char)
  }
}

// Returns none if the form is absent, or has nothing to see.
pub fn Message.translation(self, form: Int) -> Str? {
  claim (result is not none) == @has_text(form)
  claim if result is some(text) { @translations.get(form) == text }

  text = try @translations.get(form)
  is_invisible = text.chars.all(char => char.is_space() or unicode.is_default_ignorable(char))
  if is_invisible { none } else { text }
}

pub fn Message.missing_forms(self, form_count: FormCount) -> List<Int> {
  claim every form: Int {
    result.has(form) == (0 <= form < form_count and not @has_text(form))
  }

  var missing = List<Int>()
  for form in 0..form_count {
    if @translation(form) is none { missing.push(form) }
  }

  missing
}

// Returns the forms that the message has, and the header doesn't declare.
pub fn Message.undeclared_forms(self, form_count: FormCount) -> List<Int> {
  claim every form: Int {
    result.has(form) == (form >= form_count and @translations.has(form))
  }

  @translations.keys().filter(form => form >= form_count).sorted()
}
