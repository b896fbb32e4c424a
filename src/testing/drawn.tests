// Rules, catalogs and flags for the tests that draw their inputs.
import ./tool { po_header }

// An index among three declared forms, or just outside them.
pub type NearbyIndex = Int where -1 <= it <= 3
pub type Indexes = List<NearbyIndex?> where 1 <= it.size <= 40
pub type Period = Int where 1 <= it <= 210

// A rule of three forms that gives these indexes, and fails where there's none.
pub fn rule_giving(indexes: [NearbyIndex?]) -> Text {
  var rule = "nplurals=3; plural="
  for count, index in indexes {
    rule += "n=={count} ? {index.map(number => "1+{number + 1}-2") else "1/0"} : "
  }

  rule + "0"
}

pub type Translation = written | absent | empty | spaces

// A message's translations for forms 0 to 3, of which the last isn't declared.
pub data DrawnMessage { translations: [Translation; 4], is_reversed: Bool, is_obsolete: Bool }
pub type DrawnMessages = List<DrawnMessage> where it.size <= 3

// Each takes ten lines, so that the first starts on line 10 and the second on line 20.
pub fn catalog_of(indexes: [NearbyIndex?], messages: [DrawnMessage]) -> Text {
  var lines = po_header(rule_giving(indexes)).lines().map(line => "{line}")
  for at, message in messages {
    lines.grow_to(10 * at + 9, "")
    prefix = if message.is_obsolete { "#~ " } else { "" }
    lines.push("{prefix}msgid \"%d file {at}\"")
    lines.push("{prefix}msgid_plural \"%d files {at}\"")
    for step in 0..4 {
      form = if message.is_reversed { 3 - step } else { step }
      text: Text = match message.translations[form] {
        :written => "%d of {at}.{form}"
        :absent => continue
        :empty => ""
        :spaces => " \\t\u{a0}"
      }

      lines.push("{prefix}msgstr[{form}] \"{text}\"")
    }
  }

  lines.join("\n")
}

// The rows of a message's form, given the examples that the sheet lists for that form.
pub fn expected_rows(at: Int, form: Int, translation: Translation, counts: [Int]) -> List<Text> {
  if translation != :written {
    return ["{counts.first().map(n => "{n}") else "-"}  (missing)"]
  }

  if counts.is_empty() { return ["-  %d of {at}.{form}"] }
  counts.map(count => "{count}  {count} of {at}.{form}")
}

pub table Flag | text: Str {
  qt_plural    | "qt-plural-format"
  kde          | "kde-format"
  kuit         | "kde-kuit-format"
  shell        | "sh-format"
  c            | "c-format"
  python       | "python-format"
  not_c        | "no-c-format"
  qt           | "qt-format"
  not_kde      | "no-kde-format"
  not_shell    | "no-sh-format"
  fuzzy        | "fuzzy"
}
