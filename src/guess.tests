import ./original { with_12 }

test "a placeholder for text takes the count if a plural noun follows it" {
  expect with_12("%s: %s new file.", "%s: %s new files.", "%s: %s") == "%s: 12"
  expect with_12("One person", "%s people", "%s osób") == "12 osób"
}

test "other placeholders are left alone" {
  expect with_12("%s has %d file", "%s has %d files", "%2$d plików w %1$s") == "12 plików w %1$s"
  expect with_12(`{who} is here`, `{who} are here: {num_users}`, `{who}: {num_users}`)
    == `{who}: 12`
}

test "of several numbers, the count is the one before the plural word" {
  expect with_12("%d of %d file", "%d of %d files", "%d z %d plików") == "%d z 12 plików"
  expect with_12("%d error on line %d", "%d errors on line %d", "%d, %d") == "12, %d"
}

test "the first number wins a tie" {
  expect with_12("%d file, %d link", "%d files, %d links", "%d, %d") == "12, %d"
}

test "a message needn't show its count" {
  expect with_12("file", "files", "pliki") == "no slot"
  expect with_12("role %s", "roles %s", "role %s") == "no slot"
  expect with_12("role %s does not exist", "roles %s do not exist", "role %s") == "no slot"
  expect with_12("%.1f hour", "%.1f hours", "%.1f godz.") == "no slot"
}

// This is from the GNU assembler's catalog.
test "the count is found though its noun is also elsewhere in the message" {
  original = "Instruction does not fit in available delay slots (%d-word insn, %d NOUN left)"
  expect with_12(original.replace("NOUN", "slot"), original.replace("NOUN", "slots"), "%d, %d")
    == "%d, 12"
}

// These read the same in the singular and the plural, so none has the count.
table Aside  | text: Str {
  bare_noun  | "of all files"
  fixed_noun | "(%d files skipped)"
  other_noun | "in %d seconds"
  number     | "on line %d"
  name       | "for %s"
}

fn aside_text(asides: [Aside]) -> Text { asides.map(aside => " {aside.text}").join("") }

test "the count goes beside the one noun that the plural changes, whatever is around it" (
  before: List<Aside>,
  after: List<Aside>,
) {
  (opening, closing) = (aside_text(before), aside_text(after))
  plural = "{opening} %d files{closing}"
  expect with_12("{opening} %d file{closing}", plural, plural) == "{opening} 12 files{closing}"
}

test "a name isn't taken for the count of what its owner did" {
  expect with_12(`{user} added a photo`, `{user} added photos`, `{user} dodał zdjęcia`) == "no slot"
}

test "where the singular counts a noun in words, only a placeholder in their place is filled" {
  name = each("%s", "%1$s", "%(who)s", `{user}`, "%2")
  (verb, adjective) = each(("added", ""), ("has", "new "), ("sent you", ""))
  singular = "{name} {verb} {each("a", "an", "one")} {adjective}item"
  expect with_12(singular, "{name} {verb} {adjective}items", name) == "no slot"
  expect with_12("{name} item is a copy", "{name} items are copies", name) == "12"
  expect with_12("{each("An", "One")} {adjective}item", "{name} {adjective}items", name) == "12"
}

test "the count is filled in when it's in bold, or only the plural has it" {
  expect with_12("<b>%1</b> file", "<b>%1</b> files", "<b>%1</b> plików") == "<b>12</b> plików"
  expect with_12("One more", `{0} more`, `Jeszcze {0}`) == "Jeszcze 12"
}

test "how the count and its noun are set doesn't stop it from being filled" {
  slot = each("%s", "%1$s", "%(size)s", `{}`, `%{size}`, "%1")
  (open, close) = each(("", ""), ("<b>", "</b>"), (`<a href="/x"><i>`, "</i></a>"))
  gap = each(" ", "\u{a0}", "&nbsp;", ` <span class="unit small">`)
  (one, many) = each(("file", "files"), ("FILE", "FILES"), ("Child", "Children"))
  start = "{open}{slot}{close}{gap}"
  expect with_12(start + one, start + many, slot) == "12"

  // A new line begins a new sentence.
  expect with_12("{slot}\nThis {one}", "{slot}\nThese {many}", slot) == "no slot"
}

test "a lone placeholder that the singular spells out is the count" {
  slot = each("%s", "%1$s", "%(size)s", `{}`, `%{size}`, "%1")
  plural = each("{slot} more", "Left: {slot}", "{slot} feet")
  expect with_12(plural.replace(slot, "one"), plural, slot) == "12"
  expect with_12(`{a} is typing`, `{a} and {b} are typing`, `{b}`) == "no slot"
}

test "the guess has the limits that README.md gives" {
  expect with_12(`{{count}} file`, `{{count}} files`, `{{count}}`) == "no slot"
  expect with_12("%s file in %d seconds", "%s files in %d seconds", "%s, %d") == "%s, 12"
  expect with_12("%1 day", "%1 days", "%1d, %1h, %1.") == "%1d, 12h, 12."
  expect with_12(`%d file`, `%d files`, `{size:%d} %d`) == `{size:%d} 12`

  (date, filled) = each((`{1:yyyy-MM-dd}`, "12"), (`{1.day:%d}`, `{1.day:12}`))
  plural = "\{0} files since {date}"
  expect with_12(plural.replace("files", "file"), plural, plural) == "\{0} files since {filled}"
}
