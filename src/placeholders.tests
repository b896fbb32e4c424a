// Shows each placeholder as <argument sort>.
fn outline(message: Str, syntax: Syntax) -> Text {
  split(message, syntax)
    .map(piece => match piece {
      :literal(text) => text
      :placeholder(Placeholder { argument: :position(at), sort, .. }) => "<{at} {sort.name}>"
      :placeholder(Placeholder { argument: :name(name), sort, .. }) => "<{name} {sort.name}>"
    })
    .join("")
}

test "printf's integers are known in all their spellings" {
  spelling = each("%d", "%i", "%lu", "%'lld", "%-5zu", "%02d", "%1$d", "%<PRIuMAX>", "%Id")
  expect outline("a {spelling} b", :printf) == "a <0 integer> b"
}

test "printf's arguments are counted, numbered or named" {
  expect outline("%s %.1f %x", :printf) == "<0 anything> <1 other> <2 other>"
  expect outline("%*.*s %d", :printf) == "<2 anything> <3 integer>"
  expect outline("%2$d %1$*3$s", :printf) == "<1 integer> <0 anything>"
  expect outline("%(count)d", :printf) == "<count integer>"
}

test "a percent sign needn't begin a placeholder" {
  expect outline("100% done, %%d, %(a, %m %d%", :printf) == "100% done, %d, %(a, %m <0 integer>%"
}

test "braces are counted, numbered or named" {
  expect outline(`{} {:,} {0:.1f}`, :braces) == "<0 anything> <1 integer> <0 other>"
  expect outline(`{n} %{count} {{n}} { x }`, :braces) == `<n anything> %<count anything> {n} { x }`
  expect outline(`{n} %{count} %%{n}`, :percent_braces) == `{n} <count anything> %{n}`
}

test "what's in a field's format isn't a placeholder, unless the braces are escaped" {
  expect outline(`{:%d} {0:%1 %%} %s`, :printf) == `{:%d} {0:%1 %%} <0 anything>`
  expect outline(`{0:%1} %2`, :numbered) == `{0:%1} <1 anything>`
  expect outline(`{0:%Y-%m-%d} {1:%B} {2:.1%}`, :braces) == "<0 other> <1 other> <2 other>"
  expect outline(`{{a:%d}} {%d} {a b:%d}`, :printf)
    == `{{a:<0 integer>}} {<1 integer>} {a b:<2 integer>}`
}

test "only an s with a precision of zero prints nothing" {
  (spelling, syntax, is_silent) = each(
    ("%.0s", Syntax.printf, true),
    ("%*.s", Syntax.printf, true),
    (`{:>4.0s}`, Syntax.braces, true),
    (`%{n:.s}`, Syntax.percent_braces, true),
    ("%.0<PRIs>", Syntax.printf, false),
    ("%0s", Syntax.printf, false),
    ("%.10s", Syntax.printf, false),
    ("%.01s", Syntax.printf, false),
    ("%.*s", Syntax.printf, false),
    ("%.0d", Syntax.printf, false),
    ("%.0@", Syntax.printf, false),
    (`{:.<0s}`, Syntax.braces, false),
    (`{:%M.0s}`, Syntax.braces, false),
  )

  expect find_all(spelling, syntax).map(found => found.prints_nothing) == [is_silent]
}

expect outline("%<PRIu64 files", :printf) == "%<PRIu64 files"
expect outline("%2 of %1, 5%", :numbered) == "<1 anything> of <0 anything>, 5%"

test "a shell's variable is read as envsubst reads it" {
  expect outline(`$a_1-${_b}c $dä`, :shell) == "<a_1 anything>-<_b anything>c <d anything>ä"
  expect outline(`$$a \$b ${c:-$d}`, :shell) == `$<a anything> \<b anything> ${c:-<d anything>}`
  expect outline(`$1 ${1} ${} $ ${a`, :shell) == `$1 ${1} ${} $ ${a`
}

table Fragment | text: Str {
  percent      | "%"
  letter       | "d"
  qt_letter    | "n"
  digit        | "1"
  dollar       | "$"
  star         | "*"
  open         | `{`
  close        | `}`
  name         | "(n)"
  accent       | "ż"
}

test "nothing but an escape is lost" (fragments: List<Fragment>, syntax: Syntax) {
  message = fragments.map(fragment => fragment.text).join("")
  if ["%%", `{{`, `}}`].any(escape => message.contains(escape)) { return }
  spelled = split(message, syntax).map(piece => match piece {
    :literal(text) => text
    :placeholder(found) => found.spelling
  })

  expect spelled.join("") == message
}
