fn verdict(
  singular: Str,
  plural: Str,
  translation: Str,
  flagged: Syntax? = none,
  pair: CountPair? = none,
) -> Text {
  message = Message { line: 1, flagged_syntax: flagged, singular, plural, translations: Map() }
  Original.of(message).misfit(translation, pair)?.text() else "fits"
}

test "unnamed placeholders in printf's style match if they're of one sort, whatever their size" {
  sorts: [[Str]] = [
    ["%d", "%i", "%'llu", "%1$-5zd", "%<PRIu64>"],
    ["%s", "%@", "%1$.8s"],
    ["%x", "%.1f", "%c", "%<PRIx64>"],
  ]

  (one, other) = (each(0..3), each(0..3))
  (expected, found) = (each(sorts[one]), each(sorts[other]))
  expect verdict("{expected} file", "{expected} files", found)
    == if one == other { "fits" } else { "has {found} where the original has {expected}." }
}

test "other placeholders match if they take the same argument" {
  (expected, found) = each(("%(n)d", "%(n)s"), (`{:d}`, `{0:x}`), (`%{n}`, `%{n:d}`), ("%1", "%01"))
  expect verdict("{expected} file", "{expected} files", found) == "fits"
  expect verdict("$n file", "$n files", `${n}`, :shell) == "fits"
  expect verdict("%(n)d file", "%(n)d files", "%d") == "has %d, which the original doesn't."
  expect verdict("%*d file", "%*d files", "%d") == "has %d, which the original doesn't."
}

test "the leftmost placeholder that neither original has is named" {
  expect verdict("%d file", "%d files", "%d %3$u %2$s") == "has %3$u, which the original doesn't."
  expect verdict("%d file in %s", "%d files", "%d %s") == "fits"
  expect verdict("%s file", "%d files", each("%s %1$d", "%d %1$s")) == "fits"
}

test "an original's placeholder is spelled as the plural's first, or else as the singular's" {
  expect verdict("%u file", "%1$ld files, %1$i", "%s") == "has %s where the original has %1$ld."
  expect verdict("%d file: %2$-9s %2$@", "%d files", "%d %d")
    == "has %d where the original has %2$-9s."
}

test "Qt's and KDE's count may be shown though the original doesn't show it" {
  expect verdict("file", "files", "%Ln %1 %d", :qt_plural) == "fits"
  expect verdict("file", "files", "%1 %d", :kde) == "fits"
  expect verdict("file", "files", "%1 %2", :kde) == "has %2, which the original doesn't."
}

test "the syntax is the flag's, or else the count's, or else the plural's first, or else printf's" {
  (plural, flagged, found) = each(
    (`%d files`, some(Syntax.shell), "$x"),
    (`%s: {n} files`, none, `{x}`),
    (`%1: {a}: %{b}: %s: files`, none, "%9$s"),
    (`%1: {a}: %{b}: files`, none, `%{x}`),
    (`%1: {a}: files`, none, `{x}`),
    (`%1: files`, none, "%9"),
    ("files", none, "%9$s"),
  )

  expect verdict(plural.replace("files", "file"), plural, `$x {x} %{x} %9$s`, flagged)
    == "has {found}, which the original doesn't."
}

test "a %1 that's also the start of printf's placeholder is still compared" {
  expect verdict("%1 day, %2 second", "%1 days, %2 seconds", "%1d %2s", pair: far_apart) == "fits"
  expect verdict("%1 day", "%1 days", "%1 %2s") == "has %2, which the original doesn't."
}

test "the singular has no say in the syntax" {
  expect verdict(`{user}'s file`, "files", `{x}`) == "fits"
}

test "the leftmost placeholder that's left out is named, as the plural spells it" {
  (singular, plural) = ("%3$u: %1$s, %2$s", "%3$u files: %2$-8s, %1$@, %2$s")
  expect verdict(singular, plural, "%3$u") == "leaves out %2$-8s."
  expect verdict(singular, plural, "%3$u %2$s") == "leaves out %1$@."
  expect verdict(singular, plural, "%s %s %d") == "fits"
}

test "a form may leave out what either original does" {
  expect verdict(`{a} is typing`, `{a} and {b} are typing`, `{a}`) == "fits"
  expect verdict("%d file in %s", "%d files", "%d") == "fits"
  expect verdict("%d file: %x", "%d files: %s", "%d") == "fits"
}

test "the count isn't one of the placeholders that every form needs" {
  expect verdict("%d file (%1$u)", "%d files (%1$u)", "Datei") == "fits"
}

test "a placeholder that's wrong is named before one that's left out" {
  expect verdict(`{user}: {n} file`, `{user}: {n} files`, `{usr}: {n}`)
    == `has {usr}, which the original doesn't.`
}

const far_apart = CountPair { first: 1, second: 1001 }
const reads_the_same = "leaves out the count, so it reads the same for 1 and 1001."

test "a form needs the count if two counts choose it and the plural shows it" {
  (slot, flagged) = each(
    ("%d", none),
    ("%(n)s", none),
    (`%{n}`, none),
    (`{}`, none),
    ("%1", none),
    ("%Ln", some(Syntax.qt_plural)),
    ("%1", some(Syntax.kde)),
    ("$n", some(Syntax.shell)),
  )

  singular = each("One file", "{slot} file")
  expect verdict(singular, "{slot} files", "Datei", flagged, far_apart) == reads_the_same
  expect verdict(singular, "{slot} files", "{slot} Datei", flagged, far_apart) == "fits"
  expect verdict(singular, "{slot} files", "Datei", flagged) == "fits"
  expect verdict(singular, "files", "Datei", flagged, far_apart) == "fits"
}

test "an escape or another syntax doesn't show the count" {
  expect verdict("%d file", "%d files", each("%%d", `{0}`, "% d"), pair: far_apart)
    == reads_the_same
}

test "a plural that hides the count doesn't show it" {
  expect verdict("File", "Files%.0s", each("Dateien", "Dateien%.0s"), pair: far_apart) == "fits"
}

test "a placeholder that hides another argument is compared like any other" {
  expect verdict("%d file", "%d files", "%d%.0s") == "has %.0s, which the original doesn't."
  expect verdict("%d file%.0s", "%d files%.0s", "%d") == "leaves out %.0s."
}

test "any other misfit is named before the count" {
  expect verdict("%d file", "%d files", "%s", pair: far_apart)
    == "has %s where the original has %d."
  expect verdict("%d file: %s", "%d files: %s", "Datei", pair: far_apart) == "leaves out %s."
}
