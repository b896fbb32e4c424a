// The flags that settle a message's syntax: Qt's, KDE's and the shell's.
import server/scenarios
import ./original { with_12 }
import ./testing/drawn { Flag }
import ./testing/reader
import ./testing/tool { check, expect_sheet, german_opening, po_header, with_tool }

test "Qt's count goes into %n, even if the original has none" {
  expect with_12("%1 file", "%1 files", "%n, %Ln, %1", "qt-plural-format") == "12, 12, %1"
}

test "KDE's count goes into %1 only if the guess picks no other" {
  expect with_12("One file in %1", "%2 files in %1", "%1 %2 %21", "kde-format") == "%1 12 %21"
  expect with_12("%2: %1 left", "%2: %1 left", "%1 %2", "kde-format") == "12 %2"
  expect with_12("file", "files", "%1", "kde-format") == "12"
  expect with_12("%0 file", "%0 files", "%0 %1", "kde-format") == "%0 12"
}

test "the shell's count is only filled in where the guess picks a variable" {
  expect with_12("$a: $b file", `$a: ${b} files`, "$a $b", "sh-format") == "$a 12"
  expect with_12("%d file in $dir", "%d files in $dir", "%d $dir", "sh-format") == "no slot"
  expect with_12("One $5 note", "$5 notes", "$5", "sh-format") == "no slot"
}

test "without its flag, a syntax isn't guessed" {
  slot = each("%n", "%Ln", "$count")
  expect with_12("{slot} file", "{slot} files", slot) == "no slot"
}

test "KDE's flags make %1 a placeholder, whatever follows it" with scenarios {
  contents = po_header(language: "de") + """
    #, kde-format
    msgid "%1d"
    msgid_plural "%1d"
    msgstr[0] "%1T"
    msgstr[1] "%1d"

    #, kde-kuit-format
    msgid "%1 selected"
    msgid_plural "%1 selected"
    msgstr[0] "%1 gewählt"
    msgstr[1] "%1 gewählt"

    #, kde-format
    msgid "%1: one file"
    msgid_plural "%1: %2 files"
    msgstr[0] "%1: eine Datei"
    msgstr[1] "%1: %2 Dateien"
    """

  sections = """
    Line 5: "%1d" / "%1d"
      form 0  1  1T
      form 1  0  0d
              2  2d

    Line 11: "%1 selected" / "%1 selected"
      form 0  1  1 gewählt
      form 1  0  0 gewählt
              2  2 gewählt

    Line 17: "%1: one file" / "%1: %2 files"
      form 0  1  %1: eine Datei
      form 1  0  %1: 0 Dateien
              2  %1: 2 Dateien
    """

  with_tool(() => expect_sheet(check(contents), sections, opening: german_opening))
}

test "the shell's flag makes a variable a placeholder, with or without braces" with scenarios {
  contents = po_header(language: "de") + """
    #, sh-format
    msgid "$dir: $\{count} file"
    msgid_plural "$dir: $\{count} files"
    msgstr[0] "$dir: $count Datei"
    msgstr[1] "$dir: $\{count} Dateien"

    #, sh-format
    msgid "Rebase onto $onto ($todocount command)"
    msgid_plural "Rebase onto $onto ($todocount commands)"
    msgstr[0] "Auf $onto ($todocount Befehl)"
    msgstr[1] "Auf $onto ($todocount Befehle, $todocounts)"
    """

  sections = """
    Line 5: "$dir: $\{count} file" / "$dir: $\{count} files"
      form 0  1  $dir: 1 Datei
      form 1  0  $dir: 0 Dateien
              2  $dir: 2 Dateien

    Line 11: "Rebase onto $onto ($todocount command)" / "Rebase onto $onto ($todocount commands)"
      form 0  1  Auf $onto (1 Befehl)
      form 1  0  Auf $onto (0 Befehle, $todocounts)
              2  Auf $onto (2 Befehle, $todocounts)
    """

  problems: [Str] = [
    "Form 1 of the message on line 11 has $todocounts, which the original doesn't.",
  ]

  with_tool(() => expect_sheet(check(contents), sections, problems, opening: german_opening))
}

test "Qt's flag puts the count in %n and %Ln, and wins over KDE's" with scenarios {
  contents = po_header(language: "de") + """
    #, kde-format, qt-plural-format
    msgid "%n file in %1 folders"
    msgid_plural "%n files in %1 folders"
    msgstr[0] "%n Datei in %1 Ordnern"
    msgstr[1] "%Ln Dateien in %1 Ordnern"
    """

  sections = """
    Line 5: "%n file in %1 folders" / "%n files in %1 folders"
      form 0  1  1 Datei in %1 Ordnern
      form 1  0  0 Dateien in %1 Ordnern
              2  2 Dateien in %1 Ordnern
    """

  with_tool(() => expect_sheet(check(contents), sections, opening: german_opening))
}

// Each of the next three puts a count of 2 in a translation, as its library would.
fn as_qt_shows(translation: Str) -> Text { translation.replace("%Ln", "%n").replace("%n", "2") }

fn as_kde_shows(translation: Str) -> Text {
  parts = translation.split('%').list()
  parts[0]
    + parts[1..]
      .map(part => {
        if part[..part.skip(0, ascii_set("0123456789"))] == "1" {
          "2{part[1..]}"
        } else {
          "%{part}"
        }
      })
      .join("")
}

const shell_letters = ascii_set_where(c => c.is_letter() or c.is_digit() or c == '_')

fn as_shell_shows(translation: Str) -> Text {
  parts = translation.split('$').list()
  parts[0]
    + parts[1..]
      .map(part => {
        if part[..part.skip(0, shell_letters)] == "count" { return "2{part.trim_prefix("count")}" }
        if part.strip_prefix(`{count}`) is some(rest) { "2{rest}" } else { "${part}" }
      })
      .join("")
}

// These join into each syntax's placeholders and escapes, and into near misses.
const fragments: [Str] = [
  "%n",
  "%Ln",
  "%1",
  "%2",
  "%01",
  "%d",
  "$count",
  `${count}`,
  `${count`,
  "$dir",
  `{count}`,
  `{{`,
  "%",
  "$",
  `}`,
  "n",
  "d",
  "0",
  "_",
  "ä",
  " ",
]

// Returns the sentence for a count of 2, in a message whose original has a count in every syntax.
fn sentence_for_2(comments: Str, translation: Str) -> Text {
  sheet = check(
    po_header(language: "de") + """
      #, sh-format
      msgid "Open"
      msgstr "Öffnen"

      {comments}
      msgid "%d file, %n link, %1 folder, $count disk"
      msgid_plural "%d files, %n links, %1 folders, $count disks"
      msgstr[1] "{translation}"
      """
  ).stdout

  reader.rows_of_form(sheet, "Line ", 1)[1].trim_prefix("2  ")
}

test "a message's flags make its sentences the ones that users see" (
  lines: List<List<Flag>>,
  picks: List<u8>,
) with scenarios {
  comments = lines.map(line => "#, {line.map(flag => flag.text).join(", ")}").join("\n")
  flags = lines.flat_map(line => line)
  drawn = picks.map(pick => fragments[Int(pick) % fragments.size]).join("")
  translation = "({drawn}) {fragments.join(" ")} {fragments.join("")}."
  with_tool(() => {
    expect sentence_for_2(comments, translation)
      == if flags.has(:qt_plural) {
        as_qt_shows(translation)
      } else if flags.has(:kde) or flags.has(:kuit) {
        as_kde_shows(translation)
      } else if flags.has(:shell) {
        as_shell_shows(translation)
      } else {
        sentence_for_2("", translation)
      }
  })
}
