// The warning of a % that's part of neither %% nor a placeholder.
import server/scenarios
import ./testing/drawn { Flag }
import ./testing/reader
import ./testing/tool { check, expect_sheet, po_header, with_tool }

test "a stray % is warned of, unless another warning applies" with scenarios {
  contents = po_header() + """
    #, python-format
    msgid "%d item at 50%%"
    msgid_plural "%d items at 50%%"
    msgstr[0] "%d article à 50 %%"
    msgstr[1] "%d articles à 50 %"

    #, python-format
    msgid "%(n)d file"
    msgid_plural "%(n)d files"
    msgstr[0] "%(n) archivo"
    msgstr[1] "%(n)d archivos"

    #, c-format
    msgid "%d half-price item"
    msgid_plural "%d half-price items"
    msgstr[0] "%d artículo al 50 % del precio"
    msgstr[1] "Artículos al 50 % del precio"
    """

  sections = """
    Line 5: "%d item at 50%%" / "%d items at 50%%"
      form 0   1  1 article à 50 %
      form 1  12  12 articles à 50 %

    Line 11: "%(n)d file" / "%(n)d files"
      form 0   1  %(n) archivo
      form 1  12  12 archivos

    Line 17: "%d half-price item" / "%d half-price items"
      form 0   1  1 artículo al 50 % del precio
      form 1  12  Artículos al 50 % del precio
    """

  with_tool(() => expect_sheet(check(contents, "--up-to 100 --counts 1,12"), sections, [
    "Form 1 of the message on line 5 has a stray %. A percent sign is written %%.",
    "Form 0 of the message on line 11 has a stray %. A percent sign is written %%.",
    "Form 0 of the message on line 17 has a stray %. A percent sign is written %%.",
    "Form 1 of the message on line 17 leaves out the count, so it reads the same for 0 and 2.",
  ]))
}

test "a stray % passes with no flag, if it's accepted, or if the original has one" with scenarios {
  contents = po_header() + """
    msgid "%d item at 50%%"
    msgid_plural "%d items at 50%%"
    msgstr[0] "%d Artikel zu 50 %"
    msgstr[1] "%d Artikel zu 50 %"

    #, c-format
    msgid "%d file failed: %m"
    msgid_plural "%d files failed: %m"
    msgstr[0] "%d Datei fehlgeschlagen: %m"
    msgstr[1] "%d Dateien fehlgeschlagen: %m"

    # plurals: accept 1
    #, c-format
    msgid "%d coupon for 50%%"
    msgid_plural "%d coupons for 50%%"
    msgstr[0] "%d Gutschein über 50 %%"
    msgstr[1] "%d Gutscheine über 50 %"

    #, kde-format, c-format
    msgid "%1 half-price item"
    msgid_plural "%1 half-price items"
    msgstr[0] "%1 Artikel zu 50 %"
    msgstr[1] "%1 Artikel zu 50 %"
    """

  sections = """
    Line 4: "%d item at 50%%" / "%d items at 50%%"
      form 0   1  1 Artikel zu 50 %
      form 1  12  12 Artikel zu 50 %

    Line 10: "%d file failed: %m" / "%d files failed: %m"
      form 0   1  1 Datei fehlgeschlagen: %m
      form 1  12  12 Dateien fehlgeschlagen: %m

    Line 17: "%d coupon for 50%%" / "%d coupons for 50%%"
      form 0   1  1 Gutschein über 50 %
      form 1  12  12 Gutscheine über 50 %

    Line 23: "%1 half-price item" / "%1 half-price items"
      form 0   1  1 Artikel zu 50 %
      form 1  12  12 Artikel zu 50 %
    """

  with_tool(() => expect_sheet(check(contents, "--up-to 100 --counts 1,12"), sections))
}

// Something with a percent sign, and how it should be written if that's stray. None of these takes
// an argument that "%(n)d files" lacks.
table Percent  | text: Str  | mended: Str? {
  escaped      | "50 %%"    | none
  twice        | "%%%%"     | none
  before_word  | "%%d"      | none
  count        | "%(n)d"    | none
  padded_count | "%(n)-5lu" | none
  turkish      | "%%%(n)d"  | none
  lone         | "50 %"     | "50 %%"
  tripled      | "%%%"      | "%%%%"
  spaced       | "% d"      | "%% d"
  after_count  | "%(n)d%"   | "%(n)d%%"
  no_letter    | "%(n)"     | "%%(n)"
  unclosed     | "%(n"      | "%%(n"
  no_sort      | "%.5"      | "%%.5"
  unknown      | "%m"       | "%%m"
  other_syntax | `%{n}`     | `%%{n}`
  in_braces    | `{n:%}`    | `{n:%%}`
}

type Percents = List<Percent> where it.size <= 4
type FewFlags = List<Flag> where it.size <= 2

test "a form with any stray % is warned of, exactly where it's checked and has no other warning" (
  form: Percents,
  flags: FewFlags,
  in_original: Percent,
) with scenarios {
  (singular, plural) = each(("", ""), (in_original.text, ""), ("", in_original.text))
  (accept, is_accepted) = each(("# plurals: accept 0", false), ("# plurals: accept 1", true))
  all_flags = flags + [each(Flag.c, :python, :fuzzy)]
  is_checked = (all_flags.has(:c) or all_flags.has(:python))
    and not all_flags.any(flag => flag is :qt_plural | :kde | :kuit | :shell)
    and not (in_original.mended is not none and singular + plural != "")
    and not is_accepted

  start = """
    {accept}
    #, {all_flags.map(flag => flag.text).join(", ")}
    msgid "%(n)d file {singular}"
    msgid_plural "%(n)d files {plural}"
    msgstr[0] "Eine Datei"
    msgstr[1] "Dateien
    """

  with_tool(() => {
    written = form.map(part => " ż {part.text}").join("")
    mended = form.map(part => " ż {part.mended else part.text}").join("")
    var expected = reader.problems(check(po_header() + "{start}{mended}\"").stdout)
    if expected.is_empty() and is_checked and written != mended {
      expected.push("Form 1 of the message on line 6 has a stray %. A percent sign is written %%.")
    }

    result = check(po_header() + "{start}{written}\"")
    expect reader.problems(result.stdout) == expected
    expect result.exit_code == if expected.is_empty() { 0 } else { 1 }
  })
}
