// What's printed when there's no sheet. The errors of a charset and of --counts are with their own
// subjects.
import sim
import server/scenarios { CommandResult, run_command }
import ./charsets { Codecs }
import ./evaluator
import ./testing/tool { check, file_message, po_header, with_tool }

test "without a sheet, the exit code is 2" with scenarios {
  with_tool(() => {
    expect run_command("x.po")
      == CommandResult { exit_code: 2, stderr: "plurals: x.po: no such file or folder\n" }
    expect check("\nhello")
      == CommandResult { exit_code: 2, stderr: "plurals: in.po:2: expected msgid\n" }
    expect run_command("--up-to 10000001 in.po").exit_code == 2
  })
}

test "a template's blank Plural-Forms means no sheet" with scenarios {
  with_tool(() => {
    expect check(po_header("nplurals=INTEGER; plural=EXPRESSION"), "") == CommandResult {
      exit_code: 2,
      stderr: "plurals: in.po:1: nplurals has to be a number from 1 to 100\n",
    }
  })
}

test "a search that doesn't finish prints no sheet" with scenarios {
  with_tool(() => {
    evaluator.Gettext.evaluate.answer_next(:timed_out)
    expect check(po_header("nplurals=1; plural=0") + file_message(["a"])) == CommandResult {
      exit_code: 2,
      stderr: "plurals: Python didn't finish evaluating the rule\n",
    }
  })
}

// A call panics if its library's process dies. This one dies once the search reaches a count.
shared type DyingPython { fatal_count: Int }

DyingPython is evaluator.Gettext {
  fn evaluate(self, _rule: Str, start: Int, end: Int) -> evaluator.Gettext.evaluate {
    if end > @fatal_count { panic("Python died") }
    :ok(evaluator.Answers { indexes: List<Int?>.filled(end - start, 0) })
  }
}

type FatalCount = Int where 0 <= it <= 250_000

test "wherever Python dies in the search, there's no sheet, and the exit code is 2" (
  fatal_count: FatalCount,
) with scenarios {
  sim.allow_panics(1)
  with evaluator.Gettext = DyingPython { fatal_count } {
    with_tool(() => {
      expect check(po_header("nplurals=1; plural=0") + file_message(["%d a"]), "--up-to 250000")
        == CommandResult {
          exit_code: 2,
          stderr: "plurals: the rule couldn't be evaluated, because Python stopped\n",
        }
    })
  }
}

shared type DyingCodecs { fatal_text: Text }

DyingCodecs is Codecs {
  fn decode(self, contents: [u8], _charset: Str) -> Text fails charsets.Undecodable {
    if contents == @fatal_text.bytes { panic("Python died") }
    contents.utf8() else fail charsets.Undecodable.invalid_bytes
  }

  fn decode_around_strays(self, _contents: [u8], _charset: Str) -> List<Text> {
    panic("Python died")
  }
}

test "wherever Python dies in decoding, there's no sheet, and the exit code is 2" with scenarios {
  // It's asked about the whole file, about one that has stray bytes, and about escaped bytes.
  (contents, fatal_text) = each(
    (concat(["# all"]), "# all"),
    (concat(["# ", [0xf3]]), ""),
    (concat([po_header(), file_message([`\305\274`])]), "ż"),
  )

  sim.allow_panics(1)
  with Codecs = DyingCodecs { fatal_text } {
    with_tool(() => {
      result = check(contents)
      expect result.exit_code == 2 and result.stdout == "" and result.stderr.lines().size == 1
      expect result.stderr.starts_with("plurals: the sheet couldn't be made")
    })
  }
}
