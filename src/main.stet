// plurals [--up-to N] CATALOG
//
// Prints a sheet for proofreading the plural messages of a gettext catalog.
import cli
import io
import system
import ./catalog { Catalog }
import ./charsets { Codecs }
import ./evaluator { SearchLimit }
import ./sheet
import ./survey { Survey }

// Shows which counts choose each plural form of a PO file, with sample sentences.
data Options {
  catalog: cli.File,
  up_to: SearchLimit = 3_000_000,  // search the counts from 0 to N
}

Options is cli.Cli { catalog as "CATALOG", up_to as "--up-to N" }

// Why there's no sheet, or only part of one.
type Failure { message: Text }

fn read_catalog(file: cli.File) -> Catalog {
  contents = io.read(file.path()) catch e { fail Failure { message: e.unquoted() } }
  charset = charsets.declared(contents)
  text = Codecs.decode(contents, charset) catch e {
    reason = match e {
      :unknown_charset => "there's no charset named {charset}"
      :invalid_bytes => "it isn't a PO file in {charset}"
    }

    fail Failure { message: "{file.text()}: {reason}" }
  }

  catalog.parse(text) catch e {
    fail Failure { message: "{file.text()}:{e.line}: {e.reason}" }
  }
}

// Returns whether the sheet lists any problems.
fn run(options: Options) -> Bool {
  parsed = read_catalog(options.catalog)
  rule = parsed.rule()
  answers = evaluator.answers_up_to(rule.expression, options.up_to) catch _ {
    fail Failure { message: "Python didn't finish evaluating the rule" }
  }

  written = sheet.write(parsed, Survey.of(answers, rule.form_count))
  io.write_stdout(written.text) catch e { fail Failure { message: "the sheet is incomplete: {e}" } }
  written.has_problems
}

fn main() -> u8 {
  options = cli.read<Options>("plurals") catch e { return cli.report(e) }
  has_problems = run(options) catch failure {
    return io.report(2, "plurals: {system.unquoted_line(failure.message)}")
  }

  if has_problems { 1 } else { 0 }
}
