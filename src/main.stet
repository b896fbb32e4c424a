// plurals [--up-to N] [--counts LIST] [--problems-only] CATALOG
//
// Prints a sheet for proofreading the plural messages of a gettext catalog.
import cli
import io
import runtime
import tasks
import ./catalog { Catalog }
import ./charsets
import ./command_line { Options }
import ./errors { Failure }
import ./evaluator { Evaluation }
import ./problems
import ./sheet { Sheet }
import ./survey { Survey }

fn read_catalog(file: cli.File) -> Catalog {
  contents = io.read(file.path()) catch e { fail Failure.unreadable(e) }
  catalog.decode(contents) catch e {
    match e {
      charsets.UnknownCharset(unknown) => fail Failure.unknown_charset(file.text(), unknown.name)
      catalog.InvalidCatalog(invalid) =>
        fail Failure.invalid_catalog(file.text(), invalid.line, invalid.reason)
    }
  }
}

fn make_sheet(options: Options) -> Sheet {
  choice = command_line.chosen_examples(options.counts, options.up_to)
  parsed = read_catalog(options.catalog)
  rule = parsed.rule()
  answers = evaluator.answers_up_to(rule.expression, options.up_to) catch NoAnswer(_) {
    fail Failure.search_unfinished
  }

  sheet.write(parsed, Survey.of(answers, rule.form_count), options.problems_only, choice)
}

// Returns whether the sheet lists any problems.
fn run(options: Options) -> Bool {
  // All that's printed is the sheet for this catalog, its own rule, and the search and the counts
  // that were asked for.
  claim if succeeds {
    any read_catalog(file) returned parsed {
      identical(file, options.catalog)
        and any evaluator.answers_up_to(rule, limit) returned answers {
          surveyed = Survey.of(answers, parsed.rule().form_count)
          rule == parsed.rule().expression
            and limit == options.up_to
            and any command_line.chosen_examples(list, _) returned choice {
              list == options.counts
                and io.printed()
                  == sheet.write(parsed, surveyed, options.problems_only, choice).text.bytes
            }
            and result == not problems.is_sound(parsed, surveyed)
        }
    }
  }

  // Every stop is caught here: Python's death, running out of memory, or a bug's panic.
  written = tasks.isolated(() => make_sheet(options)) catch tasks.StopReport(report) {
    if Evaluation.is_under_way() { fail Failure.search_stopped }
    fail Failure.stopped(report, runtime.last_stop())
  }

  io.write_stdout(written.text) catch e { fail Failure.unwritten(e) }
  written.has_problems
}

fn main() -> u8 {
  // Once the arguments are read, the exit code says what became of the sheet that they ask for.
  claim cli.read<Options> called
  claim if run returned true { result == 1 }
  claim if run returned false { result == 0 }
  claim if run failed _ { result == 2 }
  claim after cli.read<Options>(_, _, _, _, _) returned _ { run called }
  claim before run(given) {
    any cli.read<Options>(_, _, _, _, _) returned asked { identical(asked, given) }
  }

  options = cli.read<Options>("plurals") catch e {
    if command_line.is_due_to_counts(e) { return errors.take_over().report(:malformed_counts) }
    return cli.report(e)
  }

  stderr = errors.take_over()
  has_problems = run(options) catch failure { return stderr.report(failure) }
  if has_problems { 1 } else { 0 }
}
