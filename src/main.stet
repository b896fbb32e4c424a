// plurals [--up-to N] [--counts LIST] [--problems-only] CATALOG
//
// Prints a sheet for proofreading the plural messages of a gettext catalog.
import cli
import io
import runtime
import tasks
import ./catalog { Catalog }
import ./charsets { Codecs }
import ./count_list
import ./errors { Failure }
import ./evaluator { SearchLimit }
import ./examples { Choice }
import ./problems
import ./sheet { Sheet }
import ./survey { Survey }

// Shows which counts choose each plural form of a PO file, with sample sentences.
data Options {
  catalog: cli.File,
  up_to: SearchLimit = 3_000_000,  // search the counts from 0 to N
  counts: Text?,                   // show these counts as the examples, such as 1,12,1022
  problems_only: Bool,             // leave out the messages that have no problems
}

Options is cli.Cli {
  catalog as "CATALOG",
  up_to as "--up-to N",
  counts as "--counts LIST",
  problems_only as "--problems-only"
}

fn chosen_examples(list: Str?, limit: SearchLimit) -> Choice {
  claim if succeeds {
    match result {
      :usual => list is none
      :requested(counts) => list is some(given)
        and count_list.spells(given, counts)
        and every count in counts { 0 <= count <= limit }
    }
  }

  written = list else return :usual
  counts = count_list.parse(written, limit) catch refusal {
    match refusal {
      :malformed => fail Failure.malformed_counts
      :past_search(digits) => fail Failure.count_past_search(digits, limit)
    }
  }

  :requested(counts)
}

// The shell splits `--counts 1, 12` and drops an empty list, so cli only sees that the number of
// operands is wrong.
fn is_due_to_counts(error: cli.Error) -> Bool {
  if error.reason is not :too_many | :too_few { return false }
  args = Env.args()
  for at, arg in args {
    list: Str? = if at > 0 and args[at - 1] == "--counts" {
      arg
    } else {
      arg.strip_prefix("--counts=")
    }

    if list is some(written) and not count_list.is_well_formed(written) { return true }
  }

  false
}

fn read_catalog(file: cli.File) -> Catalog {
  contents = io.read(file.path()) catch e { fail Failure.unreadable(e) }
  charset = charsets.declared(contents)
  text = Codecs.decode(contents, charset) catch e {
    if e == :unknown_charset { fail Failure.unknown_charset(file.text(), charset) }

    charsets.decode_with_strays(contents, charset) catch strays {
      fail Failure.invalid_catalog(file.text(), strays.line, "it isn't a PO file in {charset}")
    }
  }

  catalog.parse(text, charset) catch e {
    fail Failure.invalid_catalog(file.text(), e.line, e.reason)
  }
}

fn make_sheet(options: Options) -> Sheet {
  choice = chosen_examples(options.counts, options.up_to)
  parsed = read_catalog(options.catalog)
  rule = parsed.rule()
  answers = evaluator.answers_up_to(rule.expression, options.up_to) catch e {
    match e {
      NoAnswer(_) => fail Failure.search_unfinished
      tasks.StopReport(_) => fail Failure.search_stopped
    }
  }

  sheet.write(parsed, Survey.of(answers, rule.form_count), options.problems_only, choice)
}

// Returns whether the sheet lists any problems.
fn run(options: Options) -> Bool {
  // All that's printed is the sheet for this catalog, its own rule, and the search and the counts
  // that were asked for.
  claim if succeeds {
    any read_catalog(file) returned parsed {
      identical(file, options.catalog)
        and any evaluator.answers_up_to(rule, limit) returned answers {
          surveyed = Survey.of(answers, parsed.rule().form_count)
          rule == parsed.rule().expression
            and limit == options.up_to
            and any chosen_examples(list, _) returned choice {
              list == options.counts
                and io.printed()
                  == sheet.write(parsed, surveyed, options.problems_only, choice).text.bytes
            }
            and result == not problems.is_sound(parsed, surveyed)
        }
    }
  }

  // Python may also die as it decodes the catalog. That or any other panic is only reported here.
  written = tasks.isolated(() => make_sheet(options)) catch tasks.StopReport(report) {
    fail Failure.stopped(report, runtime.last_stop())
  }

  io.write_stdout(written.text) catch e { fail Failure.unwritten(e) }
  written.has_problems
}

fn main() -> u8 {
  // Once the arguments are read, the exit code says what became of the sheet that they ask for.
  claim cli.read<Options> called
  claim if run returned true { result == 1 }
  claim if run returned false { result == 0 }
  claim if run failed _ { result == 2 }
  claim after cli.read<Options>(_, _, _, _, _) returned _ { run called }
  claim before run(given) {
    any cli.read<Options>(_, _, _, _, _) returned asked { identical(asked, given) }
  }

  options = cli.read<Options>("plurals") catch e {
    if is_due_to_counts(e) { return errors.take_over().report(:malformed_counts) }
    return cli.report(e)
  }

  stderr = errors.take_over()
  has_problems = run(options) catch failure { return stderr.report(failure) }
  if has_problems { 1 } else { 0 }
}
