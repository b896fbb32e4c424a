// The options, and what they ask for.
import cli
import ./count_list
import ./errors { Failure }
import ./evaluator { SearchLimit }
import ./examples { Choice }

// Shows which counts choose each plural form of a PO file, with sample sentences.
pub data Options {
  catalog: cli.File,
  up_to: SearchLimit = 3_000_000,  // search the counts from 0 to N
  counts: Text?,                   // show these counts as the examples, such as 1,12,1022
  problems_only: Bool,             // leave out the messages that have no problems
}

Options is cli.Cli {
  catalog as "CATALOG",
  up_to as "--up-to N",
  counts as "--counts LIST",
  problems_only as "--problems-only"
}

pub fn chosen_examples(list: Str?, limit: SearchLimit) -> Choice {
  claim if succeeds {
    match result {
      :usual => list is none
      :requested(counts) => list is some(given)
        and count_list.spells(given, counts)
        and every count in counts { 0 <= count <= limit }
    }
  }

  written = list else return :usual
  counts = count_list.parse(written, limit) catch refusal {
    match refusal {
      :malformed => fail Failure.malformed_counts
      :past_search(digits) => fail Failure.count_past_search(digits, limit)
    }
  }

  :requested(counts)
}

// The shell splits `--counts 1, 12` and drops an empty list, so cli only sees that the number of
// operands is wrong.
pub fn is_due_to_counts(error: cli.Error) -> Bool {
  if error.reason is not :too_many | :too_few { return false }
  args = Env.args()
  for at, arg in args {
    list: Str? = if at > 0 and args[at - 1] == "--counts" {
      arg
    } else {
      arg.strip_prefix("--counts=")
    }

    if list is some(written) and not count_list.is_well_formed(written) { return true }
  }

  false
}
