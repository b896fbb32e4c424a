// Words the counts that choose a form.
import ./pattern { Clause, Run }

// An irregular rule can have millions of runs, so a line lists this many and counts the rest.
const max_listed_runs = 12

// Whether a label and a phrase say what the clause does.
pub spec fn words(label: [u8], phrase: [u8], clause: Clause) -> Bool {
  names_counts(phrase, clause)
    and if clause.is_chosen {
      label == "chosen for" or label == "and for"
    } else {
      label == "but not"
    }
}

// Whether the phrase names the counts that the clause's runs cover. Only a power of ten has
// endings, and each of those has a digit for each of its zeros.
pub spec fn names_counts(phrase: [u8], clause: Clause) -> Bool {
  modulus = clause.modulus else return phrase == spelled_runs(clause.runs, 1)
  (phrase == "every count" and every at in 0..modulus {
    any run in clause.runs { run.holds(at) }
  })
    or phrase
      == "counts that leave "
        + spelled_runs(clause.runs, 1)
        + " when divided by "
        + signed_decimal(modulus)
    or any digits in 1..20 {
      modulus == 10.power(digits)
        and phrase == "counts ending in " + spelled_runs(clause.runs, digits)
    }
}

// Twelve runs, and how many more there are.
pub spec fn spelled_runs(runs: [Run], digits: Int) -> [u8] {
  if runs.size <= 12 { return runs.map(run => spelled_run(run, digits)).join(", ") }
  noun = if runs.size == 13 { " more run" } else { " more runs" }
  runs[..12].map(run => spelled_run(run, digits)).join(", ")
    + ", and "
    + decimal_with_commas(runs.size - 12)
    + noun
}

pub spec fn spelled_run(run: Run, digits: Int) -> [u8] {
  first = zero_padded(run.first, digits)
  if run.first == run.last { first } else { first + "-" + zero_padded(run.last, digits) }
}

// Returns a label and a phrase for each clause, such as "but not" and "counts ending in 12-14".
pub fn lines(clauses: [Clause]) -> List<(Text, Text)> {
  proved require every clause in clauses { clause.is_well_formed() }
  claim result.size == clauses.size
  claim every at, clause in clauses { words(result[at].0, result[at].1, clause) }

  var described = List<(Text, Text)>()
  for at, clause in clauses {
    label = if not clause.is_chosen {
      "but not"
    } else if at == 0 {
      "chosen for"
    } else {
      "and for"
    }

    described.push((label, phrase(clause)))
  }

  described
}

fn phrase(clause: Clause) -> Text {
  proved require clause.is_well_formed()
  claim names_counts(result, clause)

  modulus = clause.modulus else return listed(clause.runs, 1)
  if clause.runs.has(Run { first: 0, last: modulus - 1 }) { return "every count" }

  zeros = "{modulus}".size - 1
  if modulus == 10.pow(zeros) { return "counts ending in {listed(clause.runs, zeros)}" }
  "counts that leave {listed(clause.runs, 1)} when divided by {modulus}"
}

fn listed(runs: [Run], digits: Int) -> Text {
  claim result == spelled_runs(runs, digits)

  var items = runs.first_items(max_listed_runs).map(run => run_text(run, digits))
  left_out = runs.size - items.size
  if left_out > 0 { items.push("and {left_out.with_noun("more run")}") }
  items.join(", ")
}

fn run_text(run: Run, digits: Int) -> Text {
  claim result == spelled_run(run, digits)

  if run.first == run.last { return run.first.zero_pad(digits) }
  "{run.first.zero_pad(digits)}-{run.last.zero_pad(digits)}"
}
