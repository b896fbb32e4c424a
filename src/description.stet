// Words the counts that choose a form.
import ./pattern { Clause, Run }

// An irregular rule can have millions of runs, so a line lists this many and counts the rest.
const max_listed_runs = 12

// Returns a label and a phrase for each clause, such as "but not" and "counts ending in 12-14".
pub fn lines(clauses: [Clause]) -> List<(Text, Text)> {
  var described = List<(Text, Text)>()
  for at, clause in clauses {
    label = if at == 0 { "chosen for" } else if clause.is_chosen { "and for" } else { "but not" }
    described.push((label, phrase(clause)))
  }

  described
}

fn phrase(clause: Clause) -> Text {
  modulus = clause.modulus else return listed(clause.runs, 1)
  if clause.runs == [Run { first: 0, last: modulus - 1 }] { return "every count" }

  zeros = "{modulus}".size - 1
  if modulus == 10.pow(zeros) { return "counts ending in {listed(clause.runs, zeros)}" }
  "counts that leave {listed(clause.runs, 1)} when divided by {modulus}"
}

fn listed(runs: [Run], digits: Int) -> Text {
  var items = runs.first_items(max_listed_runs).map(run => run_text(run, digits))
  left_out = runs.size - items.size
  if left_out > 0 { items.push("and {left_out.with_noun("more run")}") }
  items.join(", ")
}

fn run_text(run: Run, digits: Int) -> Text {
  if run.first == run.last { return run.first.zero_pad(digits) }
  "{run.first.zero_pad(digits)}-{run.last.zero_pad(digits)}"
}
