import ./testing/drawn { Period }
import ./testing/languages { polish, surveyed }

fn clause(is_chosen: Bool, modulus: Int?, runs: [(Int, Int)]) -> Clause {
  Clause { is_chosen, modulus, runs: runs.map(((first, last)) => Run { first, last }) }
}

test "Polish goes by last digit, except for the teens and for 1" {
  pattern = Pattern.of(surveyed(polish, 3).forms)
  expect pattern.clauses(0) == [clause(true, none, [(1, 1)])]
  expect pattern.clauses(1) == [clause(true, 10, [(2, 4)]), clause(false, 100, [(12, 14)])]
  expect pattern.clauses(2) == [
    clause(true, 10, [(0, 1), (5, 9)]),
    clause(true, 100, [(12, 14)]),
    clause(false, none, [(1, 1)]),
  ]

  expect pattern.clauses(3).is_empty()
}

expect moduli(1) == [1] and moduli(10) == [10] and moduli(1000) == [10, 100, 1000]
expect moduli(7) == [7] and moduli(60) == [10, 60] and moduli(21) == [1, 21]

// Reads the clauses as a translator would: the last one that mentions a count decides.
fn is_described(clauses: [Clause], count: Int) -> Bool {
  for _, clause in reverse clauses {
    place = if clause.modulus is some(modulus) { count % modulus } else { count }
    if clause.runs.any(run => run.first <= place <= run.last) { return clause.is_chosen }
  }

  false
}

type FewForms = Int where 0 <= it <= 2

test "a form's clauses cover exactly the counts that choose it" (
  opening: List<FewForms?>,
  marks: List<(u8, FewForms?)>,
  period: Period,
  repeats: Bool,
) {
  var one_period = List<Form?>.filled_by(period, at => at % 10 / 4)
  for (at, form) in marks { one_period[at % period] = form }
  var forms = List<Form?>()
  for form in opening { forms.push(form) }
  for _ in 0..(if repeats { 3 } else { 1 }) { forms.extend(one_period) }

  pattern = Pattern.of(forms)
  for form in 0..4 {
    clauses = pattern.clauses(form)
    expect clauses.is_empty() == not forms.has(form)
    for count, chosen in forms { expect is_described(clauses, count) == (chosen == form) }
  }
}
