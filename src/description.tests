import ./testing/languages { arabic, polish, surveyed }
import ./pattern { Pattern }
import ./survey { Form }

fn described(rule: Str, form: Form) -> Text {
  clauses = Pattern.of(surveyed(rule, 6).forms).clauses(form)
  lines(clauses).map(((label, text)) => "{label} {text}").join("; ")
}

test "real rules read as they would in a grammar book" {
  expect described("n != 1", 0) == "chosen for 1"
  expect described("n != 1", 1) == "chosen for every count; but not 1"
  expect described(polish, 2)
    == "chosen for counts ending in 0-1, 5-9; and for counts ending in 12-14; but not 1"
  expect described(arabic, 4) == "chosen for every count; but not counts ending in 00-10"
  expect described(arabic, 5) == "chosen for counts ending in 00-02; but not 0-2"
}

test "a period that isn't a power of ten is described by remainders" {
  expect described("n % 7 == 3", 1) == "chosen for counts that leave 3 when divided by 7"
}

test "counts that break the rule belong to no form" {
  expect described("0 / (n - 7)", 0) == "chosen for every count; but not 7"
}

test "with no cycle, the runs are listed" {
  expect described("n > 900", 1) == "chosen for 901-1000"
  expect described("n % 70 == 0 && n < 950 || n == 1000", 1)
    == "chosen for 0, 70, 140, 210, 280, 350, 420, 490, 560, 630, 700, 770, and 3 more runs"
}
