import ./testing/languages { surveyed }

test "a sound rule has no breakage" {
  survey = surveyed("n != 1", 2, limit: 200)
  expect survey.forms[..3] == [1, 0, 1] and survey.last_count() == 200
  expect survey.breakage is none and survey.broken_total() == 0
}

test "an index just past the last form breaks the rule" {
  survey = surveyed("n % 100 == 12 ? 2 : 1", 2, limit: 200)
  expect survey.breakage == Breakage { count: 12, fault: :no_such_form(2) }
  expect survey.broken_total() == 2
}

test "a negative index breaks the rule" {
  expect surveyed("n < 2 ? n - 1 : 1", 2, limit: 200).breakage
    == Breakage { count: 0, fault: :no_such_form(-1) }
}

test "the smallest count is reported, whichever way it breaks the rule" {
  expect surveyed("n == 5 ? 1 / 0 : n == 9 ? 7 : 0", 2, limit: 200).breakage
    == Breakage { count: 5, fault: :failed("integer division or modulo by zero") }
  expect surveyed("n == 9 ? 1 / 0 : n == 5 ? 7 : 0", 2, limit: 200).breakage
    == Breakage { count: 5, fault: :no_such_form(7) }
}

test "a form is found at the last count, and not beyond it" {
  survey = surveyed("n == 200 ? 1 : n == 201 ? 2 : 0", 3, limit: 200)
  expect survey.smallest_count(0) == 0 and survey.smallest_count(1) == 200
  expect survey.smallest_count(2) is none and survey.unseen_forms() == [2]
}

test "a form's pair is its two smallest counts, which may be the search's last" {
  survey = surveyed("n == 1 ? 1 : n == 2 ? 7 : n > 198 ? 2 : 0", 4, limit: 200)
  expect survey.smallest_pairs()
    == [CountPair { first: 0, second: 3 }, none, CountPair { first: 199, second: 200 }, none]
}
