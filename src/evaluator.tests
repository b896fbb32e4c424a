// These tests call the real Python, unless they set its answer with `answer_next`.

test "each count gets the index that the rule gives it" {
  expect answers_up_to("n != 1", 3) == Answers { indexes: [1, 0, 1, 1] }
  expect answers_up_to("n - 1", 0) == Answers { indexes: [-1] }
}

test "answers stay with their counts across batches" {
  limit = each(batch_size - 1, batch_size, batch_size + 1)
  indexes = answers_up_to("n", limit).indexes
  expect indexes.size == limit + 1
  for count, index in indexes { expect index == count }
}

test "the last batch of the largest search gets the answers for its own counts" {
  start = 10_000_001 - batch_size
  expect Gettext.evaluate("n", start, 10_000_001)
    == :ok(Answers { indexes: List<Int?>.filled_by(batch_size, at => start + at) })
}

test "the counts after a failure are still evaluated" {
  answers = answers_up_to("2 / (n % 2)", 3)
  expect answers.indexes == [none, 2, none, 2]
  expect answers.first_failure == "integer division or modulo by zero"
}

test "the first failure is kept when a later batch has another" {
  answers = answers_up_to("n == 1 ? 1 / 0 : n == 100000 ? 9223372036854775808 : 0", 100_000)
  expect answers.indexes[100_000] is none
  expect answers.first_failure == "integer division or modulo by zero"
}

test "the first failure is kept when the same batch has another" {
  expect answers_up_to("n == 1 ? 9223372036854775808 : n == 2 ? 1 / 0 : 0", 3)
    == Answers { indexes: [0, none, none, 0], first_failure: "its result doesn't fit in 64 bits" }
}

test "a result beyond 64 bits is a failure" {
  expect answers_up_to("0 - 9223372036854775808 - n", 1).indexes == [Int.min_value(), none]

  answers = answers_up_to("9223372036854775807 + n", 1)
  expect answers.indexes == [Int.max_value(), none]
  expect answers.first_failure == "its result doesn't fit in 64 bits"
}

test "a rule that gettext refuses fails for every count" {
  rule = each("", "n +", "(n", "n == !1", "n\0", "__import__('os')", "1".repeat(1001))
  answers = answers_up_to(rule, 1)
  expect answers.indexes == [none, none] and answers.first_failure is not none
}

test "a rule that gettext parses and can't compile has a reason of its own" {
  expect answers_up_to("n == !1", 0).first_failure == "Python's gettext can't compile it"
}

test "a late, short or long batch stops the search" {
  Gettext.evaluate.answer_next(
    each(:timed_out, :ok(Answers { indexes: [0] }), :ok(Answers { indexes: [0, 0, 0] }))
  )

  expect answers_up_to("0", 1) fails NoAnswer {}
}
