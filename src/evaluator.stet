// Has Python's gettext module evaluate a plural rule. evaluator.py answers the port.

// What a rule gave for each of some consecutive counts. The indexes haven't been checked against
// the number of forms.
pub data Answers {
  indexes: List<Int?> = [],     // An index is none where the rule failed.
  first_failure: Text? = none,  // Python's reason for the first of those.
}

pub port Gettext {
  // Evaluates the rule for each count in start..end.
  evaluate(rule: Str, start: Int, end: Int) readonly within 2m -> Answers
}

// If Python dies, a call to it panics. This outlives the panic, so that whoever catches it can tell
// whether Python was evaluating a rule.
pub shared port Evaluation = Progress { set_under_way, is_under_way }

default Evaluation = Progress {}

type Progress { is_waiting: Bool = false }

fn Progress.set_under_way(edit self, is_waiting: Bool) { @is_waiting = is_waiting }
fn Progress.is_under_way(self) -> Bool { @is_waiting }

// The last count of a search, which always begins at 0. At the limit, a real rule takes seconds.
pub type SearchLimit = Int where 0 <= it <= 10_000_000

// Batches keep Python's lists small, and let the slowest rule answer within the time limit.
const batch_size = 100_000

// Returns the rule's answer for each count from 0 to `limit`, so that a count is also a position.
pub fn answers_up_to(rule: Str, limit: SearchLimit) -> Answers {
  claim if succeeds { result.indexes.size == limit + 1 }

  // Python is only asked about this rule, and only about the counts in the search.
  claim before Gettext.evaluate(asked, start, end) {
    asked == rule and 0 <= start < end <= limit + 1
  }

  // Each count's index is the one that Python gave for that count.
  claim if succeeds {
    every count, index in result.indexes {
      any Gettext.evaluate(_, start, end) returned :ok(batch) {
        start <= count < end and batch.indexes.get(count - start) == some(index)
      }
    }
  }

  // The reason that's kept is one that Python gave, and no earlier batch had one.
  claim if succeeds {
    every Gettext.evaluate(_, start, _) returned answer {
      if answer is :ok(batch) and batch.first_failure is not none {
        result.first_failure is not none
          and any Gettext.evaluate(_, from, _) returned :ok(kept) {
            from <= start and kept.first_failure == result.first_failure
          }
      }
    }
  }

  var answers = Answers {}
  while answers.indexes.size <= limit {
    invariant answers.first_failure is none
      or any Gettext.evaluate(_, from, _) returned :ok(kept) {
        from <= answers.indexes.size and kept.first_failure == answers.first_failure
      }

    start = answers.indexes.size
    end = min(start + batch_size, limit + 1)

    Evaluation.set_under_way(true)
    reply = Gettext.evaluate(rule, start, end)
    Evaluation.set_under_way(false)
    :ok(batch) = reply else fail NoAnswer {}

    // A batch of the wrong size would pair every later answer with the wrong count.
    if batch.indexes.size != end - start { fail NoAnswer {} }
    answers.indexes.extend(batch.indexes)
    if answers.first_failure is none { answers.first_failure = batch.first_failure }
  }

  answers
}
