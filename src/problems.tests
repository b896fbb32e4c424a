import ./evaluator { Answers }

fn message(line: Int, translations: [(Int, Text)]) -> Message {
  Message { line, singular: "file", plural: "files", translations: Map.of_pairs(translations) }
}

test "the rule's problems come first, and then each message's in order" {
  messages = [message(3, [(1, "b"), (2, "c")]), message(7, [(0, "a"), (1, "b")]), message(9, [])]
  survey = Survey.of(Answers { indexes: [0, none, 5] }, 2)
  found = find(Catalog { language: none, declared_rule: none, messages }, survey)
  expect found.map(problem => problem.text(survey)) == [
    "The header has no Plural-Forms, so gettext uses English's rule.",
    "The smallest count that breaks the rule is 1: it fails. It breaks for 2 of the counts searched.",
    "No count from 0 to 2 chose form 1. A larger count, or the mended rule, might choose it, so "
      + "this is no reason to delete it.",
    "The message on line 3 is missing form 0.",
    "The message on line 3 has form 2, but the header only declares forms 0 to 1.",
    "The message on line 9 is missing forms 0, 1.",
  ]
}
