import ./evaluator { Answers }
import ./testing/drawn { NearbyIndex }
import ./testing/languages { arabic, polish, russian, surveyed }

fn picked(survey: Survey) -> List<List<Int>> { pick(survey, Pattern.of(survey.forms)) }

test "Polish shows zero, the edges of its runs and the teens" {
  expect picked(surveyed(polish, 3)) == [[1], [2, 4, 22, 24], [0, 5, 12, 14, 21, 25, 31, 112]]
}

test "Russian shows that 21 is like 1, and that 11 and 111 aren't" {
  expect picked(surveyed(russian, 3))
    == [[1, 21], [2, 4, 22, 24], [0, 5, 11, 12, 14, 20, 25, 30, 111, 112]]
}

test "Arabic's last form is only reached at 100" {
  expect picked(surveyed(arabic, 6))
    == [[0], [1], [2], [3, 10, 103, 110], [11, 99, 111, 199], [100, 102, 200, 202]]
}

test "the end of the search isn't taken for the edge of a run" {
  expect picked(surveyed("n != 1", 2)) == [[1], [0, 2]]
  expect picked(surveyed("0", 1)) == [[0, 1, 2]]
}

test "a form that one count chooses is shown, and one that none does is empty" {
  expect picked(surveyed("n == 1000", 3)) == [[0, 1, 2, 999], [1000], []]
  expect picked(surveyed("0", 1, limit: 0)) == [[0]]
}

test "an irregular rule's examples are limited" {
  examples = picked(surveyed("n < 400 && n % 7 == 0", 2))
  expect examples[1] == List.filled_by(24, at => at * 7)
}

// The claims take the exceptions from the pattern, so this checks that the pattern finds them.
test "an exception to the last digit is shown, wherever it is and whether or not it repeats" {
  odd = each(0..100)
  form = (odd % 10 / 4 + each(1, 2)) % 3
  comes_back_after = each(100, 1000)
  indexes =
    List<Int?>.filled_by(400, n => if n % comes_back_after == odd { form } else { n % 10 / 4 })

  shown = picked(Survey.of(Answers { indexes }, 3))[form]
  expect shown.has(odd)
  if comes_back_after == 100 { expect shown.has(odd + 100) }
}

test "examples rise, and zero is one unless it breaks the rule" (indexes: List<NearbyIndex?>) {
  survey = Survey.of(Answers { indexes: indexes.map(index => index.map(it => Int(it))) }, 3)
  examples = picked(survey)
  for counts in examples {
    expect counts.is_sorted() and Set.of(counts).size == counts.size
  }

  if survey.forms.first() is some(some(form)) { expect examples[form][0] == 0 }
}
