import ./testing/languages { arabic, french, polish, russian, surveyed }

test "real rules' cycles are found" {
  expect find(surveyed("0", 1).forms) == Cycle { start: 0, period: 1 }
  expect find(surveyed("n != 1", 2).forms) == Cycle { start: 2, period: 1 }
  expect find(surveyed(polish, 3).forms) == Cycle { start: 2, period: 100 }
  expect find(surveyed(russian, 3).forms) == Cycle { start: 0, period: 100 }
  expect find(surveyed(arabic, 6).forms) == Cycle { start: 3, period: 100 }
  expect find(surveyed(french.replace("1000000", "300"), 3).forms)
    == Cycle { start: 2, period: 300 }
}

test "counts that break the rule can repeat too" {
  expect find(surveyed("n % 7", 2).forms) == Cycle { start: 0, period: 7 }
}

test "a late stretch of one form, or a single count, isn't a cycle" {
  expect find(surveyed("n > 900", 2).forms) is none
  expect find([0]) is none
}

// Tries every start and period, in order of how many counts they leave unpredicted.
fn find_slowly(forms: [Form?]) -> Cycle? {
  for unpredicted in 1..forms.size {
    for period in 1..=unpredicted {
      start = unpredicted - period
      if 2 * start <= forms.size
          and start + 2 * period <= forms.size
          and forms[start..forms.size - period] == forms[unpredicted..] {
        return Cycle { start, period }
      }
    }
  }

  none
}

test "it matches a slow search, for every short sequence of two forms" {
  for size in 0..=12 {
    for bits in 0..(1 << size) {
      forms = List<Form?>.filled_by(size, at => (bits >> at) & 1)
      expect find(forms) == find_slowly(forms)
    }
  }
}
