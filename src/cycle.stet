// Finds the point from which a rule's choices repeat, and how often they do.
import ./survey { Form }

pub data Cycle { start: Size, period: Size } where period > 0

// Whether each count from `start` on chooses as the one a period later does.
pub spec fn repeats_from(forms: [Form?], start: Int, period: Int) -> Bool {
  0 <= start
    and 0 < period
    and every count in start..forms.size - period { forms[count] == forms[count + period] }
}

// Returns none unless a cycle is seen twice in full, and covers the upper half of the search.
pub fn find(forms: [Form?]) -> Cycle? {
  // From its start, the cycle holds for every count that was searched.
  claim if result is some(cycle) {
    cycle.start + cycle.period <= forms.size
      and every count in cycle.start..forms.size - cycle.period {
        forms[count] == forms[count + cycle.period]
      }
  }

  // It was seen twice in full, it covers the upper half of the search, and it starts no earlier.
  claim if result is some(cycle) {
    cycle.start + 2 * cycle.period <= forms.size
      and 2 * cycle.start <= forms.size
      and (cycle.start == 0 or forms[cycle.start - 1] != forms[cycle.start - 1 + cycle.period])
  }

  period = try likeliest_period(forms)
  var start = forms.size - period
  while start > 0 and forms[start - 1] == forms[start - 1 + period] { start -= 1 }

  Cycle { start, period }
}

// Returns the period that predicts the most counts, and the shortest if several do.
//
// This is the Knuth-Morris-Pratt failure function, run from the last count down. borders[n] is the
// size of the longest proper prefix of the last n forms that's also their suffix, so their shortest
// period is n - borders[n].
fn likeliest_period(forms: [Form?]) -> Size? {
  claim if result is some(period) {
    any start in 0..forms.size {
      repeats_from(forms, start, period)
        and start + 2 * period <= forms.size
        and 2 * start <= forms.size
    }
  }

  last = forms.size - 1
  var borders = List.filled(forms.size + 1, 0), best: Size? = none, best_border = 0
  for length in 2..=forms.size {
    // Each entry so far is a real border, so the period that comes from it really repeats.
    invariant forms.is_empty() or every n in 1..length { is_border(forms, n, borders[n]) }

    added = forms[forms.size - length]
    var border = borders[length - 1]
    while border > 0 and forms[last - border] != added {
      invariant is_border(forms, length - 1, border)

      border = borders[border]
    }

    if forms[last - border] == added { border += 1 }
    borders[length] = border

    period = length - border
    if border > best_border and 2 * period <= length and 2 * length >= forms.size {
      best = period
      best_border = border
    }
  }

  best
}

// Whether the last `length` forms begin with the same `border` forms that they end with.
spec fn is_border(forms: [Form?], length: Int, border: Int) -> Bool {
  0 <= border < length <= forms.size and repeats_from(forms, forms.size - length, length - border)
}

// Returns the first count in the cycle that leaves this remainder when divided by the period.
pub fn Cycle.first_count(self, remainder: Int) -> Int {
  @start + (remainder - @start).floor_mod(@period)
}
