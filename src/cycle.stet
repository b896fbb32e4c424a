// Finds the point from which a rule's choices repeat, and how often they do.
import ./survey { Form }

pub data Cycle { start: Size, period: Size } where period > 0

// Returns none unless a cycle is seen twice in full, and covers the upper half of the search.
pub fn find(forms: [Form?]) -> Cycle? {
  // From its start, the cycle holds for every count that was searched.
  claim if result is some(cycle) {
    cycle.start + cycle.period <= forms.size
      and every count in cycle.start..forms.size - cycle.period {
        forms[count] == forms[count + cycle.period]
      }
  }

  period = try likeliest_period(forms)
  var start = forms.size - period
  while start > 0 and forms[start - 1] == forms[start - 1 + period] { start -= 1 }

  Cycle { start, period }
}

// Returns the period that predicts the most counts, and the shortest if several do.
//
// This is the Knuth-Morris-Pratt failure function, run from the last count down. borders[n] is the
// size of the longest proper prefix of the last n forms that's also their suffix, so their shortest
// period is n - borders[n].
fn likeliest_period(forms: [Form?]) -> Size? {
  last = forms.size - 1
  var borders = List.filled(forms.size + 1, 0), best: Size? = none, best_border = 0
  for length in 2..=forms.size {
    added = forms[forms.size - length]
    var border = borders[length - 1]
    while border > 0 and forms[last - border] != added { border = borders[border] }
    if forms[last - border] == added { border += 1 }
    borders[length] = border

    period = length - border
    if border > best_border and 2 * period <= length and 2 * length >= forms.size {
      best = period
      best_border = border
    }
  }

  best
}

// Returns the first count in the cycle that leaves this remainder when divided by the period.
pub fn Cycle.first_count(self, remainder: Int) -> Int {
  @start + (remainder - @start).floor_mod(@period)
}
