// Restates a rule's choices the way a grammar book would: by last digit, then the exceptions by
// longer endings, such as the teens, and then the exceptional counts themselves.
import ./cycle { Cycle }
import ./survey { Form }

// Each layer overrides those before it. Beneath the first, no count chooses any form.
pub data Pattern { cycle: Cycle?, layers: List<Layer> }

// A layer's runs are of remainders after dividing by its modulus, or of counts if it has none.
pub data Layer { modulus: Int?, overrides: List<Override> }
pub data Override { run: Run, from: Form?, to: Form? }
pub data Run { first: Int, last: Int }

pub fn Pattern.of(forms: [Form?]) -> Pattern {
  found = cycle.find(forms)
  var layers = List<Layer>(), usual: List<Form?> = [none]
  if found is some(repeating) {
    one_period = List.filled_by(repeating.period, at => forms[repeating.first_count(at)])
    for modulus in moduli(repeating.period) {
      finer = List.filled_by(modulus, remainder => commonest(one_period, remainder, modulus))
      layers.push(Layer { modulus, overrides: differences(usual, finer) })
      usual = finer
    }
  }

  layers.push(Layer { modulus: none, overrides: differences(usual, forms) })
  Pattern { cycle: found, layers }
}

// Returns what the last digit says about a place in the period, then the last two digits, and so
// on, ending with the period itself. Each divides the next.
fn moduli(period: Int) -> List<Int> {
  var found = List<Int>(), power = 10
  while power < period {
    found.push_unique(period.gcd(power))
    power *= 10
  }

  found.push_unique(period)
  found
}

fn commonest(one_period: [Form?], remainder: Int, modulus: Int) -> Form? {
  var tally = Map<Form?, Int>(), leader = one_period[remainder], most = 0
  for at in remainder..one_period.size by modulus {
    edit votes = tally.get_or_insert(one_period[at], 0)
    votes += 1
    if votes > most {
      leader = one_period[at]
      most = votes
    }
  }

  leader
}

// Returns where `actual` differs from `usual`, which repeats for as long as it's needed.
fn differences(usual: [Form?], actual: [Form?]) -> List<Override> {
  var overrides = List<Override>()
  for at, to in actual {
    from = usual[at % usual.size]
    if from == to { continue }
    if edit overrides.last() is some(latest)
        and latest.run.last == at - 1
        and latest.from == from
        and latest.to == to {
      latest.run.last = at
    } else {
      overrides.push(Override { run: Run { first: at, last: at }, from, to })
    }
  }

  overrides
}

// One line of a form's description. A later clause overrides an earlier one.
pub data Clause { is_chosen: Bool, modulus: Int?, runs: List<Run> }

// Returns no clauses if no count chooses the form.
pub fn Pattern.clauses(self, form: Form) -> List<Clause> {
  var clauses = List<Clause>()
  for layer in @layers {
    for is_chosen in [true, false] {
      runs = layer.joined_runs(change => (if is_chosen { change.to } else { change.from }) == form)
      if not runs.is_empty() {
        clauses.push(Clause { is_chosen, modulus: layer.modulus, runs })
      }
    }
  }

  clauses
}

fn Layer.joined_runs(self, is_wanted: fn(Override) -> Bool) -> List<Run> {
  var runs = List<Run>()
  for change in @overrides {
    if not is_wanted(change) { continue }
    if edit runs.last() is some(latest) and latest.last + 1 == change.run.first {
      latest.last = change.run.last
    } else {
      runs.push(change.run)
    }
  }

  runs
}
