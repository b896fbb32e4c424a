// Restates a rule's choices the way a grammar book would: by last digit, then the exceptions by
// longer endings, such as the teens, and then the exceptional counts themselves.
import ./cycle { Cycle }
import ./survey { Form }

// Each layer overrides those before it. Beneath the first, no count chooses any form.
pub type Pattern { pub readonly cycle: Cycle?, pub readonly layers: List<Layer> }
  claim @layers.size > 0
  claim every layer in @layers { layer.is_well_formed() }

// A layer's runs are of remainders after dividing by its modulus, or of counts if it has none.
pub data Layer { modulus: Int?, overrides: List<Override> }
pub data Override { run: Run, from: Form?, to: Form? }
pub data Run { first: Int, last: Int }

// What a run has to hold in order to cover this count.
pub spec fn place(count: Int, modulus: Int?) -> Int {
  if modulus is some(divisor) and divisor > 0 { count % divisor } else { count }
}

pub spec fn Run.holds(self, number: Int) -> Bool { @first <= number <= @last }

pub spec fn Run.fits(self, modulus: Int?) -> Bool {
  0 <= @first <= @last and (modulus is none or modulus is some(divisor) and @last < divisor)
}

pub spec fn Layer.is_well_formed(self) -> Bool {
  (@modulus else 1) > 0 and every change in @overrides { change.run.fits(@modulus) }
}

// Whether the layers take this count to this form. Each override on the way has to start from the
// form that the layers beneath it gave, and change it.
pub spec fn leads_to(layers: [Layer], count: Int, form: Form?) -> Bool {
  decreases layers.size

  top = layers.last() else return form is none
  at = place(count, top.modulus)
  beneath = layers[..layers.size - 1]
  if every change in top.overrides { not change.run.holds(at) } {
    return leads_to(beneath, count, form)
  }

  every change in top.overrides {
    if change.run.holds(at) {
      change.to == form and change.from != form and leads_to(beneath, count, change.from)
    }
  }
}

// Whether the layers take every count to its place in `usual`, which repeats.
spec fn repeats(layers: [Layer], usual: [Form?]) -> Bool {
  usual.size > 0 and every count: Size { leads_to(layers, count, usual[count % usual.size]) }
}

pub fn Pattern.of(forms: [Form?]) -> Pattern {
  claim result.cycle == cycle.find(forms)
  claim every count, chosen in forms { leads_to(result.layers, count, chosen) }

  found = cycle.find(forms)
  var layers = List<Layer>(), usual: List<Form?> = [none]
  if found is some(repeating) {
    one_period = List.filled_by(repeating.period, at => forms[repeating.first_count(at)])
    steps = moduli(repeating.period)
    for step, modulus in steps {
      invariant usual.size == if step == 0 { 1 } else { steps[step - 1] }
      invariant every layer in layers { layer.is_well_formed() }
      invariant repeats(layers, usual)

      finer = List.filled_by(modulus, remainder => commonest(one_period, remainder, modulus))
      layers.push(Layer { modulus, overrides: differences(usual, finer) })
      usual = finer
    }
  }

  layers.push(Layer { modulus: none, overrides: differences(usual, forms) })
  Pattern { cycle: found, layers }
}

// Returns what the last digit says about a place in the period, then the last two digits, and so
// on, ending with the period itself. Each divides the next.
fn moduli(period: Int) -> List<Int> {
  require period > 0
  claim every modulus in result { modulus > 0 }
  claim every at in 1..result.size { result[at] % result[at - 1] == 0 }

  var found = List<Int>(), power = 10
  while power < period {
    // A number that divides both of these also divides their gcd, which is the next modulus.
    invariant every modulus in found {
      modulus > 0 and period % modulus == 0 and power % modulus == 0
    }

    found.push_unique(period.gcd(power))
    power *= 10
  }

  found.push_unique(period)
  found
}

fn commonest(one_period: [Form?], remainder: Int, modulus: Int) -> Form? {
  var tally = Map<Form?, Int>(), leader = one_period[remainder], most = 0
  for at in remainder..one_period.size by modulus {
    edit votes = tally.get_or_insert(one_period[at], 0)
    votes += 1
    if votes > most {
      leader = one_period[at]
      most = votes
    }
  }

  leader
}

// Whether the overrides hold just the places below `end` where the two differ, and say how.
spec fn are_differences(overrides: [Override], usual: [Form?], actual: [Form?], end: Int) -> Bool {
  usual.size > 0
    and end <= actual.size
    and every change in overrides {
      0 <= change.run.first <= change.run.last < end
        and change.from != change.to
        and every at in change.run.first..=change.run.last {
          change.from == usual[at % usual.size] and change.to == actual[at]
        }
    }
    and every at in 0..end {
      usual[at % usual.size] == actual[at] or any change in overrides { change.run.holds(at) }
    }
}

// Returns where `actual` differs from `usual`, which repeats for as long as it's needed.
fn differences(usual: [Form?], actual: [Form?]) -> List<Override> {
  require usual.size > 0
  claim are_differences(result, usual, actual, actual.size)

  var overrides = List<Override>()
  for at, to in actual {
    from = usual[at % usual.size]
    if from == to { continue }
    if edit overrides.last() is some(latest)
        and latest.run.last == at - 1
        and latest.from == from
        and latest.to == to {
      latest.run.last = at
    } else {
      overrides.push(Override { run: Run { first: at, last: at }, from, to })
    }
  }

  overrides
}

// One line of a form's description. A later clause overrides an earlier one.
pub data Clause { is_chosen: Bool, modulus: Int?, runs: List<Run> }

pub spec fn Clause.is_well_formed(self) -> Bool {
  (@modulus else 1) > 0 and @runs.size > 0 and every run in @runs { run.fits(@modulus) }
}

// Reads the clauses as a translator would: the last one that mentions a count decides.
pub spec fn say_chosen(clauses: [Clause], count: Int) -> Bool {
  decreases clauses.size

  clause = clauses.last() else return false
  if any run in clause.runs { run.holds(place(count, clause.modulus)) } { return clause.is_chosen }
  say_chosen(clauses[..clauses.size - 1], count)
}

// Returns no clauses if no count chooses the form.
pub fn Pattern.clauses(self, form: Form) -> List<Clause> {
  claim every clause in result { clause.is_well_formed() }
  claim agree(result, @layers, form)

  var clauses = List<Clause>()
  for at, layer in @layers {
    invariant agree(clauses, @layers[..at], form)

    gained = layer.joined_runs(form, is_chosen: true)
    lost = layer.joined_runs(form, is_chosen: false)
    if not gained.is_empty() {
      clauses.push(Clause { is_chosen: true, modulus: layer.modulus, runs: gained })
    }

    if not lost.is_empty() {
      clauses.push(Clause { is_chosen: false, modulus: layer.modulus, runs: lost })
    }
  }

  clauses
}

// A form's clauses cover the counts that choose it, and no others.
pub proof fn clauses_are_true(forms: [Form?], form: Form) {
  claim every count, chosen in forms {
    say_chosen(Pattern.of(forms).clauses(form), count) == (chosen == form)
  }
}

// Whether the clauses say that a count chooses the form exactly when the layers take it there.
pub spec fn agree(clauses: [Clause], layers: [Layer], form: Form) -> Bool {
  every count: Size {
    every chosen: Form? {
      if leads_to(layers, count, chosen) { say_chosen(clauses, count) == (chosen == form) }
    }
  }
}

// Returns the form that gains the run, or else the one that loses it.
fn Override.side(self, is_chosen: Bool) -> Form? {
  if is_chosen { @to } else { @from }
}

spec fn Layer.moves(self, at: Int, form: Form, is_chosen: Bool) -> Bool {
  any change in @overrides { change.run.holds(at) and change.side(is_chosen) == form }
}

// Returns the runs that the layer moves to the form, or else those that it moves away from it.
fn Layer.joined_runs(self, form: Form, is_chosen: Bool) -> List<Run> {
  proved require @is_well_formed()
  claim every run in result { run.fits(@modulus) }
  claim every at: Int {
    (any run in result { run.holds(at) }) == @moves(at, form, is_chosen)
  }

  var runs = List<Run>()
  for change in @overrides {
    if change.side(is_chosen) != form { continue }
    if edit runs.last() is some(latest) and latest.last + 1 == change.run.first {
      latest.last = change.run.last
    } else {
      runs.push(change.run)
    }
  }

  runs
}
