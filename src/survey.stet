// Checks a rule's answers against the declared number of forms, and keeps which form each count
// chooses.
import ./evaluator { Answers }

// No language has more than six forms. The limit keeps a mistyped header from printing millions.
pub const max_forms = 100

pub type FormCount = Int where 1 <= it <= max_forms
pub type Form = Int where 0 <= it < max_forms

pub type Survey {
  pub readonly form_count: FormCount,

  // The form that each count chooses, from 0 up. It's none where the count breaks the rule.
  pub readonly forms: List<Form?>,
  pub readonly breakage: Breakage?,
}
  claim every chosen in @forms {
    if chosen is some(form) { form < @form_count }
  }

  // There's a breakage if any count breaks the rule, and it's at the smallest that does.
  claim @breakage.map(breakage => breakage.count) == @forms.find_where(chosen => chosen is none)

// The smallest count that breaks a rule, and what the rule did there.
pub data Breakage { count: Size, fault: Fault }
pub type Fault = failed(reason: Text?) | no_such_form(index: Int)

spec fn names_a_form(index: Int?, form_count: Int) -> Bool {
  index is some(number) and 0 <= number < form_count
}

pub fn Survey.of(answers: Answers, form_count: FormCount) -> Survey {
  claim result.form_count == form_count and result.forms.size == answers.indexes.size

  // A count chooses the form that the rule gave it, provided that there's such a form.
  claim every count, index in answers.indexes {
    if names_a_form(index, form_count) {
      result.forms[count] == index
    } else {
      result.forms[count] is none
    }
  }

  claim result.breakage == first_breakage(answers, form_count)
  claim result.broken_total() == answers.indexes.count(index => not names_a_form(index, form_count))

  Survey {
    form_count,
    forms: answers.indexes.map(index => checked_form(index, form_count)),
    breakage: first_breakage(answers, form_count),
  }
}

fn checked_form(index: Int?, form_count: FormCount) -> Form? {
  number = try index
  if 0 <= number < form_count { number } else { none }
}

fn first_breakage(answers: Answers, form_count: FormCount) -> Breakage? {
  claim (result is none) == every index in answers.indexes { names_a_form(index, form_count) }

  // The count breaks the rule, and no smaller one does.
  claim if result is some(breakage) {
    breakage.count < answers.indexes.size
      and not names_a_form(answers.indexes[breakage.count], form_count)
      and every count in 0..breakage.count { names_a_form(answers.indexes[count], form_count) }
  }

  // The fault is what the rule did at that count.
  claim if result is some(breakage) {
    match breakage.fault {
      :no_such_form(index) => answers.indexes[breakage.count] == index
      :failed(reason) => answers.indexes[breakage.count] is none and reason == answers.first_failure
    }
  }

  count = try answers.indexes.find_where(index => checked_form(index, form_count) is none)
  fault: Fault = match answers.indexes[count] {
    some(index) => :no_such_form(index)
    none => :failed(answers.first_failure)
  }

  Breakage { count, fault }
}

pub fn Survey.last_count(self) -> Int { @forms.size - 1 }

pub fn Survey.broken_total(self) -> Int { @forms.count(form => form is none) }

// Returns none if no searched count chooses the form.
pub fn Survey.smallest_count(self, form: Form) -> Size? {
  claim (result is none) == every chosen in @forms { chosen != form }
  claim if result is some(count) {
    count < @forms.size
      and @forms[count] == form
      and every smaller in 0..count { @forms[smaller] != form }
  }

  @forms.find_where(chosen => chosen == form)
}

// The two smallest searched counts that choose a form.
pub data CountPair { first: Size, second: Size }

// Whether two or more searched counts choose the form.
pub spec fn Survey.is_shared(self, form: Int) -> Bool {
  any second in 0..@forms.size {
    @forms[second] == form and any first in 0..second { @forms[first] == form }
  }
}

pub spec fn Survey.is_smallest_pair(self, pair: CountPair, form: Int) -> Bool {
  pair.first < pair.second < @forms.size
    and @forms[pair.first] == form
    and @forms[pair.second] == form
    and every count in 0..pair.second { count == pair.first or @forms[count] != form }
}

pub spec fn Survey.has_pairs(self, pairs: [CountPair?]) -> Bool {
  pairs.size == @form_count and every form, found in pairs {
    if found is some(pair) { @is_smallest_pair(pair, form) } else { not @is_shared(form) }
  }
}

// Returns each declared form's pair, or none if fewer than two searched counts choose the form.
pub fn Survey.smallest_pairs(self) -> List<CountPair?> {
  claim @has_pairs(result)

  var firsts = List<Size?>.filled(@form_count, none)
  var pairs = List<CountPair?>.filled(@form_count, none)
  for count, chosen in @forms {
    invariant every form in 0..@form_count {
      if pairs[form] is some(pair) {
        @is_smallest_pair(pair, form)
      } else {
        every earlier in 0..count { (@forms[earlier] == form) == (firsts[form] == earlier) }
          and if firsts[form] is some(first) { first < count }
      }
    }

    form = chosen else continue
    if pairs[form] is not none { continue }
    match firsts[form] {
      none => firsts[form] = count
      some(first) => pairs[form] = CountPair { first, second: count }
    }
  }

  pairs
}

// Returns the declared forms that no searched count chooses.
pub fn Survey.unseen_forms(self) -> List<Int> {
  claim every form: Int {
    result.has(form) == (0 <= form < @form_count and every chosen in @forms { chosen != form })
  }

  var unseen = List<Int>()
  for form in 0..@form_count {
    if @smallest_count(form) is none { unseen.push(form) }
  }

  unseen
}
