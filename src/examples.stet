// Picks the counts that are worth proofreading. `telling_counts` proposes them, and `for_form`
// decides which form each one is shown beside. The user may request other counts in their place.
part proofs/examples

import ./pattern { Override, Pattern, Run }
import ./survey { Form, Survey }

// This keeps the sheet small for an irregular rule.
const max_examples_per_form = 24

// Which counts are a sheet's examples. The requested ones are those of --counts.
pub type Choice = usual | requested(List<Int>)

// Whether this count is worth proofreading.
pub spec fn is_telling(forms: [Form?], pattern: Pattern, count: Int) -> Bool {
  0 <= count <= 2 or is_telling_edge(forms, count) or is_exception_edge(forms, pattern, count)
}

// The end of the search isn't an edge.
pub spec fn is_telling_edge(forms: [Form?], count: Int) -> Bool {
  any first in 0..forms.size {
    any last in first..forms.size {
      is_telling_run(forms, first, last) and (count == first or count == last < forms.size - 1)
    }
  }
}

// Whether these counts are a run that's its form's second, or has a length that's new for its form.
// A run that the search cut short is only known to be new if it's longer than the others.
pub spec fn is_telling_run(forms: [Form?], first: Int, last: Int) -> Bool {
  is_run(forms, first, last)
    and (runs_ended(forms, forms[last], last) == 1 or every start in 0..first {
      every end in start..first {
        if is_run(forms, start, end) and forms[end] == forms[last] {
          if last == forms.size - 1 {
            end - start < last - first
          } else {
            end - start != last - first
          }
        }
      }
    })
}

// Whether these counts all choose alike, and those on either side of them don't.
pub spec fn is_run(forms: [Form?], first: Int, last: Int) -> Bool {
  0 <= first <= last < forms.size
    and every count in first..last { forms[count] == forms[last] }
    and (first == 0 or forms[first - 1] != forms[last])
    and (last == forms.size - 1 or forms[last + 1] != forms[last])
}

// How many of the form's runs end below this count.
pub spec fn runs_ended(forms: [Form?], form: Form?, below: Int) -> Int {
  decreases below

  if below <= 0 or below > forms.size { return 0 }
  ends_one = forms[below - 1] == form and (below == forms.size or forms[below] != form)
  runs_ended(forms, form, below - 1) + if ends_one { 1 } else { 0 }
}

pub spec fn is_exception_edge(forms: [Form?], pattern: Pattern, count: Int) -> Bool {
  any depth in 1..pattern.layers.size {
    any exception in pattern.layers[depth].overrides {
      is_edge_of(forms, exception, pattern.layers[depth].modulus, count)
    }
  }
}

// An exception that repeats has its edges where it first applies, and starts again once.
pub spec fn is_edge_of(forms: [Form?], exception: Override, modulus: Int?, count: Int) -> Bool {
  Run { first, last } = exception.run
  divisor = modulus else return count == first or count == last
  is_occurrence(forms, exception.to, first, divisor, 2, count)
    or is_occurrence(forms, exception.to, last, divisor, 1, count)
}

// Whether the count is among the first few that leave this remainder and choose this form.
pub spec fn is_occurrence(
  forms: [Form?],
  form: Form?,
  remainder: Int,
  modulus: Int,
  few: Int,
  count: Int,
) -> Bool {
  modulus > 0
    and 0 <= count < forms.size
    and count % modulus == remainder
    and forms[count] == form
    and times_chosen(forms, form, modulus, count - modulus) < few
}

// How many of this count and those a multiple of the modulus below it choose the form.
pub spec fn times_chosen(forms: [Form?], form: Form?, modulus: Int, count: Int) -> Int {
  decreases count + 1
  claim result >= 0

  if modulus <= 0 or count < 0 { return 0 }
  here = if count < forms.size and forms[count] == form { 1 } else { 0 }
  if count < modulus { here } else { here + times_chosen(forms, form, modulus, count - modulus) }
}

// Whether the count is one of a form's examples, or they've been filled up by smaller ones.
pub spec fn is_shown_if_room(counts: [Int], count: Int) -> Bool {
  counts.has(count) or (counts.size == 24 and counts[23] < count)
}

pub spec fn is_rising(counts: [Int]) -> Bool {
  every i in 0..counts.size {
    every j in i + 1..counts.size { counts[i] < counts[j] }
  }
}

// Whether the counts were all searched, and are in rising order.
spec fn can_request(survey: Survey, requested: [Int]) -> Bool {
  is_rising(requested) and every count in requested { 0 <= count < survey.forms.size }
}

pub spec fn Choice.suits(self, survey: Survey) -> Bool {
  if self is :requested(counts) { can_request(survey, counts) } else { true }
}

// Whether the counts are the requested ones that choose the form. If there are none of those, they
// are just the form's smallest count.
pub spec fn answers_request(counts: [Int], survey: Survey, form: Int, requested: [Int]) -> Bool {
  is_requested = any count in requested { survey.forms.get(count) == some(form) }
  is_rising(counts) and every count: Int {
    counts.has(count)
      == (0 <= count < survey.forms.size
        and survey.forms[count] == form
        and if is_requested {
          requested.has(count)
        } else {
          every smaller in 0..count { survey.forms[smaller] != form }
        })
  }
}

// Returns each declared form's examples, in rising order.
pub fn for_sheet(survey: Survey, pattern: Pattern, choice: Choice) -> List<List<Int>> {
  proved require choice.suits(survey)
  claim result.size == survey.form_count
  claim match choice {
    :usual => result == pick(survey, pattern)
    :requested(requested) => every form, counts in result {
      answers_request(counts, survey, form, requested)
    }
  }

  claim if choice is :requested(requested) {
    every count in requested {
      if survey.forms[count] is some(form) { result[form].has(count) }
    }
  }

  // Whatever is requested, an example really chooses its form, and a form that's chosen has one.
  claim every form, counts in result {
    every count in counts {
      0 <= count < survey.forms.size and survey.forms[count] == form
    }
  }

  claim every chosen in survey.forms {
    if chosen is some(form) { result[form].size > 0 }
  }

  :requested(requested) = choice else return pick(survey, pattern)
  var examples = List<List<Int>>()
  for form in 0..survey.form_count { examples.push(requested_for_form(survey, form, requested)) }
  examples
}

fn requested_for_form(survey: Survey, form: Form, requested: [Int]) -> List<Int> {
  proved require can_request(survey, requested)
  claim answers_request(result, survey, form, requested)
  claim result.is_empty() == every chosen in survey.forms { chosen != form }

  counts = requested.filter(count => survey.forms[count] == form)
  if not counts.is_empty() { return counts }

  // With no example, a form that the search did reach would pass for one that it didn't.
  smallest = survey.smallest_count(form) else return []
  [smallest]
}

// Returns each declared form's usual examples, in rising order.
pub fn pick(survey: Survey, pattern: Pattern) -> List<List<Int>> {
  claim result.size == survey.form_count

  // An example really chooses its form.
  claim every form, counts in result {
    every count in counts {
      0 <= count < survey.forms.size and survey.forms[count] == form
    }
  }

  // Whichever form a count chooses, that form has an example.
  claim every chosen in survey.forms {
    if chosen is some(form) { result[form].size > 0 }
  }

  claim every counts in result { is_rising(counts) and counts.size <= 24 }

  // Zero is an example unless it breaks the rule, and so is each telling count that there's room
  // for.
  claim if survey.forms.first() is some(some(form)) { result[form].has(0) }
  claim every count, chosen in survey.forms {
    if chosen is some(form) and is_telling(survey.forms, pattern, count) {
      is_shown_if_room(result[form], count)
    }
  }

  proposed = telling_counts(survey.forms, pattern)
  var examples = List<List<Int>>()
  for form in 0..survey.form_count { examples.push(for_form(survey, form, proposed)) }
  examples
}

fn for_form(survey: Survey, form: Form, proposed: [Int]) -> List<Int> {
  proved require is_rising(proposed)
  claim every count in result {
    0 <= count < survey.forms.size and survey.forms[count] == form
  }

  claim result.is_empty() == every chosen in survey.forms { chosen != form }
  claim is_rising(result) and result.size <= 24
  claim every count in proposed {
    if 0 <= count < survey.forms.size and survey.forms[count] == form {
      is_shown_if_room(result, count)
    }
  }

  smallest = survey.smallest_count(form) else return []
  var counts: List<Int> = [smallest]
  for at, count in proposed {
    invariant 1 <= counts.size <= 24 and counts[0] == smallest and is_rising(counts)
    invariant every later in proposed[at..] { counts.size == 1 or counts[counts.size - 1] < later }

    if counts.size == max_examples_per_form { break }
    if smallest < count < survey.forms.size and survey.forms[count] == form { counts.push(count) }
  }

  counts
}

// Returns them in rising order. Some may be past the end of a short search.
fn telling_counts(forms: [Form?], pattern: Pattern) -> List<Int> {
  claim is_rising(result)
  claim every count in 0..forms.size {
    if is_telling(forms, pattern, count) { result.has(count) }
  }

  var counts: List<Int> = [0, 1, 2]
  counts.append(run_edges(forms))
  counts.append(exceptions(forms, pattern))
  counts.sort()
  counts.dedup()
  counts
}

// Returns the edges of each run, apart from those that repeat an earlier run's form and length. A
// form's second run is kept even so: Russian's "one" may read well for 1 and wrongly for 21.
fn run_edges(forms: [Form?]) -> List<Int> {
  claim has_edges(result, forms, forms.size)

  var edges = List<Int>(), lengths_seen = Map<Form?, Set<Int>>(), runs_seen = Map<Form?, Int>()
  var first = 0
  for last, form in forms {
    invariant 0 <= first <= last and (last < forms.size or first == last)
    invariant last == forms.size or every count in first..last { forms[count] == forms[last] }
    invariant last == forms.size or first == 0 or forms[first - 1] != forms[last]
    invariant every other: Form? {
      (runs_seen.get(other) else 0) == runs_ended(forms, other, last) <= last
    }

    invariant every other, lengths in lengths_seen {
      every length in lengths { has_run(forms, other, length, first) }
    }

    invariant has_edges(edges, forms, last)

    is_end_of_search = last == forms.size - 1
    if not is_end_of_search and forms[last + 1] == form { continue }

    length = last + 1 - first
    runs_seen.increment(form)
    is_second = runs_seen.get(form) == 2
    edit lengths = lengths_seen.get_or_insert(form, Set())
    if is_end_of_search {
      // The search may have cut this run short, so its end and its length are only lower bounds.
      if is_second or lengths.all(seen => seen < length) { edges.push(first) }
    } else if is_second or not lengths.has(length) {
      edges.extend([first, last])
      lengths.add(length)
    }

    first = last + 1
  }

  edges
}

// Returns the edges of each exception to the pattern's first layer. An exception that repeats is
// also shown coming round again, so that 112 is read as well as 12.
fn exceptions(forms: [Form?], pattern: Pattern) -> List<Int> {
  claim every count in 0..forms.size {
    if is_exception_edge(forms, pattern, count) { result.has(count) }
  }

  var counts = List<Int>()
  for done, layer in pattern.layers[1..] {
    for exception in layer.overrides {
      invariant has_exceptions(counts, forms, pattern.layers[1..done + 1])

      Run { first, last } = exception.run
      if layer.modulus is some(modulus) {
        counts.append(occurrences(forms, exception.to, first, modulus, 2))
        counts.append(occurrences(forms, exception.to, last, modulus, 1))
      } else {
        counts.extend([first, last])
      }
    }
  }

  counts
}

// Returns the first few counts that leave this remainder and choose this form.
fn occurrences(
  forms: [Form?],
  form: Form?,
  remainder: Int,
  modulus: Int,
  wanted: Int,
) -> List<Int> {
  proved require 0 <= remainder < modulus and wanted > 0
  claim every count in 0..forms.size {
    if is_occurrence(forms, form, remainder, modulus, wanted, count) { result.has(count) }
  }

  var counts = List<Int>()
  for count in remainder..forms.size by modulus {
    invariant count % modulus == remainder
    invariant counts.size == times_chosen(forms, form, modulus, count - modulus) < wanted

    if forms[count] == form { counts.push(count) }
    if counts.size == wanted {
      proof chosen_no_less_often(forms, form, modulus, count)
      break
    }
  }

  counts
}
