// Picks the counts that are worth proofreading. Rules of thumb propose them, and `for_form`, which
// is proved, decides which form each one is shown beside.
import ./pattern { Pattern, Run }
import ./survey { Form, Survey }

// This keeps the sheet small for an irregular rule.
const max_examples_per_form = 24

// Returns each declared form's examples, in rising order.
pub fn pick(survey: Survey, pattern: Pattern) -> List<List<Int>> {
  claim result.size == survey.form_count

  // An example really chooses its form.
  claim every form, counts in result {
    every count in counts {
      0 <= count < survey.forms.size and survey.forms[count] == form
    }
  }

  // Whichever form a count chooses, that form has an example.
  claim every chosen in survey.forms {
    if chosen is some(form) { result[form].size > 0 }
  }

  proposed = telling_counts(survey.forms, pattern)
  var examples = List<List<Int>>()
  for form in 0..survey.form_count { examples.push(for_form(survey, form, proposed)) }
  examples
}

fn for_form(survey: Survey, form: Form, proposed: [Int]) -> List<Int> {
  claim every count in result {
    0 <= count < survey.forms.size and survey.forms[count] == form
  }

  claim result.is_empty() == every chosen in survey.forms { chosen != form }

  smallest = survey.smallest_count(form) else return []
  var counts: List<Int> = [smallest]
  for count in proposed {
    if counts.size == max_examples_per_form { break }
    if smallest < count < survey.forms.size and survey.forms[count] == form { counts.push(count) }
  }

  counts
}

// Returns them in rising order. Some may be past the end of a short search.
fn telling_counts(forms: [Form?], pattern: Pattern) -> List<Int> {
  var counts: List<Int> = [0, 1, 2]
  counts.append(run_edges(forms))
  counts.append(exceptions(forms, pattern))
  counts.sort()
  counts.dedup()
  counts
}

// Returns the edges of each run, apart from those that repeat an earlier run's form and length. A
// form's second run is kept even so: Russian's "one" may read well for 1 and wrongly for 21.
fn run_edges(forms: [Form?]) -> List<Int> {
  var edges = List<Int>(), lengths_seen = Map<Form?, Set<Int>>(), runs_seen = Map<Form?, Int>()
  var first = 0
  for last, form in forms {
    is_end_of_search = last == forms.size - 1
    if not is_end_of_search and forms[last + 1] == form { continue }

    length = last + 1 - first
    runs_seen.increment(form)
    is_second = runs_seen.get(form) == 2
    edit lengths = lengths_seen.get_or_insert(form, Set())
    if is_end_of_search {
      // The search may have cut this run short, so its end and its length are only lower bounds.
      if is_second or lengths.all(seen => seen < length) { edges.push(first) }
    } else if is_second or not lengths.has(length) {
      edges.extend([first, last])
      lengths.add(length)
    }

    first = last + 1
  }

  edges
}

// Returns the edges of each exception to the pattern's first layer. An exception that repeats is
// also shown coming round again, so that 112 is read as well as 12.
fn exceptions(forms: [Form?], pattern: Pattern) -> List<Int> {
  var counts = List<Int>()
  for layer in pattern.layers[1..] {
    for exception in layer.overrides {
      Run { first, last } = exception.run
      if layer.modulus is some(modulus) {
        counts.append(occurrences(forms, exception.to, first, modulus, 2))
        counts.append(occurrences(forms, exception.to, last, modulus, 1))
      } else {
        counts.extend([first, last])
      }
    }
  }

  counts
}

// Returns the first few counts that leave this remainder and choose this form.
fn occurrences(
  forms: [Form?],
  form: Form?,
  remainder: Int,
  modulus: Int,
  wanted: Int,
) -> List<Int> {
  var counts = List<Int>()
  for count in remainder..forms.size by modulus {
    if forms[count] == form { counts.push(count) }
    if counts.size == wanted { break }
  }

  counts
}
