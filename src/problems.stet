// Finds what's wrong with a catalog, and words it for the translator.
import ./catalog { Catalog }
import ./survey { Breakage, Survey }

// Returns a sentence or two for each problem, with the rule's problems first.
pub fn find(catalog: Catalog, survey: Survey) -> List<Text> {
  var problems = List<Text>()
  if catalog.declared_rule is none {
    problems.push("The header has no Plural-Forms, so gettext uses English's rule.")
  }

  if survey.breakage is some(breakage) { problems.push(broken_rule(breakage, survey)) }
  for form in survey.unseen_forms() { problems.push(unseen_form(form, survey)) }
  for message in catalog.messages {
    missing = message.missing_forms(survey.form_count)
    if not missing.is_empty() {
      problems.push("The message on line {message.line} is missing {named_forms(missing)}.")
    }

    undeclared = message.undeclared_forms(survey.form_count)
    if not undeclared.is_empty() {
      problems.push(
        "The message on line {message.line} has {named_forms(undeclared)}, "
          + "but {declared_forms(survey)}."
      )
    }
  }

  problems
}

fn broken_rule(breakage: Breakage, survey: Survey) -> Text {
  what_happens = match breakage.fault {
    :no_such_form(index) => "it gives form {index}, but {declared_forms(survey)}"
    :failed(some(reason)) => "it fails ({reason})"
    :failed(none) => "it fails"
  }

  "The smallest count that breaks the rule is {breakage.count}: {what_happens}. "
    + "It breaks for {survey.broken_total().with_commas()} of the counts searched."
}

// A search can't show that a form is unused, so this must never suggest that it is.
fn unseen_form(form: Int, survey: Survey) -> Text {
  other_uses = if survey.breakage is none {
    "A larger count"
  } else {
    "A larger count, or the mended rule,"
  }

  "No count from 0 to {survey.last_count().with_commas()} chose form {form}. "
    + "{other_uses} might choose it, so this is no reason to delete it."
}

fn declared_forms(survey: Survey) -> Text {
  if survey.form_count == 1 { return "the header only declares form 0" }
  "the header only declares forms 0 to {survey.form_count - 1}"
}

fn named_forms(forms: [Int]) -> Text {
  noun = if forms.size == 1 { "form" } else { "forms" }
  "{noun} {forms.map(form => "{form}").join(", ")}"
}
