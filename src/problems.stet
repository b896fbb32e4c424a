// Finds what's wrong with a catalog, and words it for the translator.
import ./catalog { Catalog, Message }
import ./original { Misfit }
import ./placeholders
import ./survey { Breakage, CountPair, Survey }

pub type Problem =
  | no_rule
  | broken_rule(Breakage)
  | unseen_form(Int)
  | missing_forms(line: Int, forms: List<Int>)
  | undeclared_forms(line: Int, forms: List<Int>)
  | misfit(line: Int, form: Int, Misfit)

// Whether there's nothing to warn of.
pub spec fn is_sound(catalog: Catalog, survey: Survey) -> Bool {
  not lacks_needed_rule(catalog)
    and every chosen in survey.forms { chosen is not none }
    and every form in 0..survey.form_count { not is_unseen(form, survey) }
    and every message in catalog.messages { is_faultless(message, survey) }
}

pub spec fn is_faultless(message: Message, survey: Survey) -> Bool {
  every form in 0..survey.form_count {
    message.has_text(form) and not is_unfit(message, form, survey)
  } and every form, _ in message.translations { form < survey.form_count }
}

// Whether the form is there, isn't accepted, and doesn't fit its original.
pub spec fn is_unfit(message: Message, form: Int, survey: Survey) -> Bool {
  message.has_text(form)
    and not message.accepted_forms.has(form)
    and message.translations.get(form) is some(text)
    and not message.original.is_met_by(text, survey.is_shared(form))
}

pub spec fn has_misfit(message: Message, form: Int, misfit: Misfit, survey: Survey) -> Bool {
  is_unfit(message, form, survey)
    and message.translations.get(form) is some(text)
    and message.original.has_first(misfit, text, survey.is_shared(form))
    and if misfit is :no_count(pair) { survey.is_smallest_pair(pair, form) }
}

// Whether the plural shows the count, and the form either leaves it out or hides it.
pub spec fn never_shows_count(message: Message, form: Int) -> Bool {
  message.original.count is some(count)
    and message.original.in_plural.has(count)
    and message.translations.get(form) is some(text)
    and every found in placeholders.find_all(text, message.original.syntax) {
      found.argument != count.argument or found.prints_nothing
    }
}

// A rule is only ever used to choose among a plural message's forms.
pub spec fn lacks_needed_rule(catalog: Catalog) -> Bool {
  catalog.declared_rule is none and catalog.messages.size > 0
}

pub spec fn is_unseen(form: Int, survey: Survey) -> Bool {
  0 <= form < survey.form_count and every chosen in survey.forms { chosen != form }
}

// Whether the catalog really has this problem.
pub spec fn Problem.is_real(self, catalog: Catalog, survey: Survey) -> Bool {
  match self {
    :no_rule => lacks_needed_rule(catalog)
    :broken_rule(breakage) => survey.breakage == breakage
    :unseen_form(form) => is_unseen(form, survey)
    :missing_forms(_, _)
      | :undeclared_forms(_, _)
      | :misfit(_, _, _) => any message in catalog.messages { @is_real_of(message, survey) }
  }
}

pub spec fn Problem.is_real_of(self, message: Message, survey: Survey) -> Bool {
  match self {
    :no_rule | :broken_rule(_) | :unseen_form(_) => false
    :missing_forms(line, forms) => message.line == line
      and forms.size > 0
      and every form in forms { 0 <= form < survey.form_count and not message.has_text(form) }
    :undeclared_forms(line, forms) => message.line == line
      and forms.size > 0
      and every form in forms { form >= survey.form_count and message.translations.has(form) }
    :misfit(line, form, misfit) => message.line == line
      and 0 <= form < survey.form_count
      and has_misfit(message, form, misfit, survey)
  }
}

// Whether the list names each form that the message lacks, and each that it shouldn't have.
pub spec fn warn_of(problems: [Problem], message: Message, form_count: Int) -> Bool {
  every form in 0..form_count {
    message.has_text(form) or any problem in problems {
      problem is :missing_forms(line, forms) and line == message.line and forms.has(form)
    }
  }
    and every form, _ in message.translations {
      form < form_count or any problem in problems {
        problem is :undeclared_forms(line, forms) and line == message.line and forms.has(form)
      }
    }
}

pub spec fn name_misfit(problems: [Problem], message: Message, form: Int) -> Bool {
  any problem in problems {
    problem is :misfit(line, named, _) and line == message.line and named == form
  }
}

// Returns the rule's problems first.
pub fn find(catalog: Catalog, survey: Survey) -> List<Problem> {
  // Nothing is left out.
  claim if lacks_needed_rule(catalog) { result.has(:no_rule) }
  claim if survey.breakage is some(breakage) { result.has(:broken_rule(breakage)) }
  claim every form: Int {
    if is_unseen(form, survey) { result.has(:unseen_form(form)) }
  }

  claim every message in catalog.messages { warn_of(result, message, survey.form_count) }
  claim every message in catalog.messages {
    every form in 0..survey.form_count {
      if is_unfit(message, form, survey) { name_misfit(result, message, form) }
    }
  }

  // Two counts never read the same without a warning, unless the translator meant them to.
  claim every message in catalog.messages {
    every form in 0..survey.form_count {
      if message.has_text(form) and never_shows_count(message, form) and survey.is_shared(form) {
        message.accepted_forms.has(form) or name_misfit(result, message, form)
      }
    }
  }

  // Nothing is made up.
  claim every problem in result { problem.is_real(catalog, survey) }
  claim result.is_empty() == is_sound(catalog, survey)

  // With no plural messages, only what the search found can fail a build.
  claim if catalog.messages.is_empty() {
    every problem in result { problem is :broken_rule(_) | :unseen_form(_) }
  }

  var problems = List<Problem>()
  if catalog.declared_rule is none and not catalog.messages.is_empty() { problems.push(:no_rule) }
  if survey.breakage is some(breakage) { problems.push(:broken_rule(breakage)) }
  for form in survey.unseen_forms() { problems.push(:unseen_form(form)) }

  pairs = survey.smallest_pairs()
  for message in catalog.messages { problems.append(of_message(message, survey, pairs)) }

  // Any real problem makes the catalog unsound, and naming one spares the prover a long search.
  prove if not problems.is_empty() { not is_sound(catalog, survey) } by {
    real_is_unsound(problems[0], catalog, survey)
  }

  problems
}

proof fn real_is_unsound(problem: Problem, catalog: Catalog, survey: Survey) {
  claim if problem.is_real(catalog, survey) { not is_sound(catalog, survey) }
}

// Returns the positions of the messages that have a problem of their own.
pub fn faulty_messages(catalog: Catalog, survey: Survey) -> List<Int> {
  claim every at in result { 0 <= at < catalog.messages.size }
  claim every place in 1..result.size { result[place - 1] < result[place] }
  claim every at, message in catalog.messages {
    result.has(at) == not is_faultless(message, survey)
  }

  pairs = survey.smallest_pairs()
  var faulty = List<Int>()
  for at, message in catalog.messages {
    // These spare the prover a long search.
    invariant every position in faulty { 0 <= position < at }
    invariant every earlier in 0..at {
      faulty.has(earlier) == not is_faultless(catalog.messages[earlier], survey)
    }

    if not of_message(message, survey, pairs).is_empty() { faulty.push(at) }
  }

  faulty
}

// `pairs` has each form's smallest pair, which takes too long to find again for every message.
fn of_message(message: Message, survey: Survey, pairs: [CountPair?]) -> List<Problem> {
  proved require survey.has_pairs(pairs)
  claim result.is_empty() == is_faultless(message, survey)
  claim warn_of(result, message, survey.form_count)
  claim every form in 0..survey.form_count {
    if is_unfit(message, form, survey) { name_misfit(result, message, form) }
  }

  claim every problem in result { problem.is_real_of(message, survey) }

  var problems = List<Problem>()
  missing = message.missing_forms(survey.form_count)
  if not missing.is_empty() { problems.push(:missing_forms(message.line, missing)) }

  undeclared = message.undeclared_forms(survey.form_count)
  if not undeclared.is_empty() { problems.push(:undeclared_forms(message.line, undeclared)) }

  for form in 0..survey.form_count {
    invariant every problem in problems { problem.is_real_of(message, survey) }

    if message.accepted_forms.has(form) { continue }
    translation = message.translation(form) else continue
    if message.original.misfit(translation, pairs[form]) is some(misfit) {
      problems.push(:misfit(message.line, form, misfit))
    }
  }

  prove if not problems.is_empty() { problems[0].is_real_of(message, survey) }
  problems
}

// Returns a sentence or two.
pub fn Problem.text(self, survey: Survey) -> Text {
  claim match self {
    :no_rule => result.starts_with("The header has no Plural-Forms")
    :broken_rule(breakage) => reports_breakage(result, breakage, survey)
    :unseen_form(form) => reports_unseen(result, form, survey)
    :missing_forms(line, forms) => result
      == "The message on line " + signed_decimal(line) + " is missing " + spelled_forms(forms) + "."
    :undeclared_forms(line, forms) => result.starts_with(
      "The message on line " + signed_decimal(line) + " has " + spelled_forms(forms) + ", but "
    )
    :misfit(line, form, misfit) => result
      == "Form "
        + signed_decimal(form)
        + " of the message on line "
        + signed_decimal(line)
        + " "
        + misfit.text().bytes
  }

  match self {
    :no_rule => "The header has no Plural-Forms, so gettext uses English's rule."
    :broken_rule(breakage) => broken_rule(breakage, survey)
    :unseen_form(form) => unseen_form(form, survey)
    :missing_forms(line, forms) => "The message on line {line} is missing {named_forms(forms)}."
    :undeclared_forms(line, forms) =>
      "The message on line {line} has {named_forms(forms)}, but {declared_forms(survey)}."
    :misfit(line, form, misfit) => "Form {form} of the message on line {line} {misfit.text()}"
  }
}

// Whether the text gives the count, what the rule did there, and how many counts break the rule.
pub spec fn reports_breakage(text: [u8], breakage: Breakage, survey: Survey) -> Bool {
  fault = match breakage.fault {
    :no_such_form(index) => "it gives form " + signed_decimal(index) + ", "
    :failed(some(reason)) => "it fails (" + reason.bytes + ")"
    :failed(none) => "it fails. "
  }

  total = survey.forms.count(chosen => chosen is none)
  text.starts_with(
    "The smallest count that breaks the rule is " + signed_decimal(breakage.count) + ": " + fault
  ) and text.ends_with("It breaks for " + decimal_with_commas(total) + " of the counts searched.")
}

// Whether the text gives the form and the range searched, and warns against deleting the form.
pub spec fn reports_unseen(text: [u8], form: Int, survey: Survey) -> Bool {
  range = "from 0 to " + decimal_with_commas(survey.forms.size - 1)
  text.starts_with("No count " + range + " chose form " + signed_decimal(form) + ". ")
    and text.ends_with("so this is no reason to delete it.")
}

pub spec fn spelled_forms(forms: [Int]) -> [u8] {
  noun = if forms.size == 1 { "form " } else { "forms " }
  noun + forms.map(form => signed_decimal(form)).join(", ")
}

fn broken_rule(breakage: Breakage, survey: Survey) -> Text {
  what_happens = match breakage.fault {
    :no_such_form(index) => "it gives form {index}, but {declared_forms(survey)}"
    :failed(some(reason)) => "it fails ({reason})"
    :failed(none) => "it fails"
  }

  "The smallest count that breaks the rule is {breakage.count}: {what_happens}. "
    + "It breaks for {survey.broken_total().with_commas()} of the counts searched."
}

// A search can't show that a form is unused, so this must never suggest that it is.
fn unseen_form(form: Int, survey: Survey) -> Text {
  other_uses = if survey.breakage is none {
    "A larger count"
  } else {
    "A larger count, or the mended rule,"
  }

  "No count from 0 to {survey.last_count().with_commas()} chose form {form}. "
    + "{other_uses} might choose it, so this is no reason to delete it."
}

fn declared_forms(survey: Survey) -> Text {
  if survey.form_count == 1 { return "the header only declares form 0" }
  "the header only declares forms 0 to {survey.form_count - 1}"
}

fn named_forms(forms: [Int]) -> Text {
  noun = if forms.size == 1 { "form" } else { "forms" }
  "{noun} {forms.map(form => "{form}").join(", ")}"
}
