// Compares the placeholders of a translation with those of its original.
import ./catalog { Message }
import ./placeholders { Placeholder, Syntax }
import ./sentences
import ./survey { CountPair }

// A message's English. Qt's and KDE's count has a placeholder even if neither original shows it.
pub data Original {
  syntax: Syntax,
  count: Placeholder?,
  singular: List<Placeholder>,
  plural: List<Placeholder>,
}

pub type Misfit =
  | other_sort(found: Placeholder, expected: Placeholder)
  | unknown(Placeholder)
  | left_out(Placeholder)
  | no_count(CountPair)

pub fn Original.of(message: Message) -> Original {
  slot = sentences.count_slot(message.singular, message.plural, message.flagged_syntax)
  syntax = message.flagged_syntax else slot?.syntax else first_syntax_in(message.plural)
  Original {
    syntax,
    count: slot?.placeholder,
    singular: placeholders.find_all(message.singular, syntax),
    plural: placeholders.find_all(message.plural, syntax),
  }
}

fn first_syntax_in(plural: Str) -> Syntax {
  for syntax in placeholders.unflagged_syntaxes {
    if not placeholders.find_all(plural, syntax).is_empty() { return syntax }
  }

  :printf
}

// `used` is a form's placeholders, from left to right. `pair` is none if fewer than two counts
// choose the form, which can then do without the count.
pub fn Original.misfit(self, used: [Placeholder], pair: CountPair?) -> Misfit? {
  if used.first_where(placeholder => not @provides(placeholder)) is some(found) {
    expected = @first_taking(found.argument) else return :unknown(found)
    return :other_sort(found, expected)
  }

  if @plural.first_where(other => @is_needed(other) and not @has_match(used, other))
      is some(needed) {
    return :left_out(needed)
  }

  count = try @count
  if @has_match(@plural, count) and not @has_match(used, count) {
    :no_count(try pair)
  } else {
    none
  }
}

// Whether every form has to have this placeholder of the plural's.
fn Original.is_needed(self, placeholder: Placeholder) -> Bool {
  not @is_count(placeholder) and @has_match(@singular, placeholder)
}

fn Original.provides(self, placeholder: Placeholder) -> Bool {
  @is_count(placeholder) or @has_match(@plural, placeholder) or @has_match(@singular, placeholder)
}

fn Original.first_taking(self, argument: placeholders.Argument) -> Placeholder? {
  @plural.first_where(other => other.argument == argument)
    else @singular.first_where(other => other.argument == argument)
}

fn Original.is_count(self, placeholder: Placeholder) -> Bool {
  @count is some(count) and count.matches(placeholder, @syntax)
}

fn Original.has_match(self, among: [Placeholder], placeholder: Placeholder) -> Bool {
  among.any(other => other.matches(placeholder, @syntax))
}

// Returns what follows "Form 1 of the message on line 7".
pub fn Misfit.text(self) -> Text {
  match self {
    :other_sort(found, expected) =>
      "has {found.spelling} where the original has {expected.spelling}."
    :unknown(found) => "has {found.spelling}, which the original doesn't."
    :left_out(needed) => "leaves out {needed.spelling}."
    :no_count(pair) =>
      "leaves out the count, so it reads the same for {pair.first} and {pair.second}."
  }
}
