// Compares the placeholders of a translation with those of its original.
import ./catalog { Message }
import ./placeholders { Placeholder, Syntax }
import ./sentences
import ./survey { CountPair }

// A message's English. Qt's and KDE's count has a placeholder even if neither original shows it.
pub data Original {
  syntax: Syntax,
  count: Placeholder?,
  singular: List<Placeholder>,
  plural: List<Placeholder>,
  forbids_stray_percent: Bool,
}

pub type Misfit =
  | other_sort(found: Placeholder, expected: Placeholder)
  | unknown(Placeholder)
  | left_out(Placeholder)
  | no_count(CountPair)
  | stray_percent

pub fn Original.of(message: Message) -> Original {
  slot = sentences.count_slot(message.singular, message.plural, message.flagged_syntax)
  syntax = message.flagged_syntax else slot?.syntax else first_syntax_in(message.plural)
  count = slot?.placeholder
  Original {
    syntax,
    count,
    singular: compared_in(message.singular, syntax, count),
    plural: compared_in(message.plural, syntax, count),

    // An original's own stray "%" may be a placeholder that this program doesn't know, such as
    // "%m".
    forbids_stray_percent: message.has_printf_flag
      and message.flagged_syntax is none
      and not placeholders.has_stray_percent(message.singular)
      and not placeholders.has_stray_percent(message.plural),
  }
}

// Returns the placeholders from left to right. Any that hides the count is as good as left out.
fn compared_in(text: Str, syntax: Syntax, count: Placeholder?) -> List<Placeholder> {
  placeholders.find_all(text, syntax)
    .filter(found => not (count is some(hidden) and found.hides(hidden)))
}

fn first_syntax_in(plural: Str) -> Syntax {
  for syntax in placeholders.unflagged_syntaxes {
    if not placeholders.find_all(plural, syntax).is_empty() { return syntax }
  }

  :printf
}

// Whether they take the same argument, and are of one sort if they're printf's and unnamed.
spec fn Original.takes_alike(self, one: Placeholder, other: Placeholder) -> Bool {
  one.argument == other.argument
    and (@syntax != :printf or one.argument is :name(_) or one.sort == other.sort)
}

spec fn Original.is_among(self, placeholder: Placeholder, among: [Placeholder]) -> Bool {
  any other in among { @takes_alike(other, placeholder) }
}

spec fn Original.takes_count(self, placeholder: Placeholder) -> Bool {
  @count is some(count) and @takes_alike(count, placeholder)
}

spec fn Original.is_foreign(self, found: Placeholder) -> Bool {
  not @takes_count(found) and not @is_among(found, @plural) and not @is_among(found, @singular)
}

spec fn Original.is_dropped(self, needed: Placeholder, used: [Placeholder]) -> Bool {
  not @takes_count(needed) and @is_among(needed, @singular) and not @is_among(needed, used)
}

spec fn Original.is_count_dropped(self, used: [Placeholder]) -> Bool {
  @count is some(count) and @is_among(count, @plural) and not @is_among(count, used)
}

spec fn Original.has_no_foreign(self, used: [Placeholder]) -> Bool {
  every found in used { not @is_foreign(found) }
}

spec fn Original.has_none_dropped(self, used: [Placeholder]) -> Bool {
  every needed in @plural { not @is_dropped(needed, used) }
}

spec fn Original.is_matched_by(self, used: [Placeholder], is_shared: Bool) -> Bool {
  @has_no_foreign(used) and @has_none_dropped(used) and not (is_shared and @is_count_dropped(used))
}

spec fn Original.has_forbidden_percent(self, translation: Str) -> Bool {
  @forbids_stray_percent and placeholders.has_stray_percent(translation)
}

// Whether there's nothing to say of a form that has this translation.
pub spec fn Original.is_met_by(self, translation: Str, is_shared: Bool) -> Bool {
  @is_matched_by(compared_in(translation, @syntax, @count), is_shared)
    and not @has_forbidden_percent(translation)
}

spec fn Original.is_first_foreign(self, found: Placeholder, used: [Placeholder]) -> Bool {
  @is_foreign(found) and any at, placeholder in used {
    placeholder == found and every before in 0..at { not @is_foreign(used[before]) }
  }
}

spec fn lacks_argument(among: [Placeholder], found: Placeholder) -> Bool {
  every other in among { other.argument != found.argument }
}

// Whether the misfit is true of the form, and is the first of its misfits.
pub spec fn Original.has_first(self, misfit: Misfit, translation: Str, is_shared: Bool) -> Bool {
  used = compared_in(translation, @syntax, @count)
  match misfit {
    :other_sort(found, expected) => @is_first_foreign(found, used)
      and expected.argument == found.argument
      and (@plural.has(expected) or (lacks_argument(@plural, found) and @singular.has(expected)))
    :unknown(found) => @is_first_foreign(found, used)
      and lacks_argument(@plural, found)
      and lacks_argument(@singular, found)
    :left_out(needed) => @has_no_foreign(used)
      and @is_dropped(needed, used)
      and any at, placeholder in @plural {
        placeholder == needed and every before in 0..at { not @is_dropped(@plural[before], used) }
      }
    :no_count(_) => @has_no_foreign(used) and @has_none_dropped(used) and @is_count_dropped(used)
    :stray_percent => @is_matched_by(used, is_shared) and @has_forbidden_percent(translation)
  }
}

// `pair` is none if fewer than two counts choose the form, which can then do without the count.
pub fn Original.misfit(self, translation: Str, pair: CountPair?) -> Misfit? {
  claim (result is none) == @is_met_by(translation, pair is not none)
  claim if result is some(misfit) { @has_first(misfit, translation, pair is not none) }
  claim if result is some(:no_count(given)) { pair == given }

  used = compared_in(translation, @syntax, @count)
  if used.first_where(placeholder => not @provides(placeholder)) is some(found) {
    expected = @first_taking(found.argument) else return :unknown(found)
    return :other_sort(found, expected)
  }

  if @plural.first_where(other => @is_needed(other) and not @has_match(used, other))
      is some(needed) {
    return :left_out(needed)
  }

  if @count is some(count)
      and pair is some(counts)
      and @has_match(@plural, count)
      and not @has_match(used, count) {
    return :no_count(counts)
  }

  if @forbids_stray_percent and placeholders.has_stray_percent(translation) {
    :stray_percent
  } else {
    none
  }
}

// Whether every form has to have this placeholder of the plural's.
fn Original.is_needed(self, placeholder: Placeholder) -> Bool {
  not @is_count(placeholder) and @has_match(@singular, placeholder)
}

fn Original.provides(self, placeholder: Placeholder) -> Bool {
  @is_count(placeholder) or @has_match(@plural, placeholder) or @has_match(@singular, placeholder)
}

fn Original.first_taking(self, argument: placeholders.Argument) -> Placeholder? {
  @plural.first_where(other => other.argument == argument)
    else @singular.first_where(other => other.argument == argument)
}

fn Original.is_count(self, placeholder: Placeholder) -> Bool {
  @count is some(count) and count.matches(placeholder, @syntax)
}

fn Original.has_match(self, among: [Placeholder], placeholder: Placeholder) -> Bool {
  among.any(other => other.matches(placeholder, @syntax))
}

// Returns what follows "Form 1 of the message on line 7".
pub fn Misfit.text(self) -> Text {
  claim if self is :no_count(pair) {
    result.starts_with("leaves out the count")
      and result.ends_with(signed_decimal(pair.first) + " and " + signed_decimal(pair.second) + ".")
  }

  match self {
    :other_sort(found, expected) =>
      "has {found.spelling} where the original has {expected.spelling}."
    :unknown(found) => "has {found.spelling}, which the original doesn't."
    :left_out(needed) => "leaves out {needed.spelling}."
    :no_count(pair) =>
      "leaves out the count, so it reads the same for {pair.first} and {pair.second}."
    :stray_percent => "has a stray %. A percent sign is written %%."
  }
}
