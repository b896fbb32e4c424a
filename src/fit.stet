// Compares the placeholders of a translation with those of its original.
part of original

pub type Misfit =
  | other_sort(found: Placeholder, expected: Placeholder)
  | unknown(Placeholder)
  | left_out(Placeholder)
  | no_count(CountPair)
  | stray_percent

// Whether they take the same argument, and are of one sort if they're printf's and unnamed.
spec fn Original.takes_alike(self, one: Placeholder, other: Placeholder) -> Bool {
  one.argument == other.argument
    and (@syntax != :printf or one.argument is :name(_) or one.sort == other.sort)
}

spec fn Original.is_among(self, placeholder: Placeholder, among: [Placeholder]) -> Bool {
  any other in among { @takes_alike(other, placeholder) }
}

spec fn Original.takes_count(self, placeholder: Placeholder) -> Bool {
  @count is some(count) and @takes_alike(count, placeholder)
}

spec fn Original.is_foreign(self, found: Placeholder) -> Bool {
  not @takes_count(found)
    and not @is_among(found, @in_plural)
    and not @is_among(found, @in_singular)
}

spec fn Original.is_dropped(self, needed: Placeholder, used: [Placeholder]) -> Bool {
  not @takes_count(needed) and @is_among(needed, @in_singular) and not @is_among(needed, used)
}

spec fn Original.is_count_dropped(self, used: [Placeholder]) -> Bool {
  @count is some(count) and @is_among(count, @in_plural) and not @is_among(count, used)
}

spec fn Original.has_no_foreign(self, used: [Placeholder]) -> Bool {
  every found in used { not @is_foreign(found) }
}

spec fn Original.has_none_dropped(self, used: [Placeholder]) -> Bool {
  every needed in @in_plural { not @is_dropped(needed, used) }
}

spec fn Original.is_matched_by(self, used: [Placeholder], is_shared: Bool) -> Bool {
  @has_no_foreign(used) and @has_none_dropped(used) and not (is_shared and @is_count_dropped(used))
}

spec fn Original.has_forbidden_percent(self, translation: Str) -> Bool {
  @forbids_stray_percent and placeholders.has_stray_percent(translation)
}

// Whether there's nothing to say of a form that has this translation.
pub spec fn Original.is_met_by(self, translation: Str, is_shared: Bool) -> Bool {
  @is_matched_by(compared_in(translation, @syntax, @count), is_shared)
    and not @has_forbidden_percent(translation)
}

spec fn Original.is_first_foreign(self, found: Placeholder, used: [Placeholder]) -> Bool {
  @is_foreign(found) and any at, placeholder in used {
    placeholder == found and every before in 0..at { not @is_foreign(used[before]) }
  }
}

spec fn lacks_argument(among: [Placeholder], found: Placeholder) -> Bool {
  every other in among { other.argument != found.argument }
}

// Whether the misfit is true of the form, and is the first of its misfits.
pub spec fn Original.has_first(self, misfit: Misfit, translation: Str, is_shared: Bool) -> Bool {
  used = compared_in(translation, @syntax, @count)
  match misfit {
    :other_sort(found, expected) => @is_first_foreign(found, used)
      and expected.argument == found.argument
      and (@in_plural.has(expected)
        or (lacks_argument(@in_plural, found) and @in_singular.has(expected)))
    :unknown(found) => @is_first_foreign(found, used)
      and lacks_argument(@in_plural, found)
      and lacks_argument(@in_singular, found)
    :left_out(needed) => @has_no_foreign(used)
      and @is_dropped(needed, used)
      and any at, placeholder in @in_plural {
        placeholder == needed
          and every before in 0..at { not @is_dropped(@in_plural[before], used) }
      }
    :no_count(_) => @has_no_foreign(used) and @has_none_dropped(used) and @is_count_dropped(used)
    :stray_percent => @is_matched_by(used, is_shared) and @has_forbidden_percent(translation)
  }
}

// `pair` is none if fewer than two counts choose the form, which can then do without the count.
pub fn Original.misfit(self, translation: Str, pair: CountPair?) -> Misfit? {
  claim (result is none) == @is_met_by(translation, pair is not none)
  claim if result is some(misfit) { @has_first(misfit, translation, pair is not none) }
  claim if result is some(:no_count(given)) { pair == given }

  used = compared_in(translation, @syntax, @count)
  if used.first_where(placeholder => not @provides(placeholder)) is some(found) {
    expected = @first_taking(found.argument) else return :unknown(found)
    return :other_sort(found, expected)
  }

  if @in_plural.first_where(other => @is_needed(other) and not @has_match(used, other))
      is some(needed) {
    return :left_out(needed)
  }

  if @count is some(count)
      and pair is some(counts)
      and @has_match(@in_plural, count)
      and not @has_match(used, count) {
    return :no_count(counts)
  }

  if @forbids_stray_percent and placeholders.has_stray_percent(translation) {
    :stray_percent
  } else {
    none
  }
}

// Whether every form has to have this placeholder of the plural's.
fn Original.is_needed(self, placeholder: Placeholder) -> Bool {
  not @is_count(placeholder) and @has_match(@in_singular, placeholder)
}

fn Original.provides(self, placeholder: Placeholder) -> Bool {
  @is_count(placeholder)
    or @has_match(@in_plural, placeholder)
    or @has_match(@in_singular, placeholder)
}

fn Original.first_taking(self, argument: placeholders.Argument) -> Placeholder? {
  @in_plural.first_where(other => other.argument == argument)
    else @in_singular.first_where(other => other.argument == argument)
}

fn Original.has_match(self, among: [Placeholder], placeholder: Placeholder) -> Bool {
  among.any(other => other.matches(placeholder, @syntax))
}

// Returns what follows "Form 1 of the message on line 7".
pub fn Misfit.text(self) -> Text {
  claim if self is :no_count(pair) {
    result.starts_with("leaves out the count")
      and result.ends_with(signed_decimal(pair.first) + " and " + signed_decimal(pair.second) + ".")
  }

  match self {
    :other_sort(found, expected) =>
      "has {found.spelling} where the original has {expected.spelling}."
    :unknown(found) => "has {found.spelling}, which the original doesn't."
    :left_out(needed) => "leaves out {needed.spelling}."
    :no_count(pair) =>
      "leaves out the count, so it reads the same for {pair.first} and {pair.second}."
    :stray_percent => "has a stray %. A percent sign is written %%."
  }
}
