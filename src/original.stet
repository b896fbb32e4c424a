// Works out a message's syntax and where its count goes, from its English and its flags, and fills
// the count into its translations. fit.stet compares those with the English.
part fit

import ./guess
import ./placeholders { Placeholder, Syntax }
import ./survey { CountPair }

// Only `Original.of` makes one, so the sentences and the warnings rest on the same guess.
pub type Original {
  pub readonly singular: Text,
  pub readonly plural: Text,
  pub readonly syntax: Syntax,

  // Qt's and KDE's count has a placeholder even if neither original shows it.
  pub readonly count: Placeholder?,
  pub readonly in_singular: List<Placeholder>,
  pub readonly in_plural: List<Placeholder>,
  pub readonly forbids_stray_percent: Bool,
}

// A message may be in any of these if no flag settles its syntax. Ruby's comes before plain braces,
// which would also find its placeholders, so that it wins a tie.
const unflagged_syntaxes: [Syntax] = [:printf, :percent_braces, :braces, :numbered]

const qt_count = Placeholder { spelling: "%n", argument: :name("n"), sort: :integer }
const kde_first = Placeholder { spelling: "%1", argument: :position(0), sort: :anything }

// This is all that a message's flags do, apart from "fuzzy", which only marks its title.
pub fn Original.of(singular: Str, plural: Str, flags: [Text] = []) -> Original {
  (syntax, count): (Syntax, Placeholder?) = if flags.has("qt-plural-format") {
    (:qt_plural, qt_count)
  } else if flags.has("kde-format") or flags.has("kde-kuit-format") {
    (:kde, guess.count_in(singular, plural, [:kde])?.1 else kde_first)
  } else if flags.has("sh-format") {
    (:shell, guess.count_in(singular, plural, [:shell])?.1)
  } else if guess.count_in(singular, plural, unflagged_syntaxes) is some((guessed, placeholder)) {
    (guessed, placeholder)
  } else {
    (first_syntax_in(plural), none)
  }

  Original {
    singular,
    plural,
    syntax,
    count,
    in_singular: compared_in(singular, syntax, count),
    in_plural: compared_in(plural, syntax, count),

    // An original's own stray "%" may be a placeholder that this program doesn't know, such as
    // "%m".
    forbids_stray_percent: (flags.has("c-format") or flags.has("python-format"))
      and unflagged_syntaxes.has(syntax)
      and not placeholders.has_stray_percent(singular)
      and not placeholders.has_stray_percent(plural),
  }
}

fn first_syntax_in(plural: Str) -> Syntax {
  for syntax in unflagged_syntaxes {
    if not placeholders.find_all(plural, syntax).is_empty() { return syntax }
  }

  :printf
}

// Returns the placeholders from left to right. Any that hides the count is as good as left out.
fn compared_in(text: Str, syntax: Syntax, count: Placeholder?) -> List<Placeholder> {
  placeholders.find_all(text, syntax)
    .filter(found => not (count is some(hidden) and found.hides(hidden)))
}

// If a translation drops or moves printf's "%d", a "%s" takes its position, but isn't the count.
fn Original.is_count(self, found: Placeholder) -> Bool {
  @count is some(count) and count.matches(found, @syntax)
}

// This asks more than `is_count`. For "%(n)d", a "%(n)x" is the count, and so gets no warning, but
// it isn't filled, since it wouldn't print plain digits.
fn Original.is_filled(self, found: Placeholder) -> Bool {
  @is_count(found) and found.can_show_count()
}

// The other placeholders stay as they're written. So does the whole translation, with its escapes,
// if there's nowhere to put the count.
pub fn Original.fill(self, translation: Str, number: Int) -> Text {
  claim if @count is none { result == translation }
  claim if @count is some(count) {
    result == placeholders.split(translation, @syntax).flat_map(piece => match piece {
      :literal(text) => text.bytes
      :placeholder(found) => if found.argument == count.argument and found.prints_nothing {
        []
      } else if @is_filled(found) {
        signed_decimal(number)
      } else {
        found.spelling.bytes
      }
    })
  }

  count = @count else return translation
  var sentence = ""
  for piece in placeholders.split(translation, @syntax) {
    match piece {
      :literal(text) => sentence.add(text)
      :placeholder(found) if found.hides(count) => {}
      :placeholder(found) if @is_filled(found) => sentence.add_int(number)
      :placeholder(found) => sentence.add(found.spelling)
    }
  }

  sentence
}
