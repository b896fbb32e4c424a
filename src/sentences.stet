// Fills a count into a translation. A catalog seldom says which of a message's placeholders takes
// the count, so that's mostly guessed from the original.
import ./placeholders { Argument, Piece, Placeholder, Syntax }

pub data CountSlot { syntax: Syntax, placeholder: Placeholder }

const count_names: [Str] = ["n", "num", "number", "count", "counter", "total"]
const irregular_plurals: [Str] = ["people", "children"]
const articles: [Str] = ["a", "an", "one"]
const punctuation = ascii_set_where(c => not c.is_letter())

const qt_count = Placeholder { spelling: "%n", argument: :name("n"), sort: :integer }
const kde_first = Placeholder { spelling: "%1", argument: :position(0), sort: :anything }

pub fn count_slot(singular: Str, plural: Str, flagged: Syntax?) -> CountSlot? {
  syntax = flagged else return guess_slot(singular, plural, placeholders.unflagged_syntaxes)
  if syntax == :qt_plural { return CountSlot { syntax, placeholder: qt_count } }
  guessed = guess_slot(singular, plural, [syntax])
  if syntax == :kde and guessed is none {
    CountSlot { syntax, placeholder: kde_first }
  } else {
    guessed
  }
}

// Prefers a number that comes before a plural word, as the second does in "%d of %d files". Then
// any number will do, and then anything before a plural word, or a lone placeholder that the
// singular does without, as in "One more". The first wins a tie.
fn guess_slot(singular: Str, plural: Str, syntaxes: [Syntax]) -> CountSlot? {
  var best: CountSlot? = none, best_score = 0
  for syntax in syntaxes {
    pieces = placeholders.split(plural, syntax)
    singular_pieces = placeholders.split(singular, syntax)
    is_lone = placeholder_count(pieces) == 1 and placeholder_count(singular_pieces) == 0
    for at, piece in pieces {
      :placeholder(placeholder) = piece else continue
      if not placeholder.can_show_count() { continue }

      singular_after = text_after(singular_pieces, placeholder.argument)
      is_before_plural = pieces.get(at + 1) is some(:literal(after))
        and starts_plural(after, singular_after, singular)

      var score = if is_number(placeholder) { 2 } else { 0 }
      if is_before_plural or is_lone { score += 1 }
      if score > best_score {
        best = CountSlot { syntax, placeholder }
        best_score = score
      }
    }
  }

  best
}

fn placeholder_count(pieces: [Piece]) -> Int { pieces.count(piece => piece is :placeholder(_)) }

fn is_number(placeholder: Placeholder) -> Bool {
  placeholder.sort == :integer
    or (placeholder.argument is :name(name)
      and name.lower_ascii().split('_').any(word => count_names.has(word)))
}

// Returns the text from this argument's placeholder to the next, or none if it has no placeholder.
fn text_after(pieces: [Piece], argument: Argument) -> Text? {
  at = try pieces.find_where(piece => piece is :placeholder(found) and found.argument == argument)
  if pieces.get(at + 1) is some(:literal(after)) { after } else { "" }
}

// Whether an English plural comes within three words, as in " new files", and the singular has
// fewer of it: after the same placeholder, or anywhere if it hasn't that placeholder.
// A verb won't do: in "roles %s do not exist", the placeholder is a list of names.
fn starts_plural(after: Str, singular_after: Str?, singular: Str) -> Bool {
  if not prose(after).starts_with(" ") { return false }
  words = bare_words(after)
  singular_words = bare_words(singular_after else singular)
  for at, word in words.first_items(3) {
    // In "%s added a photo", it's the article that counts the noun.
    if singular_after is not none
        and singular_words.get(at) is some(other)
        and articles.has(other) {
      return false
    }

    if (word.ends_with("s") or irregular_plurals.has(word))
        and words.count(other => other == word) > singular_words.count(other => other == word) {
      return true
    }
  }

  false
}

fn bare_words(text: Str) -> List<Text> {
  prose(text).words().map(word => word.trim_chars(punctuation))
}

// Returns the text in lower case, without its markup, and with plain spaces for no-break ones.
fn prose(text: Str) -> Text {
  var plain = ""
  for at, part in text.split_text("<") {
    if at == 0 { plain.add(part) } else { plain.add(part.cut('>').1 else "<{part}") }
  }

  plain.lower_ascii().replace("&nbsp;", " ").replace("\u{a0}", " ")
}

// The other placeholders stay as they're written.
pub fn CountSlot.fill(self, translation: Str, count: Int) -> Text {
  claim result == placeholders.split(translation, @syntax).flat_map(piece => match piece {
    :literal(text) => text.bytes
    :placeholder(found) => if found.argument == @placeholder.argument and found.prints_nothing {
      []
    } else if @is_filled_by(found) {
      signed_decimal(count)
    } else {
      found.spelling.bytes
    }
  })

  var sentence = ""
  for piece in placeholders.split(translation, @syntax) {
    match piece {
      :literal(text) => sentence.add(text)
      :placeholder(found) if found.hides(@placeholder) => {}
      :placeholder(found) if @is_filled_by(found) => sentence.add_int(count)
      :placeholder(found) => sentence.add(found.spelling)
    }
  }

  sentence
}

// If a translation drops or moves printf's "%d", a "%s" takes its position, but isn't the count.
fn CountSlot.is_filled_by(self, found: Placeholder) -> Bool {
  if found.argument != @placeholder.argument { return false }
  if @syntax == :printf and found.argument is :position(_) {
    return found.sort == @placeholder.sort
  }

  found.can_show_count()
}
