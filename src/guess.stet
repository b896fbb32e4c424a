// Guesses from a message's English which of its placeholders takes the count, since a catalog
// seldom says.
import ./placeholders { Argument, Piece, Placeholder, Syntax }

const count_names: [Str] = ["n", "num", "number", "count", "counter", "total"]
const irregular_plurals: [Str] = ["people", "children"]
const articles: [Str] = ["a", "an", "one"]
const punctuation = ascii_set_where(c => not c.is_letter())

// Prefers a number that comes before a plural word, as the second does in "%d of %d files". Then
// any number will do, and then anything before a plural word, or a lone placeholder that the
// singular does without, as in "One more". The first wins a tie.
pub fn count_in(singular: Str, plural: Str, syntaxes: [Syntax]) -> (Syntax, Placeholder)? {
  var best: (Syntax, Placeholder)? = none, best_score = 0
  for syntax in syntaxes {
    pieces = placeholders.split(plural, syntax)
    singular_pieces = placeholders.split(singular, syntax)
    is_lone = placeholder_count(pieces) == 1 and placeholder_count(singular_pieces) == 0
    for at, piece in pieces {
      :placeholder(placeholder) = piece else continue
      if not placeholder.can_show_count() { continue }

      singular_after = text_after(singular_pieces, placeholder.argument)
      is_before_plural = pieces.get(at + 1) is some(:literal(after))
        and starts_plural(after, singular_after, singular)

      var score = if is_number(placeholder) { 2 } else { 0 }
      if is_before_plural or is_lone { score += 1 }
      if score > best_score {
        best = (syntax, placeholder)
        best_score = score
      }
    }
  }

  best
}

fn placeholder_count(pieces: [Piece]) -> Int { pieces.count(piece => piece is :placeholder(_)) }

fn is_number(placeholder: Placeholder) -> Bool {
  placeholder.sort == :integer
    or (placeholder.argument is :name(name)
      and name.lower_ascii().split('_').any(word => count_names.has(word)))
}

// Returns the text from this argument's placeholder to the next, or none if it has no placeholder.
fn text_after(pieces: [Piece], argument: Argument) -> Text? {
  at = try pieces.find_where(piece => piece is :placeholder(found) and found.argument == argument)
  if pieces.get(at + 1) is some(:literal(after)) { after } else { "" }
}

// Whether an English plural comes within three words, as in " new files", and the singular has
// fewer of it: after the same placeholder, or anywhere if it hasn't that placeholder.
// A verb won't do: in "roles %s do not exist", the placeholder is a list of names.
fn starts_plural(after: Str, singular_after: Str?, singular: Str) -> Bool {
  if not prose(after).starts_with(" ") { return false }
  words = bare_words(after)
  singular_words = bare_words(singular_after else singular)
  for at, word in words.first_items(3) {
    // In "%s added a photo", it's the article that counts the noun.
    if singular_after is not none
        and singular_words.get(at) is some(other)
        and articles.has(other) {
      return false
    }

    if (word.ends_with("s") or irregular_plurals.has(word))
        and words.count(other => other == word) > singular_words.count(other => other == word) {
      return true
    }
  }

  false
}

fn bare_words(text: Str) -> List<Text> {
  prose(text).words().map(word => word.trim_chars(punctuation))
}

// Returns the text in lower case, without its markup, and with plain spaces for no-break ones.
fn prose(text: Str) -> Text {
  var plain = ""
  for at, part in text.split_text("<") {
    if at == 0 { plain.add(part) } else { plain.add(part.cut('>').1 else "<{part}") }
  }

  plain.lower_ascii().replace("&nbsp;", " ").replace("\u{a0}", " ")
}
