// Splits a message into its literal text and its placeholders.
import scan { Scanner }

pub type Syntax =
  | printf          // "%d" or "%(count)s"
  | percent_braces  // Ruby's "%{count}"
  | braces          // "{count}"
  | numbered        // "%1"
  | qt_plural       // "%n" or "%Ln"
  | kde             // "%1", but not "%0" or "%01"
  | shell           // "$count" or "${count}"

pub type Piece = literal(Text) | placeholder(Placeholder)

pub data Placeholder {
  spelling: Text,
  argument: Argument,
  sort: Sort,
  prints_nothing: Bool = false,  // It's text with a precision of zero, such as "%.0s" or "{n:.0s}".
  may_be_longer: Bool = false,   // It's also the start of another, as the "%5" of "%5.1f" is.
}

// Positions start at 0, however the syntax writes them.
pub type Argument = position(Int) | name(Text)

// Hexadecimal numbers, floats, dates and the like are `other`, since a count isn't printed that
// way.
pub type Sort = integer | anything | other

// printf reads an unnamed argument as its placeholder's sort, so another sort would garble it.
pub fn Placeholder.matches(self, other: Placeholder, syntax: Syntax) -> Bool {
  needs_sort = syntax == :printf and @argument is :position(_)
  @argument == other.argument and (@sort == other.sort or not needs_sort)
}

// Whether the count's plain digits can stand in its place.
pub fn Placeholder.can_show_count(self) -> Bool { @sort != :other and not @may_be_longer }

// Python refuses an unused argument, so "%.0s" is how a translator leaves the count out.
pub fn Placeholder.hides(self, count: Placeholder) -> Bool {
  @argument == count.argument and @prints_nothing
}

const digits = ascii_set("0123456789")
const name_letters = ascii_set_where(c => c is 'a'..='z' | 'A'..='Z' | '0'..='9' | '_')
const sizes = ascii_set("hlLqjzt")

// The space flag is left out, or "100% done" would have a placeholder.
const flags = ascii_set("-+#0'I")

// Every placeholder and escape begins with one of these.
const openers = ascii_set(`%{}$`)

// No two literals are adjacent. Their escapes, such as "%%", have been undone, except in text that
// `Reader.ambiguous` keeps as it's written.
pub fn split(message: Str, syntax: Syntax) -> List<Piece> {
  var pieces = List<Piece>(), literal = "", reader = Reader { scanner: scan.new(message) }
  while not reader.scanner.is_at_end() {
    if reader.escape(syntax) is some(char) {
      literal.push_char(char)
    } else if reader.piece(syntax) is some(piece) {
      if piece is :literal(text) {
        literal.add(text)
      } else {
        if not literal.is_empty() { pieces.push(:literal(replace(edit literal, ""))) }
        pieces.push(piece)
      }
    } else if reader.scanner.next() is some(char) {
      literal.push_char(char)
      literal.add(reader.scanner.eat_until_one_of(openers))
    }
  }

  if not literal.is_empty() { pieces.push(:literal(literal)) }
  pieces
}

// Returns the placeholders from left to right.
pub fn find_all(message: Str, syntax: Syntax) -> List<Placeholder> {
  split(message, syntax)
    .filter_map(piece => if piece is :placeholder(found) { found } else { none })
}

// Whether some "%" is part of neither "%%" nor one of printf's placeholders.
pub fn has_stray_percent(message: Str) -> Bool {
  var reader = Reader { scanner: scan.new(message) }
  loop {
    _ = reader.scanner.eat_until('%')
    if reader.scanner.is_at_end() { return false }
    if reader.escape(:printf) is none and reader.placeholder(:printf) is none { return true }
  }
}

// `next_position` is the argument that a placeholder gets if it doesn't name one.
type Reader { scanner: Scanner, next_position: Int = 0 }

// All of a placeholder but its spelling.
type Meaning { argument: Argument, sort: Sort, prints_nothing: Bool = false }

fn Reader.escape(edit self, syntax: Syntax) -> Char? {
  match syntax {
    :printf | :percent_braces if @scanner.eat("%%") => '%'
    :braces if @scanner.eat(`{{`) => '{'
    :braces if @scanner.eat(`}}`) => '}'
    else => none
  }
}

fn Reader.piece(edit self, syntax: Syntax) -> Piece? {
  @ambiguous(syntax) else :placeholder(try @placeholder(syntax))
}

// Reads text that another syntax would take for something longer, so that the count never goes into
// the shorter reading. It consumes nothing if there's no such text, as under a flag that settles
// the syntax. README.md gives the one exception, which is Turkish's "%{n}" in the braces syntax.
fn Reader.ambiguous(edit self, syntax: Syntax) -> Piece? {
  match (syntax, try @scanner.peek_byte()) {
    // Nothing is found inside "{1:%d %b}", and it takes none of this syntax's arguments.
    (:printf | :percent_braces | :numbered, '{') => {
      var longer = copy self
      if longer.escape(:braces) is none and longer.braces() is none { return none }
      text: Text = longer.scanner.text_since(@scanner.offset())
      @scanner = longer.scanner
      :literal(text)
    }

    // The "%1" of "%1d" may well be meant, so it stays a placeholder that's compared.
    (:numbered, '%') => {
      var longer = copy self
      if longer.printf() is none { return none }
      shorter = try @placeholder(:numbered)
      :placeholder(Placeholder { ..shorter, may_be_longer: true })
    }
    else => none
  }
}

// Consumes nothing unless a whole placeholder comes next.
fn Reader.placeholder(edit self, syntax: Syntax) -> Placeholder? {
  var ahead = copy self
  Meaning { argument, sort, prints_nothing } = try match syntax {
    :printf => ahead.printf()
    :percent_braces => if ahead.scanner.eat("%") { ahead.braces() } else { none }
    :braces => ahead.braces()
    :numbered => ahead.numbered()
    :qt_plural => ahead.qt_plural()
    :kde => if ahead.scanner.rest.starts_with("%0") { none } else { ahead.numbered() }
    :shell => ahead.shell()
  }

  spelling: Text = ahead.scanner.text_since(@scanner.offset())
  self = ahead
  Placeholder { spelling, argument, sort, prints_nothing }
}

fn Reader.printf(edit self) -> Meaning? {
  if not @scanner.eat("%") { return none }
  var named = @dollar_position()
  if @scanner.eat("(") {
    named = :name(@scanner.eat_while(name_letters))
    if not @scanner.eat(")") { return none }
  }

  @scanner.skip_while(flags)
  @skip_width()
  has_zero_precision = @scanner.eat(".") and @precision_is_zero()
  @scanner.skip_while(sizes)

  // gettext writes a macro such as PRIu64 as "%<PRIu64>".
  is_macro = @scanner.eat("<PRI")
  letter = try @scanner.next()
  sort: Sort = match letter {
    'd' | 'i' | 'u' => :integer
    's' | '@' => :anything
    'a' | 'c' | 'e' | 'E' | 'f' | 'g' | 'G' | 'o' | 'p' | 'r' | 'x' | 'X' => :other
    else => return none
  }

  if is_macro {
    @scanner.skip_while(name_letters)
    if not @scanner.eat(">") { return none }
  }

  prints_nothing = has_zero_precision and letter == 's' and not is_macro
  Meaning { argument: named else @take_position(), sort, prints_nothing }
}

// Reads the "2$" of "%2$d", if that comes next.
fn Reader.dollar_position(edit self) -> Argument? {
  var ahead = copy @scanner
  number = try ahead.eat_while(digits).to_int()
  if not ahead.eat("$") { return none }
  @scanner = ahead
  :position(number - 1)
}

// A width of "*" is an argument too.
fn Reader.skip_width(edit self) {
  if not @scanner.eat("*") {
    @scanner.skip_while(digits)
  } else if @dollar_position() is none {
    _ = @take_position()
  }
}

// Reads what follows printf's ".". A precision with no digits is zero.
fn Reader.precision_is_zero(edit self) -> Bool {
  start = @scanner.offset()
  @skip_width()
  @scanner.text_since(start).bytes.all(byte => byte == '0')
}

const format_ends = ascii_set(`{}`)

fn Reader.braces(edit self) -> Meaning? {
  if not @scanner.eat(`{`) { return none }
  name = @scanner.eat_while(name_letters)
  format = if @scanner.eat(":") { @scanner.eat_until_one_of(format_ends) } else { "" }
  if not @scanner.eat(`}`) { return none }

  sort: Sort = match format.bytes.last() {
    _ if format.has('%') => :other  // a percentage, or a date such as "%Y-%m-%d"
    some('d' | 'n' | ',') => :integer
    some('b' | 'c' | 'e' | 'f' | 'g' | 'o' | 'x' | 'X') => :other
    else => :anything
  }

  argument: Argument = if name.is_empty() {
    @take_position()
  } else if name.to_int() is some(number) {
    :position(number)
  } else {
    :name(name)
  }

  Meaning { argument, sort, prints_nothing: sort == :anything and is_empty_text_format(format) }
}

// Whether a format in braces ends in a precision of zero and an "s", with any of printf's sizes.
fn is_empty_text_format(format: Str) -> Bool {
  (_, some(precision)) = format.cut_last('.') else return false
  precision[precision.skip(0, "0")..].trim_chars(sizes) == "s"
}

fn Reader.numbered(edit self) -> Meaning? {
  if not @scanner.eat("%") { return none }
  number = try @scanner.eat_while(digits).to_int()
  Meaning { argument: :position(number - 1), sort: :anything }
}

fn Reader.qt_plural(edit self) -> Meaning? {
  if not (@scanner.eat("%n") or @scanner.eat("%Ln")) { return none }
  Meaning { argument: :name("n"), sort: :integer }
}

// A name can't begin with a digit, so "$5" is plain text.
fn Reader.shell(edit self) -> Meaning? {
  if not @scanner.eat("$") { return none }
  is_braced = @scanner.eat(`{`)
  name = @scanner.eat_while(name_letters)
  if name.is_empty() or name[0].is_digit() { return none }
  if is_braced and not @scanner.eat(`}`) { return none }
  Meaning { argument: :name(name), sort: :anything }
}

fn Reader.take_position(edit self) -> Argument {
  @next_position += 1
  :position(@next_position - 1)
}
