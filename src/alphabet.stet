// The characters that codes are written in. Each stands for its position in the alphabet, counting
// from 0, and the rest of the program works only with those values.
import unicode

pub type Alphabet { symbols: List<Char>, letters: List<Char>, ignores_case: Bool }
  where symbols.size <= 0x110000  // There are no more characters than that.
  claim @symbols.size >= 2
  claim every at, symbol in @symbols { not is_reserved(symbol) and not @symbols[..at].has(symbol) }
  claim @ignores_case == not (@symbols.any(unicode.is_upper) and @symbols.any(unicode.is_lower))
  claim @letters.size == @symbols.size,
    every at, symbol in @symbols { @letters[at] == letter_of(symbol) }

pub type AlphabetError = too_few | repeated(Char) | unusable(Char) | bad_range(Text)

pub AlphabetError is Shown {
  fn text(self) -> Text {
    match self {
      :too_few => "an alphabet needs at least two characters"
      :repeated(symbol) => "the alphabet has {quote(symbol)} twice"
      :unusable(symbol) => "{quote(symbol)} can't be in an alphabet"
      :bad_range(range) => "the range {range} runs backward"
    }
  }
}

// A character that a code can't contain.
pub data Foreign { symbol: Char }

pub Foreign is Shown {
  fn text(self) -> Text { "{quote(@symbol)} isn't in the alphabet" }
}

// Reads a list of characters, in which a range such as A-Z stands for all of its members.
pub fn Alphabet.parse(text: Str) -> Alphabet {
  // An alphabet that's written out reads back the same.
  claim every written: Alphabet {
    if succeeds and written.is_written_as(text) { result == written }
  }

  symbols = expand_ranges(text.char_list())
  if symbols.size < 2 { fail AlphabetError.too_few }

  var seen = Set<Char>()
  for at, symbol in symbols {
    invariant every other: Char { seen.has(other) == symbols[..at].has(other) }
    invariant every done in 0..at {
      not is_reserved(symbols[done]) and not symbols[..done].has(symbols[done])
    }

    if is_reserved(symbol) or not is_visible(symbol) { fail AlphabetError.unusable(symbol) }
    if seen.has(symbol) { fail AlphabetError.repeated(symbol) }
    seen.add(symbol)
  }

  // Where case tells characters apart, to ignore it would be to guess.
  has_both_cases = symbols.any(unicode.is_upper) and symbols.any(unicode.is_lower)
  Alphabet { symbols, letters: symbols.map(letter_of), ignores_case: not has_both_cases }
}

fn expand_ranges(written: [Char]) -> List<Char> {
  claim if not written.has('-') { succeeds and result == written }

  var symbols = List<Char>(), rest = written
  while rest is [low, ..] {
    if rest is [_, '-', high, ..] {
      if high < low { fail AlphabetError.bad_range("{low}-{high}") }
      for point in u32(low)..=u32(high) {
        if Char.of(point) is some(symbol) { symbols.push(symbol) }
      }

      rest = rest[3..]
    } else {
      symbols.push(low)
      rest = rest[1..]
    }
  }

  symbols
}

pub fn Alphabet.size(self) -> Size { @symbols.size }

pub spec fn Alphabet.is_written_as(self, text: Str) -> Bool { text.chars.remaining() == @symbols }

pub fn Alphabet.text(self) -> Text {
  claim @is_written_as(result)

  @spell(List.filled_by(@size(), value => value))
}

// A character stands for its own position. If case is ignored, one that isn't in the alphabet
// stands for the position of its other case, provided that there's only one.
pub spec fn Alphabet.stands_for(self, symbol: Char, value: Int) -> Bool {
  if not (0 <= value < @size()) { return false }
  if @symbols.has(symbol) { return @symbols[value] == symbol }

  @ignores_case
    and unicode.fold_char(@symbols[value]) == unicode.fold_char(symbol)
    and every at, known in @symbols { (letter_of(known) == letter_of(symbol)) == (at == value) }
}

pub spec fn Alphabet.knows(self, symbol: Char) -> Bool {
  any value in 0..@size() { @stands_for(symbol, value) }
}

// Apart from separators, `typed` has one character for each value, which stands for it.
pub spec fn Alphabet.reads_as(self, typed: Str, values: [Int]) -> Bool {
  symbols = without_separators(typed.chars.remaining())
  symbols.size == values.size and every at, value in values { @stands_for(symbols[at], value) }
}

// `text` is the alphabet's own character for each value, and nothing else.
pub spec fn Alphabet.spells(self, text: Str, values: [Int]) -> Bool {
  symbols = text.chars.remaining()
  symbols.size == values.size
    and every at, value in values { 0 <= value < @size() and symbols[at] == @symbols[value] }
}

spec fn without_separators(symbols: [Char]) -> [Char] {
  symbols.filter(symbol => not is_separator(symbol))
}

pub fn Alphabet.value_of(self, symbol: Char) -> Int {
  claim every value: Int { @stands_for(symbol, value) == (succeeds and result == value) }

  if @symbols.find(symbol) is some(value) { return value }
  if not @ignores_case { fail Foreign { symbol } }

  // Σ is the capital of both σ and ς, and I of both i and ı. If the alphabet has both, to choose
  // one would be to guess.
  letter = letter_of(symbol)
  value = @letters.find(letter) else fail Foreign { symbol }
  if @letters[value + 1..].has(letter) { fail Foreign { symbol } }
  if unicode.fold_char(@symbols[value]) != unicode.fold_char(symbol) { fail Foreign { symbol } }

  value
}

// This is the same for characters that differ only in case, in any language.
fn letter_of(symbol: Char) -> Char {
  unicode.fold_char(unicode.lower_char(unicode.upper_char(symbol)))
}

// Returns the values of a code as someone typed it.
pub fn Alphabet.read(self, typed: Str) -> List<Int> {
  claim if succeeds { @reads_as(typed, result) }
  claim every values: List<Int> {
    if @reads_as(typed, values) { succeeds and result == values }
  }

  var values = List<Int>()
  for symbol in typed.chars {
    spec all = without_separators(typed.chars.remaining())

    invariant values.size <= all.size,
      all[values.size..] == without_separators(_rest.chars.remaining())

    if not is_separator(symbol) { values.push(@value_of(symbol)) }
  }

  values
}

pub fn Alphabet.spell(self, values: [Int]) -> Text {
  claim @spells(result, values)

  // What's printed reads back as the same values.
  claim @reads_as(result, values)

  var text = ""
  for value in values { text.push_char(@symbols[value]) }

  text
}

// People break a code into groups with these, and they mean nothing.
pub fn is_separator(symbol: Char) -> Bool { symbol == '-' or symbol.is_space() }

// These mark smudges, separate the items of a list, or stand for input that isn't UTF-8.
fn is_reserved(symbol: Char) -> Bool {
  is_separator(symbol) or symbol is '?' | '[' | ']' | ',' | '\u{fffd}'
}

fn is_visible(symbol: Char) -> Bool {
  unicode.is_printable(symbol)
    and unicode.char_width(symbol) > 0
    and not unicode.is_default_ignorable(symbol)
}

fn quote(symbol: Char) -> Text {
  if is_visible(symbol) { "'{symbol}'" } else { "U+{Int(symbol).hex(4).upper_ascii()}" }
}
