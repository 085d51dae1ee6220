// The characters that codes are written in. Each stands for its position in the alphabet, counting
// from 0, and the rest of the program works only with those values.
import unicode

pub type Alphabet { symbols: List<Char>, letters: List<Char>, ignores_case: Bool }
  where symbols.size <= 0x110000  // There are no more characters than that.

pub type AlphabetError = too_few | repeated(Char) | unusable(Char) | bad_range(Text)

pub AlphabetError is Shown {
  fn text(self) -> Text {
    match self {
      :too_few => "an alphabet needs at least two characters"
      :repeated(symbol) => "the alphabet has {quote(symbol)} twice"
      :unusable(symbol) => "{quote(symbol)} can't be in an alphabet"
      :bad_range(range) => "the range {range} runs backward"
    }
  }
}

// A character that a code can't contain.
pub data Foreign { symbol: Char }

pub Foreign is Shown {
  fn text(self) -> Text { "{quote(@symbol)} isn't in the alphabet" }
}

// Reads a list of characters, in which a range such as A-Z stands for all of its members.
pub fn Alphabet.parse(text: Str) -> Alphabet {
  symbols = expand_ranges(text.char_list())
  if symbols.size < 2 { fail AlphabetError.too_few }

  var seen = Set<Char>()
  for symbol in symbols {
    if is_reserved(symbol) or not is_visible(symbol) { fail AlphabetError.unusable(symbol) }
    if seen.has(symbol) { fail AlphabetError.repeated(symbol) }
    seen.add(symbol)
  }

  // Where case tells characters apart, to ignore it would be to guess.
  has_both_cases = symbols.any(unicode.is_upper) and symbols.any(unicode.is_lower)
  Alphabet { symbols, letters: symbols.map(letter_of), ignores_case: not has_both_cases }
}

fn expand_ranges(written: [Char]) -> List<Char> {
  var symbols = List<Char>(), rest = written
  while rest is [low, ..] {
    if rest is [_, '-', high, ..] {
      if high < low { fail AlphabetError.bad_range("{low}-{high}") }
      for point in u32(low)..=u32(high) {
        if Char.of(point) is some(symbol) { symbols.push(symbol) }
      }

      rest = rest[3..]
    } else {
      symbols.push(low)
      rest = rest[1..]
    }
  }

  symbols
}

pub fn Alphabet.size(self) -> Size { @symbols.size }

pub fn Alphabet.text(self) -> Text { @spell(List.filled_by(@size(), value => value)) }

pub fn Alphabet.value_of(self, symbol: Char) -> Int {
  if @symbols.find(symbol) is some(value) { return value }
  if not @ignores_case { fail Foreign { symbol } }

  // Σ is the capital of both σ and ς, and I of both i and ı. If the alphabet has both, to choose
  // one would be to guess.
  letter = letter_of(symbol)
  value = @letters.find(letter) else fail Foreign { symbol }
  if @letters[value + 1..].has(letter) { fail Foreign { symbol } }
  if unicode.fold_char(@symbols[value]) != unicode.fold_char(symbol) { fail Foreign { symbol } }

  value
}

// This is the same for characters that differ only in case, in any language.
fn letter_of(symbol: Char) -> Char {
  unicode.fold_char(unicode.lower_char(unicode.upper_char(symbol)))
}

// Returns the values of a code as someone typed it.
pub fn Alphabet.read(self, typed: Str) -> List<Int> {
  var values = List<Int>()
  for symbol in typed.chars {
    if not is_separator(symbol) { values.push(@value_of(symbol)) }
  }

  values
}

pub fn Alphabet.spell(self, values: [Int]) -> Text {
  var text = ""
  for value in values { text.push_char(@symbols[value]) }
  text
}

// People break a code into groups with these, and they mean nothing.
pub fn is_separator(symbol: Char) -> Bool { symbol == '-' or symbol.is_space() }

// These mark smudges, separate the items of a list, or stand for input that isn't UTF-8.
fn is_reserved(symbol: Char) -> Bool {
  is_separator(symbol) or symbol is '?' | '[' | ']' | ',' | '\u{fffd}'
}

fn is_visible(symbol: Char) -> Bool {
  unicode.is_printable(symbol)
    and unicode.char_width(symbol) > 0
    and not unicode.is_default_ignorable(symbol)
}

fn quote(symbol: Char) -> Text {
  if is_visible(symbol) { "'{symbol}'" } else { "U+{Int(symbol).hex(4).upper_ascii()}" }
}
