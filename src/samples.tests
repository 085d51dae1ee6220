// Schemes that are small enough for tests to try every code, and a plain model of validity.
import json
import ./alphabet { Alphabet }
import ./scheme { Check, Scheme }

pub type Digit = Int where 0 <= it <= 11

// The characters that a sample's alphabet starts with, and another way to type each of them.
pub table Script | symbols: Str | other_case: Str {
  digits         | "01234"      | "01234"
  capitals       | "QO8BZ"      | "qo8bz"
  small          | "яéσ7k"      | "ЯÉΣ7K"
  both_cases     | "aAbB1"      | "aAbB1"
  signs          | `"\漢😀+`    | `"\漢😀+`
}

pub data Sample {
  script: Script,
  size: Digit,
  length: Digit,
  first: SampleCheck,
  second: SampleCheck?,
}

pub data SampleCheck { modulus: Digit, weights: [Digit; 5] }

// The modulus may be below, at or above the alphabet's size, and a weight may be negative.
pub fn Sample.scheme(self) -> Scheme {
  size = 2 + @size % 4
  length = 3 + @length % (if size <= 3 { 3 } else { 2 })
  var checks: List<Check> = [@first.check(length)]
  if @second is some(second) { checks.push(second.check(length)) }

  symbols = @spell(List.filled_by(size, value => value))
  alphabet = Alphabet.parse(symbols) catch _ { panic("each script is an alphabet") }
  Scheme { alphabet, length, checks }
}

// The scheme's file, as someone would write it by hand.
pub fn Sample.file(self) -> Text {
  scheme = @scheme()
  symbols = @spell(List.filled_by(scheme.alphabet.size(), value => value))
  checks =
    scheme.checks.map(check => "\{\"modulus\": {check.modulus}, \"weights\": {check.weights}}")
  "\{\"alphabet\": {json.encode(symbols)}, \"checks\": [{checks.join(", ")}]}"
}

// Spells a code without the program's help.
pub fn Sample.spell(self, code: [Int]) -> Text { @type_in(code, false) }

pub fn Sample.type_in(self, code: [Int], is_other_case: Bool) -> Text {
  keys = (if is_other_case { @script.other_case } else { @script.symbols }).char_list()
  code.map(value => "{keys[value]}").join("")
}

// Undoes `spell`.
pub fn Sample.values(self, spelled: Str) -> List<Int> {
  keys = @script.symbols.char_list()
  spelled.char_list().map(symbol => keys.find(symbol) else panic("it's not in the script"))
}

fn SampleCheck.check(self, length: Size) -> Check {
  Check { modulus: 2 + @modulus, weights: List.filled_by(length, at => @weights[at] - 3) }
}

fn all_words(scheme: Scheme, length: Int) -> List<List<Int>> {
  var words: List<List<Int>> = [[]]
  for _ in 0..length {
    words = words.flat_map(word => List.filled_by(scheme.alphabet.size(), value => word + [value]))
  }

  words
}

pub fn bodies(scheme: Scheme) -> List<List<Int>> {
  all_words(scheme, scheme.length - scheme.checks.size)
}

// Lists every valid code in order, by trying them all.
pub fn valid_codes(scheme: Scheme) -> List<List<Int>> {
  all_words(scheme, scheme.length).filter(code => scheme.checks.all(check => {
    var sum = 0
    for at, value in code { sum += check.weights[at] * value }
    sum % check.modulus == 0
  }))
}

// Lets a generated number choose any of these codes.
pub fn picked(codes: [List<Int>], pick: u16) -> List<Int> { codes[Int(pick) % codes.size] }

// Lists the first valid code of each body that has one.
pub fn completed_codes(scheme: Scheme) -> List<List<Int>> {
  valid = valid_codes(scheme)
  bodies(scheme).filter_map(body => valid.first_where(code => code[..body.size] == body))
}

// How a customer types one character of a code. Each number is taken modulo the alphabet's size.
pub data Stroke { mark: Mark, is_other_case: Bool, gap: Gap }
pub type Mark = right | wrong(Digit) | smudged | doubtful(Digit) | choices(Digit, List<Digit>)

pub table Gap | written: Str {
  nothing     | ""
  hyphen      | "-"
  space       | " "
  wide_spaces | "\u{a0}\u{3000}"
}

// What a customer typed, and the valid codes that it could be.
pub data Smudged {
  typed: Text,
  fitting: List<List<Int>>,
  options: List<List<Int>>,  // What each character was typed as.
  is_legible: List<Bool>,    // Whether it was typed without a ? or brackets.
}

// Picks a valid code, and types it with these strokes.
pub fn Sample.smudge(self, pick: u16, strokes: [Stroke]) -> Smudged {
  scheme = @scheme()
  size = scheme.alphabet.size()
  var typed = "", fitting = valid_codes(scheme)
  printed = picked(fitting, pick)
  var all_options = List<List<Int>>(), is_legible = List<Bool>()
  for at, value in printed {
    Stroke { mark, is_other_case, gap } = strokes[at]
    options: List<Int> = match mark {
      :right => [value]
      :wrong(other) => [other % size]
      :smudged => List.filled_by(size, other => other)
      :doubtful(other) => [other % size, value]
      :choices(first, rest) => rest.map(other => other % size) + [first % size]
    }

    written = @type_in(options, is_other_case)
    typed.add(match mark {
      :right | :wrong(_) => written
      :smudged => "?"
      :doubtful(_) | :choices(_, _) => "[{written}]"
    })

    typed.add(gap.written)
    fitting.retain(code => options.has(code[at]))
    all_options.push(options)
    is_legible.push(mark is :right | :wrong(_))
  }

  Smudged { typed, fitting, options: all_options, is_legible }
}

// Whether more than half of the characters are ? or brackets.
pub fn Smudged.is_over_half(self) -> Bool {
  @is_legible.count(is_plain => not is_plain) > @is_legible.size / 2
}

// A group of look-alikes. Groups may overlap, and may have a character twice.
pub data SampleGroup { first: Digit, step: Digit, third: Digit? }

pub fn Sample.groups(self, groups: [SampleGroup]) -> List<List<Int>> {
  size = @scheme().alphabet.size()
  groups.map(group => {
    var values: List<Int> = [group.first % size, (group.first + 1 + group.step % (size - 1)) % size]
    if group.third is some(third) { values.push(third % size) }
    values
  })
}

// Whether the code is what was typed, with a look-alike in place of one legible character.
pub fn Smudged.is_misread(self, groups: [List<Int>], code: [Int]) -> Bool {
  positions = List.filled_by(code.size, at => at)
  [at] = positions.filter(at => not @options[at].has(code[at])) else return false
  @is_legible[at] and groups.any(group => group.has(code[at]) and group.has(@options[at][0]))
}
