// Reads a damaged code as a pattern, which has a slot for each character, and says which codes
// are its readings.
import ./alphabet { Alphabet, is_separator }
import ./code_error { require_length }
import ./mistakes { LookAlikes }
import ./printed { CodeSet, may_be_printed }
import ./scheme { Scheme }
import ./search { Slot, solves_pattern }
import ./typed_text {
  fits_text, has_unknown, is_half_legible, is_legible, is_reading_of_text, is_well_formed,
  text_allows,
}

// As `fits_text`, for the pattern that was read.
pub spec fn fits_pattern(scheme: Scheme, printed: CodeSet?, pattern: [Slot], code: [Int]) -> Bool {
  solves_pattern(scheme, pattern, code) and may_be_printed(printed, code)
}

// The code agrees with the pattern, except for a look-alike of the legible character at `at`.
pub spec fn differs_by_look_alike_at(
  look_alikes: LookAlikes,
  pattern: [Slot],
  code: [Int],
  at: Int,
) -> Bool {
  0 <= at < code.size == pattern.size
    and pattern[at] is :known(seen)
    and seen != code[at]
    and (any group in look_alikes.groups { group.has(seen) and group.has(code[at]) })
    and every other, value in code { other == at or pattern[other].allows(value) }
}

// A valid code that would agree with the pattern, if one legible character were its look-alike.
pub spec fn solves_pattern_if_misread(
  scheme: Scheme,
  look_alikes: LookAlikes,
  pattern: [Slot],
  code: [Int],
) -> Bool {
  scheme.is_valid(code)
    and any at in 0..pattern.size { differs_by_look_alike_at(look_alikes, pattern, code, at) }
}

// As `is_reading_of_text`, for the pattern that was read.
pub spec fn is_reading_of_pattern(
  scheme: Scheme,
  printed: CodeSet?,
  forgiven: LookAlikes?,
  pattern: [Slot],
  code: [Int],
) -> Bool {
  if fits_pattern(scheme, printed, pattern, code) { return true }

  look_alikes = forgiven else return false
  is_typed_first = printed is not none or not pattern.has(:unknown)
  if is_typed_first and any other: List<Int> { fits_pattern(scheme, printed, pattern, other) } {
    return false
  }

  solves_pattern_if_misread(scheme, look_alikes, pattern, code) and may_be_printed(printed, code)
}

pub fn is_mostly_smudged(pattern: [Slot]) -> Bool {
  2 * pattern.count(slot => slot is :known(_)) < pattern.size
}

pub data BadBrackets {}

pub BadBrackets is Shown {
  fn text(self) -> Text {
    "brackets go around the choices for one character, as in [8B]"
  }
}

// Reads a damaged code of this scheme. The pattern has the same readings as the text.
pub fn read_pattern(scheme: Scheme, typed: Str) -> List<Slot> {
  claim if succeeds {
    every code: List<Int> {
      solves_pattern(scheme, result, code) == fits_text(scheme, none, typed, code)
    }
  }

  claim if succeeds {
    every printed: CodeSet?, forgiven: LookAlikes?, code: List<Int> {
      is_reading_of_pattern(scheme, printed, forgiven, result, code)
        == is_reading_of_text(scheme, printed, forgiven, typed, code)
    }
  }

  claim if succeeds {
    is_mostly_smudged(result) == not is_half_legible(scheme, typed)
  }

  pattern = parse_pattern(scheme.alphabet, typed)
  require_length(pattern.size, scheme.length)
  pattern
}

// Reads a damaged code, in which ? is any character and [8B] is either 8 or B.
fn parse_pattern(alphabet: Alphabet, typed: Str) -> List<Slot> {
  claim succeeds == is_well_formed(alphabet, typed.chars.remaining())
  claim if succeeds {
    every code: List<Int> {
      text_allows(alphabet, typed.chars.remaining(), code)
        == (code.size == result.size and every at, slot in result { slot.allows(code[at]) })
    }
  }

  claim if succeeds {
    every at, slot in result {
      (slot is :known(_)) == is_legible(typed.chars.remaining(), at)
    }
  }

  claim if succeeds { result.has(:unknown) == has_unknown(typed.chars.remaining()) }

  symbols = typed.char_list()
  var pattern = List<Slot>(), rest = symbols[..]
  while rest is [symbol, ..] {
    invariant is_well_formed(alphabet, symbols) == is_well_formed(alphabet, rest)
    invariant has_unknown(symbols) == (pattern.has(:unknown) or has_unknown(rest))
    invariant every code: List<Int> {
      text_allows(alphabet, symbols, code)
        == (pattern.size <= code.size
          and every at, slot in pattern { slot.allows(code[at]) }
          and text_allows(alphabet, rest, code[pattern.size..]))
    }

    invariant every at: Int {
      if at >= pattern.size {
        is_legible(symbols, at) == is_legible(rest, at - pattern.size)
      }
    }

    if symbol == '[' {
      close = rest.find(']') else fail BadBrackets {}
      pattern.push(parse_choices(alphabet, rest[1..close]))
      rest = rest[close + 1..]
      continue
    }

    if symbol == ']' { fail BadBrackets {} }
    if not is_separator(symbol) {
      pattern.push(if symbol == '?' { :unknown } else { :known(alphabet.value_of(symbol)) })
    }

    rest = rest[1..]
  }

  pattern
}

// If a hyphen were skipped here, [0-9] would mean just 0 or 9, and could be repaired wrongly.
fn parse_choices(alphabet: Alphabet, choices: [Char]) -> Slot {
  claim succeeds == (choices.size > 0 and every choice in choices { alphabet.knows(choice) })
  claim if succeeds {
    every value: Int {
      result.allows(value) == any choice in choices { alphabet.stands_for(choice, value) }
    }
  }

  if choices.is_empty() { fail BadBrackets {} }
  :one_of(choices.map(choice => alphabet.value_of(choice)))
}
