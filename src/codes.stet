// Repairs a code.
import ./alphabet { Alphabet, is_separator }
import ./misread {
  first_of_both, pattern_allows_if_misread, solves_pattern_if_misread, solutions_if_misread,
}
import ./mistakes { LookAlikes }
import ./scheme { Scheme }
import ./search { Slot, are_all_different, solves_pattern, solutions }

pub data BadBrackets {}

pub BadBrackets is Shown {
  fn text(self) -> Text {
    "brackets go around the choices for one character, as in [8B]"
  }
}

pub type CodeSet = Set<List<Int>>

// `printed` is none where there's no record of what was printed, and then any code may have been.
pub spec fn may_be_printed(printed: CodeSet?, code: [Int]) -> Bool {
  if printed is some(record) { record.has(code) } else { true }
}

// What it means for a code to agree with a damaged one, as that was typed.
pub spec fn text_allows(alphabet: Alphabet, typed: [Char], code: [Int]) -> Bool {
  decreases typed.size

  symbol = typed.first() else return code.is_empty()
  if is_separator(symbol) { return text_allows(alphabet, typed[1..], code) }

  value = code.first() else return false
  if symbol != '[' {
    return (symbol == '?' or alphabet.stands_for(symbol, value))
      and text_allows(alphabet, typed[1..], code[1..])
  }

  close = typed.find(']') else return false
  (any choice in typed[1..close] { alphabet.stands_for(choice, value) })
    and text_allows(alphabet, typed[close + 1..], code[1..])
}

// A valid code that agrees with what was typed, and may have been printed.
pub spec fn fits_text(scheme: Scheme, printed: CodeSet?, typed: Str, code: [Int]) -> Bool {
  scheme.is_valid(code)
    and text_allows(scheme.alphabet, typed.chars.remaining(), code)
    and may_be_printed(printed, code)
}

// Whether the code's character at this position was typed plainly, without a ? or brackets.
spec fn is_legible(typed: [Char], at: Int) -> Bool {
  decreases typed.size

  symbol = typed.first() else return false
  if is_separator(symbol) { return is_legible(typed[1..], at) }
  if symbol != '[' {
    return if at == 0 { symbol != '?' } else { is_legible(typed[1..], at - 1) }
  }

  close = typed.find(']') else return false
  at != 0 and is_legible(typed[close + 1..], at - 1)
}

pub spec fn legible_count(scheme: Scheme, typed: Str) -> Int {
  range_list(0, scheme.length).count(at => is_legible(typed.chars.remaining(), at))
}

// Whether one of the code's characters was typed as a ?.
pub spec fn has_unknown(typed: [Char]) -> Bool {
  decreases typed.size

  symbol = typed.first() else return false
  if symbol != '[' { return symbol == '?' or has_unknown(typed[1..]) }

  close = typed.find(']') else return false
  has_unknown(typed[close + 1..])
}

// The code would agree with what was typed, if one legible character were its look-alike `seen`.
pub spec fn text_allows_if_misread(
  alphabet: Alphabet,
  look_alikes: LookAlikes,
  typed: [Char],
  code: [Int],
) -> Bool {
  any at in 0..code.size {
    is_legible(typed, at) and any seen: Int {
      seen != code[at]
        and (any group in look_alikes.groups { group.has(seen) and group.has(code[at]) })
        and text_allows(alphabet, typed, code[..at] + [seen] + code[at + 1..])
    }
  }
}

// The readings of what was typed. `forgiven` is none without --misread. With a record of what was
// printed, or with no ?, it only counts if nothing fits as typed.
pub spec fn is_reading_of_text(
  scheme: Scheme,
  printed: CodeSet?,
  forgiven: LookAlikes?,
  typed: Str,
  code: [Int],
) -> Bool {
  if fits_text(scheme, printed, typed, code) { return true }

  look_alikes = forgiven else return false
  is_typed_first = printed is not none or not has_unknown(typed.chars.remaining())
  if is_typed_first and any other: List<Int> { fits_text(scheme, printed, typed, other) } {
    return false
  }

  scheme.is_valid(code)
    and text_allows_if_misread(scheme.alphabet, look_alikes, typed.chars.remaining(), code)
    and may_be_printed(printed, code)
}

// Each part is a separator, a ?, a character of the alphabet, or some of those characters in
// brackets.
pub spec fn is_well_formed(alphabet: Alphabet, typed: [Char]) -> Bool {
  decreases typed.size

  symbol = typed.first() else return true
  if symbol != '[' {
    return (is_separator(symbol) or symbol == '?' or (symbol != ']' and alphabet.knows(symbol)))
      and is_well_formed(alphabet, typed[1..])
  }

  close = typed.find(']') else return false
  close > 1
    and every choice in typed[1..close] { alphabet.knows(choice) }
    and is_well_formed(alphabet, typed[close + 1..])
}

// Reads a damaged code, in which ? is any character and [8B] is either 8 or B.
pub fn parse_pattern(alphabet: Alphabet, typed: Str) -> List<Slot> {
  claim succeeds == is_well_formed(alphabet, typed.chars.remaining())
  claim if succeeds {
    every code: List<Int> {
      text_allows(alphabet, typed.chars.remaining(), code)
        == (code.size == result.size and every at, slot in result { slot.allows(code[at]) })
    }
  }

  claim if succeeds {
    every at, slot in result {
      (slot is :known(_)) == is_legible(typed.chars.remaining(), at)
    }
  }

  claim if succeeds { result.has(:unknown) == has_unknown(typed.chars.remaining()) }

  symbols = typed.char_list()
  var pattern = List<Slot>(), rest = symbols[..]
  while rest is [symbol, ..] {
    invariant is_well_formed(alphabet, symbols) == is_well_formed(alphabet, rest)
    invariant has_unknown(symbols) == (pattern.has(:unknown) or has_unknown(rest))
    invariant every code: List<Int> {
      text_allows(alphabet, symbols, code)
        == (pattern.size <= code.size
          and every at, slot in pattern { slot.allows(code[at]) }
          and text_allows(alphabet, rest, code[pattern.size..]))
    }

    invariant every at: Int {
      if at >= pattern.size {
        is_legible(symbols, at) == is_legible(rest, at - pattern.size)
      }
    }

    if symbol == '[' {
      close = rest.find(']') else fail BadBrackets {}
      pattern.push(parse_choices(alphabet, rest[1..close]))
      rest = rest[close + 1..]
      continue
    }

    if symbol == ']' { fail BadBrackets {} }
    if not is_separator(symbol) {
      pattern.push(if symbol == '?' { :unknown } else { :known(alphabet.value_of(symbol)) })
    }

    rest = rest[1..]
  }

  pattern
}

// If a hyphen were skipped here, [0-9] would mean just 0 or 9, and could be repaired wrongly.
fn parse_choices(alphabet: Alphabet, choices: [Char]) -> Slot {
  claim succeeds == (choices.size > 0 and every choice in choices { alphabet.knows(choice) })
  claim if succeeds {
    every value: Int {
      result.allows(value) == any choice in choices { alphabet.stands_for(choice, value) }
    }
  }

  if choices.is_empty() { fail BadBrackets {} }
  :one_of(choices.map(choice => alphabet.value_of(choice)))
}

pub type Repair =
  | repaired(List<Int>)
  | too_little_legible(List<Int>)  // This printed code alone fits, but a guess could have hit it.
  | no_reading
  | ambiguous(List<List<Int>>)
  | too_many(List<List<Int>>)  // These are only the first of the readings.

spec fn fits_pattern(scheme: Scheme, printed: CodeSet?, pattern: [Slot], code: [Int]) -> Bool {
  solves_pattern(scheme, pattern, code) and may_be_printed(printed, code)
}

// As `is_reading_of_text`, for the pattern that was read.
pub spec fn is_reading_of_pattern(
  scheme: Scheme,
  printed: CodeSet?,
  forgiven: LookAlikes?,
  pattern: [Slot],
  code: [Int],
) -> Bool {
  if fits_pattern(scheme, printed, pattern, code) { return true }

  look_alikes = forgiven else return false
  is_typed_first = printed is not none or not pattern.has(:unknown)
  if is_typed_first and any other: List<Int> { fits_pattern(scheme, printed, pattern, other) } {
    return false
  }

  solves_pattern_if_misread(scheme, look_alikes, pattern, code) and may_be_printed(printed, code)
}

pub fn is_mostly_smudged(pattern: [Slot]) -> Bool {
  2 * pattern.count(slot => slot is :known(_)) < pattern.size
}

// Repairs a code if exactly one reading fits, and otherwise lists up to `limit` readings. In a
// reading, one character may be changed to a look-alike in `forgiven`. A printed code also has to
// be at least half legible.
pub fn repair(
  scheme: Scheme,
  printed: CodeSet?,
  forgiven: LookAlikes?,
  pattern: [Slot],
  limit: Int,
) -> Repair {
  require pattern.size == scheme.length, limit >= 1
  claim match result {
    :repaired(only) | :too_little_legible(only) => every code: List<Int> {
      is_reading_of_pattern(scheme, printed, forgiven, pattern, code) == (code == only)
    }
    :no_reading => every code: List<Int> {
      not is_reading_of_pattern(scheme, printed, forgiven, pattern, code)
    }
    :ambiguous(listed) => 2 <= listed.size <= limit
      and are_all_different(listed)
      and every code: List<Int> {
        is_reading_of_pattern(scheme, printed, forgiven, pattern, code) == listed.has(code)
      }
    :too_many(listed) => listed.size == limit
      and are_all_different(listed)
      and every code in listed {
        is_reading_of_pattern(scheme, printed, forgiven, pattern, code)
      }
      and any code: List<Int> {
        is_reading_of_pattern(scheme, printed, forgiven, pattern, code) and not listed.has(code)
      }
  }

  claim if result is :repaired(_) | :too_little_legible(_) {
    (result is :too_little_legible(_)) == (printed is not none and is_mostly_smudged(pattern))
  }

  // If what's legible is right, nobody is given a code other than the one that was printed.
  claim every meant: List<Int> {
    if fits_pattern(scheme, printed, pattern, meant) and result is :repaired(code) { code == meant }
  }

  // Asking for one more shows whether the list is whole, even if the limit is 1.
  var found = fitting_codes(scheme, printed, pattern, limit + 1)

  // A ? can make up for a misread character, so then a fit says little, unless it was printed.
  is_in_doubt = found.is_empty() or (printed is none and pattern.has(:unknown))
  if is_in_doubt and forgiven is some(look_alikes) {
    misread = misreadings(scheme, printed, look_alikes, pattern, limit + 1)
    found = first_of_both(found, misread, limit + 1)
  }

  match found {
    [] => :no_reading
    [only] if printed is not none and is_mostly_smudged(pattern) => :too_little_legible(only)
    [only] => :repaired(only)
    else => if found.size <= limit { :ambiguous(found) } else { :too_many(found[..limit]) }
  }
}

// Returns all of the codes that fit, or at least the first `enough`.
fn fitting_codes(
  scheme: Scheme,
  printed: CodeSet?,
  pattern: [Slot],
  enough: Int,
) -> List<List<Int>> {
  require pattern.size == scheme.length, enough >= 1
  claim are_all_different(result),
    every code in result { fits_pattern(scheme, printed, pattern, code) }
  claim every code: List<Int> {
    if result.size < enough and fits_pattern(scheme, printed, pattern, code) { result.has(code) }
  }

  record = printed else return solutions(scheme, pattern, enough)
  printed_where(record, code => {
    scheme.accepts(code) and every at, value in code { pattern[at].allows(value) }
  })
}

// Returns all of the codes that fit if one character was misread, or at least the first `enough`.
fn misreadings(
  scheme: Scheme,
  printed: CodeSet?,
  look_alikes: LookAlikes,
  pattern: [Slot],
  enough: Int,
) -> List<List<Int>> {
  require pattern.size == scheme.length, enough >= 1
  claim are_all_different(result),
    every code in result {
      solves_pattern_if_misread(scheme, look_alikes, pattern, code)
        and may_be_printed(printed, code)
    }

  claim every code: List<Int> {
    if result.size < enough
        and solves_pattern_if_misread(scheme, look_alikes, pattern, code)
        and may_be_printed(printed, code) {
      result.has(code)
    }
  }

  record = printed else return solutions_if_misread(scheme, look_alikes, pattern, enough)
  printed_where(
    record,
    code => scheme.accepts(code) and pattern_allows_if_misread(look_alikes, pattern, code),
  )
}

// Returns the printed codes that fit, in the alphabet's order. It goes through the printed codes,
// since a few smudges can have far more readings than that.
fn printed_where(printed: CodeSet, does_fit: fn([Int]) -> Bool) -> List<List<Int>> {
  claim are_all_different(result)
  claim every code: List<Int> { result.has(code) == (printed.has(code) and does_fit(code)) }

  var found = List<List<Int>>()
  for code in printed {
    invariant every other: List<Int> {
      found.has(other) == (printed.has(other) and not _rest.has(other) and does_fit(other))
    }

    if does_fit(code) { found.push(code) }
  }

  found.sort()
  found
}
