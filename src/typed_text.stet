// What a damaged code means, as a customer typed it. The claims of `repair` are in these terms.
// None of this runs, and it has to stay independent of the parser and the search that it judges.
import ./alphabet { Alphabet, is_separator }
import ./mistakes { LookAlikes }
import ./printed { CodeSet, may_be_printed }
import ./scheme { Scheme }

// Each part is a separator, a ?, a character of the alphabet, or some of those characters in
// brackets.
pub spec fn is_well_formed(alphabet: Alphabet, typed: [Char]) -> Bool {
  decreases typed.size

  symbol = typed.first() else return true
  if symbol != '[' {
    return (is_separator(symbol) or symbol == '?' or (symbol != ']' and alphabet.knows(symbol)))
      and is_well_formed(alphabet, typed[1..])
  }

  close = typed.find(']') else return false
  close > 1
    and every choice in typed[1..close] { alphabet.knows(choice) }
    and is_well_formed(alphabet, typed[close + 1..])
}

// Whether the code's character at this position was typed plainly, without a ? or brackets.
pub spec fn is_legible(typed: [Char], at: Int) -> Bool {
  decreases typed.size

  symbol = typed.first() else return false
  if is_separator(symbol) { return is_legible(typed[1..], at) }
  if symbol != '[' {
    return if at == 0 { symbol != '?' } else { is_legible(typed[1..], at - 1) }
  }

  close = typed.find(']') else return false
  at != 0 and is_legible(typed[close + 1..], at - 1)
}

// At least half of the code's characters were typed plainly.
pub spec fn is_half_legible(scheme: Scheme, typed: Str) -> Bool {
  legible = range_list(0, scheme.length).count(at => is_legible(typed.chars.remaining(), at))
  2 * legible >= scheme.length
}

// Whether one of the code's characters was typed as a ?.
pub spec fn has_unknown(typed: [Char]) -> Bool {
  decreases typed.size

  symbol = typed.first() else return false
  if symbol != '[' { return symbol == '?' or has_unknown(typed[1..]) }

  close = typed.find(']') else return false
  has_unknown(typed[close + 1..])
}

// Each of the code's characters agrees with what was typed for it. The code needn't be valid.
pub spec fn text_allows(alphabet: Alphabet, typed: [Char], code: [Int]) -> Bool {
  decreases typed.size

  symbol = typed.first() else return code.is_empty()
  if is_separator(symbol) { return text_allows(alphabet, typed[1..], code) }

  value = code.first() else return false
  if symbol != '[' {
    return (symbol == '?' or alphabet.stands_for(symbol, value))
      and text_allows(alphabet, typed[1..], code[1..])
  }

  close = typed.find(']') else return false
  (any choice in typed[1..close] { alphabet.stands_for(choice, value) })
    and text_allows(alphabet, typed[close + 1..], code[1..])
}

// The code would agree with what was typed, if one legible character were its look-alike `seen`.
pub spec fn text_allows_if_misread(
  alphabet: Alphabet,
  look_alikes: LookAlikes,
  typed: [Char],
  code: [Int],
) -> Bool {
  any at in 0..code.size {
    is_legible(typed, at) and any seen: Int {
      seen != code[at]
        and (any group in look_alikes.groups { group.has(seen) and group.has(code[at]) })
        and text_allows(alphabet, typed, code[..at] + [seen] + code[at + 1..])
    }
  }
}

// A valid code that agrees with what was typed, and may have been printed.
pub spec fn fits_text(scheme: Scheme, printed: CodeSet?, typed: Str, code: [Int]) -> Bool {
  scheme.is_valid(code)
    and text_allows(scheme.alphabet, typed.chars.remaining(), code)
    and may_be_printed(printed, code)
}

// As `fits_text`, or with one look-alike if those are forgiven. Every reading is one of these.
pub spec fn fits_text_or_misread(
  scheme: Scheme,
  printed: CodeSet?,
  forgiven: LookAlikes?,
  typed: Str,
  code: [Int],
) -> Bool {
  symbols = typed.chars.remaining()
  scheme.is_valid(code)
    and may_be_printed(printed, code)
    and (text_allows(scheme.alphabet, symbols, code)
      or (forgiven is some(look_alikes)
        and text_allows_if_misread(scheme.alphabet, look_alikes, symbols, code)))
}

// The readings of what was typed. `forgiven` is none without --misread. With a record of what was
// printed, or with no ?, it only counts if nothing fits as typed.
pub spec fn is_reading_of_text(
  scheme: Scheme,
  printed: CodeSet?,
  forgiven: LookAlikes?,
  typed: Str,
  code: [Int],
) -> Bool {
  if fits_text(scheme, printed, typed, code) { return true }

  look_alikes = forgiven else return false
  is_typed_first = printed is not none or not has_unknown(typed.chars.remaining())
  if is_typed_first and any other: List<Int> { fits_text(scheme, printed, typed, other) } {
    return false
  }

  scheme.is_valid(code)
    and text_allows_if_misread(scheme.alphabet, look_alikes, typed.chars.remaining(), code)
    and may_be_printed(printed, code)
}
