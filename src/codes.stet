// The two jobs that are done on a single code: repairing it, and completing it.
import ./alphabet { Alphabet, is_separator }
import ./scheme { Scheme }
import ./search { Slot, are_all_different, is_reading, readings }

pub data BadBrackets {}

pub BadBrackets is Shown {
  fn text(self) -> Text {
    "brackets go around the choices for one character, as in [8B]"
  }
}

// Reads a damaged code, in which ? is any character and [8B] is either 8 or B.
pub fn parse_pattern(alphabet: Alphabet, typed: Str) -> List<Slot> {
  var pattern = List<Slot>(), rest = typed
  loop {
    (plain, bracketed) = rest.cut('[')
    for symbol in plain.chars {
      if symbol == ']' { fail BadBrackets {} }
      if is_separator(symbol) { continue }
      pattern.push(if symbol == '?' { :unknown } else { :known(alphabet.value_of(symbol)) })
    }

    (inside, some(after)) = (bracketed else return pattern).cut(']') else fail BadBrackets {}

    // If a hyphen were skipped here, [0-9] would mean just 0 or 9, and could be repaired wrongly.
    choices = inside.char_list().map(symbol => alphabet.value_of(symbol))
    if choices.is_empty() { fail BadBrackets {} }

    pattern.push(:one_of(choices))
    rest = after
  }
}

pub type Repair =
  | repaired(List<Int>)
  | no_reading
  | ambiguous(List<List<Int>>)
  | too_many(List<List<Int>>)  // These are only the first of the readings.

// Repairs a code if exactly one reading fits, and otherwise lists up to `limit` readings.
pub fn repair(scheme: Scheme, pattern: [Slot], limit: Int) -> Repair {
  require pattern.size == scheme.length, limit >= 1
  claim match result {
    :repaired(only) => every code: List<Int> { is_reading(scheme, pattern, code) == (code == only) }
    :no_reading => every code: List<Int> { not is_reading(scheme, pattern, code) }
    :ambiguous(listed) => 2 <= listed.size <= limit
      and are_all_different(listed)
      and every code: List<Int> { is_reading(scheme, pattern, code) == listed.has(code) }
    :too_many(listed) => listed.size == limit
      and are_all_different(listed)
      and every code in listed { is_reading(scheme, pattern, code) }
      and any code: List<Int> { is_reading(scheme, pattern, code) and not listed.has(code) }
  }

  // If what's legible is right, nobody is given a code other than the one that was printed.
  claim every printed: List<Int> {
    if is_reading(scheme, pattern, printed) and result is :repaired(code) { code == printed }
  }

  // Asking for one more shows whether the list is whole, even if the limit is 1.
  found = readings(scheme, pattern, limit + 1)
  match found {
    [] => :no_reading
    [only] => :repaired(only)
    else => if found.size <= limit { :ambiguous(found) } else { :too_many(found[..limit]) }
  }
}

// Adds the check characters to a body. Returns none if no characters can make it valid, and the
// first code in the alphabet's order if several can.
pub fn complete(scheme: Scheme, body: [Int]) -> List<Int>? {
  require body.size == scheme.body_length()
  claim if result is some(code) { scheme.is_valid(code) and code[..body.size] == body }
  claim if result is none {
    every code: List<Int> {
      if scheme.is_valid(code) { code[..body.size] != body }
    }
  }

  pattern = List.filled_by(scheme.length, at => {
    if at < body.size { Slot.known(body[at]) } else { Slot.unknown }
  })

  readings(scheme, pattern, 1).first()
}
