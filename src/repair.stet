// Repairs a code.
import ./misread {
  first_of_both, pattern_allows_if_misread, solves_pattern_if_misread, solutions_if_misread,
}
import ./mistakes { LookAlikes }
import ./printed { CodeSet, may_be_printed, printed_where }
import ./scheme { Scheme }
import ./search { Slot, are_all_different, solves_pattern, solutions }

pub type Repair =
  | repaired(List<Int>)
  | too_little_legible(List<Int>)  // This printed code alone fits, but a guess could have hit it.
  | no_reading
  | ambiguous(List<List<Int>>)
  | too_many(List<List<Int>>)  // These are only the first of the readings.

spec fn fits_pattern(scheme: Scheme, printed: CodeSet?, pattern: [Slot], code: [Int]) -> Bool {
  solves_pattern(scheme, pattern, code) and may_be_printed(printed, code)
}

// As `is_reading_of_text`, for the pattern that was read.
pub spec fn is_reading_of_pattern(
  scheme: Scheme,
  printed: CodeSet?,
  forgiven: LookAlikes?,
  pattern: [Slot],
  code: [Int],
) -> Bool {
  if fits_pattern(scheme, printed, pattern, code) { return true }

  look_alikes = forgiven else return false
  is_typed_first = printed is not none or not pattern.has(:unknown)
  if is_typed_first and any other: List<Int> { fits_pattern(scheme, printed, pattern, other) } {
    return false
  }

  solves_pattern_if_misread(scheme, look_alikes, pattern, code) and may_be_printed(printed, code)
}

pub fn is_mostly_smudged(pattern: [Slot]) -> Bool {
  2 * pattern.count(slot => slot is :known(_)) < pattern.size
}

// Repairs a code if exactly one reading fits, and otherwise lists up to `limit` readings. In a
// reading, one character may be changed to a look-alike in `forgiven`. A printed code also has to
// be at least half legible.
pub fn repair(
  scheme: Scheme,
  printed: CodeSet?,
  forgiven: LookAlikes?,
  pattern: [Slot],
  limit: Int,
) -> Repair {
  require pattern.size == scheme.length, limit >= 1
  claim match result {
    :repaired(only) | :too_little_legible(only) => every code: List<Int> {
      is_reading_of_pattern(scheme, printed, forgiven, pattern, code) == (code == only)
    }
    :no_reading => every code: List<Int> {
      not is_reading_of_pattern(scheme, printed, forgiven, pattern, code)
    }
    :ambiguous(listed) => 2 <= listed.size <= limit
      and are_all_different(listed)
      and every code: List<Int> {
        is_reading_of_pattern(scheme, printed, forgiven, pattern, code) == listed.has(code)
      }
    :too_many(listed) => listed.size == limit
      and are_all_different(listed)
      and every code in listed {
        is_reading_of_pattern(scheme, printed, forgiven, pattern, code)
      }
      and any code: List<Int> {
        is_reading_of_pattern(scheme, printed, forgiven, pattern, code) and not listed.has(code)
      }
  }

  claim if result is :repaired(_) | :too_little_legible(_) {
    (result is :too_little_legible(_)) == (printed is not none and is_mostly_smudged(pattern))
  }

  // If what's legible is right, nobody is given a code other than the one that was printed.
  claim every meant: List<Int> {
    if fits_pattern(scheme, printed, pattern, meant) and result is :repaired(code) { code == meant }
  }

  // Asking for one more shows whether the list is whole, even if the limit is 1.
  var found = fitting_codes(scheme, printed, pattern, limit + 1)

  // A ? can make up for a misread character, so then a fit says little, unless it was printed.
  is_in_doubt = found.is_empty() or (printed is none and pattern.has(:unknown))
  if is_in_doubt and forgiven is some(look_alikes) {
    misread = misreadings(scheme, printed, look_alikes, pattern, limit + 1)
    found = first_of_both(found, misread, limit + 1)
  }

  match found {
    [] => :no_reading
    [only] if printed is not none and is_mostly_smudged(pattern) => :too_little_legible(only)
    [only] => :repaired(only)
    else => if found.size <= limit { :ambiguous(found) } else { :too_many(found[..limit]) }
  }
}

// Returns all of the codes that fit, or at least the first `enough`.
fn fitting_codes(
  scheme: Scheme,
  printed: CodeSet?,
  pattern: [Slot],
  enough: Int,
) -> List<List<Int>> {
  require pattern.size == scheme.length, enough >= 1
  claim are_all_different(result),
    every code in result { fits_pattern(scheme, printed, pattern, code) }
  claim every code: List<Int> {
    if result.size < enough and fits_pattern(scheme, printed, pattern, code) { result.has(code) }
  }

  record = printed else return solutions(scheme, pattern, enough)
  printed_where(record, code => {
    scheme.accepts(code) and every at, value in code { pattern[at].allows(value) }
  })
}

// Returns all of the codes that fit if one character was misread, or at least the first `enough`.
fn misreadings(
  scheme: Scheme,
  printed: CodeSet?,
  look_alikes: LookAlikes,
  pattern: [Slot],
  enough: Int,
) -> List<List<Int>> {
  require pattern.size == scheme.length, enough >= 1
  claim are_all_different(result),
    every code in result {
      solves_pattern_if_misread(scheme, look_alikes, pattern, code)
        and may_be_printed(printed, code)
    }

  claim every code: List<Int> {
    if result.size < enough
        and solves_pattern_if_misread(scheme, look_alikes, pattern, code)
        and may_be_printed(printed, code) {
      result.has(code)
    }
  }

  record = printed else return solutions_if_misread(scheme, look_alikes, pattern, enough)
  printed_where(
    record,
    code => scheme.accepts(code) and pattern_allows_if_misread(look_alikes, pattern, code),
  )
}
