// Finds a pattern's readings, with or without --misread, and decides whether that repairs the code.
import ./code_lists { are_all_different, first_of_both }
import ./mistakes { LookAlikes }
import ./pattern {
  differs_by_look_alike_at, fits_pattern, is_mostly_smudged, is_reading_of_pattern,
  solves_pattern_if_misread,
}
import ./printed { CodeSet, printed_where }
import ./scheme { Scheme }
import ./search { Slot, solutions }

pub type Repair =
  | repaired(List<Int>)
  | too_little_legible(List<Int>)  // This printed code alone fits, but a guess could have hit it.
  | no_reading
  | ambiguous(List<List<Int>>)
  | too_many(List<List<Int>>)  // These are only the first of the readings.

// Repairs a code if exactly one reading fits, and otherwise lists up to `limit` readings. In a
// reading, one character may be changed to a look-alike in `forgiven`. A printed code also has to
// be at least half legible.
pub fn repair(
  scheme: Scheme,
  printed: CodeSet?,
  forgiven: LookAlikes?,
  pattern: [Slot],
  limit: Int,
) -> Repair {
  require pattern.size == scheme.length, limit >= 1
  claim match result {
    :repaired(only) | :too_little_legible(only) => every code: List<Int> {
      is_reading_of_pattern(scheme, printed, forgiven, pattern, code) == (code == only)
    }
    :no_reading => every code: List<Int> {
      not is_reading_of_pattern(scheme, printed, forgiven, pattern, code)
    }
    :ambiguous(listed) => 2 <= listed.size <= limit
      and are_all_different(listed)
      and every code: List<Int> {
        is_reading_of_pattern(scheme, printed, forgiven, pattern, code) == listed.has(code)
      }
    :too_many(listed) => listed.size == limit
      and are_all_different(listed)
      and every code in listed {
        is_reading_of_pattern(scheme, printed, forgiven, pattern, code)
      }
      and any code: List<Int> {
        is_reading_of_pattern(scheme, printed, forgiven, pattern, code) and not listed.has(code)
      }
  }

  claim if result is :repaired(_) | :too_little_legible(_) {
    (result is :too_little_legible(_)) == (printed is not none and is_mostly_smudged(pattern))
  }

  // If what's legible is right, nobody is given a code other than the one that was printed.
  claim every meant: List<Int> {
    if fits_pattern(scheme, printed, pattern, meant) and result is :repaired(code) { code == meant }
  }

  // Asking for one more shows whether the list is whole, even if the limit is 1.
  found = if printed is some(record) {
    printed_readings(scheme, record, forgiven, pattern)
  } else {
    search_for_readings(scheme, forgiven, pattern, limit + 1)
  }

  match found {
    [] => :no_reading
    [only] if printed is not none and is_mostly_smudged(pattern) => :too_little_legible(only)
    [only] => :repaired(only)
    else => if found.size <= limit { :ambiguous(found) } else { :too_many(found[..limit]) }
  }
}

// Returns every reading among the printed codes. Look-alikes only count if nothing fits as typed.
fn printed_readings(
  scheme: Scheme,
  printed: CodeSet,
  forgiven: LookAlikes?,
  pattern: [Slot],
) -> List<List<Int>> {
  require pattern.size == scheme.length
  claim are_all_different(result)
  claim every code: List<Int> {
    result.has(code) == is_reading_of_pattern(scheme, printed, forgiven, pattern, code)
  }

  as_typed = printed_where(printed, code => scheme.accepts(code) and pattern_allows(pattern, code))

  // This gives the claim its first half, which the prover is otherwise slow to find.
  prove every code: List<Int> {
    as_typed.has(code) == fits_pattern(scheme, printed, pattern, code)
  }

  look_alikes = forgiven else return as_typed
  if not as_typed.is_empty() { return as_typed }

  printed_where(printed, code => {
    scheme.accepts(code) and pattern_allows_if_misread(look_alikes, pattern, code)
  })
}

fn pattern_allows(pattern: [Slot], code: [Int]) -> Bool {
  require code.size == pattern.size

  every at, value in code { pattern[at].allows(value) }
}

// Whether the code agrees with the pattern, except for a look-alike of one legible character.
fn pattern_allows_if_misread(look_alikes: LookAlikes, pattern: [Slot], code: [Int]) -> Bool {
  require code.size == pattern.size
  claim result
    == any at in 0..pattern.size { differs_by_look_alike_at(look_alikes, pattern, code, at) }

  var changed: Int? = none
  for at, value in code {
    invariant every done in 0..at { pattern[done].allows(code[done]) == (changed != some(done)) }
    invariant if changed is some(earlier) {
      0 <= earlier < at
        and pattern[earlier] is :known(seen)
        and look_alikes.confuses(seen, code[earlier])
    }

    if pattern[at].allows(value) { continue }

    :known(seen) = pattern[at] else return false
    if changed is not none or not look_alikes.confuses(seen, value) { return false }
    changed = at
  }

  changed is not none
}

// Returns the readings where there's no record of what was printed, stopping at `limit`.
fn search_for_readings(
  scheme: Scheme,
  forgiven: LookAlikes?,
  pattern: [Slot],
  limit: Int,
) -> List<List<Int>> {
  require pattern.size == scheme.length, limit >= 1
  claim are_all_different(result)
  claim every code in result { is_reading_of_pattern(scheme, none, forgiven, pattern, code) }
  claim every code: List<Int> {
    if result.size < limit and is_reading_of_pattern(scheme, none, forgiven, pattern, code) {
      result.has(code)
    }
  }

  as_typed = solutions(scheme, pattern, limit)
  look_alikes = forgiven else return as_typed

  // A ? can make up for a misread character, so with one, a fit as typed says little.
  if not as_typed.is_empty() and not pattern.has(:unknown) { return as_typed }

  first_of_both(as_typed, solutions_if_misread(scheme, look_alikes, pattern, limit), limit)
}

// Returns the valid codes that could be misread as the pattern, in the alphabet's order, stopping
// at `limit`.
fn solutions_if_misread(
  scheme: Scheme,
  look_alikes: LookAlikes,
  pattern: [Slot],
  limit: Int,
) -> List<List<Int>> {
  require pattern.size == scheme.length, limit >= 1
  claim result.size <= limit, are_all_different(result)
  claim every code in result {
    solves_pattern_if_misread(scheme, look_alikes, pattern, code)
  }

  claim if result.size < limit {
    every code: List<Int> {
      if solves_pattern_if_misread(scheme, look_alikes, pattern, code) { result.has(code) }
    }
  }

  var found = List<List<Int>>()
  for at in 0..pattern.size {
    invariant every code in found {
      scheme.is_valid(code)
        and any done in 0..at { differs_by_look_alike_at(look_alikes, pattern, code, done) }
    }

    invariant if found.size < limit {
      every code: List<Int>, done: Int {
        if done < at
            and scheme.is_valid(code)
            and differs_by_look_alike_at(look_alikes, pattern, code, done) {
          found.has(code)
        }
      }
    }

    // A later position may give codes that come earlier, so every position is tried.
    found =
      first_of_both(found, solutions_if_misread_at(scheme, look_alikes, pattern, at, limit), limit)
  }

  found
}

fn solutions_if_misread_at(
  scheme: Scheme,
  look_alikes: LookAlikes,
  pattern: [Slot],
  at: Size,
  limit: Int,
) -> List<List<Int>> {
  require at < pattern.size == scheme.length, limit >= 1
  claim are_all_different(result)
  claim every code in result {
    scheme.is_valid(code) and differs_by_look_alike_at(look_alikes, pattern, code, at)
  }

  claim if result.size < limit {
    every code: List<Int> {
      if scheme.is_valid(code) and differs_by_look_alike_at(look_alikes, pattern, code, at) {
        result.has(code)
      }
    }
  }

  :known(seen) = pattern[at] else return []
  others = look_alikes.mistaken_for(seen)
  if others.is_empty() { return [] }

  var changed = copy pattern
  changed[at] = :one_of(others)
  solutions(scheme, changed, limit)
}
