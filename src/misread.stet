// Finds the codes that fit a pattern if one of its legible characters was misread for a look-alike.
import ./mistakes { LookAlikes }
import ./scheme { Scheme }
import ./search { Slot, are_all_different, solutions }

// The code agrees with the pattern, except for a look-alike of the legible character at `at`.
pub spec fn differs_by_look_alike_at(
  look_alikes: LookAlikes,
  pattern: [Slot],
  code: [Int],
  at: Int,
) -> Bool {
  0 <= at < code.size == pattern.size
    and pattern[at] is :known(seen)
    and seen != code[at]
    and (any group in look_alikes.groups { group.has(seen) and group.has(code[at]) })
    and every other, value in code { other == at or pattern[other].allows(value) }
}

pub spec fn solves_pattern_if_misread(
  scheme: Scheme,
  look_alikes: LookAlikes,
  pattern: [Slot],
  code: [Int],
) -> Bool {
  scheme.is_valid(code)
    and any at in 0..pattern.size { differs_by_look_alike_at(look_alikes, pattern, code, at) }
}

// Whether the code agrees with the pattern, except for a look-alike of one legible character.
pub fn pattern_allows_if_misread(look_alikes: LookAlikes, pattern: [Slot], code: [Int]) -> Bool {
  require code.size == pattern.size
  claim result
    == any at in 0..pattern.size { differs_by_look_alike_at(look_alikes, pattern, code, at) }

  var changed: Int? = none
  for at, value in code {
    invariant every done in 0..at { pattern[done].allows(code[done]) == (changed != some(done)) }
    invariant if changed is some(earlier) {
      0 <= earlier < at
        and pattern[earlier] is :known(seen)
        and look_alikes.confuses(seen, code[earlier])
    }

    if pattern[at].allows(value) { continue }

    :known(seen) = pattern[at] else return false
    if changed is not none or not look_alikes.confuses(seen, value) { return false }
    changed = at
  }

  changed is not none
}

// Returns the valid codes that could be misread as the pattern, in the alphabet's order, stopping
// at `limit`.
pub fn solutions_if_misread(
  scheme: Scheme,
  look_alikes: LookAlikes,
  pattern: [Slot],
  limit: Int,
) -> List<List<Int>> {
  require pattern.size == scheme.length, limit >= 1
  claim result.size <= limit, are_all_different(result)
  claim every code in result {
    solves_pattern_if_misread(scheme, look_alikes, pattern, code)
  }

  claim if result.size < limit {
    every code: List<Int> {
      if solves_pattern_if_misread(scheme, look_alikes, pattern, code) { result.has(code) }
    }
  }

  var found = List<List<Int>>()
  for at in 0..pattern.size {
    invariant every code in found {
      scheme.is_valid(code)
        and any done in 0..at { differs_by_look_alike_at(look_alikes, pattern, code, done) }
    }

    invariant if found.size < limit {
      every code: List<Int>, done: Int {
        if done < at
            and scheme.is_valid(code)
            and differs_by_look_alike_at(look_alikes, pattern, code, done) {
          found.has(code)
        }
      }
    }

    // A later position may give codes that come earlier, so every position is tried.
    found =
      first_of_both(found, solutions_if_misread_at(scheme, look_alikes, pattern, at, limit), limit)
  }

  found
}

fn solutions_if_misread_at(
  scheme: Scheme,
  look_alikes: LookAlikes,
  pattern: [Slot],
  at: Size,
  limit: Int,
) -> List<List<Int>> {
  require at < pattern.size == scheme.length, limit >= 1
  claim are_all_different(result)
  claim every code in result {
    scheme.is_valid(code) and differs_by_look_alike_at(look_alikes, pattern, code, at)
  }

  claim if result.size < limit {
    every code: List<Int> {
      if scheme.is_valid(code) and differs_by_look_alike_at(look_alikes, pattern, code, at) {
        result.has(code)
      }
    }
  }

  :known(seen) = pattern[at] else return []
  others = look_alikes.mistaken_for(seen)
  if others.is_empty() { return [] }

  var changed = copy pattern
  changed[at] = :one_of(others)
  solutions(scheme, changed, limit)
}

// Returns the first `limit` codes of two lists, in the alphabet's order.
pub fn first_of_both(
  take first: List<List<Int>>,
  take second: List<List<Int>>,
  limit: Int,
) -> List<List<Int>> {
  require limit >= 1
  proved require are_all_different(first),
    are_all_different(second),
    every code in first { not second.has(code) }
  claim result.size == min(first.size + second.size, limit), are_all_different(result)
  claim every code in result { first.has(code) or second.has(code) }
  claim if result.size < limit {
    every code: List<Int> {
      if first.has(code) or second.has(code) { result.has(code) }
    }
  }

  var both = first + second
  both.sort()
  both.truncate(limit)
  both
}
