// Finds the codes that fit a pattern if one of its legible characters was misread for a look-alike.
import ./mistakes { LookAlikes }
import ./scheme { Scheme }
import ./search { Slot, readings }

// The code agrees with the pattern, except for a look-alike of the legible character at `at`.
pub spec fn is_misread_at(look_alikes: LookAlikes, pattern: [Slot], code: [Int], at: Int) -> Bool {
  0 <= at < code.size == pattern.size
    and pattern[at] is :known(seen)
    and seen != code[at]
    and (any group in look_alikes.groups { group.has(seen) and group.has(code[at]) })
    and every other, value in code { other == at or pattern[other].allows(value) }
}

pub spec fn is_misreading(
  scheme: Scheme,
  look_alikes: LookAlikes,
  pattern: [Slot],
  code: [Int],
) -> Bool {
  scheme.is_valid(code)
    and any at in 0..pattern.size { is_misread_at(look_alikes, pattern, code, at) }
}

// Whether the code agrees with the pattern, except for a look-alike of one legible character.
pub fn is_misread_as(look_alikes: LookAlikes, pattern: [Slot], code: [Int]) -> Bool {
  require code.size == pattern.size

  var has_changed = false
  for at, value in code {
    if pattern[at].allows(value) { continue }

    :known(seen) = pattern[at] else return false
    if has_changed or not look_alikes.confuses(seen, value) { return false }
    has_changed = true
  }

  has_changed
}

// Returns the valid codes that could be misread as the pattern, in the alphabet's order, stopping
// at `limit`.
pub fn misread_codes(
  scheme: Scheme,
  look_alikes: LookAlikes,
  pattern: [Slot],
  limit: Int,
) -> List<List<Int>> {
  require pattern.size == scheme.length, limit >= 1

  var found = List<List<Int>>()
  for at, slot in pattern {
    :known(seen) = slot else continue
    others = look_alikes.mistaken_for(seen)
    if others.is_empty() { continue }

    var changed = copy pattern
    changed[at] = :one_of(others)
    found.append(readings(scheme, changed, limit))

    // A later position may give codes that come earlier, so every position is tried.
    found.sort()
    found.truncate(limit)
  }

  found
}
