import ./alphabet { Alphabet }
import ./samples { Digit, Sample, valid_codes }
import ./scheme { Check }

// A model that names the kinds of mistake that lead from one code to another, by comparing them.
fn kinds_between(meant: [Int], typed: [Int], changed: [Size], groups: [List<Int>]) -> List<Kind> {
  var kinds = List<Kind>()
  if changed is [at] {
    kinds.push(:single)
    if groups.any(group => group.has(meant[at]) and group.has(typed[at])) {
      kinds.push(:look_alike)
    }
  }

  if changed is [left, right] {
    is_swap = meant[left] == typed[right] and meant[right] == typed[left]
    is_twin = meant[left] == meant[right] and typed[left] == typed[right]
    kinds.push(:double)
    if is_swap { kinds.push(:any_swap) }
    if is_swap and right == left + 1 { kinds.push(:swap) }
    if is_swap and right == left + 2 { kinds.push(:jump_swap) }
    if is_twin and right == left + 1 { kinds.push(:twin) }
    if is_twin and right == left + 2 { kinds.push(:jump_twin) }
  }

  kinds
}

data Slip { kind: Kind, place: Place, shift: Shift }

fn slips_between(meant: [Int], typed: [Int], groups: [List<Int>]) -> List<Slip> {
  var changed = List<Size>()
  for at, value in meant {
    if typed[at] != value { changed.push(at) }
  }

  (first, second) = (changed.first() else return [], changed[changed.size - 1])
  shift = Shift {
    first: typed[first] - meant[first],
    second: if first == second { 0 } else { typed[second] - meant[second] },
  }

  kinds_between(meant, typed, changed, groups)
    .map(kind => { Slip { kind, place: Place { first, second }, shift } })
}

test "the weaknesses are those that comparing every two valid codes finds" (
  sample: Sample,
  pairs: [(Digit, Digit); 2],
  fewer: Digit,
) {
  set_time_limit(120s)
  scheme = sample.scheme()
  size = scheme.alphabet.size()
  groups = pairs.map(((a, b)) => List.filled_by(2, at => (if at == 0 { a } else { b }) % size))
  valid = valid_codes(scheme)

  var expected = Set<Slip>()
  for at, meant in valid {
    for typed in valid[at + 1..] { expected.extend(slips_between(meant, typed, groups)) }
  }

  var reported = List<Slip>()
  for kind in Kind.all {
    found = weaknesses(scheme, LookAlikes { groups }, kind, 10_000)
    expect weaknesses(scheme, LookAlikes { groups }, kind, fewer + 1)
      == found.first_items(fewer + 1)
    for weakness in found {
      slip = Slip { kind, place: weakness.place, shift: weakness.shift }
      expect valid.has(weakness.meant) and valid.has(weakness.typed)
      expect slips_between(weakness.meant, weakness.typed, groups).has(slip)
      reported.push(slip)
    }
  }

  expect Set.of(reported) == expected
  expect reported.size == expected.size
}

test "a blind shift that no valid code can suffer isn't a weakness" {
  // The first two weights are equal, but neither 010 nor 011 is valid.
  check = Check { modulus: 5, weights: [1, 1, 1] }
  scheme = Scheme { alphabet: Alphabet.parse("01"), length: 3, checks: [check] }
  expect blind_shifts(scheme, :swap, Place { first: 0, second: 1 }).size == 1
  expect weaknesses(scheme, LookAlikes { groups: [] }, :swap, 10).is_empty()
}
