// A plain model of the mistakes that lead from one code to another.
import ./mistakes { Kind, Place, Shift }

// Names the kinds of mistake that lead from one code to another, by comparing them.
fn kinds_between(meant: [Int], typed: [Int], changed: [Size], groups: [List<Int>]) -> List<Kind> {
  var kinds = List<Kind>()
  if changed is [at] {
    kinds.push(:single)
    if groups.any(group => group.has(meant[at]) and group.has(typed[at])) {
      kinds.push(:look_alike)
    }
  }

  if changed is [left, right] {
    is_swap = meant[left] == typed[right] and meant[right] == typed[left]
    is_twin = meant[left] == meant[right] and typed[left] == typed[right]
    kinds.push(:double)
    if is_swap { kinds.push(:any_swap) }
    if is_swap and right == left + 1 { kinds.push(:swap) }
    if is_swap and right == left + 2 { kinds.push(:jump_swap) }
    if is_twin and right == left + 1 { kinds.push(:twin) }
    if is_twin and right == left + 2 { kinds.push(:jump_twin) }
  }

  kinds
}

pub data Slip { kind: Kind, place: Place, shift: Shift }

pub fn slips_between(meant: [Int], typed: [Int], groups: [List<Int>]) -> List<Slip> {
  var changed = List<Size>()
  for at, value in meant {
    if typed[at] != value { changed.push(at) }
  }

  (first, second) = (changed.first() else return [], changed[changed.size - 1])
  shift = Shift {
    first: typed[first] - meant[first],
    second: if first == second { 0 } else { typed[second] - meant[second] },
  }

  kinds_between(meant, typed, changed, groups)
    .map(kind => { Slip { kind, place: Place { first, second }, shift } })
}

// The slips between any two of these codes, from the earlier to the later.
pub fn slips_among(codes: [List<Int>], groups: [List<Int>]) -> Set<Slip> {
  var slips = Set<Slip>()
  for at, meant in codes {
    for typed in codes[at + 1..] { slips.extend(slips_between(meant, typed, groups)) }
  }

  slips
}
