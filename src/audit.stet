// Finds the mistakes that turn one valid code into another.
import ./divisors { blind_shifts }
import ./mistakes { Kind, LookAlikes, Place, Shift }
import ./scheme { Scheme }
import ./search { Slot, readings }

// A shift that goes unnoticed at one place, with two valid codes that differ by it.
pub data Weakness { place: Place, shift: Shift, meant: List<Int>, typed: List<Int> }

// Lists the weaknesses of one kind from left to right, stopping at `limit`. The kind is caught if
// there are none.
pub fn weaknesses(
  scheme: Scheme,
  look_alikes: LookAlikes,
  kind: Kind,
  limit: Int,
) -> List<Weakness> {
  require limit >= 1

  var found = List<Weakness>()
  for first in 0..scheme.length {
    for second in first..scheme.length {
      place = Place { first, second }
      if not kind.can_happen_at(place) { continue }

      for shift in blind_shifts(scheme, kind, place) {
        found.push(witness(scheme, look_alikes, kind, place, shift) else continue)
        if found.size == limit { return found }
      }
    }
  }

  found
}

// A blind shift is only a weakness if some valid code can suffer it. If the code is short or the
// modulus is large, there may be none.
fn witness(
  scheme: Scheme,
  look_alikes: LookAlikes,
  kind: Kind,
  place: Place,
  shift: Shift,
) -> Weakness? {
  require place.second < scheme.length

  size = scheme.alphabet.size()
  for value in 0..size - shift.first {
    if kind == :look_alike and not look_alikes.confuses(value, value + shift.first) { continue }

    var pattern = List.filled(scheme.length, Slot.unknown)
    pattern[place.second] = partner(kind, size, value, shift)
    pattern[place.first] = :known(value)
    if readings(scheme, pattern, 1) is [meant] {
      return Weakness { place, shift, meant, typed: shifted(meant, place, shift) }
    }
  }

  none
}

// What a code must have at a mistake's second position, if it has `value` at the first.
fn partner(kind: Kind, size: Size, value: Int, shift: Shift) -> Slot {
  match kind {
    :single | :look_alike | :twin | :jump_twin => :known(value)
    :swap | :jump_swap | :any_swap => :known(value + shift.first)
    :double => :one_of(
      List.filled_by(size, other => other).filter(other => 0 <= other + shift.second < size)
    )
  }
}

fn shifted(take code: List<Int>, place: Place, shift: Shift) -> List<Int> {
  require place.second < code.size

  code[place.first] += shift.first
  code[place.second] += shift.second
  code
}
