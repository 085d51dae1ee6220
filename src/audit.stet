// Finds the mistakes that turn one valid code into another.
part proofs/audit

import ./divisors { blind_shifts, goes_unnoticed, is_blind_shift }
import ./mistakes { Kind, LookAlikes, Place, Shift, differ_only_at, is_mistake, is_shifted }
import ./scheme { Scheme, Weight, weighted_sum }
import ./search { Slot, solves_pattern, solutions }

// A shift that goes unnoticed at one place, with two valid codes that differ by it.
pub data Weakness { place: Place, shift: Shift, meant: List<Int>, typed: List<Int> }

// One mistake of this kind turns a valid code into another valid code.
pub spec fn slips_through(
  scheme: Scheme,
  look_alikes: LookAlikes,
  kind: Kind,
  place: Place,
  meant: [Int],
  typed: [Int],
) -> Bool {
  scheme.is_valid(meant)
    and scheme.is_valid(typed)
    and is_mistake(kind, look_alikes, place, meant, typed)
}

// No instance of this kind can pass.
pub spec fn is_caught(scheme: Scheme, look_alikes: LookAlikes, kind: Kind) -> Bool {
  every place: Place, meant: List<Int>, typed: List<Int> {
    not slips_through(scheme, look_alikes, kind, place, meant, typed)
  }
}

pub spec fn shows(scheme: Scheme, look_alikes: LookAlikes, kind: Kind, weakness: Weakness) -> Bool {
  Weakness { place, shift, meant, typed } = weakness
  slips_through(scheme, look_alikes, kind, place, meant, typed)
    and is_shifted(place, shift, meant, typed)
}

// One of the weaknesses has the place and the shift that lead from `meant` to `typed`.
pub spec fn is_listed(listed: [Weakness], place: Place, meant: [Int], typed: [Int]) -> Bool {
  any weakness in listed {
    weakness.place == place and is_shifted(place, weakness.shift, meant, typed)
  }
}

// Lists the weaknesses of one kind from left to right, stopping at `limit`. The kind is caught if
// there are none.
pub fn weaknesses(
  scheme: Scheme,
  look_alikes: LookAlikes,
  kind: Kind,
  limit: Int,
) -> List<Weakness> {
  require limit >= 1
  claim result.size <= limit

  // Every weakness comes with two valid codes that show it.
  claim every weakness in result { shows(scheme, look_alikes, kind, weakness) }

  // A kind is called caught only if no instance of it can pass.
  claim result.is_empty() == is_caught(scheme, look_alikes, kind)

  // Unless the list was cut short, it has each mistake that can pass, or its reverse.
  claim if result.size < limit {
    every place: Place, meant: List<Int>, typed: List<Int> {
      if slips_through(scheme, look_alikes, kind, place, meant, typed) {
        is_listed(result, place, meant, typed) or is_listed(result, place, typed, meant)
      }
    }
  }

  var found = List<Weakness>()
  for first in 0..scheme.length {
    // Each slip that starts further left is listed. A mistake is undone by one of the same kind, so
    // it's enough to list those that raise their first value.
    invariant covers_places(scheme, look_alikes, kind, found, first, first)

    for second in first..scheme.length {
      place = Place { first, second }
      if not kind.can_happen_at(place) { continue }

      shifts = blind_shifts(scheme, kind, place)
      for at, shift in shifts {
        invariant found.size < limit,
          every weakness in found { shows(scheme, look_alikes, kind, weakness) }
        invariant covers_places(scheme, look_alikes, kind, found, first, second)
        invariant every done in 0..at {
          covers_shift(scheme, look_alikes, kind, found, place, shifts[done])
        }

        found.push(witness(scheme, look_alikes, kind, place, shift) else continue)
        if found.size == limit { return found }
      }

      proof shifts_cover_place(scheme, look_alikes, kind, found, place, shifts)
    }
  }

  found
}

// A blind shift is only a weakness if some valid code can suffer it. If the code is short or the
// modulus is large, there may be none.
fn witness(
  scheme: Scheme,
  look_alikes: LookAlikes,
  kind: Kind,
  place: Place,
  shift: Shift,
) -> Weakness? {
  proved require kind.can_happen_at(place), is_blind_shift(scheme, kind.echo, place, shift)
  claim if result is some(weakness) {
    weakness.place == place
      and weakness.shift == shift
      and shows(scheme, look_alikes, kind, weakness)
  } else {
    every meant: List<Int>, typed: List<Int> {
      not (slips_through(scheme, look_alikes, kind, place, meant, typed)
        and is_shifted(place, shift, meant, typed))
    }
  }

  size = scheme.alphabet.size()
  for value in 0..size - shift.first {
    invariant every meant: List<Int>, typed: List<Int> {
      if slips_through(scheme, look_alikes, kind, place, meant, typed)
          and is_shifted(place, shift, meant, typed) {
        meant[place.first] >= value
      }
    }

    if kind == :look_alike and not look_alikes.confuses(value, value + shift.first) { continue }

    var pattern = List.filled(scheme.length, Slot.unknown)
    pattern[place.second] = partner(kind, size, value, shift)
    pattern[place.first] = :known(value)
    if solutions(scheme, pattern, 1) is [meant] {
      typed = shifted(meant, place, shift)
      proof shift_keeps_validity(scheme, place, shift, meant, typed)
      return Weakness { place, shift, meant, typed }
    }
  }

  none
}

// What a code must have at a mistake's second position, if it has `value` at the first.
fn partner(kind: Kind, size: Size, value: Int, shift: Shift) -> Slot {
  claim every other: Int {
    result.allows(other) == match kind {
      :single | :look_alike | :twin | :jump_twin => other == value
      :swap | :jump_swap | :any_swap => other == value + shift.first
      :double => 0 <= other < size and 0 <= other + shift.second < size
    }
  }

  match kind {
    :single | :look_alike | :twin | :jump_twin => :known(value)
    :swap | :jump_swap | :any_swap => :known(value + shift.first)
    :double => :one_of(
      List.filled_by(size, other => other).filter(other => 0 <= other + shift.second < size)
    )
  }
}

fn shifted(take code: List<Int>, place: Place, shift: Shift) -> List<Int> {
  require place.second < code.size, place.first < place.second or shift.second == 0
  claim is_shifted(place, shift, old code, result)

  code[place.first] += shift.first
  code[place.second] += shift.second
  code
}
