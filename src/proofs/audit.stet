// Why the audit finds every weakness, though it only examines the blind shifts.
part of audit

// Each slip at a place before (first, second) is listed, if it raises its first value.
spec fn covers_places(
  scheme: Scheme,
  look_alikes: LookAlikes,
  kind: Kind,
  found: [Weakness],
  first: Int,
  second: Int,
) -> Bool {
  every place: Place, meant: List<Int>, typed: List<Int> {
    is_done = place.first < first or (place.first == first and place.second < second)
    if is_done
        and slips_through(scheme, look_alikes, kind, place, meant, typed)
        and meant[place.first] < typed[place.first] {
      is_listed(found, place, meant, typed)
    }
  }
}

spec fn covers_shift(
  scheme: Scheme,
  look_alikes: LookAlikes,
  kind: Kind,
  found: [Weakness],
  place: Place,
  shift: Shift,
) -> Bool {
  every meant: List<Int>, typed: List<Int> {
    if slips_through(scheme, look_alikes, kind, place, meant, typed)
        and is_shifted(place, shift, meant, typed) {
      is_listed(found, place, meant, typed)
    }
  }
}

// A shift changes a weighted sum by the same amount in every code.
proof fn sum_changes(
  weights: [Weight],
  place: Place,
  shift: Shift,
  meant: [Int],
  typed: [Int],
  count: Int,
) {
  require is_shifted(place, shift, meant, typed), 0 <= count <= meant.size <= weights.size
  decreases count
  claim weighted_sum(weights, typed[..count]) - weighted_sum(weights, meant[..count])
    == (if place.first < count { weights[place.first] * shift.first } else { 0 })
      + (if place.second < count { weights[place.second] * shift.second } else { 0 })

  if count > 0 { sum_changes(weights, place, shift, meant, typed, count - 1) }
}

// A shifted code passes the checks exactly when the shift goes unnoticed.
proof fn shift_keeps_validity(
  scheme: Scheme,
  place: Place,
  shift: Shift,
  meant: [Int],
  typed: [Int],
) {
  require scheme.is_valid(meant), is_shifted(place, shift, meant, typed)
  require every value in typed { 0 <= value < scheme.alphabet.size() }
  claim scheme.is_valid(typed) == goes_unnoticed(scheme, place, shift.first, shift.second)

  prove every check in scheme.checks {
    change = check.weights[place.first] * shift.first + check.weights[place.second] * shift.second
    (weighted_sum(check.weights, typed).floor_mod(check.modulus) == 0)
      == (change % check.modulus == 0)
  } by {
    sum_changes(check.weights, place, shift, meant, typed, meant.size)
  }
}

proof fn shifts_cover_place(
  scheme: Scheme,
  look_alikes: LookAlikes,
  kind: Kind,
  found: [Weakness],
  place: Place,
  shifts: [Shift],
) {
  require every shift: Shift {
    shifts.has(shift) == is_blind_shift(scheme, kind.echo, place, shift)
  }

  require every shift in shifts { covers_shift(scheme, look_alikes, kind, found, place, shift) }
  claim every meant: List<Int>, typed: List<Int> {
    if slips_through(scheme, look_alikes, kind, place, meant, typed)
        and meant[place.first] < typed[place.first] {
      is_listed(found, place, meant, typed)
    }
  } by {
    shift = Shift {
      first: typed[place.first] - meant[place.first],
      second: if place.first == place.second {
        0
      } else {
        typed[place.second] - meant[place.second]
      },
    }

    shift_keeps_validity(scheme, place, shift, meant, typed)
  }
}
