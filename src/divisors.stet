// What common divisors say about a check. A shift changes a weighted sum by the same amount in
// every code, so whether a check is blind to it doesn't depend on the code's other characters.
import ./mistakes { Kind, Place, Shift }
import ./proofs/multiples
import ./scheme { Check, Scheme }

// Returns the number whose multiples, and no others, leave no remainder when they're multiplied by
// `factor`. The more that the factor has in common with the modulus, the smaller it is.
pub fn blind_step(factor: Int, modulus: Int) -> Int {
  require factor > Int.min_value(), modulus >= 1

  modulus / factor.gcd(modulus)
}

// How much a mistake changes the weighted sum for each 1 that its first value moves.
pub fn factor_at(check: Check, place: Place, echo: Int) -> Int {
  require place.second < check.weights.size

  check.weights[place.first] + echo * check.weights[place.second]
}

// No check notices this shift at this place.
pub spec fn goes_unnoticed(scheme: Scheme, place: Place, first: Int, second: Int) -> Bool {
  place.second < scheme.length and every check in scheme.checks {
    (check.weights[place.first] * first + check.weights[place.second] * second) % check.modulus == 0
  }
}

// The shift raises the first value, stays within the alphabet, and has this echo.
pub spec fn has_shape(scheme: Scheme, echo: Int?, shift: Shift) -> Bool {
  size = scheme.alphabet.size()
  0 < shift.first < size
    and if echo is some(times) {
      shift.second == times * shift.first
    } else {
      shift.second != 0 and -size < shift.second < size
    }
}

pub spec fn is_blind_shift(scheme: Scheme, echo: Int?, place: Place, shift: Shift) -> Bool {
  has_shape(scheme, echo, shift) and goes_unnoticed(scheme, place, shift.first, shift.second)
}

// Lists the shifts of this kind that no check notices at this place. Undoing a shift goes unnoticed
// too, so this lists only the direction that raises the first value.
pub fn blind_shifts(scheme: Scheme, kind: Kind, place: Place) -> List<Shift> {
  require place.second < scheme.length
  claim every shift: Shift {
    result.has(shift) == is_blind_shift(scheme, kind.echo, place, shift)
  }

  if kind.echo is some(echo) {
    blind_echoed_shifts(scheme, place, echo)
  } else {
    blind_unrelated_shifts(scheme, place)
  }
}

fn blind_echoed_shifts(scheme: Scheme, place: Place, echo: Int) -> List<Shift> {
  require place.second < scheme.length, -1 <= echo <= 1
  claim every shift: Shift {
    result.has(shift) == is_blind_shift(scheme, echo, place, shift)
  }

  steps = scheme.checks.map(check => blind_step(factor_at(check, place, echo), check.modulus))
  var shifts = List<Shift>()
  for first in 1..scheme.alphabet.size() {
    invariant every shift: Shift {
      shifts.has(shift) == (shift.first < first and is_blind_shift(scheme, echo, place, shift))
    }

    prove every at, check in scheme.checks {
      (first % steps[at] == 0)
        == ((check.weights[place.first] * first + check.weights[place.second] * (echo * first))
            % check.modulus
          == 0)
    } by {
      multiples.product_vanishes(factor_at(check, place, echo), check.modulus, first)
    }

    if steps.all(step => first % step == 0) { shifts.push(Shift { first, second: echo * first }) }
  }

  shifts
}

// With two independent moves there's no single factor, so each pair of moves is tried.
fn blind_unrelated_shifts(scheme: Scheme, place: Place) -> List<Shift> {
  require place.second < scheme.length
  claim every shift: Shift {
    result.has(shift) == is_blind_shift(scheme, none, place, shift)
  }

  size = scheme.alphabet.size()
  var shifts = List<Shift>()
  for first in 1..size {
    for second in 1 - size..size {
      invariant every other: Shift {
        is_done = other.first < first or (other.first == first and other.second < second)
        shifts.has(other) == (is_done and is_blind_shift(scheme, none, place, other))
      }

      shift = Shift { first, second }
      if second != 0 and is_blind(scheme, place, shift) { shifts.push(shift) }
    }
  }

  shifts
}

fn is_blind(scheme: Scheme, place: Place, shift: Shift) -> Bool {
  require place.second < scheme.length
  claim result == goes_unnoticed(scheme, place, shift.first, shift.second)

  scheme.checks.all(check => {
    change = check.weights[place.first] * shift.first + check.weights[place.second] * shift.second
    change % check.modulus == 0
  })
}

// For each position, and for the end of the code, the greatest common divisor of the modulus and of
// the weights from there on.
pub fn suffix_divisors(check: Check) -> List<Int> {
  claim divide_suffixes(check, result)

  var divisors: List<Int> = List.filled(check.weights.size + 1, check.modulus)
  for at in reverse 0..check.weights.size { divisors[at] = divisors[at + 1].gcd(check.weights[at]) }

  divisors
}

expect suffix_divisors(Check { modulus: 12, weights: [3, -4, 6, 0] }) == [1, 2, 6, 12, 12]

pub spec fn divide_suffixes(check: Check, divisors: [Int]) -> Bool {
  divisors.size == check.weights.size + 1
    and divisors[check.weights.size] == check.modulus
    and every divisor in divisors { divisor > 0 }
    and every at in 0..check.weights.size {
      divisors[at + 1] % divisors[at] == 0 and check.weights[at] % divisors[at] == 0
    }
}
