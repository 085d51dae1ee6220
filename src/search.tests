import ./alphabet { Alphabet }
import ./samples { Digit, Sample, valid_codes }

type Mark = legible(Digit) | either(Digit, Digit) | smudged

test "the readings are those that trying every code finds" (
  sample: Sample,
  marks: [Mark; 5],
  fewer: Digit,
) {
  scheme = sample.scheme()
  size = scheme.alphabet.size()
  var pattern = List<Slot>(), expected = valid_codes(scheme)
  for at, mark in marks[..scheme.length] {
    match mark {
      :legible(a) => {
        pattern.push(:known(a % size))
        expected.retain(code => code[at] == a % size)
      }
      :either(a, b) => {
        pattern.push(:one_of([a % size, b % size]))
        expected.retain(code => code[at] == a % size or code[at] == b % size)
      }
      :smudged => pattern.push(:unknown)
    }
  }

  expect readings(scheme, pattern, 1000) == expected
  expect readings(scheme, pattern, fewer + 1) == expected.first_items(fewer + 1)
}

test "a long pattern with no reading is ruled out without trying every code" {
  // Every weight but one is even, so the value at that position can't be odd.
  odd_at = each(0, 30, 59)
  check = Check { modulus: 10, weights: List.filled_by(60, at => if at == odd_at { 1 } else { 2 }) }
  scheme = Scheme { alphabet: Alphabet.parse("0-9"), length: 60, checks: [check] }
  var pattern = List.filled(60, Slot.unknown)
  pattern[odd_at] = :known(3)
  expect readings(scheme, pattern, 1).is_empty()
}
