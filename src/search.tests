import random
import ./alphabet { Alphabet }
import ./samples { Digit, Sample, Stroke }

test "the solutions are those that trying every code finds" (
  sample: Sample,
  pick: u16,
  strokes: [Stroke; 5],
  fewer: Digit,
) {
  scheme = sample.scheme()
  smudged = sample.smudge(pick, strokes)
  pattern = List.filled_by(scheme.length, at => match strokes[at].mark {
    :right | :wrong(_) => Slot.known(smudged.options[at][0])
    :doubtful(_) | :choices(_, _) => Slot.one_of(smudged.options[at])
    :smudged => Slot.unknown
  })

  expect solutions(scheme, pattern, 1000) == smudged.fitting
  expect solutions(scheme, pattern, fewer + 1) == smudged.fitting.first_items(fewer + 1)
}

test "a long pattern with no solution is ruled out without trying every code" {
  // Every weight but one is even, so the value at that position can't be odd.
  odd_at = each(0, 30, 59)
  check = Check { modulus: 10, weights: List.filled_by(60, at => if at == odd_at { 1 } else { 2 }) }
  scheme = Scheme { alphabet: Alphabet.parse("0-9"), length: 60, checks: [check] }
  var pattern = List.filled(60, Slot.unknown)
  pattern[odd_at] = :known(3)
  expect solutions(scheme, pattern, 1).is_empty()
}

// Each has millions of ways to fill its smudges, and as many pairs of remainders.
table Large    | symbols: Str | modulus: Int  | smudges: Int | brackets: Int {
  wide         | "가-딭"      | 2351          | 2            | 3
  widest       | "一-龥"      | 20_903        | 2            | 0
  scattered    | "0-9A-Z"     | 10_007        | 5            | 2
  all_brackets | "0-9A-Z"     | 1_000_000_000 | 0            | 26
}

// This relies on the tests' limit on work, which trying every way to fill the smudges is far past.
test "a code is found in time, wherever its smudges are" (large: Large, seed: u16) {
  alphabet = Alphabet.parse(large.symbols)
  length = 30
  var rng = random.new(seed)

  // The last value is 1, so its weights can make up what the others lack.
  body = List.filled_by(length - 1, _ => rng.below(alphabet.size()))
  code = body + [1]
  checks = List.filled_by(2, _ => {
    start = Check { modulus: large.modulus, weights: body.map(_ => rng.below(large.modulus)) }
    Check { ..start, weights: start.weights + [-start.remainder(body)] }
  })

  var pattern = code.map(value => Slot.known(value)), positions = List.filled_by(length, at => at)
  rng.shuffle(edit positions)
  for at in positions[..large.smudges] { pattern[at] = :unknown }
  for at in positions[large.smudges..][..large.brackets] {
    pattern[at] = :one_of([rng.below(alphabet.size()), code[at]])
  }

  scheme = Scheme { alphabet, length, checks }
  found = solutions(scheme, pattern, 1000)
  expect found.has(code) and found.is_sorted()
}
