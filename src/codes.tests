import ./alphabet { Foreign }
import ./samples { Digit, Sample, Stroke, valid_codes }

test "a pattern has legible, smudged and doubtful characters" {
  expect parse_pattern(Alphabet.parse("0-9A-F"), "1?-[8b] [0]f")
    == [:known(1), :unknown, :one_of([8, 11]), :one_of([0]), :known(15)]
}

test "brackets that don't hold plain choices are refused" {
  digits = Alphabet.parse("0-9")
  expect parse_pattern(digits, each("1[2", "1]2", "1[]2", "[1]]")) fails BadBrackets {}
  expect parse_pattern(digits, each("[0-9]", "[1[2]]", "[1?]", "1X")) fails Foreign { .. }
}

test "a smudged code that's typed in any way has the readings that fit it" (
  sample: Sample,
  pick: u16,
  strokes: [Stroke; 5],
) {
  scheme = sample.scheme()
  valid = valid_codes(scheme)
  smudged = sample.smudge(valid[Int(pick) % valid.size], strokes)
  expect solutions(scheme, parse_pattern(scheme.alphabet, smudged.typed), 1000) == smudged.fitting
}

test "smudging a valid code never repairs it to another" (
  sample: Sample,
  pick: u16,
  smudges: [Bool; 5],
  limit: Digit,
) {
  scheme = sample.scheme()
  valid = valid_codes(scheme)
  printed = valid[Int(pick) % valid.size]
  pattern = List.filled_by(scheme.length, at => {
    if smudges[at] { Slot.unknown } else { Slot.known(printed[at]) }
  })

  fitting = valid.filter(code => every at, value in code { smudges[at] or value == printed[at] })
  expected: Repair = if fitting.size == 1 {
    :repaired(printed)
  } else if fitting.size <= limit + 1 {
    :ambiguous(fitting)
  } else {
    :too_many(fitting[..limit + 1])
  }

  expect repair(scheme, none, none, pattern, limit + 1) == expected
}
