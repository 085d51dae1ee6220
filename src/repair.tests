import ./samples { Digit, Sample, valid_codes }

test "smudging a valid code never repairs it to another" (
  sample: Sample,
  pick: u16,
  smudges: [Bool; 5],
  limit: Digit,
) {
  scheme = sample.scheme()
  valid = valid_codes(scheme)
  printed = valid[Int(pick) % valid.size]
  pattern = List.filled_by(scheme.length, at => {
    if smudges[at] { Slot.unknown } else { Slot.known(printed[at]) }
  })

  fitting = valid.filter(code => every at, value in code { smudges[at] or value == printed[at] })
  expected: Repair = if fitting.size == 1 {
    :repaired(printed)
  } else if fitting.size <= limit + 1 {
    :ambiguous(fitting)
  } else {
    :too_many(fitting[..limit + 1])
  }

  expect repair(scheme, none, none, pattern, limit + 1) == expected
}
