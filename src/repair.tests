import ./pattern { read_pattern }
import ./samples { Digit, Sample, SampleGroup, Stroke, picked, valid_codes }

test "smudging a valid code never repairs it to another" (
  sample: Sample,
  pick: u16,
  smudges: [Bool; 5],
  limit: Digit,
) {
  scheme = sample.scheme()
  valid = valid_codes(scheme)
  printed = picked(valid, pick)
  pattern = List.filled_by(scheme.length, at => {
    if smudges[at] { Slot.unknown } else { Slot.known(printed[at]) }
  })

  fitting = valid.filter(code => every at, value in code { smudges[at] or value == printed[at] })
  expected: Repair = if fitting.size == 1 {
    :repaired(printed)
  } else if fitting.size <= limit + 1 {
    :ambiguous(fitting)
  } else {
    :too_many(fitting[..limit + 1])
  }

  expect repair(scheme, none, none, pattern, limit + 1) == expected
}

test "the codes that could be misread are those that trying every code finds" (
  sample: Sample,
  sample_groups: List<SampleGroup>,
  pick: u16,
  strokes: [Stroke; 5],
  fewer: Digit,
) {
  scheme = sample.scheme()
  valid = valid_codes(scheme)
  smudged = sample.smudge(pick, strokes)
  pattern = read_pattern(scheme, smudged.typed)
  look_alikes = LookAlikes { groups: sample.groups(sample_groups) }

  expected = valid.filter(code => smudged.is_misread(look_alikes.groups, code))
  expect valid.filter(code => pattern_allows_if_misread(look_alikes, pattern, code)) == expected
  expect solutions_if_misread(scheme, look_alikes, pattern, 1000) == expected
  expect solutions_if_misread(scheme, look_alikes, pattern, fewer + 1)
    == expected.first_items(fewer + 1)
}
