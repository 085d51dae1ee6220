import ./pattern { parse_pattern }
import ./samples { Digit, Sample, SampleGroup, Stroke, valid_codes }

test "the codes that could be misread are those that trying every code finds" (
  sample: Sample,
  sample_groups: List<SampleGroup>,
  pick: u16,
  strokes: [Stroke; 5],
  fewer: Digit,
) {
  scheme = sample.scheme()
  valid = valid_codes(scheme)
  smudged = sample.smudge(valid[Int(pick) % valid.size], strokes)
  pattern = parse_pattern(scheme.alphabet, smudged.typed)
  look_alikes = LookAlikes { groups: sample.groups(sample_groups) }

  expected = valid.filter(code => smudged.is_misread(look_alikes.groups, code))
  expect valid.filter(code => pattern_allows_if_misread(look_alikes, pattern, code)) == expected
  expect solutions_if_misread(scheme, look_alikes, pattern, 1000) == expected
  expect solutions_if_misread(scheme, look_alikes, pattern, fewer + 1)
    == expected.first_items(fewer + 1)
}

test "two characters are look-alikes only if one group has both" {
  look_alikes = LookAlikes { groups: [[0, 1], [1, 2]] }
  expect look_alikes.mistaken_for(0) == [1]
  expect look_alikes.mistaken_for(1) == [0, 2]
  expect look_alikes.mistaken_for(3) == []
}
