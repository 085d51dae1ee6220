import ./alphabet { Alphabet }
import ./samples { Digit, Sample, valid_codes }
import ./scheme { Check }
import ./slips { Slip, slips_among, slips_between }

test "the weaknesses are those that comparing every two valid codes finds" (
  sample: Sample,
  pairs: [(Digit, Digit); 2],
  fewer: Digit,
) {
  set_time_limit(120s)
  scheme = sample.scheme()
  size = scheme.alphabet.size()
  groups = pairs.map(((a, b)) => List.filled_by(2, at => (if at == 0 { a } else { b }) % size))
  valid = valid_codes(scheme)
  expected = slips_among(valid, groups)

  var reported = List<Slip>()
  for kind in Kind.all {
    found = weaknesses(scheme, LookAlikes { groups }, kind, 10_000)
    expect weaknesses(scheme, LookAlikes { groups }, kind, fewer + 1)
      == found.first_items(fewer + 1)
    for weakness in found {
      slip = Slip { kind, place: weakness.place, shift: weakness.shift }
      expect valid.has(weakness.meant) and valid.has(weakness.typed)
      expect slips_between(weakness.meant, weakness.typed, groups).has(slip)
      reported.push(slip)
    }
  }

  expect Set.of(reported) == expected
  expect reported.size == expected.size
}

test "a blind shift that no valid code can suffer isn't a weakness" {
  // The first two weights are equal, but neither 010 nor 011 is valid.
  check = Check { modulus: 5, weights: [1, 1, 1] }
  scheme = Scheme { alphabet: Alphabet.parse("01"), length: 3, checks: [check] }
  expect blind_shifts(scheme, :swap, Place { first: 0, second: 1 }).size == 1
  expect weaknesses(scheme, LookAlikes { groups: [] }, :swap, 10).is_empty()
}
