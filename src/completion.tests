import ./alphabet { Alphabet }
import ./design { Brief, brief_for, design }
import ./samples { Digit, Sample, valid_codes }
import ./scheme { Check }

test "a body gets the first valid code that begins with it" (sample: Sample, digits: [Digit; 5]) {
  scheme = sample.scheme()
  body = List.filled_by(scheme.length - scheme.checks.size, at => {
    digits[at] % scheme.alphabet.size()
  })

  expect complete(scheme, body)
    == valid_codes(scheme).first_where(code => code[..body.size] == body)
}

test "the share of bodies that can be completed is close to the true one" {
  modulus = each(2, 6, 7, 11, 23, 97)
  check_count = each(1, 2)
  scheme = design(Brief { ..brief_for(6, 5, []), check_count, modulus })
  usable = count_usable(scheme)
  all = 6.pow(5 - check_count)
  if usable_share(scheme) is :percent(estimate) {
    // The sample's error and the rounding come to under 2 points.
    expect usable < all and (estimate * all - usable * 100).abs() < 2 * all
  } else {
    expect usable == all
  }
}

fn count_usable(scheme: Scheme) -> Int {
  Set.of(valid_codes(scheme).map(code => copy code[..scheme.length - scheme.checks.size])).size
}

test "a design promises every body exactly when its modulus is within the alphabet" {
  (size, length, check_count) = (each(2..=5), each(3, 4), each(1, 2))
  modulus = each(2..=size + 1)
  scheme = design(Brief { ..brief_for(size, length, ["all"]), check_count, modulus })
  expect (usable_share(scheme) is :every_body) == (modulus <= size)
  if modulus <= size {
    expect count_usable(scheme) == size.pow(length - check_count)
  }
}

test "a small modulus isn't enough for the promise, if a check character's weight is wrong" {
  // The last character can't make up an odd sum.
  check = Check { modulus: 10, weights: [1, 1, 2] }
  scheme = Scheme { alphabet: Alphabet.parse("0-9"), length: 3, checks: [check] }
  expect count_usable(scheme) == 50
  expect usable_share(scheme) is :percent(48..=52)
}
