import random
import ./alphabet { Alphabet }
import ./samples { Sample, bodies, valid_codes }

test "every body gets the first valid code that begins with it" (sample: Sample) {
  scheme = sample.scheme()
  valid = valid_codes(scheme)
  completer = Completer(scheme)
  for body in bodies(scheme) {
    expect completer.complete(body) == valid.first_where(code => code[..body.size] == body)
  }
}

test "it agrees with complete on larger schemes, whatever the check characters weigh" (seed: u32) {
  var rng = random.new(seed)
  checks = List.filled_by(1 + rng.below(2), _ => Check {
    modulus: 2 + rng.below(60),
    weights: List.filled_by(12, _ => rng.between(-1_000_000_000, 1_000_000_000)),
  })

  scheme = Scheme { alphabet: Alphabet.parse("0-9A-Z"), length: 12, checks }
  completer = Completer(scheme)
  for _ in 0..50 {
    body = List.filled_by(scheme.body_length(), _ => rng.below(36))
    expect completer.complete(body) == completion.complete(scheme, body)
  }
}
