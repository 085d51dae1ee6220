// Completes a body, and decides whether design may promise that every body can be completed.
part proofs/completion

import random
import ./scheme { Scheme, weighted_sum }
import ./search { Slot, solutions }

// A valid code whose body is what was typed.
pub spec fn completes(scheme: Scheme, typed: Str, code: [Int]) -> Bool {
  scheme.is_valid(code) and scheme.alphabet.reads_as(typed, code[..scheme.body_length()])
}

// Adds the check characters to a body. Returns none if no characters can make it valid, and the
// first code in the alphabet's order if several can.
//
// `draw` uses the faster `Completer.complete`, which has to give every body the same code as this.
// No claim says so, and only completer.tests would notice a change to one of them.
pub fn complete(scheme: Scheme, body: [Int]) -> List<Int>? {
  require body.size == scheme.body_length()
  claim if result is some(code) { scheme.is_valid(code) and code[..body.size] == body }
  claim if result is none {
    every code: List<Int> {
      if scheme.is_valid(code) { code[..body.size] != body }
    }
  }

  pattern = List.filled_by(scheme.length, at => {
    if at < body.size { Slot.known(body[at]) } else { Slot.unknown }
  })

  solutions(scheme, pattern, 1).first()
}

pub spec fn is_body(scheme: Scheme, body: [Int]) -> Bool {
  body.size == scheme.body_length() and every value in body { 0 <= value < scheme.alphabet.size() }
}

pub spec fn can_complete_every_body(scheme: Scheme) -> Bool {
  every body: List<Int> {
    if is_body(scheme, body) {
      any code: List<Int> { scheme.is_valid(code) and code[..body.size] == body }
    }
  }
}

// Each check has a character to itself, which can make up any remainder.
pub spec fn has_full_check_characters(scheme: Scheme) -> Bool {
  every own, check in scheme.checks {
    check.modulus <= scheme.alphabet.size() and every other in 0..scheme.checks.size {
      check.weights[scheme.body_length() + other] == if other == own { 1 } else { 0 }
    }
  }
}

// If this is false, some bodies may have no code.
fn is_sure_to_complete(scheme: Scheme) -> Bool {
  claim result == has_full_check_characters(scheme)
  claim if result { can_complete_every_body(scheme) } by { full_characters_complete(scheme) }

  start = scheme.body_length()
  scheme.checks.all(check => check.modulus <= scheme.alphabet.size()) and match scheme.checks {
    [first, second] => first.weights[start..] == [1, 0] and second.weights[start..] == [0, 1]
    else => scheme.first_check().weights[start] == 1
  }
}

pub const sample_size = 10_000

// How many of a scheme's bodies can be completed.
pub type Usable = every_body | whole_sample | percent(Int)

// Unless the scheme is sure to complete every body, this measures its share, since the sums of
// short codes are spread unevenly over the remainders.
pub fn usable_share(scheme: Scheme) -> Usable {
  claim if result is :every_body { can_complete_every_body(scheme) }
  claim if result is :percent(_) { not can_complete_every_body(scheme) }

  if is_sure_to_complete(scheme) { return :every_body }

  usable = count_completed(scheme)
  if usable == sample_size { return :whole_sample }
  :percent((usable * 100 + sample_size / 2) / sample_size)
}

// Tries to complete `sample_size` random bodies. The seed is fixed so that a design always gets the
// same report.
pub fn count_completed(scheme: Scheme) -> Int {
  claim if can_complete_every_body(scheme) { result == sample_size }

  size = scheme.alphabet.size()
  var rng = random.new(0), usable = 0
  for tried in 0..sample_size {
    invariant if can_complete_every_body(scheme) { usable == tried }

    body = List.filled_by(scheme.body_length(), _ => rng.below(size))
    if complete(scheme, body) is not none { usable += 1 }
  }

  usable
}
