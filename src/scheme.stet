// What makes a code valid. Everything else in the program is judged against `Scheme.is_valid`.
import ./alphabet { Alphabet }

// These limits are the machine's. The search for valid codes recurses once for each character, and
// a weighted sum has to fit in 64 bits.
pub const max_length = 1000
pub type Modulus = Int where 2 <= it <= 1_000_000_000
pub type Weight = Int where -1_000_000_000 <= it <= 1_000_000_000

// A code passes if its values, each times its position's weight, add up to a multiple of `modulus`.
pub data Check { modulus: Modulus, weights: List<Weight> }

// A code ends with one check character for each check. What comes before them is its body.
pub data Scheme { alphabet: Alphabet, length: Size, checks: List<Check> }
  where 1 <= checks.size <= 2,
    checks.size < length <= max_length,
    every check in checks { check.weights.size == length }

pub fn Scheme.body_length(self) -> Size { @length - @checks.size }

// A scheme with only one check has it as both the first and the last.
pub fn Scheme.first_check(self) -> read Check { @checks[0] }
pub fn Scheme.last_check(self) -> read Check { @checks[@checks.size - 1] }

pub spec fn weighted_sum(weights: [Weight], code: [Int]) -> Int {
  require code.size <= weights.size

  if code.is_empty() { return 0 }
  last = code.size - 1
  weighted_sum(weights, code[..last]) + weights[last] * code[last]
}

pub spec fn Scheme.is_valid(self, code: [Int]) -> Bool {
  code.size == @length
    and every value in code { 0 <= value < @alphabet.size() }
    and every check in @checks {
      weighted_sum(check.weights, code).floor_mod(check.modulus) == 0
    }
}

pub fn Scheme.accepts(self, code: [Int]) -> Bool {
  claim result == @is_valid(code)

  code.size == @length
    and code.all(value => 0 <= value < @alphabet.size())
    and @checks.all(check => check.remainder(code) == 0)
}

pub fn Check.remainder(self, code: [Int]) -> Int {
  require code.size <= @weights.size
  claim result == weighted_sum(@weights, code).floor_mod(@modulus)

  var sum = 0
  for at, value in code { sum += @weights[at] * value }

  sum.floor_mod(@modulus)
}
