// Schemes that are small enough for tests to try every code, and a plain model of validity.
import ./alphabet { Alphabet }
import ./scheme { Check, Scheme }

pub type Digit = Int where 0 <= it <= 11

pub data Sample { size: Digit, length: Digit, first: SampleCheck, second: SampleCheck? }
pub data SampleCheck { modulus: Digit, weights: [Digit; 5] }

// The modulus may be below, at or above the alphabet's size, and a weight may be negative.
pub fn Sample.scheme(self) -> Scheme {
  size = 2 + @size % 4
  length = 3 + @length % (if size <= 3 { 3 } else { 2 })
  var checks: List<Check> = [@first.check(length)]
  if @second is some(second) { checks.push(second.check(length)) }

  alphabet = Alphabet.parse("01234".first_bytes(size)) catch _ { panic("digits are an alphabet") }
  Scheme { alphabet, length, checks }
}

fn SampleCheck.check(self, length: Size) -> Check {
  Check { modulus: 2 + @modulus, weights: List.filled_by(length, at => @weights[at] - 3) }
}

// Lists every valid code in order, by trying them all.
pub fn valid_codes(scheme: Scheme) -> List<List<Int>> {
  var codes: List<List<Int>> = [[]]
  for _ in 0..scheme.length {
    codes = codes.flat_map(code => List.filled_by(scheme.alphabet.size(), value => code + [value]))
  }

  codes.filter(code => scheme.checks.all(check => {
    var sum = 0
    for at, value in code { sum += check.weights[at] * value }
    sum % check.modulus == 0
  }))
}
