// Facts about multiples and remainders, which the other proofs rely on.

pub proof fn reducing_first_is_harmless(sum: Int, term: Int, modulus: Int) {
  require modulus > 0
  claim (sum.floor_mod(modulus) + term).floor_mod(modulus) == (sum + term).floor_mod(modulus)
}

// The modulus divides factor * shift exactly when modulus / gcd(factor, modulus) divides the shift.
pub proof fn product_vanishes(factor: Int, modulus: Int, shift: Int) {
  require factor.abs() < 1 << 32, 0 < modulus < 1 << 30, 0 < shift < 1 << 30
  claim modulus / factor.gcd(modulus) > 0
  claim ((factor * shift) % modulus == 0) == (shift % (modulus / factor.gcd(modulus)) == 0)

  common = factor.gcd(modulus)
  step = modulus / common
  prove modulus == common * step and step > 0

  if (factor * shift) % modulus == 0 { gcd_scales(factor, modulus, shift) }
}

proof fn gcd_scales(factor: Int, modulus: Int, shift: Int) {
  require factor.abs() < 1 << 32, 0 < modulus < 1 << 30, 0 < shift < 1 << 30
  require (factor * shift) % modulus == 0
  claim (factor.gcd(modulus) * shift) % modulus == 0

  scaled = (factor * shift).gcd(modulus * shift)
  product_is_multiple(shift, factor)
  part = scaled / shift
  cancel(shift, part, factor)
  cancel(shift, part, modulus)

  // The modulus divides `scaled`, which is shift * part, and `part` divides the smaller gcd.
  prove scaled % modulus == 0 and factor.gcd(modulus) % part == 0
}

proof fn product_is_multiple(divisor: Int, times: Int) {
  require divisor > 0
  claim (divisor * times) % divisor == 0
}

proof fn cancel(times: Int, divisor: Int, number: Int) {
  require times > 0, divisor > 0, (times * number) % (times * divisor) == 0
  claim number % divisor == 0
}
