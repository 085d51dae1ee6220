// Facts about multiples and remainders, which the other proofs share.

pub proof fn multiples_combine(divisor: Int, a: Int, b: Int, times: Int) {
  require divisor > 0, a % divisor == 0, b % divisor == 0
  claim (a + b * times) % divisor == 0

  prove a + b * times == divisor * (a / divisor + b / divisor * times)

  product_is_multiple(divisor, a / divisor + b / divisor * times)
}

pub proof fn product_is_multiple(divisor: Int, times: Int) {
  require divisor > 0
  claim (divisor * times) % divisor == 0
}

pub proof fn divides_in_turn(small: Int, middle: Int, large: Int) {
  require small > 0, middle > 0, middle % small == 0, large % middle == 0
  claim large % small == 0

  multiples_combine(small, 0, middle, large / middle)
}

pub proof fn reducing_first_is_harmless(sum: Int, term: Int, modulus: Int) {
  require modulus > 0
  claim (sum.floor_mod(modulus) + term).floor_mod(modulus) == (sum + term).floor_mod(modulus)
}

pub proof fn multiple_of_both_divides_gcd(divisor: Int, a: Int, b: Int) {
  require divisor > 0, a.abs() < 1 << 62, 0 < b < 1 << 62, a % divisor == 0, b % divisor == 0
  claim a.gcd(b) % divisor == 0
}

// The modulus divides factor * shift exactly when modulus / gcd(factor, modulus) divides the shift.
pub proof fn product_vanishes(factor: Int, modulus: Int, shift: Int) {
  require factor.abs() < 1 << 32, 0 < modulus < 1 << 30, 0 < shift < 1 << 30
  claim modulus / factor.gcd(modulus) > 0
  claim ((factor * shift) % modulus == 0) == (shift % (modulus / factor.gcd(modulus)) == 0)

  common = factor.gcd(modulus)
  step = modulus / common
  prove modulus == common * step and step > 0
  if shift % step == 0 {
    prove factor == common * (factor / common) and shift == step * (shift / step)
    prove factor * shift == modulus * (factor / common * (shift / step))
    product_is_multiple(modulus, factor / common * (shift / step))
  }

  if (factor * shift) % modulus == 0 {
    gcd_scales(factor, modulus, shift)
    cancel(common, step, shift)
  }
}

proof fn cancel(times: Int, divisor: Int, number: Int) {
  require times > 0, divisor > 0, (times * number) % (times * divisor) == 0
  claim number % divisor == 0

  quotient = times * number / (times * divisor)
  prove times * number == times * divisor * quotient
  prove number == divisor * quotient
  product_is_multiple(divisor, quotient)
}

proof fn gcd_scales(factor: Int, modulus: Int, shift: Int) {
  require factor.abs() < 1 << 32, 0 < modulus < 1 << 30, 0 < shift < 1 << 30
  require (factor * shift) % modulus == 0
  claim (factor.gcd(modulus) * shift) % modulus == 0

  scaled = (factor * shift).gcd(modulus * shift)
  product_is_multiple(shift, factor)
  product_is_multiple(shift, modulus)
  product_is_multiple(modulus, shift)
  multiple_of_both_divides_gcd(shift, factor * shift, modulus * shift)
  multiple_of_both_divides_gcd(modulus, factor * shift, modulus * shift)
  part = scaled / shift
  prove scaled == shift * part and part > 0
  cancel(shift, part, factor)
  cancel(shift, part, modulus)
  multiple_of_both_divides_gcd(part, factor, modulus)
  prove factor.gcd(modulus) * shift == scaled * (factor.gcd(modulus) / part)
  multiples_combine(modulus, 0, scaled, factor.gcd(modulus) / part)
}

pub proof fn adding_a_multiple(sum: Int, change: Int, modulus: Int) {
  require modulus > 0, sum.floor_mod(modulus) == 0
  claim ((sum + change).floor_mod(modulus) == 0) == (change % modulus == 0)

  reducing_first_is_harmless(sum, change, modulus)
}
