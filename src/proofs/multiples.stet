// Facts about multiples and remainders, which the other proofs share.

pub proof fn multiples_combine(divisor: Int, a: Int, b: Int, times: Int) {
  require divisor > 0, a % divisor == 0, b % divisor == 0
  claim (a + b * times) % divisor == 0

  prove a + b * times == divisor * (a / divisor + b / divisor * times)

  product_is_multiple(divisor, a / divisor + b / divisor * times)
}

pub proof fn product_is_multiple(divisor: Int, times: Int) {
  require divisor > 0
  claim (divisor * times) % divisor == 0
}

pub proof fn divides_in_turn(small: Int, middle: Int, large: Int) {
  require small > 0, middle > 0, middle % small == 0, large % middle == 0
  claim large % small == 0

  multiples_combine(small, 0, middle, large / middle)
}

pub proof fn reducing_first_is_harmless(sum: Int, term: Int, modulus: Int) {
  require modulus > 0
  claim (sum.floor_mod(modulus) + term).floor_mod(modulus) == (sum + term).floor_mod(modulus)
}
