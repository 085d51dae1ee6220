// Why every body can be completed, if each check has a character that can make up any remainder.
part of completion

pub proof fn full_characters_complete(scheme: Scheme) {
  require has_full_check_characters(scheme)
  claim every body: List<Int> {
    if is_body(scheme, body) {
      any code: List<Int> { scheme.is_valid(code) and code[..body.size] == body }
    }
  } by {
    // Each check character is what the body's sum lacks of a multiple of the modulus.
    (first, last) = (scheme.first_check(), scheme.last_check())
    with_first = body + [(-weighted_sum(first.weights, body)).floor_mod(first.modulus)]
    with_both = with_first + [(-weighted_sum(last.weights, body)).floor_mod(last.modulus)]
    code = if scheme.checks.size == 1 { with_first } else { with_both }
    prove scheme.is_valid(code) and code[..body.size] == body
  }
}
