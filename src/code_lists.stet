// Lists of codes that have none twice.

pub spec fn are_all_different(codes: [List<Int>]) -> Bool {
  every later in 0..codes.size {
    every earlier in 0..later { codes[earlier] != codes[later] }
  }
}

// Returns the first `limit` codes of two lists, in the alphabet's order.
pub fn first_of_both(
  take first: List<List<Int>>,
  take second: List<List<Int>>,
  limit: Int,
) -> List<List<Int>> {
  require limit >= 1
  proved require are_all_different(first),
    are_all_different(second),
    every code in first { not second.has(code) }
  claim result.size == min(first.size + second.size, limit), are_all_different(result)
  claim every code in result { first.has(code) or second.has(code) }
  claim if result.size < limit {
    every code: List<Int> {
      if first.has(code) or second.has(code) { result.has(code) }
    }
  }

  var both = first + second
  both.sort()
  both.truncate(limit)
  both
}
