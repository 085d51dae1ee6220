// The record of which codes were printed.
import ./code_lists { are_all_different }

pub type CodeSet = Set<List<Int>>

// `printed` is none where there's no record of what was printed, and then any code may have been.
pub spec fn may_be_printed(printed: CodeSet?, code: [Int]) -> Bool {
  if printed is some(record) { record.has(code) } else { true }
}

// Returns the printed codes that fit, in the alphabet's order. It goes through the printed codes,
// since a few smudges can have far more readings than that.
pub fn printed_where(printed: CodeSet, does_fit: fn([Int]) -> Bool) -> List<List<Int>> {
  claim are_all_different(result)
  claim every code: List<Int> { result.has(code) == (printed.has(code) and does_fit(code)) }

  var found = List<List<Int>>()
  for code in printed {
    invariant every other: List<Int> {
      found.has(other) == (printed.has(other) and not _rest.has(other) and does_fit(other))
    }

    if does_fit(code) { found.push(code) }
  }

  found.sort()
  found
}
