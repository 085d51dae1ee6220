// Finds the valid codes that fit a pattern. Completing a body, solving for a smudge and finding two
// codes that show a weakness all come down to this.
import ./scheme { Check, Scheme }

// What's known about one character of a code.
pub type Slot = known(Int) | one_of(List<Int>) | unknown

pub fn Slot.allows(self, value: Int) -> Bool {
  match self {
    :known(only) => value == only
    :one_of(choices) => choices.has(value)
    :unknown => true
  }
}

// Returns the valid codes that fit the pattern, in the alphabet's order, stopping at `limit`.
pub fn readings(scheme: Scheme, pattern: [Slot], limit: Int) -> List<List<Int>> {
  require pattern.size == scheme.length, limit >= 1

  var search = Search { limit }
  search.extend(scheme, pattern, Progress { at: 0, first: 0, last: 0 })
  take search.found
}

// All that matters about the start of a code: its length, and its remainders in the scheme's first
// and last checks, which are the same if there's only one.
data Progress { at: Size, first: Int, last: Int }

fn Progress.after(self, scheme: Scheme, value: Int) -> Progress {
  require @at < scheme.length

  Progress {
    at: @at + 1,
    first: add_term(scheme.checks[0], @first, @at, value),
    last: add_term(scheme.checks[scheme.checks.size - 1], @last, @at, value),
  }
}

fn add_term(check: Check, remainder: Int, at: Size, value: Int) -> Int {
  require at < check.weights.size

  (remainder + check.weights[at] * value).floor_mod(check.modulus)
}

// A depth-first search. It never tries a dead end twice, so its work grows with the product of the
// moduli, and not with the number of ways to fill the pattern.
type Search {
  limit: Int,
  prefix: List<Int> = [],
  found: List<List<Int>> = [],
  dead_ends: Set<Progress> = Set(),
}

// Adds the readings that begin with `prefix`, whose progress is given.
fn Search.extend(edit self, scheme: Scheme, pattern: [Slot], progress: Progress) {
  if progress.at == scheme.length {
    if progress.first == 0 and progress.last == 0 { @found.push(@prefix) }
    return
  }

  if @dead_ends.has(progress) { return }

  found_before = @found.size
  for value in 0..scheme.alphabet.size() {
    if not pattern[progress.at].allows(value) { continue }

    @prefix.push(value)
    @extend(scheme, pattern, progress.after(scheme, value))
    @prefix.truncate(progress.at)
    if @found.size == @limit { return }
  }

  if @found.size == found_before { @dead_ends.add(progress) }
}
