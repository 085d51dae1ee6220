// Finds the valid codes that fit a pattern. Completing a body, solving for a smudge and finding two
// codes that show a weakness all come down to this.
import ./divisors { suffix_divisors }
import ./scheme { Check, Scheme }

// What's known about one character of a code.
pub type Slot = known(Int) | one_of(List<Int>) | unknown

pub fn Slot.allows(self, value: Int) -> Bool {
  match self {
    :known(only) => value == only
    :one_of(choices) => choices.has(value)
    :unknown => true
  }
}

// Returns the valid codes that fit the pattern, in the alphabet's order, stopping at `limit`.
pub fn readings(scheme: Scheme, pattern: [Slot], limit: Int) -> List<List<Int>> {
  require pattern.size == scheme.length, limit >= 1

  puzzle = Puzzle {
    scheme,
    pattern,
    first_divisors: suffix_divisors(scheme.first_check()),
    last_divisors: suffix_divisors(scheme.last_check()),
  }

  var search = Search { limit }
  search.extend(puzzle, Progress { at: 0, first: 0, last: 0 })
  take search.found
}

// All that matters about the start of a code: its length, and its remainders in the scheme's first
// and last checks.
data Progress { at: Size, first: Int, last: Int }

fn Progress.after(self, scheme: Scheme, value: Int) -> Progress {
  require @at < scheme.length

  Progress {
    at: @at + 1,
    first: add_term(scheme.first_check(), @first, @at, value),
    last: add_term(scheme.last_check(), @last, @at, value),
  }
}

fn add_term(check: Check, remainder: Int, at: Size, value: Int) -> Int {
  require at < check.weights.size

  (remainder + check.weights[at] * value).floor_mod(check.modulus)
}

type Puzzle {
  scheme: read Scheme,
  pattern: [Slot],
  first_divisors: List<Int>,
  last_divisors: List<Int>,
}

// The rest of a code can only add multiples of what its weights have in common with the modulus. At
// the end of the code, that's the modulus itself.
fn Puzzle.rules_out(self, progress: Progress) -> Bool {
  progress.first % @first_divisors[progress.at] != 0
    or progress.last % @last_divisors[progress.at] != 0
}

// A depth-first search. It never tries a dead end twice, so its work grows with the product of the
// moduli, and not with the number of ways to fill the pattern.
type Search {
  limit: Int,
  prefix: List<Int> = [],
  found: List<List<Int>> = [],
  dead_ends: Set<Progress> = Set(),
}

// Adds the readings that begin with `prefix`, whose progress is given.
fn Search.extend(edit self, puzzle: Puzzle, progress: Progress) {
  if progress.at == puzzle.scheme.length { return @found.push(@prefix) }
  if @dead_ends.has(progress) { return }

  found_before = @found.size
  for value in 0..puzzle.scheme.alphabet.size() {
    if not puzzle.pattern[progress.at].allows(value) { continue }

    next = progress.after(puzzle.scheme, value)
    if puzzle.rules_out(next) { continue }

    @prefix.push(value)
    @extend(puzzle, next)
    @prefix.truncate(progress.at)
    if @found.size == @limit { return }
  }

  if @found.size == found_before { @dead_ends.add(progress) }
}
