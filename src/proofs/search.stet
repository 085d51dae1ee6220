// Why the search finds every solution, though it skips dead ends, and what the divisors and the
// endings rule out.
part of search

pub spec fn remainder_after(check: Check, remainder: Int, at: Int, value: Int) -> Int {
  require 0 <= at < check.weights.size

  (remainder + check.weights[at] * value).floor_mod(check.modulus)
}

pub spec fn remainder_of(check: Check, prefix: [Int]) -> Int {
  require prefix.size <= check.weights.size

  weighted_sum(check.weights, prefix).floor_mod(check.modulus)
}

spec fn progress_before(scheme: Scheme, at: Size, next: Progress, value: Int) -> Progress {
  require at < scheme.length

  Progress {
    at,
    first: remainder_after(scheme.first_check(), next.first, at, -value),
    last: remainder_after(scheme.last_check(), next.last, at, -value),
  }
}

// Whether the pattern, from `at` on, can be filled in a way that brings both remainders to 0.
spec fn can_finish(scheme: Scheme, pattern: [Slot], at: Int, first: Int, last: Int) -> Bool {
  decreases (scheme.length - at, 1)

  if not (0 <= at < scheme.length) { return first == 0 and last == 0 }
  any value in 0..scheme.alphabet.size() { can_go_on(scheme, pattern, at, first, last, value) }
}

spec fn can_go_on(
  scheme: Scheme,
  pattern: [Slot],
  at: Int,
  first: Int,
  last: Int,
  value: Int,
) -> Bool {
  decreases (scheme.length - at, 0)

  0 <= at < scheme.length
    and at < pattern.size
    and 0 <= value < scheme.alphabet.size()
    and pattern[at].allows(value)
    and can_finish(
      scheme,
      pattern,
      at + 1,
      remainder_after(scheme.first_check(), first, at, value),
      remainder_after(scheme.last_check(), last, at, value),
    )
}

spec fn Puzzle.can_finish(self, progress: Progress) -> Bool {
  can_finish(@scheme, @pattern, progress.at, progress.first, progress.last)
}

spec fn Puzzle.is_consistent(self) -> Bool {
  @pattern.size == @scheme.length
    and divide_suffixes(@scheme.first_check(), @first_divisors)
    and divide_suffixes(@scheme.last_check(), @last_divisors)
}

// The prefix fits the pattern, and `progress` sums it up.
spec fn Puzzle.has_progress(self, prefix: [Int], progress: Progress) -> Bool {
  progress.at == prefix.size <= @scheme.length == @pattern.size
    and progress.first == remainder_of(@scheme.first_check(), prefix)
    and progress.last == remainder_of(@scheme.last_check(), prefix)
    and every at, value in prefix {
      0 <= value < @scheme.alphabet.size() and @pattern[at].allows(value)
    }
}

spec fn begins(code: [Int], prefix: [Int]) -> Bool {
  prefix.size <= code.size and every at, value in prefix { code[at] == value }
}

// All that has been added to `before` begins with the prefix.
spec fn extends(before: [List<Int>], after: [List<Int>], prefix: [Int]) -> Bool {
  before.size <= after.size and every at, code in after {
    if at < before.size { code == before[at] } else { begins(code, prefix) }
  }
}

spec fn Puzzle.covers(self, found: [List<Int>], prefix: [Int]) -> Bool {
  every code: List<Int> {
    if solves_pattern(@scheme, @pattern, code) and begins(code, prefix) { found.has(code) }
  }
}

spec fn Puzzle.covers_below(self, found: [List<Int>], prefix: [Int], next: Int) -> Bool {
  every code: List<Int> {
    if solves_pattern(@scheme, @pattern, code)
        and begins(code, prefix)
        and prefix.size < code.size
        and code[prefix.size] < next {
      found.has(code)
    }
  }
}

spec fn is_reduced(scheme: Scheme, progress: Progress) -> Bool {
  0 <= progress.first < scheme.first_check().modulus
    and 0 <= progress.last < scheme.last_check().modulus
}

// The level is for this position, and has every progress there that can be finished.
spec fn Puzzle.has_all_that_finish(self, at: Int, level: Set<Progress>) -> Bool {
  (every progress in level { progress.at == at }) and every progress: Progress {
    if progress.at == at and is_reduced(@scheme, progress) and @can_finish(progress) {
      level.has(progress)
    }
  }
}

spec fn Puzzle.has_all_that_go_on(self, at: Int, value: Int, level: Set<Progress>) -> Bool {
  every progress: Progress {
    if progress.at == at
        and is_reduced(@scheme, progress)
        and can_go_on(@scheme, @pattern, at, progress.first, progress.last, value) {
      level.has(progress)
    }
  }
}

spec fn Endings.is_sound(self, puzzle: Puzzle) -> Bool {
  every left, level in @levels {
    puzzle.has_all_that_finish(puzzle.scheme.length - left, level)
  }
}

spec fn Search.is_sound(self, puzzle: Puzzle) -> Bool {
  @endings.is_sound(puzzle)
    and are_all_different(@found)
    and every code in @found { solves_pattern(puzzle.scheme, puzzle.pattern, code) }
    and every progress in @dead_ends { not puzzle.can_finish(progress) }
}

pub proof fn remainder_follows(check: Check, prefix: [Int], value: Int) {
  require prefix.size < check.weights.size
  claim remainder_of(check, prefix + [value])
    == remainder_after(check, remainder_of(check, prefix), prefix.size, value)

  term = check.weights[prefix.size] * value
  multiples.reducing_first_is_harmless(weighted_sum(check.weights, prefix), term, check.modulus)
}

proof fn progress_follows(
  puzzle: Puzzle,
  prefix: [Int],
  progress: Progress,
  value: Int,
  next: Progress,
) {
  require puzzle.has_progress(prefix, progress), next.at == progress.at + 1 <= puzzle.scheme.length
  require 0 <= value < puzzle.scheme.alphabet.size(), puzzle.pattern[progress.at].allows(value)
  require next.first
    == remainder_after(puzzle.scheme.first_check(), progress.first, progress.at, value)
  require next.last
    == remainder_after(puzzle.scheme.last_check(), progress.last, progress.at, value)
  claim puzzle.has_progress(prefix + [value], next)

  // Each check's remainder follows in the same way.
  remainder_follows(puzzle.scheme.first_check(), prefix, value)
  remainder_follows(puzzle.scheme.last_check(), prefix, value)
}

proof fn whole_prefix_is_solution(puzzle: Puzzle, prefix: [Int], progress: Progress) {
  require puzzle.has_progress(prefix, progress), progress.at == puzzle.scheme.length
  require progress.first == 0, progress.last == 0
  claim solves_pattern(puzzle.scheme, puzzle.pattern, prefix)
}

proof fn solution_can_finish(scheme: Scheme, pattern: [Slot], code: [Int], at: Int) {
  require solves_pattern(scheme, pattern, code), 0 <= at <= code.size
  decreases code.size - at
  claim can_finish(
    scheme,
    pattern,
    at,
    remainder_of(scheme.first_check(), code[..at]),
    remainder_of(scheme.last_check(), code[..at]),
  )

  if at < code.size {
    solution_can_finish(scheme, pattern, code, at + 1)
    remainder_follows(scheme.first_check(), code[..at], code[at])
    remainder_follows(scheme.last_check(), code[..at], code[at])
    prove can_go_on(
      scheme,
      pattern,
      at,
      remainder_of(scheme.first_check(), code[..at]),
      remainder_of(scheme.last_check(), code[..at]),
      code[at],
    )
  }
}

proof fn dead_end_has_no_solutions(puzzle: Puzzle, prefix: [Int], progress: Progress) {
  require puzzle.has_progress(prefix, progress), not puzzle.can_finish(progress)
  claim every code: List<Int> {
    if solves_pattern(puzzle.scheme, puzzle.pattern, code) { not begins(code, prefix) }
  } by {
    solution_can_finish(puzzle.scheme, puzzle.pattern, code, progress.at)
  }
}

// Taking a term away undoes adding it, so whatever can go on is one step back from `later`.
proof fn stepping_back_misses_none(
  puzzle: Puzzle,
  at: Int,
  value: Int,
  later: Set<Progress>,
  level: Set<Progress>,
) {
  require 0 <= at < puzzle.scheme.length, 0 <= value < puzzle.scheme.alphabet.size()
  require puzzle.has_all_that_finish(at + 1, later)
  require every next in later { level.has(progress_before(puzzle.scheme, at, next, value)) }
  claim puzzle.has_all_that_go_on(at, value, level)
}

proof fn divisor_divides_modulus(check: Check, divisors: [Int], at: Int) {
  require divide_suffixes(check, divisors), 0 <= at <= check.weights.size
  decreases check.weights.size - at
  claim check.modulus % divisors[at] == 0

  if at < check.weights.size { divisor_divides_modulus(check, divisors, at + 1) }
}

proof fn multiple_came_from_multiple(
  check: Check,
  divisors: [Int],
  remainder: Int,
  at: Int,
  value: Int,
) {
  require divide_suffixes(check, divisors), 0 <= at < check.weights.size
  require remainder_after(check, remainder, at, value) % divisors[at + 1] == 0
  claim remainder % divisors[at] == 0

  divisor_divides_modulus(check, divisors, at)
}

proof fn finishing_needs_multiples(puzzle: Puzzle, at: Int, first: Int, last: Int) {
  require puzzle.is_consistent(), 0 <= at <= puzzle.scheme.length
  decreases puzzle.scheme.length - at
  claim if can_finish(puzzle.scheme, puzzle.pattern, at, first, last) {
    first % puzzle.first_divisors[at] == 0 and last % puzzle.last_divisors[at] == 0
  }

  scheme = puzzle.scheme
  prove every value in 0..scheme.alphabet.size() {
    if can_go_on(scheme, puzzle.pattern, at, first, last, value) {
      first % puzzle.first_divisors[at] == 0 and last % puzzle.last_divisors[at] == 0
    }
  } by {
    finishing_needs_multiples(
      puzzle,
      at + 1,
      remainder_after(scheme.first_check(), first, at, value),
      remainder_after(scheme.last_check(), last, at, value),
    )
    multiple_came_from_multiple(scheme.first_check(), puzzle.first_divisors, first, at, value)
    multiple_came_from_multiple(scheme.last_check(), puzzle.last_divisors, last, at, value)
  }
}
