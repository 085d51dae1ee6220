// Finds the valid codes that fit a pattern. Completing a body, solving for a smudge and finding two
// codes that show a weakness all come down to this.
part proofs/search

import ./code_lists { are_all_different }
import ./divisors { divide_suffixes, suffix_divisors }
import ./proofs/multiples
import ./scheme { Check, Scheme, weighted_sum }

// What's known about one character of a code.
pub type Slot = known(Int) | one_of(List<Int>) | unknown

pub fn Slot.allows(self, value: Int) -> Bool {
  match self {
    :known(only) => value == only
    :one_of(choices) => choices.has(value)
    :unknown => true
  }
}

fn Slot.choice_count(self, alphabet_size: Size) -> Size {
  match self {
    :known(_) => 1
    :one_of(choices) => choices.size
    :unknown => alphabet_size
  }
}

// A solution is a valid code that agrees with all that's known about each character.
pub spec fn solves_pattern(scheme: Scheme, pattern: [Slot], code: [Int]) -> Bool {
  scheme.is_valid(code)
    and code.size == pattern.size
    and every at, value in code { pattern[at].allows(value) }
}

// Returns the valid codes that fit the pattern, in the alphabet's order, stopping at `limit`.
pub fn solutions(scheme: Scheme, pattern: [Slot], limit: Int) -> List<List<Int>> {
  require pattern.size == scheme.length, limit >= 1
  claim result.size <= limit, are_all_different(result)
  claim every code in result { solves_pattern(scheme, pattern, code) }
  claim if result.size < limit {
    every code: List<Int> {
      if solves_pattern(scheme, pattern, code) { result.has(code) }
    }
  }

  puzzle = Puzzle {
    scheme,
    pattern,
    first_divisors: suffix_divisors(scheme.first_check()),
    last_divisors: suffix_divisors(scheme.last_check()),
  }

  var search = Search { limit }
  search.extend(puzzle, Progress { at: 0, first: 0, last: 0 })
  take search.found
}

// All that matters about the start of a code: its length, and its remainders in the scheme's first
// and last checks.
pub data Progress { at: Size, first: Int, last: Int }

pub fn Progress.after(self, scheme: Scheme, value: Int) -> Progress {
  require @at < scheme.length

  Progress {
    at: @at + 1,
    first: add_term(scheme.first_check(), @first, @at, value),
    last: add_term(scheme.last_check(), @last, @at, value),
  }
}

// Undoes `after`.
fn Progress.before(self, scheme: Scheme, value: Int) -> Progress {
  require 0 < @at <= scheme.length
  claim result == progress_before(scheme, @at - 1, self, value)

  at = @at - 1
  Progress {
    at,
    first: add_term(scheme.first_check(), @first, at, -value),
    last: add_term(scheme.last_check(), @last, at, -value),
  }
}

fn add_term(check: Check, remainder: Int, at: Size, value: Int) -> Int {
  require at < check.weights.size
  claim result == remainder_after(check, remainder, at, value)

  (remainder + check.weights[at] * value).floor_mod(check.modulus)
}

type Puzzle {
  scheme: read Scheme,
  pattern: [Slot],
  first_divisors: List<Int>,
  last_divisors: List<Int>,
}

// The rest of a code can only add multiples of what its weights have in common with the modulus. At
// the end of the code, that's the modulus itself.
fn Puzzle.rules_out(self, progress: Progress) -> Bool {
  proved require @is_consistent(), progress.at <= @scheme.length
  claim if result { not @can_finish(progress) } by {
    finishing_needs_multiples(self, progress.at, progress.first, progress.last)
  }

  progress.first % @first_divisors[progress.at] != 0
    or progress.last % @last_divisors[progress.at] != 0
}

// What's been worked out backward from the end of the pattern. `levels[n]` has each progress that
// its last n characters can finish, and `cost` is the tries that they took.
type Endings { levels: List<Set<Progress>> = [], cost: Int = 0 }

// Storing a progress takes about as long as trying this many values.
const tries_per_entry = 8

fn Endings.rules_out(self, puzzle: Puzzle, progress: Progress) -> Bool {
  proved require @is_sound(puzzle), is_reduced(puzzle.scheme, progress)
  claim if result { not puzzle.can_finish(progress) }

  @levels.get(puzzle.scheme.length - progress.at) is some(level) and not level.has(progress)
}

// Adds as many levels as `budget` tries will pay for, counting those that it has.
fn Endings.grow(edit self, puzzle: Puzzle, budget: Int) {
  proved require puzzle.is_consistent(), @is_sound(puzzle)
  claim @is_sound(puzzle)

  (length, size) = (puzzle.scheme.length, puzzle.scheme.alphabet.size())
  if @levels.is_empty() {
    @levels.push(Set.of([Progress { at: length, first: 0, last: 0 }]))
  }

  while @levels.size < length {
    at = length - @levels.size
    later = @levels[@levels.size - 1]
    cost = @cost + size + later.size * puzzle.pattern[at].choice_count(size) * tries_per_entry
    if cost > budget { return }

    @levels.push(puzzle.step_back(at, later))
    @cost = cost
  }
}

// Returns each progress from which the character at `at` can lead to one of `later`.
fn Puzzle.step_back(self, at: Size, later: Set<Progress>) -> Set<Progress> {
  proved require @is_consistent(), at < @scheme.length, @has_all_that_finish(at + 1, later)
  claim @has_all_that_finish(at, result)

  var level = Set<Progress>()
  for value in 0..@scheme.alphabet.size() {
    invariant every progress in level { progress.at == at }
    invariant every tried in 0..value { @has_all_that_go_on(at, tried, level) }

    if not @pattern[at].allows(value) { continue }

    spec earlier = level
    for next in later {
      invariant every progress in earlier { level.has(progress) }
      invariant every done in later {
        _rest.has(done) or level.has(progress_before(@scheme, at, done, value))
      }

      level.add(next.before(@scheme, value))
    }

    proof stepping_back_misses_none(self, at, value, later, level)
  }

  level
}

// A depth-first search. It never tries a dead end twice, and it spends as long on `endings` as it
// has lost in dead ends. So the two meet in the middle, wherever the smudges are, and a search
// with no dead ends pays nothing for them.
type Search {
  limit: Int,
  prefix: List<Int> = [],
  found: List<List<Int>> = [],
  dead_ends: Set<Progress> = Set(),
  endings: Endings = Endings {},
}

// Adds the solutions that begin with `prefix`, whose progress is given.
fn Search.extend(edit self, puzzle: Puzzle, progress: Progress) {
  proved require puzzle.is_consistent(), puzzle.has_progress(@prefix, progress), @is_sound(puzzle)
  proved require @found.size < @limit, every code in @found { not begins(code, @prefix) }
  proved require if progress.at == puzzle.scheme.length {
    progress.first == 0 and progress.last == 0
  }

  claim @is_sound(puzzle), @prefix == old @prefix, @limit == old @limit
  claim extends(old @found, @found, @prefix), @found.size <= @limit
  claim if puzzle.can_finish(progress) { @found.size > (old @found).size }
  claim if @found.size < @limit { puzzle.covers(@found, @prefix) }

  if progress.at == puzzle.scheme.length {
    proof whole_prefix_is_solution(puzzle, @prefix, progress)
    return @found.push(@prefix)
  }

  if @dead_ends.has(progress) {
    proof dead_end_has_no_solutions(puzzle, @prefix, progress)
    return
  }

  if not @dead_ends.is_empty() {
    @endings.grow(puzzle, @dead_ends.size * puzzle.scheme.alphabet.size())
  }

  found_before = @found.size
  for value in 0..puzzle.scheme.alphabet.size() {
    invariant @is_sound(puzzle), @prefix == old @prefix, @limit == old @limit
    invariant extends(old @found, @found, @prefix), @found.size < @limit
    invariant every code in @found {
      if begins(code, @prefix) { code[progress.at] < value }
    }

    invariant puzzle.covers_below(@found, @prefix, value)
    invariant if @found.size == found_before {
      every tried in 0..value {
        not can_go_on(
          puzzle.scheme, puzzle.pattern, progress.at, progress.first, progress.last, tried,
        )
      }
    }

    if not puzzle.pattern[progress.at].allows(value) { continue }

    next = progress.after(puzzle.scheme, value)
    proof progress_follows(puzzle, @prefix, progress, value, next)
    if puzzle.rules_out(next) or @endings.rules_out(puzzle, next) {
      proof dead_end_has_no_solutions(puzzle, @prefix + [value], next)
      continue
    }

    @prefix.push(value)
    @extend(puzzle, next)
    @prefix.truncate(progress.at)
    if @found.size == @limit { return }
  }

  if @found.size == found_before { @dead_ends.add(progress) }
}
