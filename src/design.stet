// Chooses moduli and weights. This is a greedy search that only proposes a scheme. What the scheme
// catches is always decided by the audit.
import random
import ./alphabet { Alphabet }
import ./audit { weaknesses }
import ./completion {
  can_complete_every_body, count_completed, full_characters_complete, has_full_check_characters,
  sample_size,
}
import ./concerns { Concerns }
import ./divisors { blind_step }
import ./mistakes { Kind }
import ./scheme { Check, Modulus, Scheme, Weight, max_length }

pub type Length = Int where 2 <= it <= max_length
pub type CheckCount = Int where 1 <= it <= 2

// What the designer asks for. The search chooses whatever is none.
pub data Brief {
  alphabet: Alphabet,
  length: Length,
  concerns: Concerns,
  check_count: CheckCount? = none,
  modulus: Modulus? = none,
} where (check_count else 1) < length

// Returns the cheapest scheme that it finds to catch every kind in the brief. If it finds none, an
// earlier kind counts for more than all of those after it.
pub fn design(brief: Brief) -> Scheme {
  claim result.alphabet == brief.alphabet, result.length == brief.length

  // Whoever needs a code for every serial number can get that by choosing the modulus.
  claim if brief.modulus is some(modulus) and modulus <= brief.alphabet.size() {
    has_full_check_characters(result) and can_complete_every_body(result)
  } by {
    full_characters_complete(result)
  }

  kinds = brief.concerns.kinds
  var best = best_attempt(brief), caught = List<Kind>()
  for rank, kind in kinds {
    // The search may have given this kind up for fewer weaknesses of one that it still misses.
    wanted = caught + [kind]
    if best.misses[rank] and wanted != kinds {
      retry =
        best_attempt(Brief { ..brief, concerns: Concerns { ..brief.concerns, kinds: wanted } })
      if not retry.misses.has(true) { best = brief.judge(retry.scheme) }
    }

    if not best.misses[rank] { caught.push(kind) }
  }

  best.scheme
}

// A scheme, and whether it misses each kind in a brief.
data Attempt { scheme: Scheme, misses: List<Bool> }

fn Brief.judge(self, take scheme: Scheme) -> Attempt {
  misses = @concerns.kinds.map(kind => {
    not weaknesses(scheme, @concerns.look_alikes, kind, 1).is_empty()
  })

  Attempt { scheme, misses }
}

// Tries each number of checks and each modulus, until one catches every kind.
fn best_attempt(brief: Brief) -> Attempt {
  claim result.scheme.alphabet == brief.alphabet, result.scheme.length == brief.length
  claim if brief.modulus is some(modulus) and modulus <= brief.alphabet.size() {
    has_full_check_characters(result.scheme)
  }

  var best: Attempt? = none
  for check_count in brief.check_counts() {
    for modulus in brief.moduli() {
      attempt = brief.judge(propose(brief, check_count, modulus))
      if not attempt.misses.has(true) { return attempt }
      if best is not some(other) or attempt.misses < other.misses { best = attempt }
    }
  }

  best else panic("there's always a check count and a modulus to try")
}

fn Brief.check_counts(self) -> List<CheckCount> {
  if @check_count is some(given) { [given] } else if @length > 2 { [1, 2] } else { [1] }
}

// A smaller modulus would miss single mistakes. A larger one would leave half of the bodies without
// a check character, and there's always a prime in this range.
fn Brief.moduli(self) -> List<Modulus> {
  if @modulus is some(given) { return [given] }

  size = @alphabet.size()
  List.filled_by(size, extra => size + extra)
}

// With fewer successes than this, a sample says too little about their share.
const min_measurable = 50

// Evenly spread sums would let each check complete size / modulus of the bodies. This asks for
// three quarters of that.
fn has_fair_share(scheme: Scheme, modulus: Modulus) -> Bool {
  fair = (F64(scheme.alphabet.size()) / F64(modulus)).powi(scheme.checks.size)
  usable = count_completed(scheme)
  usable >= min_measurable and F64(usable) >= 0.75 * fair * F64(sample_size)
}

// A position's weight in each check. With only one check, the second is 0.
data Column { first: Weight, second: Weight }

// Small weights tend to catch more. But their sums may seldom reach a large modulus, which would
// leave hardly any valid codes.
fn propose(brief: Brief, check_count: CheckCount, modulus: Modulus) -> Scheme {
  claim result.alphabet == brief.alphabet, result.length == brief.length
  claim if modulus <= brief.alphabet.size() { has_full_check_characters(result) }

  small = choose_body(brief, check_count, modulus, small_columns(check_count, modulus))
  scheme = build_scheme(brief, check_count, modulus, small)
  if modulus < 2 * brief.alphabet.size() or has_fair_share(scheme, modulus) { return scheme }

  scattered = choose_body(brief, check_count, modulus, scattered_columns(check_count, modulus))
  build_scheme(brief, check_count, modulus, scattered)
}

// Each check character has weight 1 in its own check and 0 in the other, so that they can make up
// as many different remainders as possible.
fn check_columns(check_count: CheckCount) -> List<Column> {
  (first, second) = (Column { first: 1, second: 0 }, Column { first: 0, second: 1 })
  if check_count == 1 { [first] } else { [first, second] }
}

fn build_scheme(brief: Brief, check_count: CheckCount, modulus: Modulus, body: [Column]) -> Scheme {
  require body.size == brief.length - check_count
  claim result.alphabet == brief.alphabet, result.length == brief.length
  claim if modulus <= brief.alphabet.size() { has_full_check_characters(result) }

  columns = body + check_columns(check_count)
  var checks: List<Check> = [Check { modulus, weights: columns.map(column => column.first) }]
  if check_count == 2 {
    checks.push(Check { modulus, weights: columns.map(column => column.second) })
  }

  Scheme { alphabet: brief.alphabet, length: brief.length, checks }
}

// Chooses one of `columns` for each position of the body, from the check characters leftward.
fn choose_body(
  brief: Brief,
  check_count: CheckCount,
  modulus: Modulus,
  columns: [Column],
) -> List<Column> {
  var chooser = Chooser(brief, modulus, columns)
  for column in reverse check_columns(check_count) { chooser.place(column) }
  for _ in check_count..brief.length { chooser.place(chooser.cheapest()) }

  chooser.chosen[check_count..].reversed()
}

// Ties go to the column that makes one smudge solvable, then two, and then to the one that catches
// the kinds that nobody asked for.
fn Brief.priorities(self) -> List<Kind> {
  var kinds = copy @concerns.kinds
  kinds.push_unique(:single)
  kinds.push_unique(:double)
  for kind in Kind.all { kinds.push_unique(kind) }

  kinds
}

// A greedy choice that's under way. `chosen` runs from right to left.
type Chooser {
  scorer: Scorer,
  priorities: List<Kind>,
  candidates: List<Candidate>,
  chosen: List<Column> = [],
}

// `far_costs` has, for each kind whose characters may be any distance apart, what this column would
// cost beside all of those that have been chosen.
data Candidate { column: Column, far_costs: List<Int> }

fn Chooser.new(brief: Brief, modulus: Modulus, columns: [Column]) -> Chooser {
  scorer = Scorer { size: brief.alphabet.size(), modulus, look_alikes: look_alike_shifts(brief) }
  priorities = brief.priorities()
  candidates =
    columns.map(column => Candidate { column, far_costs: List.filled(priorities.size, 0) })
  Chooser { scorer, priorities, candidates }
}

fn Chooser.cheapest(self) -> Column {
  at = @candidates.find_min_by(candidate => @scorer.costs(@priorities, candidate, @chosen))
  @candidates[at else panic("there's always a column to try")].column
}

// Puts a column to the left of those that have been chosen, and keeps the far costs up to date.
fn Chooser.place(edit self, column: Column) {
  @chosen.push(column)
  for rank, kind in @priorities {
    if kind.gap is not none { continue }
    for edit candidate in @candidates {
      candidate.far_costs[rank] += @scorer.cost(kind, candidate.column, column)
    }
  }
}

// This is every column, unless the modulus is so large that a sample of this size is plenty.
const max_candidates = 65_536

fn small_columns(check_count: CheckCount, modulus: Modulus) -> List<Column> {
  if check_count == 1 {
    return List.filled_by(min(modulus, max_candidates), first => Column { first, second: 0 })
  }

  side = min(modulus, max_candidates.isqrt())
  List.filled_by(side * side, index => Column { first: index / side, second: index % side })
}

// The seed is fixed so that the same brief always gets the same scheme.
fn scattered_columns(check_count: CheckCount, modulus: Modulus) -> List<Column> {
  var rng = random.new(0), columns = Set<Column>()
  for _ in 0..max_candidates {
    first = rng.below(modulus)
    columns.add(Column { first, second: if check_count == 2 { rng.below(modulus) } else { 0 } })
  }

  columns.keys()
}

fn look_alike_shifts(brief: Brief) -> List<Int> {
  var shifts = Set<Int>()
  for group in brief.concerns.look_alikes.groups {
    for low in group {
      for high in group {
        if low < high { shifts.add(high - low) }
      }
    }
  }

  shifts.keys()
}

type Scorer { size: Size, modulus: Modulus, look_alikes: List<Int> }

// The cost, for each kind, of putting a candidate to the left of the columns that have been chosen.
fn Scorer.costs(self, kinds: [Kind], candidate: Candidate, chosen: [Column]) -> List<Int> {
  List.filled_by(kinds.size, rank => {
    gap = kinds[rank].gap else return candidate.far_costs[rank]
    if gap > chosen.size { return 0 }

    other = if gap == 0 { candidate.column } else { chosen[chosen.size - gap] }
    @cost(kinds[rank], candidate.column, other)
  })
}

// Counts the shifts of one kind that two columns are blind to. For double mistakes it only ranks
// them: two checks tell any two moves apart if their determinant shares nothing with the modulus.
fn Scorer.cost(self, kind: Kind, left: Column, right: Column) -> Int {
  echo =
    kind.echo else return (left.first * right.second - left.second * right.first).gcd(@modulus) - 1

  factor = (left.first + echo * right.first).gcd(left.second + echo * right.second)
  step = blind_step(factor, @modulus)
  if kind == :look_alike {
    @look_alikes.count(shift => shift % step == 0)
  } else {
    (@size - 1) / step
  }
}
