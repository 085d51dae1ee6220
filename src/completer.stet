// Gives each body the code that `completion.complete` gives it, but looks the check characters up
// in place of searching for them, since drawing a run can take a hundred tries for each code.
import ./completion { is_body }
import ./divisors { suffix_divisors }
import ./scheme { Check, Scheme }
import ./search { Progress, remainder_follows, remainder_of }

// It has a lookup for each check character.
pub type Completer { pub readonly scheme: read Scheme, lookups: List<Lookup> }
  claim every lookup in @lookups { lookup.has_values_below(@scheme.alphabet.size()) }

// The characters after this one can only add multiples of these divisors. So `values` lists, for
// each pair of remainders by them, the values that make both up, in the alphabet's order.
type Lookup { first_divisor: Int, last_divisor: Int, values: Map<(Int, Int), List<Int>> }

spec fn Lookup.has_values_below(self, size: Int) -> Bool {
  every _, listed in @values {
    every value in listed { 0 <= value < size }
  }
}

pub fn Completer.new(scheme: Scheme) -> Completer {
  claim result.scheme == scheme

  start = scheme.body_length()
  Completer {
    scheme,
    lookups: List.filled_by(scheme.checks.size, own => Lookup(scheme, start + own)),
  }
}

fn Lookup.new(scheme: Scheme, at: Size) -> Lookup {
  claim result.has_values_below(scheme.alphabet.size())

  (first, last) = (scheme.first_check(), scheme.last_check())
  first_divisor = suffix_divisors(first)[at + 1]
  last_divisor = suffix_divisors(last)[at + 1]

  var values = Map<(Int, Int), List<Int>>()
  for value in 0..scheme.alphabet.size() {
    made_up = (
      (-first.weights[at] * value).floor_mod(first_divisor),
      (-last.weights[at] * value).floor_mod(last_divisor),
    )

    values.get_or_insert(made_up, []).push(value)
  }

  Lookup { first_divisor, last_divisor, values }
}

pub fn Completer.complete(self, body: [Int]) -> List<Int>? {
  require body.size == @scheme.body_length()
  claim if is_body(@scheme, body) and result is some(code) {
    @scheme.is_valid(code) and code[..body.size] == body
  }

  progress = Progress {
    at: body.size,
    first: @scheme.first_check().remainder(body),
    last: @scheme.last_check().remainder(body),
  }

  ending = try @ending(progress)

  // A run keeps millions of these, and `body + ending` would leave each with room to grow.
  List.filled_by(@scheme.length, at => if at < body.size {
    body[at]
  } else {
    ending[at - body.size]
  })
}

// `progress` is that of this start of a code.
spec fn sums_up(scheme: Scheme, progress: Progress, prefix: [Int]) -> Bool {
  progress.at == prefix.size <= scheme.length
    and progress.first == remainder_of(scheme.first_check(), prefix)
    and progress.last == remainder_of(scheme.last_check(), prefix)
    and every value in prefix { 0 <= value < scheme.alphabet.size() }
}

// Returns the first values, in the alphabet's order, that bring both remainders to 0.
fn Completer.ending(self, progress: Progress) -> List<Int>? {
  claim every prefix: List<Int> {
    if sums_up(@scheme, progress, prefix) and result is some(rest) {
      @scheme.is_valid(prefix + rest)
    }
  }

  if progress.at == @scheme.length {
    return if progress.first == 0 and progress.last == 0 { [] } else { none }
  }

  lookup = @lookups[progress.at - @scheme.body_length()]
  remainders = (progress.first % lookup.first_divisor, progress.last % lookup.last_divisor)
  for value in try lookup.values.get(remainders) {
    next = progress.after(@scheme, value)
    prove every prefix: List<Int> {
      if sums_up(@scheme, progress, prefix) { sums_up(@scheme, next, prefix + [value]) }
    } by {
      remainder_follows(@scheme.first_check(), prefix, value)
      remainder_follows(@scheme.last_check(), prefix, value)
    }

    if @ending(next) is some(rest) { return [value] + rest }
  }

  none
}
