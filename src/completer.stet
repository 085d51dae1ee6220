// Gives each body the code that `codes.complete` gives it, but looks the check characters up in
// place of searching for them, since drawing a run can take a hundred tries for each code.
import ./divisors { suffix_divisors }
import ./scheme { Check, Scheme }
import ./search { Progress }

// It has a lookup for each check character.
pub type Completer { pub readonly scheme: read Scheme, lookups: List<Lookup> }

// The characters after this one can only add multiples of these divisors. So `values` lists, for
// each pair of remainders by them, the values that make both up, in the alphabet's order.
type Lookup { first_divisor: Int, last_divisor: Int, values: Map<(Int, Int), List<Int>> }

pub fn Completer.new(scheme: Scheme) -> Completer {
  start = scheme.body_length()
  Completer {
    scheme,
    lookups: List.filled_by(scheme.checks.size, own => Lookup(scheme, start + own)),
  }
}

fn Lookup.new(scheme: Scheme, at: Size) -> Lookup {
  (first, last) = (scheme.first_check(), scheme.last_check())
  first_divisor = suffix_divisors(first)[at + 1]
  last_divisor = suffix_divisors(last)[at + 1]

  var values = Map<(Int, Int), List<Int>>()
  for value in 0..scheme.alphabet.size() {
    made_up = (
      (-first.weights[at] * value).floor_mod(first_divisor),
      (-last.weights[at] * value).floor_mod(last_divisor),
    )

    values.get_or_insert(made_up, []).push(value)
  }

  Lookup { first_divisor, last_divisor, values }
}

pub fn Completer.complete(self, body: [Int]) -> List<Int>? {
  require body.size == @scheme.body_length()

  progress = Progress {
    at: body.size,
    first: @scheme.first_check().remainder(body),
    last: @scheme.last_check().remainder(body),
  }

  ending = try @ending(progress)

  // A run keeps millions of these, and `body + ending` would leave each with room to grow.
  List.filled_by(@scheme.length, at => if at < body.size {
    body[at]
  } else {
    ending[at - body.size]
  })
}

// Returns the first values, in the alphabet's order, that bring both remainders to 0.
fn Completer.ending(self, progress: Progress) -> List<Int>? {
  if progress.at == @scheme.length {
    return if progress.first == 0 and progress.last == 0 { [] } else { none }
  }

  lookup = @lookups[progress.at - @scheme.body_length()]
  remainders = (progress.first % lookup.first_divisor, progress.last % lookup.last_divisor)
  for value in try lookup.values.get(remainders) {
    if @ending(progress.after(@scheme, value)) is some(rest) { return [value] + rest }
  }

  none
}
