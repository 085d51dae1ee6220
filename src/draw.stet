// Draws the codes of a print run. The codes that are left are those that some body is completed to,
// less the printed ones.
//
// These win prizes, so every choice comes from the Random port, and never from a seeded generator.
// `random_id` would ask the system for each one, which is slower, and only helps a process that's
// copied as it runs.
import ./code_lists { are_all_different }
import ./completer { Completer }
import ./completion { is_body }
import ./printed { CodeSet }
import ./scheme { Scheme }

pub type Count = Int where 1 <= it <= 10_000_000

pub type Drawing = drawn(List<List<Int>>) | too_few(left: Int)

pub data GaveUp {}

pub GaveUp is Shown {
  fn text(self) -> Text {
    "gave up, since under 1% of this scheme's bodies can be completed"
  }
}

// Exactly `count` codes, all valid, none twice, and none that was printed.
pub spec fn is_run(scheme: Scheme, printed: CodeSet, count: Int, run: [List<Int>]) -> Bool {
  run.size == count
    and are_all_different(run)
    and every code in run { scheme.is_valid(code) and not printed.has(code) }
}

// Each code that's left is as likely as any other to be at each place in the run.
pub fn draw(scheme: Scheme, printed: CodeSet, count: Count) -> Drawing {
  claim if succeeds and result is :drawn(run) { is_run(scheme, printed, count, run) }

  completer = Completer(scheme)
  if try_random_bodies(completer, printed, count) is some(run) { return :drawn(run) }

  try_every_body(completer, printed, count)
}

// It gives up once the tries are this far ahead of 200 for each body that was completed. If 1% of
// bodies can be, the chance of that ever happening is under 1 in 10^300.
const spare_tries = 100_000
const tries_per_completion = 200

// Returns none once it has made a quarter as many tries as there are bodies. By then, to go through
// them all takes about as long again, and that can find the last code or count those that are left.
fn try_random_bodies(completer: Completer, printed: CodeSet, count: Count) -> List<List<Int>>? {
  claim if succeeds and result is some(run) { is_run(completer.scheme, printed, count, run) }

  size = completer.scheme.alphabet.size()
  var body = List.filled(completer.scheme.body_length(), 0)
  body_count = size.checked_pow(body.size)  // This is none if there are too many to go through.
  var run: CodeSet = Set(), tries = 0, completions = 0
  while run.size < count {
    invariant every code in run { completer.scheme.is_valid(code) and not printed.has(code) }

    if body_count is some(all) and tries >= all / 4 { return none }
    if tries > spare_tries + tries_per_completion * completions { fail GaveUp {} }

    tries += 1
    randomize(edit body, size)
    code = completer.complete(body) else continue
    completions += 1
    if not printed.has(code) { run.put(code) }
  }

  run.into_list()
}

// Makes each body equally likely. One random number gives several values, as its digits in base
// `size`, since asking for one takes far longer than the rest of a try.
fn randomize(edit body: [Int], size: Size) {
  require size >= 1
  claim every value in body { 0 <= value < size }

  var start = 0
  while start < body.size {
    var end = start, range = 1
    while end < body.size and range.checked_mul(size) is some(wider) {
      range = wider
      end += 1
    }

    var number = Random.below(range)
    for edit value in body[start..end] {
      value = number % size
      number /= size
    }

    start = end
  }
}

// Shuffles the codes that are left as it finds them, and keeps only the first `count` places.
fn try_every_body(completer: Completer, printed: CodeSet, count: Count) -> Drawing {
  claim if result is :drawn(run) { is_run(completer.scheme, printed, count, run) }

  var body = List.filled(completer.scheme.body_length(), 0), run = List<List<Int>>(), left = 0
  loop {
    invariant is_body(completer.scheme, body), run.size == min(left, count), are_all_different(run)
    invariant every code in run {
      completer.scheme.is_valid(code) and not printed.has(code) and code[..body.size] < body
    }

    if completer.complete(body) is some(code) and not printed.has(code) {
      left += 1
      place = Random.below(left)
      if run.size < count {
        run.push(code)
        run.swap(place, run.size - 1)
      } else if place < count {
        run[place] = code
      }
    }

    if not advance(edit body, completer.scheme.alphabet.size()) { break }
  }

  if left < count { :too_few(left) } else { :drawn(run) }
}

// Moves on to the next body in the alphabet's order. Returns false if this was the last.
fn advance(edit body: [Int], size: Size) -> Bool {
  claim if result { old body < body }
  claim if every value in old body { 0 <= value < size } {
    every value in body { 0 <= value < size }
  }

  at = body.find_last_where(value => value < size - 1) else return false
  body[at] += 1
  for edit value in body[at + 1..] { value = 0 }

  true
}
