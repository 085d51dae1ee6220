import ./alphabet { Alphabet }
import ./samples { Sample, completed_codes, picked, valid_codes }
import ./scheme { Check }

test "a run is drawn from the codes that are left, down to the last" (
  sample: Sample,
  picks: List<u16>,
  fewer: u16,
) {
  scheme = sample.scheme()
  valid = valid_codes(scheme)
  printed = Set.of(picks.map(pick => picked(valid, pick)))
  left = Set.of(completed_codes(scheme)).difference(printed)
  expect draw(scheme, printed, left.size + 1) == :too_few(left.size)
  if left.is_empty() { return }

  for count in [1, 1 + Int(fewer) % left.size, left.size] {
    :drawn(run) = draw(scheme, printed, count) else panic("there are enough")
    expect run.size == count and Set.of(run).size == count and left.has_all(Set.of(run))
  }
}

fn one_check(alphabet: Str, modulus: Int, take weights: List<Int>) -> Scheme {
  check = Check { modulus, weights: weights.map(weight => weight) }
  Scheme { alphabet: Alphabet.parse(alphabet), length: weights.size, checks: [check] }
}

// Draws 200 runs for each of the possible ones. The bounds are five standard deviations from that.
fn expect_even(possible: Int, draw_one: fn() -> List<List<Int>>) {
  var times = Map<List<List<Int>>, Int>()
  for _ in 0..200 * possible { times.increment(draw_one()) }

  expect times.size == possible
  expect times.all((_, seen) => 130 <= seen <= 270)
}

test "each run is equally likely, in each order, whichever way it's drawn" {
  // Every body but 1 has a code, which leaves 00, 54, 63 and 72.
  scheme = one_check("0-7", 9, [1, 1])
  printed: CodeSet = Set.of([[2, 7], [3, 6], [4, 5]])
  completer = Completer(scheme)
  count = each(1, 2, 4)
  possible = [4, 4 * 3, 4 * 3 * 2, 4 * 3 * 2][count - 1]
  expect_even(possible, () => {
    :drawn(run) = draw(scheme, printed, count) else panic("four are left")
    run
  })

  expect_even(possible, () => {
    :drawn(run) = try_every_body(completer, printed, count) else panic("four are left")
    run
  })
}

test "a body with several valid codes is no likelier than another" {
  // A body with an even sum has two valid codes, and one with an odd sum has one.
  scheme = one_check("0-2", 2, [1, 1, 1])
  expect_even(9, () => {
    :drawn(run) = draw(scheme, Set(), 1) else panic("nine are left")
    run
  })
}

test "with too many bodies to count, every position still takes every value" {
  scheme = one_check("0-9", 11, List.filled(40, 1))
  :drawn(run) = draw(scheme, Set(), 300) else panic("there are plenty")
  expect Set.of(run).size == 300 and run.all(code => scheme.accepts(code))
  for at in 0..40 { expect Set.of(run.map(code => code[at])).size == 10 }
}

test "it doesn't give up where exactly 1% of bodies can be completed" {
  set_time_limit(120s)

  // A body has a code only if it begins with 00.
  scheme = one_check("0-9", 1000, [100, 10, 0, 0, 0, 0, 1])
  expect draw(scheme, Set(), 10_001) == :too_few(10_000)

  // Nor do bodies count against it because their codes were printed.
  :drawn(run) = draw(scheme, Set(), 10_000) else panic("that's all of them")
  expect draw(scheme, Set.of(run[1..]), 1) == :drawn([run[0]])
}

test "it gives up where hardly any body can be completed, unless there are few to go through" {
  expect draw(one_check("0-9", 1_000_000_000, List.filled(20, 1)), Set(), 2) fails GaveUp {}
  expect draw(one_check("0-9", 1_000_000_000, List.filled(5, 1)), Set(), 2) == :too_few(1)
}
