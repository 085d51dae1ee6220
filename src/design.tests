import ./mistakes { LookAlikes }
import ./search { Slot, solutions }

pub fn brief_for(size: Size, length: Length, names: List<Text>, groups: List<Text> = []) -> Brief {
  alphabet = Alphabet.parse("0123456789ABCDEFGHIJKLMNOPQRSTUVWXYZ".first_bytes(size))
  Brief { alphabet, length, concerns: Concerns.parse(alphabet, names, groups) }
}

// The moduli of the scheme that's designed, and the kinds in the brief that it misses.
fn outcome(brief: Brief) -> (List<Int>, List<Kind>) {
  scheme = design(brief)
  missed = brief.concerns.kinds.filter(kind => {
    not weaknesses(scheme, brief.concerns.look_alikes, kind, 1).is_empty()
  })

  (scheme.checks.map(check => Int(check.modulus)), missed)
}

test "single mistakes and swaps take one check, with the first odd modulus that's large enough" {
  size = each(2..=36)
  modulus = if size % 2 == 1 { size } else { size + 1 }
  expect outcome(brief_for(size, 12, ["single", "swap"])) == ([modulus], [])
}

test "a second check is added only when one can't do" {
  expect outcome(brief_for(10, 10, ["single"])) == ([10], [])
  expect outcome(brief_for(10, 10, ["single", "any-swap"])) == ([11], [])
  expect outcome(brief_for(10, 11, ["single", "any-swap"])) == ([13], [])
  expect outcome(brief_for(10, 12, ["all"])) == ([11, 11], [])
  expect outcome(brief_for(32, 12, ["all"])) == ([37, 37], [])
}

test "other kinds are caught too where that costs nothing" {
  scheme = design(brief_for(36, 12, ["single", "swap"]))
  kind = each(Kind.jump_swap, Kind.any_swap, Kind.twin, Kind.jump_twin)
  expect weaknesses(scheme, LookAlikes { groups: [] }, kind, 1).is_empty()
}

test "two checks catch nearby mistakes with an even modulus" {
  brief = brief_for(10, 20, ["single", "swap", "jump-swap", "twin", "jump-twin"])
  expect outcome(Brief { ..brief, modulus: 10 }) == ([10, 10], [])
}

test "when not everything can be caught, the kind that's listed first wins" {
  single_first = brief_for(10, 8, ["single", "swap"])
  swap_first = brief_for(10, 8, ["swap", "single"])
  expect outcome(Brief { ..single_first, check_count: 1, modulus: 10 }) == ([10], [:swap])
  expect outcome(Brief { ..swap_first, check_count: 1, modulus: 10 }) == ([10], [:single])
  expect outcome(Brief { ..brief_for(10, 8, ["double", "single", "swap"]), check_count: 1 })
    == ([11], [:double])
}

test "single mistakes aren't given up for swaps that are missed anyway" {
  brief = brief_for(10, 8, ["any-swap", "single"])
  expect outcome(Brief { ..brief, check_count: 1, modulus: 10 }) == ([10], [:any_swap])
}

test "a kind is only missed if it can't be had along with the earlier ones that are caught" {
  set_time_limit(120s)
  (size, length, modulus) = each((10, 8, 10), (10, 16, 11), (6, 5, 6), (4, 10, 4))
  check_count = if size == 4 { 2 } else { 1 }
  labels = Kind.all.map(kind => "{kind.label}")
  names: List<Text> = [each(labels), each(labels), each(labels)]
  brief = Brief { ..brief_for(size, length, names, ["02"]), check_count, modulus }
  (_, missed) = outcome(brief)

  var caught = List<Kind>()
  for kind in brief.concerns.kinds {
    if not missed.has(kind) {
      caught.push(kind)
      continue
    }

    fewer = Brief { ..brief, concerns: Concerns { ..brief.concerns, kinds: caught + [kind] } }
    expect not outcome(fewer).1.is_empty()
  }
}

test "look-alikes can be caught where other single mistakes can't" {
  brief = brief_for(10, 8, ["swap"], ["17", "068"])
  expect outcome(Brief { ..brief, check_count: 1, modulus: 10 }) == ([10], [])
}

test "the shortest code has one check, and the largest modulus works" {
  expect design(brief_for(10, 2, ["all"])).checks.size == 1
  expect outcome(Brief { ..brief_for(10, 4, ["single"]), check_count: 2, modulus: 1_000_000_000 })
    == ([1_000_000_000, 1_000_000_000], [])
}

test "a modulus of 97 leaves more codes than the one that's all zeros" {
  scheme = design(Brief { ..brief_for(10, 10, ["all"]), modulus: 97 })
  expect solutions(scheme, List.filled(10, Slot.unknown), 1000).size == 1000
}

test "small weights are kept where they leave enough codes, since they catch more" {
  expect outcome(Brief { ..brief_for(16, 24, ["all"]), modulus: 100 }) == ([100, 100], [])
}

// Counts the valid codes, by how many ways there are to reach each pair of remainders.
fn count_valid(scheme: Scheme) -> Int {
  (first, last) = (scheme.first_check(), scheme.last_check())
  var ways = Map.of_pairs([((0, 0), 1)])
  for at in 0..scheme.length {
    var next = Map<(Int, Int), Int>()
    for (a, b), count in ways {
      for value in 0..scheme.alphabet.size() {
        sums = (a + first.weights[at] * value, b + last.weights[at] * value)
        next.get_or_insert((sums.0 % first.modulus, sums.1 % last.modulus), 0) += count
      }
    }

    ways = next
  }

  ways[(0, 0)]
}

test "a design has at least half of the codes that its moduli leave room for" {
  set_time_limit(120s)
  (size, length) = each((4, 16), (10, 8), (10, 12), (36, 8))
  (check_count, modulus) = each(
    (1, size + 1),
    (1, 2 * size),
    (1, 97),
    (1, 1000),
    (1, 10_007),
    (2, size + 1),
    (2, 2 * size - 1),
    (2, 2 * size),
    (2, 97),
    (2, 100),
  )

  names: List<Text> = [each("single", "all")]
  scheme = design(Brief { ..brief_for(size, length, names), check_count, modulus })
  expect 2 * count_valid(scheme) >= size.pow(length) / modulus.pow(check_count)
}
