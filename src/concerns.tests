import ./alphabet { Foreign }

fn parse(names: List<Text>, groups: List<Text>) -> Concerns {
  Concerns.parse(Alphabet.parse("0-9A-Z"), names, groups)
}

test "kinds keep their order, and default to single and swap" {
  expect parse([], []).kinds == [:single, :swap]
  expect parse(["twin", "jump-swap", "twin"], []).kinds == [:twin, :jump_swap]
  expect parse(["double", "all"], []).kinds
    == [:double, :single, :swap, :jump_swap, :any_swap, :twin, :jump_twin]
  expect parse(["swop"], []) fails ConcernsError.unknown_kind("swop")
}

test "look-alikes matter exactly when some are given" {
  expect parse(["swap"], ["0oQ", "8B"]) == Concerns {
    kinds: [:swap, :look_alike],
    look_alikes: LookAlikes { groups: [[0, 24, 26], [8, 11]] },
  }

  expect parse(["look-alike"], []) fails ConcernsError.no_look_alikes
  expect parse([], [each("", "O", "Oo")]) fails ConcernsError.lone_look_alike(_)
  expect parse([], [each("1|", "1-3")]) fails Foreign { .. }
}
