import shlex
import server/scenarios { run_command, write_file }
import ./fixtures { ean, isbn, no, refused, verdict_lines }
import ./main { with_tool }
import ./mistakes { Kind }
import ./samples { Digit, Sample, valid_codes }
import ./slips { Slip, slips_among, slips_between }

const six = `
  {"alphabet": "0-5", "mistakes": ["single", "swap"],
    "checks": [{"modulus": 6, "weights": [3, 2, 1]}]}
  `

const six_heading = """
  Alphabet: 012345
  Length: 3, with 1 check character at the end
  Modulus 6, weights 3 2 1

  """

test "audit finds the known weakness of grocery codes" with scenarios {
  with_tool(() => {
    expect run_command("audit ean --limit 2") == no("""
      Alphabet: 0123456789
      Length: 8, with 1 check character at the end
      Modulus 10, weights 3 1 3 1 3 1 3 1

      single (one wrong character): caught
      swap (ab typed as ba): NOT caught
        at   such as   shift  meant     typed     common divisor
        1,2  05 -> 50  +5,-5  05000005  50000005  gcd(2, 10) = 2
        2,3  05 -> 50  +5,-5  00500005  05000005  gcd(2, 10) = 2
        There are more. Raise --limit to see them.

      """)
    expect not run_command("audit ean --limit 7").stdout.contains("There are more")
  })
}

test "audit lists every shift that a common divisor hides" with scenarios {
  with_tool(() => {
    write_file("six", six)
    expect run_command("audit six") == no("""
      {six_heading}
      single (one wrong character): NOT caught
        at  such as  shift  meant  typed  common divisor
        1   0 -> 2   +2     000    200    gcd(3, 6) = 3
        1   0 -> 4   +4     000    400    gcd(3, 6) = 3
        2   0 -> 3   +3     000    030    gcd(2, 6) = 2
      swap (ab typed as ba): caught

      """)
  })
}

test "audit examines the kinds and look-alikes that it's asked to" with scenarios {
  with_tool(() => {
    expect run_command("audit isbn --mistakes any-swap,twin,double --limit 1") == no("""
      Alphabet: 0123456789
      Length: 10, with 1 check character at the end
      Modulus 11, weights 10 9 8 7 6 5 4 3 2 1

      any-swap (any two characters exchanged): caught
      twin (aa typed as bb): NOT caught
        at   such as   shift  meant       typed       common divisor
        5,6  00 -> 11  +1,+1  0000000000  0000110000  gcd(11, 11) = 11
        There are more. Raise --limit to see them.
      double (any two wrong characters): NOT caught
        at   such as   shift  meant       typed
        1,2  06 -> 10  +1,-6  0600000001  1000000001
        There are more. Raise --limit to see them.

      """)
    expect run_command("audit norway").exit_code == 0

    write_file("nines", ean.replace("10", "9").replace("3,", "1,"))
    expect run_command("audit nines --mistakes look-alike --look-alikes 17,38").exit_code == 0
    expect run_command("audit nines --mistakes look-alike --look-alikes 17,089").stdout
      .contains("\n  8   0 -> 9   +9     00000000  00000009  gcd(1, 9) = 1\n")
    expect run_command("audit ean --mistakes look-alike")
      == refused("say which characters look alike, as in --look-alikes 0O,8B")
  })
}

test "look-alikes that audit is given are examined after the kinds that it's given" with scenarios {
  with_tool(() => {
    write_file("six", six)
    expect run_command("audit six --mistakes double --look-alikes 02,15 --limit 1") == no("""
      {six_heading}
      double (any two wrong characters): NOT caught
        at   such as   shift  meant  typed
        1,2  03 -> 20  +2,-3  030    200
        There are more. Raise --limit to see them.
      look-alike (one character read as its look-alike): NOT caught
        at  such as  shift  meant  typed  common divisor
        1   0 -> 2   +2     000    200    gcd(3, 6) = 3
        There are more. Raise --limit to see them.

      """)
  })
}

test "audit examines the scheme's own mistakes, unless it's given others" with scenarios {
  with_tool(() => {
    write_file("own", isbn.replace(`"checks"`, `"mistakes": ["twin", "jump-swap"], "checks"`))
    own = run_command("audit own")
    expect own.exit_code == 1
    expect verdict_lines(own)
      == ["twin (aa typed as bb): NOT caught", "jump-swap (abc typed as cba): caught"]

    others = run_command("audit own --mistakes 'swap, single'")
    expect others.exit_code == 0
    expect verdict_lines(others)
      == ["swap (ab typed as ba): caught", "single (one wrong character): caught"]
  })
}

test "a second list of look-alikes doesn't replace the first" with scenarios {
  with_tool(() => {
    write_file("nines", ean.replace("10", "9").replace("3,", "1,"))
    result = run_command("audit nines --mistakes look-alike --look-alikes 09 --look-alikes 17")
    expect verdict_lines(result)
      == ["look-alike (one character read as its look-alike): NOT caught"]
    expect result.exit_code == 1
  })
}

// Returns the slip that a row of an audit shows, and checks its cells against its two codes.
fn read_row(sample: Sample, kind: Kind, groups: [List<Int>], line: Str) -> Slip {
  cells = line.words().list()
  (meant, typed) = (sample.values(cells[5]), sample.values(cells[6]))
  valid = valid_codes(sample.scheme())
  expect valid.has(meant) and valid.has(typed)

  changed = List.filled_by(meant.size, at => at).filter(at => meant[at] != typed[at])
  moves = changed.map(at => typed[at] - meant[at])
  expect cells[0] == changed.map(at => "{at + 1}").join(",")
  expect sample.values(cells[1]) == changed.map(at => meant[at])
  expect sample.values(cells[3]) == changed.map(at => typed[at])
  expect cells[4] == moves.map(move => "{if move > 0 { "+" } else { "" }}{move}").join(",")

  // The factor is how much a check's sum changes for each 1 that the first value moves.
  divisors = sample.scheme().checks.map(check => {
    change = changed.sum(at => check.weights[at] * (typed[at] - meant[at]))
    factor = (change / moves[0]).abs()
    "gcd({factor}, {check.modulus}) = {factor.gcd(check.modulus)}"
  })

  expect cells[7..].join(" ") == if kind == :double { "" } else { divisors.join(", ") }

  slips = slips_between(meant, typed, groups).filter(slip => slip.kind == kind)
  expect slips.size == 1
  slips[0]
}

test "audit prints what comparing every two valid codes finds" (
  sample: Sample,
  asked: (Kind, Kind),
  alike: Digit,
  fewer: Digit,
) with scenarios {
  set_time_limit(120s)
  scheme = sample.scheme()
  groups: List<List<Int>> = [[0, 1 + alike % (scheme.alphabet.size() - 1)]]
  expected = slips_among(valid_codes(scheme), groups).keys()
  kinds = Set.of([asked.0, asked.1, Kind.look_alike]).keys()
  limit = fewer + 1
  options = "--mistakes {asked.0.label},{asked.1.label} --look-alikes {shlex.quote(sample.spell(groups[0]))}"

  with_tool(() => {
    write_file("sample", sample.file())
    result = run_command("audit sample {options} --limit {limit}")
    expect result.exit_code == if expected.any(slip => kinds.has(slip.kind)) { 1 } else { 0 }

    lines = (result.stdout.cut_text("\n\n").1 else "").lines()
    var next = 0
    for kind in kinds {
      passing = expected.filter(slip => slip.kind == kind)
      word = if passing.is_empty() { "caught" } else { "NOT caught" }
      expect lines[next] == "{kind.label} ({kind.meaning}): {word}"
      next += 1
      if passing.is_empty() { continue }

      expect lines[next].words().list()[..6] == ["at", "such", "as", "shift", "meant", "typed"]
      rows = lines[next + 1..][..min(passing.size, limit)]
      shown = Set.of(rows.map(line => read_row(sample, kind, groups, line)))
      expect shown.size == rows.size and Set.of(passing).has_all(shown)
      next += 1 + rows.size
      if passing.size > limit {
        expect lines[next] == "  There are more. Raise --limit to see them."
        next += 1
      }
    }

    expect next == lines.size
  })
}
