import server/scenarios { check_all_or_nothing, check_concurrent, read_file, run_command }
import ./fixtures { isbn, no, refused, verdict_lines, yes }
import ./main { with_tool }
import ./mistakes { Kind }
import ./samples { Digit, valid_codes }
import ./scheme_file
import ./slips { slips_among }

test "a designed scheme is saved, and the other commands use it" with scenarios {
  heading = """
    Alphabet: 0123456789ABCDEFGHIJKLMNOPQRSTUVWXYZ
    Length: 8, with 1 check character at the end
    Modulus 37, weights 8 7 6 5 4 3 2 1

    """
  share = "About 97% of random bodies can be completed. No check characters fit the rest.\n"
  verdicts = """

    single (one wrong character): caught
    swap (ab typed as ba): caught
    look-alike (one character read as its look-alike): caught

    """
  with_tool(() => {
    expect run_command("design eight --alphabet 0-9A-Z --length 8 --look-alikes 0OQ,8B")
      == yes(heading + share + verdicts)
    expect run_command("audit eight") == yes(heading + verdicts)

    // 8 * 1 + 7 * 11 + 26 = 3 * 37, where B stands for 11 and Q for 26.
    expect run_command("complete eight 1b00000") == yes("1B00000Q\n")
    expect run_command("check eight 1800000Q").exit_code == 1
    expect run_command("repair eight 1?00-000q") == yes("1B00000Q\n")
  })
}

test "a prime alphabet is its own modulus, and the scheme stays as it was saved" with scenarios {
  with_tool(() => {
    expect run_command("design pin --alphabet 0-6 --length 4") == yes("""
      Alphabet: 0123456
      Length: 4, with 1 check character at the end
      Modulus 7, weights 6 3 2 1
      Every body can be completed.

      single (one wrong character): caught
      swap (ab typed as ba): caught

      """)

    saved = read_file("pin")
    expect run_command("design pin --alphabet 0-9 --length 6")
      == refused("pin: it already exists. Printed codes may depend on it, so choose another name")
    expect read_file("pin") == saved
  })
}

test "a design that misses something says so, and is still saved" with scenarios {
  with_tool(() => {
    result = run_command("design tens --alphabet 0-9 --length 6 --checks 1 --modulus 10")
    expect result.exit_code == 1
    expect result.stdout.contains("Every body can be completed.\n")
    expect result.stdout.contains("swap (ab typed as ba): NOT caught\n")
    expect run_command("audit tens").exit_code == 1
  })
}

test "a design that lets one wrong character through says so, even unasked" with scenarios {
  with_tool(() => {
    expect run_command("design pins --alphabet 0-9 --length 4 --mistakes any-swap,double") == no("""
      Alphabet: 0123456789
      Length: 4, with 2 check characters at the end
      Modulus 10, weights 2 1 1 0
      Modulus 10, weights 4 1 0 1
      Every body can be completed.

      any-swap (any two characters exchanged): caught
      double (any two wrong characters): caught
      single (one wrong character): NOT caught
        at  such as  shift  meant  typed  common divisor
        1   0 -> 5   +5     0000   5000   gcd(2, 10) = 2, gcd(4, 10) = 2

      """)

    // The file keeps just what was listed, so its audit doesn't mention single.
    expect run_command("audit pins").exit_code == 0

    swaps = run_command("design swaps --alphabet 0-9A-Z --length 10 --mistakes swap")
    expect swaps.exit_code == 1
    expect verdict_lines(swaps)
      == ["swap (ab typed as ba): caught", "single (one wrong character): NOT caught"]
  })
}

test "design gives the audit's verdicts on what was listed, and on single if that's missed" (
  asked: (Kind, Kind),
  size: Digit,
  length: Digit,
  modulus: Digit?,
  fewer: Digit,
) with scenarios {
  kinds = Set.of([asked.0, asked.1]).keys()
  names = kinds.map(kind => "{kind.label}").join(",")
  var options = "--alphabet 0-{1 + size % 4} --length {2 + length % 3} --mistakes {names}"
  if kinds.has(:look_alike) { options.add(" --look-alikes 01") }
  if modulus is some(given) { options.add(" --modulus {2 + given % 6}") }

  with_tool(() => {
    designed = run_command("design new {options} --limit {fewer + 1}")
    saved = scheme_file.decode(read_file("new") else "")
    expect saved.concerns.kinds == kinds

    is_missed = slips_among(valid_codes(saved.scheme), []).any(slip => slip.kind == :single)
    shown = if is_missed { "{names},single" } else { "{names}" }
    audited = run_command("audit new --mistakes {shown} --limit {fewer + 1}")
    expect designed.stdout.cut_text("\n\n").1 == audited.stdout.cut_text("\n\n").1
    expect designed.exit_code == audited.exit_code
  })
}

// Each item either follows a comma, or starts the option again.
fn spread(option: Str, items: [(Text, Bool)]) -> Text {
  var written = ""
  for at, (item, starts_again) in items {
    written.add(if at == 0 or starts_again { " {option} {item}" } else { ",{item}" })
  }

  written
}

test "every kind and group is examined and saved, however they're spread over options" (
  asked: [(Kind, Bool); 3],
  alike: [(Digit, Bool); 3],
) with scenarios {
  names = asked.map(((kind, starts_again)) => ("{kind.label}", starts_again))
  groups = alike.map(((value, starts_again)) => ("0{1 + value % 5}", starts_again))
  options = spread("--mistakes", names) + spread("--look-alikes", groups)
  kinds = Set.of(asked.map(((kind, _)) => kind) + [Kind.look_alike]).keys()

  with_tool(() => {
    designed = run_command("design new --alphabet 0-5 --length 3 --checks 1 --modulus 3{options}")
    saved = scheme_file.decode(read_file("new") else "")
    expect saved.concerns.kinds == kinds
    expect saved.concerns.groups(saved.scheme.alphabet) == groups.map(((group, _)) => group)

    audited = run_command("audit new")
    expect verdict_lines(audited).size == kinds.size
    expect run_command("audit new{options}") == audited

    // A modulus below the alphabet's size always misses single.
    var verdicts = verdict_lines(audited)
    if not kinds.has(:single) { verdicts.push("single (one wrong character): NOT caught") }
    expect verdict_lines(designed) == verdicts
  })
}

test "where every body is promised, the saved scheme completes every one" with scenarios {
  checks = each(1, 2)
  bodies = List.filled_by(1000, number => number.zero_pad(3))
  with_tool(() => {
    options = "--alphabet 0-9 --length {3 + checks} --checks {checks} --modulus {each(7, 10)}"
    expect run_command("design new {options}").stdout.contains("\nEvery body can be completed.\n")

    result = run_command("complete new", input: bodies.join("\n"))
    expect result.exit_code == 0
    expect result.stdout.lines().map(code => "{code.first_bytes(3)}") == bodies
    expect run_command("check new", input: result.stdout).exit_code == 0
  })
}

test "a share that rounds to none or to all isn't printed as that" with scenarios {
  with_tool(() => {
    expect run_command("design few --alphabet 0-9 --length 5 --modulus 5000").stdout
      .contains("\nUnder 1% of random bodies can be completed.")
    expect run_command(
      "design most --alphabet 一-伀 --length 4 --modulus 258 --mistakes single"
    ).stdout.contains("\nOver 99% of random bodies can be completed.")
  })
}

test "design doesn't speak of bodies that can't be completed when there are none" with scenarios {
  with_tool(() => {
    result = run_command("design pairs --alphabet 01 --length 2 --modulus 3")
    expect run_command("complete pairs 0 1") == yes("00\n11\n")
    expect result.stdout.lines()[3]
      == "All 10,000 random bodies that were tried can be completed, but that's no promise for others."
  })
}

test "design refuses a bad brief, and saves nothing" with scenarios {
  with_tool(() => {
    expect run_command("design new --alphabet 0-9? --length 6")
      == refused("'?' can't be in an alphabet")
    expect run_command("design new --alphabet 0-9 --length 6 --look-alikes 0O")
      == refused("'O' isn't in the alphabet")
    expect run_command("design new --alphabet 0 --length 6")
      == refused("an alphabet needs at least two characters")
    expect run_command("design new --alphabet 9-0 --length 6")
      == refused("the range 9-0 runs backward")
    expect run_command("design new --alphabet A-Z --length 6 --look-alikes Oo")
      == refused("the look-alikes 'Oo' need two different characters")
    expect run_command("design new --alphabet 0-9 --alphabet A-Z --length 6")
      == refused("--alphabet was given twice (see --help)")
    for options in [
      "1", "1001", "2 --checks 2", "6 --checks 3", "6 --modulus 1", "6 --mistakes x",
    ] {
      expect run_command("design new --alphabet 0-9 --length {options}").exit_code == 2
    }

    expect read_file("new") is none
  })
}

test "design never overwrites a scheme" with scenarios {
  with_tool(() => {
    expect run_command("design isbn --alphabet 0-9 --length 6")
      == refused("isbn: it already exists. Printed codes may depend on it, so choose another name")
    expect read_file("isbn") == isbn
  })
}

test "of two designs for one file at once, only one is saved" with scenarios {
  with_tool(
    () => check_concurrent(
      "design new --alphabet 0-9 --length 6",
      each("design new --alphabet A-Z --length 5", "audit new"),
    )
  )
}

test "whatever fails, a scheme is saved whole or not at all" with scenarios {
  with_tool(() => check_all_or_nothing("design new --alphabet 0-9 --length 6", reads: [
    "audit new",
  ]))
}
