import shlex
import server/scenarios {
  CommandResult, check_all_or_nothing, check_concurrent, read_file, run_command, write_file,
}
import ./fixtures {
  PrintedLine, caps, ean, isbn, no, norway, refused, verdict_lines, with_look_alikes, write_printed,
  yes,
}
import ./mistakes { Kind }
import ./samples { Digit, Sample, completed_codes, valid_codes }
import ./slips { Slip, slips_among, slips_between }

// Runs the real main on a simulated machine that has the schemes isbn, ean and norway.
pub fn with_tool(scene: fn()) {
  files = [("isbn", isbn), ("ean", ean), ("norway", norway)]
  scenarios.run(main, autostart: false, files: files.map(x => (x.0, x.1.bytes)), scene)
}

// Adds the scheme caps, the same with README.md's look-alikes as alike, and three printed files.
pub fn with_caps(scene: fn()) {
  with_tool(() => {
    write_file("caps", caps)
    write_file("alike", with_look_alikes(caps, ["0OQ", "1I", "8B"]))
    write_file("may", "Z9Z8Y7X6W1\nSUMMER027S\nK7Q2M9XB4G\n")
    write_file("june", "4HT5N2P8DJ\nk7q2m-9xb4g\n")
    write_file("empty", "")
    scene()
  })
}

test "a customer who types -h, or nothing, doesn't get a yes" with scenarios {
  with_tool(() => {
    expect run_command("{each("check", "repair")} isbn {each("-h", "--help")}").exit_code == 2
    expect run_command("check isbn --", input: "") == refused("there's no code to check")
    expect run_command("check isbn", input: " \n") == refused("there's no code to check")

    expect run_command("check isbn -- -h") == no("-h: invalid, 'h' isn't in the alphabet\n")
    expect run_command(each("--help", "check --help", "help repair")).exit_code == 0
  })
}

test "whatever a customer types, it takes a code to get a yes" (dashes: Digit, picks: List<Digit>)
    with scenarios {
  // Too few of these are digits to make a code.
  pieces = ["h", "help", "limit", "version", "completions", "=", "bash", "1", "-", " ", "\n", "?"]
  typed = "-".repeat(dashes % 3) + picks.first_items(3).map(pick => pieces[pick]).join("")
  with_tool(() => {
    expect run_command("check isbn {shlex.quote(typed)}", input: "").exit_code is 1 | 2
    expect run_command("check isbn", input: typed).exit_code is 1 | 2
    expect run_command("repair isbn {shlex.quote(typed)}").exit_code is 1 | 2
  })
}

fn expect_bad_scheme(text: Str, message: Str) {
  write_file("bad", text)
  expect run_command("check bad 00") == refused("bad: {message}")
}

test "a scheme that's missing or malformed is refused" with scenarios {
  with_tool(() => {
    expect run_command("check absent 00") == refused("absent: no such file or folder")
    expect_bad_scheme(isbn.replace("0-9", "0-90"), "the alphabet has '0' twice")
    expect_bad_scheme(`{"alphabet": "01", "checks": []}`, "a scheme has one or two checks")
    expect_bad_scheme(norway.replace(",0]", "]"), "the checks have different numbers of weights")
    expect_bad_scheme(
      ean.replace("3,1,3,1,3,1,3,", ""),
      "a code needs at least one character besides its check characters",
    )
    expect_bad_scheme(
      ean.replace("[3", "[{"1,".repeat(993)}3"),
      "a code has at most 1000 characters",
    )
    expect_bad_scheme(isbn.replace("11", "1"), `"checks[0].modulus": must be 2 to 1000000000`)
  })
}

test "complete and check print what trying every code finds" (
  sample: Sample,
  lines: [[Digit; 5]; 4],
  is_other_case: Bool,
) with scenarios {
  scheme = sample.scheme()
  valid = valid_codes(scheme)
  var bodies = "", completed = yes(""), codes = "", checked = yes("")
  for digits in lines {
    code = List.filled_by(scheme.length, at => digits[at] % scheme.alphabet.size())
    body = code[..scheme.length - scheme.checks.size]
    bodies.add("{sample.type_in(body, is_other_case)}\n")
    if valid.first_where(other => other[..body.size] == body) is some(first) {
      completed.stdout.add("{sample.spell(first)}\n")
    } else {
      completed.exit_code = 1
      completed.stderr.add(
        "prizecode: skipped {sample.type_in(body, is_other_case)}: no check characters fit it\n"
      )
    }

    typed = sample.type_in(code, is_other_case)
    codes.add("{typed}\n")
    checked.stdout.add(
      "{typed}: {if valid.has(code) { "valid" } else { "invalid, it fails the check" }}\n"
    )
    if not valid.has(code) { checked.exit_code = 1 }
  }

  with_tool(() => {
    write_file("sample", sample.file())
    expect run_command("complete sample", input: bodies) == completed
    expect run_command("check sample", input: codes) == checked
    expect run_command("complete sample {shlex.join(bodies.lines())}") == completed
    expect run_command("check sample {shlex.join(codes.lines())}") == checked
    expect run_command("check sample", input: completed.stdout).exit_code
      == if completed.stdout.is_empty() { 2 } else { 0 }
  })
}

test "input that isn't UTF-8 is never taken for a character" with scenarios {
  with_tool(() => {
    garbled = concat(["03064061", [0xff]])
    expect run_command("complete isbn", input: garbled) == CommandResult {
      exit_code: 1,
      stderr: "prizecode: skipped 03064061\u{fffd}: '\u{fffd}' isn't in the alphabet\n",
    }

    expect_bad_scheme(isbn.replace("0-9", "0-9\u{fffd}"), "'\u{fffd}' can't be in an alphabet")
  })
}

test "audit finds the known weakness of grocery codes" with scenarios {
  with_tool(() => {
    expect run_command("audit ean --limit 2") == no("""
      Alphabet: 0123456789
      Length: 8, with 1 check character at the end
      Modulus 10, weights 3 1 3 1 3 1 3 1

      single (one wrong character): caught
      swap (ab typed as ba): NOT caught
        at   such as   shift  meant     typed     common divisor
        1,2  05 -> 50  +5,-5  05000005  50000005  gcd(2, 10) = 2
        2,3  05 -> 50  +5,-5  00500005  05000005  gcd(2, 10) = 2
        There are more. Raise --limit to see them.

      """)
    expect not run_command("audit ean --limit 7").stdout.contains("There are more")
  })
}

test "audit examines the kinds and look-alikes that it's asked to" with scenarios {
  with_tool(() => {
    expect run_command("audit isbn --mistakes any-swap,twin,double --limit 1") == no("""
      Alphabet: 0123456789
      Length: 10, with 1 check character at the end
      Modulus 11, weights 10 9 8 7 6 5 4 3 2 1

      any-swap (any two characters exchanged): caught
      twin (aa typed as bb): NOT caught
        at   such as   shift  meant       typed       common divisor
        5,6  00 -> 11  +1,+1  0000000000  0000110000  gcd(11, 11) = 11
        There are more. Raise --limit to see them.
      double (any two wrong characters): NOT caught
        at   such as   shift  meant       typed
        1,2  06 -> 10  +1,-6  0600000001  1000000001
        There are more. Raise --limit to see them.

      """)
    expect run_command("audit norway").exit_code == 0

    write_file("nines", ean.replace("10", "9").replace("3,", "1,"))
    expect run_command("audit nines --mistakes look-alike --look-alikes 17,38").exit_code == 0
    expect run_command("audit nines --mistakes look-alike --look-alikes 17,089").stdout
      .contains("\n  8   0 -> 9   +9     00000000  00000009  gcd(1, 9) = 1\n")
    expect run_command("audit ean --mistakes look-alike")
      == refused("say which characters look alike, as in --look-alikes 0O,8B")
  })
}

const six = `
  {"alphabet": "0-5", "mistakes": ["single", "swap"],
    "checks": [{"modulus": 6, "weights": [3, 2, 1]}]}
  `

const six_heading = """
  Alphabet: 012345
  Length: 3, with 1 check character at the end
  Modulus 6, weights 3 2 1

  """

test "audit lists every shift that a common divisor hides" with scenarios {
  with_tool(() => {
    write_file("six", six)
    expect run_command("audit six") == no("""
      {six_heading}
      single (one wrong character): NOT caught
        at  such as  shift  meant  typed  common divisor
        1   0 -> 2   +2     000    200    gcd(3, 6) = 3
        1   0 -> 4   +4     000    400    gcd(3, 6) = 3
        2   0 -> 3   +3     000    030    gcd(2, 6) = 2
      swap (ab typed as ba): caught

      """)
  })
}

test "look-alikes that audit is given are examined after the kinds that it's given" with scenarios {
  with_tool(() => {
    write_file("six", six)
    expect run_command("audit six --mistakes double --look-alikes 02,15 --limit 1") == no("""
      {six_heading}
      double (any two wrong characters): NOT caught
        at   such as   shift  meant  typed
        1,2  03 -> 20  +2,-3  030    200
        There are more. Raise --limit to see them.
      look-alike (one character read as its look-alike): NOT caught
        at  such as  shift  meant  typed  common divisor
        1   0 -> 2   +2     000    200    gcd(3, 6) = 3
        There are more. Raise --limit to see them.

      """)
  })
}

test "audit examines the scheme's own mistakes, unless it's given others" with scenarios {
  with_tool(() => {
    write_file("own", isbn.replace(`"checks"`, `"mistakes": ["twin", "jump-swap"], "checks"`))
    own = run_command("audit own")
    expect own.exit_code == 1
    expect verdict_lines(own)
      == ["twin (aa typed as bb): NOT caught", "jump-swap (abc typed as cba): caught"]

    others = run_command("audit own --mistakes 'swap, single'")
    expect others.exit_code == 0
    expect verdict_lines(others)
      == ["swap (ab typed as ba): caught", "single (one wrong character): caught"]
  })
}

test "a second list of look-alikes doesn't replace the first" with scenarios {
  with_tool(() => {
    write_file("nines", ean.replace("10", "9").replace("3,", "1,"))
    result = run_command("audit nines --mistakes look-alike --look-alikes 09 --look-alikes 17")
    expect verdict_lines(result)
      == ["look-alike (one character read as its look-alike): NOT caught"]
    expect result.exit_code == 1
  })
}

// Each item either follows a comma, or starts the option again.
fn spread(option: Str, items: [(Text, Bool)]) -> Text {
  var written = ""
  for at, (item, starts_again) in items {
    written.add(if at == 0 or starts_again { " {option} {item}" } else { ",{item}" })
  }

  written
}

test "every kind and group is examined and saved, however they're spread over options" (
  asked: [(Kind, Bool); 3],
  alike: [(Digit, Bool); 3],
) with scenarios {
  names = asked.map(((kind, starts_again)) => ("{kind.label}", starts_again))
  groups = alike.map(((value, starts_again)) => ("0{1 + value % 5}", starts_again))
  options = spread("--mistakes", names) + spread("--look-alikes", groups)
  kinds = Set.of(asked.map(((kind, _)) => kind) + [Kind.look_alike]).keys()

  with_tool(() => {
    designed = run_command("design new --alphabet 0-5 --length 3 --checks 1 --modulus 3{options}")
    saved = scheme_file.decode(read_file("new") else "")
    expect saved.concerns.kinds == kinds
    expect saved.concerns.groups(saved.scheme.alphabet) == groups.map(((group, _)) => group)

    audited = run_command("audit new")
    expect verdict_lines(audited).size == kinds.size
    expect run_command("audit new{options}") == audited

    // A modulus below the alphabet's size always misses single.
    var verdicts = verdict_lines(audited)
    if not kinds.has(:single) { verdicts.push("single (one wrong character): NOT caught") }
    expect verdict_lines(designed) == verdicts
  })
}

// Returns the slip that a row of an audit shows, and checks its cells against its two codes.
fn read_row(sample: Sample, kind: Kind, groups: [List<Int>], line: Str) -> Slip {
  cells = line.words().list()
  (meant, typed) = (sample.values(cells[5]), sample.values(cells[6]))
  valid = valid_codes(sample.scheme())
  expect valid.has(meant) and valid.has(typed)

  changed = List.filled_by(meant.size, at => at).filter(at => meant[at] != typed[at])
  moves = changed.map(at => typed[at] - meant[at])
  expect cells[0] == changed.map(at => "{at + 1}").join(",")
  expect sample.values(cells[1]) == changed.map(at => meant[at])
  expect sample.values(cells[3]) == changed.map(at => typed[at])
  expect cells[4] == moves.map(move => "{if move > 0 { "+" } else { "" }}{move}").join(",")

  // The factor is how much a check's sum changes for each 1 that the first value moves.
  divisors = sample.scheme().checks.map(check => {
    change = changed.sum(at => check.weights[at] * (typed[at] - meant[at]))
    factor = (change / moves[0]).abs()
    "gcd({factor}, {check.modulus}) = {factor.gcd(check.modulus)}"
  })

  expect cells[7..].join(" ") == if kind == :double { "" } else { divisors.join(", ") }

  slips = slips_between(meant, typed, groups).filter(slip => slip.kind == kind)
  expect slips.size == 1
  slips[0]
}

test "audit prints what comparing every two valid codes finds" (
  sample: Sample,
  asked: (Kind, Kind),
  alike: Digit,
  fewer: Digit,
) with scenarios {
  set_time_limit(120s)
  scheme = sample.scheme()
  groups: List<List<Int>> = [[0, 1 + alike % (scheme.alphabet.size() - 1)]]
  expected = slips_among(valid_codes(scheme), groups).keys()
  kinds = Set.of([asked.0, asked.1, Kind.look_alike]).keys()
  limit = fewer + 1
  options = "--mistakes {asked.0.label},{asked.1.label} --look-alikes {shlex.quote(sample.spell(groups[0]))}"

  with_tool(() => {
    write_file("sample", sample.file())
    result = run_command("audit sample {options} --limit {limit}")
    expect result.exit_code == if expected.any(slip => kinds.has(slip.kind)) { 1 } else { 0 }

    lines = (result.stdout.cut_text("\n\n").1 else "").lines()
    var next = 0
    for kind in kinds {
      passing = expected.filter(slip => slip.kind == kind)
      word = if passing.is_empty() { "caught" } else { "NOT caught" }
      expect lines[next] == "{kind.label} ({kind.meaning}): {word}"
      next += 1
      if passing.is_empty() { continue }

      expect lines[next].words().list()[..6] == ["at", "such", "as", "shift", "meant", "typed"]
      rows = lines[next + 1..][..min(passing.size, limit)]
      shown = Set.of(rows.map(line => read_row(sample, kind, groups, line)))
      expect shown.size == rows.size and Set.of(passing).has_all(shown)
      next += 1 + rows.size
      if passing.size > limit {
        expect lines[next] == "  There are more. Raise --limit to see them."
        next += 1
      }
    }

    expect next == lines.size
  })
}

test "a designed scheme is saved, and the other commands use it" with scenarios {
  heading = """
    Alphabet: 0123456789ABCDEFGHIJKLMNOPQRSTUVWXYZ
    Length: 8, with 1 check character at the end
    Modulus 37, weights 8 7 6 5 4 3 2 1

    """
  share = "About 97% of random bodies can be completed. No check characters fit the rest.\n"
  verdicts = """

    single (one wrong character): caught
    swap (ab typed as ba): caught
    look-alike (one character read as its look-alike): caught

    """
  with_tool(() => {
    expect run_command("design caps --alphabet 0-9A-Z --length 8 --look-alikes 0OQ,8B")
      == yes(heading + share + verdicts)
    expect run_command("audit caps") == yes(heading + verdicts)

    // 8 * 1 + 7 * 11 + 26 = 3 * 37, where B stands for 11 and Q for 26.
    expect run_command("complete caps 1b00000") == yes("1B00000Q\n")
    expect run_command("check caps 1800000Q").exit_code == 1
    expect run_command("repair caps 1?00-000q") == yes("1B00000Q\n")
  })
}

test "a prime alphabet is its own modulus, and the scheme stays as it was saved" with scenarios {
  with_tool(() => {
    expect run_command("design pin --alphabet 0-6 --length 4") == yes("""
      Alphabet: 0123456
      Length: 4, with 1 check character at the end
      Modulus 7, weights 6 3 2 1
      Every body can be completed.

      single (one wrong character): caught
      swap (ab typed as ba): caught

      """)

    saved = read_file("pin")
    expect run_command("design pin --alphabet 0-9 --length 6")
      == refused("pin: it already exists. Printed codes may depend on it, so choose another name")
    expect read_file("pin") == saved
  })
}

test "a design that misses something says so, and is still saved" with scenarios {
  with_tool(() => {
    result = run_command("design tens --alphabet 0-9 --length 6 --checks 1 --modulus 10")
    expect result.exit_code == 1
    expect result.stdout.contains("Every body can be completed.\n")
    expect result.stdout.contains("swap (ab typed as ba): NOT caught\n")
    expect run_command("audit tens").exit_code == 1
  })
}

test "a design that lets one wrong character through says so, even unasked" with scenarios {
  with_tool(() => {
    expect run_command("design pins --alphabet 0-9 --length 4 --mistakes any-swap,double") == no("""
      Alphabet: 0123456789
      Length: 4, with 2 check characters at the end
      Modulus 10, weights 2 1 1 0
      Modulus 10, weights 4 1 0 1
      Every body can be completed.

      any-swap (any two characters exchanged): caught
      double (any two wrong characters): caught
      single (one wrong character): NOT caught
        at  such as  shift  meant  typed  common divisor
        1   0 -> 5   +5     0000   5000   gcd(2, 10) = 2, gcd(4, 10) = 2

      """)

    // The file keeps just what was listed, so its audit doesn't mention single.
    expect run_command("audit pins").exit_code == 0

    swaps = run_command("design swaps --alphabet 0-9A-Z --length 10 --mistakes swap")
    expect swaps.exit_code == 1
    expect verdict_lines(swaps)
      == ["swap (ab typed as ba): caught", "single (one wrong character): NOT caught"]
  })
}

test "design gives the audit's verdicts on what was listed, and on single if that's missed" (
  asked: (Kind, Kind),
  size: Digit,
  length: Digit,
  modulus: Digit?,
  fewer: Digit,
) with scenarios {
  kinds = Set.of([asked.0, asked.1]).keys()
  names = kinds.map(kind => "{kind.label}").join(",")
  var options = "--alphabet 0-{1 + size % 4} --length {2 + length % 3} --mistakes {names}"
  if kinds.has(:look_alike) { options.add(" --look-alikes 01") }
  if modulus is some(given) { options.add(" --modulus {2 + given % 6}") }

  with_tool(() => {
    designed = run_command("design new {options} --limit {fewer + 1}")
    saved = scheme_file.decode(read_file("new") else "")
    expect saved.concerns.kinds == kinds

    is_missed = slips_among(valid_codes(saved.scheme), []).any(slip => slip.kind == :single)
    shown = if is_missed { "{names},single" } else { "{names}" }
    audited = run_command("audit new --mistakes {shown} --limit {fewer + 1}")
    expect designed.stdout.cut_text("\n\n").1 == audited.stdout.cut_text("\n\n").1
    expect designed.exit_code == audited.exit_code
  })
}

test "where every body is promised, the saved scheme completes every one" with scenarios {
  checks = each(1, 2)
  bodies = List.filled_by(1000, number => number.zero_pad(3))
  with_tool(() => {
    options = "--alphabet 0-9 --length {3 + checks} --checks {checks} --modulus {each(7, 10)}"
    expect run_command("design new {options}").stdout.contains("\nEvery body can be completed.\n")

    result = run_command("complete new", input: bodies.join("\n"))
    expect result.exit_code == 0
    expect result.stdout.lines().map(code => "{code.first_bytes(3)}") == bodies
    expect run_command("check new", input: result.stdout).exit_code == 0
  })
}

test "a share that rounds to none or to all isn't printed as that" with scenarios {
  with_tool(() => {
    expect run_command("design few --alphabet 0-9 --length 5 --modulus 5000").stdout
      .contains("\nUnder 1% of random bodies can be completed.")
    expect run_command(
      "design most --alphabet 一-伀 --length 4 --modulus 258 --mistakes single"
    ).stdout.contains("\nOver 99% of random bodies can be completed.")
  })
}

test "design doesn't speak of bodies that can't be completed when there are none" with scenarios {
  with_tool(() => {
    result = run_command("design pairs --alphabet 01 --length 2 --modulus 3")
    expect run_command("complete pairs 0 1") == yes("00\n11\n")
    expect result.stdout.lines()[3]
      == "All 10,000 random bodies that were tried can be completed, but that's no promise for others."
  })
}

test "design refuses a bad brief, and saves nothing" with scenarios {
  with_tool(() => {
    expect run_command("design new --alphabet 0-9? --length 6")
      == refused("'?' can't be in an alphabet")
    expect run_command("design new --alphabet 0-9 --length 6 --look-alikes 0O")
      == refused("'O' isn't in the alphabet")
    expect run_command("design new --alphabet 0 --length 6")
      == refused("an alphabet needs at least two characters")
    expect run_command("design new --alphabet 9-0 --length 6")
      == refused("the range 9-0 runs backward")
    expect run_command("design new --alphabet A-Z --length 6 --look-alikes Oo")
      == refused("the look-alikes 'Oo' need two different characters")
    expect run_command("design new --alphabet 0-9 --alphabet A-Z --length 6")
      == refused("--alphabet was given twice (see --help)")
    for options in [
      "1", "1001", "2 --checks 2", "6 --checks 3", "6 --modulus 1", "6 --mistakes x",
    ] {
      expect run_command("design new --alphabet 0-9 --length {options}").exit_code == 2
    }

    expect read_file("new") is none
  })
}

test "design never overwrites a scheme" with scenarios {
  with_tool(() => {
    expect run_command("design isbn --alphabet 0-9 --length 6")
      == refused("isbn: it already exists. Printed codes may depend on it, so choose another name")
    expect read_file("isbn") == isbn
  })
}

test "of two designs for one file at once, only one is saved" with scenarios {
  with_tool(
    () => check_concurrent(
      "design new --alphabet 0-9 --length 6",
      each("design new --alphabet A-Z --length 5", "audit new"),
    )
  )
}

test "whatever fails, a scheme is saved whole or not at all" with scenarios {
  with_tool(() => check_all_or_nothing("design new --alphabet 0-9 --length 6", reads: [
    "audit new",
  ]))
}

test "a line of a printed file is read as check reads one" with scenarios {
  untidy = "\u{feff}summer 027s\r\n \t\r\n\nK7Q2M\u{a0}9XB4G"
  with_caps(() => {
    write_file("untidy", untidy)
    expect run_command("check caps", input: untidy).exit_code == 0
    expect run_command("check caps --printed untidy SUMMER027S K7Q2M9XB4G").exit_code == 0
  })
}

test "a printed file that's missing or wrong is refused before any answer" with scenarios {
  command = "check caps SUMMER027S --printed may --printed"
  with_caps(() => {
    expect run_command("{command} absent") == refused("absent: no such file or folder")
    expect run_command("{command} .").exit_code == 2

    write_file("bad", "SUMMER027S\n\nSUMMRE027S\n")
    expect run_command("{command} bad") == refused("bad: line 3: it fails the check")
    write_file("bad", "-\n")
    expect run_command("{command} bad") == refused("bad: line 1: it has 0 characters instead of 10")
    write_file("bad", concat(["\r\nSUMMER027S", [0xff]]))
    expect run_command("{command} bad") == refused("bad: line 2: '\u{fffd}' isn't in the alphabet")
  })
}

test "no command answers as if a second printed file weren't there" with scenarios {
  command = each(
    "check caps --printed may june",
    "check --printed may june caps",
    "repair caps --printed may june",
    "repair --printed may june caps",
    "draw caps --count 1 --printed may june",
  )

  with_caps(() => {
    result = run_command("{command} {each("", "4HT5N2P8DJ")}")
    expect result.exit_code == 2 and result.stdout.is_empty()
  })
}

const tiny = `{"alphabet": "ABCD", "checks": [{"modulus": 5, "weights": [3, 2, 1]}]}`

fn sorted_lines(path: Str) -> List<Text> {
  text = read_file(path) else panic("it wasn't saved")
  expect text.ends_with("\n")
  text[..text.size - 1].split('\n').map(line => "{line}").sorted()
}

test "draw takes the very last code, and check accepts just what was drawn" with scenarios {
  left: List<Text> = ["ABD", "ACB", "BAC", "BCD", "BDB", "CBC", "CCA", "CDD", "DAB", "DCC", "DDA"]
  with_tool(() => {
    write_file("tiny", tiny)
    write_file("may", "AAA\n\nb-ba\n")
    write_file("june", "BBA")
    draw_july = "draw tiny july --printed may --printed june --count"
    expect run_command("{draw_july} 12") == no("Not drawn: 12 wanted, 11 left.\n")
    expect read_file("july") is none
    expect run_command("{draw_july} 11") == yes("Drew 11 codes.\n")
    expect sorted_lines("july") == left

    expect run_command("check tiny --printed july", input: left.join("\n"))
      == yes(left.map(code => "{code}: valid\n").join(""))
    expect run_command("check tiny --printed july AAA BBA AAB AB") == no("""
      AAA: invalid, it was never printed
      BBA: invalid, it was never printed
      AAB: invalid, it fails the check
      AB: invalid, it has 2 characters instead of 3

      """)

    expect run_command("draw tiny august --count 1 --printed may --printed july")
      == no("Not drawn: 1 wanted, 0 left.\n")
    expect run_command("draw tiny august --count 1 --printed june --printed july")
      == yes("Drew 1 code.\n")
    expect read_file("august") == "AAA\n"
  })
}

test "a printed code that complete wouldn't give doesn't use its body up" with scenarios {
  with_tool(() => {
    write_file("even", `{"alphabet": "0-3", "checks": [{"modulus": 2, "weights": [1, 1]}]}`)
    write_file("may", "02\n11\n")
    expect run_command("draw even run --count 4 --printed may")
      == no("Not drawn: 4 wanted, 3 left.\n")
  })
}

test "draw saves what trying every code finds to be left" (sample: Sample, lines: List<PrintedLine>)
    with scenarios {
  with_tool(() => {
    write_file("sample", sample.file())
    printed = write_printed(sample, lines)
    left = completed_codes(sample.scheme()).filter(code => not printed.has(code))
    command = "draw sample run --printed may --printed june --count"
    expect run_command("{command} {left.size + 1}")
      == no("Not drawn: {left.size + 1} wanted, {left.size} left.\n")
    if left.is_empty() { return }

    expect run_command("{command} {left.size}").exit_code == 0
    expect sorted_lines("run") == left.map(code => sample.spell(code)).sorted()
  })
}

test "the same command draws other codes each time" with scenarios {
  with_caps(() => {
    expect run_command("draw caps first --count 1000") == yes("Drew 1000 codes.\n")
    expect run_command("draw caps second --count 1000") == yes("Drew 1000 codes.\n")
    expect Set.of(sorted_lines("first") + sorted_lines("second")).size == 2000
  })
}

test "draw saves nothing when it refuses or gives up" with scenarios {
  with_caps(() => {
    for options in ["", "--count 0", "--count 10000001", "--count 1 --count 2", "--count 1 -h"] {
      expect run_command("draw caps run {options}").exit_code == 2
    }

    expect run_command("draw caps run --count 1 --printed absent")
      == refused("absent: no such file or folder")
    expect run_command("draw isbn run --count 1 --printed may")
      == refused("may: line 1: 'Z' isn't in the alphabet")

    write_file("sparse", caps.replace("37", "1000000000"))
    expect run_command("draw sparse run --count 1")
      == refused("gave up, since under 1% of this scheme's bodies can be completed")
    expect read_file("run") is none
  })
}

test "draw never overwrites a file, however many codes are left" with scenarios {
  with_caps(() => {
    write_file("tiny", tiny)
    name = each("may", "empty", "tiny")
    before = read_file(name)
    expect run_command("draw tiny {name} --count {each(1, 10_000_000)}") == refused(
      "{name}: it already exists. It may be the record of what was printed, so choose another name"
    )
    expect read_file(name) == before
  })
}

// A run's order is random, so these two tests look at it through other commands.
const check_run = "check tiny --printed run AAA BBA DDA"

test "of two draws for one file at once, only one is saved" with scenarios {
  with_tool(() => {
    write_file("tiny", tiny)
    write_file("may", "AAA")
    check_concurrent(
      "draw tiny run --count 13",
      each("draw tiny run --count 12 --printed may", check_run),
      reads: [check_run],
    )
  })
}

test "whatever fails, a run is saved whole or not at all" with scenarios {
  with_tool(() => {
    write_file("tiny", tiny)
    check_all_or_nothing("draw tiny run --count 13", reads: ["repair tiny ??? --printed run"])
  })
}
