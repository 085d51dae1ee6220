// The tests of what several commands share. Each command's own are in NAME_command.tests.
import shlex
import server/scenarios { CommandResult, run_command, write_file }
import ./fixtures { caps, ean, isbn, no, norway, refused, with_look_alikes, yes }
import ./samples { Digit, Sample, valid_codes }

// Runs the real main on a simulated machine that has the schemes isbn, ean and norway.
pub fn with_tool(scene: fn()) {
  files = [("isbn", isbn), ("ean", ean), ("norway", norway)]
  scenarios.run(main, autostart: false, files: files.map(x => (x.0, x.1.bytes)), scene)
}

// Adds the scheme caps, the same with README.md's look-alikes as alike, and three printed files.
pub fn with_caps(scene: fn()) {
  with_tool(() => {
    write_file("caps", caps)
    write_file("alike", with_look_alikes(caps, ["0OQ", "1I", "8B"]))
    write_file("may", "Z9Z8Y7X6W1\nSUMMER027S\nK7Q2M9XB4G\n")
    write_file("june", "4HT5N2P8DJ\nk7q2m-9xb4g\n")
    write_file("empty", "")
    scene()
  })
}

test "a customer who types -h, or nothing, doesn't get a yes" with scenarios {
  with_tool(() => {
    expect run_command("{each("check", "repair")} isbn {each("-h", "--help")}").exit_code == 2
    expect run_command("check isbn --", input: "") == refused("there's no code to check")
    expect run_command("check isbn", input: " \n") == refused("there's no code to check")

    expect run_command("check isbn -- -h") == no("-h: invalid, 'h' isn't in the alphabet\n")
    expect run_command(each("--help", "check --help", "help repair")).exit_code == 0
  })
}

test "whatever a customer types, it takes a code to get a yes" (dashes: Digit, picks: List<Digit>)
    with scenarios {
  // Too few of these are digits to make a code.
  pieces = ["h", "help", "limit", "version", "completions", "=", "bash", "1", "-", " ", "\n", "?"]
  typed = "-".repeat(dashes % 3) + picks.first_items(3).map(pick => pieces[pick]).join("")
  with_tool(() => {
    expect run_command("check isbn {shlex.quote(typed)}", input: "").exit_code is 1 | 2
    expect run_command("check isbn", input: typed).exit_code is 1 | 2
    expect run_command("repair isbn {shlex.quote(typed)}").exit_code is 1 | 2
  })
}

fn expect_bad_scheme(text: Str, message: Str) {
  write_file("bad", text)
  expect run_command("check bad 00") == refused("bad: {message}")
}

test "a scheme that's missing or malformed is refused" with scenarios {
  with_tool(() => {
    expect run_command("check absent 00") == refused("absent: no such file or folder")
    expect_bad_scheme(isbn.replace("0-9", "0-90"), "the alphabet has '0' twice")
    expect_bad_scheme(`{"alphabet": "01", "checks": []}`, "a scheme has one or two checks")
    expect_bad_scheme(norway.replace(",0]", "]"), "the checks have different numbers of weights")
    expect_bad_scheme(
      ean.replace("3,1,3,1,3,1,3,", ""),
      "a code needs at least one character besides its check characters",
    )
    expect_bad_scheme(
      ean.replace("[3", "[{"1,".repeat(993)}3"),
      "a code has at most 1000 characters",
    )
    expect_bad_scheme(isbn.replace("11", "1"), `"checks[0].modulus": must be 2 to 1000000000`)
  })
}

test "complete and check print what trying every code finds" (
  sample: Sample,
  lines: [[Digit; 5]; 4],
  is_other_case: Bool,
) with scenarios {
  scheme = sample.scheme()
  valid = valid_codes(scheme)
  var bodies = "", completed = yes(""), codes = "", checked = yes("")
  for digits in lines {
    code = List.filled_by(scheme.length, at => digits[at] % scheme.alphabet.size())
    body = code[..scheme.length - scheme.checks.size]
    bodies.add("{sample.type_in(body, is_other_case)}\n")
    if valid.first_where(other => other[..body.size] == body) is some(first) {
      completed.stdout.add("{sample.spell(first)}\n")
    } else {
      completed.exit_code = 1
      completed.stderr.add(
        "prizecode: skipped {sample.type_in(body, is_other_case)}: no check characters fit it\n"
      )
    }

    typed = sample.type_in(code, is_other_case)
    codes.add("{typed}\n")
    checked.stdout.add(
      "{typed}: {if valid.has(code) { "valid" } else { "invalid, it fails the check" }}\n"
    )
    if not valid.has(code) { checked.exit_code = 1 }
  }

  with_tool(() => {
    write_file("sample", sample.file())
    expect run_command("complete sample", input: bodies) == completed
    expect run_command("check sample", input: codes) == checked
    expect run_command("complete sample {shlex.join(bodies.lines())}") == completed
    expect run_command("check sample {shlex.join(codes.lines())}") == checked
    expect run_command("check sample", input: completed.stdout).exit_code
      == if completed.stdout.is_empty() { 2 } else { 0 }
  })
}

test "input that isn't UTF-8 is never taken for a character" with scenarios {
  with_tool(() => {
    garbled = concat(["03064061", [0xff]])
    expect run_command("complete isbn", input: garbled) == CommandResult {
      exit_code: 1,
      stderr: "prizecode: skipped 03064061\u{fffd}: '\u{fffd}' isn't in the alphabet\n",
    }

    expect_bad_scheme(isbn.replace("0-9", "0-9\u{fffd}"), "'\u{fffd}' can't be in an alphabet")
  })
}

test "a line of a printed file is read as check reads one" with scenarios {
  untidy = "\u{feff}summer 027s\r\n \t\r\n\nK7Q2M\u{a0}9XB4G"
  with_caps(() => {
    write_file("untidy", untidy)
    expect run_command("check caps", input: untidy).exit_code == 0
    expect run_command("check caps --printed untidy SUMMER027S K7Q2M9XB4G").exit_code == 0
  })
}

test "a printed file that's missing or wrong is refused before any answer" with scenarios {
  command = "check caps SUMMER027S --printed may --printed"
  with_caps(() => {
    expect run_command("{command} absent") == refused("absent: no such file or folder")
    expect run_command("{command} .").exit_code == 2

    write_file("bad", "SUMMER027S\n\nSUMMRE027S\n")
    expect run_command("{command} bad") == refused("bad: line 3: it fails the check")
    write_file("bad", "-\n")
    expect run_command("{command} bad") == refused("bad: line 1: it has 0 characters instead of 10")
    write_file("bad", concat(["\r\nSUMMER027S", [0xff]]))
    expect run_command("{command} bad") == refused("bad: line 2: '\u{fffd}' isn't in the alphabet")
  })
}

test "no command answers as if a second printed file weren't there" with scenarios {
  command = each(
    "check caps --printed may june",
    "check --printed may june caps",
    "repair caps --printed may june",
    "repair --printed may june caps",
    "draw caps --count 1 --printed may june",
  )

  with_caps(() => {
    result = run_command("{command} {each("", "4HT5N2P8DJ")}")
    expect result.exit_code == 2 and result.stdout.is_empty()
  })
}
