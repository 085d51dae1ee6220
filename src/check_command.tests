import shlex
import server/scenarios { CommandResult, run_command, write_file }
import ./fixtures { PrintedLine, no, refused, write_printed, yes }
import ./main { with_caps, with_tool }
import ./samples { Digit, Sample, valid_codes }

test "check knows real codes" with scenarios {
  with_tool(() => {
    expect run_command("check isbn 0-306-40615-2") == yes("0-306-40615-2: valid\n")
    expect run_command("check ean 73513537") == yes("73513537: valid\n")
    expect run_command("check norway 15076500565") == yes("15076500565: valid\n")

    // This one passes the first check, and fails only the second.
    expect run_command("check norway 15076500566")
      == no("15076500566: invalid, it fails the check\n")
  })
}

test "check gives a reason for each line that's invalid" with scenarios {
  input = "0306406125\r\n\n030640615\n03064O6152\n\u{1b}[2J\n0306406152"
  with_tool(() => {
    expect run_command("check isbn", input: input) == no("""
      0306406125: invalid, it fails the check
      030640615: invalid, it has 9 characters instead of 10
      03064O6152: invalid, 'O' isn't in the alphabet
      \u{fffd}[2J: invalid, U+001B isn't in the alphabet
      0306406152: valid

      """)
  })
}

test "check has no answer for input that's all blank lines" with scenarios {
  with_caps(() => {
    expect run_command("check caps", input: "\n \n") == refused("there's no code to check")
  })
}

test "check accepts only printed codes, and gives its other reasons first" with scenarios {
  input = "summer-027s\n0000000000\nSUMMRE027S\nAB\n4HT5N2P8DJ\n"
  with_caps(() => {
    expect run_command("check caps --printed may --printed june", input: input) == no("""
      summer-027s: valid
      0000000000: invalid, it was never printed
      SUMMRE027S: invalid, it fails the check
      AB: invalid, it has 2 characters instead of 10
      4HT5N2P8DJ: valid

      """)
    expect run_command("check caps --printed june -- K7Q2M9XB4G") == yes("K7Q2M9XB4G: valid\n")
    expect run_command("check caps SUMMER027S --printed {each("june", "empty")}")
      == no("SUMMER027S: invalid, it was never printed\n")
  })
}

test "with printed files, check prints what trying every code finds" (
  sample: Sample,
  lines: List<PrintedLine>,
) with scenarios {
  with_tool(() => {
    write_file("sample", sample.file())
    printed = write_printed(sample, lines)
    var codes = "", checked = yes("")
    for code in valid_codes(sample.scheme()) {
      verdict = if printed.has(code) { "valid" } else { "invalid, it was never printed" }
      codes.add("{sample.spell(code)}\n")
      checked.stdout.add("{sample.spell(code)}: {verdict}\n")
      if not printed.has(code) { checked.exit_code = 1 }
    }

    expect run_command("check sample --printed may --printed june", input: codes) == checked
  })
}

fn stray_file(name: Str) -> CommandResult {
  refused("{name}: this is a file and not a code, and each file needs its own --printed")
}

test "check doesn't take a second printed file for a code" with scenarios {
  with_caps(() => {
    expect run_command("check caps --printed may june 4HT5N2P8DJ") == stray_file("june")
    expect run_command("check caps --printed may june", input: "4HT5N2P8DJ") == stray_file("june")

    // What a customer typed is never taken for a file.
    write_file("b.txt", "4HT5N2P8DJ\n")
    answers = no("b.txt: invalid, '.' isn't in the alphabet\nSUMMER027S: valid\n")
    expect run_command("check caps --printed may -- b.txt SUMMER027S") == answers
    expect run_command("check --printed may -- caps b.txt SUMMER027S") == answers
    expect run_command("check caps --printed may", input: "b.txt\nSUMMER027S") == answers
  })
}

// What may stand as a code. Some are also the names of files.
table Word       | typed: Str   | is_file: Bool | is_valid: Bool {
  winner         | "SUMMER027S" | false         | true
  valid_file     | "K7Q2M9XB4G" | true          | true
  unprinted_file | "0000000000" | true          | true
  failing_file   | "SUMMRE027S" | true          | false
  short_file     | "june"       | true          | false
  foreign_file   | "runs/b.txt" | true          | false
  mistyped       | "SUMMER027T" | false         | false
  folder         | "runs"       | false         | false
  inside_file    | "june/b"     | false         | false
  blank          | ""           | false         | false
  number         | "-3"         | false         | false
}

test "a file's name among the codes stops check, and nothing else does" (
  words: [Word; 3],
  dashes_at: Digit,
  is_printed: Bool,
) with scenarios {
  split = dashes_at % 5  // At 4, there's no --.
  var typed: List<Text> = words.map(word => shlex.quote(word.typed))
  all_typed = typed.join(" ")
  if split <= typed.size { typed.insert(split, "--") }

  command = if is_printed { "check caps --printed may" } else { "check caps" }
  stray = words.first_items(split).first_where(word => word.is_file and not word.is_valid)
  with_caps(() => {
    answers = run_command("{command} -- {all_typed}")
    expect answers.stdout.lines().size == words.size

    for word in Word.all {
      if word.is_file { write_file(word.typed, "4HT5N2P8DJ\n") }
    }

    expect run_command("{command} {typed.join(" ")}")
      == if is_printed and stray is some(word) { stray_file(word.typed) } else { answers }
  })
}
