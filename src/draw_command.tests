import server/scenarios {
  check_all_or_nothing, check_concurrent, read_file, run_command, write_file,
}
import ./fixtures { PrintedLine, caps, no, refused, write_printed, yes }
import ./main { with_caps, with_tool }
import ./samples { Sample, completed_codes }

const tiny = `{"alphabet": "ABCD", "checks": [{"modulus": 5, "weights": [3, 2, 1]}]}`

fn sorted_lines(path: Str) -> List<Text> {
  text = read_file(path) else panic("it wasn't saved")
  expect text.ends_with("\n")
  text[..text.size - 1].split('\n').map(line => "{line}").sorted()
}

test "draw takes the very last code, and check accepts just what was drawn" with scenarios {
  left: List<Text> = ["ABD", "ACB", "BAC", "BCD", "BDB", "CBC", "CCA", "CDD", "DAB", "DCC", "DDA"]
  with_tool(() => {
    write_file("tiny", tiny)
    write_file("may", "AAA\n\nb-ba\n")
    write_file("june", "BBA")
    draw_july = "draw tiny july --printed may --printed june --count"
    expect run_command("{draw_july} 12") == no("Not drawn: 12 wanted, 11 left.\n")
    expect read_file("july") is none
    expect run_command("{draw_july} 11") == yes("Drew 11 codes.\n")
    expect sorted_lines("july") == left

    expect run_command("check tiny --printed july", input: left.join("\n"))
      == yes(left.map(code => "{code}: valid\n").join(""))
    expect run_command("check tiny --printed july AAA BBA AAB AB") == no("""
      AAA: invalid, it was never printed
      BBA: invalid, it was never printed
      AAB: invalid, it fails the check
      AB: invalid, it has 2 characters instead of 3

      """)

    expect run_command("draw tiny august --count 1 --printed may --printed july")
      == no("Not drawn: 1 wanted, 0 left.\n")
    expect run_command("draw tiny august --count 1 --printed june --printed july")
      == yes("Drew 1 code.\n")
    expect read_file("august") == "AAA\n"
  })
}

test "a printed code that complete wouldn't give doesn't use its body up" with scenarios {
  with_tool(() => {
    write_file("even", `{"alphabet": "0-3", "checks": [{"modulus": 2, "weights": [1, 1]}]}`)
    write_file("may", "02\n11\n")
    expect run_command("draw even run --count 4 --printed may")
      == no("Not drawn: 4 wanted, 3 left.\n")
  })
}

test "draw saves what trying every code finds to be left" (sample: Sample, lines: List<PrintedLine>)
    with scenarios {
  with_tool(() => {
    write_file("sample", sample.file())
    printed = write_printed(sample, lines)
    left = completed_codes(sample.scheme()).filter(code => not printed.has(code))
    command = "draw sample run --printed may --printed june --count"
    expect run_command("{command} {left.size + 1}")
      == no("Not drawn: {left.size + 1} wanted, {left.size} left.\n")
    if left.is_empty() { return }

    expect run_command("{command} {left.size}").exit_code == 0
    expect sorted_lines("run") == left.map(code => sample.spell(code)).sorted()
  })
}

test "the same command draws other codes each time" with scenarios {
  with_caps(() => {
    expect run_command("draw caps first --count 1000") == yes("Drew 1000 codes.\n")
    expect run_command("draw caps second --count 1000") == yes("Drew 1000 codes.\n")
    expect Set.of(sorted_lines("first") + sorted_lines("second")).size == 2000
  })
}

test "draw saves nothing when it refuses or gives up" with scenarios {
  with_caps(() => {
    for options in ["", "--count 0", "--count 10000001", "--count 1 --count 2", "--count 1 -h"] {
      expect run_command("draw caps run {options}").exit_code == 2
    }

    expect run_command("draw caps run --count 1 --printed absent")
      == refused("absent: no such file or folder")
    expect run_command("draw isbn run --count 1 --printed may")
      == refused("may: line 1: 'Z' isn't in the alphabet")

    write_file("sparse", caps.replace("37", "1000000000"))
    expect run_command("draw sparse run --count 1")
      == refused("gave up, since under 1% of this scheme's bodies can be completed")
    expect read_file("run") is none
  })
}

test "draw never overwrites a file, however many codes are left" with scenarios {
  with_caps(() => {
    write_file("tiny", tiny)
    name = each("may", "empty", "tiny")
    before = read_file(name)
    expect run_command("draw tiny {name} --count {each(1, 10_000_000)}") == refused(
      "{name}: it already exists. It may be the record of what was printed, so choose another name"
    )
    expect read_file(name) == before
  })
}

// A run's order is random, so these two tests look at it through other commands.
const check_run = "check tiny --printed run AAA BBA DDA"

test "of two draws for one file at once, only one is saved" with scenarios {
  with_tool(() => {
    write_file("tiny", tiny)
    write_file("may", "AAA")
    check_concurrent(
      "draw tiny run --count 13",
      each("draw tiny run --count 12 --printed may", check_run),
      reads: [check_run],
    )
  })
}

test "whatever fails, a run is saved whole or not at all" with scenarios {
  with_tool(() => {
    write_file("tiny", tiny)
    check_all_or_nothing("draw tiny run --count 13", reads: ["repair tiny ??? --printed run"])
  })
}
