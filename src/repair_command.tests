import shlex
import server/scenarios { CommandResult, run_command, write_file }
import ./fixtures { PrintedLine, caps, ean, no, refused, with_look_alikes, write_printed, yes }
import ./main { with_caps, with_tool }
import ./samples { Digit, Sample, SampleGroup, Smudged, Stroke, valid_codes }

const too_many = "Not repaired: more readings fit than these. Raise --limit to see them.\n"
const no_reading = "Not repaired: no reading fits, so a character was misread.\n"
const no_printed_code = "Not repaired: no printed code fits.\n"
const too_little = "Not repaired: too little is legible, though 1 printed code fits.\n"

// What repair has to print for these readings, which a test has found by trying every code. It uses
// none of the program's code or wording.
fn expected_repair(
  sample: Sample,
  smudged: Smudged,
  readings: [List<Int>],
  limit: Int,
  is_printed: Bool,
) -> CommandResult {
  listed = readings.first_items(limit).map(code => "  {sample.spell(code)}\n").join("")
  match readings {
    [] => no(if is_printed { no_printed_code } else { no_reading })
    [_] if is_printed and smudged.is_over_half() => no("{too_little}{listed}")
    [only] => yes("{sample.spell(only)}\n")
    else => if readings.size <= limit {
      no("Not repaired: {readings.size} readings fit.\n{listed}")
    } else {
      no("{too_many}{listed}")
    }
  }
}

test "repair answers only when one reading fits" with scenarios {
  with_tool(() => {
    expect run_command("repair isbn 0-306-4?615-2") == yes("0306406152\n")
    expect run_command("repair isbn 0306406152") == yes("0306406152\n")
    expect run_command("repair isbn 0[38]0640[65]152") == yes("0306406152\n")
    expect run_command("repair norway 15?765?0565") == yes("15076500565\n")
    expect run_command("repair ean 7[38]5[16]3537")
      == no("Not repaired: 2 readings fit.\n  73513537\n  78563537\n")
    expect run_command("repair ean 7[38]5[16]3537 --limit 1") == no("{too_many}  73513537\n")

    // The missing value would have to be 10.
    expect run_command("repair isbn 080442957?") == no(no_reading)
  })
}

test "a code that's typed in capitals isn't repaired to another" with scenarios {
  with_tool(() => {
    write_file("greek", `{"alphabet": "α-ω", "checks": [{"modulus": 25, "weights": [6,3,4,2,1]}]}`)
    expect run_command("repair greek Ασ?ΓΞ") == yes("ασβγξ\n")

    // Taking Σ for ς would give αςιγξ.
    expect run_command("repair greek ΑΣ?ΓΞ") == refused("ΑΣ?ΓΞ: 'Σ' isn't in the alphabet")
  })
}

test "repair refuses what isn't a pattern" with scenarios {
  with_tool(() => {
    expect run_command("repair isbn 03?") == refused("03?: it has 3 characters instead of 10")
    expect run_command("repair isbn 03X") == refused("03X: 'X' isn't in the alphabet")
    expect run_command("repair isbn 03[1")
      == refused("03[1: brackets go around the choices for one character, as in [8B]")
    expect run_command("repair isbn 030640615? --limit 0").exit_code == 2
  })
}

test "repair prints what trying every code finds" (
  sample: Sample,
  pick: u16,
  strokes: [Stroke; 5],
  fewer: Digit,
) with scenarios {
  smudged = sample.smudge(pick, strokes)
  limit = fewer + 1
  expected = expected_repair(sample, smudged, smudged.fitting, limit, is_printed: false)
  with_tool(() => {
    write_file("sample", sample.file())
    expect run_command("repair sample {shlex.quote(smudged.typed)} --limit {limit}") == expected
  })
}

test "repair counts only printed codes as readings" with scenarios {
  repair = "repair caps --printed may --printed june"
  first_three = "  4HT5N2P8DJ\n  K7Q2M9XB4G\n  SUMMER027S\n"
  with_caps(() => {
    expect run_command("{repair} K?Q?M???4G --limit 1") == yes("K7Q2M9XB4G\n")
    expect run_command("{repair} {each("SUM?ER028S", "0000000000")}") == no(no_printed_code)
    expect run_command("{repair} ?????????? --limit 3") == no("{too_many}{first_three}")
    expect run_command("{repair} ?????????? --limit 4")
      == no("Not repaired: 4 readings fit.\n{first_three}  Z9Z8Y7X6W1\n")

    expect run_command("repair caps SUMMER027S --printed empty") == no(no_printed_code)
    expect run_command("{repair} SUMMER027S --printed caps")
      == refused("caps: line 1: '\{' isn't in the alphabet")
  })
}

test "a code that's more than half smudged isn't repaired to a printed one" with scenarios {
  with_caps(() => {
    typed = each("SUMM??????", "SUMM[EF]?????", "SUMM[E]?????", "S-U-M-M-??????")
    expect run_command("repair alike {typed} --printed may") == no("{too_little}  SUMMER027S\n")
    expect run_command("repair alike SUM???O??? --misread --printed may")
      == no("{too_little}  SUMMER027S\n")

    // Exactly half may be smudged, and without --printed any number.
    expect run_command("repair alike SUMME????? --printed may") == yes("SUMMER027S\n")
    expect run_command("repair alike SUM?E?O??? --misread --printed may") == yes("SUMMER027S\n")
    expect run_command("repair alike [S][U][M][M][E]?027S") == yes("SUMMER027S\n")
  })
}

test "with printed files, repair prints what trying every code finds" (
  sample: Sample,
  lines: List<PrintedLine>,
  pick: u16,
  strokes: [Stroke; 5],
  fewer: Digit,
) with scenarios {
  smudged = sample.smudge(pick, strokes)
  limit = fewer + 1
  with_tool(() => {
    write_file("sample", sample.file())
    printed = write_printed(sample, lines)
    command = "repair sample --printed may --printed june {shlex.quote(smudged.typed)}"
    fitting = smudged.fitting.filter(code => printed.has(code))
    expect run_command("{command} --limit {limit}")
      == expected_repair(sample, smudged, fitting, limit, is_printed: true)
  })
}

test "--misread puts a look-alike in place of one character" with scenarios {
  with_caps(() => {
    expect run_command("repair alike SUMMERO27S --misread") == yes("SUMMER027S\n")
    expect run_command("repair alike K7Q2M9XB4G --misread") == yes("K7Q2M9XB4G\n")

    // Here it's the check character.
    expect run_command("repair alike --misread 80ubj-kv090") == yes("80UBJKV09O\n")

    // K7Q2M9XB4G has two of them.
    expect run_command("repair alike K702M9X84G --misread") == no(no_reading)
  })
}

test "without --misread, a look-alike isn't forgiven" with scenarios {
  with_caps(() => {
    expect run_command("repair alike SUMMERO27S") == no(no_reading)
    expect run_command("repair alike SUMMERO27S --printed may") == no(no_printed_code)
    expect run_command("check alike SUMMERO27S {each("", "--printed may")}")
      == no("SUMMERO27S: invalid, it fails the check\n")
    expect run_command("check alike SUMMERO27S --misread").exit_code == 2
  })
}

test "--misread doesn't widen brackets, and with no ? what fits as typed comes first"
    with scenarios {
  with_caps(() => {
    expect run_command("repair alike SU[MN]MERO27S --misread") == yes("SUMMER027S\n")
    expect run_command("repair alike SUMMER{each("[O]", "[OQ]")}27S --misread") == no(no_reading)
    expect run_command("repair alike SUM[3M]ERO27S {each("", "--misread")}") == yes("SUM3ERO27S\n")
  })
}

test "with --misread and a ?, what fits as typed is only one of the readings" with scenarios {
  with_caps(() => {
    expect run_command("repair alike SUM?ERO27S") == yes("SUM3ERO27S\n")
    expect run_command("repair alike SUM?ERO27S --misread")
      == no("Not repaired: 3 readings fit.\n  SUM3ERO27S\n  SUMMER027S\n  SUMNERQ27S\n")
    expect run_command("repair alike SUM?ERO27S --misread --limit 2")
      == no("{too_many}  SUM3ERO27S\n  SUMMER027S\n")
    expect run_command("repair alike SUMMER?27S --misread") == yes("SUMMER027S\n")

    // Among printed codes, what was typed still comes first.
    write_file("both", "SUMMER027S\nSUM3ERO27S\n")
    expect run_command("repair alike SUM?ERO27S --misread --printed both") == yes("SUM3ERO27S\n")
  })
}

test "--misread doesn't go from one group of look-alikes on to another" with scenarios {
  with_tool(() => {
    write_file("chain", with_look_alikes(caps, ["0O", "OQ"]))
    expect run_command("repair chain SUMMERQ27S --misread") == no(no_reading)
  })
}

test "--misread doesn't choose between two look-alikes that both fit" with scenarios {
  with_tool(() => {
    write_file("blurry", with_look_alikes(ean, ["38"]))
    write_file("one", "73513537\n")
    expect run_command("repair blurry 78513537 --misread")
      == no("Not repaired: 3 readings fit.\n  73513537\n  78513587\n  78518537\n")
    expect run_command("repair blurry 78513537 --misread --limit 1") == no("{too_many}  73513537\n")
    expect run_command("repair blurry 78513537 --misread --printed one") == yes("73513537\n")
  })
}

test "only with --printed is a swap not taken for a misread look-alike" with scenarios {
  with_caps(() => {
    expect run_command("repair alike SUMMER207S --misread") == yes("SUMMER2O7S\n")
    expect run_command("repair alike SUMMER207S --misread --printed may") == no(no_printed_code)
  })
}

test "with --misread, only printed codes count, as typed or with a look-alike" with scenarios {
  with_caps(() => {
    expect run_command("repair alike SUM?ERO27S --misread --printed may") == yes("SUMMER027S\n")
    expect run_command("repair alike SUMMERO27S --misread --printed {each("june", "empty")}")
      == no(no_printed_code)
  })
}

test "--misread is refused if the scheme has no look-alikes, whatever the code" with scenarios {
  with_caps(() => {
    typed = each("SUMMER027S", "SUMMERO27S", "SUM[", "SUMMER027S --printed absent")
    expect run_command("repair caps {typed} --misread")
      == refused("caps: the scheme has no look-alikes for --misread to try")
  })
}

test "with --misread, repair prints what trying every code finds" (
  sample: Sample,
  sample_groups: [SampleGroup; 2],
  lines: List<PrintedLine>?,
  pick: u16,
  strokes: [Stroke; 5],
  fewer: Digit,
) with scenarios {
  valid = valid_codes(sample.scheme())
  groups = sample.groups(sample_groups)
  smudged = sample.smudge(pick, strokes)
  limit = fewer + 1
  with_tool(() => {
    write_file("sample", with_look_alikes(sample.file(), groups.map(group => sample.spell(group))))
    var command = "repair sample {shlex.quote(smudged.typed)} --misread --limit {limit}"
    var allowed = copy valid
    if lines is some(some_lines) {
      printed = write_printed(sample, some_lines)
      allowed.retain(code => printed.has(code))
      command.add(" --printed may --printed june")
    }

    var fitting = allowed.filter(code => smudged.fitting.has(code))
    if fitting.is_empty() or (lines is none and smudged.typed.has('?')) {
      fitting = allowed.filter(code => {
        smudged.fitting.has(code) or smudged.is_misread(groups, code)
      })
    }

    expect run_command(command)
      == expected_repair(sample, smudged, fitting, limit, is_printed: lines is not none)
  })
}

// What design gives for an alphabet of 2,350, and for the modulus 10,007.
const wide = `
  {"alphabet": "가-딭", "checks": [
    {"modulus": 2350, "weights": [5,3,2,3,1,2,1,1,2,1,1,0]},
    {"modulus": 2350, "weights": [3,8,5,1,8,3,9,2,1,1,0,1]}]}
  `

const scattered = `
  {"alphabet": "0-9A-Z", "look_alikes": ["0OQ", "1I", "8B"], "checks": [
    {"modulus": 10007,
      "weights": [6455,9874,3218,3125,5501,7049,4964,1067,1143,8561,4225,7335,1030,6016,1,0]},
    {"modulus": 10007,
      "weights": [9141,3028,6283,4940,578,1888,2965,6552,672,9195,5360,10004,4168,7482,0,1]}]}
  `

test "smudges at the start are solved in time with a large alphabet" with scenarios {
  with_tool(() => {
    write_file("wide", wide)
    expect run_command("repair wide ??가가가가가가가가갈갋") == yes("딭딭가가가가가가가가갈갋\n")
  })
}

test "smudges at the start are solved in time with a large modulus" with scenarios {
  with_tool(() => {
    write_file("scattered", scattered)
    expect run_command("repair scattered ????0O1I8B0O1I8B --misread") == no(no_reading)
  })
}
