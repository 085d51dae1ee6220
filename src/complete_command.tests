import server/scenarios { CommandResult, run_command, write_file }
import ./fixtures { yes }
import ./main { with_caps, with_tool }

test "complete adds the check characters" with scenarios {
  with_tool(() => {
    expect run_command("complete isbn 0-306-40615 000000000") == yes("0306406152\n0000000000\n")
    expect run_command("complete norway", input: "150765005\n") == yes("15076500565\n")
    expect run_command("complete ean", input: "") == yes("")
  })
}

test "complete reports each body that it skips, and goes on" with scenarios {
  with_tool(() => {
    expect run_command("complete isbn", input: "080442957\n12\n08044295X\n030640615\n")
      == CommandResult {
        exit_code: 1,
        stdout: "0306406152\n",
        stderr: """
          prizecode: skipped 080442957: no check characters fit it
          prizecode: skipped 12: it has 2 characters instead of 9
          prizecode: skipped 08044295X: 'X' isn't in the alphabet

          """,
      }
  })
}

test "complete reads bodies in any case and grouping, and passes over blank lines" with scenarios {
  with_caps(() => {
    expect run_command("complete caps", input: "summer-027\n\nWINTER037\nSPRING 100\n")
      == CommandResult {
        exit_code: 1,
        stdout: "SUMMER027S\nSPRING1004\n",
        stderr: "prizecode: skipped WINTER037: no check characters fit it\n",
      }
  })
}

test "complete gives the first code, where both characters count in both checks" with scenarios {
  with_tool(() => {
    write_file(
      "two",
      `
        {"alphabet": "0-9", "checks": [
          {"modulus": 3, "weights": [1, 2, 1, 1]},
          {"modulus": 4, "weights": [3, 1, 1, 2]}]}
        `,
    )
    expect run_command("complete two 00 17 94") == yes("0000\n1703\n9410\n")
  })
}
