// The files that the commands' tests start from, and the results that they expect.
import json
import server/scenarios { CommandResult, write_file }
import ./samples { Sample, picked, valid_codes }

// The checks on books, on groceries and on Norwegian identity numbers.
pub const isbn =
  `{"alphabet": "0-9", "checks": [{"modulus": 11, "weights": [10,9,8,7,6,5,4,3,2,1]}]}`

pub const ean = `{"alphabet": "0-9", "checks": [{"modulus": 10, "weights": [3,1,3,1,3,1,3,1]}]}`
pub const norway = `
  {"alphabet": "0-9", "checks": [
    {"modulus": 11, "weights": [3,7,6,1,8,9,4,5,2,1,0]},
    {"modulus": 11, "weights": [5,4,3,2,7,6,5,4,3,2,1]}]}
  `

// The scheme that README.md designs, without its look-alikes.
pub const caps =
  `{"alphabet": "0-9A-Z", "checks": [{"modulus": 37, "weights": [10,9,8,7,6,5,4,3,2,1]}]}`

pub fn with_look_alikes(file: Str, groups: [Text]) -> Text {
  file.replace(`"checks"`, `"look_alikes": ` + json.encode(groups) + `, "checks"`)
}

pub fn yes(stdout: Str) -> CommandResult { CommandResult { stdout } }

pub fn no(stdout: Str) -> CommandResult { CommandResult { exit_code: 1, stdout } }

pub fn refused(message: Str) -> CommandResult {
  CommandResult { exit_code: 2, stderr: "prizecode: {message}\n" }
}

pub fn verdict_lines(result: CommandResult) -> List<Text> {
  result.stdout.lines().filter(line => line.ends_with("caught")).map(line => "{line}")
}

// A line of a printed file: which valid code it has, in which case, and in which of two files.
pub data PrintedLine { pick: u16, is_other_case: Bool, is_in_june: Bool }

// Writes the files may and june, and returns their codes.
pub fn write_printed(sample: Sample, lines: [PrintedLine]) -> List<List<Int>> {
  valid = valid_codes(sample.scheme())
  var may = "", june = "\n", printed = List<List<Int>>()
  for line in lines {
    code = picked(valid, line.pick)
    edit file = if line.is_in_june { june } else { may }
    file.add("{sample.type_in(code, line.is_other_case)}\n")
    printed.push(code)
  }

  write_file("may", may)
  write_file("june", june)
  printed
}
