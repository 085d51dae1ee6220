// The command line. This is the only module that reads or writes anything.
import cli
import io
import system
import ./codes
import ./scheme { Scheme }
import ./scheme_file

// Designs check characters for printed codes, and works out which typing mistakes they catch.
type Command =
  | check(scheme: cli.File, codes: List<Text>)     // test each code, or each line of input
  | repair(scheme: cli.File, code: Text, Listing)  // solve for smudges, written as ? or as [8B]

data Listing {
  limit: Limit = 20,  // list at most this many readings
}

type Limit = Size where it >= 1

Command is cli.Cli
Listing is cli.Cli

// Each command answers a question, and the exit code gives the answer.
table Answer | exit_code: u8 {
  yes        | 0
  no         | 1
}

// The command couldn't answer, because of something that it was given.
data Refusal { message: Text }

fn main() -> u8 {
  command = cli.read<Command>("prizecode") catch e { return cli.report(e) }
  answer = run(command) catch refusal {
    warn(refusal.message)
    return 2
  }

  answer.exit_code
}

fn run(command: Command) -> Answer {
  match command {
    :check(file, typed) => check_codes(load(file), typed)
    :repair(file, typed, listing) => repair_code(load(file), typed, listing.limit)
  }
}

fn check_codes(scheme: Scheme, operands: [Text]) -> Answer {
  var answer = Answer.yes
  for_each_input(operands, typed => {
    if objection(scheme, typed) is some(reason) {
      Console.print("{printable(typed)}: invalid, {reason}")
      answer = :no
    } else {
      Console.print("{printable(typed)}: valid")
    }
  })

  answer
}

// Says what's wrong with a code, or returns none if it's valid.
fn objection(scheme: Scheme, typed: Str) -> Text? {
  code = scheme.alphabet.read(typed) catch e { return "{e}" }
  if code.size != scheme.length { return wrong_length(code.size, scheme.length) }
  if not scheme.accepts(code) { return "it fails the check" }

  none
}

fn repair_code(scheme: Scheme, typed: Str, limit: Limit) -> Answer {
  pattern = codes.parse_pattern(scheme.alphabet, typed) catch e {
    fail Refusal { message: "{printable(typed)}: {e}" }
  }

  if pattern.size != scheme.length {
    fail Refusal { message: "{printable(typed)}: {wrong_length(pattern.size, scheme.length)}" }
  }

  match codes.repair(scheme, pattern, limit) {
    :repaired(code) => {
      Console.print(scheme.alphabet.spell(code))
      return :yes
    }
    :no_reading => Console.print("Not repaired: no reading fits, so a character was misread.")
    :ambiguous(readings) => {
      Console.print("Not repaired: {readings.size} readings fit.")
      print_readings(scheme, readings)
    }
    :too_many(readings) => {
      Console.print("Not repaired: more readings fit than these. Raise --limit to see them.")
      print_readings(scheme, readings)
    }
  }

  :no
}

fn print_readings(scheme: Scheme, readings: [List<Int>]) {
  for code in readings { Console.print("  {scheme.alphabet.spell(code)}") }
}

fn wrong_length(actual: Int, expected: Int) -> Text {
  "it has {actual.with_noun("character", "characters")} instead of {expected}"
}

fn load(file: cli.File) -> Scheme {
  bytes = io.read(file.path()) catch e { fail Refusal { message: "{e.unquoted()}" } }
  scheme_file.decode(bytes) catch e { fail Refusal { message: "{file.text()}: {e}" } }
}

// Handles each operand, or if there are none, each line of standard input that isn't blank.
fn for_each_input(operands: [Text], handle: fn(Str)) {
  for operand in operands { handle(operand) }
  if not operands.is_empty() { return }

  io.each_stdin_line(line => {
    text = line.utf8_lossy()
    if not text.is_blank() { handle(text) }
  }) catch e {
    fail Refusal { message: "{e.unquoted()}" }
  }
}

// What customers typed mustn't be able to control the terminal or add a line.
fn printable(typed: Str) -> Text {
  var text = ""
  for symbol in typed.trim().chars {
    text.push_char(if symbol.is_unsafe_to_print() { '\u{fffd}' } else { symbol })
  }

  text
}

fn warn(message: Str) { Log.line("prizecode: {system.unquoted_line(message)}") }
