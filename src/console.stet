// What the commands share: standard input and output, and the answers behind the exit codes.
import io
import system

// Each command answers a question, and the exit code gives the answer.
pub table Answer | exit_code: u8 {
  yes            | 0
  no             | 1
}

// The command couldn't answer, because of something that it was given.
pub data Refusal { message: Text }

// The most weaknesses or readings to list. The searches ask for one more than this, which has to
// fit.
pub type Limit = Int where 1 <= it < Int.max_value()

// What a function has written to standard output, for its claims.
pub spec fn stdout_lines() -> [Text] { Console.print.calls.map(call => call.args.t) }

// Handles each operand, or if there are none, each line of standard input that isn't blank.
pub fn for_each_input(operands: [Text], handle: fn(Str)) {
  for operand in operands { handle(operand) }
  if not operands.is_empty() { return }

  io.each_stdin_line(line => {
    text = line.utf8_lossy()
    if not text.is_blank() { handle(text) }
  }) catch e {
    fail Refusal { message: "{e.unquoted()}" }
  }
}

// What customers typed mustn't be able to control the terminal or add a line.
pub fn printable(typed: Str) -> Text {
  var text = ""
  for symbol in typed.trim().chars {
    text.push_char(if symbol.is_unsafe_to_print() { '\u{fffd}' } else { symbol })
  }

  text
}

pub fn warn(message: Str) { Log.line("prizecode: {system.unquoted_line(message)}") }
