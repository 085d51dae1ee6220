// What `complete` answers for each body.
import ./code_error { CodeError, require_length }
import ./completion { can_complete_every_body, completes, is_body }
import ./console { Answer, for_each_input, printable, stdout_lines, warn }
import ./scheme { Scheme }

pub fn complete_codes(scheme: Scheme, operands: [Text]) -> Answer {
  claim if succeeds { (result == :no) == (print_completion returned :no) }

  var answer = Answer.yes
  for_each_input(operands, typed => {
    if print_completion(scheme, typed) == :no { answer = :no }
  })

  answer
}

// Only finished codes go to standard output, so that it can go straight to the printer.
fn print_completion(scheme: Scheme, typed: Str) -> Answer {
  // What's printed is a valid code, and begins with the body that was typed.
  claim if result == :yes {
    stdout_lines() is [line] and any code: List<Int> {
      completes(scheme, typed, code) and scheme.alphabet.spells(line, code)
    }
  }

  // A body is skipped only if no valid code begins with it.
  claim if result == :no {
    stdout_lines().is_empty() and every code: List<Int> { not completes(scheme, typed, code) }
  }

  // Where design promised that every body can be completed, none is skipped.
  claim every body: List<Int> {
    if can_complete_every_body(scheme)
        and is_body(scheme, body)
        and scheme.alphabet.reads_as(typed, body) {
      result == :yes
    }
  }

  code = complete_code(scheme, typed) catch e {
    warn("skipped {printable(typed)}: {e}")
    return :no
  }

  Console.print(scheme.alphabet.spell(code))
  :yes
}

fn complete_code(scheme: Scheme, typed: Str) -> List<Int> {
  body = scheme.alphabet.read(typed)
  require_length(body.size, scheme.body_length())
  completion.complete(scheme, body) else fail CodeError.no_completion
}
