// What `check` answers for each code.
import ./code_error { CodeError, require_length }
import ./console { Answer, Refusal, for_each_input, printable, stdout_lines }
import ./printed { CodeSet, may_be_printed }
import ./scheme { Scheme }

pub fn check_codes(scheme: Scheme, printed: CodeSet?, operands: [Text]) -> Answer {
  claim if succeeds { (result == :no) == (print_validity returned :no) }

  // A script may pay a prize for a yes, so there has to be a valid code behind it.
  claim if succeeds and result == :yes { print_validity returned :yes }

  var answer = Answer.yes, has_checked = false
  for_each_input(operands, typed => {
    if print_validity(scheme, printed, typed) == :no { answer = :no }
    has_checked = true
  })

  if not has_checked { fail Refusal { message: "there's no code to check" } }
  answer
}

fn print_validity(scheme: Scheme, printed: CodeSet?, typed: Str) -> Answer {
  claim (result == :yes) == any code: List<Int> {
    scheme.is_valid(code)
      and scheme.alphabet.reads_as(typed, code)
      and may_be_printed(printed, code)
  }

  claim stdout_lines() is [line] and line.ends_with(": valid") == (result == :yes)

  check_code(scheme, printed, typed) catch e {
    Console.print("{printable(typed)}: invalid, {e}")
    return :no
  }

  Console.print("{printable(typed)}: valid")
  :yes
}

fn check_code(scheme: Scheme, printed: CodeSet?, typed: Str) {
  code = read_valid_code(scheme, typed)
  if printed is some(record) and not record.has(code) { fail CodeError.never_printed }
}

pub fn read_valid_code(scheme: Scheme, typed: Str) -> List<Int> {
  claim if succeeds {
    scheme.is_valid(result) and scheme.alphabet.reads_as(typed, result)
  }

  code = scheme.alphabet.read(typed)
  require_length(code.size, scheme.length)
  if not scheme.accepts(code) { fail CodeError.fails_check }
  code
}
