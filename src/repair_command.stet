// What `repair` answers, and the rules that its answer keeps.
import ./console { Answer, Limit, Refusal, printable, stdout_lines }
import ./mistakes { LookAlikes }
import ./pattern { read_pattern }
import ./printed { CodeSet }
import ./repair { repair }
import ./scheme { Scheme }
import ./typed_text {
  fits_text, fits_text_or_misread, has_unknown, is_half_legible, is_reading_of_text, is_well_formed,
}

const more_readings = "Not repaired: more readings fit than these. Raise --limit to see them."

pub fn repair_code(
  scheme: Scheme,
  printed: CodeSet?,
  forgiven: LookAlikes?,
  typed: Str,
  limit: Limit,
) -> Answer {
  // 1. Which answer it gives.

  // It answers for any code that's properly written and has a reading.
  claim every code: List<Int> {
    if is_well_formed(scheme.alphabet, typed.chars.remaining())
        and is_reading_of_text(scheme, printed, forgiven, typed, code) {
      succeeds
    }
  }

  // Unless too little of a printed code is legible, it's repaired when exactly one reading fits,
  // and only then.
  claim if succeeds and (printed is none or is_half_legible(scheme, typed)) {
    (result == :yes) == any only: List<Int> {
      every code: List<Int> {
        is_reading_of_text(scheme, printed, forgiven, typed, code) == (code == only)
      }
    }
  }

  // Nobody gets a yes for a printed code without typing at least half of its characters.
  claim if succeeds and result == :yes and printed is not none { is_half_legible(scheme, typed) }

  // 2. What a yes shows.

  // The repair is the one reading.
  claim every code: List<Int> {
    if succeeds and result == :yes and is_reading_of_text(scheme, printed, forgiven, typed, code) {
      stdout_lines() is [line] and scheme.alphabet.spells(line, code)
    }
  }

  // Whatever it gives is valid, may have been printed, and is at most one look-alike from what was
  // typed.
  claim if succeeds and result == :yes {
    stdout_lines() is [line] and any code: List<Int> {
      scheme.alphabet.spells(line, code)
        and fits_text_or_misread(scheme, printed, forgiven, typed, code)
    }
  }

  // If what's legible is right, the repair is the code that's under the cap.
  claim every code: List<Int> {
    if succeeds and result == :yes and fits_text(scheme, printed, typed, code) {
      stdout_lines() is [line] and scheme.alphabet.spells(line, code)
    }
  }

  // With a ? and no record of what was printed, that's so even if a look-alike was misread.
  claim every code: List<Int> {
    if succeeds
        and result == :yes
        and printed is none
        and has_unknown(typed.chars.remaining())
        and fits_text_or_misread(scheme, printed, forgiven, typed, code) {
      stdout_lines() is [line] and scheme.alphabet.spells(line, code)
    }
  }

  // 3. What a no shows.

  // It begins with a heading.
  claim if succeeds and result == :no {
    stdout_lines() is [heading, ..] and heading.starts_with("Not repaired: ")
  }

  // Only readings follow it.
  claim if succeeds and result == :no {
    every at in 1..stdout_lines().size {
      any code: List<Int> {
        is_reading_of_text(scheme, printed, forgiven, typed, code)
          and lists(scheme, stdout_lines()[at], code)
      }
    }
  }

  // None is left out without saying so.
  claim every code: List<Int> {
    if succeeds and result == :no and is_reading_of_text(scheme, printed, forgiven, typed, code) {
      any line in stdout_lines() { line == more_readings or lists(scheme, line, code) }
    }
  }

  pattern = read_pattern(scheme, typed) catch e {
    fail Refusal { message: "{printable(typed)}: {e}" }
  }

  match repair(scheme, printed, forgiven, pattern, limit) {
    :repaired(code) => {
      Console.print(scheme.alphabet.spell(code))
      return :yes
    }
    :too_little_legible(code) => {
      Console.print("Not repaired: too little is legible, though 1 printed code fits.")
      print_readings(scheme, [code])
    }
    :no_reading if printed is not none => Console.print("Not repaired: no printed code fits.")
    :no_reading => Console.print("Not repaired: no reading fits, so a character was misread.")
    :ambiguous(readings) => {
      // Two readings show that no code is the only one.
      prove is_reading_of_text(scheme, printed, forgiven, typed, readings[0])
        and is_reading_of_text(scheme, printed, forgiven, typed, readings[1])

      Console.print("Not repaired: {readings.size} readings fit.")
      print_readings(scheme, readings)
      prove every at, code in readings { lists(scheme, stdout_lines()[at + 1], code) }
    }
    :too_many(readings) => {
      Console.print(more_readings)
      print_readings(scheme, readings)
    }
  }

  :no
}

fn print_readings(scheme: Scheme, readings: [List<Int>]) {
  claim stdout_lines().size == readings.size,
    every at, code in readings { lists(scheme, stdout_lines()[at], code) }

  for code in readings { Console.print("  {scheme.alphabet.spell(code)}") }
}

spec fn lists(scheme: Scheme, line: Str, code: [Int]) -> Bool {
  line.starts_with("  ") and scheme.alphabet.spells(line[2..], code)
}
