// The command line. This is the only module that reads or writes files.
import cli
import io
import ./alphabet { Alphabet }
import ./audit { is_caught, weaknesses }
import ./code_error { CodeError, require_length }
import ./completion { can_complete_every_body, completes, is_body }
import ./concerns { Concerns }
import ./console { Answer, Limit, Refusal, printable, stdout_lines, warn }
import ./design { Brief, CheckCount, Length }
import ./draw { Count, is_run }
import ./mistakes { Kind, LookAlikes }
import ./printed { CodeSet, may_be_printed }
import ./repair_command { repair_code }
import ./report
import ./scheme { Modulus, Scheme }
import ./scheme_file { SchemeFile }

// Designs check characters for printed codes, and works out which typing mistakes they catch.
type Command =
  // choose the weights, and save them in a new file
  | design(scheme: cli.File, DesignOptions)
  // work out which mistakes slip through
  | audit(scheme: cli.File, AuditOptions)
  // add the check characters to each body, or to each line of input
  | complete(scheme: cli.File, bodies: List<Text>)
  // save different random codes in a new file, one on each line
  | draw(scheme: cli.File, run: cli.File, DrawOptions)
  // test each code, or each line of input
  | check(scheme: cli.File, codes: List<cli.Setting>, CheckOptions)
  // solve for smudged characters, written as ? or as [8B]
  | repair(scheme: cli.File, code: Text, RepairOptions)

data DesignOptions {
  alphabet: Text,  // the characters, with ranges, as in 0-9A-Z
  length: Length,  // of a whole code, with its check characters
  // most important first (default single,swap): single, look-alike, swap, jump-swap, any-swap,
  // twin, jump-twin, double or all
  mistakes: List<Text>,
  look_alikes: List<Text>,       // groups such as 0OQ,8B
  checks: CheckCount?,           // how many checks (default: as few as will do)
  modulus: Modulus?,             // of each check (default: as small as will do)
  limit: Limit = default_limit,  // list at most this many weaknesses of each kind
} where (checks else 1) < length, "--length has to be more than --checks"

data AuditOptions {
  mistakes: List<Text>,          // the kinds to examine, in place of the scheme's own
  look_alikes: List<Text>,       // groups such as 0OQ,8B, in place of the scheme's own
  limit: Limit = default_limit,  // list at most this many weaknesses of each kind
}

data DrawOptions {
  count: Count,             // how many codes
  printed: List<cli.File>,  // leave out the codes in these files
}

data CheckOptions {
  printed: List<cli.File>,  // accept only the codes in these files
}

data RepairOptions {
  printed: List<cli.File>,       // count only the codes in these files as readings
  misread: Bool,                 // also try a look-alike in place of one character
  limit: Limit = default_limit,  // list at most this many readings
}

const default_limit = 20

Command is cli.Cli

DesignOptions is cli.Cli {
  alphabet as "--alphabet CHARACTERS"
  mistakes as "--mistakes KINDS"
  look_alikes as "--look-alikes GROUPS"
}

AuditOptions is cli.Cli {
  mistakes as "--mistakes KINDS", look_alikes as "--look-alikes GROUPS"
}

DrawOptions is cli.Cli { printed as "--printed FILE" }
CheckOptions is cli.Cli { printed as "--printed FILE" }
RepairOptions is cli.Cli { printed as "--printed FILE" }

// The exit code gives the answer, unless the output was lost.
spec fn exits_with(is_yes: Bool, exit_code: u8) -> Bool {
  exit_code == if Stdout.flush returned :failed(_) { 2 } else if is_yes { 0 } else { 1 }
}

fn main() -> u8 {
  // A scheme or a run is never overwritten or removed.
  claim never uses files except [files.read, io.save_new]

  // An audit or a design exits with 0 only if no mistake of the kinds that it lists can pass.
  claim every print_verdicts(scheme, concerns, _) returned _ {
    exits_with(catches_all(scheme, concerns), result)
  }

  // Whatever was listed, a design never exits with 0 if one wrong character can pass.
  claim every save(_, saved) returned _ {
    result != 0 or is_caught(saved.scheme, saved.concerns.look_alikes, :single)
  }

  claim every repair_code(_, _, _, _, _) returned given { exits_with(given == :yes, result) }
  claim every complete_codes(_, _) returned given { exits_with(given == :yes, result) }
  claim every draw_run(_, _, _, _) returned given { exits_with(given == :yes, result) }
  claim every check_codes(_, _, _) returned given { exits_with(given == :yes, result) }

  command = cli.read<Command>("prizecode", reject_repeats: true, prints_help: false) catch e {
    exit_code = cli.report(e)

    // After a command and its scheme, -h may be what a customer typed, so it mustn't pass for yes.
    return if Env.args().size > 2 { 2 } else { exit_code }
  }

  answer = run(command) catch refusal {
    warn(refusal.message)
    return 2
  }

  // Otherwise a full disk could pass for the exit code of 1 that skipped bodies give.
  if Stdout.flush() is :failed(_) {
    warn("the output couldn't all be written")
    return 2
  }

  answer.exit_code
}

fn run(command: Command) -> Answer {
  // Each command goes by the printed codes that were loaded.
  claim before check_codes(_, printed, _) {
    last load_printed returned loaded and identical(loaded, printed)
  }

  claim before repair_code(_, printed, _, _, _) {
    last load_printed returned loaded and identical(loaded, printed)
  }

  // Look-alikes are forgiven exactly with --misread, and they're those in the scheme's file.
  claim before repair_code(_, _, forgiven, _, _) {
    command is :repair(_, _, options) and (forgiven is not none) == options.misread
  }

  claim before repair_code(_, _, forgiven, _, _) {
    last load returned loaded
      and if forgiven is some(look_alikes) {
        look_alikes == loaded.concerns.look_alikes and not look_alikes.groups.is_empty()
      }
  }

  claim before draw_run(_, printed, _, _) {
    last load_printed returned loaded and if loaded is some(record) { identical(record, printed) }
  }

  match command {
    :design(file, options) => design_scheme(file, options)
    :audit(file, options) => audit_scheme(load(file), options)
    :complete(file, bodies) => complete_codes(load(file).scheme, bodies)
    :draw(file, run_file, options) => {
      scheme = load(file).scheme
      draw_run(scheme, load_printed(scheme, options.printed) else Set(), options.count, run_file)
    }
    :check(file, typed, options) => {
      scheme = load(file).scheme
      if not options.printed.is_empty() { refuse_stray_files(scheme, before_dashes(typed)) }

      texts = typed.map(operand => "{operand.text()}")
      check_codes(scheme, load_printed(scheme, options.printed), texts)
    }
    :repair(file, typed, options) => {
      SchemeFile { scheme, concerns } = load(file)
      if options.misread and concerns.look_alikes.groups.is_empty() {
        fail Refusal {
          message: "{file.text()}: the scheme has no look-alikes for --misread to try",
        }
      }

      forgiven = if options.misread { some(concerns.look_alikes) } else { none }
      repair_code(scheme, load_printed(scheme, options.printed), forgiven, typed, options.limit)
    }
  }
}

fn design_scheme(file: cli.File, options: DesignOptions) -> Answer {
  // The promise about bodies, and the verdicts, are about the scheme that was saved.
  claim before report.describe_usable(described) {
    any save(_, saved) returned _ { saved.scheme == described }
  }

  claim before print_verdicts(audited, concerns, _) {
    any save(_, saved) returned _ {
      saved.scheme == audited and concerns == with_missed_single(audited, saved.concerns)
    }
  }

  brief = read_brief(options) catch e { fail Refusal { message: "{e}" } }
  scheme = design.design(brief)
  save(file, SchemeFile { scheme, concerns: brief.concerns })
  usable = report.describe_usable(scheme)
  Console.print("{report.describe(scheme)}{usable}\n")
  print_verdicts(scheme, with_missed_single(scheme, brief.concerns), options.limit)
}

// The designer has to hear that one wrong character can pass, even without having asked.
fn with_missed_single(scheme: Scheme, take concerns: Concerns) -> Concerns {
  claim result.look_alikes == old concerns.look_alikes
  claim if (old concerns.kinds).has(:single) or is_caught(scheme, result.look_alikes, :single) {
    result.kinds == old concerns.kinds
  } else {
    result.kinds == old concerns.kinds + [Kind.single]
  }

  if not weaknesses(scheme, concerns.look_alikes, :single, 1).is_empty() {
    concerns.kinds.push_unique(:single)
  }

  concerns
}

fn read_brief(options: DesignOptions) -> Brief {
  alphabet = Alphabet.parse(options.alphabet)
  names = join_lists(options.mistakes) else []
  groups = join_lists(options.look_alikes) else []
  concerns = Concerns.parse(alphabet, names, groups)
  Brief {
    alphabet,
    length: options.length,
    concerns,
    check_count: options.checks,
    modulus: options.modulus,
  }
}

fn audit_scheme(file: SchemeFile, options: AuditOptions) -> Answer {
  alphabet = file.scheme.alphabet
  names = join_lists(options.mistakes) else file.concerns.names()
  groups = join_lists(options.look_alikes) else file.concerns.groups(alphabet)
  concerns = Concerns.parse(alphabet, names, groups) catch e { fail Refusal { message: "{e}" } }
  Console.print(report.describe(file.scheme))
  print_verdicts(file.scheme, concerns, options.limit)
}

fn print_verdicts(scheme: Scheme, concerns: Concerns, limit: Limit) -> Answer {
  claim (result == :yes) == catches_all(scheme, concerns)

  // Each kind gets its own true verdict, in order.
  claim stdout_lines().size == concerns.kinds.size,
    every at, kind in concerns.kinds {
      report.tells_truth(scheme, concerns.look_alikes, kind, stdout_lines()[at])
    }

  var answer = Answer.yes
  for kind in concerns.kinds {
    verdict = report.verdict(scheme, concerns.look_alikes, kind, limit)
    if not verdict.is_caught { answer = :no }
    Console.print(verdict.text)
  }

  answer
}

spec fn catches_all(scheme: Scheme, concerns: Concerns) -> Bool {
  every kind in concerns.kinds { is_caught(scheme, concerns.look_alikes, kind) }
}

// Returns the items from every use of an option, or none if it wasn't used.
fn join_lists(lists: [Text]) -> List<Text>? {
  if lists.is_empty() { return none }
  lists.flat_map(list => list.split(',').map(item => "{item.trim()}"))
}

fn complete_codes(scheme: Scheme, operands: [Text]) -> Answer {
  claim if succeeds { (result == :no) == (print_completion returned :no) }

  var answer = Answer.yes
  for_each_input(operands, typed => {
    if print_completion(scheme, typed) == :no { answer = :no }
  })

  answer
}

// Only finished codes go to standard output, so that it can go straight to the printer.
fn print_completion(scheme: Scheme, typed: Str) -> Answer {
  // What's printed is a valid code, and begins with the body that was typed.
  claim if result == :yes {
    stdout_lines() is [line] and any code: List<Int> {
      completes(scheme, typed, code) and scheme.alphabet.spells(line, code)
    }
  }

  // A body is skipped only if no valid code begins with it.
  claim if result == :no {
    stdout_lines().is_empty() and every code: List<Int> { not completes(scheme, typed, code) }
  }

  // Where design promised that every body can be completed, none is skipped.
  claim every body: List<Int> {
    if can_complete_every_body(scheme)
        and is_body(scheme, body)
        and scheme.alphabet.reads_as(typed, body) {
      result == :yes
    }
  }

  code = complete_code(scheme, typed) catch e {
    warn("skipped {printable(typed)}: {e}")
    return :no
  }

  Console.print(scheme.alphabet.spell(code))
  :yes
}

fn complete_code(scheme: Scheme, typed: Str) -> List<Int> {
  body = scheme.alphabet.read(typed)
  require_length(body.size, scheme.body_length())
  completion.complete(scheme, body) else fail CodeError.no_completion
}

fn draw_run(scheme: Scheme, printed: CodeSet, count: Count, file: cli.File) -> Answer {
  // The one thing that's saved has the codes that were asked for, and a yes means that it was
  // saved.
  claim never uses files except [files.read, save_run]
  claim before save_run(_, alphabet, saved) {
    alphabet == scheme.alphabet and is_run(scheme, printed, count, saved)
  }

  claim if succeeds {
    if result == :yes { save_run returned _ } else { save_run never called }
  }

  // Saving would find this out too, but only after the wait, and only if there were enough codes.
  is_taken = io.exists(file.path()) catch e { fail cannot_save(e, keep_run) }
  if is_taken { fail cannot_save(io.error(file.path(), :exists), keep_run) }

  drawing = draw.draw(scheme, printed, count) catch e { fail Refusal { message: "{e}" } }
  match drawing {
    :drawn(drawn) => {
      save_run(file, scheme.alphabet, drawn)
      Console.print("Drew {count} {if count == 1 { "code" } else { "codes" }}.")
      :yes
    }
    :too_few(left) => {
      Console.print("Not drawn: {count} wanted, {left} left.")
      :no
    }
  }
}

// Leaves out those of a command's last operands that follow --, which a customer may have typed.
fn before_dashes(operands: [cli.Setting]) -> [cli.Setting] {
  args = Env.args()
  dashes = args.find_where(arg => arg == "--") else return operands
  after_count = args.size - dashes - 1

  // The scheme may follow it too.
  operands[..max(operands.size - after_count, 0)]
}

// With `--printed *.txt`, every file but the first stands as a code, and its winners would be
// "never printed".
fn refuse_stray_files(scheme: Scheme, operands: [cli.Setting]) {
  for operand in operands {
    _ = read_valid_code(scheme, operand.text()) catch _ {
      if names_file(operand) {
        advice = "this is a file and not a code, and each file needs its own --printed"
        fail Refusal { message: "{printable(operand.text())}: {advice}" }
      }
    }
  }
}

// A mistyped code may be no name at all, as when it's empty or too long, and still gets its answer.
fn names_file(operand: cli.Setting) -> Bool {
  stat = io.stat("{operand.setting()}") catch _ { return false }
  stat is some(found) and found.kind is not :folder
}

fn check_codes(scheme: Scheme, printed: CodeSet?, operands: [Text]) -> Answer {
  claim if succeeds { (result == :no) == (print_validity returned :no) }

  // A script may pay a prize for a yes, so there has to be a valid code behind it.
  claim if succeeds and result == :yes { print_validity returned :yes }

  var answer = Answer.yes, has_checked = false
  for_each_input(operands, typed => {
    if print_validity(scheme, printed, typed) == :no { answer = :no }
    has_checked = true
  })

  if not has_checked { fail Refusal { message: "there's no code to check" } }
  answer
}

fn print_validity(scheme: Scheme, printed: CodeSet?, typed: Str) -> Answer {
  claim (result == :yes) == any code: List<Int> {
    scheme.is_valid(code)
      and scheme.alphabet.reads_as(typed, code)
      and may_be_printed(printed, code)
  }

  claim stdout_lines() is [line] and line.ends_with(": valid") == (result == :yes)

  check_code(scheme, printed, typed) catch e {
    Console.print("{printable(typed)}: invalid, {e}")
    return :no
  }

  Console.print("{printable(typed)}: valid")
  :yes
}

fn check_code(scheme: Scheme, printed: CodeSet?, typed: Str) {
  code = read_valid_code(scheme, typed)
  if printed is some(record) and not record.has(code) { fail CodeError.never_printed }
}

fn read_valid_code(scheme: Scheme, typed: Str) -> List<Int> {
  claim if succeeds {
    scheme.is_valid(result) and scheme.alphabet.reads_as(typed, result)
  }

  code = scheme.alphabet.read(typed)
  require_length(code.size, scheme.length)
  if not scheme.accepts(code) { fail CodeError.fails_check }
  code
}

fn load(file: cli.File) -> SchemeFile {
  bytes = io.read(file.path()) catch e { fail Refusal { message: "{e.unquoted()}" } }
  scheme_file.decode(bytes) catch e { fail Refusal { message: "{file.text()}: {e}" } }
}

// Returns the codes in all of these files, or none if there are no files.
fn load_printed(scheme: Scheme, files: [cli.File]) -> CodeSet? {
  claim if succeeds { (result is none) == files.is_empty() }

  // It has the code of each line that was read, and no others, and a bad line is never passed over.
  claim if succeeds and result is some(loaded) {
    every code: List<Int> {
      loaded.has(code) == any read_valid_code(_, _) returned line_code { line_code == code }
    }
  }

  claim if succeeds { read_valid_code never failed }

  if files.is_empty() { return none }

  var printed: CodeSet = Set()
  for file in files {
    var line_number = 0
    io.reader(file.path()).each_line(line => {
      line_number += 1
      text = line.utf8_lossy()
      if not text.is_blank() { printed.put(read_valid_code(scheme, text)) }
    }) catch e {
      fail Refusal {
        message: match e {
          io.Error(problem) => "{problem.unquoted()}"
          else => "{file.text()}: line {line_number}: {e}"
        },
      }
    }
  }

  printed
}

fn save(file: cli.File, contents: SchemeFile) {
  // It only succeeds by writing the bytes that `scheme_reads_back` is about.
  claim if succeeds {
    any scheme_file.encode(encoded) returned text {
      encoded == contents and any io.save_new(_, written) returned _ { written == text.bytes }
    }
  }

  io.save_new(file.path(), scheme_file.encode(contents)) catch e {
    fail cannot_save(e, "Printed codes may depend on it")
  }
}

const keep_run = "It may be the record of what was printed"

fn save_run(file: cli.File, alphabet: Alphabet, drawn: [List<Int>]) {
  claim if succeeds { io.save_new returned _ }
  claim before io.save_new(_, written) {
    any text: Text { written == text.bytes and has_lines(alphabet, text, drawn) }
  }

  var text = ""
  for at, code in drawn {
    invariant has_lines(alphabet, text, drawn[..at])

    text.add("{alphabet.spell(code)}\n")
  }

  io.save_new(file.path(), text) catch e { fail cannot_save(e, keep_run) }
}

// The text has each code, spelled on a line of its own, and nothing else.
spec fn has_lines(alphabet: Alphabet, text: Str, drawn: [List<Int>]) -> Bool {
  decreases drawn.size

  last = drawn.last() else return text.is_empty()
  any earlier: Text, line: Text {
    text == "{earlier}{line}\n"
      and alphabet.spells(line, last)
      and has_lines(alphabet, earlier, drawn[..drawn.size - 1])
  }
}

fn cannot_save(problem: io.Error, why_keep: Str) -> Refusal {
  advice = if problem.reason is :exists { ". {why_keep}, so choose another name" } else { "" }
  Refusal { message: "{problem.unquoted()}{advice}" }
}

// Handles each operand, or if there are none, each line of standard input that isn't blank.
fn for_each_input(operands: [Text], handle: fn(Str)) {
  for operand in operands { handle(operand) }
  if not operands.is_empty() { return }

  io.each_stdin_line(line => {
    text = line.utf8_lossy()
    if not text.is_blank() { handle(text) }
  }) catch e {
    fail Refusal { message: "{e.unquoted()}" }
  }
}
