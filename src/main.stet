// The command line. This is the only module that reads or writes files.
import cli
import io
import ./alphabet { Alphabet }
import ./audit { is_caught }
import ./check_command { check_codes, read_valid_code }
import ./complete_command { complete_codes }
import ./concerns { Concerns }
import ./console { Answer, Limit, Refusal, printable, warn }
import ./design { Brief, CheckCount, Length }
import ./draw { Count, is_run }
import ./printed { CodeSet }
import ./repair_command { repair_code }
import ./report
import ./scheme { Modulus, Scheme }
import ./scheme_file { SchemeFile }
import ./verdicts { catches_all, print_verdicts, with_missed_single }

// Designs check characters for printed codes, and works out which typing mistakes they catch.
type Command =
  // choose the weights, and save them in a new file
  | design(scheme: cli.File, DesignOptions)
  // work out which mistakes slip through
  | audit(scheme: cli.File, AuditOptions)
  // add the check characters to each body, or to each line of input
  | complete(scheme: cli.File, bodies: List<Text>)
  // save different random codes in a new file, one on each line
  | draw(scheme: cli.File, run: cli.File, DrawOptions)
  // test each code, or each line of input
  | check(scheme: cli.File, codes: List<cli.Setting>, CheckOptions)
  // solve for smudged characters, written as ? or as [8B]
  | repair(scheme: cli.File, code: Text, RepairOptions)

data DesignOptions {
  alphabet: Text,  // the characters, with ranges, as in 0-9A-Z
  length: Length,  // of a whole code, with its check characters
  // most important first (default single,swap): single, look-alike, swap, jump-swap, any-swap,
  // twin, jump-twin, double or all
  mistakes: List<Text>,
  look_alikes: List<Text>,       // groups such as 0OQ,8B
  checks: CheckCount?,           // how many checks (default: as few as will do)
  modulus: Modulus?,             // of each check (default: as small as will do)
  limit: Limit = default_limit,  // list at most this many weaknesses of each kind
} where (checks else 1) < length, "--length has to be more than --checks"

data AuditOptions {
  mistakes: List<Text>,          // the kinds to examine, in place of the scheme's own
  look_alikes: List<Text>,       // groups such as 0OQ,8B, in place of the scheme's own
  limit: Limit = default_limit,  // list at most this many weaknesses of each kind
}

data DrawOptions {
  count: Count,             // how many codes
  printed: List<cli.File>,  // leave out the codes in these files
}

data CheckOptions {
  printed: List<cli.File>,  // accept only the codes in these files
}

data RepairOptions {
  printed: List<cli.File>,       // count only the codes in these files as readings
  misread: Bool,                 // also try a look-alike in place of one character
  limit: Limit = default_limit,  // list at most this many readings
}

const default_limit = 20

Command is cli.Cli

DesignOptions is cli.Cli {
  alphabet as "--alphabet CHARACTERS"
  mistakes as "--mistakes KINDS"
  look_alikes as "--look-alikes GROUPS"
}

AuditOptions is cli.Cli {
  mistakes as "--mistakes KINDS", look_alikes as "--look-alikes GROUPS"
}

DrawOptions is cli.Cli { printed as "--printed FILE" }
CheckOptions is cli.Cli { printed as "--printed FILE" }
RepairOptions is cli.Cli { printed as "--printed FILE" }

// The exit code gives the answer, unless the output was lost.
spec fn exits_with(is_yes: Bool, exit_code: u8) -> Bool {
  exit_code == if Stdout.flush returned :failed(_) { 2 } else if is_yes { 0 } else { 1 }
}

fn main() -> u8 {
  // A scheme or a run is never overwritten or removed.
  claim never uses files except [files.read, io.save_new]

  // An audit or a design exits with 0 only if no mistake of the kinds that it lists can pass.
  claim every print_verdicts(scheme, concerns, _) returned _ {
    exits_with(catches_all(scheme, concerns), result)
  }

  // Whatever was listed, a design never exits with 0 if one wrong character can pass.
  claim every save(_, saved) returned _ {
    result != 0 or is_caught(saved.scheme, saved.concerns.look_alikes, :single)
  }

  // The other commands exit with their answers.
  claim every repair_code(_, _, _, _, _) returned given { exits_with(given == :yes, result) }
  claim every complete_codes(_, _) returned given { exits_with(given == :yes, result) }
  claim every draw_run(_, _, _, _) returned given { exits_with(given == :yes, result) }
  claim every check_codes(_, _, _) returned given { exits_with(given == :yes, result) }

  command = cli.read<Command>("prizecode", reject_repeats: true, prints_help: false) catch e {
    exit_code = cli.report(e)

    // After a command and its scheme, -h may be what a customer typed, so it mustn't pass for yes.
    return if Env.args().size > 2 { 2 } else { exit_code }
  }

  answer = run(command) catch refusal {
    warn(refusal.message)
    return 2
  }

  // Otherwise a full disk could pass for the exit code of 1 that skipped bodies give.
  if Stdout.flush() is :failed(_) {
    warn("the output couldn't all be written")
    return 2
  }

  answer.exit_code
}

fn run(command: Command) -> Answer {
  // Each command goes by the printed codes that were loaded.
  claim before check_codes(_, printed, _) {
    last load_printed returned loaded and identical(loaded, printed)
  }

  claim before repair_code(_, printed, _, _, _) {
    last load_printed returned loaded and identical(loaded, printed)
  }

  claim before draw_run(_, printed, _, _) {
    last load_printed returned loaded and if loaded is some(record) { identical(record, printed) }
  }

  // Look-alikes are forgiven exactly with --misread, and they're those in the scheme's file.
  claim before repair_code(_, _, forgiven, _, _) {
    command is :repair(_, _, options) and (forgiven is not none) == options.misread
  }

  claim before repair_code(_, _, forgiven, _, _) {
    last load returned loaded
      and if forgiven is some(look_alikes) {
        look_alikes == loaded.concerns.look_alikes and not look_alikes.groups.is_empty()
      }
  }

  match command {
    :design(file, options) => design_scheme(file, options)
    :audit(file, options) => audit_scheme(load(file), options)
    :complete(file, bodies) => complete_codes(load(file).scheme, bodies)
    :draw(file, run_file, options) => {
      scheme = load(file).scheme
      draw_run(scheme, load_printed(scheme, options.printed) else Set(), options.count, run_file)
    }
    :check(file, typed, options) => {
      scheme = load(file).scheme
      if not options.printed.is_empty() { refuse_stray_files(scheme, before_dashes(typed)) }

      texts = typed.map(operand => "{operand.text()}")
      check_codes(scheme, load_printed(scheme, options.printed), texts)
    }
    :repair(file, typed, options) => {
      SchemeFile { scheme, concerns } = load(file)
      if options.misread and concerns.look_alikes.groups.is_empty() {
        fail Refusal {
          message: "{file.text()}: the scheme has no look-alikes for --misread to try",
        }
      }

      forgiven = if options.misread { some(concerns.look_alikes) } else { none }
      repair_code(scheme, load_printed(scheme, options.printed), forgiven, typed, options.limit)
    }
  }
}

fn design_scheme(file: cli.File, options: DesignOptions) -> Answer {
  // The promise about bodies, and the verdicts, are about the scheme that was saved.
  claim before report.describe_usable(described) {
    any save(_, saved) returned _ { saved.scheme == described }
  }

  claim before print_verdicts(audited, concerns, _) {
    any save(_, saved) returned _ {
      saved.scheme == audited and concerns == with_missed_single(audited, saved.concerns)
    }
  }

  brief = read_brief(options) catch e { fail Refusal { message: "{e}" } }
  scheme = design.design(brief)
  save(file, SchemeFile { scheme, concerns: brief.concerns })
  usable = report.describe_usable(scheme)
  Console.print("{report.describe(scheme)}{usable}\n")
  print_verdicts(scheme, with_missed_single(scheme, brief.concerns), options.limit)
}

fn read_brief(options: DesignOptions) -> Brief {
  alphabet = Alphabet.parse(options.alphabet)
  names = join_lists(options.mistakes) else []
  groups = join_lists(options.look_alikes) else []
  concerns = Concerns.parse(alphabet, names, groups)
  Brief {
    alphabet,
    length: options.length,
    concerns,
    check_count: options.checks,
    modulus: options.modulus,
  }
}

fn audit_scheme(file: SchemeFile, options: AuditOptions) -> Answer {
  alphabet = file.scheme.alphabet
  names = join_lists(options.mistakes) else file.concerns.names()
  groups = join_lists(options.look_alikes) else file.concerns.groups(alphabet)
  concerns = Concerns.parse(alphabet, names, groups) catch e { fail Refusal { message: "{e}" } }
  Console.print(report.describe(file.scheme))
  print_verdicts(file.scheme, concerns, options.limit)
}

// Returns the items from every use of an option, or none if it wasn't used.
fn join_lists(lists: [Text]) -> List<Text>? {
  if lists.is_empty() { return none }
  lists.flat_map(list => list.split(',').map(item => "{item.trim()}"))
}

fn draw_run(scheme: Scheme, printed: CodeSet, count: Count, file: cli.File) -> Answer {
  // The one thing that's saved has the codes that were asked for, and a yes means that it was
  // saved.
  claim never uses files except [files.read, save_run]
  claim before save_run(_, alphabet, saved) {
    alphabet == scheme.alphabet and is_run(scheme, printed, count, saved)
  }

  claim if succeeds {
    if result == :yes { save_run returned _ } else { save_run never called }
  }

  // Saving would find this out too, but only after the wait, and only if there were enough codes.
  is_taken = io.exists(file.path()) catch e { fail cannot_save(e, keep_run) }
  if is_taken { fail cannot_save(io.error(file.path(), :exists), keep_run) }

  drawing = draw.draw(scheme, printed, count) catch e { fail Refusal { message: "{e}" } }
  match drawing {
    :drawn(drawn) => {
      save_run(file, scheme.alphabet, drawn)
      Console.print("Drew {count} {if count == 1 { "code" } else { "codes" }}.")
      :yes
    }
    :too_few(left) => {
      Console.print("Not drawn: {count} wanted, {left} left.")
      :no
    }
  }
}

// Leaves out those of a command's last operands that follow --, which a customer may have typed.
// `cli.read` drops the -- and doesn't say where it stood, so this looks at the arguments again.
fn before_dashes(operands: [cli.Setting]) -> [cli.Setting] {
  args = Env.args()
  dashes = args.find_where(arg => arg == "--") else return operands
  after_count = args.size - dashes - 1

  // The scheme may follow it too.
  operands[..max(operands.size - after_count, 0)]
}

// With `--printed *.txt`, every file but the first stands as a code, and its winners would be
// "never printed".
fn refuse_stray_files(scheme: Scheme, operands: [cli.Setting]) {
  for operand in operands {
    _ = read_valid_code(scheme, operand.text()) catch _ {
      if names_file(operand) {
        advice = "this is a file and not a code, and each file needs its own --printed"
        fail Refusal { message: "{printable(operand.text())}: {advice}" }
      }
    }
  }
}

// A mistyped code may be no name at all, as when it's empty or too long, and still gets its answer.
fn names_file(operand: cli.Setting) -> Bool {
  stat = io.stat("{operand.setting()}") catch _ { return false }
  stat is some(found) and found.kind is not :folder
}

fn load(file: cli.File) -> SchemeFile {
  bytes = io.read(file.path()) catch e { fail Refusal { message: "{e.unquoted()}" } }
  scheme_file.decode(bytes) catch e { fail Refusal { message: "{file.text()}: {e}" } }
}

// Returns the codes in all of these files, or none if there are no files.
fn load_printed(scheme: Scheme, files: [cli.File]) -> CodeSet? {
  claim if succeeds { (result is none) == files.is_empty() }

  // It has the code of each line that was read, and no others, and a bad line is never passed over.
  claim if succeeds and result is some(loaded) {
    every code: List<Int> {
      loaded.has(code) == any read_valid_code(_, _) returned line_code { line_code == code }
    }
  }

  claim if succeeds { read_valid_code never failed }

  if files.is_empty() { return none }

  var printed: CodeSet = Set()
  for file in files {
    var line_number = 0
    io.reader(file.path()).each_line(line => {
      line_number += 1
      text = line.utf8_lossy()
      if not text.is_blank() { printed.put(read_valid_code(scheme, text)) }
    }) catch e {
      fail Refusal {
        message: match e {
          io.Error(problem) => "{problem.unquoted()}"
          else => "{file.text()}: line {line_number}: {e}"
        },
      }
    }
  }

  printed
}

fn save(file: cli.File, contents: SchemeFile) {
  // It only succeeds by writing the bytes that `scheme_reads_back` is about.
  claim if succeeds {
    any scheme_file.encode(encoded) returned text {
      encoded == contents and any io.save_new(_, written) returned _ { written == text.bytes }
    }
  }

  io.save_new(file.path(), scheme_file.encode(contents)) catch e {
    fail cannot_save(e, "Printed codes may depend on it")
  }
}

const keep_run = "It may be the record of what was printed"

fn save_run(file: cli.File, alphabet: Alphabet, drawn: [List<Int>]) {
  claim if succeeds { io.save_new returned _ }
  claim before io.save_new(_, written) {
    any text: Text { written == text.bytes and has_lines(alphabet, text, drawn) }
  }

  var text = ""
  for at, code in drawn {
    invariant has_lines(alphabet, text, drawn[..at])

    text.add("{alphabet.spell(code)}\n")
  }

  io.save_new(file.path(), text) catch e { fail cannot_save(e, keep_run) }
}

// The text has each code, spelled on a line of its own, and nothing else.
spec fn has_lines(alphabet: Alphabet, text: Str, drawn: [List<Int>]) -> Bool {
  decreases drawn.size

  last = drawn.last() else return text.is_empty()
  any earlier: Text, line: Text {
    text == "{earlier}{line}\n"
      and alphabet.spells(line, last)
      and has_lines(alphabet, earlier, drawn[..drawn.size - 1])
  }
}

fn cannot_save(problem: io.Error, why_keep: Str) -> Refusal {
  advice = if problem.reason is :exists { ". {why_keep}, so choose another name" } else { "" }
  Refusal { message: "{problem.unquoted()}{advice}" }
}
