// The command line: its options, streams, messages and exit codes.
import cli
import io
import system
import tasks
import ./checker
import ./clean { CleanCopy }
import ./entry { Entry }
import ./equation { Equation, Kind }
import ./number { Number }
import ./output { Output }
import ./reciprocal
import ./report { Report }
import ./working

// Calculates with base-sixty numbers that have no point, such as 1,25, and checks tables of them.
//
// A table's rows are written `1,15 x 12 = 15`, `square 1,25 = 2,0,25` or `reciprocal 8 = 7,30`.
// Write ? for an unreadable place, and 4? or ?5 for one that's half legible.
//
// Rows between a heading and `end` are checked together, in their order. A heading is
// `table of squares`, `table of reciprocals from 2` or `table of 25`, with rows like `x 7 = 2,55`.
//
// `check --clean` prints the restored text, line for line, in place of the report.
data Options { command: Command }

type Command =
  | check(file: cli.FileOrDash?, Format)  // check a table, from a file or standard input
  | multiply(a: Text, b: Text, Display)   // multiply two numbers
  | square(n: Text, Display)              // square a number
  | reciprocal(n: Text, Display)          // find a number's exact reciprocal

data Format {
  clean: Bool,  // print a clean copy of the tablet in place of the report
}

data Display {
  working: Bool,  // show the steps before the answer
}

Options is cli.Cli { command as "COMMAND" }
Format is cli.Cli
Display is cli.Cli { working as "-w --working" }

const does_not_hold: u8 = 1
const bad_input: u8 = 2
const lost_output: u8 = 101

type BadInput { message: Text }

BadInput is Shown {
  fn text(self) -> Text { @message }
}

fn read_number(text: Str) -> Number {
  entry = Entry.parse(text) catch e { fail BadInput { message: "{e}" } }
  entry.number() else fail BadInput { message: "\"{text}\" has a gap" }
}

fn calculate(kind: Kind, inputs: [Number], display: Display, write: fn([u8])) -> u8 {
  if display.working { working.print_for(kind, inputs, none, it => write("{it}\n")) }

  if Equation.work_out(kind, inputs) is some(equation) {
    write("{equation.numbers[inputs.size]}\n")
    return 0
  }

  :irregular(factor) = reciprocal.of(inputs[0]) else panic("all else has an answer")
  complain(does_not_hold, "{inputs[0]} has no exact reciprocal, because of its factor {factor}")
}

fn check(file: cli.FileOrDash?, take output: any Output, write: fn([u8])) -> u8 {
  tally = checker.check(io.reader_or_stdin(file?.path()), output, write, message => {
    _ = complain(bad_input, message)
  }) catch e {
    fail BadInput { message: "{e}" }
  }

  if tally.skipped > 0 { return bad_input }
  if tally.has_faults() { does_not_hold } else { 0 }
}

fn run(options: Options, write: fn([u8])) -> u8 {
  // Only `write` notices that output was lost, and stops the work.
  claim never uses Console except [write]

  match options.command {
    :check(file, format) if format.clean => check(file, CleanCopy(), write)
    :check(file, _) => check(file, Report {}, write)
    :multiply(a, b, display) =>
      calculate(:product, [read_number(a), read_number(b)], display, write)
    :square(n, display) => calculate(:square, [read_number(n)], display, write)
    :reciprocal(n, display) => calculate(:reciprocal, [read_number(n)], display, write)
  }
}

fn complain(exit_code: u8, message: Str) -> u8 {
  io.report(exit_code, "sixty: {system.unquoted_line(message)}")
}

// A row's restorations may be too many to wait for, so this doesn't return to the search.
fn give_up(error: io.Error) -> never {
  tasks.quit(complain(lost_output, "output was lost: {error}"))
}

fn main() -> u8 {
  options = cli.read<Options>("sixty") catch e { return cli.report(e) }
  var exit_code = u8(0)
  io.with_stdout(add => {
    exit_code = run(options, bytes => add(bytes) catch e { give_up(e) }) catch e {
      complain(bad_input, e.message)
    }
  }) catch e {
    give_up(e)
  }

  exit_code
}
