// The command line. Only this module reads or prints.
import cli
import io
import system
import tasks
import ./clean
import ./entry { Entry }
import ./equation { Equation, Kind }
import ./heading { Heading, is_heading }
import ./number { Number }
import ./reciprocal
import ./report
import ./row { Row, begins_with_times, without_comment }
import ./tables { Line, Table }
import ./tally { Tally }
import ./verdicts { Outcome, judge_table }
import ./working

// Calculates with base-sixty numbers that have no point, such as 1,25, and checks tables of them.
//
// A table's rows are written `1,15 x 12 = 15`, `square 1,25 = 2,0,25` or `reciprocal 8 = 7,30`.
// Write ? for an unreadable place, and 4? or ?5 for one that's half legible.
//
// Rows between a heading and `end` are checked together, in their order. A heading is
// `table of squares`, `table of reciprocals from 2` or `table of 25`, with rows like `x 7 = 2,55`.
//
// `check --clean` prints the restored text, line for line, in place of the report.
data Options { command: Command }

type Command =
  | check(file: cli.FileOrDash?, Output)  // check a table, from a file or standard input
  | multiply(a: Text, b: Text, Display)   // multiply two numbers
  | square(n: Text, Display)              // square a number
  | reciprocal(n: Text, Display)          // find a number's exact reciprocal

data Output {
  clean: Bool,  // print a clean copy of the tablet in place of the report
}

data Display {
  working: Bool,  // show the steps before the answer
}

Options is cli.Cli { command as "COMMAND" }
Output is cli.Cli
Display is cli.Cli { working as "-w --working" }

const does_not_hold: u8 = 1
const bad_input: u8 = 2
const lost_output: u8 = 101

type BadInput { message: Text }

BadInput is Shown {
  fn text(self) -> Text { @message }
}

fn read_number(text: Str) -> Number {
  entry = Entry.parse(text) catch e { fail BadInput { message: "{e}" } }
  entry.number() else fail BadInput { message: "\"{text}\" has a gap" }
}

fn calculate(kind: Kind, inputs: [Number], display: Display, write: fn([u8])) -> u8 {
  if display.working { working.print_for(kind, inputs, none, it => write("{it}\n")) }

  if Equation.work_out(kind, inputs) is some(equation) {
    write("{equation.numbers[inputs.size]}\n")
    return 0
  }

  :irregular(factor) = reciprocal.of(inputs[0]) else panic("all else has an answer")
  complain(does_not_hold, "{inputs[0]} has no exact reciprocal, because of its factor {factor}")
}

// A line ends at LF, at CR LF or at a CR alone, so that a comment can't hide the rows after it.
fn each_line(file: cli.FileOrDash?, handle: fn([u8])) {
  var last_blanks = 0
  io.reader_or_stdin(file?.path()).each_line(text => {
    trimmed = text.trim_end()
    for line in trimmed.split('\r') { handle(line) }
    rest = text[trimmed.size..]
    last_blanks = rest.count(byte => byte == '\r') - Int(rest.ends_with("\r"))
  })

  // If the input ends in blank lines after a CR, they were trimmed, but the clean copy needs them.
  for _ in 0..last_blanks { handle("") }
}

// A table's rows are held until it ends. Any other row is reported at once.
type Checker {
  is_clean: Bool,
  tally: Tally = Tally(),
  open: Table? = none,
  tails: Map<Int, List<u8>> = Map(),  // These are the open table's, for the clean copy.
}

// Takes a line without its comment, and fails if it isn't understood.
fn Checker.read_line(edit self, line_number: Int, text: Str, write: fn([u8])) {
  if is_heading(text) {
    next = Table { line_number, heading: Heading.parse(text) }
    @end_table(write)
    @open = next
  } else if text == "end" {
    if @open is none { fail BadInput { message: "there's no table to end" } }
    @end_table(write)
    if @is_clean { write("end") }
  } else if edit @open is some(open) {
    row = open.heading.parse_row(text) else return
    open.lines.push(Line { number: line_number, row })
  } else if begins_with_times(text) {
    fail BadInput { message: "x B = C needs a heading above it, such as table of 25" }
  } else if Row.parse(text) is some(row) {
    verdict = if @is_clean {
      clean.write_row(row, :whole, write)
    } else {
      report.check(line_number, row, it => write("{it}\n"))
    }

    @finish_row(Outcome { verdict })
  }
}

// Passes over a line that isn't understood. If it may be a heading, the rows after it can't be
// trusted to belong to the open table.
fn Checker.skip_line(edit self, line_number: Int, text: Str, reason: Str, write: fn([u8])) {
  ends_table = @open is not none and (is_heading(text) or not text.has('='))
  if ends_table { @end_table(write) }
  effect = if ends_table { "; this line ends the table above it" } else { "" }
  _ = complain(bad_input, "line {line_number}: {reason}{effect}")
  @tally.skip()
}

// Ends the clean copy of the line that was just read. In a table, that waits for the table's end.
fn Checker.add_tail(edit self, tail: [u8], write: fn([u8])) {
  if @open is some(open) {
    @tails.get_or_insert(open.last_line_number(), []).extend(tail)
  } else {
    write(tail)
    flush()
  }
}

fn Checker.end_table(edit self, write: fn([u8])) {
  ended = @open.take() else return
  table_outcome = if @is_clean {
    tails = replace(edit @tails, Map())
    judge_table(ended, clean.CleanCopy { tails }, write, outcome => @finish_row(outcome))
  } else {
    judge_table(ended, report.Report {}, write, outcome => @finish_row(outcome))
  }

  @tally.add_table(table_outcome)
  flush()
}

fn Checker.finish_row(edit self, outcome: Outcome) {
  @tally.add(outcome)
  flush()
}

// The next row may be so slow that it's interrupted. If this fails, so will the next write.
fn flush() { _ = system.Stdout.flush() }

fn check(file: cli.FileOrDash?, is_clean: Bool, write: fn([u8])) -> u8 {
  var checker = Checker { is_clean }, line_number = 0
  each_line(file, line => {
    line_number += 1
    var is_understood = true

    // Only a comment can be in another encoding and still leave a valid row.
    decoded = line.utf8_lossy()
    text = without_comment(decoded)
    checker.read_line(line_number, text, write) catch e {
      checker.skip_line(line_number, text, "{e}", write)
      is_understood = false
    }

    if is_clean { checker.add_tail(clean.tail(line, is_understood), write) }
  }) catch e {
    fail BadInput { message: "{e}" }
  }

  checker.end_table(write)
  tally = checker.tally
  if not is_clean { write("{tally}\n") }
  if tally.skipped > 0 { return bad_input }
  faults = tally.count(:wrong) + tally.out_of_order + tally.inconsistent
  if faults > 0 { does_not_hold } else { 0 }
}

fn run(options: Options, write: fn([u8])) -> u8 {
  // Only `write` notices that output was lost, and stops the work.
  claim never uses Console except [write]

  match options.command {
    :check(file, output) => check(file, output.clean, write)
    :multiply(a, b, display) =>
      calculate(:product, [read_number(a), read_number(b)], display, write)
    :square(n, display) => calculate(:square, [read_number(n)], display, write)
    :reciprocal(n, display) => calculate(:reciprocal, [read_number(n)], display, write)
  }
}

fn complain(exit_code: u8, message: Str) -> u8 {
  io.report(exit_code, "sixty: {system.unquoted_line(message)}")
}

// A row's restorations may be too many to wait for, so this doesn't return to the search.
fn give_up(error: io.Error) -> never {
  tasks.quit(complain(lost_output, "output was lost: {error}"))
}

fn main() -> u8 {
  options = cli.read<Options>("sixty") catch e { return cli.report(e) }
  var exit_code = u8(0)
  io.with_stdout(add => {
    exit_code = run(options, bytes => add(bytes) catch e { give_up(e) }) catch e {
      complain(bad_input, e.message)
    }
  }) catch e {
    give_up(e)
  }

  exit_code
}
