// The command line. Only this module reads or prints.
import cli
import io
import system
import ./entry { Entry }
import ./number { Number }
import ./reciprocal

// Calculates with base-sixty numbers that have no point, such as 1,25.
data Options { command: Command }

type Command =
  | multiply(a: Text, b: Text)  // multiply two numbers
  | square(n: Text)             // square a number
  | reciprocal(n: Text)         // find a number's exact reciprocal

Options is cli.Cli { command as "COMMAND" }

const does_not_hold: u8 = 1
const bad_input: u8 = 2

type BadInput { message: Text }

fn read_number(text: Str) -> Number {
  entry = Entry.parse(text) catch e { fail BadInput { message: "{e}" } }
  entry.number() else fail BadInput { message: "\"{text}\" has a gap" }
}

fn multiply(left: Number, right: Number) -> u8 {
  Console.print("{left.times(right)}")
  0
}

fn invert(number: Number) -> u8 {
  match reciprocal.of(number) {
    :exact(inverse) => {
      Console.print("{inverse}")
      0
    }
    :irregular(factor) =>
      report(does_not_hold, "{number} has no exact reciprocal, because of its factor {factor}")
  }
}

fn run(options: Options) -> u8 {
  match options.command {
    :multiply(a, b) => multiply(read_number(a), read_number(b))
    :square(n) => {
      side = read_number(n)
      multiply(side, side)
    }
    :reciprocal(n) => invert(read_number(n))
  }
}

fn report(exit_code: u8, message: Str) -> u8 {
  io.report(exit_code, "sixty: {system.unquoted_line(message)}")
}

fn main() -> u8 {
  options = cli.read<Options>("sixty") catch e { return cli.report(e) }
  run(options) catch e { report(bad_input, e.message) }
}
