// The command line. Only this module reads or prints.
import cli
import io
import system
import ./entry { Entry }
import ./number { Number }

// Calculates with base-sixty numbers that have no point, such as 1,25.
data Options { command: Command }

type Command =
  | multiply(a: Text, b: Text)  // multiply two numbers
  | square(n: Text)             // square a number

Options is cli.Cli { command as "COMMAND" }

const bad_input: u8 = 2

type BadInput { message: Text }

fn read_number(text: Str) -> Number {
  entry = Entry.parse(text) catch e { fail BadInput { message: "{e}" } }
  entry.number() else fail BadInput { message: "\"{text}\" has a gap" }
}

fn multiply(left: Number, right: Number) -> u8 {
  Console.print("{left.times(right)}")
  0
}

fn run(options: Options) -> u8 {
  match options.command {
    :multiply(a, b) => multiply(read_number(a), read_number(b))
    :square(n) => {
      side = read_number(n)
      multiply(side, side)
    }
  }
}

fn report(exit_code: u8, message: Str) -> u8 {
  io.report(exit_code, "sixty: {system.unquoted_line(message)}")
}

fn main() -> u8 {
  options = cli.read<Options>("sixty") catch e { return cli.report(e) }
  run(options) catch e { report(bad_input, e.message) }
}
