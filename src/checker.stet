// Checks a tablet piece by piece, and keeps its tally.
import io
import system
import ./output { Output }
import ./tablet
import ./tally { Tally }
import ./verdicts { Outcome, judge_table }

// Calls `complain` for each line that isn't understood, and fails if the input can't be read.
pub fn check(
  take input: io.Reader,
  take output: any Output,
  write: fn([u8]),
  complain: fn(Str),
) -> Tally {
  var tally = Tally()
  tablet.each_piece(input, piece => match piece {
    :lone_row(line) => finish_row(edit tally, Outcome { verdict: output.show_alone(line, write) })
    :whole_table(whole) => {
      outcome = judge_table(whole, edit output, write, row => finish_row(edit tally, row))
      tally.add_table(outcome)
      flush()
    }
    :not_understood(message) => {
      complain(message)
      tally.skip()
    }
    :line_end(end) => if output.end_line(end, write) { flush() }
  })

  output.show_tally(tally, write)
  tally
}

fn finish_row(edit tally: Tally, outcome: Outcome) {
  tally.add(outcome)
  flush()
}

// The next row may be so slow that it's interrupted. If this fails, so will the next write.
fn flush() { _ = system.Stdout.flush() }
