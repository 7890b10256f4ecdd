// What's said about each row of a table.
import ./causes { Suggestion }
import ./causes/approximation { Approximation }
import ./entry { Entry }
import ./equation { Equation }
import ./number { Number }
import ./output { Output }
import ./restore { Restorations }
import ./row { Row, are_legible, keeps_every_digit, whole_text }
import ./tables { Line, Standing, Table }
import ./tablet { LineEnd }
import ./tally { Tally }
import ./verdicts { HeadVerdict, Tie, Verdict, describe_ruled_out, verdict_in_table }
import ./working

pub data Report {}

pub Report is Output {
  fn show_alone(self, line: Line, write: fn([u8])) -> Verdict {
    check(line.number, line.row, text => write("{text}\n"))
  }

  fn begin_table(self, whole: Table, write: fn([u8])) {
    write("line {whole.line_number}: {whole.heading}\n")
  }

  fn show_head(edit self, _whole: Table, head: HeadVerdict, write: fn([u8])) {
    print_head(head, text => write("{text}\n"))
  }

  fn show_in_order(edit self, line: Line, standing: Standing, write: fn([u8])) -> Verdict {
    print_standing(line, standing, text => write("{text}\n"))
  }

  fn show_under_tie(edit self, line: Line, _tie: Tie, write: fn([u8])) -> Verdict {
    @show_alone(line, write)
  }

  fn end_line(edit self, _end: LineEnd, _write: fn([u8])) -> Bool { false }

  fn show_tally(self, tally: Tally, write: fn([u8])) { write("{tally}\n") }
}

// Reports on one row, a line at a time.
pub fn check(line_number: Int, row: Row, print: fn(Str)) -> Verdict {
  claim (result is :right) == (are_legible(row.entries) and row.can_be_true())
  claim (result is :restored) == (not are_legible(row.entries) and row.can_be_true())
  claim (result is :wrong) == not row.can_be_true()

  // That's the one verdict that's printed.
  claim print_verdict.calls.size == 1 and print_verdict(line_number, result, row) called

  // Every restoration is printed, none twice, and nothing else is printed as one.
  claim every equation: Equation {
    if not are_legible(row.entries) and keeps_every_digit(row, equation) {
      print_restoration(row, equation) called
    }
  }

  claim before print_restoration(shown, found, _) {
    shown == row and keeps_every_digit(row, found) and not print_restoration(row, found) called
  }

  if row.is_right() {
    print_verdict(line_number, :right, row, print)
    return :right
  }

  var restorations = Restorations(row), count = 0
  while restorations.next() is some(found) {
    invariant if count > 0 {
      row.can_be_true() and print_verdict(line_number, Verdict.restored, row) called
    }

    invariant every equation: Equation {
      if keeps_every_digit(row, equation) {
        restorations.owe(equation) == not print_restoration(row, equation) called
      }
    }

    invariant if count == 0 { print_restoration never called }

    if count == 0 { print_verdict(line_number, :restored, row, print) }
    print_restoration(row, found, print)
    count += 1
  }

  print_count(count, print)
  if count > 0 { return :restored }
  print_verdict(line_number, :wrong, row, print)
  explain(row, has_head: false, text => print("  {text}"))
  :wrong
}

fn print_head(head: HeadVerdict, print: fn(Str)) {
  match head {
    :undamaged => {}
    :settled(written, winner) => print_winner(written, winner, print)
    :tied(tie) => {
      for winner in tie.winners { print_winner(tie.written, winner, print) }
      print("  the head number isn't settled, so each row is checked alone")
      if tie.is_inconsistent {
        print("  inconsistent: no head number makes every row true and in order")
      }
    }
  }
}

fn print_winner(written: Entry, winner: Number, print: fn(Str)) {
  print("  head number {written.restored_text(winner)}")
}

fn print_standing(line: Line, standing: Standing, print: fn(Str)) -> Verdict {
  proved require standing.hides_nothing(line.row)

  // The verdict is the one that the row would have alone.
  claim (result is :right) == (are_legible(line.row.entries) and line.row.can_be_true())
  claim (result is :wrong) == not line.row.can_be_true()
  claim print_verdict.calls.size == 1 and print_verdict(line.number, result, line.row) called

  // Each restoration is printed in full, or among those that are ruled out.
  claim every equation: Equation {
    (print_restoration(line.row, equation) called)
      == (result is :restored and standing.kept.has(equation))
  }

  claim print_ruled_out(standing.ruled_out) called

  row = line.row
  verdict = verdict_in_table(row, standing)
  print_verdict(line.number, verdict, row, print)
  match verdict {
    :right => {}
    :restored => for found in standing.kept { print_restoration(row, found, print) }
    :wrong => explain(row, has_head: row.kind is :product, text => print("  {text}"))
  }

  print_ruled_out(standing.ruled_out, print)
  print_count(standing.kept.size + standing.ruled_out.size, print)
  if standing.is_out_of_order { print("  out of order") }
  verdict
}

fn print_ruled_out(ruled_out: [Equation], print: fn(Str)) {
  if not ruled_out.is_empty() { print("  {describe_ruled_out(ruled_out)}") }
}

fn print_count(count: Int, print: fn(Str)) {
  if count > 1 { print("  {count.with_commas()} restorations in all") }
}

fn print_verdict(line_number: Int, verdict: Verdict, row: Row, print: fn(Str)) {
  print("line {line_number}: {verdict.name}: {row}")
}

fn print_restoration(row: Row, found: Equation, print: fn(Str)) {
  print("  {row.restored_text(found)}")
}

fn explain(row: Row, has_head: Bool, print: fn(Str)) {
  findings = causes.find(row, has_head: has_head)
  suggestions = findings.suggestions
  for found in findings.approximations { print(describe_approximation(found, row)) }
  for suggestion in suggestions { print(describe(suggestion, row)) }
  if not findings.is_complete {
    print("some slips weren't tried, since too much is lost")
  } else if findings.approximations.is_empty() and suggestions.is_empty() {
    print("no single slip explains it")
  }

  answer = row.entries[row.kind.input_count]
  if row.inputs() is some(inputs) {
    print("working:")
    working.print_for(row.kind, inputs, answer, text => print("  {text}"))
  } else if suggestions.first() is some(first) {
    print("no filling of the gaps makes it true, so this is the working for the first suggestion:")
    inputs = first.intended.numbers[..row.kind.input_count]
    working.print_for(row.kind, inputs, answer, text => print("  {text}"))
  } else {
    print("no filling of the gaps makes it true")
  }
}

fn describe_approximation(found: Approximation, row: Row) -> Text {
  filled = if row.numbers() is none { " to {found.answer}" } else { "" }
  reading = "the endless reciprocal of {found.number}, {found.how.wording}{filled}"
  perhaps("it's an approximation", reading, found.has_other_readings)
}

fn describe(suggestion: Suggestion, row: Row) -> Text {
  written = row.entries[suggestion.position]
  slip = match suggestion.cause {
    :lost_carry(column, amount) =>
      "a carry of {amount} out of column {column} from the right was lost"
    :all_empties_omitted => "all the empty places were omitted from {written}"
    :cut_short => "{written} was cut short"
    :copying(copying) => "{copying.wording} {written}"
  }

  perhaps(slip, whole_text(suggestion.intended), suggestion.has_other_readings)
}

fn perhaps(cause: Str, reading: Str, has_other_readings: Bool) -> Text {
  others = if has_other_readings { " (among other readings)" } else { "" }
  "perhaps {cause}: {reading}{others}"
}
