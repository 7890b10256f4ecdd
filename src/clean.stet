// The clean copy of a tablet. A line is written in pieces, since a row may have more restorations
// than memory would hold.
import ./equation { Equation }
import ./heading { Heading }
import ./number { Number }
import ./output { Output }
import ./restore { Restorations }
import ./row { Row, are_legible, keeps_every_digit }
import ./tables { Line, Standing, Table }
import ./tablet { LineEnd }
import ./tally { Tally }
import ./verdicts { HeadVerdict, Tie, Verdict, describe_ruled_out, verdict_in_table }

// A table isn't written until it ends, so the tails of its lines wait here.
pub type CleanCopy { waiting: Deque<Tails> = Deque() }

// The tail of a heading or a row, and those of any other lines before the next row.
data Tails { line_number: Int, bytes: List<u8> }

pub fn CleanCopy.new() -> CleanCopy { CleanCopy {} }

pub CleanCopy is Output {
  fn show_alone(self, line: Line, write: fn([u8])) -> Verdict { write_row(line.row, :whole, write) }

  fn begin_table(self, _whole: Table, _write: fn([u8])) {}

  fn show_head(edit self, whole: Table, head: HeadVerdict, write: fn([u8])) {
    write_heading(whole.heading, head, write)
    @write_tails(whole.line_number, write)
  }

  fn show_in_order(edit self, line: Line, standing: Standing, write: fn([u8])) -> Verdict {
    form: Form = if line.row.kind is :product { :under_known_head } else { :whole }
    verdict = write_standing(line.row, standing, form, write)
    @write_tails(line.number, write)
    verdict
  }

  fn show_under_tie(edit self, line: Line, tie: Tie, write: fn([u8])) -> Verdict {
    verdict = write_row(line.row, :under_unsettled_head(tie.winners[0]), write)
    @write_tails(line.number, write)
    verdict
  }

  fn end_line(edit self, end: LineEnd, write: fn([u8])) -> Bool {
    kept = tail(end.bytes, end.kind is not :not_understood)
    if end.waits_for is some(line_number) {
      @hold_tail(line_number, kept)
      return false
    }

    if end.kind is :end { write("end") }
    write(kept)
    true
  }

  fn show_tally(self, _tally: Tally, _write: fn([u8])) {}
}

fn CleanCopy.hold_tail(edit self, line_number: Int, take bytes: List<u8>) {
  if edit @waiting.last() is some(latest) and latest.line_number == line_number {
    latest.bytes.extend(bytes)
  } else {
    @waiting.push_back(Tails { line_number, bytes })
  }
}

fn CleanCopy.write_tails(edit self, line_number: Int, write: fn([u8])) {
  next = @waiting.pop_front() else panic("each line of a table has ended")
  if next.line_number != line_number { panic("a table's lines are written in order") }
  write(next.bytes)
}

// A row under a head number is written short, without it. If head numbers tie, just one of them
// fills the text of all the table's rows.
type Form = whole | under_known_head | under_unsettled_head(Number)

spec fn Form.can_show(self, equation: Equation) -> Bool {
  if self is :under_unsettled_head(head) { equation.numbers[0] == head }
}

// Writes a row that's checked alone, with its notes.
fn write_row(row: Row, form: Form, write: fn([u8])) -> Verdict {
  // The verdict is the one that the report gives.
  claim (result is :right) == (are_legible(row.entries) and row.can_be_true())
  claim (result is :wrong) == not row.can_be_true()
  claim (write_unfilled(row, result, form) called) == (result is not :restored)

  // Every restoration is written, none twice, and nothing else is written as one.
  claim every equation: Equation {
    if not are_legible(row.entries) and keeps_every_digit(row, equation) {
      write_restoration(row, equation) called
    }
  }

  claim before write_restoration(shown, found, _, _, _) {
    shown == row and keeps_every_digit(row, found) and not write_restoration(row, found) called
  }

  // No other head number fills the text, and it's left unfilled only if that one can't fill it.
  claim every equation: Equation {
    if keeps_every_digit(row, equation) and form.can_show(equation) {
      write_wrong_with_head never called
    }
  }

  claim before write_restoration(_, found, is_text, _, _) {
    if is_text { form.can_show(found) }
  }

  if row.is_right() {
    write_unfilled(row, :right, form, write)
    return :right
  }

  var restorations = Restorations(row)
  first = restorations.next() else {
    write_unfilled(row, :wrong, form, write)
    return :wrong
  }

  // This is the restoration that fills the row's text.
  var in_text: Equation? = first
  if form is :under_unsettled_head(head) and first.numbers[0] != head {
    in_text = first_with_head(row, head)
    if in_text is none { write_wrong_with_head(row, head, write) }
  }

  if in_text is some(found) { write_restoration(row, found, true, form, write) }
  if in_text != first { write_restoration(row, first, false, form, write) }
  while restorations.next() is some(found) {
    invariant every equation: Equation {
      if keeps_every_digit(row, equation) {
        (restorations.owe(equation) and in_text != equation)
          == not write_restoration(row, equation) called
      }
    }

    if in_text != found { write_restoration(row, found, false, form, write) }
  }

  :restored
}

// This takes a search of its own, since the restorations before it may be too many to hold.
fn first_with_head(row: Row, head: Number) -> Equation? {
  claim if result is some(found) {
    keeps_every_digit(row, found) and found.numbers[0] == head
  } else {
    every equation: Equation {
      not (keeps_every_digit(row, equation) and equation.numbers[0] == head)
    }
  }

  var restorations = Restorations(row)
  while restorations.next() is some(found) {
    invariant every equation: Equation {
      if keeps_every_digit(row, equation) and equation.numbers[0] == head {
        restorations.owe(equation)
      }
    }

    if found.numbers[0] == head { return found }
  }

  none
}

fn write_heading(heading: Heading, head: HeadVerdict, write: fn([u8])) {
  match head {
    :undamaged => write("{heading}")
    :settled(written, winner) => write(heading.text_with(written.restored_text(winner)))
    :tied(tie) => {
      winners = tie.winners.map(winner => tie.written.restored_text(winner)).join(" or ")
      write("{heading}")
      write(note("the head number isn't settled: {winners}"))
      if tie.is_inconsistent { write(note("inconsistent")) }
    }
  }
}

fn write_standing(row: Row, standing: Standing, form: Form, write: fn([u8])) -> Verdict {
  proved require standing.hides_nothing(row)

  // The verdict is the one that the row would have alone.
  claim (result is :right) == (are_legible(row.entries) and row.can_be_true())
  claim (result is :wrong) == not row.can_be_true()
  claim (write_unfilled(row, result, form) called) == (result is not :restored)

  // Each restoration is written in full, or among those that are ruled out.
  claim every equation: Equation {
    (write_restoration(row, equation) called)
      == (result is :restored and standing.kept.has(equation))
  }

  claim write_ruled_out(standing.ruled_out) called
  claim before write_restoration(shown, found, _, _, _) {
    shown == row and keeps_every_digit(row, found)
  }

  verdict = verdict_in_table(row, standing)
  if verdict is :restored {
    for at, found in standing.kept { write_restoration(row, found, at == 0, form, write) }
  } else {
    write_unfilled(row, verdict, form, write)
  }

  write_ruled_out(standing.ruled_out, write)
  if standing.is_out_of_order { write(note("out of order")) }
  verdict
}

fn write_unfilled(row: Row, verdict: Verdict, form: Form, write: fn([u8])) {
  write(if form is :whole { "{row}" } else { row.short_text() })
  if verdict is :wrong { write(note("wrong")) }
}

fn write_wrong_with_head(row: Row, head: Number, write: fn([u8])) {
  write(row.short_text())
  write(note("wrong {with_head_number(row, head)}"))
}

// One restoration is the line's text, and each of the others is a note.
fn write_restoration(row: Row, found: Equation, is_text: Bool, form: Form, write: fn([u8])) {
  if not is_text { write(note("or ")) }
  write(if form is :whole { row.restored_text(found) } else { row.short_restored_text(found) })
  if form is :under_unsettled_head(_) {
    condition = with_head_number(row, found.numbers[0])
    write(if is_text { note(condition) } else { " {condition}" })
  }
}

fn write_ruled_out(ruled_out: [Equation], write: fn([u8])) {
  if not ruled_out.is_empty() { write(note(describe_ruled_out(ruled_out))) }
}

fn with_head_number(row: Row, head: Number) -> Text {
  "with head number {row.entries[0].restored_text(head)}"
}

fn note(words: Str) -> Text { "  # {words}" }

// What the copy keeps of a line as it was written, which comes after all else on that line. It's in
// bytes, since a comment may be in any encoding.
fn tail(line: [u8], is_understood: Bool) -> List<u8> {
  (before, comment) = line.cut('#')
  text = before.trim()
  var kept = if is_understood { List<u8>() } else { concat([text, note("not understood")]) }
  if comment is some(words) {
    kept.extend(if text.is_empty() { "#" } else { "  #" })
    kept.extend(words.trim_end())
  }

  kept.push('\n')
  kept
}
