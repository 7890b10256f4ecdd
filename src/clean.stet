// The clean copy of a tablet. A line is written in pieces, since a row may have more restorations
// than memory would hold.
import ./entry { Entry }
import ./equation { Equation }
import ./number { Number }
import ./report { Outcome, TableOutcome, Verdict, describe_ruled_out, verdict_in_table }
import ./restore { Restorations }
import ./row { Row, are_legible, keeps_every_digit, split_head }
import ./tables { BestHeads, Standing, Table }

// A row under a head number is written short, without it. If head numbers tie, just one of them
// fills the text of all the table's rows.
pub type Form = whole | under_known_head | under_unsettled_head(Number)

spec fn Form.can_show(self, equation: Equation) -> Bool {
  if self is :under_unsettled_head(head) { equation.numbers[0] == head }
}

// Writes a row that's checked alone, with its notes.
pub fn write_row(row: Row, form: Form, write: fn([u8])) -> Verdict {
  // The verdict is the one that the report gives.
  claim (result is :right) == (are_legible(row.entries) and row.can_be_true())
  claim (result is :wrong) == not row.can_be_true()
  claim (write_unfilled(row, result, form) called) == (result is not :restored)

  // Every restoration is written, none twice, and nothing else is written as one.
  claim every equation: Equation {
    if not are_legible(row.entries) and keeps_every_digit(row, equation) {
      write_restoration(row, equation) called
    }
  }

  claim before write_restoration(shown, found, _, _, _) {
    shown == row and keeps_every_digit(row, found) and not write_restoration(row, found) called
  }

  // No other head number fills the text, and it's left unfilled only if that one can't fill it.
  claim every equation: Equation {
    if keeps_every_digit(row, equation) and form.can_show(equation) {
      write_wrong_with_head never called
    }
  }

  claim before write_restoration(_, found, is_text, _, _) {
    if is_text { form.can_show(found) }
  }

  if row.is_right() {
    write_unfilled(row, :right, form, write)
    return :right
  }

  var restorations = Restorations(row)
  first = restorations.next() else {
    write_unfilled(row, :wrong, form, write)
    return :wrong
  }

  in_text = first_to_show(row, first, form)
  if in_text is some(found) {
    write_restoration(row, found, true, form, write)
  } else {
    write_wrong_with_head(row, form, write)
  }

  if in_text != first { write_restoration(row, first, false, form, write) }
  while restorations.next() is some(found) {
    invariant every equation: Equation {
      if keeps_every_digit(row, equation) {
        (restorations.owe(equation) and in_text != equation)
          == not write_restoration(row, equation) called
      }
    }

    if in_text != found { write_restoration(row, found, false, form, write) }
  }

  :restored
}

// The restoration that fills a row's text. If it isn't the first of all, it takes a search of its
// own, since those before it may be too many to hold.
fn first_to_show(row: Row, first: Equation, form: Form) -> Equation? {
  proved require keeps_every_digit(row, first)
  claim if result is some(found) {
    keeps_every_digit(row, found) and form.can_show(found)
  } else {
    every equation: Equation {
      not (keeps_every_digit(row, equation) and form.can_show(equation))
    }
  }

  :under_unsettled_head(head) = form else return first
  if first.numbers[0] == head { return first }
  var restorations = Restorations(row)
  while restorations.next() is some(found) {
    invariant every equation: Equation {
      if keeps_every_digit(row, equation) and form.can_show(equation) { restorations.owe(equation) }
    }

    if found.numbers[0] == head { return found }
  }

  none
}

// Writes a table, and calls `finish_row` after each of its rows. `tails` has what follows the
// heading and each row: its own tail, and those of any other lines before the next row.
pub fn write_table(
  whole: Table,
  tails: [List<u8>],
  write: fn([u8]),
  finish_row: fn(Outcome),
) -> TableOutcome {
  require tails.size == whole.lines.size + 1

  if whole.heading.head is some(head) and head.number() is none {
    write_damaged_head(whole, head, tails, write, finish_row)
  } else {
    write(concat(["{whole.heading}", tails[0]]))
    write_in_order(whole, tails[1..], write, finish_row)
  }
}

fn write_damaged_head(
  whole: Table,
  head: Entry,
  tails: [List<u8>],
  write: fn([u8]),
  finish_row: fn(Outcome),
) -> TableOutcome {
  BestHeads { winners, take_every_row } = whole.best_heads(head)
  if winners is [winner] {
    write(concat([whole.heading.text_with(head.restored_text(winner)), tails[0]]))
    write_in_order(whole.under(winner), tails[1..], write, finish_row)
  } else {
    tied = winners.map(winner => head.restored_text(winner)).join(" or ")
    write(concat(["{whole.heading}", note("the head number isn't settled: {tied}")]))
    if not take_every_row { write(note("inconsistent")) }
    write(tails[0])
    for at, line in whole.lines {
      verdict = write_row(line.row, :under_unsettled_head(winners[0]), write)
      write(tails[at + 1])
      finish_row(Outcome { verdict })
    }

    TableOutcome { is_inconsistent: not take_every_row }
  }
}

fn write_in_order(
  whole: Table,
  row_tails: [List<u8>],
  write: fn([u8]),
  finish_row: fn(Outcome),
) -> TableOutcome {
  form: Form = if whole.heading.head is none { :whole } else { :under_known_head }
  for at, standing in whole.standings() {
    verdict = write_standing(whole.lines[at].row, standing, form, write)
    write(row_tails[at])
    finish_row(Outcome { verdict, is_out_of_order: standing.is_out_of_order })
  }

  TableOutcome {}
}

fn write_standing(row: Row, standing: Standing, form: Form, write: fn([u8])) -> Verdict {
  proved require standing.hides_nothing(row)

  // The verdict is the one that the row would have alone.
  claim (result is :right) == (are_legible(row.entries) and row.can_be_true())
  claim (result is :wrong) == not row.can_be_true()
  claim (write_unfilled(row, result, form) called) == (result is not :restored)

  // Each restoration is written in full, or among those that are ruled out.
  claim every equation: Equation {
    (write_restoration(row, equation) called)
      == (result is :restored and standing.kept.has(equation))
  }

  claim write_ruled_out(standing.ruled_out) called
  claim before write_restoration(shown, found, _, _, _) {
    shown == row and keeps_every_digit(row, found)
  }

  verdict = verdict_in_table(row, standing)
  if verdict is :restored {
    for at, found in standing.kept { write_restoration(row, found, at == 0, form, write) }
  } else {
    write_unfilled(row, verdict, form, write)
  }

  write_ruled_out(standing.ruled_out, write)
  if standing.is_out_of_order { write(note("out of order")) }
  verdict
}

fn write_unfilled(row: Row, verdict: Verdict, form: Form, write: fn([u8])) {
  write(form.shorten("{row}"))
  if verdict is :wrong { write(note("wrong")) }
}

fn write_wrong_with_head(row: Row, form: Form, write: fn([u8])) {
  :under_unsettled_head(head) = form else panic("any restoration can fill the text")
  write(form.shorten("{row}"))
  write(note("wrong with head number {row.entries[0].restored_text(head)}"))
}

// One restoration is the line's text, and each of the others is a note.
fn write_restoration(row: Row, found: Equation, is_text: Bool, form: Form, write: fn([u8])) {
  text = row.restored_text(found)
  if not is_text { write(note("or ")) }
  write(form.shorten(text))
  if form is :under_unsettled_head(_) {
    condition = "with head number {split_head(text).0}"
    write(if is_text { note(condition) } else { " {condition}" })
  }
}

fn write_ruled_out(ruled_out: [Equation], write: fn([u8])) {
  if not ruled_out.is_empty() { write(note(describe_ruled_out(ruled_out))) }
}

fn Form.shorten(self, text: Str) -> Str {
  if self is :whole { text } else { split_head(text).1 }
}

fn note(words: Str) -> Text { "  # {words}" }

// What the copy keeps of a line as it was written, which comes after all else on that line. It's in
// bytes, since a comment may be in any encoding.
pub fn tail(line: [u8], is_understood: Bool) -> List<u8> {
  (before, comment) = line.cut('#')
  text = before.trim()
  var kept = if is_understood { List<u8>() } else { concat([text, note("not understood")]) }
  if comment is some(words) {
    kept.extend(if text.is_empty() { "#" } else { "  #" })
    kept.extend(words.trim_end())
  }

  kept.push('\n')
  kept
}
