// How a table is judged. The report and the clean copy only put these verdicts into words.
import ./entry { Entry }
import ./equation { Equation }
import ./number { Number }
import ./output { Output }
import ./row { Row, are_legible, keeps_every_digit }
import ./tables { BestHeads, Line, Standing, Table }

pub type Verdict = right | restored | wrong

pub data Outcome { verdict: Verdict, is_out_of_order: Bool = false }

// What a table has wrong with it that its rows' outcomes don't show. That happens when head numbers
// tie, since each row is then checked alone.
pub data TableOutcome { is_inconsistent: Bool = false }

// What a table's rows say about its head number.
pub type HeadVerdict =
  | undamaged  // It's legible, or the table has none.
  | settled(written: Entry, winner: Number)
  | tied(Tie)

// The winners come from the smallest up.
pub data Tie { written: Entry, winners: List<Number>, is_inconsistent: Bool }

// Shows the verdict on the head number, and then each row. Calls `finish_row` after each.
pub fn judge_table(
  whole: Table,
  edit output: any Output,
  write: fn([u8]),
  finish_row: fn(Outcome),
) -> TableOutcome {
  output.begin_table(whole, write)
  head = judge_head(whole)
  output.show_head(whole, head, write)
  match head {
    :undamaged => judge_in_order(whole, edit output, write, finish_row)
    :settled(_, winner) => judge_in_order(whole.under(winner), edit output, write, finish_row)
    :tied(tie) => for line in whole.lines {
      finish_row(Outcome { verdict: output.show_under_tie(line, tie, write) })
    }
  }

  TableOutcome { is_inconsistent: head is :tied(tie) and tie.is_inconsistent }
}

fn judge_head(whole: Table) -> HeadVerdict {
  written = whole.heading.head else return :undamaged
  if written.number() is not none { return :undamaged }
  BestHeads { winners, take_every_row } = whole.best_heads(written)
  if winners is [winner] { return :settled(written, winner) }
  :tied(Tie { written, winners, is_inconsistent: not take_every_row })
}

fn judge_in_order(whole: Table, edit output: any Output, write: fn([u8]), finish_row: fn(Outcome)) {
  for at, standing in whole.standings() {
    verdict = output.show_in_order(whole.lines[at], standing, write)
    finish_row(Outcome { verdict, is_out_of_order: standing.is_out_of_order })
  }
}

pub fn verdict_in_table(row: Row, standing: Standing) -> Verdict {
  proved require standing.hides_nothing(row)
  claim (result is :right) == (are_legible(row.entries) and row.can_be_true())
  claim (result is :wrong) == not row.can_be_true()

  prove if (standing.kept.first() else standing.ruled_out.first()) is some(first) {
    keeps_every_digit(row, first)
  }

  if standing.kept.is_empty() and standing.ruled_out.is_empty() { return :wrong }
  if row.numbers() is none { :restored } else { :right }
}

pub fn describe_ruled_out(ruled_out: [Equation]) -> Text {
  "ruled out by the order: {ruled_out.map(it => "{it.running_number()}").join(" ")}"
}
