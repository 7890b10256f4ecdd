// The counts that end a report, and that decide the exit code.
import ./verdicts { Outcome, TableOutcome, Verdict }

pub type Tally {
  verdicts: [Int; 3] = [0; 3],
  pub readonly skipped: Int = 0,
  out_of_order: Int = 0,
  inconsistent: Int = 0,
}

pub fn Tally.new() -> Tally { Tally {} }

pub fn Tally.add(edit self, outcome: Outcome) {
  @verdicts[Int(outcome.verdict)] += 1
  if outcome.is_out_of_order { @out_of_order += 1 }
}

pub fn Tally.add_table(edit self, outcome: TableOutcome) {
  if outcome.is_inconsistent { @inconsistent += 1 }
}

pub fn Tally.skip(edit self) { @skipped += 1 }
pub fn Tally.has_faults(self) -> Bool { @count(:wrong) + @out_of_order + @inconsistent > 0 }

fn Tally.count(self, verdict: Verdict) -> Int { @verdicts[Int(verdict)] }

pub Tally is Shown {
  fn text(self) -> Text {
    var parts = Verdict.all.map(verdict => "{@count(verdict).with_commas()} {verdict.name}")
    if @skipped > 0 { parts.push("{@skipped.with_commas()} not understood") }
    var text = "{(@verdicts.sum() + @skipped).with_noun("row", "rows")}: {parts.join(", ")}"
    if @out_of_order > 0 { text.add("; {@out_of_order.with_commas()} out of order") }
    if @inconsistent > 0 {
      text.add("; {@inconsistent.with_noun("inconsistent table")}")
    }

    text
  }
}
