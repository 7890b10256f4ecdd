// What's said about each row of a table.
import ./equation { Equation }
import ./row { Row }

pub type Verdict = right | damaged | wrong

// Reports on one row, a line at a time.
pub fn check(line_number: Int, row: Row, print: fn(Str)) -> Verdict {
  verdict: Verdict = match row.numbers() {
    some(numbers) => if Equation.of(row.kind, numbers) is none { :wrong } else { :right }
    none => :damaged
  }

  print("line {line_number}: {verdict.name}: {row}")
  verdict
}

pub type Tally { verdicts: [Int; 3] = [0; 3], pub readonly skipped: Int = 0 }

pub fn Tally.new() -> Tally { Tally {} }
pub fn Tally.add(edit self, verdict: Verdict) { @verdicts[Int(verdict)] += 1 }
pub fn Tally.skip(edit self) { @skipped += 1 }
pub fn Tally.count(self, verdict: Verdict) -> Int { @verdicts[Int(verdict)] }

pub Tally is Shown {
  fn text(self) -> Text {
    var parts = Verdict.all.map(verdict => "{@count(verdict)} {verdict.name}")
    if @skipped > 0 { parts.push("{@skipped} not understood") }
    "{(@verdicts.sum() + @skipped).with_noun("row", "rows")}: {parts.join(", ")}"
  }
}
