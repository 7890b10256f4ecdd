// What's said about each row of a table.
import ./causes { Suggestion }
import ./equation { Equation }
import ./restore { Restorations }
import ./row { Row, are_legible, whole_text }
import ./working

pub type Verdict = right | restored | wrong

// Reports on one row, a line at a time.
pub fn check(line_number: Int, row: Row, print: fn(Str)) -> Verdict {
  claim (result is :right) == (are_legible(row.entries) and row.can_be_true())
  claim if result is :restored { row.can_be_true() }

  if row.is_right() {
    print("line {line_number}: right: {row}")
    return :right
  }

  var restorations = Restorations(row), count = 0
  while restorations.next() is some(found) {
    if count == 0 { print("line {line_number}: restored: {row}") }
    print("  {row.restored_text(found)}")
    count += 1
  }

  if count > 1 { print("  {count.with_commas()} restorations in all") }
  if count > 0 { return :restored }
  print("line {line_number}: wrong: {row}")
  explain(row, text => print("  {text}"))
  :wrong
}

fn explain(row: Row, print: fn(Str)) {
  rounding = causes.approximation(row)
  if rounding is some(how) {
    print(
      "perhaps it's an approximation: the endless reciprocal of {row.entries[0]}, {how.wording}"
    )
  }

  suggestions = causes.suggest(row)
  for suggestion in suggestions { print(describe(suggestion, row)) }
  if rounding is none and suggestions.is_empty() { print("no single slip explains it") }

  answer = row.entries[row.kind.input_count]
  if row.inputs() is some(inputs) {
    print("working:")
    working.print_for(row.kind, inputs, answer, text => print("  {text}"))
  } else if suggestions.first() is some(first) {
    print("no filling of the gaps makes it true, so this is the working for the first suggestion:")
    inputs = first.intended.numbers[..row.kind.input_count]
    working.print_for(row.kind, inputs, answer, text => print("  {text}"))
  } else {
    print("no filling of the gaps makes it true")
  }
}

fn describe(suggestion: Suggestion, row: Row) -> Text {
  written = row.entries[suggestion.position]
  slip = match suggestion.cause {
    :lost_carry(column, amount) =>
      "a carry of {amount} out of column {column} from the right was lost"
    :all_empties_omitted => "all the empty places were omitted from {written}"
    :cut_short => "{written} was cut short"
    :copying(copying) => "{copying.wording} {written}"
  }

  others = if suggestion.has_other_readings { " (among other readings)" } else { "" }
  "perhaps {slip}: {whole_text(suggestion.intended)}{others}"
}

pub type Tally { verdicts: [Int; 3] = [0; 3], pub readonly skipped: Int = 0 }

pub fn Tally.new() -> Tally { Tally {} }
pub fn Tally.add(edit self, verdict: Verdict) { @verdicts[Int(verdict)] += 1 }
pub fn Tally.skip(edit self) { @skipped += 1 }
pub fn Tally.count(self, verdict: Verdict) -> Int { @verdicts[Int(verdict)] }

pub Tally is Shown {
  fn text(self) -> Text {
    var parts = Verdict.all.map(verdict => "{@count(verdict).with_commas()} {verdict.name}")
    if @skipped > 0 { parts.push("{@skipped.with_commas()} not understood") }
    "{(@verdicts.sum() + @skipped).with_noun("row", "rows")}: {parts.join(", ")}"
  }
}
