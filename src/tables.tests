// Compares the reports on drawn tables with a model, which works by trial with plain integers.
import random
import ./clean
import ./equation { Kind }
import ./helpers { at_size, from_int, to_int }
import ./report
import ./verdicts { Outcome, Verdict, judge_table }

// The numbers of one or two places that keep the entry's digits.
fn fillings(written: Entry) -> List<Int> {
  signs = written.signs
  var all = List<Int>()
  for n in 60.pow(signs.size - 1)..60.pow(signs.size) {
    if n % 60 != 0 and signs[0].admits(u8(n % 60)) and (n < 60 or signs[1].admits(u8(n / 60))) {
      all.push(n)
    }
  }

  all
}

fn answer_for(kind: Kind, head: Int, running: Int) -> Int? {
  match kind {
    :product => head * running
    :square => running * running
    :reciprocal => if 60.pow(8) % running == 0 { 60.pow(8) / running } else { none }
  }
}

// Each digit is lost with a chance of `lost` in ten.
fn damaged(n: Int, lost: Int, edit rng: random.Rng) -> Entry {
  var signs = Entry.of(from_int(n)).signs
  for edit sign in signs {
    if rng.below(10) < lost { sign.tens = none }
    if rng.below(10) < lost and (n < 60 or lost > 5 or sign.tens is not none) { sign.units = none }
  }

  Entry { signs }
}

const runnings = [1, 64, 81, 90, 2, 3, 4, 5, 6, 7, 8, 9, 10, 12, 15, 16, 18, 20, 27, 30, 40, 48, 54]

fn draw(kind: Kind, seed: u32) -> Table {
  var rng = random.new(seed), lines = List<Line>()
  head = 1 + rng.below(if rng.below(4) == 0 { 3599 } else { 59 })
  written: Entry? = if kind is :product { damaged(head, 3, edit rng) } else { none }
  var at = rng.below(runnings.size)
  from: Number? = if rng.below(2) == 0 { from_int(runnings[at]) } else { none }
  for number in 2..2 + rng.below(7) {
    // The numbers mostly rise, and most rows are true.
    at = (at + rng.below(5) - 1).floor_mod(runnings.size)
    answer = (answer_for(kind, head, runnings[at]) else 7) + Int(rng.below(8) == 0)
    var entries: List<Entry> = [damaged(runnings[at], 4, edit rng), damaged(answer, 6, edit rng)]
    if written is some(entry) { entries.insert(0, entry) }
    lines.push(Line { number, row: Row { kind, entries } })
  }

  Table { line_number: 1, heading: Heading { kind, head: written, from }, lines }
}

data Filled { size: Int, running: Number, answer: Number }

fn true_fillings(whole: Table, head: Int) -> List<List<Filled>> {
  least = at_size(whole.heading.from.map(from => to_int(from)) else 1, 3600)
  List.filled_by(whole.lines.size, at => {
    line = whole.lines[at]
    ends_at_sixty = least == 3600 and at == whole.lines.size - 1
    [.., running, written] = line.row.entries else panic("a row has two numbers")
    fillings(running)
      .filter_map(n => {
        answer = from_int(try answer_for(line.row.kind, head, n))
        size = if n == 1 and ends_at_sixty { 60 * 3600 } else { at_size(n, least) }
        filled = Filled { size, running: from_int(n), answer }
        if written.admits(answer) { some(filled) } else { none }
      })
      .sorted_by(it => it.size)
  })
}

fn most_rows(rows: [List<Filled>]) -> Int {
  // The size that some arrangement ends at, and how many rows it takes.
  var ends: List<(Int, Int)> = [(0, 0)]
  for row in rows {
    ends.append(row.map(it => {
      before = ends.max_by(end => if end.0 < it.size { end.1 } else { -1 }) else panic("it has one")
      (it.size, before.1 + 1)
    }))
  }

  ends.map(end => end.1).max() else panic("it has one")
}

data Report { lines: List<Text> = [], outcomes: List<Outcome> = [], is_inconsistent: Bool = false }

fn Report.add_in_order(edit self, whole: Table, head: Int) {
  rows = true_fillings(whole, head)
  most = most_rows(rows)
  kind = whole.heading.kind
  start = if kind is :product { "{from_int(head)} x" } else { "{kind.name}" }
  for at, line in whole.lines {
    [.., running, answer] = line.row.entries else panic("a row has two numbers")
    text = "{start} {running} = {answer}"
    all = rows[at]
    verdict: Verdict = if all.is_empty() {
      :wrong
    } else if text.has('?') {
      :restored
    } else {
      :right
    }

    @lines.push("line {line.number}: {verdict.name}: {text}")
    is_out_of_order = verdict is not :wrong and most_rows(rows[..at] + rows[at + 1..]) == most
    var ruled_out = ""
    for filled in all {
      var forced = copy rows
      forced[at] = [filled]
      if not is_out_of_order and most_rows(forced) < most {
        ruled_out.add(" {filled.running}")
      } else if verdict is :restored {
        question = "{start} {running.restored_text(filled.running)}"
        @lines.push("  {question} = {answer.restored_text(filled.answer)}")
      }
    }

    if not ruled_out.is_empty() { @lines.push("  ruled out by the order:{ruled_out}") }
    if all.size > 1 { @lines.push("  {all.size} restorations in all") }
    if is_out_of_order { @lines.push("  out of order") }
    @outcomes.push(Outcome { verdict, is_out_of_order })
  }
}

// A table of squares or reciprocals is given the head number 1.
fn written_head(whole: Table) -> Entry { whole.heading.head else Entry.of(from_int(1)) }

fn winning_heads(whole: Table) -> List<Int> {
  scores = fillings(written_head(whole)).map(head => (head, most_rows(true_fillings(whole, head))))
  scores.filter(it => scores.all(other => other.1 <= it.1)).map(it => it.0)
}

fn model(whole: Table) -> Report {
  var expected = Report { lines: ["line 1: {whole.heading}"] }
  (written, winners) = (written_head(whole), winning_heads(whole))
  if fillings(written).size > 1 {
    for head in winners {
      expected.lines.push("  head number {written.restored_text(from_int(head))}")
    }
  }

  if winners is [head] {
    expected.add_in_order(whole, head)
  } else {
    expected.lines.push("  the head number isn't settled, so each row is checked alone")
    expected.is_inconsistent = most_rows(true_fillings(whole, winners[0])) < whole.lines.size
    if expected.is_inconsistent {
      expected.lines.push("  inconsistent: no head number makes every row true and in order")
    }

    for line in whole.lines {
      verdict = report.check(line.number, line.row, text => expected.lines.push(text))
      expected.outcomes.push(Outcome { verdict })
    }
  }

  expected
}

fn without_explanations(lines: [Text]) -> List<Text> {
  starts = ["    ", "  perhaps", "  working", "  no ", "  some slips"]
  lines.filter(line => not starts.any(start => line.starts_with(start)))
}

test "a table's report is the model's" (kind: Kind, seed: u32) {
  whole = draw(kind, seed)
  var output = report.Report {}
  var text = "", outcomes = List<Outcome>()
  ending = judge_table(whole, edit output, it => text.add(it.utf8_lossy()), it => outcomes.push(it))
  lines = text.lines().map(line => "{line}")
  expected = model(whole)
  expect without_explanations(lines) == without_explanations(expected.lines)
  expect outcomes == expected.outcomes and ending.is_inconsistent == expected.is_inconsistent
}

// Picks a row's clean copy out of its report, as an editor would by hand. `tied` is the
// smallest of the head numbers, if they tie.
fn picked_out(lines: [Str], has_head: Bool, tied: Str?) -> Text {
  [_, verdict, written] = lines[0].split_text(": ").list() else panic("it has a verdict")
  details = lines[1..].map(line => "{line.trim()}")
  var readings: List<Text> = if verdict == "restored" {
    details.filter(it => it.has('['))
  } else {
    [written]
  }

  var parts = List<Text>()
  if verdict == "restored" and tied is some(head) {
    if readings.find_where(it => it.starts_with("{head} ")) is some(at) {
      shown = readings.remove(at)
      readings.insert(0, shown)
    } else {
      parts.push("{written.words().list()[1..].join(" ")}  # wrong with head number {head}")
    }
  }

  for reading in readings {
    words = reading.words().list()
    var part = words[Int(has_head)..].join(" ")
    if words[0].has('[') {
      part.add("{if parts.is_empty() { "  #" } else { "" }} with head number {words[0]}")
    }

    parts.push(if parts.is_empty() { part } else { "or {part}" })
  }

  if verdict == "wrong" { parts.push("wrong") }
  parts.append(details.filter(it => it.contains("order")))
  parts.join("  # ")
}

test "a table's clean copy says what the model does, and keeps every digit" (
  kind: Kind,
  seed: u32,
) {
  whole = draw(kind, seed)
  var output = clean.ready_for(whole)
  var text = "", outcomes = List<Outcome>()
  ending = judge_table(whole, edit output, it => text.add(it.utf8_lossy()), it => outcomes.push(it))
  expected = model(whole)
  expect outcomes == expected.outcomes and ending.is_inconsistent == expected.is_inconsistent

  said = without_explanations(expected.lines).join("\n")
  (lines, reports) = (text.lines(), said.split_text("\nline ").list())
  expect lines.size == reports.size

  heads = reports[0].lines().filter_map(it => it.strip_prefix("  head number "))
  from = whole.heading.from.map(it => " from {it}") else ""
  last_note = if expected.is_inconsistent { "  # inconsistent" } else { "" }
  expect lines[0] == match heads {
    [] => "{whole.heading}"
    [head] => "table of {head}{from}"
    else => "{whole.heading}  # the head number isn't settled: {heads.join(" or ")}{last_note}"
  }

  tied: Str? = if heads.size > 1 { heads[0] } else { none }
  for at, line in whole.lines {
    expect lines[at + 1] == picked_out(reports[at + 1].lines(), kind is :product, tied)
    hidden = helpers.hide_brackets(lines[at + 1])
    expect whole.heading.parse_row(row.without_comment(hidden)) == line.row
  }
}

test "all the filled rows of a clean copy are true under one head number, which won or tied" (
  seed: u32,
) {
  whole = draw(:product, seed)
  var output = clean.ready_for(whole)
  var text = ""
  _ = judge_table(whole, edit output, it => text.add(it.utf8_lossy()), _ => {})

  // This is what an editor has after dropping the notes and the brackets.
  filled = text.lines()[1..]
    .filter(line => not line.contains("# wrong"))
    .map(line => row.without_comment(line).replace("[", "").replace("]", ""))
  expect winning_heads(whole).any(head => filled.all(line => {
    [_, running, _, answer] = line.words().list() else panic("it's x B = C")
    from_int(head * to_int(helpers.number(running))) == helpers.number(answer)
  }))
}

test "the drawn tables have every kind of line" {
  reports = List.filled_by(60, seed => model(draw(:product, u32(seed))).lines.join("\n"))
  for words in [
    ": right", ": wrong", "ruled out", "out of order", "isn't settled", "inconsistent",
  ] {
    expect reports.any(it => it.contains(words))
  }

  expect reports.any(it => it.contains("  head number") and it.contains("ruled out"))
  expect reports.any(it => it.contains("isn't settled") and not it.contains("inconsistent"))
}

type Step = Int where 1 <= it <= 20
type Steps = List<Step> where 1 <= it.size <= 8

test "a true table that rises to sixty is in order, and keeps its own numbers" (
  is_square: Bool,
  steps: Steps,
  seed: u32,
) {
  var rng = random.new(seed), times: List<Int> = [60]
  for step in steps {
    if times[0] > step { times.insert(0, times[0] - step) }
  }

  head = 1 + rng.below(59)
  kind: Kind = if is_square { :square } else { :product }
  written: Entry? = if is_square { none } else { Entry.of(from_int(head)) }
  var whole = Table {
    line_number: 1,
    heading: Heading { kind, head: written, from: each(none, some(from_int(1))) },
  }

  for n in times {
    answer = answer_for(kind, head, n) else panic("it isn't a reciprocal")
    var entries: List<Entry> = [damaged(n, 4, edit rng), damaged(answer, 6, edit rng)]
    if written is some(entry) { entries.insert(0, entry) }
    whole.lines.push(Line { number: 2, row: Row { kind, entries } })
  }

  for at, standing in whole.standings() {
    expect not standing.is_out_of_order
    expect standing.kept.any(it => it.running_number() == from_int(times[at]))
  }
}
