// One line of a transcribed table.
import ./entry { Entry, keeps_digits }
import ./equation { Equation, Kind }
import ./number { Number }

pub data Row { kind: Kind, entries: List<Entry> } where entries.size == kind.input_count + 1

pub spec fn are_legible(entries: [Entry]) -> Bool {
  every entry in entries { entry.is_legible() }
}

pub spec fn all_keep_digits(entries: [Entry], numbers: [Number]) -> Bool {
  numbers.size == entries.size and every at, entry in entries { keeps_digits(entry, numbers[at]) }
}

// Returns none unless the whole row is legible.
pub fn Row.numbers(self) -> List<Number>? {
  claim (result is not none) == are_legible(@entries)
  claim if result is some(numbers) { all_keep_digits(@entries, numbers) }

  legible(@entries)
}

// Returns none unless all but the answer is legible.
pub fn Row.inputs(self) -> List<Number>? {
  claim (result is not none) == are_legible(@entries[..@kind.input_count])
  claim if result is some(numbers) { all_keep_digits(@entries[..@kind.input_count], numbers) }

  legible(@entries[..@kind.input_count])
}

fn legible(entries: [Entry]) -> List<Number>? {
  claim (result is not none) == are_legible(entries)
  claim if result is some(numbers) { all_keep_digits(entries, numbers) }

  var numbers = List<Number>()
  for entry in entries { numbers.push(try entry.number()) }
  numbers
}

pub spec fn keeps_every_digit(row: Row, equation: Equation) -> Bool {
  equation.kind == row.kind and all_keep_digits(row.entries, equation.numbers)
}

pub spec fn keeps_digits_except(row: Row, equation: Equation, ignored: Int) -> Bool {
  equation.kind == row.kind and every at, entry in row.entries {
    at == ignored or keeps_digits(entry, equation.numbers[at])
  }
}

// Whether some true row keeps every legible digit.
pub spec fn Row.can_be_true(self) -> Bool {
  any equation: Equation { keeps_every_digit(self, equation) }
}

pub fn Row.admits(self, equation: Equation) -> Bool {
  claim result == keeps_every_digit(self, equation)

  if equation.kind != @kind { return false }
  for at, entry in @entries {
    if not entry.admits(equation.numbers[at]) { return false }
  }

  true
}

pub fn Row.is_right(self) -> Bool {
  claim result == (are_legible(@entries) and @can_be_true())

  numbers = @numbers() else return false
  Equation.of(@kind, numbers) is not none
}

pub fn whole_text(equation: Equation) -> Text {
  layout(equation.kind, equation.numbers.map(number => "{number}"))
}

// Writes an equation that the row admits, with what was unreadable in square brackets.
pub fn Row.restored_text(self, equation: Equation) -> Text {
  layout(@kind, List.filled_by(@entries.size, at => @restored_entry(equation, at)))
}

fn Row.restored_entry(self, equation: Equation, at: Size) -> Text {
  @entries[at].restored_text(equation.numbers[at])
}

pub Row is Shown {
  fn text(self) -> Text { layout(@kind, @entries.map(entry => "{entry}")) }
}

fn layout(kind: Kind, parts: [Text]) -> Text {
  match kind {
    :product => "{parts[0]} x {parts[1]} = {parts[2]}"
    :square | :reciprocal => "{kind.name} {parts[0]} = {parts[1]}"
  }
}

// A product as it's written under its head number, which is its first factor.
pub fn Row.short_text(self) -> Text {
  require @kind is :product

  short_layout("{@entries[1]}", "{@entries[2]}")
}

pub fn Row.short_restored_text(self, equation: Equation) -> Text {
  require @kind is :product

  short_layout(@restored_entry(equation, 1), @restored_entry(equation, 2))
}

fn short_layout(running: Str, answer: Str) -> Text { "x {running} = {answer}" }

pub type BadRow {}

pub BadRow is Shown {
  fn text(self) -> Text { "expected A x B = C, square A = B or reciprocal A = B" }
}

const times_signs: List<Text> = ["x", "×", "*"]

// A row under a head number is written so.
pub fn begins_with_times(text: Str) -> Bool { times_signs.any(sign => text.starts_with(sign)) }

pub fn without_comment(line: Str) -> Str { line.cut('#').0.trim() }

// Returns none for a line that's blank, or only a comment.
pub fn Row.parse(line: Str) -> Row? {
  text = without_comment(line)
  if text.is_empty() { return none }
  (question, some(answer)) = text.cut('=') else fail BadRow {}
  for kind in [Kind.square, :reciprocal] {
    if question.strip_prefix(kind.name) is some(input) {
      return Row { kind, entries: parse_entries([input, answer]) }
    }
  }

  (left, right) = cut_at_times(question) else fail BadRow {}
  Row { kind: :product, entries: parse_entries([left, right, answer]) }
}

// Reads `x B = C`, without a comment, as a product of the head number.
pub fn Row.parse_short(head: Entry, text: Str) -> Row {
  (question, some(answer)) = text.cut('=') else fail BadRow {}
  (left, right) = cut_at_times(question) else fail BadRow {}

  // In `* 3 x 4`, what's before the x counts as part of the first factor, as in a whole row.
  if not left.is_empty() { fail entry.not_a_number("{head} {left.trim()}") }
  Row { kind: :product, entries: [head, Entry.parse(right.trim()), Entry.parse(answer.trim())] }
}

fn cut_at_times(question: Str) -> (Str, Str)? {
  for sign in times_signs {
    if question.cut_text(sign) is (left, some(right)) { return (left, right) }
  }

  none
}

fn parse_entries(parts: [Str]) -> List<Entry> { parts.map(part => Entry.parse(part.trim())) }
