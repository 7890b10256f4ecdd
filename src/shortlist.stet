// Lists the true rows that a damaged one may be, where that takes no search. That's so for every
// row of reciprocals, and for any other that's legible before its `=`.
import ./entry { Entry, keeps_digits }
import ./equation {
  Equation, either_side_decides_reciprocals, inputs_decide_answer, true_reciprocals_are_regular,
}
import ./lists { has_no_repeats }
import ./number { Number }
import ./reciprocal
import ./regular
import ./row { Row, keeps_digits_except, keeps_every_digit }

// A list that has all of the row's restorations, and perhaps other true rows too.
pub fn for_restoring(row: Row) -> List<Equation>? {
  claim if result is some(rows) {
    has_no_repeats(rows) and every equation: Equation {
      if keeps_every_digit(row, equation) { rows.has(equation) }
    }
  } else {
    row.kind is not :reciprocal
  }

  entries = row.entries

  // Each side of a row of reciprocals determines the other, so it's enough to use the better one.
  ignored = if row.kind is :reciprocal and is_better(entries[1], entries[0]) {
    0
  } else {
    entries.size - 1
  }

  ignoring(row, ignored)
}

fn is_better(entry: Entry, other: Entry) -> Bool {
  (entry.number() is not none, entry.legible_digits())
    > (other.number() is not none, other.legible_digits())
}

// Lists the true rows that agree with all of a row's entries but one, if that takes no search.
pub fn ignoring(row: Row, ignored: Size) -> List<Equation>? {
  require ignored < row.entries.size
  claim if result is some(rows) {
    has_no_repeats(rows) and every equation: Equation {
      if keeps_digits_except(row, equation, ignored) { rows.has(equation) }
    }
  }

  if row.kind is :reciprocal {
    return reciprocal_rows(row.entries[1 - ignored], 1 - ignored)
  }

  if ignored != row.kind.input_count { return none }
  only = try Equation.work_out(row.kind, try row.inputs())
  prove every equation: Equation {
    if keeps_digits_except(row, equation, ignored) { equation == only }
  } by {
    inputs_decide_answer(equation, only)
  }

  [only]
}

// The rows of reciprocals that the entry admits at its position, in the order of a table.
fn reciprocal_rows(entry: Entry, position: Size) -> List<Equation> {
  require position <= 1
  claim has_no_repeats(result)
  claim every equation: Equation {
    if equation.kind is :reciprocal and keeps_digits(entry, equation.numbers[position]) {
      result.has(equation)
    }
  } by {
    true_reciprocals_are_regular(equation.numbers)
  }

  numbers = candidates(entry)
  var rows = List<Equation>()
  for done, number in numbers {
    invariant has_no_repeats(rows)
    invariant every equation: Equation {
      rows.has(equation)
        == (equation.kind is :reciprocal and numbers[..done].has(equation.numbers[position]))
    }

    if reciprocal_row(number, position) is some(found) { rows.push(found) }
  }

  rows.sort_by(found => found.numbers[0].places.reversed())
  rows
}

fn candidates(entry: Entry) -> List<Number> {
  claim has_no_repeats(result)
  claim every number: Number {
    if reciprocal.is_regular(number) and keeps_digits(entry, number) { result.has(number) }
  }

  if entry.number() is some(whole) { [whole] } else { regular.admitted_by(entry) }
}

// The one row of reciprocals that has this number at this position. It's none for an irregular one.
fn reciprocal_row(number: Number, position: Size) -> Equation? {
  require position <= 1
  claim if result is some(found) {
    found.kind is :reciprocal and found.numbers[position] == number
  } by {
    if position == 1 and result is some(found) {
      reciprocal.has_only_one(found.numbers[0], found.numbers[1], number)
    }
  }

  claim every equation: Equation {
    if equation.kind is :reciprocal and equation.numbers[position] == number { result == equation }
  } by {
    true_reciprocals_are_regular(equation.numbers)
    if result is some(found) { either_side_decides_reciprocals(found, equation, position) }
  }

  input = if position == 0 { number } else { try reciprocal.of(number).number() }
  Equation.work_out(:reciprocal, [input])
}
