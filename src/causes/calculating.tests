import random
import ../causes { expect_model_explanation, suggest }
import ../equation { Kind }
import ../helpers { hide, one_digit }
import ../row { whole_text }
import ./scribe {
  agree, draw_equation, draw_sparse, gives, highest_first, losing_carry, model_fillings, model_line,
  spoil,
}

test "each lost carry is suggested" (is_square: Bool, seed: u32) {
  var rng = random.new(seed)
  intended = draw_equation(edit rng, if is_square { :square } else { :product })
  position = intended.numbers.size - 1
  for column in 1..12 {
    (amount, spoiled) = losing_carry(intended, column)
    if spoiled.is_empty() or spoiled == highest_first(intended.numbers[position]) { continue }
    row = spoil(intended, position, spoiled)
    suggestions = suggest(row)
    expect suggestions.has(Suggestion { cause: :lost_carry(column, amount), position, intended })
    for suggestion in suggestions { expect gives(suggestion, row) }
  }
}

// The true rows that agree with what's before the `=`, by the first number and then the second.
fn model_true_rows(row: Row) -> List<Equation> {
  var all: List<List<Number>> = [[]]
  for entry in row.entries[..row.kind.input_count] {
    numbers = model_fillings(entry)
    all = all.flat_map(earlier => numbers.map(it => earlier + [it]))
  }

  all.filter_map(inputs => Equation.work_out(row.kind, inputs))
}

// A wrong answer, and the words for its slip, which is suggested in the order of `rank`.
data Miscalculation { rank: Int, words: Text, answer: List<Int> }

fn miscalculations(intended: Equation) -> List<Miscalculation> {
  last = intended.kind.input_count
  meant = highest_first(intended.numbers[last])
  var all = List<Miscalculation>()
  for column in 1..intended.numbers[0].places.size + intended.numbers[last - 1].places.size {
    if intended.kind is :reciprocal { break }
    (amount, answer) = losing_carry(intended, column)
    words = "a carry of {amount} out of column {column} from the right was lost"
    if amount > 0 and answer.size > 0 { all.push(Miscalculation { rank: column, words, answer }) }
  }

  if meant.count(place => place == 0) >= 2 {
    answer = meant.filter(place => place != 0)
    all.push(Miscalculation { rank: 98, words: "all the empty places were omitted from _", answer })
  }

  for size in 1..meant.size - 1 {
    if meant[size - 1] == 0 { continue }
    all.push(Miscalculation { rank: 99, words: "_ was cut short", answer: meant[..size] })
  }

  all
}

pub fn model_calculating_lines(row: Row) -> List<Text> {
  written = row.entries[row.kind.input_count]
  var readings = List.filled(100, List<Text>())
  for intended in model_true_rows(row) {
    for slip in miscalculations(intended) {
      if not agree(written.signs.reversed(), slip.answer) { continue }
      readings[slip.rank].push("{slip.words.replace("_", "{written}")}: {whole_text(intended)}")
    }
  }

  readings.filter_map(it => model_line(it))
}

test "a slip in calculating is named, whichever digits are lost" (kind: Kind, seed: u32) {
  var rng = random.new(seed)
  intended = if rng.below(2) == 0 {
    draw_equation(edit rng, kind)
  } else {
    draw_sparse(edit rng, kind)
  }

  planted = miscalculations(intended)
  for word in ["carry", "empty", "short"] {
    slip = rng.choice(planted.filter(it => it.words.contains(word))) else continue
    var row = spoil(intended, kind.input_count, slip.answer)
    hide(edit rng, edit row.entries[..kind.input_count], 2, one_digit)
    hide(edit rng, edit row.entries[kind.input_count..], rng.below(5), one_digit)
    expect_model_explanation(row)
  }
}
