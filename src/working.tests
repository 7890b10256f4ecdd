import big
import ./entry { Sign }
import ./helpers { from_big, number, parse_row, to_big }

fn working(line: Str) -> Text {
  row = parse_row(line)
  inputs = row.inputs() else panic("they're legible")
  var lines = List<Text>()
  print_for(row.kind, inputs, row.entries[inputs.size], text => lines.push("|{text}"))
  lines.join("\n")
}

test "a multiplication shows each product, carry and difference" {
  expect working("square 1,25 = 1,0,25") == """
    |                1   25
    |times           1   25
    |by 25          25  625
    |by 1       1   25
    |columns    1   50  625
    |carries    1   10
    |answer     2    0   25
    |tablet     1    0   25
    |           ^
    """
}

test "the tablet's answer is set where it agrees best" {
  expect working("1,15 x 48 = 1,5") == """
    |                1   15
    |times               48
    |columns        48  720
    |carries    1   12
    |answer     1    0    0
    |tablet     1    5
    |                ^
    """
  expect working("2 x 3 = 6,?,1") == """
    |         2
    |times    3
    |columns  6
    |answer   6
    |tablet   6  ?  1
    |               ^
    """
}

test "an answer that has slipped along by a place is set under its own places" {
  expect working("1,2,3,4,5 x 1 = 2,3,4,5,6")
    .ends_with("|answer   1  2  3  4  5\n|tablet      2  3  4  5  6\n|         ^              ^")
}

test "a gap at an end is marked where the answer has nothing" {
  expect working("1,2 x 3 = 3,6,?")
    .ends_with("|answer   3  6\n|tablet   3  6  ?\n|               ^")
  expect working("2 x 3 = 6,?").ends_with("|answer   6\n|tablet   6  ?\n|            ^")
}

test "a reciprocal shows each factor" {
  expect working("reciprocal 2,5 = 28,47") == """
    |  2,5 x 12 = 25     factors so far: 12
    |   25 x 12 = 5      factors so far: 2,24
    |    5 x 12 = 1      factors so far: 28,48
    |1 is reached, so the reciprocal is 28,48
    |as a check, 2,5 x the tablet's 28,47 makes 59,57,55
    """
  expect working("reciprocal 14 = ?") == """
    |14 x 30 = 7   factors so far: 30
    |7 has no factor 2, 3 or 5, so there's no exact reciprocal
    """
}

// A printed line of a multiplication, with each cell under the number of the column that it's in.
data Printed { label: Text, cells: Map<Int, Text> }

// Reads a multiplication back, going only by where its words stand on the page.
fn read_columns(lines: [Text]) -> List<Printed> {
  labels: List<Text> = lines.map(line => {
    if line.starts_with(" ") { "" } else { line.cut_text("  ").0 }
  })

  var width = 0
  for at, line in lines {
    for word in line[labels[at].size..].words() { width = max(width, word.size + 2) }
  }

  List.filled_by(lines.size, at => {
    var cells = Map<Int, Text>(), end = labels[at].size
    for word in lines[at][labels[at].size..].words() {
      end = lines[at].skip(end, " ") + word.size
      expect (lines[0].size - end) % width == 0
      cells[(lines[0].size - end) / width] = word
    }

    Printed { label: labels[at], cells }
  })
}

fn printed(label: Str, start: Int, values: [Int]) -> Printed {
  var cells = Map<Int, Text>()
  for at, value in values { cells[start + at] = "{value}" }
  Printed { label, cells }
}

// The lines of a long multiplication, down to its answer.
fn model_multiplication(left: Number, right: Number) -> List<Printed> {
  var lines: List<Printed> = [
    printed("", 0, left.places.map(place => Int(place))),
    printed("times", 0, right.places.map(place => Int(place))),
  ]
  var sums = List.filled(left.places.size + right.places.size - 1, 0)
  for shift, factor in right.places {
    products = left.places.map(place => Int(place) * factor)
    for at, product in products { sums[shift + at] += product }
    if factor != 0 and right.places.size > 1 { lines.push(printed("by {factor}", shift, products)) }
  }

  var received = Map<Int, Text>(), answer = List<Int>(), carry = 0
  for at, sum in sums {
    answer.push((sum + carry) % 60)
    carry = (sum + carry) / 60
    if carry > 0 { received[at + 1] = "{carry}" }
  }

  if carry > 0 { answer.push(carry) }
  lines.push(printed("columns", 0, sums))
  if not received.is_empty() { lines.push(Printed { label: "carries", cells: received }) }
  lines + [printed("answer", 0, answer)]
}

fn big_product(left: Number, right: Number) -> Number { from_big(to_big(left).mul(to_big(right))) }

// Returns the number of columns that are marked.
fn check_multiplication(kind: Kind, inputs: [Number], written: Entry) -> Int {
  var text = List<Text>()
  print_for(kind, inputs, written, line => text.push(line))
  lines = read_columns(text)
  model = model_multiplication(inputs[0], inputs[inputs.size - 1])
  expect lines[..model.size] == model

  tablet = lines[model.size]
  start = tablet.cells.keys().min() else panic("an entry has a place")
  expect tablet.label == "tablet" and tablet.cells.size == written.signs.size
  for at, sign in written.signs { expect tablet.cells.get(start + at) == "{sign}" }

  answer = model[model.size - 1].cells
  var marks = Map<Int, Text>()
  for column in answer.keys() + tablet.cells.keys() {
    place = answer.get(column)?.to_int() else 0
    sign = written.signs.get(column - start) else entry.empty
    is_end = column == start or column == start + written.signs.size - 1
    if not sign.admits(Place(place)) or (is_end and place == 0) { marks[column] = "^" }
  }

  last_lines: List<Printed> = if marks.is_empty() {
    []
  } else {
    [Printed { label: "", cells: marks }]
  }

  expect lines[model.size + 1..] == last_lines
  marks.size
}

test "every cell of a multiplication is true, and stands in its column" (
  left: Number,
  right: Number,
  written: Entry,
) {
  _ = check_multiplication(:product, [left, right], written)
  _ = check_multiplication(:square, [left], written)
}

test "an answer with one wrong place gets one mark" (left: Number, right: Number, at: Size) {
  places = big_product(left, right).places
  var signs = places.map(place => Sign.of(place))
  expect check_multiplication(:product, [left, right], Entry { signs }) == 0
  signs[at % places.size] = Sign.of(places[at % places.size] % 59 + 1)
  expect check_multiplication(:product, [left, right], Entry { signs }) == 1
}

type Few<T> = List<T> where it.size <= 2

test "the working has a mark just when the row is wrong" (
  left: Number,
  right: Number,
  below: Few<Sign>,
  above: Few<Sign>,
  hidden: Few<Size>,
) {
  product = big_product(left, right)
  var signs = below + product.places.map(place => Sign.of(place)) + above
  for at in hidden { signs[at % signs.size] = entry.unreadable }
  if not entry.is_trimmed(signs) { return }
  written = Entry { signs }
  expect (check_multiplication(:product, [left, right], written) == 0) == written.admits(product)
}

type ShortNumber = Number where it.places.size <= 6

test "no alignment has fewer marks than the one that's shown" (
  left: ShortNumber,
  right: ShortNumber,
  below: Few<Place>,
  above: Few<Place>,
  lost_below: u8,
  lost_above: u8,
) {
  answer = big_product(left, right).places
  rest = answer[Int(lost_below) % answer.size..]
  kept = rest[..rest.size - Int(lost_above) % rest.size]
  places = Number.of(below + kept + above)?.places else return
  written = Entry { signs: places.map(place => Sign.of(place)) }
  mark_count = check_multiplication(:product, [left, right], written)
  for start in 1 - places.size..answer.size {
    var count = 0
    for column in -places.size..answer.size + places.size {
      if (answer.get(column) else 0) != (places.get(column - start) else 0) { count += 1 }
    }

    expect mark_count <= count
  }
}

type Exponent = Int where 0 <= it <= 20

test "each step to a reciprocal is true, and follows from the last" (
  exponents: [Exponent; 3],
  other: Number?,
  answer: Number,
) {
  var whole = to_big(other else number("1"))
  for at, prime in [2, 3, 5] {
    whole = whole.mul(big.Integer.from_int(prime).pow(exponents[at]))
  }

  original = from_big(whole)
  var lines = List<Text>()
  print_for(:reciprocal, [original], Entry.parse("{answer}"), line => lines.push(line))

  var rest = copy original, factors = number("1")
  for line in lines[..lines.size - 2] {
    words = line.words().list()
    factor = number(words[2])
    before = replace(edit rest, big_product(rest, factor))
    factors = big_product(factors, factor)
    expect words.join(" ") == "{before} x {factor} = {rest} factors so far: {factors}"
  }

  if rest == number("1") {
    expect big_product(original, factors) == rest
    expect lines[lines.size - 2] == "1 is reached, so the reciprocal is {factors}"
  } else {
    expect other is not none and Int(rest.places[0]).gcd(60) == 1
    expect lines[lines.size - 2] == "{rest} has no factor 2, 3 or 5, so there's no exact reciprocal"
  }

  expect lines.last()
    == "as a check, {original} x the tablet's {answer} makes {big_product(original, answer)}"
}
