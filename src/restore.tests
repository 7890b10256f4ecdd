// Compares the restorations with a model that tries every filling, in plain integers.
import big
import random
import ./entry { Entry, Sign }
import ./equation { Kind }
import ./helpers { digit_or_place, from_big, from_int, hide, parse_row, to_big, to_int }
import ./number { Number }

fn without_empty_end(n: Int) -> Int {
  if n % 60 == 0 { without_empty_end(n / 60) } else { n }
}

fn model_answer(kind: Kind, inputs: [Int]) -> Int? {
  if kind is not :reciprocal {
    return without_empty_end(inputs[0] * inputs[inputs.size - 1])
  }

  var power = i128(1)
  for _ in 0..20 {
    if power % inputs[0] == 0 { return Int(power / inputs[0]) }
    power *= 60
  }

  none
}

fn shows(sign: Sign, place: Int) -> Bool {
  (sign.tens is none or sign.tens == u8(place / 10))
    and (sign.units is none or sign.units == u8(place % 10))
}

fn model_fits(entry: Entry, n: Int) -> Bool {
  var rest = n
  for sign in entry.signs {
    if rest == 0 or not shows(sign, rest % 60) { return false }
    rest /= 60
  }

  rest == 0 and n % 60 != 0
}

fn model_values(entry: Entry) -> List<Int> {
  var values: List<Int> = [0]
  for sign in reverse entry.signs {
    places = List.filled_by(60, place => place).filter(place => shows(sign, place))
    values = values.flat_map(high => places.map(place => high * 60 + place))
  }

  values.filter(n => model_fits(entry, n))
}

fn model(row: Row) -> List<List<Int>> {
  var found = List<List<Int>>()
  seconds = model_values(row.entries[row.kind.input_count - 1])
  for first in model_values(row.entries[0]) {
    for at in 0..if row.kind is :product { seconds.size } else { 1 } {
      inputs: List<Int> = if row.kind is :product { [first, seconds[at]] } else { [first] }
      if model_answer(row.kind, inputs) is some(answer)
          and model_fits(row.entries[inputs.size], answer) {
        found.push(inputs + [answer])
      }
    }
  }

  found.sorted()
}

fn restorations(row: Row) -> List<List<Int>> {
  var all = Restorations(row), found = List<List<Int>>()
  while all.next() is some(equation) { found.push(equation.numbers.map(it => to_int(it))) }
  found.sorted()
}

// Favors the places that make long runs of carries, empty places and regular numbers.
fn draw_input(edit rng: random.Rng, kind: Kind) -> Int {
  var n = 1
  if kind is :reciprocal and rng.below(4) > 0 {
    for _ in 0..rng.below(8) { n *= [2, 3, 5][rng.below(3)] }
    return without_empty_end(n)
  }

  n = 1 + rng.below(59)
  for _ in 0..rng.below(if kind is :reciprocal { 2 } else { 5 }) {
    n = n * 60 + if rng.below(2) == 0 { [0, 1, 30, 59][rng.below(4)] } else { rng.below(60) }
  }

  without_empty_end(n)
}

// A legible row that's true, or sometimes has a mistake.
fn draw_entries(edit rng: random.Rng, kind: Kind) -> List<Entry> {
  inputs = List.filled_by(kind.input_count, _ => draw_input(edit rng, kind))
  var answer = model_answer(kind, inputs) else without_empty_end(1 + rng.below(4000))
  if rng.below(4) == 0 { answer = without_empty_end(answer + 60.pow(rng.below(4))) }
  (inputs + [answer]).map(n => Entry.of(from_int(n)))
}

// The same, with gaps in it.
fn draw_row(edit rng: random.Rng, kind: Kind) -> Row {
  var entries = draw_entries(edit rng, kind)
  hide(edit rng, edit entries[..kind.input_count], rng.below(3), digit_or_place)
  hide(edit rng, edit entries[kind.input_count..], rng.below(10), digit_or_place)
  Row { kind, entries }
}

test "the restorations are the model's, each once" (kind: Kind, seed: u32) {
  var rng = random.new(seed)
  for _ in 0..10 {
    row = draw_row(edit rng, kind)
    expect ("{row}", restorations(row)) == ("{row}", model(row))
  }
}

// Hides tens and units all over an entry, but leaves it at most `limit` fillings.
fn hide_many(edit rng: random.Rng, edit entry: Entry, limit: Int) {
  var fillings = 1
  for _ in 0..12 {
    at = rng.below(entry.signs.size)
    if rng.below(2) == 0 {
      if entry.signs[at].tens is none or fillings * 6 > limit { continue }
      entry.signs[at].tens = none
      fillings *= 6
    } else {
      if entry.signs[at].units is none or fillings * 10 > limit { continue }
      entry.signs[at].units = none
      fillings *= 10
    }
  }
}

test "with several gaps in each factor, the restorations are the model's" (
  is_square: Bool,
  seed: u32,
) {
  var rng = random.new(seed)
  kind: Kind = if is_square { :square } else { :product }
  var entries = draw_entries(edit rng, kind)
  for at in 0..kind.input_count {
    hide_many(edit rng, edit entries[at], if is_square { 8000 } else { 400 })
  }

  hide(edit rng, edit entries[kind.input_count..], rng.below(8), digit_or_place)
  row = Row { kind, entries }
  expect ("{row}", restorations(row)) == ("{row}", model(row))
}

// Finds the second factor by division, so that it can have any number of gaps.
fn model_by_division(first: Entry, second: Entry, answer: Entry) -> List<List<Int>> {
  var found = List<List<Int>>()
  divisors = model_values(first)
  for written in model_values(answer) {
    for empties in 0..=first.signs.size + second.signs.size - answer.signs.size {
      whole = written * 60.pow(empties)
      for divisor in divisors {
        if whole % divisor == 0 and model_fits(second, whole / divisor) {
          found.push([divisor, whole / divisor, written])
        }
      }
    }
  }

  found.sorted()
}

test "with too many gaps to try every filling, the restorations are what division finds" (
  seed: u32,
) {
  var rng = random.new(seed)
  var entries = draw_entries(edit rng, :product)
  for at, limit in [4000, 60.pow(5), 100] { hide_many(edit rng, edit entries[at], limit) }
  expected = model_by_division(entries[0], entries[1], entries[2])
  var row = Row { kind: :product, entries }
  expect ("{row}", restorations(row)) == ("{row}", expected)

  row.entries.swap(0, 1)
  swapped: List<List<Int>> = expected.map(it => [it[1], it[0], it[2]])
  expect ("{row}", restorations(row)) == ("{row}", swapped.sorted())
}

// A factor of up to twenty places, and another. The first is mostly 2s, 3s and 5s, which the second
// often has the rest of, so that their product ends in many empty places.
fn draw_long_factors(edit rng: random.Rng) -> (Number, Number) {
  var first = big.Integer.from_int(1), second = big.Integer.from_int(1)
  primes: List<Int> = [[2, 3, 5][rng.below(3)], [2, 3, 5][rng.below(3)]]
  is_reciprocal = rng.below(2) == 0
  for _ in 0..rng.below(60) {
    prime = primes[rng.below(2)]
    first = first.mul_int(prime)
    second = second.mul_int(if is_reciprocal { 60 / prime } else { 1 + rng.below(7) })
  }

  factors = [first, second].map(it => {
    places = from_big(it.mul_int(if rng.below(2) == 0 { 1 } else { 1 + rng.below(59) })).places
    Number.of(copy places.first_items(20)) else panic("its last place isn't empty")
  })

  (factors[0], factors[1])
}

fn big_values(entry: Entry) -> List<big.Integer> {
  var values: List<big.Integer> = [big.Integer.from_int(0)]
  for at, sign in reverse entry.signs {
    is_end = at == 0 or at == entry.signs.size - 1
    places = List.filled_by(60, it => it).filter(it => shows(sign, it) and not (is_end and it == 0))
    values = values.flat_map(high => places.map(place => high.mul_int(60).add_int(place)))
  }

  values
}

fn model_by_long_division(first: Entry, second: Entry, answer: Entry) -> List<Text> {
  var found = List<Text>()
  divisors = big_values(first)
  for written in big_values(answer) {
    for empties in 0..=first.signs.size + second.signs.size - answer.signs.size {
      whole = written.mul(big.Integer.from_int(60).pow(empties))
      for divisor in divisors {
        division = whole.div_rem_floor(divisor) else panic("no entry is zero")
        if not division.remainder.is_zero() { continue }
        other = from_big(division.quotient)
        if to_big(other) == division.quotient and second.admits(other) {
          found.push("{from_big(divisor)} {other} {from_big(written)}")
        }
      }
    }
  }

  found.sorted()
}

// If the search is left to guess at these, it runs out of time.
test "a long product is restored if one factor and the answer have few fillings" (seed: u32) {
  var rng = random.new(seed)
  (first, second) = draw_long_factors(edit rng)
  original = [first, second, from_big(to_big(first).mul(to_big(second)))]
  var entries = original.map(it => Entry.of(it))
  for _ in 0..1 + rng.below(2) {
    edit signs = entries[2 * rng.below(2)].signs
    at = if rng.below(2) == 0 { signs.size - 1 } else { rng.below(signs.size) }
    signs[at] = Sign { tens: none, units: if rng.below(4) == 0 { signs[at].units } else { none } }
  }

  kept_in_ten = 3 * rng.below(2)
  for edit sign in entries[1].signs {
    if rng.below(10) >= kept_in_ten { sign = entry.unreadable }
  }

  expected = model_by_long_division(entries[0], entries[1], entries[2])
  expect expected.has(original.map(it => "{it}").join(" "))

  side = rng.below(2)
  entries.swap(0, side)
  var all = Restorations(Row { kind: :product, entries }), found = List<Text>()
  while all.next() is some(equation) {
    found.push([side, 1 - side, 2].map(at => "{equation.numbers[at]}").join(" "))
  }

  expect found.sorted() == expected
}

// Lists a row's restorations as they come, with so much work allowed before division takes over.
fn listed_within(row: Row, allowance: Int) -> List<Equation> {
  var all = Restorations(row), found = List<Equation>()
  if edit all.proposals is :search_then_divide(limited) { limited.plan.allowance = allowance }
  while all.next() is some(equation) { found.push(equation) }
  found
}

test "whenever division takes over, the restorations come as the search alone has them" (
  seed: u32,
) {
  var rng = random.new(seed)
  var entries = draw_entries(edit rng, :product)
  for at, limit in [10, 60.pow(5), 360] { hide_many(edit rng, edit entries[at], limit) }
  entries.swap(0, rng.below(2))
  row = Row { kind: :product, entries }
  for allowance in [0, rng.below(100), rng.below(2000)] {
    expect listed_within(row, allowance) == listed_within(row, Int.max_value())
  }
}

test "division keeps the search's order at both alignments, and from the low end" {
  line = each("? x ?,? = ?", "?,?,?,? x 3,22,30 = ?,30", "5,47,13,20 x ?,?,?,? = ?")
  row = parse_row(line)
  expect listed_within(row, each(0, 300, 3000)) == listed_within(row, Int.max_value())
}

test "rows with little left have the model's restorations" {
  line = each(
    "? x ? = ?",
    "? x ? = ?,?",
    "?,? x ? = ?",
    "?,? x ? = 1,?0",
    "?,? x 1,?5 = ?",
    "square ?,? = ?,?",
    "square ?,? = ?,?,?",
    "square ?,?,? = ?,?,?,40",
    "reciprocal ? = ?",
    "reciprocal ?,? = ?,?,?",
    "reciprocal ?,? = 44,26,40",
    "reciprocal ?,? = 7",
  )
  row = parse_row(line)
  expect restorations(row) == model(row)
}

test "a long row of reciprocals is restored with most of it lost" {
  row = parse_row("reciprocal ?,?,?,?,?,?,?,24,9 = 48,56,?,?,?,?,?,?,?,?,?,?,?,?,?,?,?,?,?,?,?,?")
  var all = Restorations(row)

  // This is 3^30.
  expect all.next().map(found => "{found.numbers[0]}") == "1,13,32,57,41,25,37,24,9"
  expect all.next() is none
}
