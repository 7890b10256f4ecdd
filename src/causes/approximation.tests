import big
import random
import ../causes { expect_model_explanation }
import ../helpers { from_big, from_int, hide, legible_row, one_digit, parse_row, to_big }
import ../number { Place }
import ./scribe { agree, highest_first, model_fillings, model_line }

fn approximation(row: Row) -> Rounding? {
  fillings = causes.input_fillings(row) else panic("it has few gaps")
  found = approximations(row, fillings)
  expect found.size <= 1 and not found.any(it => it.has_other_readings)
  found.first()?.how
}

fn rounding(line: Str) -> Rounding? { approximation(parse_row(line)) }

// The reciprocal of 7 is 8,34,17,8,34,17… and that of 59 is 1,1,1…
test rounding {
  "reciprocal 7 = 8,34,17" => :down
  "reciprocal 7 = 8,34,18" => :up
  "reciprocal 7 = 8,34,16" => none
  "reciprocal 7 = 8,34,19" => none
  "reciprocal 59 = 1,1,1"  => :down
  "reciprocal 7 = 1"       => none
  "reciprocal 1,1 = 1"     => :up
  "reciprocal 1,2 = 1"     => none
  "reciprocal 8 = 7,29"    => none
  "reciprocal 7 = 8,3?,17" => :down
  "square 7 = 8,34,17"     => none
}

// The first `count` places of a number's reciprocal, by long division.
fn reciprocal_places(n: Number, count: Int) -> big.Integer {
  power = big.Integer.from_int(60).pow(n.places.size + count - 1)
  (power.div_rem_floor(to_big(n)) else panic("a number isn't zero")).quotient
}

fn model_rounding(n: Number, answer: Number) -> Rounding? {
  // A number has fewer than six twos for each place, so a regular one divides this power.
  power = big.Integer.from_int(60).pow(6 * n.places.size)
  if power.div_rem_floor(to_big(n))?.remainder.is_zero() == true { return none }
  for count in 1..=answer.places.size + n.places.size {
    first_places = reciprocal_places(n, count)
    if answer == from_big(first_places) { return :down }
    if answer == from_big(first_places.add_int(1)) { return :up }
  }

  none
}

fn expect_model_rounding(n: Number, answer: Number) {
  row = legible_row(:reciprocal, [n, answer])
  expect ("{row}", approximation(row)) == ("{row}", model_rounding(n, answer))
}

type ShortNumber = Number where it.places.size <= 8

test "an approximation is what long division gives, and a near miss isn't" (
  n: ShortNumber,
  other: ShortNumber,
) {
  expect_model_rounding(n, other)
  for count in [1, 2, 3, 5, 12] {
    for change in -2..=2 {
      near = reciprocal_places(n, count).add_int(change)
      if near.sign() > 0 { expect_model_rounding(n, from_big(near)) }
    }
  }
}

test "each approximation by one place is what long division gives, for the numbers up to 3,0" {
  for n in 1..=180 {
    for place in 1..60 {
      expect_model_rounding(from_int(n), Number.single(Place(place)))
    }
  }
}

// Cuts each number's reciprocal off at every length, and keeps those that the tablet could show.
pub fn model_approximation_lines(row: Row) -> List<Text> {
  if row.kind is not :reciprocal { return [] }
  var readings = List.filled(Rounding.all.size, List<Text>())
  for n in model_fillings(row.entries[0]) {
    for count in 1..=row.entries[1].signs.size + 2 {
      for change in 0..=1 {
        answer = from_big(reciprocal_places(n, count).add_int(change))
        if not agree(row.entries[1].signs.reversed(), highest_first(answer)) { continue }
        how = model_rounding(n, answer) else continue
        words = if how is :down { "cut short" } else { "rounded up" }
        line = "it's an approximation: the endless reciprocal of {n}, {words} to {answer}"
        readings[Int(how)].push_unique(line)
      }
    }
  }

  readings.filter_map(it => model_line(it))
}

test "an approximation is named, whichever digits are lost" (n: ShortNumber, seed: u32) {
  var rng = random.new(seed)
  for change in -1..=2 {
    near = reciprocal_places(n, 1 + rng.below(6)).add_int(change)
    if near.is_zero() { continue }
    var row = legible_row(:reciprocal, [n, from_big(near)])
    hide(edit rng, edit row.entries, 1, one_digit)
    hide(edit rng, edit row.entries[..1], rng.below(2), one_digit)
    hide(edit rng, edit row.entries[1..], rng.below(6), one_digit)
    expect_model_explanation(row)
  }
}

test "an approximation is named if it ends at an empty place or at 59, or is wholly lost" {
  n = each("?", "1,?", "59,5?", "1,0,?", "29,?9", "59,59,59", "1,0,0,0,1")
  answer = each("?", "?,?", "1,?", "?,?,1", "?,?,?,?,?,?,?,?,?")
  expect_model_explanation(parse_row("reciprocal {n} = {answer}"))
}
