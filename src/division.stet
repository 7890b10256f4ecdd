// Restores a product by dividing each filling of its answer by each filling of one factor. The time
// goes by how many of those there are, however much of the other factor is lost.
part proofs/division

import big
import ./board { Side }
import ./equation { Equation, inputs_decide_answer }
import ./filling { empties, true_answer_is_in_columns }
import ./lists { has_no_repeats }
import ./number { Number, Place, floating, same_value_is_same_places, value, value_after_push }
import ./row { Row, keeps_every_digit }
import ./search { is_product }
import ./shape { Shape, count_fillings, most_fillings }

// For a row of these shapes, the factor that takes the fewest divisions, and how many. Returns none
// if both take too many.
pub fn best_side(shapes: [Shape]) -> (Side, Int)? {
  answers = try count_fillings(shapes[2..])
  var best: (Side, Int)? = none
  for side in 0..2 {
    count = answers * (count_fillings(shapes[side..side + 1]) else continue)
    if count <= (best?.1 else most_fillings) { best = (Side(side), count) }
  }

  best
}

// Divides by the factor on this side.
pub fn restorations(row: Row, side: Side) -> List<Equation> {
  require row.kind is :product
  claim has_no_repeats(result)
  claim every equation: Equation { result.has(equation) == keeps_every_digit(row, equation) }

  divisors = Shape.of(row.entries[side]).numbers()
  answers = Shape.of(row.entries[2]).numbers()
  var found = List<Equation>()
  for done, divisor in divisors {
    for at, answer in answers {
      invariant has_no_repeats(found) and every equation: Equation {
        found.has(equation)
          == (keeps_every_digit(row, equation)
            and (divisors[..done].has(equation.numbers[side])
              or (equation.numbers[side] == divisor and answers[..at].has(equation.numbers[2]))))
      }

      if restoration(row, side, divisor, answer) is some(equation) { found.push_unique(equation) }
    }
  }

  found
}

// The one restoration that has this factor and this answer, if there is one.
fn restoration(row: Row, side: Side, divisor: Number, answer: Number) -> Equation? {
  require row.kind is :product
  claim every equation: Equation {
    (result == equation)
      == (keeps_every_digit(row, equation)
        and equation.numbers[side] == divisor
        and equation.numbers[2] == answer)
  }

  other = try quotient(answer, divisor, row.entries[1 - side].signs.size)
  numbers: List<Number> = if side == 0 {
    [divisor, other, answer]
  } else {
    [other, divisor, answer]
  }

  found = try Equation.of(:product, numbers)
  if row.admits(found) { found } else { none }
}

// If a number of `size` places makes the answer when it's multiplied by the divisor, this is it.
fn quotient(answer: Number, divisor: Number, size: Size) -> Number? {
  claim every other: Number {
    if other.places.size == size and is_product(divisor, other, answer) { result == other }
  } by {
    if result is some(found) and value(found.places) == value(other.places) {
      same_value_is_same_places(found.places, other.places)
    }
  }

  // This is the most empty places that the product can end in. If it has one fewer, the quotient
  // gains an empty place, which is dropped.
  shift = try Size.of(divisor.places.size + size - answer.places.size)
  var whole = to_big(answer.places)
  for done in 0..shift {
    invariant whole.value() == value(answer.places) * 60.power(done)

    whole = whole.mul_int(60)
  }

  division = whole.div_rem_floor(to_big(divisor.places)) else panic("no number is zero")
  prove every other: Number {
    if other.places.size == size and is_product(divisor, other, answer) {
      division.remainder.value() == 0 and floating(division.quotient.value()) == value(other.places)
    }
  } by {
    if other.places.size == size and is_product(divisor, other, answer) {
      divides_exactly(divisor, other, answer, division.quotient.value(), division.remainder.value())
    }
  }

  if not division.remainder.is_zero() { return none }
  Number.of(to_places(division.quotient))
}

fn to_big(places: [Place]) -> big.Integer {
  claim result.value() == value(places)

  var whole = big.Integer.from_int(0)
  for place in reverse places { whole = whole.mul_int(60).add_int(place) }

  whole
}

fn to_places(whole: big.Integer) -> List<Place> {
  claim value(result) == whole.value()

  sixty = big.Integer.from_int(60)
  var places = List<Place>(), rest = copy whole
  while not rest.is_zero() {
    invariant value(places) + 60.power(places.size) * rest.value() == whole.value()

    division = rest.div_rem_floor(sixty) else panic("sixty isn't zero")
    place = Place(division.remainder.to_int() else panic("a remainder is below sixty"))
    proof value_after_push(places, place)
    places.push(place)
    rest = division.quotient
  }

  places
}
