// What it means to fill the gaps of a long multiplication. These terms are only for claims.
part proofs/filling

import ./choices { Choices }
import ./number { Number, Place, column_sum, floating, place_at, value }

// The places of both factors. Those of a square are the same.
pub type Filling = [List<Place>; 2]

pub spec fn sum_of(filling: Filling, column: Int) -> Int {
  column_sum(filling[0], filling[1], column)
}

pub spec fn carry_into(filling: Filling, column: Int) -> Int {
  claim result >= 0

  if column <= 0 {
    0
  } else {
    (sum_of(filling, column - 1) + carry_into(filling, column - 1)) / 60
  }
}

// The product's place in one column.
pub spec fn place_of(filling: Filling, column: Int) -> Place {
  Place((sum_of(filling, column) + carry_into(filling, column)) % 60)
}

pub spec fn is_among(places: [Place], choices: [Choices]) -> Bool {
  places.size == choices.size and every at, place in places { choices[at].has(place) }
}

// Whether the product has one of the answer's choices in each column.
pub spec fn gives(filling: Filling, answer: [Choices]) -> Bool {
  every column, choices in answer { choices.has(place_of(filling, column)) }
}

// How many empty places a whole number has at its end.
pub spec fn empties(n: Int) -> Int {
  claim result >= 0 and n == floating(n) * 60.power(result)

  if n > 0 and n % 60 == 0 { 1 + empties(n / 60) } else { 0 }
}

// Working by columns gives a true row's answer, at one of just two alignments.
pub proof fn true_answer_is_in_columns(left: Number, right: Number, answer: Number) {
  require floating(value(left.places) * value(right.places)) == value(answer.places)

  spec shift = empties(value(left.places) * value(right.places))
  claim left.places.size + right.places.size - (answer.places.size + shift) is 0 | 1
  claim every column in 0..left.places.size + right.places.size {
    place_of([left.places, right.places], column) == place_at(answer.places, column - shift)
  } by {
    columns_spell_product([left.places, right.places], answer.places, shift, column)
  }

  product_fills_its_columns(left, right, answer, shift)
}
