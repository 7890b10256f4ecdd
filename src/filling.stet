// What it means to fill the gaps of a long multiplication. These terms are only for claims.
import ./choices { Choices }
import ./number { Place, column_sum }

// The places of both factors. Those of a square are the same.
pub type Filling = [List<Place>; 2]

pub spec fn sum_of(filling: Filling, column: Int) -> Int {
  column_sum(filling[0], filling[1], column)
}

pub spec fn carry_into(filling: Filling, column: Int) -> Int {
  claim result >= 0

  if column <= 0 {
    0
  } else {
    (sum_of(filling, column - 1) + carry_into(filling, column - 1)) / 60
  }
}

// The product's place in one column.
pub spec fn place_of(filling: Filling, column: Int) -> Place {
  Place((sum_of(filling, column) + carry_into(filling, column)) % 60)
}

pub spec fn is_among(places: [Place], choices: [Choices]) -> Bool {
  places.size == choices.size and every at, place in places { choices[at].has(place) }
}

// Whether the product has one of the answer's choices in each column.
pub spec fn gives(filling: Filling, answer: [Choices]) -> Bool {
  every column, choices in answer { choices.has(place_of(filling, column)) }
}
