// Lemmas that tie the columns of a multiplication to its value.
part of filling

// What a number's places from `from` up stand for, when that one counts units.
spec fn value_from(places: [Place], from: Int) -> Int {
  decreases places.size - from
  claim result >= 0

  if from >= places.size { 0 } else { place_at(places, from) + 60 * value_from(places, from + 1) }
}

// The same, for the column sums from `from` up to `end`.
spec fn sums_from(left: [Place], right: [Place], from: Int, end: Int) -> Int {
  decreases end - from
  claim result >= 0

  if from >= end {
    0
  } else {
    column_sum(left, right, from) + 60 * sums_from(left, right, from + 1, end)
  }
}

proof fn value_from_inside(places: [Place], from: Int) {
  require 0 <= from <= places.size
  claim value_from(places, from) == value(places[from..])
  decreases places.size - from

  if from < places.size { value_from_inside(places, from + 1) }
}

proof fn value_from_below(places: [Place], shift: Int) {
  require shift >= 0
  claim value_from(places, -shift) == value(places) * 60.power(shift)

  if shift > 0 { value_from_below(places, shift - 1) } else { value_from_inside(places, 0) }
}

proof fn sums_by_top_place(left: [Place], right: [Place], from: Int, end: Int) {
  require end >= left.size + right.size

  spec top = right.size - 1
  claim sums_from(left, right, from, end)
    == if top < 0 {
      0
    } else {
      sums_from(left, right[..top], from, end) + right[top] * value_from(left, from - top)
    }

  decreases end - from

  if from < end { sums_by_top_place(left, right, from + 1, end) }
}

proof fn sums_make_product(left: [Place], right: [Place], end: Int) {
  require end >= left.size + right.size
  claim sums_from(left, right, 0, end) == value(left) * value(right)

  sums_by_top_place(left, right, 0, end)
  top = right.size - 1
  if top >= 0 {
    sums_make_product(left, right[..top], end)
    value_from_below(left, top)
    number.value_of_prefix(right, top)
  }
}

proof fn columns_spell_product(filling: Filling, answer: [Place], shift: Int, column: Int) {
  require shift >= 0, value(filling[0]) * value(filling[1]) == value(answer) * 60.power(shift)
  require 0 <= column < filling[0].size + filling[1].size

  spec end = filling[0].size + filling[1].size
  claim sums_from(filling[0], filling[1], column, end) + carry_into(filling, column)
    == value_from(answer, column - shift)
  claim place_of(filling, column) == place_at(answer, column - shift)

  if column > 0 {
    columns_spell_product(filling, answer, shift, column - 1)
  } else {
    sums_make_product(filling[0], filling[1], end)
    value_from_below(answer, shift)
  }
}

proof fn product_fills_its_columns(left: Number, right: Number, answer: Number, shift: Int) {
  require shift >= 0,
    value(left.places) * value(right.places) == value(answer.places) * 60.power(shift)
  claim left.places.size + right.places.size - (answer.places.size + shift) is 0 | 1

  product = value(left.places) * value(right.places)
  (columns, size) = (left.places.size + right.places.size, answer.places.size + shift)
  prove 60.power(columns - 2) <= product < 60.power(columns) by {
    number.size_bounds_value(left.places)
    power_of_sum(60, left.places.size, right.places.size)
  }

  prove 60.power(size - 1) <= product < 60.power(size) by {
    power_of_sum(60, answer.places.size, shift)
  }

  number.powers_are_in_order(size - 1, columns)
  number.powers_are_in_order(columns - 2, size)
}
