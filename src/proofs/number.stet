// Lemmas about place value.
part of number

pub proof fn value_after_push(places: [Place], top: Place) {
  claim value(places + [top]) == value(places) + 60.power(places.size) * top

  if places.size > 0 { value_after_push(places[1..], top) }
}

pub proof fn value_of_prefix(places: [Place], at: Int) {
  require 0 <= at < places.size
  claim value(places[..at + 1]) == value(places[..at]) + 60.power(at) * places[at]
}

pub proof fn value_is_positive(places: [Place]) {
  require places.size > 0, places[places.size - 1] != 0
  claim value(places) > 0
}

pub proof fn total_after_change(columns: [Size], at: Int, column: Size) {
  require 0 <= at < columns.size
  claim total(columns.with_item_at(at, column))
    == total(columns) + 60.power(at) * (column - columns[at])

  if at > 0 { total_after_change(columns[1..], at - 1, column) }
}

proof fn power_of_sum(a: Int, b: Int) {
  require a >= 0, b >= 0
  claim 60.power(a + b) == 60.power(a) * 60.power(b)
}

pub proof fn same_value_is_same_places(a: [Place], b: [Place]) {
  require a.size == 0 or a[a.size - 1] != 0, b.size == 0 or b[b.size - 1] != 0
  require value(a) == value(b)
  claim a == b

  if b.size > 0 { value_is_positive(b) }
  if a.size > 0 and b.size > 0 { same_value_is_same_places(a[1..], b[1..]) }
}

proof fn column_sum_by_left(left: [Place], right: [Place], column: Int) {
  claim if left.size == 0 {
    column_sum(left, right, column) == 0
  } else {
    column_sum(left, right, column)
      == column_sum(left[..left.size - 1], right, column)
        + left[left.size - 1] * place_at(right, column - (left.size - 1))
  }

  if right.size > 0 { column_sum_by_left(left, right[..right.size - 1], column) }
}

pub proof fn column_sum_commutes(left: [Place], right: [Place], column: Int) {
  claim column_sum(left, right, column) == column_sum(right, left, column)

  column_sum_by_left(left, right, column)
  if left.size > 0 { column_sum_commutes(left[..left.size - 1], right, column) }
}

pub proof fn column_sum_after_change(
  left: [Place],
  right: [Place],
  column: Int,
  at: Int,
  place: Place,
) {
  require 0 <= at < right.size
  claim column_sum(left, right.with_item_at(at, place), column)
    == column_sum(left, right, column) + (Int(place) - right[at]) * place_at(left, column - at)

  if at < right.size - 1 {
    column_sum_after_change(left, right[..right.size - 1], column, at, place)
  }
}

// No place of `low` is above that of `high`, as far up as one column.
pub spec fn is_under(low: [Place], high: [Place], column: Int) -> Bool {
  low.size == high.size and every at, place in low {
    if at <= column { place <= high[at] }
  }
}

pub proof fn column_sum_grows(
  left: [Place],
  right: [Place],
  more_left: [Place],
  more_right: [Place],
  column: Int,
) {
  require is_under(left, more_left, column), is_under(right, more_right, column)
  claim column_sum(left, right, column) <= column_sum(more_left, more_right, column)

  top = right.size - 1
  if top >= 0 {
    column_sum_grows(left, right[..top], more_left, more_right[..top], column)
  }
}

pub proof fn lowest_column_sum(left: [Place], right: [Place]) {
  claim column_sum(left, right, 0) == place_at(left, 0) * place_at(right, 0)
}

// A number of n places is at least 60^(n - 1), and less than 60^n.
pub proof fn size_bounds_value(places: [Place]) {
  require places.size > 0, places[places.size - 1] != 0
  claim 60.power(places.size - 1) <= value(places) < 60.power(places.size)

  if places.size > 1 { size_bounds_value(places[1..]) }
}

pub proof fn powers_are_in_order(low: Int, high: Int) {
  require low >= 0, high >= 0
  claim (60.power(low) < 60.power(high)) == (low < high)

  if low > 0 and high > 0 { powers_are_in_order(low - 1, high - 1) }
}

pub proof fn empty_top_is_ignored(places: [Place], size: Int) {
  require 0 <= size <= places.size, every at in size..places.size { places[at] == 0 }
  claim value(places[..size]) == value(places)
  decreases places.size - size

  if size < places.size {
    value_of_prefix(places, size)
    empty_top_is_ignored(places, size + 1)
  }
}
