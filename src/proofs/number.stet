// Lemmas about place value.
part of number

proof fn value_after_push(places: [Place], top: Place) {
  claim value(places + [top]) == value(places) + 60.power(places.size) * top

  if places.size > 0 { value_after_push(places[1..], top) }
}

proof fn value_of_prefix(places: [Place], at: Int) {
  require 0 <= at < places.size
  claim value(places[..at + 1]) == value(places[..at]) + 60.power(at) * places[at]
}

pub proof fn value_is_positive(places: [Place]) {
  require places.size > 0, places[places.size - 1] != 0
  claim value(places) > 0
}

proof fn total_of_zeros(columns: [Size]) {
  require every column in columns { column == 0 }
  claim total(columns) == 0
}

proof fn total_after_change(columns: [Size], at: Int, column: Size) {
  require 0 <= at < columns.size
  claim total(columns.with_item_at(at, column))
    == total(columns) + 60.power(at) * (column - columns[at])

  if at > 0 { total_after_change(columns[1..], at - 1, column) }
}

proof fn power_of_sum(a: Int, b: Int) {
  require a >= 0, b >= 0
  claim 60.power(a + b) == 60.power(a) * 60.power(b)
}

pub proof fn same_value_is_same_places(a: [Place], b: [Place]) {
  require a.size == 0 or a[a.size - 1] != 0, b.size == 0 or b[b.size - 1] != 0
  require value(a) == value(b)
  claim a == b

  if b.size > 0 { value_is_positive(b) }
  if a.size > 0 and b.size > 0 { same_value_is_same_places(a[1..], b[1..]) }
}
