// Base-sixty numbers without a point, and their long multiplication.
//
// Places are stored with the lowest first, here and in every other module.
part proofs/number

pub type Place = u8 where it < 60

// A number's size is left to context, so 1,30 stands for 90, for 5400 and for 1½ alike. It's kept
// with no empty place at either end, which gives each such family of values one form.
pub type Number { pub readonly places: List<Place> }
  claim @places.size > 0 and @places[0] != 0 and @places[@places.size - 1] != 0

pub Number is Equal

// The whole number that some places stand for, when the lowest counts units.
pub spec fn value(places: [Place]) -> Int {
  claim result >= 0

  if places.size == 0 { 0 } else { places[0] + 60 * value(places[1..]) }
}

// The same, for columns whose carries haven't been made.
pub spec fn total(columns: [Size]) -> Int {
  if columns.size == 0 { 0 } else { columns[0] + 60 * total(columns[1..]) }
}

// Beyond its ends, a number's places are empty.
pub spec fn place_at(places: [Place], at: Int) -> Int {
  if 0 <= at < places.size { places[at] } else { 0 }
}

// The sum of the products that fall in one column of a long multiplication.
pub spec fn column_sum(left: [Place], right: [Place], column: Int) -> Int {
  claim result >= 0

  if right.size == 0 { return 0 }
  top = right.size - 1
  column_sum(left, right[..top], column) + right[top] * place_at(left, column - top)
}

// A whole number without the empty places at its end. Two numbers are written alike exactly when
// this is the same for both.
pub spec fn floating(n: Int) -> Int {
  if n > 0 and n % 60 == 0 { floating(n / 60) } else { n }
}

// Drops the empty places at both ends. Returns none if that leaves nothing.
pub fn Number.of(take places: List<Place>) -> Number? {
  claim (result is none) == (value(old places) == 0)
  claim if result is some(number) { value(number.places) == floating(value(old places)) }
  claim if old places.size > 0 and (old places).first() != 0 and (old places).last() != 0 {
    result is some(number) and number.places == old places
  }

  spec whole = value(places)
  while places.size > 0 and places[places.size - 1] == 0 {
    invariant value(places) == whole

    proof value_of_prefix(places, places.size - 1)
    places.truncate(places.size - 1)
  }

  if places.is_empty() { return none }
  proof value_is_positive(places)
  var start = 0
  while places[start] == 0 {
    invariant value(places[start..]) > 0 and floating(value(places[start..])) == floating(whole)

    start += 1
  }

  places.remove_range(0, start)
  Number { places }
}

pub fn Number.single(place: Place) -> Number {
  require place != 0
  claim value(result.places) == place

  Number { places: [place] }
}

pub fn Number.is_one(self) -> Bool {
  claim result == (value(@places) == 1)

  proof if @places.size > 1 { value_is_positive(@places[1..]) }
  @places == [1]
}

pub fn Number.times(self, other: Number) -> Number {
  claim value(result.places) == floating(value(@places) * value(other.places))

  Number.of(carried(column_sums(@places, other.places))) else panic("neither factor is zero")
}

// Multiplies each place of one factor by each of the other, and adds up the products by column.
// The last column is 0, and is there to take the final carry.
pub fn column_sums(left: [Place], right: [Place]) -> List<Size> {
  claim result.size == left.size + right.size
  claim total(result) == value(left) * value(right)
  claim every at, sum in result { sum == column_sum(left, right, at) }

  var columns = List.filled(left.size + right.size, Size(0))
  for shift, factor in right {
    // The columns hold the product of the left factor and the places that are done.
    invariant total(columns) == value(left) * value(right[..shift])

    add_multiple(edit columns, left, factor, shift)
    proof value_of_prefix(right, shift)
  }

  columns
}

fn add_multiple(edit columns: [Size], places: [Place], factor: Place, shift: Size) {
  require shift + places.size <= columns.size
  claim total(columns) == total(old columns) + 60.power(shift) * factor * value(places)
  claim every at, sum in columns {
    sum == (old columns)[at] + factor * place_at(places, at - shift)
  }

  for at, place in places {
    spec before = columns
    proof value_of_prefix(places, at)
    proof power_of_sum(shift, at)
    columns[shift + at] += Int(factor) * Int(place)
    proof total_after_change(before, shift + at, columns[shift + at])
  }
}

// Makes the carries, from the lowest column up. Empty places at the ends are kept.
pub fn carried(columns: [Size]) -> List<Place> {
  claim value(result) == total(columns)

  var places = List<Place>(), carry = 0
  places.reserve(columns.size)
  for at, column in columns {
    invariant places.size == at and carry >= 0
    invariant value(places) + 60.power(at) * (carry + total(columns[at..])) == total(columns)

    sum = column + carry
    proof value_after_push(places, Place(sum % 60))
    places.push(Place(sum % 60))
    carry = sum / 60
  }

  while carry > 0 {
    invariant carry >= 0 and value(places) + 60.power(places.size) * carry == total(columns)

    places.push(Place(carry % 60))
    carry /= 60
  }

  places
}

// The carry that each column gets from the one below it.
pub fn carries(columns: [Size]) -> List<Size> {
  var received = List<Size>(), carry = 0
  for column in columns {
    received.push(carry)
    carry = (column + carry) / 60
  }

  received
}

pub Number is Shown {
  fn text(self) -> Text {
    var text = ""
    for place in reverse @places {
      if not text.is_empty() { text.push(',') }
      text.add_int(place)
    }

    text
  }
}
