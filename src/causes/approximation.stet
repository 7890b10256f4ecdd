// Recognizes the first places of a reciprocal that never ends.
import ../entry { Entry, keeps_digits }
import ../number { Number, carried, column_sums, total, value }
import ../reciprocal { LongDivision }
import ../row { Row, all_keep_digits }

pub table Rounding | wording: Str {
  down             | "cut short"
  up               | "rounded up"
}

// A filling of a row of reciprocals, in which the answer is as near as its length allows.
pub data Approximation {
  how: Rounding,
  number: Number,
  answer: Number,
  has_other_readings: Bool = false,
}

// Whether some power of sixty, divided by n, lies between the answer and its neighbor.
spec fn approximates(answer: Int, n: Int, how: Rounding) -> Bool {
  below = if how is :down { answer } else if answer == 1 { 59 } else { answer - 1 }
  any places: Size { n * below < 60.power(places) <= n * (below + 1) }
}

pub spec fn Approximation.explains(self, row: Row) -> Bool {
  row.kind is :reciprocal
    and keeps_digits(row.entries[0], @number)
    and keeps_digits(row.entries[1], @answer)
    and not reciprocal.is_regular(@number)
    and approximates(value(@answer.places), value(@number.places), @how)
}

// The smallest filling that's cut short, and then the smallest that's rounded up.
pub fn approximations(row: Row, fillings: [List<Number>]) -> List<Approximation> {
  proved require every inputs in fillings {
    all_keep_digits(row.entries[..row.kind.input_count], inputs)
  }

  claim every each in result { each.explains(row) }

  if row.kind is not :reciprocal { return [] }
  written = row.entries[1]
  var found = List<Approximation>()
  for inputs in fillings {
    for answer in answers_to_try(inputs[0], written) {
      if not written.admits(answer) { continue }
      how = rounding_of(inputs[0], answer) else continue
      if found.find_where(it => it.how == how) is some(at) {
        found[at].has_other_readings = true
      } else {
        found.push(Approximation { how, number: inputs[0], answer })
      }
    }
  }

  found.sorted_by(it => Int(it.how))
}

// For an answer with gaps, these are the two of its length that n's reciprocal lies between. There
// are none if the tablet already differs from them above its last place.
fn answers_to_try(n: Number, written: Entry) -> List<Number> {
  if written.number() is some(legible) { return [legible] }
  var division = LongDivision(n), below = List.filled(written.signs.size, Size(0))
  for at, sign in reverse written.signs {
    place = division.next_place()
    if at > 0 and not sign.admits(place) { return [] }
    below[at] = place
  }

  var above = copy below
  above[0] += 1
  [below, above].filter_map(columns => Number.of(carried(columns)))
}

// Whether the answer gives the first places of an irregular number's endless reciprocal.
fn rounding_of(n: Number, answer: Number) -> Rounding? {
  claim if result is some(how) {
    not reciprocal.is_regular(n) and approximates(value(answer.places), value(n.places), how)
  }

  if reciprocal.of(n) is :exact(_) { return none }

  // It does if changing its last place by one takes the product past a power of sixty.
  size = product_size(n, answer, 0)
  prove every other: Size {
    if other > size { 60.power(size) <= 60.power(other - 1) }
  } by {
    power_grows_with_exponent(60, size, other - 1)
  }

  prove every other: Size {
    if other < size { 60.power(other) <= 60.power(size - 1) }
  } by {
    power_grows_with_exponent(60, other, size - 1)
  }

  if product_size(n, answer, 1) > size { return :down }

  // An answer of 1 is read as 1,0 here, which is one more than 59.
  is_rounded_up = if answer.is_one() {
    product_size(n, Number.single(59), 0) < size + 1
  } else {
    product_size(n, answer, -1) < size
  }

  if is_rounded_up { :up } else { none }
}

// How many places left * (right + change) has, counting the empty ones at its end.
fn product_size(left: Number, right: Number, change: Int) -> Size {
  claim result > 0
  claim 60.power(result - 1)
    <= value(left.places) * (value(right.places) + change)
    < 60.power(result)

  var sums = column_sums(left.places, right.places)
  for at, place in left.places {
    invariant total(sums)
      == value(left.places) * value(right.places) + change * value(left.places[..at])

    spec before = sums
    sums[at] += change * place
    proof number.total_after_change(before, at, sums[at])
    proof number.value_of_prefix(left.places, at)
  }

  places = carried(sums)
  size = (places.find_last_where(place => place != 0) else panic("neither is zero")) + 1
  proof number.empty_top_is_ignored(places, size)
  proof number.size_bounds_value(places[..size])
  size
}
