// Exact reciprocals, by the scribes' method of clearing the last place.
part proofs/reciprocal

import ./number { Number, Place, floating, value }

// What's left of n when every 2, 3 and 5 has been divided out.
pub spec fn other_factors(n: Int) -> Int {
  if n <= 0 { return n }
  if n % 2 == 0 { return other_factors(n / 2) }
  if n % 3 == 0 { return other_factors(n / 3) }
  if n % 5 == 0 { return other_factors(n / 5) }
  n
}

pub spec fn is_regular(number: Number) -> Bool { other_factors(value(number.places)) == 1 }

// An irregular number has no exact reciprocal, and its case holds the factor that's in the way.
pub type Reciprocal = exact(Number) | irregular(Number)

pub fn Reciprocal.number(take self) -> Number? {
  if take self is :exact(inverse) { inverse } else { none }
}

pub fn of(number: Number) -> Reciprocal {
  claim terminates
  claim (result is :exact(_)) == is_regular(number)
  claim if result is :exact(inverse) {
    floating(value(number.places) * value(inverse.places)) == 1 and is_regular(inverse)
  }

  claim if result is :irregular(rest) { value(rest.places) == other_factors(value(number.places)) }

  var progress = Progress.start(number)
  while progress.next_factor() is some(factor) {
    invariant value(progress.rest.places)
      == floating(value(number.places) * value(progress.factors.places))
    invariant other_factors(value(progress.rest.places)) == other_factors(value(number.places))
    invariant is_regular(progress.factors)
    decreases value(progress.rest.places)

    proof step_shrinks(value(progress.rest.places), factor)

    proof step_keeps_product(value(number.places), value(progress.factors.places), factor)
    proof step_keeps_other_factors(value(progress.rest.places), factor)
    progress.multiply(factor)
  }

  if progress.rest.is_one() { :exact(progress.factors) } else { :irregular(progress.rest) }
}

// The number is multiplied by one small factor after another, each of which empties its last place.
// If that brings it down to 1, the product of the factors is its reciprocal.
pub data Progress { rest: Number, factors: Number }

pub fn Progress.start(number: Number) -> Progress {
  Progress { rest: number, factors: Number.single(1) }
}

// Returns the smallest factor that empties the last place, or none if there isn't one below 60.
pub fn Progress.next_factor(self) -> Place? {
  claim (result is none) == shares_nothing_with_sixty(value(@rest.places))
  claim if result is some(factor) {
    divides_sixty(factor) and value(@rest.places) * factor % 60 == 0
  }

  last = @rest.places[0]
  twos: u8 = if last % 4 == 0 { 1 } else if last % 2 == 0 { 2 } else { 4 }
  threes: u8 = if last % 3 == 0 { 1 } else { 3 }
  fives: u8 = if last % 5 == 0 { 1 } else { 5 }
  Place.of(twos * threes * fives)
}

pub fn Progress.multiply(edit self, factor: Place) {
  require factor != 0
  claim value(@rest.places) == floating(value(old @rest.places) * factor)
  claim value(@factors.places) == floating(value(old @factors.places) * factor)

  multiplier = Number.single(factor)
  @rest = @rest.times(multiplier)
  @factors = @factors.times(multiplier)
}

// Divides 1 by a number, a place at a time from the highest, whether or not that ever ends.
// Both lists have a place to spare at the top.
pub type LongDivision { divisor: List<Place>, remainder: List<Place> }

pub fn LongDivision.new(number: Number) -> LongDivision {
  var remainder = List.filled(number.places.size + 1, Place(0))
  remainder[number.places.size - 1] = 1
  LongDivision { divisor: number.places + [0], remainder }
}

// The reciprocal of 1 comes out as 59,59,59…
pub fn LongDivision.next_place(edit self) -> Place {
  @remainder = [Place(0)] + @remainder[..@remainder.size - 1]
  var place = 0

  // Taken in turn where they fit, these make every number up to 59.
  for times in [30, 15, 7, 4, 2, 1] {
    @remainder = subtracted(@remainder, @divisor, times) else continue
    place += times
  }

  Place(place)
}

// Returns none if that would leave less than zero.
fn subtracted(whole: [Place], part: [Place], times: Int) -> List<Place>? {
  var rest = copy whole, carry = 0
  for at, place in part {
    sum = whole[at] - times * place + carry
    rest[at] = Place(sum.floor_mod(60))
    carry = sum.floor_div(60)
  }

  if carry == 0 { rest } else { none }
}

pub spec fn shares_nothing_with_sixty(n: Int) -> Bool { n % 2 != 0 and n % 3 != 0 and n % 5 != 0 }

pub spec fn divides_sixty(n: Int) -> Bool { n is 1..=6 | 10 | 12 | 15 | 20 | 30 | 60 }

// A regular number has no prime factor above 5, or any other divisor that's free of 2, 3 and 5.
pub proof fn regular_has_no_other_divisor(divisor: Int, quotient: Int) {
  require divisor > 1, quotient > 0, shares_nothing_with_sixty(divisor)
  claim other_factors(divisor * quotient) >= divisor
  decreases quotient

  if quotient % 2 == 0 {
    regular_has_no_other_divisor(divisor, quotient / 2)
    small_factor_is_ignored(divisor * (quotient / 2), 2)
  } else if quotient % 3 == 0 {
    regular_has_no_other_divisor(divisor, quotient / 3)
  } else if quotient % 5 == 0 {
    regular_has_no_other_divisor(divisor, quotient / 5)
  } else {
    product_shares_nothing(divisor, quotient)
  }
}
