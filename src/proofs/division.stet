// Why one division finds a lost factor, at either alignment of the answer.
part of division

proof fn divides_exactly(divisor: Number, other: Number, answer: Number, times: Int, rest: Int) {
  require is_product(divisor, other, answer)

  spec shift = divisor.places.size + other.places.size - answer.places.size

  require shift >= 0 and 0 <= rest < value(divisor.places)
  require times * value(divisor.places) + rest == value(answer.places) * 60.power(shift)

  claim rest == 0 and floating(times) == value(other.places)

  // The product ends in `shift` empty places, or in one fewer.
  true_answer_is_in_columns(divisor, other, answer)
  (a, b) = (value(divisor.places), value(other.places))
  exact = if empties(a * b) == shift { b } else { 60 * b }
  prove exact * a == value(answer.places) * 60.power(shift)
  prove times == exact
}
