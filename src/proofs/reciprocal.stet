// Lemmas about the factors 2, 3 and 5.
part of reciprocal

proof fn three_is_ignored(n: Int) {
  require n > 0
  claim other_factors(n * 3) == other_factors(n)

  if n % 2 == 0 { three_is_ignored(n / 2) }
}

proof fn five_is_ignored(n: Int) {
  require n > 0
  claim other_factors(n * 5) == other_factors(n)

  if n % 2 == 0 { five_is_ignored(n / 2) } else if n % 3 == 0 { five_is_ignored(n / 3) }
}

pub proof fn small_factor_is_ignored(n: Int, factor: Int) {
  require n > 0, divides_sixty(factor)
  claim other_factors(n * factor) == other_factors(n)
  decreases factor

  if factor % 2 == 0 {
    small_factor_is_ignored(n, factor / 2)
  } else if factor % 3 == 0 {
    small_factor_is_ignored(n, factor / 3)
    three_is_ignored(n * (factor / 3))
  } else if factor == 5 {
    five_is_ignored(n)
  }
}

proof fn floating_keeps_other_factors(n: Int) {
  claim other_factors(floating(n)) == other_factors(n)

  if n > 0 and n % 60 == 0 {
    floating_keeps_other_factors(n / 60)
    small_factor_is_ignored(n / 60, 60)
  }
}

proof fn step_keeps_other_factors(n: Int, factor: Int) {
  require n >= 0, divides_sixty(factor)
  claim other_factors(floating(n * factor)) == other_factors(n)

  floating_keeps_other_factors(n * factor)
  if n > 0 { small_factor_is_ignored(n, factor) }
}

proof fn floating_a_factor_changes_nothing(a: Int, b: Int) {
  require a >= 0, b >= 0
  claim floating(floating(a) * b) == floating(a * b)

  if a > 0 and a % 60 == 0 { floating_a_factor_changes_nothing(a / 60, b) }
}

proof fn step_keeps_product(n: Int, factors: Int, factor: Int) {
  require n >= 0, factors >= 0, factor >= 0
  claim floating(floating(n * factors) * factor) == floating(n * floating(factors * factor))

  floating_a_factor_changes_nothing(n * factors, factor)
}

proof fn product_shares_nothing(a: Int, b: Int) {
  require a > 0, b > 0, shares_nothing_with_sixty(a), shares_nothing_with_sixty(b)
  claim shares_nothing_with_sixty(a * b)

  // Each of the three primes is a separate case.
  prove (a * b) % 2 != 0
  prove (a * b) % 3 != 0 by { cases a % 3 }  // Try each remainder.
  prove (a * b) % 5 != 0
}

pub proof fn only_regular_has_one(n: Int, inverse: Int) {
  require n >= 0, inverse >= 0, floating(n * inverse) == 1
  claim other_factors(n) == 1

  floating_keeps_other_factors(n * inverse)
  divisor_is_regular(n, inverse)
}

proof fn divisor_is_regular(a: Int, b: Int) {
  require a > 0, b > 0, other_factors(a * b) == 1
  claim other_factors(a) == 1
  decreases a

  if a % 2 == 0 {
    small_factor_is_ignored(a / 2 * b, 2)
    divisor_is_regular(a / 2, b)
  } else if a % 3 == 0 {
    divisor_is_regular(a / 3, b)
  } else if a % 5 == 0 {
    divisor_is_regular(a / 5, b)
  } else if a > 1 {
    regular_has_no_other_divisor(a, b)
  }
}

proof fn floating_never_grows(n: Int) {
  require n >= 0
  claim 0 <= floating(n) <= n
}

proof fn step_shrinks(n: Int, factor: Int) {
  require n > 0, 0 < factor < 60, n * factor % 60 == 0
  claim 0 <= floating(n * factor) < n

  floating_never_grows(n * factor / 60)
}

pub proof fn has_only_one(n: Number, a: Number, b: Number) {
  require floating(value(n.places) * value(a.places)) == 1
  require floating(value(n.places) * value(b.places)) == 1
  claim a == b

  // Both are the same as n * a * b.
  floating_a_factor_changes_nothing(value(n.places) * value(a.places), value(b.places))
  floating_a_factor_changes_nothing(value(n.places) * value(b.places), value(a.places))
  number.same_value_is_same_places(a.places, b.places)
}
