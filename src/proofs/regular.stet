// Where each regular number stands in its family.
part of regular

spec fn family_of(n: Int) -> Family {
  if n % 5 != 0 { return :no_five }
  if n % 3 != 0 { return :no_three }
  if n % 2 != 0 { :no_two } else { :one_two }
}

spec fn Family.has_value(self, n: Int) -> Bool {
  n > 0 and n % 60 != 0 and other_factors(n) == 1 and family_of(n) == self
}

// The number start * p^ps * q^qs.
spec fn Family.member(self, ps: Int, qs: Int) -> Int {
  claim result > 0
  decreases max(ps, 0) + max(qs, 0)

  if qs > 0 { @member(ps, qs - 1) * @q } else if ps > 0 { @member(ps - 1, 0) * @p } else { @start }
}

spec fn Family.has_a_p(self, n: Int) -> Bool { n > 0 and n % (Int(@start) * @p) == 0 }
spec fn Family.has_a_q(self, n: Int) -> Bool { n > 0 and n % (Int(@start) * @q) == 0 }

// These two count the factors p and q that a member has beyond those of `start`.
spec fn Family.ps_in(self, n: Int) -> Int {
  claim result >= 0
  decreases n

  if @has_a_q(n) { @ps_in(n / @q) } else if @has_a_p(n) { 1 + @ps_in(n / @p) } else { 0 }
}

spec fn Family.qs_in(self, n: Int) -> Int {
  claim result >= 0
  decreases n

  if @has_a_q(n) { 1 + @qs_in(n / @q) } else { 0 }
}

spec fn Family.has(self, number: Number) -> Bool {
  opaque

  @has_value(value(number.places))
}

spec fn Family.ps(self, number: Number) -> Int {
  opaque

  claim result >= 0

  @ps_in(value(number.places))
}

spec fn Family.qs(self, number: Number) -> Int {
  opaque

  claim result >= 0

  @qs_in(value(number.places))
}

spec fn Family.is_at(self, number: Number, ps: Int, qs: Int) -> Bool {
  @has(number) and @ps(number) == ps and @qs(number) == qs
}

spec fn Family.wants(self, entry: Entry, number: Number) -> Bool {
  @has(number) and keeps_digits(entry, number)
}

// A wanted number that has no more of q than this one has at least as many of p.
spec fn Family.is_low_enough(self, entry: Entry, smallest: Number) -> Bool {
  every number: Number {
    if @wants(entry, number) and @qs(number) <= @qs(smallest) { @ps(number) >= @ps(smallest) }
  }
}

proof fn member_is_in_family(family: Family, ps: Int, qs: Int) {
  require ps >= 0, qs >= 0

  spec n = family.member(ps, qs)
  claim family.has_value(n) and family.ps_in(n) == ps and family.qs_in(n) == qs

  decreases ps + qs

  if qs > 0 {
    member_is_in_family(family, ps, qs - 1)
    multiples_are_in_family(family, family.member(ps, qs - 1))
  } else if ps > 0 {
    member_is_in_family(family, ps - 1, 0)
    multiples_are_in_family(family, family.member(ps - 1, 0))
  }
}

proof fn multiples_are_in_family(family: Family, n: Int) {
  require family.has_value(n)
  claim family.has_value(n * family.q) and family.has_a_q(n * family.q)
  claim family.has_value(n * family.p) and family.has_a_p(n * family.p)
  claim family.has_a_q(n * family.p) == family.has_a_q(n)

  reciprocal.small_factor_is_ignored(n, family.p)
}

proof fn each_is_a_member(family: Family, n: Int) {
  require family.has_value(n)
  claim n == family.member(family.ps_in(n), family.qs_in(n))
  decreases n

  if family.has_a_q(n) {
    each_is_a_member(family, n / family.q)
  } else if family.has_a_p(n) {
    reciprocal.small_factor_is_ignored(n / family.p, family.p)
    prove n / family.p * family.p == n and family.has_value(n / family.p)
    each_is_a_member(family, n / family.p)
  } else {
    prove n / family.start * family.start == n
      and reciprocal.shares_nothing_with_sixty(n / family.start)

    reciprocal.small_factor_is_ignored(n / family.start, family.start)
  }
}

proof fn one_more_p(family: Family, ps: Int, qs: Int) {
  require ps >= 0, qs >= 0
  claim family.member(ps + 1, qs) == family.member(ps, qs) * family.p

  if qs > 0 { one_more_p(family, ps, qs - 1) }
}

proof fn members_grow(family: Family, ps: Int, qs: Int, more_ps: Int, more_qs: Int) {
  require 0 <= ps <= more_ps, 0 <= qs <= more_qs
  claim family.member(ps, qs) <= family.member(more_ps, more_qs)
  decreases more_ps + more_qs

  if qs < more_qs {
    members_grow(family, ps, qs, more_ps, more_qs - 1)
  } else if ps < more_ps {
    members_grow(family, ps, qs, more_ps - 1, qs)
  }
}

proof fn start_is_first(family: Family, start: Number) {
  require value(start.places) == family.start
  claim family.is_at(start, 0, 0)
}

// Where a number moves to when it's multiplied by p or q, or divided by q.
proof fn neighbors(family: Family, from: Number) {
  require family.has(from)

  spec n = value(from.places)
  spec ps = family.ps(from)
  spec qs = family.qs(from)
  claim every to: Number {
    if value(to.places) == floating(n * family.p) { family.is_at(to, ps + 1, qs) }
  }

  claim every to: Number {
    if value(to.places) == floating(n * family.q) { family.is_at(to, ps, qs + 1) }
  }

  claim every to: Number {
    if qs > 0 and value(to.places) == floating(n * (60 / family.q)) { family.is_at(to, ps, qs - 1) }
  }

  each_is_a_member(family, n)
  one_more_p(family, ps, qs)
  member_is_in_family(family, ps + 1, qs)
  member_is_in_family(family, ps, qs + 1)
  if qs > 0 {
    member_is_in_family(family, ps, qs - 1)
    prove n * (60 / family.q) == 60 * family.member(ps, qs - 1)
    prove floating(n * (60 / family.q)) == family.member(ps, qs - 1)
  }
}

// More of p and q never make a number shorter, and the same counts make the same number.
proof fn sizes_are_in_order(family: Family, one: Number) {
  require family.has(one)
  claim every other: Number {
    if family.has(other) {
      family.are_in_order(one, other) and family.are_in_order(other, one)
    }
  } by {
    pair_is_in_order(family, one, other)
  }
}

spec fn Family.are_in_order(self, low: Number, high: Number) -> Bool {
  (if @ps(low) <= @ps(high) and @qs(low) <= @qs(high) { low.places.size <= high.places.size })
    and (if @ps(low) == @ps(high) and @qs(low) == @qs(high) { low == high })
}

proof fn pair_is_in_order(family: Family, low: Number, high: Number) {
  require family.has(low), family.has(high)
  claim family.are_in_order(low, high)

  each_is_a_member(family, value(low.places))
  if family.ps(low) <= family.ps(high) and family.qs(low) <= family.qs(high) {
    members_grow(family, family.ps(low), family.qs(low), family.ps(high), family.qs(high))
    number.size_bounds_value(low.places)
    number.powers_are_in_order(low.places.size - 1, high.places.size)
  }

  if value(low.places) == value(high.places) {
    number.same_value_is_same_places(low.places, high.places)
  }
}
