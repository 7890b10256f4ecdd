// Lists the regular numbers that an entry admits. There are only some 55 for each place of its
// length, so trying them all is far quicker than guessing at the gaps of a row of reciprocals.
part proofs/regular

import ./entry { Entry, keeps_digits }
import ./lists { has_no_repeats }
import ./number { Number, Place, floating, value }
import ./reciprocal { is_regular, other_factors }

// A regular number that doesn't end in an empty place is in just one of these families. Each has
// the numbers start * p^i * q^j, for all i and j.
table Family | start: Place | p: Place | q: Place {
  no_five    | 1            | 2        | 3
  no_three   | 5            | 2        | 5
  no_two     | 15           | 3        | 5
  one_two    | 30           | 3        | 5
}

pub fn admitted_by(entry: Entry) -> List<Number> {
  claim every number: Number {
    result.has(number) == (is_regular(number) and keeps_digits(entry, number))
  }

  claim has_no_repeats(result)

  var found = List<Number>()
  for done, family in Family.all {
    invariant every number: Number {
      found.has(number)
        == (is_regular(number)
          and keeps_digits(entry, number)
          and Int(family_of(value(number.places))) < done)
    }

    found.append(family.admitted_by(entry))
  }

  found
}

fn Family.admitted_by(self, entry: Entry) -> List<Number> {
  claim every number: Number { result.has(number) == @wants(entry, number) }
  claim has_no_repeats(result)

  size = entry.signs.size
  p = Number.single(@p)
  q = Number.single(@q)

  // Multiplying by this divides a multiple of q by q, since the empty place is dropped.
  inverse_of_q = Number.single(60 / @q)
  var smallest = Number.single(@start), q_count = 0
  proof start_is_first(self, smallest)
  while smallest.places.size <= size {
    invariant @is_at(smallest, 0, q_count)

    proof neighbors(self, smallest)
    smallest = smallest.times(q)
    q_count += 1
  }

  // Each q that's taken out makes room for more of p.
  var found = List<Number>()
  proof sizes_are_in_order(self, smallest)
  for qs_left in reverse 0..q_count {
    invariant @has(smallest) and @qs(smallest) == qs_left and @is_low_enough(entry, smallest)
    invariant every number: Number {
      found.has(number) == (@wants(entry, number) and @qs(number) >= qs_left)
    }

    invariant has_no_repeats(found)

    proof neighbors(self, smallest)
    smallest = smallest.times(inverse_of_q)
    while smallest.places.size < size {
      invariant @has(smallest) and @qs(smallest) == qs_left and @is_low_enough(entry, smallest)

      proof neighbors(self, smallest)
      proof sizes_are_in_order(self, smallest)
      smallest = smallest.times(p)
    }

    var current = copy smallest
    while current.places.size <= size {
      invariant @has(current) and @qs(current) == qs_left
      invariant every number: Number {
        found.has(number)
          == (@wants(entry, number)
            and (@qs(number) > qs_left or (@qs(number) == qs_left and @ps(number) < @ps(current))))
      }

      proof neighbors(self, current)
      proof sizes_are_in_order(self, current)
      if entry.admits(current) { found.push(current) }
      current = current.times(p)
    }

    proof sizes_are_in_order(self, current)
  }

  found
}
