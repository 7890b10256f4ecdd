// Lists the regular numbers of one length. There are only some 55 for each place of that length, so
// trying them all is far quicker than guessing at the gaps of a row of reciprocals.
import ./number { Number, Place }

// The numbers start * p^i * q^j, for all i and j.
data Family { start: Place, p: Place, q: Place }

// A regular number that doesn't end in an empty place has no 5, or no 3, or at most one 2. Each is
// in just one of these families.
const families = [
  Family { start: 1, p: 2, q: 3 },
  Family { start: 5, p: 2, q: 5 },
  Family { start: 15, p: 3, q: 5 },
  Family { start: 30, p: 3, q: 5 },
]

pub fn each_of_size(size: Size, visit: fn(Number)) {
  for family in families {
    p = Number.single(family.p)
    q = Number.single(family.q)

    // Multiplying by this divides a multiple of q by q, since the empty place is dropped.
    inverse_of_q = Number.single(60 / family.q)
    var smallest = Number.single(family.start), q_count = 0
    while smallest.places.size <= size {
      smallest = smallest.times(q)
      q_count += 1
    }

    // Each q that's taken out makes room for more of p.
    for _ in 0..q_count {
      smallest = smallest.times(inverse_of_q)
      while smallest.places.size < size { smallest = smallest.times(p) }
      var current = copy smallest
      while current.places.size == size {
        visit(current)
        current = current.times(p)
      }
    }
  }
}
