import big
import ./helpers { from_big }

// Multiplies out every product of twos, threes and fives that doesn't end in an empty place.
fn model(size: Size) -> List<Number> {
  limit = big.Integer.from_int(60).pow(size)
  var found: List<big.Integer> = [big.Integer.from_int(1)]
  for prime in [2, 3, 5] {
    for start in copy found {
      var n = start.mul_int(prime)
      while n.compare(limit) < 0 and not ends_in_empty_place(n) {
        found.push(n)
        n = n.mul_int(prime)
      }
    }
  }

  found.filter(n => n.mul_int(60).compare(limit) >= 0).map(n => from_big(n))
}

fn ends_in_empty_place(n: big.Integer) -> Bool {
  n.div_rem_floor(big.Integer.from_int(60)) is some(division) and division.remainder.is_zero()
}

test "each regular number of a length is listed once" {
  size = each(1, 2, 3, 4, 5, 6, 7, 8, 9, 10, 11, 12, 17, 22, 33, 65)
  found = admitted_by(Entry { signs: List.filled(size, entry.unreadable) }).map(it => "{it}")
  expect found.sorted() == model(size).map(it => "{it}").sorted()
}
