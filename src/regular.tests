import ./helpers { to_big }

test "each regular number of a length is listed once" {
  size = each(1..=7)
  low = 60.pow(size - 1)
  high = 60.pow(size)
  var expected: List<Int> = [1]
  for prime in [2, 3, 5] {
    for start in copy expected {
      var n = start * prime
      while n < high {
        expected.push(n)
        n *= prime
      }
    }
  }

  var found = List<Int>()
  each_of_size(size, number => found.push(to_big(number).to_int() else panic("it's short")))
  expect found.sorted() == expected.filter(n => n >= low and n % 60 != 0).sorted()
}
