import big
import ./helpers { from_big, number }

test "the reciprocals of the standard table and of school exercises are found" {
  (n, inverse) = each(
    ("1", "1"),
    ("2", "30"),
    ("27", "2,13,20"),
    ("54", "1,6,40"),
    ("1,4", "56,15"),
    ("1,21", "44,26,40"),
    ("2,5", "28,48"),
    ("5,3,24,26,40", "11,51,54,50,37,30"),
  )
  expect of(number(n)) == :exact(number(inverse))
  expect of(number(inverse)) == :exact(number(n))
}

fn power(base: Int, exponent: Size) -> big.Integer { big.Integer.from_int(base).pow(exponent) }

test "the reciprocals of long numbers agree with big integers" (twos: u8, threes: u8, fives: u8) {
  regular = power(2, twos).mul(power(3, threes)).mul(power(5, fives))
  inverse =
    power(2, 512 - Int(twos)).mul(power(3, 256 - Int(threes))).mul(power(5, 256 - Int(fives)))
  expect of(from_big(regular)) == :exact(from_big(inverse))
  expect of(from_big(regular.mul_int(61))) == :irregular(number("1,1"))
}
