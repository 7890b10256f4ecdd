import ./helpers { from_big, number, to_big }

fn product(left: Str, right: Str) -> Text { "{number(left).times(number(right))}" }

test product {
  "7", "8"                   => "56"
  "1,15", "12"               => "15"
  "30", "2"                  => "1"
  "1,25", "1,25"             => "2,0,25"
  "59,59", "59,59"           => "59,58,0,1"
  "1,24,51,10", "30"         => "42,25,35"
  "1,24,51,10", "1,24,51,10" => "1,59,59,59,38,1,40"
}

test "empty places are dropped at the ends, and kept inside" {
  expect "{number("0,0,2,0,25,0")}" == "2,0,25"
  expect Number.of([0, 0]) is none
  expect Number.of([]) is none
}

test "a product agrees with big integers" (left: Number, right: Number) {
  expect left.times(right) == from_big(to_big(left).mul(to_big(right)))
}

test "carries run the whole length of a long product" {
  long = Number { places: List.filled(300, Place(59)) }
  expect long.times(long) == from_big(to_big(long).mul(to_big(long)))
}
