import ./helpers { number }

fn read_back(text: Str) -> Text { "{Entry.parse(text)}" }

test read_back {
  "2,0,25"        => "2,0,25"
  "02, 00, 25"    => "2,0,25"
  "?,??,4?,?5,0?" => "?,?,4?,?5,0?"
  "0,1,30,0,0"    => "1,30"
  "1,4?,0"        => "1,4?"
}

test "what isn't a number is refused" {
  expect Entry.parse(each("60", "", "1,,2", "1,", "123", "-1", "6?", "1 2", "é")) fails BadEntry {
    problem: :bad_place,
    ..,
  }

  expect Entry.parse(each("1;30", "1.5")) fails BadEntry { problem: :has_point, .. }
  expect Entry.parse("0,0") fails BadEntry { problem: :zero, .. }
  expect Entry.parse(each("1,?,0", "0,?0,1")) fails BadEntry { problem: :gap_beside_zero, .. }
}

test "an entry admits just the numbers that keep its digits" {
  entry = Entry.parse("4?,?,?5")
  expect entry.admits(number(each("40,0,5", "49,59,55")))
  expect not entry.admits(number(each("39,0,5", "40,0,6", "40,5", "1,40,0,5")))
  expect entry.number() is none
}

test "a printed number reads back the same" (original: Number) {
  expect Entry.parse("{original}").number() == original
}
