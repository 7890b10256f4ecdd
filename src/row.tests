import ./entry { BadEntry }

fn read_back(line: Str) -> Text? { Row.parse(line).map(row => "{row}") }

test read_back {
  "1,15 x 12 = 15"                => "1,15 x 12 = 15"
  "1,15*12=15,0"                  => "1,15 x 12 = 15"
  "\t1,? × 12 = ?5  # a = chip"   => "1,? x 12 = ?5"
  "square 1,25 = 2,0,25"          => "square 1,25 = 2,0,25"
  "reciprocal 1, 21 = 44, 26, 40" => "reciprocal 1,21 = 44,26,40"
  "  # obverse"                   => none
  ""                              => none
}

test "what isn't a row is refused" {
  expect Row.parse(each("2 x 3", "2 = 3", "cube 2 = 8")) fails BadRow {}
  expect Row.parse(
    each("2 x 3 x 4 = 24", "2 x 3 = 6 = 6", "square = 4", "2 x 3 =")
  ) fails BadEntry { .. }
}

test "a printed row reads back the same" (row: Row) { expect Row.parse("{row}") == row }
