import ./row { Row }

fn working(line: Str) -> Text {
  row = Row.parse(line) else panic("it's a row")
  inputs = row.inputs() else panic("they're legible")
  var lines = List<Text>()
  print_for(row.kind, inputs, row.entries[inputs.size], text => lines.push("|{text}"))
  lines.join("\n")
}

test "a multiplication shows each product, carry and difference" {
  expect working("square 1,25 = 1,0,25") == """
    |                1   25
    |times           1   25
    |by 25          25  625
    |by 1       1   25
    |columns    1   50  625
    |carries    1   10
    |answer     2    0   25
    |tablet     1    0   25
    |           ^
    """
}

test "the tablet's answer is set where it agrees best" {
  expect working("1,15 x 48 = 1,5") == """
    |                1   15
    |times               48
    |columns        48  720
    |carries    1   12
    |answer     1    0    0
    |tablet     1    5
    |                ^
    """
  expect working("2 x 3 = 6,?,1") == """
    |         2
    |times    3
    |columns  6
    |answer   6
    |tablet   6  ?  1
    |               ^
    """
}

test "a reciprocal shows each factor" {
  expect working("reciprocal 2,5 = 28,47") == """
    |  2,5 x 12 = 25     factors so far: 12
    |   25 x 12 = 5      factors so far: 2,24
    |    5 x 12 = 1      factors so far: 28,48
    |1 is reached, so the reciprocal is 28,48
    |as a check, 2,5 x the tablet's 28,47 makes 59,57,55
    """
  expect working("reciprocal 14 = ?") == """
    |14 x 30 = 7   factors so far: 30
    |7 has no factor 2, 3 or 5, so there's no exact reciprocal
    """
}
