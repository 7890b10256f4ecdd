import ./entry { Entry }

// Without a right factor, the left one is squared.
fn search_for(left: Str, right: Str?, answer: Str) -> Search {
  if right is some(factor) {
    Search(:product, [left, factor, answer].map(it => Shape.of(Entry.parse(it))))
  } else {
    Search(:square, [left, answer].map(it => Shape.of(Entry.parse(it))))
  }
}

fn fillings(left: Str, right: Str?, answer: Str) -> List<Text> {
  var search = search_for(left, right, answer), found = List<Text>()
  while search.next() is some(factors) { found.push(factors.map(it => "{it}").join(" x ")) }
  found.sorted()
}

test "every alignment is tried" {
  expect fillings("?", "?", "1") == [
    "1 x 1", "10 x 6", "12 x 5", "15 x 4", "2 x 30", "20 x 3", "3 x 20", "30 x 2", "4 x 15",
    "5 x 12", "6 x 10",
  ]
  expect fillings("?", none, "15") == ["30"]
  expect fillings("?", "?", "?,?,?") == []
}

test "a gap may be empty inside a number, but not at its end" {
  expect fillings("1,?,1", "2", "2,0,2") == ["1,0,1 x 2"]
  expect fillings("?,1", "2", "2") == []
  expect fillings("1,?", "2", "2") == []
}

fn long_number(size: Size, seed: Int) -> Number {
  Number.of(List.filled_by(size, at => Place(1 + (at * at * 7 + at * seed + seed) % 59)))
    else panic("zero")
}

// Hides the places from `low` up to `high`.
fn with_gap(text: Str, low: Int, high: Int) -> Text {
  places = text.split(',').list().reversed()
  List
    .filled_by(places.size, at => if low <= at < high { "?" } else { places[at] })
    .reversed()
    .join(",")
}

test "a long factor that's wholly lost is found, whichever part of the answer is lost too" {
  left = long_number(40, 3)
  right = long_number(30, 5)
  (low, high) = each((0, 0), (0, 25), (45, 99), (22, 47))
  answer = with_gap("{left.times(right)}", low, high)
  expect fillings(with_gap("{left}", 0, 40), "{right}", answer) == ["{left} x {right}"]
}

test "with both ends of the answer lost, the search starts at the smaller gap" {
  left = long_number(20, 3)
  right = long_number(20, 5)
  product = left.times(right)
  (low, high) = each((1, 9), (9, 1))
  answer = with_gap(with_gap("{product}", 0, low), product.places.size - high, 99)
  expect fillings(with_gap("{left}", 0, 20), "{right}", answer) == ["{left} x {right}"]
}

test "a long square's side is found" {
  side = long_number(60, 11)
  expect fillings(with_gap("{side}", 0, 60), none, "{side.times(side)}") == ["{side}"]
}

test "a search that's paused goes on from where it stopped" (turn: u8) {
  var whole = search_for("?,?", "?", "1,?0")
  var paused = copy whole
  while not paused.is_finished() {
    var allowance = 1 + Int(turn)
    found = paused.next_within(edit allowance)
    expect if found is none {
      allowance <= 0 or paused.is_finished()
    } else {
      found == whole.next()
    }
  }

  expect whole.next() is none
}
