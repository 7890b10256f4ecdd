import ./entry { Entry }

// Unlike a row's entries, these are taken as they stand, so an answer needs all of its columns.
fn places(text: Str) -> List<Choices> {
  Entry.parse("1,{text},1").signs[1..text.count(",") + 2].map(sign => Choices.of(sign))
}

fn factor(text: Str) -> List<Choices> {
  var choices = places(text)
  choices[choices.size - 1] = choices[choices.size - 1].without(0)
  choices
}

// What the carries alone leave of the left factor.
fn settled(left: Str, right: Str?, answer: Str) -> Text? {
  var board = Board(factor(left), right.map(text => factor(text)), places(answer))
  if not board.settle() { return none }
  parts = board.factors[0].reversed().map(choices => {
    if choices.is_open() { "{choices.least()}-{choices.most()}" } else { "{choices.least()}" }
  })

  parts.join(",")
}

test "a gap is filled from the low end, where the top of the answer is lost" {
  expect settled("?,?,?", "7", "?,53,56,53") == "24,50,59"
}

test "a gap is filled from the high end, where the bottom of the answer is lost" {
  expect settled("?,?,10", "30,0,1", "12,25,35,?,?,?") == "24,51,10"
}

test "a square's side is found place by place" {
  expect settled("1,?,?,?", none, "0,1,59,59,59,38,1,40") == "1,24,51,10"
}

test "what the carries can't decide stays open, and what they rule out fails" {
  expect settled("?", "30", "?,30") == "1-59"
  expect settled("?", "30", "?,31") is none
  expect settled("?", "2", "2,?") is none
}

test "undoing a change restores the board" {
  var board = Board(places("1,?"), none, places("0,2,?,?"))
  sums = copy board.sums
  board.restrict(Spot { side: 0, at: 0 }, Choices.only(25))
  board.undo_to(0)
  expect board.sums == sums and board.factors[1] == places("1,?")
}
