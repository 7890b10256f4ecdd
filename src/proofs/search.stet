// The terms in which the search keeps track of what it has yet to find.
part of search

spec fn Guess.was_made_on(self, board: Board) -> Bool {
  @change_count <= board.change_count()
    and board.factors_at(@change_count)[@spot.side].get(@spot.at) is some(choices)
    and every place: Place {
      if @untried.has(place) { choices.has(place) }
    }
}

// Whether one of the untried values leads to this solution.
spec fn Guess.leads_to(self, board: Board, filling: Filling) -> Bool {
  fills(filling, board.factors_at(@change_count), board.is_square)
    and gives(filling, board.answer)
    and filling[@spot.side].get(@spot.at) is some(place)
    and @untried.has(place)
}

spec fn Attempt.has_put_off(self, filling: Filling) -> Bool {
  any guess in @guesses { guess.leads_to(@board, filling) }
}

// Whether this is a solution that's still to be found.
spec fn Attempt.owes(self, filling: Filling) -> Bool {
  if @has_begun { @has_put_off(filling) } else { @board.is_solved_by(filling) }
}

// Each solution that's owed is either on the board, or behind a guess.
spec fn Attempt.accounts_for(self, filling: Filling, is_owed: Bool) -> Bool {
  if @board.is_solved_by(filling) {
    is_owed and not @has_put_off(filling)
  } else {
    is_owed == @has_put_off(filling)
  }
}

spec fn is_number(places: [Place]) -> Bool {
  places.size > 0 and places[0] != 0 and places[places.size - 1] != 0
}

spec fn Attempt.owes_only_numbers(self) -> Bool {
  every filling: Filling {
    if @owes(filling) { is_number(filling[0]) and is_number(filling[1]) }
  }
}

// How many places a product has, with the empty ones at its end.
spec fn full_size(left: Number, right: Number, answer: Number) -> Int {
  answer.places.size + empties(value(left.places) * value(right.places))
}
