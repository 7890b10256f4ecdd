// Lemmas about the columns of a multiplication with gaps.
part of board

spec fn lows(places: [Choices]) -> [Place] {
  places.map(it => if it.is_empty() { Place(0) } else { it.least() })
}

spec fn highs(places: [Choices]) -> [Place] {
  places.map(it => if it.is_empty() { Place(0) } else { it.most() })
}

// Each column's bounds are its sums with every gap at its least, and at its most.
spec fn are_sums_of(sums: [Bounds], factors: Factors) -> Bool {
  every at, sum in sums {
    sum.least == column_sum(lows(factors[0]), lows(factors[1]), at)
      and sum.most == column_sum(highs(factors[0]), highs(factors[1]), at)
  }
}

spec fn rewound(
  factors: Factors,
  is_square: Bool,
  history: [(Spot, Choices)],
  count: Int,
) -> Factors {
  decreases history.size

  if history.size <= max(count, 0) { return factors }
  (spot, choices) = history[history.size - 1]
  rewound(
    replaced(factors, is_square, spot, choices),
    is_square,
    history[..history.size - 1],
    count,
  )
}

spec fn Bounds.has(self, n: Int) -> Bool { @least <= n <= @most }

// The carries of every solution are within the board's bounds.
spec fn Board.has_true_carries(self) -> Bool {
  every filling: Filling {
    if @is_solved_by(filling) { are_carries_of(@carries, filling) }
  }
}

spec fn are_carries_of(carries: [Bounds], filling: Filling) -> Bool {
  every column, carry in carries { carry.has(carry_into(filling, column)) }
}

proof fn sides_commute(factors: Factors, side: Side, column: Int) {
  claim column_sum(lows(factors[0]), lows(factors[1]), column)
    == column_sum(lows(factors[1 - side]), lows(factors[side]), column)
  claim column_sum(highs(factors[0]), highs(factors[1]), column)
    == column_sum(highs(factors[1 - side]), highs(factors[side]), column)

  number.column_sum_commutes(lows(factors[0]), lows(factors[1]), column)
}

proof fn sums_after_change(was: Factors, now: Factors, spot: Spot, choices: Choices, column: Int) {
  require spot.at < was[spot.side].size
  require now[spot.side] == was[spot.side].with_item_at(spot.at, choices),
    now[1 - spot.side] == was[1 - spot.side]
  claim column_sum(lows(now[0]), lows(now[1]), column)
    == column_sum(lows(was[0]), lows(was[1]), column)
      + (Int(lows(now[spot.side])[spot.at]) - lows(was[spot.side])[spot.at]) * place_at(
        lows(was[1 - spot.side]),
        column - spot.at,
      )
  claim column_sum(highs(now[0]), highs(now[1]), column)
    == column_sum(highs(was[0]), highs(was[1]), column)
      + (Int(highs(now[spot.side])[spot.at]) - highs(was[spot.side])[spot.at]) * place_at(
        highs(was[1 - spot.side]),
        column - spot.at,
      )

  (own, other) = (was[spot.side], was[1 - spot.side])
  (low, high) = (lows(now[spot.side])[spot.at], highs(now[spot.side])[spot.at])
  sides_commute(was, spot.side, column)
  prove lows(now[spot.side]) == lows(own).with_item_at(spot.at, low)
  prove highs(now[spot.side]) == highs(own).with_item_at(spot.at, high)
  number.column_sum_after_change(lows(other), lows(own), column, spot.at, low)
  number.column_sum_after_change(highs(other), highs(own), column, spot.at, high)
}

// How far a filling's value at a spot is from the ends of the spot's choices.
spec fn Board.above_least(self, filling: Filling, spot: Spot) -> Int {
  place_at(filling[spot.side], spot.at) - place_at(lows(@factors[spot.side]), spot.at)
}

spec fn Board.below_most(self, filling: Filling, spot: Spot) -> Int {
  place_at(highs(@factors[spot.side]), spot.at) - place_at(filling[spot.side], spot.at)
}

proof fn lies_between(places: [Place], choices: [Choices], column: Int) {
  require is_among(places, choices)
  claim number.is_under(lows(choices), places, column)
    and number.is_under(places, highs(choices), column)
}

proof fn sum_is_in_bounds(board: Board, filling: Filling, column: Int) {
  require board.offers(filling), 0 <= column < board.sums.size
  claim board.sums[column].has(sum_of(filling, column))

  (left, right) = (board.factors[0], board.factors[1])
  lies_between(filling[0], left, column)
  number.column_sum_grows(lows(left), lows(right), filling[0], filling[1], column)

  // The upper bound holds for the same reason.
  number.column_sum_grows(filling[0], filling[1], highs(left), highs(right), column)
}

proof fn filled_sum_is_exact(board: Board, column: Int) {
  require 0 <= column < board.sums.size
  claim every filling: Filling {
    if board.is_filled() and board.offers(filling) {
      board.sums[column].least == sum_of(filling, column)
        and board.sums[column].most == sum_of(filling, column)
    }
  } by {
    prove lows(board.factors[0]) == filling[0] and lows(board.factors[1]) == filling[1]
    prove highs(board.factors[0]) == filling[0] and highs(board.factors[1]) == filling[1]
  }
}

proof fn column_adds_up(board: Board, column: Int) {
  require 0 <= column < board.sums.size
  claim every filling: Filling {
    if board.is_solved_by(filling) {
      board.sums[column].has(sum_of(filling, column))
        and board.answer[column].has(place_of(filling, column))
        and sum_of(filling, column) + carry_into(filling, column)
          == place_of(filling, column) + 60 * carry_into(filling, column + 1)
    }
  } by {
    sum_is_in_bounds(board, filling, column)
  }
}

// The factor that's opposite a gap, once the gap has been given a value.
spec fn opposite(is_square: Bool, own: [Place], other: [Place], at: Int, place: Place) -> [Place] {
  require 0 <= at < own.size

  if is_square { own.with_item_at(at, place) } else { other }
}

proof fn sum_with_gap_filled(
  is_square: Bool,
  own: [Place],
  other: [Place],
  at: Int,
  place: Place,
  column: Int,
) {
  require 0 <= at < own.size, not is_square or own == other
  claim column_sum(opposite(is_square, own, other, at, place), own.with_item_at(at, place), column)
    == column_sum(other, own, column)
      + (Int(place) - own[at]) * place_at(other, column - at)
      + if is_square {
        (Int(place) - own[at]) * place_at(own.with_item_at(at, place), column - at)
      } else {
        0
      }

  number.column_sum_after_change(other, own, column, at, place)
  number.column_sum_commutes(own.with_item_at(at, place), own, column)
}

// The least that a column's sum rises for each step that a gap takes up from its least.
spec fn Board.rise_in(self, spot: Spot, column: Int) -> Int {
  low = place_at(lows(@factors[1 - spot.side]), column - spot.at)
  if @is_square { 2 * low } else { low }
}

// The least that it falls for each step down from its most.
spec fn Board.fall_in(self, spot: Spot, column: Int) -> Int {
  low = place_at(lows(@factors[1 - spot.side]), column - spot.at)
  high = place_at(highs(@factors[1 - spot.side]), column - spot.at)
  if not @is_square { high } else if column == 2 * spot.at { high + low } else { 2 * high }
}

proof fn sum_rises_with_gap(board: Board, filling: Filling, spot: Spot, column: Int) {
  require board.offers(filling), spot.at < board.factors[spot.side].size
  require 0 <= column < board.sums.size
  claim sum_of(filling, column)
    >= board.sums[column].least + board.above_least(filling, spot) * board.rise_in(spot, column)

  (side, at, is_square) = (spot.side, spot.at, board.is_square)
  (own, other, place) =
    (lows(board.factors[side]), lows(board.factors[1 - side]), filling[side][at])
  (own_filled, other_filled) =
    (own.with_item_at(at, place), opposite(is_square, own, other, at, place))
  prove sum_of(filling, column) >= column_sum(other_filled, own_filled, column) by {
    number.column_sum_commutes(filling[0], filling[1], column)
    number.column_sum_grows(other_filled, own_filled, filling[1 - side], filling[side], column)
  }

  sum_with_gap_filled(is_square, own, other, at, place, column)
  prove (Int(place) - own[at]) * place_at(own_filled, column - at)
    >= (Int(place) - own[at]) * place_at(own, column - at)
}

proof fn sum_falls_with_gap(board: Board, filling: Filling, spot: Spot, column: Int) {
  require board.offers(filling), spot.at < board.factors[spot.side].size
  require 0 <= column < board.sums.size
  claim sum_of(filling, column)
    <= board.sums[column].most - board.below_most(filling, spot) * board.fall_in(spot, column)

  (side, at, is_square) = (spot.side, spot.at, board.is_square)
  (own, other, place) =
    (highs(board.factors[side]), highs(board.factors[1 - side]), filling[side][at])
  (own_filled, other_filled) =
    (own.with_item_at(at, place), opposite(is_square, own, other, at, place))
  prove sum_of(filling, column) <= column_sum(other_filled, own_filled, column) by {
    number.column_sum_commutes(filling[0], filling[1], column)
    number.column_sum_grows(filling[1 - side], filling[side], other_filled, own_filled, column)
  }

  sum_with_gap_filled(is_square, own, other, at, place, column)
  prove place <= own[at] and board.below_most(filling, spot) == Int(own[at]) - place
  slope = place_at(other, column - at)
    + if is_square { place_at(own_filled, column - at) } else { 0 }
  prove slope >= board.fall_in(spot, column)
  prove (Int(own[at]) - place) * slope >= (Int(own[at]) - place) * board.fall_in(spot, column)
}

// If a gap is the only one that reaches its first column, that column's sum follows from it.
proof fn only_gap_decides_column(board: Board, filling: Filling, spot: Spot) {
  require board.offers(filling), spot.at < board.factors[spot.side].size
  require every at in 0..spot.at { not board.factors[spot.side][at].is_open() }
  require if board.is_square {
    spot.at > 0
  } else {
    every at, choices in board.factors[1 - spot.side] {
      if at <= spot.at { not choices.is_open() }
    }
  }

  claim sum_of(filling, spot.at)
    == board.sums[spot.at].least
      + board.above_least(filling, spot) * place_at(lows(board.factors[1 - spot.side]), 0)
        * if board.is_square { 2 } else { 1 }

  (side, at, is_square) = (spot.side, spot.at, board.is_square)
  (own, other, place) =
    (lows(board.factors[side]), lows(board.factors[1 - side]), filling[side][at])
  (own_filled, other_filled) =
    (own.with_item_at(at, place), opposite(is_square, own, other, at, place))
  number.column_sum_commutes(filling[0], filling[1], at)
  sum_with_gap_filled(is_square, own, other, at, place, at)
  number.column_sum_grows(other_filled, own_filled, filling[1 - side], filling[side], at)
  number.column_sum_grows(filling[1 - side], filling[side], other_filled, own_filled, at)
}
