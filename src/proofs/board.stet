// Lemmas about the columns of a multiplication with gaps.
part of board

proof fn sides_commute(factors: Factors, side: Side, column: Int) {
  claim column_sum(lows(factors[0]), lows(factors[1]), column)
    == column_sum(lows(factors[1 - side]), lows(factors[side]), column)
  claim column_sum(highs(factors[0]), highs(factors[1]), column)
    == column_sum(highs(factors[1 - side]), highs(factors[side]), column)

  number.column_sum_commutes(lows(factors[0]), lows(factors[1]), column)
  number.column_sum_commutes(highs(factors[0]), highs(factors[1]), column)
}

proof fn sums_after_change(was: Factors, now: Factors, spot: Spot, choices: Choices, column: Int) {
  require spot.at < was[spot.side].size
  require now[spot.side] == was[spot.side].with_item_at(spot.at, choices),
    now[1 - spot.side] == was[1 - spot.side]
  claim column_sum(lows(now[0]), lows(now[1]), column)
    == column_sum(lows(was[0]), lows(was[1]), column)
      + (Int(lows(now[spot.side])[spot.at]) - lows(was[spot.side])[spot.at]) * place_at(
        lows(was[1 - spot.side]),
        column - spot.at,
      )
  claim column_sum(highs(now[0]), highs(now[1]), column)
    == column_sum(highs(was[0]), highs(was[1]), column)
      + (Int(highs(now[spot.side])[spot.at]) - highs(was[spot.side])[spot.at]) * place_at(
        highs(was[1 - spot.side]),
        column - spot.at,
      )

  (own, other) = (was[spot.side], was[1 - spot.side])
  (low, high) = (lows(now[spot.side])[spot.at], highs(now[spot.side])[spot.at])
  sides_commute(was, spot.side, column)
  sides_commute(now, spot.side, column)
  prove lows(now[spot.side]) == lows(own).with_item_at(spot.at, low)
  prove highs(now[spot.side]) == highs(own).with_item_at(spot.at, high)
  number.column_sum_after_change(lows(other), lows(own), column, spot.at, low)
  number.column_sum_after_change(highs(other), highs(own), column, spot.at, high)
}
