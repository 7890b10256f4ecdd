// A long multiplication with gaps, and what its carries say about them.
//
// Each column has to satisfy
//
//   sum of its products + carry in = place of the answer + 60 * carry out
//
// and nothing is carried into the lowest column or out of the highest. The board keeps a least and
// a greatest value for every sum and carry. It only ever rules out a value that no filling has,
// and once every place of the factors is chosen, its test is exact.
part proofs/board

import ./choices { Choices }
import ./filling { Filling, carry_into, gives, is_among, place_of, sum_of }
import ./number { Place, column_sum, column_sums, place_at }

// Which factor.
pub type Side = Int where 0 <= it <= 1

// A place in one of the factors.
pub data Spot { side: Side, at: Size }

data Bounds { least: Int, most: Int }

pub type Factors = [List<Choices>; 2]

// These were measured, so that a unit of work takes much the same time on any row.
const work_to_settle = 2
const work_to_narrow = 8

pub type Board {
  // The factors of a square are always changed together.
  pub readonly is_square: Bool,
  pub readonly factors: Factors,
  // One for each column, including the empty places that aren't written.
  pub readonly answer: List<Choices>,
  sums: List<Bounds>,
  // The carry into each column, and then the one out of the last.
  carries: List<Bounds>,
  // What each change replaced, so that it can be undone.
  history: List<(Spot, Choices)> = [],
  // How much settling it has done. The unit is one column's carry.
  pub readonly work: Int = 0,
}
  claim @answer.size == @factors[0].size + @factors[1].size
  claim @sums.size == @answer.size and @carries.size == @answer.size + 1
  claim if @is_square { @factors[0] == @factors[1] }
  claim are_sums_of(@sums, @factors)

// Whether the factors can still be filled in this way, whatever their product is.
pub spec fn Board.offers(self, filling: Filling) -> Bool { fills(filling, @factors, @is_square) }

pub spec fn fills(filling: Filling, factors: Factors, is_square: Bool) -> Bool {
  is_among(filling[0], factors[0])
    and is_among(filling[1], factors[1])
    and (not is_square or filling[0] == filling[1])
}

pub spec fn Board.is_solved_by(self, filling: Filling) -> Bool {
  @offers(filling) and gives(filling, @answer)
}

pub spec fn Board.is_filled(self) -> Bool {
  (every choices in @factors[0] { not choices.is_open() })
    and every choices in @factors[1] { not choices.is_open() }
}

// If no gap is left, the one filling that remains is a solution.
pub spec fn Board.is_solved_if_filled(self) -> Bool {
  if @is_filled() {
    every filling: Filling {
      if @offers(filling) { gives(filling, @answer) }
    }
  }
}

pub spec fn replaced(factors: Factors, is_square: Bool, spot: Spot, choices: Choices) -> Factors {
  left = factors[0]
  right = factors[1]
  [
    if (is_square or spot.side == 0) and spot.at < left.size {
      left.with_item_at(spot.at, choices)
    } else {
      left
    },
    if (is_square or spot.side == 1) and spot.at < right.size {
      right.with_item_at(spot.at, choices)
    } else {
      right
    },
  ]
}

// The factors as they were after this many changes.
pub spec fn Board.factors_at(self, change_count: Int) -> Factors {
  claim if change_count == @change_count() { result == @factors }

  rewound(@factors, @is_square, @history, change_count)
}

// Whether undoing this board's latest changes would give the earlier one.
pub spec fn Board.follows(self, earlier: Board) -> Bool {
  @is_square == earlier.is_square
    and @answer == earlier.answer
    and @change_count() >= earlier.change_count()
    and @factors_at(earlier.change_count()) == earlier.factors
    and every count in 0..earlier.change_count() { @factors_at(count) == earlier.factors_at(count) }
}

// Every place has to have a choice, and a factor's highest can't be empty. Without a right factor,
// the left one is squared.
pub fn Board.new(left: [Choices], right: List<Choices>?, take answer: List<Choices>) -> Board {
  require answer.size == left.size + (right?.size else left.size)
  require not left[left.size - 1].has(0), right is none or right?.last()?.has(0) == false
  claim result.is_square == (right is none) and result.answer == old answer
  claim result.factors[0] == left and result.factors[1] == (right else left)

  factors: Factors = [copy left, right else copy left]
  least = column_sums(factors[0].map(it => it.least()), factors[1].map(it => it.least()))
  most = column_sums(factors[0].map(it => it.most()), factors[1].map(it => it.most()))
  Board {
    is_square: right is none,
    sums: List.filled_by(answer.size, at => Bounds { least: least[at], most: most[at] }),
    carries: List.filled(answer.size + 1, Bounds { least: 0, most: 0 }),
    factors,
    answer,
  }
}

// How many different factors there are.
pub fn Board.side_count(self) -> Int {
  if @is_square { 1 } else { 2 }
}

pub fn Board.choices(self, spot: Spot) -> Choices { @factors[spot.side][spot.at] }

pub fn Board.lowest_gap(self, side: Side) -> Spot? {
  Spot { side, at: try @factors[side].find_where(choices => choices.is_open()) }
}

pub fn Board.highest_gap(self, side: Side) -> Spot? {
  Spot { side, at: try @factors[side].find_last_where(choices => choices.is_open()) }
}

// The one filling that's left once there are no gaps.
pub fn Board.filling(self) -> (List<Place>, List<Place>) {
  proved require @is_filled()
  claim @offers([result.0, result.1])
  claim every other: Filling {
    if @offers(other) { other[0] == result.0 and other[1] == result.1 }
  }

  (@factors[0].map(it => it.least()), @factors[1].map(it => it.least()))
}

pub fn Board.change_count(self) -> Size { @history.size }

pub fn Board.restrict(edit self, spot: Spot, choices: Choices) {
  require not choices.is_empty()
  claim @follows(old self)
  claim @factors == replaced(old @factors, @is_square, spot, choices)

  @history.push((spot, @choices(spot)))
  @set(spot, choices)
}

pub fn Board.undo_to(edit self, change_count: Size) {
  require change_count <= @change_count()
  claim @change_count() == change_count and (old self).follows(self)

  while @history.size > change_count and @history.pop() is some((spot, choices)) {
    @set(spot, choices)
  }
}

fn Board.set(edit self, spot: Spot, choices: Choices) {
  claim @factors == replaced(old @factors, @is_square, spot, choices)

  set_in_one_factor(edit @factors, edit @sums, spot, choices)
  if @is_square {
    set_in_one_factor(edit @factors, edit @sums, Spot { side: 1 - spot.side, at: spot.at }, choices)
  }
}

fn set_in_one_factor(edit factors: Factors, edit sums: [Bounds], spot: Spot, choices: Choices) {
  proved require are_sums_of(sums, factors)
  claim are_sums_of(sums, factors)
  claim spot.at < old factors[spot.side].size
  claim factors[spot.side] == (old factors)[spot.side].with_item_at(spot.at, choices)
  claim factors[1 - spot.side] == (old factors)[1 - spot.side]

  previous = replace(edit factors[spot.side][spot.at], choices)
  least_change = Int(choices.least()) - previous.least()
  most_change = Int(choices.most()) - previous.most()
  for at, other in factors[1 - spot.side] {
    invariant every column, sum in sums {
      if spot.at <= column < spot.at + at {
        sum.least
            == (old sums)[column].least
              + least_change * lows(factors[1 - spot.side])[column - spot.at]
          and sum.most
            == (old sums)[column].most
              + most_change * highs(factors[1 - spot.side])[column - spot.at]
      } else {
        sum == (old sums)[column]
      }
    }

    edit sum = sums[spot.at + at]
    sum.least += least_change * other.least()
    sum.most += most_change * other.most()
  }

  prove every column, sum in sums {
    sum.least == column_sum(lows(factors[0]), lows(factors[1]), column)
      and sum.most == column_sum(highs(factors[0]), highs(factors[1]), column)
  } by {
    sums_after_change(old factors, factors, spot, choices, column)
  }
}

// Narrows the gaps at both ends until the carries say no more. Returns false if no filling works.
pub fn Board.settle(edit self) -> Bool {
  claim @follows(old self)
  claim if result { @is_solved_if_filled() }

  // The carries never rule out a solution.
  claim every filling: Filling {
    (old self).is_solved_by(filling) == (result and @is_solved_by(filling))
  }

  @work += work_to_settle
  loop {
    invariant @follows(old self)
    invariant every filling: Filling { @is_solved_by(filling) == (old self).is_solved_by(filling) }

    if not (@carry_upward() and @carry_downward()) { return false }
    @work += work_to_narrow
    changes = @change_count()
    spec carried = self
    for side in 0..@side_count() {
      invariant @follows(carried) and @has_true_carries()

      if @lowest_gap(side) is some(spot) and not @narrow(spot, @fitting_below(spot)) {
        return false
      }

      if @highest_gap(side) is some(spot) and not @narrow(spot, @fitting_above(spot)) {
        return false
      }
    }

    if @change_count() == changes { return true }
  }
}

// These are some of the spot's choices, and include all that a solution has there.
spec fn Board.can_narrow(self, spot: Spot, choices: Choices) -> Bool {
  spot.at < @factors[spot.side].size
    and (every place: Place {
      if choices.has(place) { @factors[spot.side][spot.at].has(place) }
    })
    and every filling: Filling {
      if @is_solved_by(filling) { choices.has(filling[spot.side][spot.at]) }
    }
}

fn Board.narrow(edit self, spot: Spot, choices: Choices) -> Bool {
  proved require @can_narrow(spot, choices)
  claim @follows(old self)
  claim every filling: Filling {
    (old self).is_solved_by(filling) == (result and @is_solved_by(filling))
  }

  if choices.is_empty() { return false }
  if choices != @choices(spot) { @restrict(spot, choices) }
  true
}

// Works out what each column can carry into the next, from the lowest up.
fn Board.carry_upward(edit self) -> Bool {
  claim if result { @is_solved_if_filled() }
  claim if result {
    @has_true_carries()
  } else {
    every filling: Filling { not @is_solved_by(filling) }
  }

  var carry = Bounds { least: 0, most: 0 }
  @carries[0] = carry
  for at, place in @answer {
    invariant @carries.size == @answer.size + 1 and carry == @carries[at]

    // The bounds so far hold the carries of every solution.
    invariant every filling: Filling {
      if @is_solved_by(filling) {
        every column in 0..=at { @carries[column].has(carry_into(filling, column)) }
      }
    }

    invariant every filling: Filling {
      if @is_filled() and @offers(filling) {
        carry.least == carry_into(filling, at)
          and carry.most == carry.least
          and gives(filling, @answer[..at])
      }
    }

    least = place.round_up(@sums[at].least + carry.least)
    most = place.round_down(@sums[at].most + carry.most)
    proof filled_sum_is_exact(old self, at)
    prove every filling: Filling {
      if @is_solved_by(filling) {
        least <= sum_of(filling, at) + carry_into(filling, at) <= most
      }
    } by {
      sum_is_in_bounds(self, filling, at)
      prove place.has(place_of(filling, at)) and carry.has(carry_into(filling, at))
    }

    if least > most {
      @work += at + 1
      return false
    }

    carry = Bounds { least: least / 60, most: most / 60 }
    @carries[at + 1] = carry
  }

  @work += @answer.size
  true
}

// Keeps just the carries that each column needs from the one below, from the highest down.
fn Board.carry_downward(edit self) -> Bool {
  proved require @has_true_carries()
  claim if result {
    @has_true_carries()
  } else {
    every filling: Filling { not @is_solved_by(filling) }
  }

  for at, place in reverse @answer {
    invariant every filling: Filling {
      if (old self).is_solved_by(filling) { are_carries_of(@carries, filling) }
    }

    proof column_adds_up(old self, at)
    out = @carries[at + 1]
    edit carry = @carries[at]
    carry.least = max(carry.least, 60 * out.least + place.least() - @sums[at].most)
    carry.most = min(carry.most, 60 * out.most + place.most() - @sums[at].least)
    if carry.least > carry.most { return false }
  }

  true
}

// The values of a factor's lowest gap that leave the right place in the first column it's in.
fn Board.fitting_below(self, spot: Spot) -> Choices {
  proved require spot.at < @factors[spot.side].size
  proved require every at in 0..spot.at { not @factors[spot.side][at].is_open() }
  proved require @has_true_carries()
  claim @can_narrow(spot, result)

  choices = @choices(spot)
  carry = @carries[spot.at]
  other = @factors[1 - spot.side]
  has_other_gap = not @is_square and other.first_items(spot.at + 1).any(it => it.is_open())
  if has_other_gap or carry.least != carry.most { return choices }

  wanted = @answer[spot.at]
  if @is_square and spot.at == 0 {
    prove every filling: Filling {
      if @offers(filling) {
        place_of(filling, 0) == Int(filling[0][0]) * filling[0][0] % 60
      }
    } by {
      number.lowest_column_sum(filling[0], filling[1])
    }

    return choices.filter(place => wanted.has(Place(Int(place) * place % 60)))
  }

  step = Int(other[0].least()) * if @is_square { 2 } else { 1 }
  rest = @sums[spot.at].least + carry.least - step * choices.least()
  prove every filling: Filling {
    if @is_solved_by(filling) {
      sum_of(filling, spot.at) + carry_into(filling, spot.at)
        == rest + step * filling[spot.side][spot.at]
    }
  } by {
    only_gap_decides_column(self, filling, spot)
  }

  choices.filter(place => wanted.has(Place((rest + step * place) % 60)))
}

// The values of a gap that make the product neither too large nor too small. As in long division,
// this goes by the top three columns that the gap is in, read as one number.
fn Board.fitting_above(self, spot: Spot) -> Choices {
  proved require @has_true_carries()
  claim @can_narrow(spot, result)

  choices = @choices(spot)
  other = @factors[1 - spot.side]
  top = spot.at + other.size - 1
  bottom = max(top - 2, spot.at)

  // How far the sums can rise from their least, and fall from their most, and the least that one
  // step in the gap moves them by.
  var headroom = @carries[top + 1].most, slack = -@carries[top + 1].least
  var rise = 0, fall = 0
  for column in reverse bottom..top + 1 {
    invariant rise >= 0 and fall >= 0
    invariant every filling: Filling {
      if @is_solved_by(filling) {
        @above_least(filling, spot) * rise <= headroom - carry_into(filling, column)
          and @below_most(filling, spot) * fall <= slack + carry_into(filling, column)
      }
    }

    proof column_adds_up(self, column)
    prove every filling: Filling {
      if @is_solved_by(filling) {
        sum_of(filling, column)
            >= @sums[column].least + @above_least(filling, spot) * @rise_in(spot, column)
          and sum_of(filling, column)
            <= @sums[column].most - @below_most(filling, spot) * @fall_in(spot, column)
      }
    } by {
      sum_rises_with_gap(self, filling, spot, column)
      sum_falls_with_gap(self, filling, spot, column)
    }

    spec before = (rise, fall)

    headroom = headroom * 60 + @answer[column].most() - @sums[column].least
    slack = slack * 60 + @sums[column].most - @answer[column].least()
    partner = other[column - spot.at]
    rise = rise * 60 + partner.least()
    fall = fall * 60 + partner.most()
    if @is_square {
      // Each product is there twice, but for the gap's own square, which is flattest at its least.
      rise += partner.least()
      fall += if column == 2 * spot.at { partner.least() } else { partner.most() }
    }

    prove rise == before.0 * 60 + @rise_in(spot, column)
      and fall == before.1 * 60 + @fall_in(spot, column)
  }

  headroom -= @carries[bottom].least
  slack += @carries[bottom].most
  choices.between(
    Int(choices.most()) - slack.floor_div(fall),
    Int(choices.least()) + headroom.floor_div(rise),
  )
}
