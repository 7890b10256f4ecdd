// Finds every way to fill the gaps in the factors of a product or a square.
//
// The carries fill what they can. Where they leave a choice, each value is tried in turn, at
// whichever end of the row promises less guessing.
import ./board { Board, Spot, fills }
import ./choices { Choices }
import ./entry { Entry }
import ./filling { Filling, gives }
import ./number { Number, Place }

// The values that are still to be tried at one spot, and the board to go back to for each.
data Guess { spot: Spot, untried: Choices, change_count: Size }

// A search with the answer at one alignment, where its highest place is in the column `top`.
type Attempt { board: Board, top: Size, guesses: List<Guess> = [], has_begun: Bool = false }
  claim @has_begun or @guesses.is_empty()
  claim every guess in @guesses { guess.was_made_on(@board) }
  claim every later in 0..@guesses.size {
    every earlier in 0..later {
      @guesses[earlier].change_count <= @guesses[later].change_count
    }
  }
  // No solution lies behind two guesses.
  claim every filling: Filling {
    every later in 0..@guesses.size {
      every earlier in 0..later {
        not (@guesses[earlier].leads_to(@board, filling)
          and @guesses[later].leads_to(@board, filling))
      }
    }
  }

spec fn Guess.was_made_on(self, board: Board) -> Bool {
  @change_count <= board.change_count()
    and board.factors_at(@change_count)[@spot.side].get(@spot.at) is some(choices)
    and every place: Place {
      if @untried.has(place) { choices.has(place) }
    }
}

// Whether one of the untried values leads to this solution.
spec fn Guess.leads_to(self, board: Board, filling: Filling) -> Bool {
  fills(filling, board.factors_at(@change_count), board.is_square)
    and gives(filling, board.answer)
    and filling[@spot.side].get(@spot.at) is some(place)
    and @untried.has(place)
}

spec fn Attempt.has_put_off(self, filling: Filling) -> Bool {
  any guess in @guesses { guess.leads_to(@board, filling) }
}

// Whether this is a solution that's still to be found.
spec fn Attempt.owes(self, filling: Filling) -> Bool {
  if @has_begun { @has_put_off(filling) } else { @board.is_solved_by(filling) }
}

// Each solution that's owed is either on the board, or behind a guess.
spec fn Attempt.accounts_for(self, filling: Filling, is_owed: Bool) -> Bool {
  if @board.is_solved_by(filling) {
    is_owed and not @has_put_off(filling)
  } else {
    is_owed == @has_put_off(filling)
  }
}

pub type Search { attempts: List<Attempt> }

// Without a right factor, the left one is squared.
pub fn Search.new(left: Entry, right: read Entry?, answer: Entry) -> Search {
  var attempts = List<Attempt>()
  left_places = written_places(left) else return Search { attempts }
  right_places = written_places(right else left) else return Search { attempts }
  answer_places = written_places(answer) else return Search { attempts }

  // A product has as many places as its factors together, or one fewer. Those that the answer
  // lacks have to be empty ones at its end. No filling fits both alignments.
  column_count = left_places.size + right_places.size
  for size in [column_count, column_count - 1] {
    if size < answer_places.size { continue }
    var columns = List.filled(column_count, Choices.only(0))
    columns[size - answer_places.size..size].copy_from(answer_places)
    board = Board(left_places, if right is none { none } else { right_places }, columns)
    attempts.push(Attempt { board, top: size - 1 })
  }

  Search { attempts }
}

// A number's first and last places are never empty. Returns none if one would have to be.
fn written_places(entry: Entry) -> List<Choices>? {
  var places = entry.signs.map(sign => Choices.of(sign))
  for end in [0, places.size - 1] {
    places[end] = places[end].without(0)
    if places[end].is_empty() { return none }
  }

  places
}

// Returns the next filling's factors, or just the one for a square.
pub fn Search.next(edit self) -> List<Number>? {
  while not @attempts.is_empty() {
    edit attempt = @attempts[@attempts.size - 1]
    if attempt.advance() { return attempt.factors() }
    @attempts.truncate(@attempts.size - 1)
  }

  none
}

// Moves on to the next filling, and returns false if there are no more.
fn Attempt.advance(edit self) -> Bool {
  claim @has_begun and @board.is_square == old @board.is_square
  claim if result { @board.is_filled() and @board.is_solved_if_filled() }
  claim every filling: Filling {
    if result {
      @accounts_for(filling, (old self).owes(filling))
    } else {
      not (old self).owes(filling)
    }
  }

  is_first = not replace(edit @has_begun, true)
  if not is_first and not @guess_again() { return false }
  loop {
    invariant @has_begun and @board.is_square == old @board.is_square
    invariant every filling: Filling { @accounts_for(filling, (old self).owes(filling)) }

    if @settle() {
      spot = @best_spot() else return true
      @begin_guessing(spot)
    }

    if not @guess_again() { return false }
  }
}

fn Attempt.settle(edit self) -> Bool {
  claim @board.is_square == old @board.is_square
  claim if result { @board.is_solved_if_filled() }
  claim every filling: Filling {
    (old @board).is_solved_by(filling) == (result and @board.is_solved_by(filling))
  }

  claim every filling: Filling { @has_put_off(filling) == (old self).has_put_off(filling) }

  @board.settle()
}

fn Attempt.begin_guessing(edit self, spot: Spot) {
  proved require @has_begun
  proved require every filling: Filling {
    not (@board.is_solved_by(filling) and @has_put_off(filling))
  }

  claim every filling: Filling {
    @has_put_off(filling) == (@board.is_solved_by(filling) or (old self).has_put_off(filling))
  }

  guess = Guess { spot, untried: @board.choices(spot), change_count: @board.change_count() }
  prove every filling: Filling {
    guess.leads_to(@board, filling) == @board.is_solved_by(filling)
  }

  @guesses.push(guess)
}

// Tries the next value of the latest guess that has one left.
fn Attempt.guess_again(edit self) -> Bool {
  claim @board.is_square == old @board.is_square
  claim every filling: Filling {
    if result {
      @accounts_for(filling, (old self).has_put_off(filling))
    } else {
      not (old self).has_put_off(filling)
    }
  }

  @drop_spent_guesses()
  if @guesses.is_empty() { return false }
  @try_next_value()
  true
}

fn Attempt.drop_spent_guesses(edit self) {
  claim every filling: Filling { @has_put_off(filling) == (old self).has_put_off(filling) }

  while @guesses.last() is some(guess) and guess.untried.is_empty() {
    invariant @guesses.is_prefix_of(old @guesses)
    invariant every spent in (old @guesses)[@guesses.size..] { spent.untried.is_empty() }

    @guesses.truncate(@guesses.size - 1)
  }
}

fn Attempt.try_next_value(edit self) {
  require not @guesses.is_empty()
  claim @board.is_square == old @board.is_square
  claim every filling: Filling { @accounts_for(filling, (old self).has_put_off(filling)) }

  latest = @guesses.size - 1
  edit guess = @guesses[latest]
  place = guess.untried.least()
  guess.untried = guess.untried.without(place)
  @board.undo_to(guess.change_count)
  @board.restrict(guess.spot, Choices.only(place))
  prove every each in @guesses {
    @board.factors_at(each.change_count) == (old @board).factors_at(each.change_count)
  }

  prove every filling: Filling {
    every at in 0..latest {
      @guesses[at].leads_to(@board, filling) == (old @guesses)[at].leads_to(old @board, filling)
    }
  }

  prove every filling: Filling {
    (old @guesses)[latest].leads_to(old @board, filling)
      == (@board.is_solved_by(filling) or @guesses[latest].leads_to(@board, filling))
  }

  prove every filling: Filling {
    not (@board.is_solved_by(filling) and @guesses[latest].leads_to(@board, filling))
  }
}

fn Attempt.factors(self) -> List<Number> {
  List.filled_by(@board.side_count(), side => {
    Number.of(@board.factors[side].map(it => it.least())) else panic("its ends aren't empty")
  })
}

type End = low | high

// Returns none if no gap is left. The choice only affects the search's speed and its order.
fn Attempt.best_spot(self) -> Spot? {
  claim if result is none { @board.is_filled() }

  low = try @nearest_gap(:low)
  high = try @nearest_gap(:high)
  if low == high or @guesswork(:high, high) <= @guesswork(:low, low) { high } else { low }
}

// How many places of its factor lie between a spot and an end.
fn Attempt.depth(self, end: End, spot: Spot) -> Int {
  if end is :low { spot.at } else { @board.factors[spot.side].size - 1 - spot.at }
}

fn Attempt.nearest_gap(self, end: End) -> Spot? {
  claim if result is none { @board.is_filled() }

  var best: Spot? = none, best_rank = (0, 0)
  for side in 0..@board.side_count() {
    spot =
      (if end is :low { @board.lowest_gap(side) } else { @board.highest_gap(side) }) else continue
    rank = (@depth(end, spot), @board.choices(spot).count())
    if best is none or rank < best_rank { (best, best_rank) = (spot, rank) }
  }

  best
}

// Estimates the most guesses that are alive at once on the way in from one end, until the answer's
// legible places have cut them back to one.
fn Attempt.guesswork(self, end: End, first: Spot) -> F64 {
  var alive = 1.0, most = F64(@board.choices(first).count())
  for depth in @depth(end, first)..max(@board.factors[0].size, @board.factors[1].size) {
    for factor in @board.factors[..@board.side_count()] {
      if depth >= factor.size { continue }
      alive *= F64(factor[if end is :low { depth } else { factor.size - 1 - depth }].count())
    }

    alive *= F64(@board.answer[if end is :low { depth } else { @top - depth }].count()) / 60.0
    if alive <= 1.0 { break }
    most = max(most, alive)
  }

  most
}
