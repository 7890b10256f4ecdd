// Finds every way to fill the gaps in the factors of a product or a square.
//
// The carries fill what they can. Where they leave a choice, each value is tried in turn, at
// whichever end of the row promises less guessing.
part proofs/search

import ./board { Board, Spot, fills }
import ./choices { Choices }
import ./equation { Equation, Kind }
import ./filling { Filling, empties, gives, is_among, place_of, true_answer_is_in_columns }
import ./number { Number, Place, carried, column_sums, floating, value }
import ./shape { Shape, is_written }

// The values that are still to be tried at one spot, and the board to go back to for each.
data Guess { spot: Spot, untried: Choices, change_count: Size }

// A search with the answer at one alignment, where its highest place is in the column `top`.
type Attempt { board: Board, top: Size, guesses: List<Guess> = [], has_begun: Bool = false }
  claim @has_begun or @guesses.is_empty()
  claim every guess in @guesses { guess.was_made_on(@board) }
  claim every later in 0..@guesses.size {
    every earlier in 0..later {
      @guesses[earlier].change_count <= @guesses[later].change_count
    }
  }
  // No solution lies behind two guesses.
  claim every filling: Filling {
    every later in 0..@guesses.size {
      every earlier in 0..later {
        not (@guesses[earlier].leads_to(@board, filling)
          and @guesses[later].leads_to(@board, filling))
      }
    }
  }

pub type Search { pub readonly is_square: Bool, attempts: List<Attempt> }
  claim every attempt in @attempts {
    attempt.board.is_square == @is_square and attempt.owes_only_numbers()
  }
  // No filling fits both alignments.
  claim every filling: Filling {
    every later in 0..@attempts.size {
      every earlier in 0..later {
        not (@attempts[earlier].owes(filling) and @attempts[later].owes(filling))
      }
    }
  }

// Whether `next` has yet to return these factors.
pub spec fn Search.owes(self, factors: [Number]) -> Bool {
  factors.size == (if @is_square { 1 } else { 2 }) and any attempt in @attempts {
    attempt.owes([factors[0].places, factors[factors.size - 1].places])
  }
}

// Takes the shapes of a row's numbers, and owes the factors of every true row that has them.
pub fn Search.new(kind: Kind, shapes: [Shape]) -> Search {
  proved require kind is not :reciprocal, shapes.size == kind.input_count + 1
  claim every equation: Equation {
    if equation.kind == kind and (every at, shape in shapes { shape.holds(equation.numbers[at]) }) {
      result.owes(equation.inputs())
    }
  }

  right: Shape? = if kind is :product { shapes[1] } else { none }
  Search.among(shapes[0], right, shapes[kind.input_count])
}

// Without a right factor, the left one is squared.
fn Search.among(left: Shape, right: Shape?, answer: Shape) -> Search {
  claim result.is_square == (right is none)
  claim every a: Number {
    every b: Number {
      every product: Number {
        if left.holds(a) and answer.holds(product) and is_product(a, b, product) {
          if right is some(shape) {
            if shape.holds(b) { result.owes([a, b]) }
          } else if a == b {
            result.owes([a])
          }
        }
      }
    }
  }

  // A product has as many places as its factors together, or one fewer. Those that the answer
  // lacks have to be empty ones at its end.
  column_count = left.places.size + (right?.places.size else left.places.size)
  var attempts = List<Attempt>()
  if answer.places.size <= column_count {
    attempts.push(Attempt(left.places, right?.places, answer.places, column_count))
  }

  if answer.places.size < column_count {
    attempts.push(Attempt(left.places, right?.places, answer.places, column_count - 1))
  }

  Search { is_square: right is none, attempts }
}

pub spec fn is_product(left: Number, right: Number, answer: Number) -> Bool {
  claim if result {
    left.places.size + right.places.size - full_size(left, right, answer) is 0 | 1
  } by {
    true_answer_is_in_columns(left, right, answer)
  }

  floating(value(left.places) * value(right.places)) == value(answer.places)
}

// Looks for products that have `size` places, with the empty ones at their end.
fn Attempt.new(left: [Choices], right: List<Choices>?, answer: [Choices], size: Size) -> Attempt {
  spec second = right else left
  proved require is_written(left), is_written(second), is_written(answer)
  claim result.board.is_square == (right is none) and result.owes_only_numbers()
  claim every filling: Filling {
    if result.owes(filling) {
      (place_of(filling, left.size + second.size - 1) != 0) == (size == left.size + second.size)
    }
  }

  claim every a: Number {
    every b: Number {
      every product: Number {
        if is_among(a.places, left)
            and is_among(b.places, second)
            and is_among(product.places, answer)
            and (right is not none or a == b)
            and is_product(a, b, product)
            and full_size(a, b, product) == size {
          result.owes([a.places, b.places])
        }
      }
    }
  } by {
    true_answer_is_in_columns(a, b, product)
  }

  var columns = List.filled(left.size + (right?.size else left.size), Choices.only(0))
  columns[size - answer.size..size].copy_from(answer)
  Attempt { board: Board(left, right, columns), top: size - 1 }
}

// Returns the next filling's factors, or just the one for a square.
pub fn Search.next(edit self) -> List<Number>? {
  claim every factors: List<Number> {
    (old self).owes(factors) == (result == factors or @owes(factors))
  }

  claim if result is some(factors) {
    not @owes(factors)
  } else {
    every factors: List<Number> { not @owes(factors) }
  }

  while not @is_finished() {
    var allowance = Int.max_value()
    if @next_within(edit allowance) is some(factors) { return factors }
  }

  none
}

pub fn Search.is_finished(self) -> Bool {
  claim if result {
    every factors: List<Number> { not @owes(factors) }
  }

  @attempts.is_empty()
}

// The same as `next`, but it takes its work from the allowance, and also returns none when that's
// used up. Another call goes on from there.
pub fn Search.next_within(edit self, edit allowance: Int) -> List<Number>? {
  claim every factors: List<Number> {
    (old self).owes(factors) == (result == factors or @owes(factors))
  }

  claim if result is some(factors) { not @owes(factors) }

  while allowance > 0 and not @attempts.is_empty() {
    invariant every factors: List<Number> { @owes(factors) == (old self).owes(factors) }

    edit attempt = @attempts[@attempts.size - 1]
    work_before = attempt.board.work
    step = attempt.advance()
    allowance -= attempt.board.work - work_before
    match step {
      :filled => return attempt.factors()
      :searching => {}
      :exhausted => @attempts.truncate(@attempts.size - 1)
    }
  }

  none
}

// The way to a restoration's factors: the product's size, and then each value that's guessed. The
// search comes to them in the order of their routes. Following one takes no search.
pub fn route(left: Shape, right: Shape, answer: Shape, factors: [Number]) -> (Size, List<Place>) {
  product = carried(column_sums(factors[0].places, factors[1].places))
  size = product.size - Int(product.last() == 0)
  var attempt = Attempt(left.places, right.places, answer.places, size), guessed = List<Place>()
  while attempt.board.settle() and attempt.best_spot() is some(spot) {
    place = factors[spot.side].places[spot.at]
    attempt.board.restrict(spot, Choices.only(place))
    guessed.push(place)
  }

  (size, guessed)
}

type Step = filled | searching | exhausted

// Makes one guess, and works out what follows from it.
fn Attempt.advance(edit self) -> Step {
  claim @has_begun and @board.is_square == old @board.is_square
  claim if result is :filled { @board.is_filled() and @board.is_solved_if_filled() }

  // Neither settling nor guessing loses a solution, or makes a second way to one.
  claim every filling: Filling {
    match result {
      :filled => @accounts_for(filling, (old self).owes(filling))
      :searching => @owes(filling) == (old self).owes(filling)
      :exhausted => not (old self).owes(filling)
    }
  }

  is_first = not replace(edit @has_begun, true)
  if not is_first and not @guess_again() { return :exhausted }
  if not @settle() { return :searching }
  spot = @best_spot() else return :filled
  @begin_guessing(spot)
  :searching
}

fn Attempt.settle(edit self) -> Bool {
  claim @board.is_square == old @board.is_square
  claim if result { @board.is_solved_if_filled() }
  claim every filling: Filling {
    (old @board).is_solved_by(filling) == (result and @board.is_solved_by(filling))
  }

  claim every filling: Filling { @has_put_off(filling) == (old self).has_put_off(filling) }

  @board.settle()
}

fn Attempt.begin_guessing(edit self, spot: Spot) {
  proved require @has_begun
  proved require every filling: Filling {
    not (@board.is_solved_by(filling) and @has_put_off(filling))
  }

  claim every filling: Filling {
    @has_put_off(filling) == (@board.is_solved_by(filling) or (old self).has_put_off(filling))
  }

  @guesses.push(Guess { spot, untried: @board.choices(spot), change_count: @board.change_count() })
}

// Tries the next value of the latest guess that has one left.
fn Attempt.guess_again(edit self) -> Bool {
  claim @board.is_square == old @board.is_square
  claim every filling: Filling {
    if result {
      @accounts_for(filling, (old self).has_put_off(filling))
    } else {
      not (old self).has_put_off(filling)
    }
  }

  @drop_spent_guesses()
  if @guesses.is_empty() { return false }
  @try_next_value()
  true
}

fn Attempt.drop_spent_guesses(edit self) {
  claim every filling: Filling { @has_put_off(filling) == (old self).has_put_off(filling) }

  while @guesses.last() is some(guess) and guess.untried.is_empty() {
    @guesses.truncate(@guesses.size - 1)
  }
}

fn Attempt.try_next_value(edit self) {
  require not @guesses.is_empty()
  claim @board.is_square == old @board.is_square
  claim every filling: Filling { @accounts_for(filling, (old self).has_put_off(filling)) }

  latest = @guesses.size - 1
  edit guess = @guesses[latest]
  place = guess.untried.least()
  guess.untried = guess.untried.without(place)
  @board.undo_to(guess.change_count)
  @board.restrict(guess.spot, Choices.only(place))
  prove every each in @guesses {
    @board.factors_at(each.change_count) == (old @board).factors_at(each.change_count)
  }

  prove every filling: Filling {
    (old @guesses)[latest].leads_to(old @board, filling)
      == (@board.is_solved_by(filling) or @guesses[latest].leads_to(@board, filling))
  }
}

fn Attempt.factors(self) -> List<Number> {
  proved require @board.is_filled()
  proved require every filling: Filling {
    if @board.offers(filling) { is_number(filling[0]) and is_number(filling[1]) }
  }

  claim result.size == @board.side_count()
  claim @board.offers([result[0].places, result[result.size - 1].places])
  claim every filling: Filling {
    if @board.offers(filling) {
      filling[0] == result[0].places and filling[1] == result[result.size - 1].places
    }
  }

  (left, right) = @board.filling()
  if @board.is_square { [to_number(left)] } else { [to_number(left), to_number(right)] }
}

fn to_number(take places: List<Place>) -> Number {
  Number.of(places) else panic("its ends aren't empty")
}

type End = low | high

// Returns none if no gap is left. The choice only affects the search's speed and its order.
fn Attempt.best_spot(self) -> Spot? {
  claim if result is none { @board.is_filled() }

  low = try @nearest_gap(:low)
  high = try @nearest_gap(:high)
  if low == high or @guesswork(:high, high) <= @guesswork(:low, low) { high } else { low }
}

// How many places of its factor lie between a spot and an end.
fn Attempt.depth(self, end: End, spot: Spot) -> Int {
  if end is :low { spot.at } else { @board.factors[spot.side].size - 1 - spot.at }
}

fn Attempt.nearest_gap(self, end: End) -> Spot? {
  claim if result is none { @board.is_filled() }

  var best: Spot? = none, best_rank = (0, 0)
  for side in 0..@board.side_count() {
    spot =
      (if end is :low { @board.lowest_gap(side) } else { @board.highest_gap(side) }) else continue
    rank = (@depth(end, spot), @board.choices(spot).count())
    if best is none or rank < best_rank { (best, best_rank) = (spot, rank) }
  }

  best
}

// Estimates the most guesses that are alive at once on the way in from one end, until the answer's
// legible places have cut them back to one.
fn Attempt.guesswork(self, end: End, first: Spot) -> F64 {
  var alive = 1.0, most = F64(@board.choices(first).count())
  for depth in @depth(end, first)..max(@board.factors[0].size, @board.factors[1].size) {
    for factor in @board.factors[..@board.side_count()] {
      if depth >= factor.size { continue }
      alive *= F64(factor[if end is :low { depth } else { factor.size - 1 - depth }].count())
    }

    alive *= F64(@board.answer[if end is :low { depth } else { @top - depth }].count()) / 60.0
    if alive <= 1.0 { break }
    most = max(most, alive)
  }

  most
}
