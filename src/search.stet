// Finds every way to fill the gaps in the factors of a product or a square.
//
// The carries fill what they can. Where they leave a choice, each value is tried in turn, at
// whichever end of the row promises less guessing.
import ./board { Board, Spot }
import ./choices { Choices }
import ./entry { Entry }
import ./number { Number, Place }

// The values that are still to be tried at one spot, and the board to go back to for each.
data Guess { spot: Spot, untried: Choices, change_count: Size }

// A search with the answer at one alignment, where its highest place is in the column `top`.
type Attempt { board: Board, top: Size, guesses: List<Guess> = [], has_begun: Bool = false }

pub type Search { attempts: List<Attempt> }

// Without a right factor, the left one is squared.
pub fn Search.new(left: Entry, right: read Entry?, answer: Entry) -> Search {
  var attempts = List<Attempt>()
  left_places = written_places(left) else return Search { attempts }
  right_places = written_places(right else left) else return Search { attempts }
  answer_places = written_places(answer) else return Search { attempts }

  // A product has as many places as its factors together, or one fewer. Those that the answer
  // lacks have to be empty ones at its end. No filling fits both alignments.
  column_count = left_places.size + right_places.size
  for size in [column_count, column_count - 1] {
    if size < answer_places.size { continue }
    var columns = List.filled(column_count, Choices.only(0))
    columns[size - answer_places.size..size].copy_from(answer_places)
    board = Board(left_places, if right is none { none } else { right_places }, columns)
    attempts.push(Attempt { board, top: size - 1 })
  }

  Search { attempts }
}

// A number's first and last places are never empty. Returns none if one would have to be.
fn written_places(entry: Entry) -> List<Choices>? {
  var places = entry.signs.map(sign => Choices.of(sign))
  for end in [0, places.size - 1] {
    places[end] = places[end].without(0)
    if places[end].is_empty() { return none }
  }

  places
}

// Returns the next filling's factors, or just the one for a square.
pub fn Search.next(edit self) -> List<Number>? {
  while not @attempts.is_empty() {
    edit attempt = @attempts[@attempts.size - 1]
    if attempt.advance() { return attempt.factors() }
    @attempts.truncate(@attempts.size - 1)
  }

  none
}

// Moves on to the next filling, and returns false if there are no more.
fn Attempt.advance(edit self) -> Bool {
  is_first = not replace(edit @has_begun, true)
  if not is_first and not @guess_again() { return false }
  loop {
    if @board.settle() {
      spot = @best_spot() else return true
      @guesses.push(Guess {
        spot,
        untried: @board.choices(spot),
        change_count: @board.change_count(),
      })
    }

    if not @guess_again() { return false }
  }
}

// Tries the next value of the latest guess that has one left.
fn Attempt.guess_again(edit self) -> Bool {
  while @guesses.last() is some(guess) and guess.untried.is_empty() {
    @guesses.truncate(@guesses.size - 1)
  }

  edit guess = @guesses.last() else return false
  place = guess.untried.least()
  guess.untried = guess.untried.without(place)
  @board.undo_to(guess.change_count)
  @board.restrict(guess.spot, Choices.only(place))
  true
}

fn Attempt.factors(self) -> List<Number> {
  List.filled_by(@board.side_count(), side => {
    Number.of(@board.factors[side].map(it => it.least())) else panic("its ends aren't empty")
  })
}

type End = low | high

// Returns none if no gap is left. The choice only affects the search's speed and its order.
fn Attempt.best_spot(self) -> Spot? {
  low = try @nearest_gap(:low)
  high = try @nearest_gap(:high)
  if low == high or @guesswork(:high, high) <= @guesswork(:low, low) { high } else { low }
}

// How many places of its factor lie between a spot and an end.
fn Attempt.depth(self, end: End, spot: Spot) -> Int {
  if end is :low { spot.at } else { @board.factors[spot.side].size - 1 - spot.at }
}

fn Attempt.nearest_gap(self, end: End) -> Spot? {
  var best: Spot? = none, best_rank = (0, 0)
  for side in 0..@board.side_count() {
    spot =
      (if end is :low { @board.lowest_gap(side) } else { @board.highest_gap(side) }) else continue
    rank = (@depth(end, spot), @board.choices(spot).count())
    if best is none or rank < best_rank { (best, best_rank) = (spot, rank) }
  }

  best
}

// Estimates the most guesses that are alive at once on the way in from one end, until the answer's
// legible places have cut them back to one.
fn Attempt.guesswork(self, end: End, first: Spot) -> F64 {
  var alive = 1.0, most = F64(@board.choices(first).count())
  for depth in @depth(end, first)..max(@board.factors[0].size, @board.factors[1].size) {
    for factor in @board.factors[..@board.side_count()] {
      if depth >= factor.size { continue }
      alive *= F64(factor[if end is :low { depth } else { factor.size - 1 - depth }].count())
    }

    alive *= F64(@board.answer[if end is :low { depth } else { @top - depth }].count()) / 60.0
    if alive <= 1.0 { break }
    most = max(most, alive)
  }

  most
}
