// The restorations of a damaged row. The searches only propose: each true row that they lead to is
// compared with the tablet here.
import ./board { Side }
import ./division
import ./equation { Equation, inputs_decide_answer }
import ./lists { has_no_repeats }
import ./number { Number }
import ./row { Row, keeps_every_digit }
import ./search { Search }
import ./shape { Shape }
import ./shortlist

type Proposals = listed(Deque<Equation>) | searched(Search) | tried(Trial)

// A search that gives way to division by the factor on one side, if it uses up its allowance.
// `given` has the factors that it has returned.
data Trial { search: Search, side: Side, allowance: Int, given: List<List<Number>> = [] }

pub type Restorations { pub readonly row: Row, proposals: Proposals }
  claim @proposals.suit(@row)

spec fn Proposals.suit(self, row: Row) -> Bool {
  match self {
    :listed(equations) => has_no_repeats(equations.items())
    :searched(_) => row.kind is not :reciprocal
    :tried(trial) => row.kind is :product and every equation: Equation {
      if keeps_every_digit(row, equation) {
        trial.search.owes(equation.inputs()) != trial.given.has(equation.inputs())
      }
    }
  }
}

spec fn Proposals.owe(self, equation: Equation) -> Bool {
  match self {
    :listed(equations) => equations.items().has(equation)
    :searched(search) => search.owes(equation.inputs())
    :tried(trial) => trial.search.owes(equation.inputs())
  }
}

// Whether `next` has yet to return this restoration.
pub spec fn Restorations.owe(self, equation: Equation) -> Bool {
  keeps_every_digit(@row, equation) and @proposals.owe(equation)
}

pub fn Restorations.new(take row: Row) -> Restorations {
  claim result.row == old row
  claim every equation: Equation { result.owe(equation) == keeps_every_digit(old row, equation) }

  proposals = propose(row)
  Restorations { row, proposals }
}

// They're found one at a time, since a badly damaged row has more than memory would hold.
pub fn Restorations.next(edit self) -> Equation? {
  claim @row == old @row
  claim if result is some(found) { keeps_every_digit(@row, found) }

  // Each restoration stays owed until it's returned, and no longer.
  claim every equation: Equation {
    (old self).owe(equation) == (result == equation or @owe(equation))
  }

  claim if result is some(found) {
    not @owe(found)
  } else {
    every equation: Equation { not @owe(equation) }
  }

  while @proposals.next(@row) is some(found) {
    invariant every equation: Equation { @owe(equation) == (old self).owe(equation) }

    if @row.admits(found) { return found }
  }

  none
}

fn Proposals.next(edit self, row: Row) -> Equation? {
  proved require @suit(row)
  claim @suit(row)
  claim every equation: Equation {
    if keeps_every_digit(row, equation) {
      (old self).owe(equation) == (result == equation or @owe(equation))
    }
  } by {
    if result is some(found) and found.kind == row.kind and found.inputs() == equation.inputs() {
      inputs_decide_answer(found, equation)
    }
  }

  claim if result is some(found) {
    not @owe(found)
  } else {
    every equation: Equation { not @owe(equation) }
  }

  match edit self {
    :listed(equations) => equations.pop_front()
    :searched(search) => Equation.work_out(row.kind, try search.next())
    :tried(trial) => {
      if trial.search.next_within(edit trial.allowance) is some(factors) {
        found = Equation.work_out(row.kind, factors)
        trial.given.push(factors)
        return found
      }

      if trial.search.is_finished() { return none }
      var rest = Deque.of(trial.finish_by_division(row))
      first = rest.pop_front()
      self = :listed(rest)
      first
    }
  }
}

// The restorations that the search has yet to return, in the order that it would have.
fn Trial.finish_by_division(self, row: Row) -> List<Equation> {
  require row.kind is :product
  claim has_no_repeats(result)
  claim every equation: Equation {
    result.has(equation) == (keeps_every_digit(row, equation) and not @given.has(equation.inputs()))
  }

  var rest = division.restorations(row, @side).filter(it => not @given.has(it.numbers[..2]))
  shapes = row.entries.map(entry => Shape.of(entry))
  rest.sort_by(it => search.route(shapes[0], shapes[1], shapes[2], it.numbers[..2]))
  rest
}

fn propose(row: Row) -> Proposals {
  claim result.suit(row)
  claim every equation: Equation {
    if keeps_every_digit(row, equation) { result.owe(equation) }
  }

  entries = row.entries

  if shortlist.for_restoring(row) is some(equations) { return :listed(Deque.of(equations)) }
  match row.kind {
    :product => propose_products(row)
    :square => :searched(Search(entries[0], none, entries[1]))
    :reciprocal => panic("a row of reciprocals always has a shortlist")
  }
}

// The search is far quicker than division on most rows, so it always has the first try. It's
// allowed several times the work that division would take, so giving way never costs much.
fn propose_products(row: Row) -> Proposals {
  require row.kind is :product
  claim result.suit(row)
  claim every equation: Equation {
    if keeps_every_digit(row, equation) { result.owe(equation) }
  }

  shapes = row.entries.map(entry => Shape.of(entry))
  search = Search.among(shapes[0], shapes[1], shapes[2])
  prove every equation: Equation {
    if keeps_every_digit(row, equation) { search.owes(equation.inputs()) }
  } by {
    prove if keeps_every_digit(row, equation) {
      search.owes([equation.numbers[0], equation.numbers[1]])
    }
  }

  (side, count) = division.best_side(shapes) else return :searched(search)
  columns = shapes[0].places.size + shapes[1].places.size

  // This was fitted by measuring. A division's cost grows with the square of the row's length.
  :tried(Trial { search, side, allowance: count * (columns + 30).pow(2) / 2 })
}
