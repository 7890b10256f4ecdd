// The restorations of a damaged row. The searches only propose: each true row that they lead to is
// compared with the tablet here.
import ./equation { Equation, inputs_decide_answer }
import ./handover { Handover }
import ./lists { has_no_repeats }
import ./row { Row, keeps_every_digit }
import ./search { Search }
import ./shape { Shape }
import ./shortlist

pub type Restorations { pub readonly row: Row, proposals: Proposals }
  claim @proposals.suit(@row)

// Whether `next` has yet to return this restoration.
pub spec fn Restorations.owe(self, equation: Equation) -> Bool {
  keeps_every_digit(@row, equation) and @proposals.owe(equation)
}

pub fn Restorations.new(take row: Row) -> Restorations {
  claim result.row == old row
  claim every equation: Equation { result.owe(equation) == keeps_every_digit(old row, equation) }

  proposals = propose(row)
  Restorations { row, proposals }
}

// They're found one at a time, since a badly damaged row has more than memory would hold.
pub fn Restorations.next(edit self) -> Equation? {
  claim @row == old @row
  claim if result is some(found) { keeps_every_digit(@row, found) }

  // Each restoration stays owed until it's returned, and no longer.
  claim every equation: Equation {
    (old self).owe(equation) == (result == equation or @owe(equation))
  }

  claim if result is some(found) {
    not @owe(found)
  } else {
    every equation: Equation { not @owe(equation) }
  }

  while @proposals.next(@row) is some(found) {
    invariant every equation: Equation { @owe(equation) == (old self).owe(equation) }

    if @row.admits(found) { return found }
  }

  none
}

// True rows, among which are all the restorations that are still to come.
type Proposals =
  | listed(Deque<Equation>)
  | search_to_end(Search)         // It goes on however long it takes.
  | search_then_divide(Handover)  // If it drags on, division lists the rest.

spec fn Proposals.suit(self, row: Row) -> Bool {
  match self {
    :listed(equations) => has_no_repeats(equations.items())
    :search_to_end(_) => row.kind is not :reciprocal
    :search_then_divide(limited) => limited.suits(row)
  }
}

spec fn Proposals.owe(self, equation: Equation) -> Bool {
  match self {
    :listed(equations) => equations.items().has(equation)
    :search_to_end(search) => search.owes(equation.inputs())
    :search_then_divide(limited) => limited.search.owes(equation.inputs())
  }
}

fn propose(row: Row) -> Proposals {
  claim result.suit(row)
  claim every equation: Equation {
    if keeps_every_digit(row, equation) { result.owe(equation) }
  }

  if shortlist.for_restoring(row) is some(equations) { return :listed(Deque.of(equations)) }
  shapes = row.entries.map(entry => Shape.of(entry))
  search = Search(row.kind, shapes)
  if row.kind is :product and handover.plan(shapes) is some(plan) {
    :search_then_divide(Handover { search, plan })
  } else {
    :search_to_end(search)
  }
}

fn Proposals.next(edit self, row: Row) -> Equation? {
  proved require @suit(row)
  claim @suit(row)
  claim every equation: Equation {
    if keeps_every_digit(row, equation) {
      (old self).owe(equation) == (result == equation or @owe(equation))
    }
  } by {
    if result is some(found) and found.kind == row.kind and found.inputs() == equation.inputs() {
      inputs_decide_answer(found, equation)
    }
  }

  claim if result is some(found) {
    not @owe(found)
  } else {
    every equation: Equation { not @owe(equation) }
  }

  match edit self {
    :listed(equations) => equations.pop_front()
    :search_to_end(search) => Equation.work_out(row.kind, try search.next())
    :search_then_divide(limited) => {
      if limited.next_by_search() is some(found) { return found }
      if limited.search.is_finished() { return none }
      var rest = Deque.of(limited.finish_by_division(row))
      first = rest.pop_front()
      self = :listed(rest)
      first
    }
  }
}
