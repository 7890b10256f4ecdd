// A search for a product's factors that gives way to division if it drags on. The search is far
// quicker on most rows, so it always has the first try.
import ./board { Side }
import ./division
import ./equation { Equation }
import ./lists { has_no_repeats }
import ./number { Number }
import ./row { Row, keeps_every_digit }
import ./search { Search }
import ./shape { Shape }

// How much more work the search may do, and which factor to divide by after that.
pub data Plan { allowance: Int, side: Side }

// The search is allowed several times the work that division would take, so giving way never costs
// much. Returns none if a product of these shapes would take too many divisions.
pub fn plan(shapes: [Shape]) -> Plan? {
  (side, count) = try division.best_side(shapes)
  columns = shapes[0].places.size + shapes[1].places.size

  // This was fitted by measuring. A division's cost grows with the square of the row's length.
  Plan { allowance: count * (columns + 30).pow(2) / 2, side }
}

// `given` has the factors that the search has returned.
pub data Handover { search: Search, plan: Plan, given: List<List<Number>> = [] }

// Each of the row's restorations is either given or still owed.
pub spec fn Handover.suits(self, row: Row) -> Bool {
  row.kind is :product and every equation: Equation {
    if keeps_every_digit(row, equation) {
      @search.owes(equation.inputs()) != @given.has(equation.inputs())
    }
  }
}

// Returns none if the search is finished, or if its allowance is used up.
pub fn Handover.next_by_search(edit self) -> Equation? {
  factors = try @search.next_within(edit @plan.allowance)
  found = Equation.work_out(:product, factors)
  @given.push(factors)
  found
}

// The restorations that the search has yet to return, in the order that it would have.
pub fn Handover.finish_by_division(self, row: Row) -> List<Equation> {
  require row.kind is :product
  claim has_no_repeats(result)
  claim every equation: Equation {
    result.has(equation) == (keeps_every_digit(row, equation) and not @given.has(equation.inputs()))
  }

  var rest = division.restorations(row, @plan.side).filter(it => not @given.has(it.numbers[..2]))
  shapes = row.entries.map(entry => Shape.of(entry))
  rest.sort_by(it => search.route(shapes[0], shapes[1], shapes[2], it.numbers[..2]))
  rest
}
