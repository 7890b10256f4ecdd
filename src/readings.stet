// The search for the true products or squares that one slip could have spoiled. It does only as
// much work at a time as it's allowed, and can be taken up again where it stopped.
import ./equation { Equation, Kind, inputs_decide_answer }
import ./row { Row, keeps_digits_except }
import ./search { Search }
import ./shape { Shape }

pub type Readings {
  kind: Kind,
  // The shapes of the row's numbers in the search that's under way.
  known: List<Shape>,
  search: Search? = none,
  // The spoiled number, and the shapes that it has yet to be given.
  position: Size,
  waiting: Deque<Shape>,
}
  claim @kind is not :reciprocal
    and @position < @known.size
    and @known.size == @kind.input_count + 1

// Whether this row has yet to be returned.
pub spec fn Readings.owe(self, equation: Equation) -> Bool {
  if equation.kind != @kind { return false }
  spoiled = equation.numbers[@position]
  is_under_way = @search is some(search) and search.owes(equation.inputs())
  is_waiting = (any shape in @waiting.items() { shape.holds(spoiled) })
    and every at, shape in @known { at == @position or shape.holds(equation.numbers[at]) }
  is_under_way or is_waiting
}

// The shapes say all that a slip needs, so the search never has to wade through rows to reject.
pub fn Readings.new(row: Row, position: Size, take shapes: List<Shape>) -> Readings {
  require row.kind is not :reciprocal, position < row.entries.size
  claim every equation: Equation {
    if keeps_digits_except(row, equation, position) {
      result.owe(equation) == any shape in old shapes { shape.holds(equation.numbers[position]) }
    }
  }

  known = row.entries.map(entry => Shape.of(entry))
  Readings { kind: row.kind, known, position, waiting: Deque.of(shapes) }
}

pub fn Readings.are_finished(self) -> Bool {
  claim if result {
    every equation: Equation { not @owe(equation) }
  }

  @search is none and @waiting.is_empty()
}

// Returns none if there are no more, or if the allowance is used up.
pub fn Readings.next_within(edit self, edit allowance: Int) -> Equation? {
  // Stopping loses no reading.
  claim every equation: Equation {
    if (old self).owe(equation) { result == equation or @owe(equation) }
  } by {
    if result is some(found)
        and found.kind == equation.kind
        and found.inputs() == equation.inputs() {
      inputs_decide_answer(found, equation)
    }
  }

  loop {
    invariant every equation: Equation {
      if (old self).owe(equation) { @owe(equation) }
    }

    if edit @search is some(search) {
      if search.next_within(edit allowance) is some(factors) {
        found = Equation.work_out(@kind, factors) else panic("only a reciprocal can be missing")
        if not has_shapes(found, @known) { panic("the search keeps to its shapes") }
        return found
      }

      if not search.is_finished() { return none }
    }

    @search = none
    @known[@position] = try @waiting.pop_front()
    @search = Search(@kind, @known)
  }
}

fn has_shapes(equation: Equation, shapes: [Shape]) -> Bool {
  for at, shape in shapes {
    if not shape.admits(equation.numbers[at]) { return false }
  }

  true
}
