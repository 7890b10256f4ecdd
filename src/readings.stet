// The search for the true products or squares that one slip could have spoiled. It does only as
// much work at a time as it's allowed, and can be taken up again where it stopped.
import ./equation { Equation, Kind }
import ./row { Row }
import ./search { Search }
import ./shape { Shape }

pub type Readings {
  kind: Kind,
  // The shapes of the row's numbers in the search that's under way.
  known: List<Shape>,
  search: Search? = none,
  // The spoiled number, and the shapes that it has yet to be given.
  position: Size,
  waiting: Deque<Shape>,
}

// The shapes say all that a slip needs, so the search never has to wade through rows to reject.
pub fn Readings.new(row: Row, position: Size, take shapes: List<Shape>) -> Readings {
  require row.kind is not :reciprocal, position < row.entries.size

  known = row.entries.map(entry => Shape.of(entry))
  Readings { kind: row.kind, known, position, waiting: Deque.of(shapes) }
}

pub fn Readings.are_finished(self) -> Bool { @search is none and @waiting.is_empty() }

// Returns none if there are no more, or if the allowance is used up.
pub fn Readings.next_within(edit self, edit allowance: Int) -> Equation? {
  loop {
    if edit @search is some(search) {
      if search.next_within(edit allowance) is some(factors) {
        found = Equation.work_out(@kind, factors) else panic("only a reciprocal can be missing")
        if not has_shapes(found, @known) { panic("the search keeps to its shapes") }
        return found
      }

      if not search.is_finished() { return none }
    }

    @search = none
    @known[@position] = try @waiting.pop_front()
    right: Shape? = if @kind is :product { @known[1] } else { none }
    @search = Search.among(@known[0], right, @known[@kind.input_count])
  }
}

fn has_shapes(equation: Equation, shapes: [Shape]) -> Bool {
  for at, shape in shapes {
    if not shape.admits(equation.numbers[at]) { return false }
  }

  true
}
