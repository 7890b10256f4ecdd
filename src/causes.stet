// Simple slips that would turn a true row into a wrong one.
import ./causes/approximation { Approximation, approximations }
import ./causes/calculating { calculating_slips }
import ./causes/copying { Slip, copying_slips }
import ./equation { Equation }
import ./number { Number }
import ./row { Row, all_keep_digits }
import ./search { Search }
import ./shape { Shape, have_few_fillings }

pub type Cause =
  | lost_carry(column: Size, amount: Size)  // Columns are counted from the right, starting at 1.
  | all_empties_omitted
  | cut_short
  | copying(Slip)

pub data Suggestion {
  cause: Cause,
  // Which of the row's entries it spoiled.
  position: Size,
  intended: Equation,
  // Whether the row's gaps could be filled in another way too, with the same slip.
  has_other_readings: Bool = false,
}

pub data Findings {
  approximations: List<Approximation>,
  suggestions: List<Suggestion>,
  // Whether every slip was tried in full.
  is_complete: Bool,
}

// The work that a row's searches share, in a board's units. It's sized to take a few seconds at
// most, but well over one on any row, since a row that needs only a second mustn't be given up.
pub const most_work = 250_000_000

// Looks for each single slip that explains a row that has no restoration. With `has_head`, its
// first number comes from the table's heading, so the scribe can't have miscopied it in this row.
pub fn find(row: Row, work_limit: Int = most_work, has_head: Bool = false) -> Findings {
  // Only a row's restorations are searched for without a limit.
  claim Search.next never called
  claim every found in result.approximations { found.explains(row) }

  fillings = input_fillings(row)
  copied = copying_slips(row, work_limit, has_head)
  var suggestions = calculating_slips(row, fillings else []) + copied.suggestions
  suggestions.sort_by(it => it.cause.rank())
  Findings {
    approximations: approximations(row, fillings else []),
    suggestions,
    is_complete: fillings is not none and copied.is_complete,
  }
}

// The order that causes are suggested in. Slips in calculating that have the same rank share a
// line.
pub fn Cause.rank(self) -> (Int, Int) {
  match self {
    :lost_carry(column, _) => (0, column)
    :all_empties_omitted => (1, 0)
    :cut_short => (2, 0)
    :copying(slip) => (3, Int(slip))
  }
}

// Every way to fill the gaps before the `=`, in order of the first number and then the second.
// Returns none if there are too many to try.
pub fn input_fillings(row: Row) -> List<List<Number>>? {
  claim if result is some(all) {
    every inputs: List<Number> {
      all.has(inputs) == all_keep_digits(row.entries[..row.kind.input_count], inputs)
    }
  }

  if row.inputs() is some(legible) { return [legible] }
  shapes = row.entries[..row.kind.input_count].map(entry => Shape.of(entry))
  if not have_few_fillings(shapes) { return none }

  firsts = shapes[0].numbers()
  if row.kind is not :product { return firsts.map(first => [first]) }
  seconds = shapes[1].numbers()
  var pairs = List<List<Number>>()
  for done, first in firsts {
    invariant every pair: List<Number> {
      pairs.has(pair) == (pair.size == 2 and firsts[..done].has(pair[0]) and seconds.has(pair[1]))
    }

    pairs.append(seconds.map(second => [first, second]))
  }

  pairs
}
