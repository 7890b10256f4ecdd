// The restorations of a damaged row. The searches only propose: each true row that they lead to is
// compared with the tablet here.
import ./entry { Entry }
import ./equation { Equation, Kind }
import ./number { Number }
import ./reciprocal
import ./regular
import ./row { Row, keeps_every_digit }
import ./search { Search }

type Proposals = listed(Deque<Equation>) | searched(Search)

pub type Restorations { pub readonly row: Row, proposals: Proposals }

pub fn Restorations.new(take row: Row) -> Restorations {
  claim result.row == old row

  proposals = propose(row)
  Restorations { row, proposals }
}

// They're found one at a time, since a badly damaged row has more than memory would hold.
pub fn Restorations.next(edit self) -> Equation? {
  claim @row == old @row
  claim if result is some(found) { keeps_every_digit(@row, found) }

  while @proposals.next(@row.kind) is some(found) {
    if @row.admits(found) { return found }
  }

  none
}

fn Proposals.next(edit self, kind: Kind) -> Equation? {
  match edit self {
    :listed(equations) => equations.pop_front()
    :searched(search) => Equation.work_out(kind, try search.next())
  }
}

fn propose(row: Row) -> Proposals {
  entries = row.entries

  // Each side of a row of reciprocals determines the other, so it's enough to use the better one.
  ignored = if row.kind is :reciprocal and is_better(entries[1], entries[0]) {
    0
  } else {
    entries.size - 1
  }

  if shortlist(row, ignored) is some(equations) { return :listed(Deque.of(equations)) }
  match row.kind {
    :product => :searched(Search(entries[0], entries[1], entries[2]))
    :square => :searched(Search(entries[0], none, entries[1]))
    :reciprocal => panic("a row of reciprocals always has a shortlist")
  }
}

fn is_better(entry: Entry, other: Entry) -> Bool {
  (entry.number() is not none, entry.legible_digits())
    > (other.number() is not none, other.legible_digits())
}

// Lists the true rows that agree with all of a row's entries but one, if that takes no search.
pub fn shortlist(row: Row, ignored: Size) -> List<Equation>? {
  if row.kind is :reciprocal {
    return reciprocal_rows(row.entries[1 - ignored], 1 - ignored)
  }

  if ignored != row.kind.input_count { return none }
  [try Equation.work_out(row.kind, try row.inputs())]
}

// The rows of reciprocals that the entry admits at its position, in the order of a table.
fn reciprocal_rows(entry: Entry, position: Size) -> List<Equation> {
  var numbers = List<Number>()
  if entry.number() is some(whole) {
    numbers.push(whole)
  } else {
    numbers = regular.admitted_by(entry)
  }

  if position == 1 {
    numbers = numbers.filter_map(number => reciprocal.of(number).number())
  }

  numbers.sort_by(number => number.places.reversed())
  numbers.filter_map(number => Equation.work_out(:reciprocal, [number]))
}
