// The restorations of a damaged row. The searches only propose inputs. The answer is worked out
// afresh from those, and the whole row is compared with the tablet.
import ./equation { Equation }
import ./number { Number }
import ./reciprocal
import ./regular
import ./row { Row, keeps_every_digit }
import ./search { Search }

type Proposals = listed(List<Number>) | searched(Search) | only(List<Number>?)

pub type Restorations { pub readonly row: Row, proposals: Proposals }

pub fn Restorations.new(take row: Row) -> Restorations {
  claim result.row == old row

  proposals = propose(row)
  Restorations { row, proposals }
}

// They're found one at a time, since a badly damaged row has more than memory would hold.
pub fn Restorations.next(edit self) -> Equation? {
  claim @row == old @row
  claim if result is some(found) { keeps_every_digit(@row, found) }

  while @proposals.next() is some(inputs) {
    if Equation.work_out(@row.kind, inputs) is some(found) and @row.admits(found) { return found }
  }

  none
}

fn Proposals.next(edit self) -> List<Number>? {
  match edit self {
    :only(inputs) => inputs.take()
    :listed(numbers) => [try numbers.pop()]
    :searched(search) => search.next()
  }
}

fn propose(row: Row) -> Proposals {
  if row.inputs() is some(inputs) { return :only(inputs) }
  match row.kind {
    :product => :searched(Search(row.entries[0], row.entries[1], row.entries[2]))
    :square => :searched(Search(row.entries[0], none, row.entries[1]))
    :reciprocal => :listed(propose_regular(row))
  }
}

// Each side of a row of reciprocals determines the other, so this starts from the better one.
fn propose_regular(row: Row) -> List<Number> {
  from_answer = row.entries[1].number() is not none
    or row.entries[1].legible_digits() > row.entries[0].legible_digits()
  entry = row.entries[Int(from_answer)]
  var numbers = List<Number>()
  if entry.number() is some(whole) {
    numbers.push(whole)
  } else {
    regular.each_of_size(entry.signs.size, number => {
      if entry.admits(number) { numbers.push(number) }
    })
  }

  if from_answer {
    numbers = numbers.filter_map(number => reciprocal.of(number).number())
  }

  // They're taken from the end, so this lists the smallest first.
  numbers.sort_by(number => number.places.reversed())
  numbers.reverse()
  numbers
}
