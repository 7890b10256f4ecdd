// Slips in calculating: a lost carry, an answer without its empty places, or one that's cut short.
import ../causes { Cause, Suggestion }
import ../entry { Entry }
import ../equation { Equation }
import ../number { Number, Place, carried, carries, column_sums }
import ../row { Row }

// These spoil the answer alone, and can't be undone, so they're made in each true row in turn.
pub fn calculating_slips(row: Row, fillings: [List<Number>]) -> List<Suggestion> {
  position = row.kind.input_count
  var found = List<Suggestion>()
  for inputs in fillings {
    intended = Equation.work_out(row.kind, inputs) else continue
    for cause in calculating_causes(intended, row.entries[position]) {
      if found.find_where(it => it.cause.rank() == cause.rank()) is some(at) {
        found[at].has_other_readings = true
      } else {
        found.push(Suggestion { cause, position, intended })
      }
    }
  }

  found
}

fn calculating_causes(intended: Equation, written: Entry) -> List<Cause> {
  last = intended.kind.input_count
  places = intended.numbers[last].places

  var causes = List<Cause>()
  if intended.kind is not :reciprocal {
    causes = lost_carries(intended.numbers[0], intended.numbers[last - 1], written)
  }

  // The loss of just one place is among the copying slips.
  if written.signs.size <= places.size - 2 {
    if shows(written, places.filter(place => place != 0)) { causes.push(:all_empties_omitted) }
    if shows(written, places.last_items(written.signs.size)) { causes.push(:cut_short) }
  }

  causes
}

fn lost_carries(left: Number, right: Number, written: Entry) -> List<Cause> {
  sums = column_sums(left.places, right.places)
  places = carried(sums)
  var causes = List<Cause>()
  for at, amount in carries(sums) {
    if amount > 0 and shows(written, places[..at] + carried(sums[at..])) {
      causes.push(:lost_carry(at, amount))
    }
  }

  causes
}

fn shows(written: Entry, take places: List<Place>) -> Bool {
  Number.of(places) is some(number) and written.admits(number)
}
