// A table as a whole, and what its order says about each row.
import ./arrangement { Pick, are_in_order, some_best_leaves_out, some_best_uses }
import ./entry { Entry }
import ./equation { Equation }
import ./heading { Heading }
import ./number { Number }
import ./restore { Restorations }
import ./row { Row, keeps_every_digit }
import ./shape { Shape }

pub data Line { number: Int, row: Row }

pub data Table { line_number: Int, heading: Heading, lines: List<Line> = [] }

// Whether the pick is one of the rows, filled so that it's true.
spec fn Table.offers(self, pick: Pick) -> Bool {
  @lines.get(pick.row) is some(line)
    and keeps_every_digit(line.row, pick.equation)
    and pick.rank == @heading.rank(pick.equation.running_number())
}

fn Table.picks(self) -> List<Pick> {
  claim are_in_order(result)
  claim every pick: Pick { result.has(pick) == @offers(pick) }

  var picks = List<Pick>()
  for row in 0..@lines.size {
    invariant are_in_order(picks)
    invariant every pick: Pick { picks.has(pick) == (pick.row < row and @offers(pick)) }

    picks.append(@picks_in(row))
  }

  picks
}

fn Table.picks_in(self, row: Size) -> List<Pick> {
  claim are_in_order(result)
  claim every pick: Pick { result.has(pick) == (pick.row == row and @offers(pick)) }

  var picks = List<Pick>(), restorations = Restorations(@lines[row].row)
  while restorations.next() is some(equation) {
    invariant restorations.row == @lines[row].row
    invariant every pick: Pick {
      picks.has(pick) == (pick.row == row and @offers(pick) and not restorations.owe(pick.equation))
    }

    picks.push(Pick { row, rank: @heading.rank(equation.running_number()), equation })
  }

  picks.sort_with((a, b) => b.rank < a.rank)
  prove every pick in picks { pick.row == row }
  prove every later in 0..picks.size {
    every earlier in 0..later { not (picks[earlier].rank < picks[later].rank) }
  }

  picks
}

// A row's true fillings, in the table's order. A wrong row has none.
pub data Standing {
  kept: List<Equation> = [],
  ruled_out: List<Equation> = [],
  is_out_of_order: Bool = false,
}

pub spec fn Standing.hides_nothing(self, row: Row) -> Bool {
  every equation: Equation {
    (@kept.has(equation) or @ruled_out.has(equation)) == keeps_every_digit(row, equation)
  }
}

pub fn Table.standings(self) -> List<Standing> {
  spec all = @picks()
  claim result.size == @lines.size
  claim every row, line in @lines { result[row].hides_nothing(line.row) }
  claim every row, line in @lines {
    result[row].is_out_of_order == (line.row.can_be_true() and some_best_leaves_out(all, row))
  }

  // A filling is ruled out just when every best arrangement takes its row, and none uses it.
  claim every pick in all {
    is_kept = some_best_leaves_out(all, pick.row) or some_best_uses(all, pick)
    result[pick.row].kept.has(pick.equation) == is_kept
      and result[pick.row].ruled_out.has(pick.equation) != is_kept
  }

  var picks = @picks(), standings = List.filled(@lines.size, Standing {})
  survey = arrangement.survey(picks, @lines.size)
  prove every row, line in @lines {
    every equation: Equation {
      keeps_every_digit(line.row, equation)
        == any pick in all { pick.row == row and pick.equation == equation }
    }
  } by {
    prove if keeps_every_digit(line.row, equation) {
      all.has(Pick { row, rank: @heading.rank(equation.running_number()), equation })
    }
  }

  prove every a in all {
    every b in all {
      if a.row == b.row and a.equation == b.equation { a == b }
    }
  }

  while picks.pop() is some(pick) {
    invariant standings.size == @lines.size
      and picks.size <= all.size
      and picks == all[..picks.size]
    invariant every row, so_far in standings {
      so_far.is_out_of_order
        == (survey.is_left_out[row] and any at in picks.size..all.size { all[at].row == row })
    }

    invariant every row, so_far in standings {
      every equation: Equation {
        so_far.kept.has(equation) == any at in picks.size..all.size {
          all[at].row == row
            and all[at].equation == equation
            and (survey.is_left_out[row] or survey.is_used[at])
        }
      }
    }

    invariant every row, so_far in standings {
      every equation: Equation {
        so_far.ruled_out.has(equation) == any at in picks.size..all.size {
          all[at].row == row
            and all[at].equation == equation
            and not (survey.is_left_out[row] or survey.is_used[at])
        }
      }
    }

    edit standing = standings[pick.row]
    standing.is_out_of_order = survey.is_left_out[pick.row]
    if standing.is_out_of_order or survey.is_used[picks.size] {
      standing.kept.push(pick.equation)
    } else {
      standing.ruled_out.push(pick.equation)
    }
  }

  standings
}

// The same table, as if its head number had been this legible one.
pub fn Table.under(self, head: Number) -> Table {
  require @heading.kind is :product

  written = Entry.of(head)
  var filled = copy self
  filled.heading.head = written
  for edit line in filled.lines { line.row.entries[0] = written }
  filled
}

// The fillings of the head number that let the most rows be taken, from the smallest up.
pub fn Table.best_heads(self, written: Entry) -> List<Number> {
  require @heading.kind is :product

  // The likeliest go first, so that most of the others can lose without having their picks listed.
  var hopes = Shape.of(written).numbers().map(head => (head, @under(head).count_possible_rows()))
  hopes.sort_by(((_, at_most)) => -at_most)

  var winners = List<Number>(), most = 0
  for (head, at_most) in hopes {
    if at_most < most { continue }
    taken = arrangement.most_taken(@under(head).picks())
    if taken > most { (winners, most) = ([], taken) }
    if taken == most { winners.push(head) }
  }

  winners.sorted_by(head => head.places.reversed())
}

fn Table.count_possible_rows(self) -> Int {
  @lines.count(line => {
    var restorations = Restorations(line.row)
    restorations.next() is not none
  })
}
