// A table as a whole, and what its order says about each row.
part proofs/tables

import ./arrangement {
  Pick, are_in_order, is_arrangement, is_best, some_best_leaves_out, some_best_uses,
}
import ./entry { Entry, keeps_digits }
import ./equation { Equation }
import ./heading { Heading, Rank }
import ./number { Number }
import ./restore { Restorations }
import ./row { Row, keeps_digits_except, keeps_every_digit }
import ./shape { Shape }

pub data Line { number: Int, row: Row }

pub data Table { line_number: Int, heading: Heading, lines: List<Line> = [] }

// That of its last row, or of its heading if it has no rows.
pub fn Table.last_line_number(self) -> Int { @lines.last()?.number else @line_number }

fn Table.rank(self, row: Size, equation: Equation) -> Rank {
  @heading.rank(equation.running_number(), is_last_row: row == @lines.size - 1)
}

// Whether the pick is one of the rows, filled so that it's true.
spec fn Table.offers(self, pick: Pick) -> Bool {
  @lines.get(pick.row) is some(line)
    and keeps_every_digit(line.row, pick.equation)
    and pick.rank == @rank(pick.row, pick.equation)
}

fn Table.picks(self) -> List<Pick> {
  claim are_in_order(result)
  claim every pick: Pick { result.has(pick) == @offers(pick) }

  var picks = List<Pick>()
  for row in 0..@lines.size {
    invariant are_in_order(picks)
    invariant every pick: Pick { picks.has(pick) == (pick.row < row and @offers(pick)) }

    picks.append(@picks_in(row))
  }

  picks
}

fn Table.picks_in(self, row: Size) -> List<Pick> {
  claim are_in_order(result)
  claim every pick: Pick { result.has(pick) == (pick.row == row and @offers(pick)) }

  var picks = List<Pick>(), restorations = Restorations(@lines[row].row)
  while restorations.next() is some(equation) {
    invariant every pick: Pick {
      picks.has(pick) == (pick.row == row and @offers(pick) and not restorations.owe(pick.equation))
    }

    picks.push(Pick { row, rank: @rank(row, equation), equation })
  }

  picks.sort_with((a, b) => b.rank < a.rank)
  prove every pick in picks { pick.row == row }
  prove every later in 0..picks.size {
    every earlier in 0..later { not (picks[earlier].rank < picks[later].rank) }
  }

  picks
}

// A row's true fillings, in the table's order. A wrong row has none.
pub data Standing {
  kept: List<Equation> = [],
  ruled_out: List<Equation> = [],
  is_out_of_order: Bool = false,
}

pub spec fn Standing.hides_nothing(self, row: Row) -> Bool {
  every equation: Equation {
    (@kept.has(equation) or @ruled_out.has(equation)) == keeps_every_digit(row, equation)
  }
}

pub fn Table.standings(self) -> List<Standing> {
  spec all = @picks()
  claim result.size == @lines.size
  claim every row, line in @lines { result[row].hides_nothing(line.row) }
  claim every row, line in @lines {
    result[row].is_out_of_order == (line.row.can_be_true() and some_best_leaves_out(all, row))
  }

  // A filling is ruled out just when every best arrangement takes its row, and none uses it.
  claim every pick in all {
    is_kept = some_best_leaves_out(all, pick.row) or some_best_uses(all, pick)
    result[pick.row].kept.has(pick.equation) == is_kept
      and result[pick.row].ruled_out.has(pick.equation) != is_kept
  }

  var picks = @picks(), standings = List.filled(@lines.size, Standing {})
  survey = arrangement.survey(picks, @lines.size)
  prove every row, line in @lines {
    every equation: Equation {
      keeps_every_digit(line.row, equation)
        == any pick in all { pick.row == row and pick.equation == equation }
    }
  } by {
    prove if keeps_every_digit(line.row, equation) {
      all.has(Pick { row, rank: @rank(row, equation), equation })
    }
  }

  prove every a in all {
    every b in all {
      if a.row == b.row and a.equation == b.equation { a == b }
    }
  }

  while picks.pop() is some(pick) {
    invariant standings.size == @lines.size
      and picks.size <= all.size
      and picks == all[..picks.size]
    invariant every row, so_far in standings {
      so_far.is_out_of_order
        == (survey.is_left_out[row] and any at in picks.size..all.size { all[at].row == row })
    }

    invariant every row, so_far in standings {
      every equation: Equation {
        so_far.kept.has(equation) == any at in picks.size..all.size {
          all[at].row == row
            and all[at].equation == equation
            and (survey.is_left_out[row] or survey.is_used[at])
        }
      }
    }

    invariant every row, so_far in standings {
      every equation: Equation {
        so_far.ruled_out.has(equation) == any at in picks.size..all.size {
          all[at].row == row
            and all[at].equation == equation
            and not (survey.is_left_out[row] or survey.is_used[at])
        }
      }
    }

    edit standing = standings[pick.row]
    standing.is_out_of_order = survey.is_left_out[pick.row]
    if standing.is_out_of_order or survey.is_used[picks.size] {
      standing.kept.push(pick.equation)
    } else {
      standing.ruled_out.push(pick.equation)
    }
  }

  standings
}

// The same table, as if its head number had been this legible one.
pub fn Table.under(self, head: Number) -> Table {
  require @heading.kind is :product
  claim result.heading.from == @heading.from and result.lines.size == @lines.size
  claim every row, line in @lines {
    every equation: Equation {
      keeps_every_digit(result.lines[row].row, equation)
        == (keeps_digits_except(line.row, equation, 0) and equation.numbers[0] == head)
    }
  }

  written = Entry.of(head)
  var filled = copy self
  filled.heading.head = written
  for edit line in filled.lines { line.row.entries[0] = written }
  filled
}

// The fillings of a head number that let the most rows be taken, from the smallest up.
pub data BestHeads { winners: List<Number>, take_every_row: Bool }

pub fn Table.best_heads(self, written: Entry) -> BestHeads {
  require @heading.kind is :product
  claim every head in result.winners {
    keeps_digits(written, head) and every other: Number {
      if keeps_digits(written, other) { @most_taken_under(other) <= @most_taken_under(head) }
    }
  }

  // A head number is ruled out only if another lets more rows be taken.
  claim every head: Number {
    if keeps_digits(written, head) and not result.winners.has(head) {
      any winner in result.winners { @most_taken_under(head) < @most_taken_under(winner) }
    }
  }

  claim every head in result.winners {
    result.take_every_row == (@most_taken_under(head) == @lines.size)
  }

  // The likeliest go first, so that most of the others can lose without having their picks listed.
  var hopes = List<(Number, Int)>()
  heads = Shape.of(written).numbers()
  for done, head in heads {
    invariant hopes.size == done and every at, hope in hopes {
      hope.0 == heads[at] and hope.1 == @under(hope.0).possible_rows()
    }

    hopes.push((head, @under(head).count_possible_rows()))
  }

  hopes.sort_by(((_, at_most)) => -at_most)
  prove every hope in hopes {
    keeps_digits(written, hope.0) and @most_taken_under(hope.0) <= hope.1
  }

  prove every head: Number {
    if keeps_digits(written, head) {
      any hope in hopes { hope.0 == head }
    }
  }

  var winners = List<Number>(), most = 0
  for done, (head, at_most) in hopes {
    invariant most == 0 or winners.size > 0
    invariant every winner in winners {
      keeps_digits(written, winner) and @most_taken_under(winner) == most
    }

    invariant every hope in hopes[..done] {
      @most_taken_under(hope.0) < most or winners.has(hope.0)
    }

    if at_most < most { continue }
    taken = @most_taken_under(head)
    if taken > most { (winners, most) = ([], taken) }
    if taken == most { winners.push(head) }
  }

  winners.sort_by(head => head.places.reversed())
  BestHeads { winners, take_every_row: most == @lines.size }
}

fn Table.most_taken_under(self, head: Number) -> Size {
  spec filled = @under(head)
  claim any taken: [Pick] { is_best(taken, filled.picks()) and taken.size == result }
  claim result <= filled.possible_rows()

  picks = @under(head).picks()
  prove every taken: [Pick] {
    if is_arrangement(taken, picks) { taken.size <= filled.possible_rows() }
  } by {
    only_possible_rows_are_taken(filled.lines, taken)
  }

  arrangement.most_taken(picks)
}

spec fn Table.possible_rows(self) -> Int { @lines.count(line => line.row.can_be_true()) }

fn Table.count_possible_rows(self) -> Int {
  claim result == @possible_rows()

  var count = 0
  for line in @lines {
    var restorations = Restorations(line.row)
    if restorations.next() is not none { count += 1 }
  }

  count
}
