// Compares the survey with a list of every arrangement.
import ./helpers
import ./number { Place }

fn picks_from(rows: [List<Int>]) -> List<Pick> {
  equation = Equation.work_out(:square, [helpers.number("1")]) else panic("1 has a square")
  var picks = List<Pick>()
  for row, numbers in rows {
    for n in reverse numbers.sorted() {
      picks.push(Pick { row, rank: (false, [Place(n)]), equation })
    }
  }

  picks
}

// Each has the number that it takes from each row, or 0 for a row that it leaves out.
fn all_arrangements(rows: [List<Int>]) -> List<List<Int>> {
  var all: List<List<Int>> = [[]]
  for numbers in rows {
    all = all.flat_map(above => {
      choices = numbers.filter(n => above.all(earlier => earlier < n)) + [0]
      choices.map(n => above + [n])
    })
  }

  all
}

fn expect_agreement(rows: [List<Int>]) {
  all = all_arrangements(rows)
  most = all.map(it => it.count(n => n > 0)).max()
  best = all.filter(it => it.count(n => n > 0) == most)
  picks = picks_from(rows)
  expect most_taken(picks) == most
  expect survey(picks, rows.size) == Survey {
    is_used: picks.map(pick => best.any(it => it[pick.row] == pick.rank.1[0])),
    is_left_out: List.filled_by(rows.size, row => best.any(it => it[row] == 0)),
  }
}

test "the survey is right for every table of up to four rows of the numbers 1 to 3" {
  subsets: List<List<Int>> = [[], [1], [2], [3], [1, 2], [1, 3], [2, 3], [1, 2, 3]]
  for size in 0..=4 {
    for code in 0..8.pow(size) {
      expect_agreement(List.filled_by(size, row => subsets[code / 8.pow(row) % 8]))
    }
  }
}

type Running = Int where 1 <= it <= 9
type Offered = List<Running> where it.size <= 3
type Rows = List<Offered> where it.size <= 8

test "the survey is right for drawn tables of up to eight rows" (rows: Rows) {
  expect_agreement(rows.map(row => row.map(n => Int(n))))
}

test "a row that every best arrangement takes may be first in one and last in another" {
  expect survey(picks_from([[5], [1, 6], [2]]), 3).is_left_out == [true, false, true]
}
