// Why a head number can be ruled out by counting the rows that could be true under it.
part of tables

proof fn only_possible_rows_are_taken(lines: [Line], taken: [Pick]) {
  require every pick in taken { pick.row < lines.size and lines[pick.row].row.can_be_true() }
  require every later in 0..taken.size {
    every earlier in 0..later { taken[earlier].row < taken[later].row }
  }

  claim taken.size <= lines.count(line => line.row.can_be_true())
  decreases taken.size

  if taken.last() is some(last) {
    only_possible_rows_are_taken(lines[..last.row], taken[..taken.size - 1])
  }
}
