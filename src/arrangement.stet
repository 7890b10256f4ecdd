// Finds what a table's best arrangements use and leave out, without listing them. It's patience
// sorting, once down the page and once back up, so it takes a binary search for each pick.
part proofs/arrangement

import ./equation { Equation }
import ./heading { Rank }

// One way to take a row. Rows are counted from 0, and `rank` is that of the running number.
pub data Pick { row: Size, rank: Rank, equation: Equation }

// Some of the picks, whose running numbers rise strictly down the page.
pub spec fn is_arrangement(taken: [Pick], picks: [Pick]) -> Bool {
  (every pick in taken { picks.has(pick) }) and every later in 0..taken.size {
    every earlier in 0..later {
      taken[earlier].row < taken[later].row and taken[earlier].rank < taken[later].rank
    }
  }
}

pub spec fn is_best(taken: [Pick], picks: [Pick]) -> Bool {
  is_arrangement(taken, picks) and every other: [Pick] {
    if is_arrangement(other, picks) { other.size <= taken.size }
  }
}

pub spec fn some_best_uses(picks: [Pick], pick: Pick) -> Bool {
  any taken: [Pick] { is_best(taken, picks) and taken.has(pick) }
}

pub spec fn some_best_leaves_out(picks: [Pick], row: Int) -> Bool {
  any taken: [Pick] {
    is_best(taken, picks) and every pick in taken { pick.row != row }
  }
}

// The picks go by row, and each row's go from the highest rank down. So any whose ranks rise are
// in different rows.
pub spec fn are_in_order(picks: [Pick]) -> Bool {
  every later in 0..picks.size {
    every earlier in 0..later {
      picks[earlier].row < picks[later].row
        or (picks[earlier].row == picks[later].row and picks[later].rank <= picks[earlier].rank)
    }
  }
}

// How many rows a best arrangement takes.
pub fn most_taken(picks: [Pick]) -> Size {
  proved require are_in_order(picks)
  claim any taken: [Pick] { is_best(taken, picks) and taken.size == result }

  depths = Depths(picks)
  proof best_take_most(depths)
  depths.most
}

// What some best arrangement does, for each pick and for each row.
pub data Survey { is_used: List<Bool>, is_left_out: List<Bool> }

pub fn survey(picks: [Pick], row_count: Size) -> Survey {
  proved require are_in_order(picks), every pick in picks { pick.row < row_count }
  claim result.is_used.size == picks.size and result.is_left_out.size == row_count
  claim every at, pick in picks { result.is_used[at] == some_best_uses(picks, pick) }
  claim every row in 0..row_count { result.is_left_out[row] == some_best_leaves_out(picks, row) }

  depths = Depths(picks)
  prove every at, pick in picks { depths.leads_on(at) == some_best_uses(picks, pick) } by {
    used_just_if_it_leads_on(depths, at)
  }

  prove every row in 0..row_count { depths.can_skip(row) == some_best_leaves_out(picks, row) } by {
    left_out_just_if_skipped(depths, row)
  }

  nexts = depths.next_rows(row_count)
  Survey {
    is_used: nexts.map(next => next is not none),
    is_left_out: covered(depths.skips(nexts, row_count)[..row_count]),
  }
}

// For each pick, the most rows that can be taken above it. `most` is for the whole table.
type Depths { picks: [Pick], of: List<Size>, most: Size }
  claim are_in_order(@picks) and @of.size == @picks.size and grow_with_rank(@of, @picks)
  claim every at, depth in @of {
    depth <= at and depth < @most and rests_on_another(@of, @picks, at)
  }
  claim @most == 0 or any depth in @of { depth == @most - 1 }

fn Depths.new(picks: [Pick]) -> Depths {
  proved require are_in_order(picks)
  claim identical(result.picks, picks)

  // For each depth, this has the pick of the lowest rank so far.
  var lowest = List<Size>(), of = List<Size>()
  for at, pick in picks {
    invariant of.size == at and grow_with_rank(of, picks)
    invariant every done in 0..at { of[done] <= done and rests_on_another(of, picks, done) }
    invariant every level, other in lowest { other < at and of[other] == level }
    invariant every done, level in of {
      level < lowest.size and picks[lowest[level]].rank <= picks[done].rank
    }

    invariant every high in 0..lowest.size {
      every low in 0..high { picks[lowest[low]].rank < picks[lowest[high]].rank }
    }

    depth = lowest.partition_point(other => picks[other].rank < pick.rank)
    prove every level, other in lowest { (picks[other].rank < pick.rank) == (level < depth) }
    if depth == lowest.size { lowest.push(at) } else { lowest[depth] = at }
    of.push(depth)
  }

  Depths { picks, of, most: lowest.size }
}

// For each pick, the furthest row that a best arrangement takes next, or `row_count` if it ends
// there. It's none if no best arrangement uses the pick.
fn Depths.next_rows(self, row_count: Size) -> List<Size?> {
  claim result.size == @picks.size
  claim every at, next in result { @is_next_row(at, next, row_count) }

  var nexts: List<Size?> = List.filled(@picks.size, none)

  // The used picks of each depth. They go up the page, and so their ranks never fall.
  var piles = List.filled(@most, List<Size>())
  for at, depth in reverse @of {
    invariant every level, pile in piles { @is_pile(pile, level, at) }

    nexts[at] = if depth + 1 == @most { row_count } else { @furthest_row(at, piles[depth + 1]) }
    if nexts[at] is not none { piles[depth].push(at) }
  }

  nexts
}

// The furthest row with a pick in the pile that can follow this one.
fn Depths.furthest_row(self, at: Size, pile: [Size]) -> Size? {
  proved require at < @picks.size, @is_pile(pile, @of[at] + 1, at + 1)
  claim @is_furthest_row(at, result)

  prove every high in 0..pile.size {
    every low in 0..high { @picks[pile[low]].rank <= @picks[pile[high]].rank }
  }

  first = pile.partition_point(other => @picks[other].rank <= @picks[at].rank)
  prove every place, other in pile { @can_go_on(at, other) == (first <= place) }
  @picks[try pile.get(first)].row
}

// For each row, the furthest that a best arrangement skips to, if it begins skipping there.
fn Depths.skips(self, nexts: [Size?], row_count: Size) -> List<Size> {
  proved require nexts.size == @picks.size, every pick in @picks { pick.row < row_count }
  proved require every at, next in nexts { @is_next_row(at, next, row_count) }
  claim result.size == row_count + 1
  claim every row in 0..row_count { is_covered(result, row) == @can_skip(row) }

  var ends = List.filled(row_count + 1, Size(0))
  if @most == 0 { ends[0] = row_count }
  for at, pick in @picks {
    // The ranges so far hold just the rows that can be skipped beside the picks so far.
    invariant every row in 0..row_count {
      is_covered(ends, row) == (@most == 0 or any done in 0..at { @skips_beside(done, row) })
    }

    next = nexts[at] else continue
    if @of[at] == 0 { cover(edit ends, 0, pick.row) }
    cover(edit ends, pick.row + 1, next)
  }

  ends
}

// Whether a position is in one of the ranges `start..ends[start]`.
spec fn is_covered(ends: [Size], at: Int) -> Bool {
  any start, end in ends { start <= at < end }
}

fn cover(edit ends: [Size], start: Size, end: Size) {
  claim every at in 0..ends.size {
    is_covered(ends, at) == (is_covered(old ends, at) or start <= at < end)
  }

  ends[start] = max(ends[start], end)
}

fn covered(ends: [Size]) -> List<Bool> {
  claim result.size == ends.size and every at in 0..ends.size { result[at] == is_covered(ends, at) }

  var all = List<Bool>(), furthest = 0
  for at, end in ends {
    invariant every done in 0..at { ends[done] <= furthest }
    invariant furthest == 0 or any done in 0..at { ends[done] == furthest }

    furthest = max(furthest, end)
    all.push(at < furthest)
  }

  all
}
