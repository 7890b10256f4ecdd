// Finds what a table's best arrangements use and leave out, without listing them. It's patience
// sorting, once down the page and once back up, so it takes a binary search for each pick.
import ./equation { Equation }
import ./heading { Rank }

// One way to take a row. Rows are counted from 0, and `rank` is that of the running number.
pub data Pick { row: Size, rank: Rank, equation: Equation }

// How many rows a best arrangement takes.
pub fn most_taken(picks: [Pick]) -> Size { Depths(picks).most }

// What some best arrangement does, for each pick and for each row.
pub data Survey { is_used: List<Bool>, is_left_out: List<Bool> }

// The picks go by row, and each row's go from the highest rank down.
pub fn survey(picks: [Pick], row_count: Size) -> Survey {
  depths = Depths(picks)
  nexts = next_rows(picks, depths, row_count)
  Survey {
    is_used: nexts.map(next => next is not none),
    is_left_out: covered(skips(picks, depths, nexts, row_count)[..row_count]),
  }
}

// For each pick, the most rows that can be taken above it. `most` is for the whole table.
data Depths { of: List<Size>, most: Size }

fn Depths.new(picks: [Pick]) -> Depths {
  // For each depth, this has the pick of the lowest rank so far.
  var lowest = List<Size>(), of = List<Size>()
  for at, pick in picks {
    depth = lowest.partition_point(other => picks[other].rank < pick.rank)
    if depth == lowest.size { lowest.push(at) } else { lowest[depth] = at }
    of.push(depth)
  }

  Depths { of, most: lowest.size }
}

// For each pick, the furthest row that a best arrangement takes next, or `row_count` if it ends
// there. It's none if no best arrangement uses the pick.
fn next_rows(picks: [Pick], depths: Depths, row_count: Size) -> List<Size?> {
  var nexts: List<Size?> = List.filled(picks.size, none)

  // The used picks of each depth. They go up the page, and so their ranks never fall.
  var piles = List.filled(depths.most, List<Size>())
  for at, pick in reverse picks {
    depth = depths.of[at]
    if piles.get(depth + 1) is some(pile) {
      next = pile.get(pile.partition_point(other => picks[other].rank <= pick.rank)) else continue
      nexts[at] = picks[next].row
    } else {
      nexts[at] = row_count
    }

    piles[depth].push(at)
  }

  nexts
}

// For each row, the furthest that a best arrangement skips to, if it begins skipping there.
fn skips(picks: [Pick], depths: Depths, nexts: [Size?], row_count: Size) -> List<Size> {
  var ends = List.filled(row_count + 1, Size(0))
  if depths.most == 0 { ends[0] = row_count }
  for at, pick in picks {
    next = nexts[at] else continue
    if depths.of[at] == 0 { ends[0] = max(ends[0], pick.row) }
    ends[pick.row + 1] = max(ends[pick.row + 1], next)
  }

  ends
}

// Whether each position is in one of the ranges `start..ends[start]`.
fn covered(ends: [Size]) -> List<Bool> {
  var all = List<Bool>(), furthest = 0
  for at, end in ends {
    furthest = max(furthest, end)
    all.push(at < furthest)
  }

  all
}
