// Why the depths say what the best arrangements do. A best one has a pick of each depth in turn.
part of arrangement

spec fn grow_with_rank(depths: [Size], picks: [Pick]) -> Bool {
  depths.size <= picks.size and every later in 0..depths.size {
    every earlier in 0..later {
      if picks[earlier].rank < picks[later].rank { depths[earlier] < depths[later] }
    }
  }
}

// Whether one pick can come just before another, at the next depth.
spec fn is_step(depths: [Size], picks: [Pick], earlier: Int, later: Int) -> Bool {
  0 <= earlier < later < depths.size <= picks.size
    and picks[earlier].rank < picks[later].rank
    and depths[earlier] + 1 == depths[later]
}

spec fn rests_on_another(depths: [Size], picks: [Pick], at: Int) -> Bool {
  opaque
  depths.get(at) == 0 or any earlier in 0..at { is_step(depths, picks, earlier, at) }
}

// Whether steps lead from a pick to the last depth.
spec fn Depths.leads_on(self, at: Int) -> Bool {
  decreases @picks.size - at

  0 <= at < @picks.size
    and (@of[at] + 1 == @most
      or any later in at + 1..@picks.size { is_step(@of, @picks, at, later) and @leads_on(later) })
}

spec fn Depths.can_go_on(self, at: Int, later: Int) -> Bool {
  is_step(@of, @picks, at, later) and @leads_on(later)
}

// The picks of one depth that lead on, from the last back to `start`.
spec fn Depths.is_pile(self, pile: [Size], depth: Int, start: Int) -> Bool {
  (every at in pile { start <= at and @leads_on(at) and @of[at] == depth })
    and (every at, level in @of {
      if start <= at and level == depth and @leads_on(at) { pile.has(at) }
    })
    and every high in 0..pile.size {
      every low in 0..high { pile[high] < pile[low] }
    }
}

spec fn Depths.is_furthest_row(self, at: Int, furthest: Size?) -> Bool {
  if furthest is some(row) {
    (any later, pick in @picks { @can_go_on(at, later) and pick.row == row })
      and every later, pick in @picks {
        if @can_go_on(at, later) { pick.row <= row }
      }
  } else {
    every later in 0..@picks.size { not @can_go_on(at, later) }
  }
}

spec fn Depths.is_next_row(self, at: Int, next: Size?, row_count: Size) -> Bool {
  (next is not none) == @leads_on(at)
    and if @of.get(at) == @most - 1 { next == row_count } else { @is_furthest_row(at, next) }
}

// Whether the row is above a first pick, below a last one, or between this one and a next.
spec fn Depths.skips_beside(self, at: Int, row: Int) -> Bool {
  if not @leads_on(at) { return false }
  if row <= @picks[at].row { return @of[at] == 0 and row < @picks[at].row }
  @of[at] + 1 == @most or any later, pick in @picks { @can_go_on(at, later) and row < pick.row }
}

spec fn Depths.can_skip(self, row: Int) -> Bool {
  @most == 0 or any at in 0..@picks.size { @skips_beside(at, row) }
}

proof fn arrangements_join(above: [Pick], below: [Pick], picks: [Pick]) {
  require is_arrangement(above, picks), is_arrangement(below, picks), above.size > 0, below.size > 0
  require above[above.size - 1].row < below[0].row, above[above.size - 1].rank < below[0].rank
  claim is_arrangement(above + below, picks)

  prove every a in above {
    every b in below { a.row < b.row and a.rank < b.rank }
  }
}

spec fn Depths.is_way_to(self, at: Int, way: [Pick]) -> Bool {
  0 <= at < @picks.size
    and is_arrangement(way, @picks)
    and way.size == @of[at] + 1
    and way[way.size - 1] == @picks[at]
}

spec fn Depths.is_way_from(self, at: Int, way: [Pick]) -> Bool {
  0 <= at < @picks.size
    and is_arrangement(way, @picks)
    and way.size == @most - @of[at]
    and way[0] == @picks[at]
}

proof fn has_way_to(depths: Depths, at: Int) {
  require 0 <= at < depths.picks.size
  claim any way: [Pick] { depths.is_way_to(at, way) }
  decreases at

  picks = depths.picks
  prove if depths.of[at] == 0 { depths.is_way_to(at, [picks[at]]) }
  prove every earlier in 0..at {
    if is_step(depths.of, picks, earlier, at) {
      any way: [Pick] { depths.is_way_to(at, way) }
    }
  } by {
    has_way_to(depths, earlier)
    prove every above: [Pick] {
      if depths.is_way_to(earlier, above) {
        any way: [Pick] { depths.is_way_to(at, way) }
      }
    } by {
      arrangements_join(above, [picks[at]], picks)
    }
  }
}

proof fn has_way_from(depths: Depths, at: Int) {
  require depths.leads_on(at)
  claim any way: [Pick] { depths.is_way_from(at, way) }
  decreases depths.picks.size - at

  picks = depths.picks
  prove if depths.of[at] + 1 == depths.most { depths.is_way_from(at, [picks[at]]) }
  prove every later in at + 1..picks.size {
    if depths.can_go_on(at, later) {
      any way: [Pick] { depths.is_way_from(at, way) }
    }
  } by {
    has_way_from(depths, later)
    prove every below: [Pick] {
      if depths.is_way_from(later, below) {
        any way: [Pick] { depths.is_way_from(at, way) }
      }
    } by {
      arrangements_join([picks[at]], below, picks)
    }
  }
}

// Where one of an arrangement's picks is among them all.
spec fn Depths.position(self, pick: Pick) -> Int {
  claim if @picks.has(pick) { 0 <= result < @picks.size and @picks[result] == pick }

  @picks.find(pick) else 0
}

proof fn depth_counts_those_above(depths: Depths, taken: [Pick], place: Int, at: Int) {
  require is_arrangement(taken, depths.picks), 0 <= place < taken.size
  require 0 <= at < depths.picks.size, depths.picks[at] == taken[place]
  claim place <= depths.of[at]
  decreases place

  if place > 0 {
    depth_counts_those_above(depths, taken, place - 1, depths.position(taken[place - 1]))
  }
}

proof fn longest_has_each_depth(depths: Depths, taken: [Pick], place: Int, at: Int) {
  require is_arrangement(taken, depths.picks), 0 <= place < taken.size, taken.size == depths.most
  require 0 <= at < depths.picks.size, depths.picks[at] == taken[place]
  claim depths.of[at] == place and depths.leads_on(at)
  claim if place + 1 < taken.size { depths.can_go_on(at, depths.position(taken[place + 1])) }
  decreases taken.size - place

  depth_counts_those_above(depths, taken, place, at)
  if place + 1 < taken.size {
    later = depths.position(taken[place + 1])
    longest_has_each_depth(depths, taken, place + 1, later)
  }
}

proof fn best_take_most(depths: Depths) {
  claim any taken: [Pick] { is_best(taken, depths.picks) }
  claim every taken: [Pick] {
    is_best(taken, depths.picks)
      == (is_arrangement(taken, depths.picks) and taken.size == depths.most)
  }

  prove every taken: [Pick] {
    if is_arrangement(taken, depths.picks) { taken.size <= depths.most }
  } by {
    if taken.last() is some(last) {
      depth_counts_those_above(depths, taken, taken.size - 1, depths.position(last))
    }
  }

  if depths.of.find_where(depth => depth + 1 == depths.most) is some(at) { has_way_to(depths, at) }
}

// A best arrangement has the pick, and leaves out the rows between `low` and `high`.
spec fn Depths.has_best(self, at: Int, low: Int, high: Int) -> Bool {
  @picks.get(at) is some(pick)
    and some_best_uses(@picks, pick)
    and every row in low + 1..high { some_best_leaves_out(@picks, row) }
}

proof fn step_is_in_a_best(depths: Depths, at: Int, later: Int) {
  require depths.can_go_on(at, later)
  claim depths.has_best(at, depths.picks[at].row, depths.picks[later].row)

  picks = depths.picks
  has_way_to(depths, at)
  has_way_from(depths, later)
  prove every above: [Pick] {
    every below: [Pick] {
      if depths.is_way_to(at, above) and depths.is_way_from(later, below) {
        depths.has_best(at, picks[at].row, picks[later].row)
      }
    }
  } by {
    arrangements_join(above, below, picks)
    prove is_best(above + below, picks) by { best_take_most(depths) }
  }
}

proof fn used_just_if_it_leads_on(depths: Depths, at: Int) {
  require 0 <= at < depths.picks.size
  claim depths.leads_on(at) == some_best_uses(depths.picks, depths.picks[at])

  picks = depths.picks
  prove if depths.of[at] + 1 == depths.most { some_best_uses(picks, picks[at]) } by {
    best_take_most(depths)
    has_way_to(depths, at)
  }

  prove every later in 0..picks.size {
    if depths.can_go_on(at, later) { some_best_uses(picks, picks[at]) }
  } by {
    step_is_in_a_best(depths, at, later)
  }

  prove every taken: [Pick] {
    if is_best(taken, picks) and taken.has(picks[at]) { depths.leads_on(at) }
  } by {
    best_take_most(depths)
    if taken.find(picks[at]) is some(place) { longest_has_each_depth(depths, taken, place, at) }
  }
}

proof fn skipped_row_is_left_out(depths: Depths, at: Int, row: Int) {
  require depths.skips_beside(at, row)
  claim some_best_leaves_out(depths.picks, row)

  if row <= depths.picks[at].row {
    best_take_most(depths)
    has_way_from(depths, at)
  } else if depths.of[at] + 1 == depths.most {
    best_take_most(depths)
    has_way_to(depths, at)
  } else {
    prove every later, pick in depths.picks {
      if depths.can_go_on(at, later) and row < pick.row { some_best_leaves_out(depths.picks, row) }
    } by {
      step_is_in_a_best(depths, at, later)
    }
  }
}

proof fn left_out_row_is_skipped(depths: Depths, taken: [Pick], row: Int) {
  require is_arrangement(taken, depths.picks), taken.size == depths.most
  require every pick in taken { pick.row != row }
  claim depths.can_skip(row)

  if taken.size > 0 {
    place = taken.find_last_where(pick => pick.row < row) else 0
    at = depths.position(taken[place])
    longest_has_each_depth(depths, taken, place, at)
  }
}

proof fn left_out_just_if_skipped(depths: Depths, row: Int) {
  claim depths.can_skip(row) == some_best_leaves_out(depths.picks, row)

  best_take_most(depths)
  prove every at in 0..depths.picks.size {
    if depths.skips_beside(at, row) { some_best_leaves_out(depths.picks, row) }
  } by {
    skipped_row_is_left_out(depths, at, row)
  }

  prove every taken: [Pick] {
    if is_best(taken, depths.picks) and (every pick in taken { pick.row != row }) {
      depths.can_skip(row)
    }
  } by {
    left_out_row_is_skipped(depths, taken, row)
  }
}
