// Slips in copying any of a row's numbers. Each is undone, and the row is then searched again.
import ../causes { Cause, Suggestion }
import ../choices { Choices }
import ../entry { Entry, Sign }
import ../equation { Equation }
import ../number { Number }
import ../readings { Readings }
import ../reciprocal { Progress }
import ../row { Row }
import ../shape { Shape }
import ../shortlist

// The more telling ones come first, which is the order that they're suggested in.
pub table Slip  | wording: Str {
  empty_omitted | "an empty place was omitted from"
  run_together  | "tens and units of two places were run together in"
  split         | "one place's tens and units were written as two places in"
  swapped       | "two places were swapped in"
  repeated      | "a place was written twice in"
  empty_added   | "an empty place was added to"
  wedge         | "a place is one wedge out in"
  miscopied     | "a place was miscopied in"
  omitted       | "a place was omitted from"
  added         | "a place was added to"
}

// `is_complete` is false if some slip's search was given up at the limit.
pub data CopyingSlips { suggestions: List<Suggestion>, is_complete: Bool }

pub fn copying_slips(row: Row, work_limit: Int, has_head: Bool) -> CopyingSlips {
  trials = try_mends(row, work_limit, has_head)
  CopyingSlips {
    suggestions: suggestions_from(row, trials),
    is_complete: trials.all(trial => trial.is_finished()),
  }
}

// One slip in one entry, and the true rows that have been found for it. Two are enough.
data Trial { position: Size, mend: Mend, found: List<Equation> = [], rest: Readings? = none }

fn Trial.is_finished(self) -> Bool { @rest is none }

spec fn Trial.accounts_for(self, reading: Equation) -> Bool {
  @found.has(reading) or (@rest is some(rest) and rest.owe(reading))
}

// Returns how much work it did.
fn Trial.take_turn(edit self, turn: Int) -> Int {
  // Until it has two readings, each is either found or still to be searched for.
  claim every reading: Equation {
    if @found.size < 2 and (old self).accounts_for(reading) { @accounts_for(reading) }
  }

  edit rest = @rest else return 0
  var allowance = turn
  while @found.size < 2 and rest.next_within(edit allowance) is some(reading) {
    @found.push_unique(reading)
  }

  if @found.size == 2 or rest.are_finished() { @rest = none }
  turn - allowance
}

// About how many turns the limit is divided into.
const turn_count = 500

// Undoes each slip, and asks whether the row can then be restored. The searches take turns, so one
// that's hopeless can't use up the work that the others need.
fn try_mends(row: Row, work_limit: Int, has_head: Bool) -> List<Trial> {
  turn = work_limit.ceil_div(turn_count)
  var trials = List<Trial>(), work = 0
  for position, entry in reverse row.entries {
    if has_head and position == 0 { continue }

    // No mend touches the other entries, so what they allow is worked out just once.
    listed = shortlist.ignoring(row, position)
    written = Shape.of(entry).places
    longest = if listed is some(rows) {
      rows.map(it => it.numbers[position].places.size).max() else 0
    } else {
      most_places(row, position)
    }

    for mend in mends(entry.signs, written) {
      shapes = mend.shapes(written, longest)
      var trial = Trial { position, mend }
      if listed is some(rows) {
        trial.found = rows.filter(it => is_reading(it, row, position, shapes))
        trial.found.truncate(2)
      } else {
        trial.rest = Readings(row, position, shapes)
        work += trial.take_turn(turn)
      }

      is_ruled_out = trial.is_finished() and trial.found.is_empty()
      if not is_ruled_out { trials.push(trial) }
    }
  }

  while work < work_limit and not trials.all(trial => trial.is_finished()) {
    for edit trial in trials { work += trial.take_turn(turn) }
  }

  trials
}

fn suggestions_from(row: Row, trials: [Trial]) -> List<Suggestion> {
  var found = List<Suggestion>()
  for trial in trials {
    position = trial.position
    intended = trial.found.first() else continue
    cause =
      Cause.copying(refine(trial.mend, row.entries[position].signs, intended.numbers[position]))
    has_other_readings = trial.found.size > 1

    // One slip can often be undone in two places, as when a 5 is put back before or after another.
    earlier = found.find_where(
      it => it.cause == cause and it.position == position and it.intended == intended
    )
    if earlier is some(at) {
      if has_other_readings { found[at].has_other_readings = true }
    } else {
      found.push(Suggestion { cause, position, intended, has_other_readings })
    }
  }

  found
}

// Whether the number at `position` has one of these shapes, and the others are the row's.
fn is_reading(equation: Equation, row: Row, position: Size, shapes: [Shape]) -> Bool {
  if not shapes.any(shape => shape.admits(equation.numbers[position])) { return false }
  for at, entry in row.entries {
    if at != position and not entry.admits(equation.numbers[at]) { return false }
  }

  true
}

// Undoes a slip, by putting `places` where `replaces` of the tablet's begin at `at`.
data Mend { slip: Slip, at: Size, replaces: Size, places: List<Choices> }

const any_place = Choices.of(entry.unreadable)
const full_place = any_place.without(0)
const empty_place = Choices.only(0)

fn mends(signs: [Sign], written: [Choices]) -> List<Mend> {
  var all = List<Mend>()
  for at in 0..=signs.size {
    below = signs.get(at - 1)
    if 0 < at < signs.size and below != entry.empty {
      all.push(Mend { slip: :empty_omitted, at, replaces: 0, places: [empty_place] })
    }

    if below != entry.unreadable {
      all.push(Mend { slip: :omitted, at, replaces: 0, places: [full_place] })
    }
  }

  for at, sign in signs {
    if sign != entry.unreadable {
      all.push(Mend { slip: :miscopied, at, replaces: 1, places: [any_place] })
      units = Choices.of(Sign { tens: 0, units: sign.units }).without(0)
      tens = Choices.of(Sign { tens: sign.tens, units: 0 }).without(0)
      all.push(Mend { slip: :run_together, at, replaces: 1, places: [units, tens] })
    }

    if signs.get(at - 1) != sign {
      slip: Slip = if sign == entry.empty { :empty_added } else { :added }
      all.push(Mend { slip, at, replaces: 1, places: [] })
    }

    if signs.get(at + 1) is some(high) {
      if high != sign {
        all.push(Mend { slip: :swapped, at, replaces: 2, places: [written[at + 1], written[at]] })
      }

      if high.units == 0 and sign.tens == 0 {
        joined = Choices.of(Sign { tens: high.tens, units: sign.units })
        has_both = joined.filter(place => place > 10 and place % 10 != 0)
        all.push(Mend { slip: :split, at, replaces: 2, places: [has_both] })
      }
    }
  }

  all
}

// The numbers that this slip would turn into what's written.
fn Mend.shapes(self, written: [Choices], longest: Int) -> List<Shape> {
  all: List<List<Choices>> = if @slip is :omitted {
    omissions(written, @at, longest)
  } else {
    [written[..@at] + @places + written[@at + @replaces..]]
  }

  all.filter_map(places => Shape.with_places(places))
}

// A place that's put back below a run of gaps stands for one that's omitted anywhere in that run.
fn omissions(written: [Choices], first: Size, longest: Int) -> List<List<Choices>> {
  var below = copy written[..first]
  var all: List<List<Choices>> = [below + [full_place] + written[first..]]

  // It only has to move up past a gap that's empty, so no number is searched for again and again.
  for at in first..written.size {
    if written[at].without(0) != full_place { break }
    below.push(if written[at].has(0) { empty_place } else { written[at] })
    all.push(below + [full_place] + written[at + 1..])
  }

  // Without an end place, the empty ones beside it aren't written either.
  if first > 0 and below.size < written.size { return all }
  for count in 1..longest - written.size {
    empties = List.filled(count, empty_place)
    if first == 0 { all.push([full_place] + empties + written) }
    if below.size == written.size { all.push(written + empties + [full_place]) }
  }

  all
}

// The longest that a number of a product or a square can be. The answer has at most one place fewer
// than its factors together, counting the empty ones at its end, and a square has at most one such.
fn most_places(row: Row, position: Size) -> Int {
  sizes = row.entries.map(entry => entry.signs.size)
  if position == row.kind.input_count { return sizes[0] + sizes[position - 1] }
  if row.kind is :square { return sizes[1] / 2 + 1 }
  sizes[2] + most_empties(row.entries[1 - position]) + 1 - sizes[1 - position]
}

// The most empty places that a factor can leave at the end of a product. That's one for each step
// of the search for its reciprocal, and so fewer than four for each place, since 3^4 is over 60.
fn most_empties(factor: Entry) -> Int {
  number = factor.number() else return 4 * factor.signs.size - 1
  var progress = Progress.start(number), count = 0
  while progress.next_factor() is some(next) {
    progress.multiply(next)
    count += 1
  }

  count
}

// What was found in the mended row may point to a narrower slip.
fn refine(mend: Mend, signs: [Sign], intended: Number) -> Slip {
  written = signs.get(mend.at)?.place() else return mend.slip
  places = intended.places
  if mend.slip is :added
      and (places.get(mend.at) == written or places.get(mend.at - 1) == written) {
    return :repeated
  }

  if mend.slip is :miscopied {
    meant = places[mend.at]
    wedges = (Int(written / 10) - meant / 10).abs() + (Int(written % 10) - meant % 10).abs()
    if wedges == 1 { return :wedge }
  }

  mend.slip
}
