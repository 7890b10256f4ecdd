// Simple slips that would turn a true row into a wrong one.
import ./entry { Entry, Sign }
import ./equation { Equation }
import ./number { Number }
import ./restore { Restorations }
import ./row { Row }

// The more telling causes come first, which is the order that they're suggested in.
pub table Cause | wording: Str {
  empty_omitted | "an empty place was omitted from"
  run_together  | "tens and units of two places were run together in"
  split         | "one place's tens and units were written as two places in"
  swapped       | "two places were swapped in"
  repeated      | "a place was written twice in"
  empty_added   | "an empty place was added to"
  wedge         | "a place is one wedge out in"
  miscopied     | "a place was miscopied in"
  omitted       | "a place was omitted from"
  added         | "a place was added to"
}

pub data Suggestion {
  cause: Cause,
  // Which of the row's entries it spoiled.
  position: Size,
  intended: Equation,
  // Whether the row's gaps could be filled in another way too, with the same slip.
  has_other_readings: Bool = false,
}

// Lists each single slip that explains a row that has no restoration.
pub fn suggest(row: Row) -> List<Suggestion> {
  var found = List<Suggestion>()
  for position in reverse 0..row.entries.size { add_copying_slips(edit found, row, position) }
  found.sort_by(suggestion => Int(suggestion.cause))
  found
}

// Undoes each slip in turn, and asks whether the row can then be restored.
fn add_copying_slips(edit found: List<Suggestion>, row: Row, position: Size) {
  signs = row.entries[position].signs
  for mend in mends(signs) {
    var mended = copy row
    mended.entries[position] = Entry {
      signs: signs[..mend.at] + mend.signs + signs[mend.at + mend.replaces..],
    }

    var readings = Restorations(mended)
    intended = readings.next() else continue
    cause = refine(mend, signs, intended.numbers[position])
    has_other_readings = readings.next() is not none

    // One slip can often be undone in two places, as when a 5 is put back before or after another.
    is_new =
      not found.any(it => it.cause == cause and it.position == position and it.intended == intended)
    if is_new {
      found.push(Suggestion { cause, position, intended, has_other_readings })
    }
  }
}

// Undoes a slip, by putting `signs` where `replaces` of the tablet's signs begin at `at`.
data Mend { cause: Cause, at: Size, replaces: Size, signs: List<Sign> }

fn mends(signs: [Sign]) -> List<Mend> {
  var all = List<Mend>()
  for at in 0..=signs.size {
    below = signs.get(at - 1)
    if 0 < at < signs.size and below != entry.empty {
      all.push(Mend { cause: :empty_omitted, at, replaces: 0, signs: [entry.empty] })
    }

    if below != entry.unreadable {
      all.push(Mend { cause: :omitted, at, replaces: 0, signs: [entry.unreadable] })
    }
  }

  for at, sign in signs {
    if sign != entry.unreadable {
      all.push(Mend { cause: :miscopied, at, replaces: 1, signs: [entry.unreadable] })
      parts: List<Sign> = [Sign { tens: 0, units: sign.units }, Sign { tens: sign.tens, units: 0 }]
      if not parts.has(entry.empty) {
        all.push(Mend { cause: :run_together, at, replaces: 1, signs: parts })
      }
    }

    above = signs.get(at + 1)
    if signs.size > 1 and signs.get(at - 1) != sign {
      cause: Cause = if sign == entry.empty {
        :empty_added
      } else if above == sign and sign.place() is not none {
        :repeated
      } else {
        :added
      }

      all.push(Mend { cause, at, replaces: 1, signs: [] })
    }

    if above is some(high) {
      if high != sign {
        all.push(Mend { cause: :swapped, at, replaces: 2, signs: [high, sign] })
      }

      if high.units == 0 and sign.tens == 0 and high != entry.empty and sign != entry.empty {
        all.push(Mend {
          cause: :split,
          at,
          replaces: 2,
          signs: [Sign { tens: high.tens, units: sign.units }],
        })
      }
    }
  }

  all
}

// Some mends leave a place open, and what was found there may point to a narrower cause.
fn refine(mend: Mend, signs: [Sign], intended: Number) -> Cause {
  if mend.cause is :omitted and intended.places[mend.at] == 0 { return :empty_omitted }
  if mend.cause is :miscopied and signs[mend.at].place() is some(written) {
    meant = intended.places[mend.at]
    wedges = (Int(written / 10) - meant / 10).abs() + (Int(written % 10) - meant % 10).abs()
    if wedges == 1 { return :wedge }
  }

  mend.cause
}
