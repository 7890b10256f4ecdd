import random
import ../causes { most_work, suggest }
import ../equation { Kind }
import ../helpers { hide, one_digit, parse_row }
import ../number { Place }
import ../restore { Restorations }
import ./scribe {
  agree, draw_equation, draw_sparse, gives, highest_first, is_wrong, raw_slips, slips, spoil,
  to_entry,
}

// Draws a true row and one of its numbers. For each kind of slip that can be made there, returns a
// row that has it, and the suggestion that would undo it.
fn plant_slips(edit rng: random.Rng, kind: Kind) -> List<(Row, Suggestion)> {
  intended = draw_equation(edit rng, kind)
  position = rng.below(intended.numbers.size)
  possible = slips(highest_first(intended.numbers[position]))
  var planted = List<(Row, Suggestion)>()
  for slip in Slip.all {
    (_, spoiled) = rng.choice(possible.filter(it => it.0 == slip)) else continue
    row = spoil(intended, position, spoiled)
    planted.push((row, Suggestion { cause: :copying(slip), position, intended }))
  }

  planted
}

test "a planted slip is suggested, and every suggestion gives the row" (kind: Kind, seed: u32) {
  var rng = random.new(seed)
  for (row, planted) in plant_slips(edit rng, kind) {
    if not is_wrong(row) { continue }
    suggestions = suggest(row)
    expect suggestions.has(planted)
    for suggestion in suggestions { expect gives(suggestion, row) }
  }
}

test "with a planted slip and gaps, every suggestion gives the row" (kind: Kind, seed: u32) {
  var rng = random.new(seed)
  for (legible, planted) in plant_slips(edit rng, kind) {
    var row = copy legible
    hide(edit rng, edit row.entries, 3, one_digit)
    if not is_wrong(row) { continue }
    suggestions = suggest(row)
    expect suggestions.any(it => it.position == planted.position)
    for suggestion in suggestions { expect ("{row}", gives(suggestion, row)) == ("{row}", true) }
  }
}

test "however one slip is transcribed, the true row is suggested" (kind: Kind, seed: u32) {
  var rng = random.new(seed)
  intended = draw_sparse(edit rng, kind)
  for position, meant in intended.numbers {
    // The slips that put an empty place at an end, or take a place away.
    for (_, spoiled) in raw_slips(highest_first(meant)) {
      if spoiled.all(place => place == 0) { continue }
      is_short = spoiled.size < meant.places.size
      is_odd = spoiled.size == meant.places.size and (spoiled.first() == 0 or spoiled.last() == 0)
      if not (is_short or is_odd) { continue }
      var row = spoil(intended, position, spoiled)
      if row.is_right() { continue }
      suggestions = suggest(row)
      is_found = suggestions.any(it => it.position == position and it.intended == intended)
      expect ("{row}", is_found) == ("{row}", true)
      for suggestion in suggestions { expect gives(suggestion, row) }

      // With a gap in another number, it may be one of several readings.
      other = (position + 1 + rng.below(kind.input_count)) % row.entries.size
      hide(edit rng, edit row.entries[other..other + 1], 1, one_digit)
      if not is_wrong(row) { continue }
      is_mentioned = suggest(row)
        .any(it => it.position == position and (it.intended == intended or it.has_other_readings))
      expect ("{row}", is_mentioned) == ("{row}", true)
    }
  }
}

// The slip that a narrower one is a case of.
fn broad(slip: Slip) -> Slip {
  match slip {
    :wedge => :miscopied
    :repeated | :empty_added => :added
    else => slip
  }
}

// Makes every slip in every true row that agrees with the other entries, and keeps those that leave
// what's on the tablet. Unlike the code, it never undoes a slip.
fn model_readings(row: Row, position: Size) -> List<(Slip, Equation)> {
  signs = row.entries[position].signs.reversed()
  var found = List<(Slip, Equation)>(), blanked = copy row
  place_count = row.entries.sum(entry => entry.signs.size)
  for size in max(signs.size - 1, 1)..=4 * place_count {
    blanked.entries[position] = Entry { signs: List.filled(size, entry.unreadable) }
    var true_rows = Restorations(blanked)
    while true_rows.next() is some(intended) {
      for (slip, spoiled) in slips(highest_first(intended.numbers[position])) {
        if agree(signs, spoiled) { found.push_unique((broad(slip), intended)) }
      }
    }
  }

  found
}

// Two slips are only named where the tablet shows a trace of them.
fn is_tried(slip: Slip, entry: Entry) -> Bool {
  match slip {
    :split => entry.number() is not none
    :run_together => entry.signs.all(sign => sign.tens is not none or sign.units is not none)
    else => true
  }
}

// What the suggestions for one entry get wrong, according to the model.
fn misreported(row: Row, position: Size) -> List<Text> {
  suggestions = suggest(row).filter(it => it.position == position)
  model = model_readings(row, position)
  var faults = List<Text>()
  for slip in Slip.all {
    readings = model.filter(it => it.0 == slip).map(it => it.1)
    shown = suggestions.filter(it => it.cause is :copying(named) and broad(named) == slip)
    says_more = shown.any(it => it.has_other_readings)
    shows_all = readings.all(reading => shown.any(it => it.intended == reading))
    if not shown.all(it => readings.has(it.intended)) { faults.push("{slip.name}: false reading") }
    if says_more and readings.size < 2 { faults.push("{slip.name}: there's no other reading") }
    if shown.is_empty() and not is_tried(slip, row.entries[position]) { continue }
    if not says_more and not shows_all { faults.push("{slip.name}: a reading goes unmentioned") }
  }

  if row.inputs() is not none
      and suggestions.any(it => it.cause is not :copying(_) and it.has_other_readings) {
    faults.push("legible inputs have only one answer")
  }

  faults.map(fault => "{row}: {fault}")
}

test "a slip's other readings are mentioned just when it has some" (kind: Kind, seed: u32) {
  var rng = random.new(seed)
  possible = plant_slips(edit rng, kind)
  (legible, planted) = possible[rng.below(possible.size)]
  position = planted.position
  var row = copy legible
  hide(edit rng, edit row.entries, 2, one_digit)
  hide(edit rng, edit row.entries[position..position + 1], rng.below(5), one_digit)
  if is_wrong(row) { expect misreported(row, position) == [] }
}

test "other readings aren't lost where a slip can be undone in two places" {
  line = each("1,?,10 x 4 = ?4,40", "?1 x 4? = 8,3?,20", "3,?,5 x 7 = 21,14,0,35")
  row = parse_row(line)
  expect misreported(row, each(0..3)) == []
}

// A long break, with up to `most` signs left at each end.
fn draw_broken(edit rng: random.Rng, size: Size, most: Size) -> Entry {
  var signs = List.filled(size, entry.unreadable)
  for at in 0..rng.below(most + 1) { signs[at] = Sign.of(Place(1 + rng.below(59))) }
  for at in 0..rng.below(most + 1) { signs[size - 1 - at] = Sign.of(Place(1 + rng.below(59))) }
  Entry { signs }
}

// A slip can leave these rows billions of readings, so a search that went through them wouldn't
// end. The seeds are fixed, since a rare row's verdict is slow, as README.md says.
test "a long break doesn't hold up the suggestions" {
  var rng = random.new(each(0..400))
  lost = draw_broken(edit rng, 10 + rng.below(3), 1)
  legible = to_entry(List.filled_by(1 + rng.below(2), _ => 1 + rng.below(59)))
  answer = draw_broken(edit rng, lost.signs.size + legible.signs.size - rng.below(3), 2)
  row = Row { kind: :product, entries: [lost, legible, answer] }
  if not is_wrong(row) { return }
  expect copying_slips(row, most_work, false).is_complete
  for suggestion in suggest(row) { expect ("{row}", gives(suggestion, row)) == ("{row}", true) }
}
