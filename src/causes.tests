import random
import ./causes/approximation { model_approximation_lines }
import ./causes/calculating { model_calculating_lines }
import ./causes/scribe {
  agree, draw_equation, draw_sparse, gives, highest_first, is_wrong, raw_slips, slips, spoil,
  to_entry,
}
import ./equation { Kind }
import ./helpers { hide, one_digit, parse_row }
import ./number { Place }
import ./report
import ./restore { Restorations }

pub fn suggest(row: Row) -> List<Suggestion> { find(row).suggestions }

fn suggested(line: Str) -> List<Text> {
  row = parse_row(line)
  suggest(row).map(it => {
    name = if it.cause is :copying(slip) { "{slip.name}" } else { "{it.cause}" }
    "{name} {it.intended.numbers[it.position]}"
  })
}

test suggested {
  "1,0,1 x 7 = 7,0?"              => ["empty_omitted 7,0,7", "empty_added 1,1"]
  "square 1,25 = 1,0,25"          => ["lost_carry(2, 1) 2,0,25", "wedge 2,0,25"]
  "1,25 x 7 = 7,5?"               => ["lost_carry(1, 2) 9,55", "miscopied 9,55", "miscopied 1,8"]
  "square 1,0,1 = 1,2,1"          => ["all_empties_omitted 1,0,2,0,1", "empty_added 1,1"]
  "reciprocal 2,8 = 28"           => ["cut_short 28,7,30"]
  "square 1,25 = 2,25"            => ["empty_omitted 2,0,25"]
  "1,1 x 7 = 7,0,7"               => ["empty_omitted 1,0,1", "empty_added 7,7"]
  "2,53 x 7 = 20,1,1"             => []
  "4,1 x 5 = 25"                  => ["run_together 20,5"]
  "reciprocal 1,21 = 40,4,26,40"  => ["split 44,26,40"]
  "reciprocal 1,21 = 44,40,26"    => ["swapped 44,26,40"]
  "reciprocal 1,21 = 44,26,26,40" => ["repeated 44,26,40"]
  "reciprocal 1,21 = 44,36,40"    => ["wedge 44,26,40"]
  "reciprocal 1,23 = 44,26,40"    => ["miscopied 1,21"]
  "reciprocal 1,21 = 44,40"       => ["omitted 44,26,40"]
  "square 1,?5 = 2,25"            => ["empty_omitted 2,0,25", "omitted 2,30,25"]
}

test "an end place that's omitted takes the empty places beside it along" {
  expect suggested("square 1,25 = 25") == ["omitted 2,0,25"]
  expect suggested("square 5 = 1,0,0,10,0,0,25") == ["omitted 1,0,0,5"]
  expect suggested("1 x 7 = 7,0,35") == ["omitted 7,0,35", "omitted 1,0,5"]
}

// Draws a true row and one of its numbers. For each kind of slip that can be made there, returns a
// row that has it, and the suggestion that would undo it.
fn plant_slips(edit rng: random.Rng, kind: Kind) -> List<(Row, Suggestion)> {
  intended = draw_equation(edit rng, kind)
  position = rng.below(intended.numbers.size)
  possible = slips(highest_first(intended.numbers[position]))
  var planted = List<(Row, Suggestion)>()
  for slip in Slip.all {
    (_, spoiled) = rng.choice(possible.filter(it => it.0 == slip)) else continue
    row = spoil(intended, position, spoiled)
    planted.push((row, Suggestion { cause: :copying(slip), position, intended }))
  }

  planted
}

test "a planted slip is suggested, and every suggestion gives the row" (kind: Kind, seed: u32) {
  var rng = random.new(seed)
  for (row, planted) in plant_slips(edit rng, kind) {
    if not is_wrong(row) { continue }
    suggestions = suggest(row)
    expect suggestions.has(planted)
    for suggestion in suggestions { expect gives(suggestion, row) }
  }
}

test "however one slip is transcribed, the true row is suggested" (kind: Kind, seed: u32) {
  var rng = random.new(seed)
  intended = draw_sparse(edit rng, kind)
  for position, meant in intended.numbers {
    // The slips that put an empty place at an end, or take a place away.
    for (_, spoiled) in raw_slips(highest_first(meant)) {
      if spoiled.all(place => place == 0) { continue }
      is_short = spoiled.size < meant.places.size
      is_odd = spoiled.size == meant.places.size and (spoiled.first() == 0 or spoiled.last() == 0)
      if not (is_short or is_odd) { continue }
      var row = spoil(intended, position, spoiled)
      if row.is_right() { continue }
      suggestions = suggest(row)
      is_found = suggestions.any(it => it.position == position and it.intended == intended)
      expect ("{row}", is_found) == ("{row}", true)
      for suggestion in suggestions { expect gives(suggestion, row) }

      // With a gap in another number, it may be one of several readings.
      other = (position + 1 + rng.below(kind.input_count)) % row.entries.size
      hide(edit rng, edit row.entries[other..other + 1], 1, one_digit)
      if not is_wrong(row) { continue }
      is_mentioned = suggest(row)
        .any(it => it.position == position and (it.intended == intended or it.has_other_readings))
      expect ("{row}", is_mentioned) == ("{row}", true)
    }
  }
}

test "with a planted slip and gaps, every suggestion gives the row" (kind: Kind, seed: u32) {
  var rng = random.new(seed)
  for (legible, planted) in plant_slips(edit rng, kind) {
    var row = copy legible
    hide(edit rng, edit row.entries, 3, one_digit)
    if not is_wrong(row) { continue }
    suggestions = suggest(row)
    expect suggestions.any(it => it.position == planted.position)
    for suggestion in suggestions { expect ("{row}", gives(suggestion, row)) == ("{row}", true) }
  }
}

// The slip that a narrower one is a case of.
fn broad(slip: Slip) -> Slip {
  match slip {
    :wedge => :miscopied
    :repeated | :empty_added => :added
    else => slip
  }
}

// Makes every slip in every true row that agrees with the other entries, and keeps those that leave
// what's on the tablet. Unlike the code, it never undoes a slip.
fn model_readings(row: Row, position: Size) -> List<(Slip, Equation)> {
  signs = row.entries[position].signs.reversed()
  var found = List<(Slip, Equation)>(), blanked = copy row
  place_count = row.entries.sum(entry => entry.signs.size)
  for size in max(signs.size - 1, 1)..=4 * place_count {
    blanked.entries[position] = Entry { signs: List.filled(size, entry.unreadable) }
    var true_rows = Restorations(blanked)
    while true_rows.next() is some(intended) {
      for (slip, spoiled) in slips(highest_first(intended.numbers[position])) {
        if agree(signs, spoiled) { found.push_unique((broad(slip), intended)) }
      }
    }
  }

  found
}

// Two slips are only named where the tablet shows a trace of them.
fn is_tried(slip: Slip, entry: Entry) -> Bool {
  match slip {
    :split => entry.number() is not none
    :run_together => entry.signs.all(sign => sign.tens is not none or sign.units is not none)
    else => true
  }
}

// What the suggestions for one entry get wrong, according to the model.
fn misreported(row: Row, position: Size) -> List<Text> {
  suggestions = suggest(row).filter(it => it.position == position)
  model = model_readings(row, position)
  var faults = List<Text>()
  for slip in Slip.all {
    readings = model.filter(it => it.0 == slip).map(it => it.1)
    shown = suggestions.filter(it => it.cause is :copying(named) and broad(named) == slip)
    says_more = shown.any(it => it.has_other_readings)
    shows_all = readings.all(reading => shown.any(it => it.intended == reading))
    if not shown.all(it => readings.has(it.intended)) { faults.push("{slip.name}: false reading") }
    if says_more and readings.size < 2 { faults.push("{slip.name}: there's no other reading") }
    if shown.is_empty() and not is_tried(slip, row.entries[position]) { continue }
    if not says_more and not shows_all { faults.push("{slip.name}: a reading goes unmentioned") }
  }

  if row.inputs() is not none
      and suggestions.any(it => it.cause is not :copying(_) and it.has_other_readings) {
    faults.push("legible inputs have only one answer")
  }

  faults.map(fault => "{row}: {fault}")
}

test "a slip's other readings are mentioned just when it has some" (kind: Kind, seed: u32) {
  var rng = random.new(seed)
  possible = plant_slips(edit rng, kind)
  (legible, planted) = possible[rng.below(possible.size)]
  position = planted.position
  var row = copy legible
  hide(edit rng, edit row.entries, 2, one_digit)
  hide(edit rng, edit row.entries[position..position + 1], rng.below(5), one_digit)
  if is_wrong(row) { expect misreported(row, position) == [] }
}

test "other readings aren't lost where a slip can be undone in two places" {
  line = each("1,?,10 x 4 = ?4,40", "?1 x 4? = 8,3?,20", "3,?,5 x 7 = 21,14,0,35")
  row = parse_row(line)
  expect misreported(row, each(0..3)) == []
}

test "a wrong row with a long break is explained without listing its readings" {
  expect suggested("?,?,?,?,?,?,?,? x 7 = 3,5,?,?,?,?,?,?")
    .any(it => it.starts_with("omitted 3,1,5"))
}

// A long break, with up to `most` signs left at each end.
fn draw_broken(edit rng: random.Rng, size: Size, most: Size) -> Entry {
  var signs = List.filled(size, entry.unreadable)
  for at in 0..rng.below(most + 1) { signs[at] = Sign.of(Place(1 + rng.below(59))) }
  for at in 0..rng.below(most + 1) { signs[size - 1 - at] = Sign.of(Place(1 + rng.below(59))) }
  Entry { signs }
}

// A slip can leave these rows billions of readings, so a search that went through them wouldn't
// end. The seeds are fixed, since a rare row's verdict is slow, as README.md says.
test "a long break doesn't hold up the suggestions" {
  var rng = random.new(each(0..400))
  lost = draw_broken(edit rng, 10 + rng.below(3), 1)
  legible = to_entry(List.filled_by(1 + rng.below(2), _ => 1 + rng.below(59)))
  answer = draw_broken(edit rng, lost.signs.size + legible.signs.size - rng.below(3), 2)
  row = Row { kind: :product, entries: [lost, legible, answer] }
  if not is_wrong(row) { return }
  expect try_mends(row, most_work).all(trial => trial.is_finished())
  for suggestion in suggest(row) { expect ("{row}", gives(suggestion, row)) == ("{row}", true) }
}

test "whatever the limit, what's found is true, and what's missed is admitted" (
  is_square: Bool,
  seed: u32,
) {
  var rng = random.new(seed)
  intended = draw_equation(edit rng, if is_square { :square } else { :product })
  position = rng.below(intended.numbers.size)
  (_, spoiled) = rng.choice(slips(highest_first(intended.numbers[position]))) else return
  var row = spoil(intended, position, spoiled)
  hide(edit rng, edit row.entries, 3, one_digit)
  if not is_wrong(row) { return }

  whole = find(row)
  expect whole.is_complete
  for work_limit in [1, 100, 300, 1000, 3000, 10_000] {
    limited = find(row, work_limit)
    expect not limited.is_complete or limited == whole
    for found in limited.suggestions {
      expect whole.suggestions.has(found)
        or whole.suggestions.has(Suggestion { ..found, has_other_readings: true })
    }
  }
}

test "a search that's given up leaves the other slips their share of the work" {
  row = parse_row("?,?,?,?,?,?,5 x 16,30 = ?,?,?,?,0,?,?")
  suggestions = find(row, work_limit: 1_000_000).suggestions
  expect suggestions.size == 7 and suggestions.all(it => gives(it, row))
}

test "a row with few fillings is incomplete too, if a search is given up" {
  row = parse_row("1,2? x 47 = 47,35")
  expect find(row).is_complete and not find(row, work_limit: 1).is_complete
}

// What the report says between its verdict and the working. It's none unless the row is wrong.
fn explanation(row: Row) -> List<Text>? {
  if not is_wrong(row) { return none }
  var lines = List<Text>()
  expect report.check(1, row, line => lines.push(line.trim())) == :wrong
  end = lines.find_where(line => line == "working:" or line.starts_with("no filling of the gaps"))
  copy lines[1..end else panic("one of those is always said")]
}

// The copying slips come last, and have their own model.
pub fn expect_model_explanation(row: Row) {
  lines = explanation(row) else return
  copying = lines.filter(line => Slip.all.any(it => line.starts_with("perhaps {it.wording}")))
  var expected = model_approximation_lines(row) + model_calculating_lines(row) + copying
  if expected.is_empty() { expected.push("no single slip explains it") }
  expect ("{row}", lines) == ("{row}", expected)
}

fn filling_count(line: Str) -> Int? { input_fillings(parse_row(line))?.size }

// A gap at an end can't be empty, and those of the answer don't count.
test filling_count {
  "2 x 3 = ?,?,?,?"                   => 1
  "?0,?0,?5 x 0? = 1"                 => 1620
  "? x ? = 1"                         => 3481
  "1,?,1 x 1,?,1 = 1"                 => 3600
  "reciprocal ?0,?,0? = 1"            => 2700
  "0?,?0 x 0?,0? = 1"                 => none  // It has 3,645.
  "?,?,?,?,?,?,? x ?,?,?,?,?,?,? = 1" => none
}
