import random
import ./equation { Kind }

fn suggested(line: Str) -> List<Text> {
  row = Row.parse(line) else panic("it's a row")
  suggest(row).map(it => {
    name = if it.cause is :copying(slip) { "{slip.name}" } else { "{it.cause}" }
    "{name} {it.intended.numbers[it.position]}"
  })
}

test suggested {
  "1,0,1 x 7 = 7,0?"              => ["empty_omitted 7,0,7", "empty_added 1,1"]
  "square 1,25 = 1,0,25"          => ["lost_carry(2, 1) 2,0,25", "wedge 2,0,25"]
  "1,25 x 7 = 7,5?"               => ["lost_carry(1, 2) 9,55", "miscopied 9,55", "miscopied 1,8"]
  "square 1,0,1 = 1,2,1"          => ["all_empties_omitted 1,0,2,0,1", "empty_added 1,1"]
  "reciprocal 2,8 = 28"           => ["cut_short 28,7,30"]
  "square 1,25 = 2,25"            => ["empty_omitted 2,0,25"]
  "1,1 x 7 = 7,0,7"               => ["empty_omitted 1,0,1", "empty_added 7,7"]
  "2,53 x 7 = 20,1,1"             => []
  "4,1 x 5 = 25"                  => ["run_together 20,5"]
  "reciprocal 1,21 = 40,4,26,40"  => ["split 44,26,40"]
  "reciprocal 1,21 = 44,40,26"    => ["swapped 44,26,40"]
  "reciprocal 1,21 = 44,26,26,40" => ["repeated 44,26,40"]
  "reciprocal 1,21 = 44,36,40"    => ["wedge 44,26,40"]
  "reciprocal 1,23 = 44,26,40"    => ["miscopied 1,21"]
  "reciprocal 1,21 = 44,40"       => ["omitted 44,26,40"]
  "square 1,?5 = 2,25"            => ["empty_omitted 2,0,25", "omitted 2,30,25"]
}

// Every way that a scribe could make one slip in copying these places, with the highest first.
fn slips(places: [Int]) -> List<(Slip, List<Int>)> {
  var all = List<(Slip, List<Int>)>()
  for at in 0..=places.size {
    for place in 0..60 {
      is_repeat = places.get(at) == place or places.get(at - 1) == place
      slip: Slip = if place == 0 { :empty_added } else if is_repeat { :repeated } else { :added }
      all.push((slip, places[..at] + [place] + places[at..]))
    }
  }

  for at, place in places {
    before = places[..at]
    after = places[at + 1..]
    all.push((if place == 0 { :empty_omitted } else { :omitted }, before + after))
    for other in 0..60 {
      is_wedge =
        (other - place).abs() == 10 or ((other - place).abs() == 1 and other / 10 == place / 10)
      all.push((if is_wedge { :wedge } else { :miscopied }, before + [other] + after))
    }

    if place > 10 and place % 10 != 0 {
      all.push((:split, before + [place / 10 * 10, place % 10] + after))
    }

    if after.first() is some(next) {
      all.push((:swapped, before + [next, place] + after[1..]))
      if place > 0 and place % 10 == 0 and 0 < next < 10 {
        all.push((:run_together, before + [place + next] + after[1..]))
      }
    }
  }

  all.filter(((_, result)) => result.size > 0 and result.first() != 0 and result.last() != 0)
}

fn highest_first(number: Number) -> List<Int> { number.places.reversed().map(place => Int(place)) }

fn to_entry(places: [Int]) -> Entry {
  Entry { signs: places.reversed().map(place => Sign.of(Place(place))) }
}

fn draw_equation(edit rng: random.Rng, kind: Kind) -> Equation {
  inputs = List.filled_by(kind.input_count, _ => {
    var input = Number.single(1)
    for _ in 0..1 + rng.below(8) {
      factor = if kind is :reciprocal { [2, 3, 5][rng.below(3)] } else { 1 + rng.below(20) }
      input = input.times(Number.single(Place(factor)))
    }

    input
  })

  Equation.work_out(kind, inputs) else panic("the input is regular")
}

test "a planted slip is suggested, and every suggestion gives the row" (kind: Kind, seed: u32) {
  var rng = random.new(seed)
  intended = draw_equation(edit rng, kind)
  position = rng.below(intended.numbers.size)
  possible = slips(highest_first(intended.numbers[position]))
  for slip in Slip.all {
    (_, spoiled) = rng.choice(possible.filter(it => it.0 == slip)) else continue
    var row = Row { kind, entries: intended.numbers.map(it => to_entry(highest_first(it))) }
    row.entries[position] = to_entry(spoiled)
    if Restorations(row).next() is not none { continue }

    suggestions = suggest(row)
    expect suggestions.has(Suggestion { cause: :copying(slip), position, intended })
    for suggestion in suggestions { expect gives(suggestion, row) }
  }
}

test "with gaps too, every suggestion gives the row" (kind: Kind, seed: u32) {
  var rng = random.new(seed)
  intended = draw_equation(edit rng, kind)
  position = rng.below(intended.numbers.size)
  possible = slips(highest_first(intended.numbers[position]))
  for slip in Slip.all {
    (_, spoiled) = rng.choice(possible.filter(it => it.0 == slip)) else continue
    var row = Row { kind, entries: intended.numbers.map(it => to_entry(highest_first(it))) }
    row.entries[position] = to_entry(spoiled)
    for _ in 0..3 {
      edit signs = row.entries[rng.below(row.entries.size)].signs
      edit sign = signs[rng.below(signs.size)]
      if rng.below(2) == 0 { sign.tens = none } else { sign.units = none }
    }

    if Restorations(row).next() is not none { continue }
    suggestions = suggest(row)
    expect suggestions.any(it => it.position == position)
    for suggestion in suggestions { expect ("{row}", gives(suggestion, row)) == ("{row}", true) }
  }
}

// Whether making the suggested slip can leave what's legible in the row.
fn gives(suggestion: Suggestion, row: Row) -> Bool {
  for position, meant in suggestion.intended.numbers {
    signs = row.entries[position].signs.reversed()
    outcomes: List<List<Int>> = if position == suggestion.position {
      outcomes_of(suggestion, signs.size)
    } else {
      [highest_first(meant)]
    }

    if not outcomes.any(places => agree(signs, places)) { return false }
  }

  true
}

fn agree(signs: [Sign], places: [Int]) -> Bool {
  if signs.size != places.size { return false }
  for at, sign in signs {
    if not sign.admits(Place(places[at])) { return false }
  }

  true
}

fn outcomes_of(suggestion: Suggestion, written_size: Size) -> List<List<Int>> {
  meant = highest_first(suggestion.intended.numbers[suggestion.position])
  match suggestion.cause {
    :copying(slip) => slips(meant).filter(it => it.0 == slip).map(it => it.1)
    :all_empties_omitted => [meant.filter(place => place != 0)]
    :cut_short => [copy meant.first_items(written_size)]
    :lost_carry(column, amount) => {
      (lost, answer) = losing_carry(suggestion.intended, column)
      if lost == amount { [answer] } else { [] }
    }
  }
}

// Multiplies as a scribe would who forgets one column's carry. Returns that, and the answer.
fn losing_carry(equation: Equation, column: Int) -> (Int, List<Int>) {
  left = equation.numbers[0].places
  right = equation.numbers[equation.numbers.size - 2].places
  var answer = List<Int>(), carry = 0, lost = 0
  for at in 0..left.size + right.size {
    var sum = carry
    for i, place in left { sum += Int(place) * (right.get(at - i) else 0) }
    if sum % 60 != 0 or not answer.is_empty() { answer.push(sum % 60) }
    carry = sum / 60
    if at + 1 == column { lost = replace(edit carry, 0) }
  }

  while answer.last() == 0 { _ = answer.pop() }
  (lost, answer.reversed())
}

test "each lost carry is suggested" (is_square: Bool, seed: u32) {
  var rng = random.new(seed)
  intended = draw_equation(edit rng, if is_square { :square } else { :product })
  position = intended.numbers.size - 1
  var row = Row {
    kind: intended.kind,
    entries: intended.numbers.map(it => to_entry(highest_first(it))),
  }

  for column in 1..12 {
    (amount, spoiled) = losing_carry(intended, column)
    if spoiled.is_empty() or spoiled == highest_first(intended.numbers[position]) { continue }
    row.entries[position] = to_entry(spoiled)
    suggestions = suggest(row)
    expect suggestions.has(Suggestion { cause: :lost_carry(column, amount), position, intended })
    for suggestion in suggestions { expect gives(suggestion, row) }
  }
}

fn rounding(line: Str) -> Rounding? { approximation(Row.parse(line) else panic("it's a row")) }

// The reciprocal of 7 is 8,34,17,8,34,17… and that of 59 is 1,1,1…
test rounding {
  "reciprocal 7 = 8,34,17" => :down
  "reciprocal 7 = 8,34,18" => :up
  "reciprocal 7 = 8,34,16" => none
  "reciprocal 7 = 8,34,19" => none
  "reciprocal 59 = 1,1,1"  => :down
  "reciprocal 7 = 1"       => none
  "reciprocal 8 = 7,29"    => none
}
