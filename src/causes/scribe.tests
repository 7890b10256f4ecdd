// A model of a scribe, for the tests of causes. It makes slips in true rows, and never undoes one.
import random
import ../causes { Suggestion }
import ../entry { Entry, Sign }
import ../equation { Equation, Kind }
import ../helpers { legible_row }
import ../number { Number, Place }
import ../reciprocal
import ../restore { Restorations }
import ../row { Row }
import ./copying { Slip }

pub fn highest_first(number: Number) -> List<Int> {
  number.places.reversed().map(place => Int(place))
}

// Takes the highest place first, and drops any empty ones at the ends.
pub fn to_entry(places: [Int]) -> Entry { Entry.parse(places.map(place => "{place}").join(",")) }

// The true row, with other places written for one of its numbers.
pub fn spoil(intended: Equation, position: Size, places: [Int]) -> Row {
  var row = legible_row(intended.kind, intended.numbers)
  row.entries[position] = to_entry(places)
  row
}

pub fn is_wrong(row: Row) -> Bool { Restorations(row).next() is none }

pub fn draw_equation(edit rng: random.Rng, kind: Kind) -> Equation {
  inputs = List.filled_by(kind.input_count, _ => {
    var input = Number.single(1)
    for _ in 0..1 + rng.below(8) {
      factor = if kind is :reciprocal { [2, 3, 5][rng.below(3)] } else { 1 + rng.below(20) }
      input = input.times(Number.single(Place(factor)))
    }

    input
  })

  Equation.work_out(kind, inputs) else panic("the input is regular")
}

// Has runs of empty places. A product's first factor may end in the reciprocal of its second, which
// makes the answer as short as it can be.
pub fn draw_sparse(edit rng: random.Rng, kind: Kind) -> Equation {
  if kind is :reciprocal {
    input = helpers.number(["1,0,45", "41,0,22,30", "3,37,0,50", "3,0,50,41,40"][rng.below(4)])
    return Equation.work_out(kind, [input]) else panic("it's regular")
  }

  var second = Number.single(1)
  prime = [2, 3, 5][rng.below(3)]
  for _ in 0..rng.below(12) { second = second.times(Number.single(Place(prime))) }
  var places = List<Place>()
  if rng.below(2) == 0 {
    places = reciprocal.of(second).number()?.places else panic("it's regular")
  }

  for _ in 0..1 + rng.below(2) {
    places.grow_by(rng.below(6), 0)
    places.push(Place(1 + rng.below(59)))
  }

  inputs: List<Number> = [Number.of(places) else panic("it isn't zero"), second]
  Equation.work_out(kind, inputs[..kind.input_count]) else panic("it has an answer")
}

// Every way that a scribe could make one slip in copying these places, with the highest first.
pub fn raw_slips(places: [Int]) -> List<(Slip, List<Int>)> {
  var all = List<(Slip, List<Int>)>()
  for at in 0..=places.size {
    for place in 0..60 {
      is_repeat = places.get(at) == place or places.get(at - 1) == place
      slip: Slip = if place == 0 { :empty_added } else if is_repeat { :repeated } else { :added }
      all.push((slip, places[..at] + [place] + places[at..]))
    }
  }

  for at, place in places {
    before = places[..at]
    after = places[at + 1..]
    all.push((if place == 0 { :empty_omitted } else { :omitted }, before + after))
    for other in 0..60 {
      is_wedge =
        (other - place).abs() == 10 or ((other - place).abs() == 1 and other / 10 == place / 10)
      all.push((if is_wedge { :wedge } else { :miscopied }, before + [other] + after))
    }

    if place > 10 and place % 10 != 0 {
      all.push((:split, before + [place / 10 * 10, place % 10] + after))
    }

    if after.first() is some(next) {
      all.push((:swapped, before + [next, place] + after[1..]))
      if place > 0 and place % 10 == 0 and 0 < next < 10 {
        all.push((:run_together, before + [place + next] + after[1..]))
      }
    }
  }

  all
}

// The same, as they're named and written. Where another slip leaves an empty place at an end, it
// looks like no slip or like an omission, and goes by that name.
pub fn slips(places: [Int]) -> List<(Slip, List<Int>)> {
  raw_slips(places).filter_map(((slip, result)) => {
    first = try result.find_where(place => place != 0)
    last = try result.find_last_where(place => place != 0)
    if slip is not :omitted and last - first + 1 < result.size { return none }
    (slip, copy result[first..last + 1])
  })
}

// Multiplies as a scribe would who forgets one column's carry. Returns that, and the answer.
pub fn losing_carry(equation: Equation, column: Int) -> (Int, List<Int>) {
  left = equation.numbers[0].places
  right = equation.numbers[equation.numbers.size - 2].places
  var answer = List<Int>(), carry = 0, lost = 0
  for at in 0..left.size + right.size {
    var sum = carry
    for i, place in left { sum += Int(place) * (right.get(at - i) else 0) }
    if sum % 60 != 0 or not answer.is_empty() { answer.push(sum % 60) }
    carry = sum / 60
    if at + 1 == column { lost = replace(edit carry, 0) }
  }

  while answer.last() == 0 { _ = answer.pop() }
  (lost, answer.reversed())
}

// Whether making the suggested slip can leave what's legible in the row.
pub fn gives(suggestion: Suggestion, row: Row) -> Bool {
  for position, meant in suggestion.intended.numbers {
    signs = row.entries[position].signs.reversed()
    outcomes: List<List<Int>> = if position == suggestion.position {
      outcomes_of(suggestion, signs.size)
    } else {
      [highest_first(meant)]
    }

    if not outcomes.any(places => agree(signs, places)) { return false }
  }

  true
}

pub fn agree(signs: [Sign], places: [Int]) -> Bool {
  if signs.size != places.size { return false }
  for at, sign in signs {
    if not sign.admits(Place(places[at])) { return false }
  }

  true
}

fn outcomes_of(suggestion: Suggestion, written_size: Size) -> List<List<Int>> {
  meant = highest_first(suggestion.intended.numbers[suggestion.position])
  match suggestion.cause {
    :copying(slip) => slips(meant).filter(it => it.0 == slip).map(it => it.1)
    :all_empties_omitted => [meant.filter(place => place != 0)]
    :cut_short => [copy meant.first_items(written_size)]
    :lost_carry(column, amount) => {
      (lost, answer) = losing_carry(suggestion.intended, column)
      if lost == amount { [answer] } else { [] }
    }
  }
}

// The numbers that an entry could be, from the smallest up.
pub fn model_fillings(entry: Entry) -> List<Number> {
  var all: List<List<Place>> = [[]]
  for sign in reverse entry.signs {
    values = List.filled_by(60, place => Place(place)).filter(place => sign.admits(place))
    all = all.flat_map(higher => values.map(place => [place] + higher))
  }

  all.filter(it => it.first() != 0 and it.last() != 0).filter_map(it => Number.of(it))
}

pub fn model_line(readings: [Text]) -> Text? {
  others = if readings.size > 1 { " (among other readings)" } else { "" }
  "perhaps {try readings.first()}{others}"
}
