// Helpers that the tests share. They work with plain or big integers, and use none of the
// program's arithmetic.
import big
import random
import ./entry { Entry }
import ./equation { Kind }
import ./number { Number, Place }
import ./row { Row }

// Reads a number such as "1,25".
pub fn number(text: Str) -> Number {
  places = text.split(',').map(place => Place(place.to_int() else panic("not a place")))
  Number.of(places.reversed()) else panic("the number is zero")
}

pub fn parse_row(line: Str) -> Row { Row.parse(line) else panic("the line is blank") }

pub fn legible_row(kind: Kind, numbers: [Number]) -> Row {
  Row { kind, entries: numbers.map(it => Entry.of(it)) }
}

pub fn to_big(number: Number) -> big.Integer {
  var value = big.Integer.from_int(0)
  for place in reverse number.places { value = value.mul_int(60).add_int(place) }
  value
}

// The number as a scribe would write it, with no empty places at its end.
pub fn from_big(value: big.Integer) -> Number {
  var places = List<Place>(), rest = value
  while not rest.is_zero() {
    division = rest.div_rem_floor(big.Integer.from_int(60)) else panic("60 isn't zero")
    places.push(Place(division.remainder.to_int() else panic("a remainder is small")))
    rest = division.quotient
  }

  Number.of(places) else panic("the number is zero")
}

pub fn to_int(number: Number) -> Int {
  to_big(number).to_int() else panic("the number is too long")
}

pub fn from_int(n: Int) -> Number { from_big(big.Integer.from_int(n)) }

// The number at the first size that's at least `least`.
pub fn at_size(n: Int, least: Int) -> Int {
  if n < least { at_size(60 * n, least) } else { n }
}

// What damage takes from a place.
pub type Loss = tens | units | both

pub const one_digit: List<Loss> = [:tens, :units]
pub const digit_or_place: List<Loss> = [:units, :tens, :both, :both]

// Does one of the losses to a drawn place of one of the entries, `count` times.
pub fn hide(edit rng: random.Rng, edit entries: [Entry], count: Int, losses: [Loss]) {
  for _ in 0..count {
    edit signs = entries[rng.below(entries.size)].signs
    edit sign = signs[rng.below(signs.size)]
    loss = losses[rng.below(losses.size)]
    if loss is :tens | :both { sign.tens = none }
    if loss is :units | :both { sign.units = none }
  }
}

// Puts a ? back in place of each digit that's in brackets.
pub fn hide_brackets(line: Str) -> Text {
  var hidden = "", is_inside = false
  for letter in line.chars {
    if letter is '[' | ']' {
      expect is_inside == (letter == ']')
      is_inside = not is_inside
    } else {
      hidden.push_char(if is_inside and letter != ',' { '?' } else { letter })
    }
  }

  hidden
}
