// Helpers that the tests share. They work with plain or big integers, and use none of the
// program's arithmetic.
import big
import ./number { Number, Place }

// Reads a number such as "1,25".
pub fn number(text: Str) -> Number {
  places = text.split(',').map(place => Place(place.to_int() else panic("not a place")))
  Number.of(places.reversed()) else panic("the number is zero")
}

pub fn to_big(number: Number) -> big.Integer {
  var value = big.Integer.from_int(0)
  for place in reverse number.places { value = value.mul_int(60).add_int(place) }
  value
}

// The number as a scribe would write it, with no empty places at its end.
pub fn from_big(value: big.Integer) -> Number {
  var places = List<Place>(), rest = value
  while not rest.is_zero() {
    division = rest.div_rem_floor(big.Integer.from_int(60)) else panic("60 isn't zero")
    places.push(Place(division.remainder.to_int() else panic("a remainder is small")))
    rest = division.quotient
  }

  Number.of(places) else panic("the number is zero")
}

// Puts a ? back in place of each digit that's in brackets.
pub fn hide_brackets(line: Str) -> Text {
  var hidden = "", is_inside = false
  for letter in line.chars {
    if letter is '[' | ']' {
      expect is_inside == (letter == ']')
      is_inside = not is_inside
    } else {
      hidden.push_char(if is_inside and letter != ',' { '?' } else { letter })
    }
  }

  hidden
}
