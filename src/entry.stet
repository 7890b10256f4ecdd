// A number as it's transcribed from a tablet, where some of it may be unreadable.
import ./number { Number, Place }

pub type Tens = u8 where it < 6
pub type Units = u8 where it < 10

// One place on the tablet. Its tens and its units are separate groups of wedges, so damage can
// take one and leave the other. An unreadable group is none.
pub data Sign { tens: Tens?, units: Units? }

pub const unreadable = Sign { tens: none, units: none }
pub const empty = Sign { tens: 0, units: 0 }

pub fn Sign.of(place: Place) -> Sign { Sign { tens: place / 10, units: place % 10 } }

// Returns none unless the whole sign is legible.
pub fn Sign.place(self) -> Place? { (try @tens) * 10 + (try @units) }

pub fn Sign.admits(self, place: Place) -> Bool {
  (@tens is none or @tens == place / 10) and (@units is none or @units == place % 10)
}

Sign is Shown {
  fn text(self) -> Text {
    match (@tens, @units) {
      (none, none) => "?"
      (none, some(units)) => "?{units}"
      (some(tens), none) => "{tens}?"
      (some(tens), some(units)) => "{tens * 10 + units}"
    }
  }
}

// A scribe writes no empty place at either end.
pub data Entry { signs: List<Sign> } where is_trimmed(signs)

pub fn is_trimmed(signs: [Sign]) -> Bool {
  signs.size > 0 and signs[0] != empty and signs[signs.size - 1] != empty
}

pub spec fn Entry.is_legible(self) -> Bool {
  every sign in @signs { sign.tens is not none and sign.units is not none }
}

// Whether the number has as many places as the entry, and every digit that's legible there.
pub spec fn keeps_digits(entry: Entry, number: Number) -> Bool {
  number.places.size == entry.signs.size and every at, sign in entry.signs {
    (if sign.tens is some(tens) { number.places[at] / 10 == tens })
      and (if sign.units is some(units) { number.places[at] % 10 == units })
  }
}

pub fn Entry.of(number: Number) -> Entry {
  claim every other: Number { keeps_digits(result, other) == (other == number) }

  Entry { signs: number.places.map(place => Sign.of(place)) }
}

pub fn Entry.admits(self, number: Number) -> Bool {
  claim result == keeps_digits(self, number)

  if number.places.size != @signs.size { return false }
  for at, sign in @signs {
    if not sign.admits(number.places[at]) { return false }
  }

  true
}

// Returns none unless the whole entry is legible.
pub fn Entry.number(self) -> Number? {
  claim (result is not none) == @is_legible()
  claim if result is some(number) { keeps_digits(self, number) }

  var places = List<Place>()
  places.reserve(@signs.size)
  for sign in @signs { places.push(try sign.place()) }
  Number.of(places)
}

pub fn Entry.legible_digits(self) -> Int {
  @signs.sum(sign => Int(sign.tens is not none) + Int(sign.units is not none))
}

// Writes a number that the entry admits, with what was unreadable in square brackets.
pub fn Entry.restored_text(self, number: Number) -> Text {
  var text = ""
  for at, sign in reverse @signs {
    place = number.places[at]
    text.add(match (sign.tens, sign.units) {
      (none, none) => "[{place}]"
      (none, some(units)) => "[{place / 10}]{units}"
      (some(tens), none) => "{tens}[{place % 10}]"
      (some(_), some(_)) => "{place}"
    })

    if at > 0 { text.push(',') }
  }

  text.replace("],[", ",")
}

pub Entry is Shown {
  fn text(self) -> Text { @signs.reversed().map(sign => "{sign}").join(",") }
}

pub table Problem | message: Str {
  has_point       | "has a point, but only commas go between places"
  bad_place       | "has a place that isn't 0 to 59, ?, or half legible as in 4? and ?5"
  zero            | "has only empty places"
  gap_beside_zero | "has an empty place outside a gap at its end, so its length is unclear"
}

pub data BadEntry { written: Text, problem: Problem }

pub BadEntry is Shown {
  fn text(self) -> Text { "\"{@written}\" {@problem.message}" }
}

// The refusal for text that isn't just places with commas between them.
pub fn not_a_number(written: Str) -> BadEntry {
  has_point = written.has(';') or written.has('.')
  BadEntry { written, problem: if has_point { :has_point } else { :bad_place } }
}

// Reads an entry such as "2,?,4?". Empty places at the ends only give a size, and are dropped.
pub fn Entry.parse(written: Str) -> Entry {
  var signs = List<Sign>()
  for part in written.split(',') {
    signs.push(parse_sign(part.trim()) else fail not_a_number(written))
  }

  first = signs.find_where(sign => sign != empty) else fail BadEntry { written, problem: :zero }
  last = signs.find_last_where(sign => sign != empty) else panic("one was just found")

  // In 1,?,0 the gap might be empty too, and dropping the 0 would silently rule that out.
  if (first > 0 and signs[first].admits(0)) or (last < signs.size - 1 and signs[last].admits(0)) {
    fail BadEntry { written, problem: :gap_beside_zero }
  }

  Entry { signs: signs[first..last + 1].reversed() }
}

fn parse_sign(text: Str) -> Sign? {
  match text.bytes {
    ['?'] => unreadable
    [units] => parse_digits('0', units)
    [tens, units] => parse_digits(tens, units)
    else => none
  }
}

fn parse_digits(tens: u8, units: u8) -> Sign? {
  var sign = unreadable
  if tens != '?' { sign.tens = Tens(try tens.to_digit(6)) }
  if units != '?' { sign.units = Units(try units.to_digit(10)) }
  sign
}
