// The values that a place might still have, as one bit for each.
import ./entry { Sign }
import ./number { Place }

pub type Choices { bits: u64 } where bits < 1 << 60

pub Choices is Equal

const every_place: u64 = (1 << 60) - 1
const first_ten: u64 = 0x3ff
const whole_tens: u64 = 1 | (1 << 10) | (1 << 20) | (1 << 30) | (1 << 40) | (1 << 50)

pub fn Choices.only(place: Place) -> Choices {
  claim every other: Place { result.has(other) == (other == place) }

  Choices { bits: u64(1) << place }
}

pub fn Choices.of(sign: Sign) -> Choices {
  claim every place: Place { result.has(place) == sign.admits(place) }

  var bits = every_place
  if sign.tens is some(tens) { bits &= first_ten << (10 * tens) }
  if sign.units is some(units) { bits &= whole_tens << units }
  Choices { bits }
}

pub fn Choices.has(self, place: Place) -> Bool { (@bits >> place) & 1 == 1 }
pub fn Choices.count(self) -> Int { @bits.count_ones() }

pub fn Choices.is_empty(self) -> Bool {
  claim if result {
    every place: Place { not @has(place) }
  }

  @bits == 0
}

// Whether there's still a choice to make.
pub fn Choices.is_open(self) -> Bool {
  claim if not @is_empty() { result == (@least() != @most()) }

  @bits & (@bits -% 1) != 0
}

pub fn Choices.least(self) -> Place {
  require not @is_empty()
  claim never panics
  claim @has(result) and every place: Place {
    if @has(place) { result <= place }
  }

  Place(@bits.trailing_zeros())
}

pub fn Choices.most(self) -> Place {
  require not @is_empty()
  claim never panics
  claim @has(result) and every place: Place {
    if @has(place) { place <= result }
  }

  Place(@bits.bit_width() - 1)
}

// From the least up.
pub fn Choices.list(self) -> List<Place> {
  claim every place: Place { result.has(place) == @has(place) }

  if @is_empty() { return [] }
  var places = List<Place>()
  for place in @least()..@most() + 1 {
    if @has(Place(place)) { places.push(Place(place)) }
  }

  places
}

pub fn Choices.without(self, place: Place) -> Choices {
  claim every other: Place { result.has(other) == (@has(other) and other != place) }

  Choices { bits: @bits & ~(u64(1) << place) }
}

// Keeps the values from `least` to `most`, which can be any numbers.
pub fn Choices.between(self, least: Int, most: Int) -> Choices {
  claim every place: Place {
    result.has(place) == (@has(place) and least <= place <= most)
  }

  Choices { bits: @bits & bits_below(most + 1) & ~bits_below(least) }
}

fn bits_below(limit: Int) -> u64 { (u64(1) << limit.clamp(0, 60)) - 1 }

pub inline fn Choices.filter(self, keep: fn(Place) -> Bool) -> Choices {
  claim every place: Place { result.has(place) == (@has(place) and keep(place)) }

  var kept = u64(0), left = @bits
  while left != 0 {
    invariant left & ~@bits == 0 and kept & ~@bits == 0
    invariant every done: Place {
      ((kept >> done) & 1 == 1) == (@has(done) and (left >> done) & 1 == 0 and keep(done))
    }

    place = Place(left.trailing_zeros())
    kept |= u64(keep(place)) << place
    left &= left - 1
  }

  Choices { bits: kept }
}

// Returns the nearest total, at or above this one, that leaves one of these values in its column.
pub fn Choices.round_up(self, total: Size) -> Int {
  claim result >= total and @has(Place(result % 60))
  claim every place: Place {
    if @has(place) { result <= total + (place - total).floor_mod(60) }
  }

  place = total % 60
  above = @bits >> place
  if above != 0 { total + above.trailing_zeros() } else { total - place + 60 + @least() }
}

// The same, at or below. It's negative if there's none.
pub fn Choices.round_down(self, total: Size) -> Int {
  claim result <= total
  claim every place: Place {
    if @has(place) { result >= total - (total - place).floor_mod(60) }
  }

  place = total % 60
  below = @bits <<% (63 - place)
  prove every other: Place {
    if @has(other) and other <= place { below != 0 and below.leading_zeros() <= place - other }
  }

  prove if below != 0 { below.leading_zeros() <= place }
  if below != 0 { total - below.leading_zeros() } else { total - place - 60 + @most() }
}
