// What's known of a number: its length, and the values that each of its places may have.
import ./choices { Choices }
import ./entry { Entry, keeps_digits }
import ./filling { is_among }
import ./number { Number, Place }

pub type Shape { pub readonly places: List<Choices> }
  claim is_written(@places)

// A number's first and last places are never empty.
pub spec fn is_written(places: [Choices]) -> Bool {
  places.size > 0 and not places[0].has(0) and not places[places.size - 1].has(0)
}

pub spec fn Shape.holds(self, number: Number) -> Bool { is_among(number.places, @places) }

// A gap at either end can't be an empty place.
pub fn Shape.of(entry: Entry) -> Shape {
  claim every number: Number { result.holds(number) == keeps_digits(entry, number) }

  Shape.with_places(entry.signs.map(sign => Choices.of(sign))) else panic("an entry is trimmed")
}

// Returns none if no number has such places.
pub fn Shape.with_places(take places: List<Choices>) -> Shape? {
  claim every number: Number {
    is_among(number.places, old places) == (result is some(shape) and shape.holds(number))
  }

  if places.is_empty() { return none }
  for end in [0, places.size - 1] { places[end] = places[end].without(0) }
  if places.any(it => it.is_empty()) { none } else { Shape { places } }
}

pub fn Shape.admits(self, number: Number) -> Bool {
  claim result == @holds(number)

  if number.places.size != @places.size { return false }
  for at, choices in @places {
    if not choices.has(number.places[at]) { return false }
  }

  true
}

pub const most_fillings = 3600

// How many ways there are to fill all these numbers. Returns none if it's too many to try each.
pub fn count_fillings(shapes: [Shape]) -> Int? {
  var count = 1
  for shape in shapes {
    for choices in shape.places {
      count *= choices.count()
      if count > most_fillings { return none }
    }
  }

  count
}

pub fn have_few_fillings(shapes: [Shape]) -> Bool { count_fillings(shapes) is not none }

// All the numbers of this shape, from the smallest up.
pub fn Shape.numbers(self) -> List<Number> {
  claim every number: Number { result.has(number) == @holds(number) }

  var all: List<List<Place>> = [[]]
  for at, choices in @places {
    invariant every places: List<Place> { all.has(places) == is_among(places, @places[..at]) }

    all = with_each_top(all, choices.list())
  }

  all.map(places => Number.of(places) else panic("its ends aren't empty"))
}

fn with_each_top(ends: [List<Place>], tops: [Place]) -> List<List<Place>> {
  claim every places: List<Place> { result.has(places) == is_made_of(places, ends, tops) }

  var all = List<List<Place>>()
  for top in tops { all.append(ends.map(end => end + [top])) }

  all
}

spec fn is_made_of(places: [Place], ends: [List<Place>], tops: [Place]) -> Bool {
  places.last() is some(top) and tops.has(top) and ends.has(places[..places.size - 1])
}
