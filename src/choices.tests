fn all_places() -> List<Place> { List.filled_by(60, place => Place(place)) }
fn listed(choices: Choices) -> List<Place> { all_places().filter(place => choices.has(place)) }

test "a sign's choices are the places that it admits" (sign: Sign) {
  expect listed(Choices.of(sign)) == all_places().filter(place => sign.admits(place))
}

test "the bit tricks agree with a list" (choices: Choices, least: i8, most: i8, gone: Place) {
  places = listed(choices)
  expect choices.count() == places.size and choices.is_open() == (places.size > 1)
  expect listed(choices.between(least, most)) == places.filter(place => least <= Int(place) <= most)
  expect listed(choices.without(gone)) == places.filter(place => place != gone)
  expect listed(choices.filter(place => place % 3 == 0)) == places.filter(place => place % 3 == 0)
  if not choices.is_empty() {
    expect choices.least() == places.min() and choices.most() == places.max()
  }
}

test "rounding finds the nearest total with a possible place" (choices: Choices, total: u16) {
  if choices.is_empty() { return }
  var above = Int(total), below = Int(total)
  while not choices.has(Place(above % 60)) { above += 1 }
  while not choices.has(Place(below.floor_mod(60))) { below -= 1 }
  expect choices.round_up(total) == above and choices.round_down(total) == below
}
