// Checks the printed words, where the proofs stop.
import ./entry { Sign }
import ./equation { Kind }
import ./helpers { hide_brackets, parse_row }

type ShortNumber = Number where it.places.size <= 3

data Damage { entry: u8, at: u8, takes_tens: Bool }
type Damages = List<Damage> where it.size <= 4

fn damaged(kind: Kind, numbers: [Number], damages: Damages) -> Row {
  var entries = numbers.map(number => Entry.of(number))
  for damage in damages {
    edit entry = entries[Int(damage.entry) % entries.size]
    at = Int(damage.at) % entry.signs.size
    if damage.takes_tens { entry.signs[at].tens = none } else { entry.signs[at].units = none }
  }

  Row { kind, entries }
}

fn printed(row: Row) -> List<Text> {
  var lines = List<Text>()
  _ = check(7, row, line => lines.push(line))
  lines
}

test "a printed restoration reads as a true row, with just its gaps in brackets" (
  kind: Kind,
  inputs: [ShortNumber; 2],
  damages: Damages,
) {
  original = Equation.work_out(kind, inputs[..kind.input_count]) else return
  row = damaged(kind, original.numbers, damages)
  lines = printed(row)
  if damages.is_empty() {
    expect lines == ["line 7: right: {row}"]
    return
  }

  listed = lines.filter(line => line.has('['))
  var readings = Set<Text>()
  for line in listed {
    expect Row.parse(hide_brackets(line)) == row
    whole = parse_row(line.replace("[", "").replace("]", ""))
    expect whole.is_right()
    readings.add("{whole}")
  }

  expect readings.has(whole_text(original)) and readings.size == listed.size
  var expected: List<Text> = ["line 7: restored: {row}"]
  expected.extend(listed)
  if listed.size > 1 {
    expected.push("  {listed.size.with_commas()} restorations in all")
  }

  expect lines == expected
}

test "a wrong row shows each suggestion's reading, and the right working" (
  kind: Kind,
  numbers: [ShortNumber; 3],
  damages: Damages,
) {
  row = damaged(kind, numbers[..kind.input_count + 1], damages)
  lines = printed(row)
  if lines[0] != "line 7: wrong: {row}" { return }

  suggestions = causes.find(row).suggestions
  shown = lines.filter(line => line.starts_with("  perhaps") and line.has('='))
  expect shown.size == suggestions.size
  for at, suggestion in suggestions {
    reading = shown[at].trim_suffix(" (among other readings)")
    expect (reading != shown[at]) == suggestion.has_other_readings
    expect Row.parse(reading.cut(':').1 else "")?.numbers() == suggestion.intended.numbers
  }

  var steps = List<Text>()
  if (row.inputs() else suggestions.first()?.intended.numbers) is some(known) {
    answer = row.entries[kind.input_count]
    working.print_for(kind, known[..kind.input_count], answer, line => steps.push("    {line}"))
  }

  expect lines.filter(line => line.starts_with("    ")) == steps
}

test "under a head number, a wrong row loses just the suggestions about that number" (
  numbers: [ShortNumber; 2],
  damages: Damages,
  miscopied: u8,
) {
  original = Equation.work_out(:product, numbers) else panic("a product has an answer")
  var row = damaged(:product, original.numbers, damages.filter(it => it.entry % 3 != 0))
  row.entries[miscopied % 3].signs[0] = Sign.of(miscopied % 59 + 1)
  if printed(row)[0] != "line 7: wrong: {row}" { return }

  expect causes.find(row, has_head: true).suggestions
    == causes.find(row).suggestions.filter(it => it.position != 0)
}
