// The steps of a calculation, set out for a student to follow.
import ./choices { Choices }
import ./entry { Entry }
import ./equation { Kind }
import ./number { Number, Place, carried, carries, column_sums }
import ./reciprocal { Progress }
import ./shape { Shape }

// If the tablet's answer is given, it's compared with the true one.
pub fn print_for(kind: Kind, inputs: [Number], written: read Entry?, print: fn(Str)) {
  match kind {
    :product => multiplication(inputs[0], inputs[1], written, print)
    :square => multiplication(inputs[0], inputs[0], written, print)
    :reciprocal => inversion(inputs[0], written, print)
  }
}

// A line of a multiplication, whose first cell is in the column `start`.
data Line { label: Text, start: Int = 0, cells: List<Text> }

fn multiplication(left: Number, right: Number, written: read Entry?, print: fn(Str)) {
  sums = column_sums(left.places, right.places)
  var answer = carried(sums).map(place => Int(place))
  if answer.last() == 0 { answer.truncate(answer.size - 1) }

  var lines: List<Line> = [
    Line { label: "", cells: left.places.map(place => "{place}") },
    Line { label: "times", cells: right.places.map(place => "{place}") },
  ]
  for start, factor in right.places {
    if factor == 0 or right.places.size == 1 { continue }
    cells = left.places.map(place => "{Int(place) * factor}")
    lines.push(Line { label: "by {factor}", start, cells })
  }

  lines.push(Line { label: "columns", cells: sums[..sums.size - 1].map(sum => "{sum}") })
  carry_cells = carries(sums)[..answer.size].map(carry => if carry == 0 { "" } else { "{carry}" })
  lines.push(Line { label: "carries", cells: carry_cells })
  lines.push(Line { label: "answer", cells: answer.map(place => "{place}") })
  if written is some(entry) { lines.append(comparison(answer, entry)) }
  print_columns(lines, print)
}

// Sets the tablet's answer where it agrees best with the true one, and marks where they differ.
fn comparison(answer: [Int], written: Entry) -> List<Line> {
  shape = Shape.of(written)
  low_ends_meet = answer.find_where(place => place != 0) else panic("a product isn't zero")
  high_ends_meet = answer.size - written.signs.size
  starts = List.filled_by(answer.size + written.signs.size - 1, at => at + 1 - written.signs.size)

  // A tie goes to an alignment between those two, then to one that marks fewer legible places, and
  // then to the one nearest the low ends'.
  start = starts.min_by(other => {
    marked = differences(answer, shape, other)
    legible = marked.count(column => written.signs.get(column - other)?.place() is not none)
    from_low = (other - low_ends_meet).abs()
    (marked.size, from_low + (other - high_ends_meet).abs(), legible, from_low)
  }) else panic("neither number is empty")

  first = min(start, 0)
  var marks: List<Text> = List.filled(max(answer.size, start + written.signs.size) - first, "")
  for column in differences(answer, shape, start) { marks[column - first] = "^" }
  [
    Line { label: "tablet", start, cells: written.signs.map(sign => "{sign}") },
    Line { label: "", start: first, cells: marks },
  ]
}

// The columns in which the two differ. Beyond its ends, a number's places are empty.
fn differences(answer: [Int], written: Shape, start: Int) -> List<Int> {
  var columns = List<Int>()
  for column in min(start, 0)..max(answer.size, start + written.places.size) {
    place = answer.get(column) else 0
    choices = written.places.get(column - start) else Choices.only(0)
    if not choices.has(Place(place)) { columns.push(column) }
  }

  columns
}

fn print_columns(lines: [Line], print: fn(Str)) {
  var low = 0, high = 0, width = 0, label_width = 0
  for line in lines {
    low = min(low, line.start)
    high = max(high, line.start + line.cells.size)
    label_width = max(label_width, line.label.size)
    for cell in line.cells { width = max(width, cell.size) }
  }

  for line in lines {
    if line.cells.all(cell => cell.is_empty()) { continue }
    var text = line.label.pad_end(label_width)
    for column in reverse low..high {
      text.add((line.cells.get(column - line.start) else "").pad_start(width + 2))
    }

    print(text.trim_end())
  }
}

fn inversion(original: Number, written: read Entry?, print: fn(Str)) {
  var progress = Progress.start(original)
  width = 3 * original.places.size
  while progress.next_factor() is some(factor) {
    before = "{progress.rest}".pad_start(width - 1)
    progress.multiply(factor)
    step = "{before} x {"{factor}".pad_start(2)} = {"{progress.rest}".pad_end(width)}"
    print("{step} factors so far: {progress.factors}")
  }

  if progress.rest.is_one() {
    print("1 is reached, so the reciprocal is {progress.factors}")
  } else {
    print("{progress.rest} has no factor 2, 3 or 5, so there's no exact reciprocal")
  }

  if written?.number() is some(answer) {
    print("as a check, {original} x the tablet's {answer} makes {original.times(answer)}")
  }
}
