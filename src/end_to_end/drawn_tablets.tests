// Rules that hold for a whole tablet, whichever lines it's made of.
import server/scenarios { run_command }
import ../helpers { hide_brackets }
import ../main { with_tool }
import ../row { without_comment }

table Sample | line: Str {
  right      | "2 x 3 = 6"
  restored   | "2 x ? = 6"
  wrong      | "2 x 3 = 7"
  unclear    | "2 x 3"
  blank      | "# edge"
}

type Samples = List<Sample> where it.size <= 12

test "the tally and the exit code follow from the rows" (samples: Samples) with scenarios {
  (right, restored, wrong, unclear) = (
    samples.count(it => it is :right),
    samples.count(it => it is :restored),
    samples.count(it => it is :wrong),
    samples.count(it => it is :unclear),
  )
  rows = right + restored + wrong + unclear
  noun = if rows == 1 { "row" } else { "rows" }
  var tally = "{rows} {noun}: {right} right, {restored} restored, {wrong} wrong"
  if unclear > 0 { tally.add(", {unclear} not understood") }
  with_tool(() => {
    result = run_command("check", input: samples.map(it => it.line).join("\n"))
    expect result.stdout.lines().last() == tally
    expect result.exit_code == if unclear > 0 { 2 } else if wrong > 0 { 1 } else { 0 }
    for at, sample in samples {
      if sample is :unclear | :blank { continue }
      expect result.stdout.contains("line {at + 1}: {sample.name}: {sample.line}\n")
    }
  })
}

test "the report is the same whichever way the lines end" (samples: Samples) with scenarios {
  lines = samples.flat_map(it => if it is :blank { [it.line, ""] } else { [it.line, it.line] })
  ending = each("\r\n", "\r")
  with_tool(() => {
    expect run_command("check", input: lines.join(ending))
      == run_command("check", input: lines.join("\n"))
  })
}

// These are spelled as in the report. Whether one is understood depends on those above it.
const tablet_lines: List<Text> = [
  "",
  "end",
  "table of 29",
  "table of 2? from 7",
  "table of squares",
  "table of cubes",
  "x 6 = 2,?4",
  "x ? = 3,?",
  "x 8 = 3,52",
  "x 9 = 4,22",
  "square 1? = 3,?",
  "square 2 = 4",
  "? x 6 = 2,?4",
  "reciprocal 7 = 8,3?",
  "2  + 2",
]

data DrawnLine { pick: u8, has_comment: Bool }
type Tablet = List<DrawnLine> where it.size <= 16

fn text_of(tablet: Tablet) -> Text {
  tablet.map(it => "{tablet_lines[Int(it.pick) % tablet_lines.size]}\n").join("")
}

fn copy_of(input: Str) -> Text { run_command("check --clean", input: input).stdout }

test "the clean copy keeps each line's digits and comment, and the exit code" (tablet: Tablet)
    with scenarios {
  texts = tablet.map(it => "{tablet_lines[Int(it.pick) % tablet_lines.size]}")
  var input = ""
  for at, line in tablet {
    input.add(if line.has_comment { " {texts[at]} #{at} \n" } else { " {texts[at]} \n" })
  }

  with_tool(() => {
    reported = run_command("check", input: input)
    copied = run_command("check --clean", input: input)
    expect copied.exit_code == reported.exit_code and copied.stderr == reported.stderr
    expect copied.stdout.count("\n") == tablet.size
    for at, line in copied.stdout.lines() {
      expect hide_brackets(without_comment(line)).replace("??", "?") == texts[at]
      expect line.ends_with("#{at}") == tablet[at].has_comment
      is_wrong_with_head = line.contains("  # wrong with head number ")
      expect (line.count("  # wrong") > Int(is_wrong_with_head))
        == reported.stdout.contains("line {at + 1}: wrong")
      if is_wrong_with_head { expect reported.stdout.contains("line {at + 1}: restored") }
      expect line.contains("  # not understood") == reported.stderr.contains("line {at + 1}:")
    }
  })
}

data Typo { at: u8, letter: Char, is_added: Bool }

test "however a heading is mistyped, the lines on either side are read apart" (
  above: Tablet,
  typo: Typo,
  below: Tablet,
) with scenarios {
  meant = each("table of 24", "table of squares from 2")
  at = Int(typo.at) % meant.size
  line = "{meant[..at]}{typo.letter}{meant[at + Int(not typo.is_added)..]}"

  // These would make it two lines, a comment, or something that may be meant as a row.
  if typo.letter is '\n' | '\r' | '=' or line.starts_with("#") { return }

  first = "{text_of(above)}table of 29\nx 8 = 3,5?\n"

  // This begins with a blank line, since a byte order mark is dropped at the start of a file.
  second = "\n{line}\nx 6 = 2,?4\n{text_of(below)}"
  with_tool(() => {
    expect copy_of(first + second) == copy_of(first) + copy_of(second)
  })
}

test "a mistyped row that has its = changes no other line" (above: Tablet, below: Tablet)
    with scenarios {
  line = each("x 3 = 1;15", "y 3 = 1,15", "Square 3 = 9", "=")
  (first, second) = (text_of(above), text_of(below))
  with_tool(() => {
    var expected = copy_of(first + second).lines().map(it => "{it}\n")
    expected.insert(above.size, "{line}  # not understood\n")
    expect copy_of("{first}{line}\n{second}") == expected.join("")
  })
}
