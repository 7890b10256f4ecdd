import ./helpers { parse_row }

fn copied(line: Str) -> Text {
  row = parse_row(line)
  var text = ""
  _ = write_row(row, :whole, piece => text.add(piece.utf8_lossy()))
  text
}

test copied {
  "1,15*48=1,0,0"          => "1,15 x 48 = 1"
  "square 1,25 = 2,?,25"   => "square 1,25 = 2,[0],25"
  "25 x 7 = 3,?"           => "25 x 7 = 3,?  # wrong"
  "reciprocal 7 = 8,3?,17" => "reciprocal 7 = 8,3?,17  # wrong"
  "? x 6 = 2,?4"           => "[24] x 6 = 2,[2]4  # or [29] x 6 = 2,[5]4"
}

// A copy that's ready for this table, which has no comments or blank lines.
pub fn ready_for(whole: Table) -> CleanCopy {
  var output = CleanCopy()
  output.hold_tail(whole.line_number, tail("", true))
  for line in whole.lines { output.hold_tail(line.number, tail("", true)) }
  output
}

fn copied_table(subject: Str, rows: [Str]) -> List<Text> {
  heading = Heading.parse("table of {subject}")
  var whole = Table { line_number: 1, heading }
  for at, line in rows {
    whole.lines.push(Line { number: at + 2, row: heading.parse_row(line) else panic("it's a row") })
  }

  var output = ready_for(whole), text = ""
  _ = verdicts.judge_table(whole, edit output, it => text.add(it.utf8_lossy()), _ => {})
  text.lines().map(line => "{line}")
}

test "what the order rules out is named, and isn't used to fill the gaps" {
  expect copied_table("2? from 2,0", ["x 8 = 3,20", "x ? = 3,?", "x 1? = ?,?5", "x 15 = 6,15"]) == [
    "table of 2[5] from 2",
    "x 8 = 3,20",
    "x [9] = 3,[45]  # ruled out by the order: 8",
    "x 1[1] = [4,3]5  # or x 1[3] = [5,2]5  # ruled out by the order: 15 17 19",
    "x 15 = 6,15",
  ]
}

test "a row that's out of order has all its restorations" {
  expect copied_table("squares", ["square 16 = 4,16", "square 1? = 3,?"]) == [
    "table of squares",
    "square 16 = 4,16  # out of order",
    "square 1[4] = 3,[16]  # or square 1[5] = 3,[45]  # out of order",
  ]
}

test "a head number that isn't settled keeps its gaps, and each restoration names its own" {
  expect copied_table("2?", ["x 6 = 2,?4", "x 7 = 3,23", "x 8 = 3,12", "x 9 = 7,?"]) == [
    "table of 2?  # the head number isn't settled: 2[4] or 2[9]  # inconsistent",
    "x 6 = 2,[2]4  # with head number 2[4]  # or x 6 = 2,[5]4 with head number 2[9]",
    "x 7 = 3,23  # wrong with head number 2[4]  # or x 7 = 3,23 with head number 2[9]",
    "x 8 = 3,12  # with head number 2[4]",
    "x 9 = 7,?  # wrong",
  ]
}

fn tail_text(line: Str, is_understood: Bool) -> Text { tail(line, is_understood).utf8_lossy() }

test tail_text {
  " \t", true                => "\n"
  "2 x 3 = 6", true          => "\n"
  "  # Obverse  ", true      => "# Obverse\n"
  "end#  a # b \t", true     => "  #  a # b\n"
  "end # ", true             => "  #\n"
  "  2  + 2 ", false         => "2  + 2  # not understood\n"
  "2 + 2 #as printed", false => "2 + 2  # not understood  #as printed\n"
}

test "bytes that aren't UTF-8 are kept" {
  expect tail([0xe9, '#', 0xfc], false) == concat([[0xe9], "  # not understood  #", [0xfc], "\n"])
}
