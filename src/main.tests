// These tests run the real main on a simulated machine.
import server/scenarios { CommandResult, run_command, write_file }
import ./end_to_end/expecting { expect_copy }
import ./helpers { hide_brackets }
import ./row { without_comment }

pub fn with_tool(scene: fn()) { scenarios.run(main, autostart: false, scene) }

test "multiply and square" with scenarios {
  with_tool(() => {
    expect run_command("multiply 1,15 12") == CommandResult { stdout: "15\n" }
    expect run_command("square 1,25") == CommandResult { stdout: "2,0,25\n" }
  })
}

test "a reciprocal is exact, or there's none" with scenarios {
  with_tool(() => {
    expect run_command("reciprocal 1,21") == CommandResult { stdout: "44,26,40\n" }
    expect run_command("reciprocal 1,24") == CommandResult {
      exit_code: 1,
      stderr: "sixty: 1,24 has no exact reciprocal, because of its factor 7\n",
    }
  })
}

test "--working shows the steps first" with scenarios {
  with_tool(() => {
    expect run_command("reciprocal --working 4").stdout
      == " 4 x 15 = 1   factors so far: 15\n1 is reached, so the reciprocal is 15\n15\n"
    expect run_command("multiply -w 2 3").stdout.ends_with("answer   6\n6\n")
  })
}

test "a bad command line exits with 2" with scenarios {
  with_tool(() => {
    expect run_command("square 1,?")
      == CommandResult { exit_code: 2, stderr: "sixty: \"1,?\" has a gap\n" }
    expect run_command("multiply 2 0")
      == CommandResult { exit_code: 2, stderr: "sixty: \"0\" has only empty places\n" }
    expect run_command("multiply 2").exit_code == 2
  })
}

test "a comment ends at a carriage return" with scenarios {
  with_tool(() => {
    result = run_command("check", input: "# obverse\r2 x 3 = 7\r")
    expect result.exit_code == 1 and result.stdout.starts_with("line 2: wrong: 2 x 3 = 7\n")
  })
}

test "a line that isn't understood exits with 2, and the rest are still checked" with scenarios {
  with_tool(() => {
    expect run_command("check", input: "2 + 2 = 4\n2 x 1;30 = 3\n2 x 3 = 6\n") == CommandResult {
      exit_code: 2,
      stdout: "line 3: right: 2 x 3 = 6\n3 rows: 1 right, 0 restored, 0 wrong, 2 not understood\n",
      stderr: "sixty: line 1: expected A x B = C, square A = B or reciprocal A = B\n"
        + "sixty: line 2: \"1;30\" has a point, but only commas go between places\n",
    }

    expect run_command("check lost")
      == CommandResult { exit_code: 2, stderr: "sixty: \"lost\": no such file or folder\n" }
  })
}

table Sample | line: Str {
  right      | "2 x 3 = 6"
  restored   | "2 x ? = 6"
  wrong      | "2 x 3 = 7"
  unclear    | "2 x 3"
  blank      | "# edge"
}

type Samples = List<Sample> where it.size <= 12

test "the tally and the exit code follow from the rows" (samples: Samples) with scenarios {
  (right, restored, wrong, unclear) = (
    samples.count(it => it is :right),
    samples.count(it => it is :restored),
    samples.count(it => it is :wrong),
    samples.count(it => it is :unclear),
  )
  rows = right + restored + wrong + unclear
  noun = if rows == 1 { "row" } else { "rows" }
  var tally = "{rows} {noun}: {right} right, {restored} restored, {wrong} wrong"
  if unclear > 0 { tally.add(", {unclear} not understood") }
  with_tool(() => {
    result = run_command("check", input: samples.map(it => it.line).join("\n"))
    expect result.stdout.lines().last() == tally
    expect result.exit_code == if unclear > 0 { 2 } else if wrong > 0 { 1 } else { 0 }
    for at, sample in samples {
      if sample is :unclear | :blank { continue }
      expect result.stdout.contains("line {at + 1}: {sample.name}: {sample.line}\n")
    }
  })
}

test "the report is the same whichever way the lines end" (samples: Samples) with scenarios {
  lines = samples.flat_map(it => if it is :blank { [it.line, ""] } else { [it.line, it.line] })
  ending = each("\r\n", "\r")
  with_tool(() => {
    expect run_command("check", input: lines.join(ending))
      == run_command("check", input: lines.join("\n"))
  })
}

test "a table runs to the next heading, an end, or the end of the input" with scenarios {
  input = """
    table of 25  # obverse
    x 2 = 50

    x 3 = 1,1?
    table of squares
    square 3 = 9
    end  # of the obverse
    2 x 3 = 6
    table of 7
    table of reciprocals from 2
    reciprocal 2 = 30
    """
  stdout = """
    line 1: table of 25
    line 2: right: 25 x 2 = 50
    line 4: restored: 25 x 3 = 1,1?
      25 x 3 = 1,1[5]
    line 5: table of squares
    line 6: right: square 3 = 9
    line 8: right: 2 x 3 = 6
    line 9: table of 7
    line 10: table of reciprocals from 2
    line 11: right: reciprocal 2 = 30
    5 rows: 4 right, 1 restored, 0 wrong

    """
  with_tool(() => {
    expect run_command("check", input: input) == CommandResult { stdout }
  })
}

test "a bad heading ends a table, and so does a bad line that has no =" with scenarios {
  input = """
    table of 25
    25 x 2 = 50
    x 3 = 1,15
    end of table
    x 4 = 1,40
    table of 25
    table of cubes
    x 4 = 1,40
    table of 25
    table of 24 = 1
    table of cubes
    end
    """
  stdout = """
    line 1: table of 25
    line 3: right: 25 x 3 = 1,15
    line 6: table of 25
    line 9: table of 25
    9 rows: 1 right, 0 restored, 0 wrong, 8 not understood

    """
  stderr = """
    sixty: line 2: expected x B = C in this table
    sixty: line 4: expected x B = C in this table; this line ends the table above it
    sixty: line 5: x B = C needs a heading above it, such as table of 25
    sixty: line 7: expected table of N, table of squares or table of reciprocals; this line ends the table above it
    sixty: line 8: x B = C needs a heading above it, such as table of 25
    sixty: line 10: "24 = 1" has a place that isn't 0 to 59, ?, or half legible as in 4? and ?5; this line ends the table above it
    sixty: line 11: expected table of N, table of squares or table of reciprocals
    sixty: line 12: there's no table to end

    """
  with_tool(() => {
    expect run_command("check", input: input) == CommandResult { exit_code: 2, stdout, stderr }
  })
}

test "a mistyped heading ends the table before it" with scenarios {
  input = """
    table of 25
    x 2 = 50
    x 3 = 1;15
    x 4 = 1,?
    Table of 24
    x 5 = 2,?
    table of squares
    square 9 = 1,21
    tabel of squares
    square 2 = ?
    """
  stdout = """
    line 1: table of 25
    line 2: right: 25 x 2 = 50
    line 4: restored: 25 x 4 = 1,?
      25 x 4 = 1,[40]
    line 7: table of squares
    line 8: right: square 9 = 1,21
    line 10: restored: square 2 = ?
      square 2 = [4]
    8 rows: 2 right, 2 restored, 0 wrong, 4 not understood

    """
  stderr = """
    sixty: line 3: "1;15" has a point, but only commas go between places
    sixty: line 5: expected x B = C in this table; this line ends the table above it
    sixty: line 6: x B = C needs a heading above it, such as table of 25
    sixty: line 9: expected square A = B in this table; this line ends the table above it

    """
  with_tool(() => {
    expect run_command("check", input: input) == CommandResult { exit_code: 2, stdout, stderr }
  })
}

test "no row is filled from the table before a mistyped heading" with scenarios {
  heading = each("Table of 24", "tabel of 24", "\u{feff}table of 24")
  with_tool(() => {
    result = run_command("check --clean", input: "table of 25\n{heading} # a = b\nx 3 = 1,?\n")
    expect result.stdout
      == "table of 25\n{heading}  # not understood  # a = b\nx 3 = 1,?  # not understood\n"
  })
}

test "the clean copy has the gaps filled" with scenarios {
  input = """
    1,15 x 48 = 1
    square 1,25 = 2,?,25
    reciprocal ?,?1 = 4?,?,40
    """
  expect_copy(input, 0, """
    1,15 x 48 = 1
    square 1,25 = 2,[0],25
    reciprocal [1,2]1 = 4[4,26],40
    """)
}

test "the clean copy of a file keeps its comments and blank lines" with scenarios {
  input =
    "  # Obverse  \n1,15*48=1,0,0 #worn\n   \nsquare 1, 25 = 2,00,2?    # see the photograph\n"
  stdout = "# Obverse\n1,15 x 48 = 1  #worn\n\nsquare 1,25 = 2,0,2[5]  # see the photograph\n"
  with_tool(() => {
    write_file("tablet.txt", input)
    expect run_command("check --clean tablet.txt") == CommandResult { stdout }
  })
}

test "the clean copy doesn't correct a wrong row" with scenarios {
  input = """
    square 1,25 = 1,0,25
    25 x 7 = 3,? # lower edge
    reciprocal 7 = 8,34,17
    reciprocal 8 = ?,30
    """
  expect_copy(input, 1, """
    square 1,25 = 1,0,25  # wrong
    25 x 7 = 3,?  # wrong  # lower edge
    reciprocal 7 = 8,34,17  # wrong
    reciprocal 8 = [7],30
    """)
}

test "the clean copy fills a head number, and keeps its rows short" with scenarios {
  input = """
    table of 2? # top broken
    x 6 = 2,?4
    x 7 = ?,23

    x 8 = 3,52
    x 9 = 4,22
    x 10 = 4,?0
    end
    29 x 2 = 5?
    """
  expect_copy(input, 1, """
    table of 2[9]  # top broken
    x 6 = 2,[5]4
    x 7 = [3],23

    x 8 = 3,52
    x 9 = 4,22  # wrong
    x 10 = 4,[5]0
    end
    29 x 2 = 5[8]
    """)
}

test "the smallest of the tied head numbers fills the clean copy" with scenarios {
  others = [0, 1, 2, 3, 5, 6, 7, 8, 9].map(n => "  # or x 1 = 2[{n}] with head number 2[{n}]")
  expect_copy("table of 2?\nx 1 = 2?\nx 6 = 2,?4\nx 12 = ?,48", 0, """
    table of 2?  # the head number isn't settled: 2[4] or 2[9]
    x 1 = 2[4]  # with head number 2[4]{others.join("")}
    x 6 = 2,[2]4  # with head number 2[4]  # or x 6 = 2,[5]4 with head number 2[9]
    x 12 = [4],48  # with head number 2[4]  # or x 12 = [5],48 with head number 2[9]
    """)
}

test "a row that's wrong with that head number keeps its gaps" with scenarios {
  expect_copy("table of 2? # top broken\nx 6 = ?,24\nx 7 = ?,55 # worn", 1, """
    table of 2?  # the head number isn't settled: 2[4] or 2[5]  # inconsistent  # top broken
    x 6 = [2],24  # with head number 2[4]
    x 7 = ?,55  # wrong with head number 2[4]  # or x 7 = [2],55 with head number 2[5]  # worn
    """)
}

test "the clean copy notes the rows that are out of order" with scenarios {
  input = """
    table of squares
    square 11 = 2,1
    square 13 = 2,4?
    square 12 = 2,24 # squeezed in
    square 14 = ?,16
    table of reciprocals from 2
    reciprocal 54 = 1,?,40
    reciprocal 1,4 = 56,15
    """
  expect_copy(input, 1, """
    table of squares
    square 11 = 2,1
    square 13 = 2,4[9]  # out of order
    square 12 = 2,24  # out of order  # squeezed in
    square 14 = [3],16
    table of reciprocals from 2
    reciprocal 54 = 1,[6],40
    reciprocal 1,4 = 56,15
    """)
}

test "a line that isn't understood is copied in its place" with scenarios {
  input = """
    table of 25
    x 2 = 5?
      x 3  = 1;15 # as printed
    # a ruling
    x 4 = 1,?
    end
    end
    """
  expected = """
    table of 25
    x 2 = 5[0]
    x 3  = 1;15  # not understood  # as printed
    # a ruling
    x 4 = 1,[40]
    end
    end  # not understood
    """
  stderr = """
    sixty: line 3: "1;15" has a point, but only commas go between places
    sixty: line 7: there's no table to end

    """
  expect_copy(input, 2, expected, stderr)
}

test "the help names --clean" with scenarios {
  with_tool(() => {
    expect run_command(each("--help", "check --help")).stdout.contains("--clean")
  })
}

test "blank lines at the end are copied, whichever way the lines end" with scenarios {
  ending = each("\n", "\r\n", "\r")
  (input, stdout) = each(
    ("", ""),
    ("\n", "\n"),
    ("\n\n", "\n\n"),
    ("# edge", "# edge\n"),
    ("# edge\n", "# edge\n"),
    ("# edge\n ", "# edge\n\n"),
    ("table of 2\n \n\n", "table of 2\n\n\n"),
  )
  with_tool(() => {
    expect run_command("check --clean", input: input.replace("\n", ending))
      == CommandResult { stdout }
  })
}

test "CR CR LF ends just one line, in the copy as in the report" with scenarios {
  input = "# edge\r\r\n2 x 3 = 6\r\r\n"
  with_tool(() => {
    expect run_command("check", input: input).stdout.starts_with("line 2: ")
    expect run_command("check --clean", input: input).stdout == "# edge\n2 x 3 = 6\n"
  })
}

// These are spelled as in the report. Whether one is understood depends on those above it.
const tablet_lines: List<Text> = [
  "",
  "end",
  "table of 29",
  "table of 2? from 7",
  "table of squares",
  "table of cubes",
  "x 6 = 2,?4",
  "x ? = 3,?",
  "x 8 = 3,52",
  "x 9 = 4,22",
  "square 1? = 3,?",
  "square 2 = 4",
  "? x 6 = 2,?4",
  "reciprocal 7 = 8,3?",
  "2  + 2",
]

data DrawnLine { pick: u8, has_comment: Bool }
type Tablet = List<DrawnLine> where it.size <= 16

test "the clean copy keeps each line's digits and comment, and the exit code" (tablet: Tablet)
    with scenarios {
  texts = tablet.map(it => "{tablet_lines[Int(it.pick) % tablet_lines.size]}")
  var input = ""
  for at, line in tablet {
    input.add(if line.has_comment { " {texts[at]} #{at} \n" } else { " {texts[at]} \n" })
  }

  with_tool(() => {
    reported = run_command("check", input: input)
    copied = run_command("check --clean", input: input)
    expect copied.exit_code == reported.exit_code and copied.stderr == reported.stderr
    expect copied.stdout.count("\n") == tablet.size
    for at, line in copied.stdout.lines() {
      expect hide_brackets(without_comment(line)).replace("??", "?") == texts[at]
      expect line.ends_with("#{at}") == tablet[at].has_comment
      is_wrong_with_head = line.contains("  # wrong with head number ")
      expect (line.count("  # wrong") > Int(is_wrong_with_head))
        == reported.stdout.contains("line {at + 1}: wrong")
      if is_wrong_with_head { expect reported.stdout.contains("line {at + 1}: restored") }
      expect line.contains("  # not understood") == reported.stderr.contains("line {at + 1}:")
    }
  })
}

fn text_of(tablet: Tablet) -> Text {
  tablet.map(it => "{tablet_lines[Int(it.pick) % tablet_lines.size]}\n").join("")
}

fn copy_of(input: Str) -> Text { run_command("check --clean", input: input).stdout }

data Typo { at: u8, letter: Char, is_added: Bool }

test "however a heading is mistyped, the lines on either side are read apart" (
  above: Tablet,
  typo: Typo,
  below: Tablet,
) with scenarios {
  meant = each("table of 24", "table of squares from 2")
  at = Int(typo.at) % meant.size
  line = "{meant[..at]}{typo.letter}{meant[at + Int(not typo.is_added)..]}"

  // These would make it two lines, a comment, or something that may be meant as a row.
  if typo.letter is '\n' | '\r' | '=' or line.starts_with("#") { return }

  first = "{text_of(above)}table of 29\nx 8 = 3,5?\n"

  // This begins with a blank line, since a byte order mark is dropped at the start of a file.
  second = "\n{line}\nx 6 = 2,?4\n{text_of(below)}"
  with_tool(() => {
    expect copy_of(first + second) == copy_of(first) + copy_of(second)
  })
}

test "a mistyped row that has its = changes no other line" (above: Tablet, below: Tablet)
    with scenarios {
  line = each("x 3 = 1;15", "y 3 = 1,15", "Square 3 = 9", "=")
  (first, second) = (text_of(above), text_of(below))
  with_tool(() => {
    var expected = copy_of(first + second).lines().map(it => "{it}\n")
    expected.insert(above.size, "{line}  # not understood\n")
    expect copy_of("{first}{line}\n{second}") == expected.join("")
  })
}
