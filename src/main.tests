// These tests run the real main on a simulated machine.
import server/scenarios { CommandResult, run_command, write_file }
import ./end_to_end/expecting { expect_copy, expect_report }
import ./helpers { hide_brackets }
import ./row { without_comment }

pub fn with_tool(scene: fn()) { scenarios.run(main, autostart: false, scene) }

test "multiply and square" with scenarios {
  with_tool(() => {
    expect run_command("multiply 1,15 12") == CommandResult { stdout: "15\n" }
    expect run_command("square 1,25") == CommandResult { stdout: "2,0,25\n" }
  })
}

test "a reciprocal is exact, or there's none" with scenarios {
  with_tool(() => {
    expect run_command("reciprocal 1,21") == CommandResult { stdout: "44,26,40\n" }
    expect run_command("reciprocal 1,24") == CommandResult {
      exit_code: 1,
      stderr: "sixty: 1,24 has no exact reciprocal, because of its factor 7\n",
    }
  })
}

test "--working shows the steps first" with scenarios {
  with_tool(() => {
    expect run_command("reciprocal --working 4").stdout
      == " 4 x 15 = 1   factors so far: 15\n1 is reached, so the reciprocal is 15\n15\n"
    expect run_command("multiply -w 2 3").stdout.ends_with("answer   6\n6\n")
  })
}

test "a bad command line exits with 2" with scenarios {
  with_tool(() => {
    expect run_command("square 1,?")
      == CommandResult { exit_code: 2, stderr: "sixty: \"1,?\" has a gap\n" }
    expect run_command("multiply 2 0")
      == CommandResult { exit_code: 2, stderr: "sixty: \"0\" has only empty places\n" }
    expect run_command("multiply 2").exit_code == 2
  })
}

test "a comment ends at a carriage return" with scenarios {
  with_tool(() => {
    result = run_command("check", input: "# obverse\r2 x 3 = 7\r")
    expect result.exit_code == 1 and result.stdout.starts_with("line 2: wrong: 2 x 3 = 7\n")
  })
}

test "a line that isn't understood exits with 2, and the rest are still checked" with scenarios {
  with_tool(() => {
    expect run_command("check", input: "2 + 2 = 4\n2 x 1;30 = 3\n2 x 3 = 6\n") == CommandResult {
      exit_code: 2,
      stdout: "line 3: right: 2 x 3 = 6\n3 rows: 1 right, 0 restored, 0 wrong, 2 not understood\n",
      stderr: "sixty: line 1: expected A x B = C, square A = B or reciprocal A = B\n"
        + "sixty: line 2: \"1;30\" has a point, but only commas go between places\n",
    }

    expect run_command("check lost")
      == CommandResult { exit_code: 2, stderr: "sixty: \"lost\": no such file or folder\n" }
  })
}

table Sample | line: Str {
  right      | "2 x 3 = 6"
  restored   | "2 x ? = 6"
  wrong      | "2 x 3 = 7"
  unclear    | "2 x 3"
  blank      | "# edge"
}

type Samples = List<Sample> where it.size <= 12

test "the tally and the exit code follow from the rows" (samples: Samples) with scenarios {
  (right, restored, wrong, unclear) = (
    samples.count(it => it is :right),
    samples.count(it => it is :restored),
    samples.count(it => it is :wrong),
    samples.count(it => it is :unclear),
  )
  rows = right + restored + wrong + unclear
  noun = if rows == 1 { "row" } else { "rows" }
  var tally = "{rows} {noun}: {right} right, {restored} restored, {wrong} wrong"
  if unclear > 0 { tally.add(", {unclear} not understood") }
  with_tool(() => {
    result = run_command("check", input: samples.map(it => it.line).join("\n"))
    expect result.stdout.lines().last() == tally
    expect result.exit_code == if unclear > 0 { 2 } else if wrong > 0 { 1 } else { 0 }
    for at, sample in samples {
      if sample is :unclear | :blank { continue }
      expect result.stdout.contains("line {at + 1}: {sample.name}: {sample.line}\n")
    }
  })
}

test "the report is the same whichever way the lines end" (samples: Samples) with scenarios {
  lines = samples.flat_map(it => if it is :blank { [it.line, ""] } else { [it.line, it.line] })
  ending = each("\r\n", "\r")
  with_tool(() => {
    expect run_command("check", input: lines.join(ending))
      == run_command("check", input: lines.join("\n"))
  })
}

test "a table runs to the next heading, an end, or the end of the input" with scenarios {
  input = """
    table of 25  # obverse
    x 2 = 50

    x 3 = 1,1?
    table of squares
    square 3 = 9
    end  # of the obverse
    2 x 3 = 6
    table of 7
    table of reciprocals from 2
    reciprocal 2 = 30
    """
  stdout = """
    line 1: table of 25
    line 2: right: 25 x 2 = 50
    line 4: restored: 25 x 3 = 1,1?
      25 x 3 = 1,1[5]
    line 5: table of squares
    line 6: right: square 3 = 9
    line 8: right: 2 x 3 = 6
    line 9: table of 7
    line 10: table of reciprocals from 2
    line 11: right: reciprocal 2 = 30
    5 rows: 4 right, 1 restored, 0 wrong

    """
  with_tool(() => {
    expect run_command("check", input: input) == CommandResult { stdout }
  })
}

test "a bad heading ends a table, and so does a bad line that has no =" with scenarios {
  input = """
    table of 25
    25 x 2 = 50
    x 3 = 1,15
    end of table
    x 4 = 1,40
    table of 25
    table of cubes
    x 4 = 1,40
    table of 25
    table of 24 = 1
    table of cubes
    end
    """
  stdout = """
    line 1: table of 25
    line 3: right: 25 x 3 = 1,15
    line 6: table of 25
    line 9: table of 25
    9 rows: 1 right, 0 restored, 0 wrong, 8 not understood

    """
  stderr = """
    sixty: line 2: expected x B = C in this table
    sixty: line 4: expected x B = C in this table; this line ends the table above it
    sixty: line 5: x B = C needs a heading above it, such as table of 25
    sixty: line 7: expected table of N, table of squares or table of reciprocals; this line ends the table above it
    sixty: line 8: x B = C needs a heading above it, such as table of 25
    sixty: line 10: "24 = 1" has a place that isn't 0 to 59, ?, or half legible as in 4? and ?5; this line ends the table above it
    sixty: line 11: expected table of N, table of squares or table of reciprocals
    sixty: line 12: there's no table to end

    """
  with_tool(() => {
    expect run_command("check", input: input) == CommandResult { exit_code: 2, stdout, stderr }
  })
}

test "a mistyped heading ends the table before it" with scenarios {
  input = """
    table of 25
    x 2 = 50
    x 3 = 1;15
    x 4 = 1,?
    Table of 24
    x 5 = 2,?
    table of squares
    square 9 = 1,21
    tabel of squares
    square 2 = ?
    """
  stdout = """
    line 1: table of 25
    line 2: right: 25 x 2 = 50
    line 4: restored: 25 x 4 = 1,?
      25 x 4 = 1,[40]
    line 7: table of squares
    line 8: right: square 9 = 1,21
    line 10: restored: square 2 = ?
      square 2 = [4]
    8 rows: 2 right, 2 restored, 0 wrong, 4 not understood

    """
  stderr = """
    sixty: line 3: "1;15" has a point, but only commas go between places
    sixty: line 5: expected x B = C in this table; this line ends the table above it
    sixty: line 6: x B = C needs a heading above it, such as table of 25
    sixty: line 9: expected square A = B in this table; this line ends the table above it

    """
  with_tool(() => {
    expect run_command("check", input: input) == CommandResult { exit_code: 2, stdout, stderr }
  })
}

test "no row is filled from the table before a mistyped heading" with scenarios {
  heading = each("Table of 24", "tabel of 24", "\u{feff}table of 24")
  with_tool(() => {
    result = run_command("check --clean", input: "table of 25\n{heading} # a = b\nx 3 = 1,?\n")
    expect result.stdout
      == "table of 25\n{heading}  # not understood  # a = b\nx 3 = 1,?  # not understood\n"
  })
}

test "the order rules out restorations, but only in a table" with scenarios {
  input = """
    table of 25
    x 6 = 2,30
    x 7 = 2,5?
    x ? = 3,?
    x 9 = 3,45
    x ? = 4,?
    x 1? = ?,?5
    x 15 = 6,15
    end
    25 x ? = 3,?
    """
  expect_report(input, 0, """
    line 1: table of 25
    line 2: right: 25 x 6 = 2,30
    line 3: restored: 25 x 7 = 2,5?
      25 x 7 = 2,5[5]
    line 4: restored: 25 x ? = 3,?
      25 x [8] = 3,[20]
      ruled out by the order: 9
      2 restorations in all
    line 5: right: 25 x 9 = 3,45
    line 6: restored: 25 x ? = 4,?
      25 x [10] = 4,[10]
      25 x [11] = 4,[35]
      2 restorations in all
    line 7: restored: 25 x 1? = ?,?5
      25 x 1[1] = [4,3]5
      25 x 1[3] = [5,2]5
      ruled out by the order: 15 17 19
      5 restorations in all
    line 8: right: 25 x 15 = 6,15
    line 10: restored: 25 x ? = 3,?
      25 x [8] = 3,[20]
      25 x [9] = 3,[45]
      2 restorations in all
    8 rows: 3 right, 5 restored, 0 wrong
    """)
}

test "the order begins at the `from` number" with scenarios {
  input = """
    table of reciprocals from 2
    reciprocal 48 = 1,15
    reciprocal ? = 1,?
    reciprocal 54 = 1,6,40
    reciprocal 1 = 1
    reciprocal 1,4 = 56,15
    reciprocal 1,21 = 44,?,40

    table of reciprocals
    reciprocal 1,21 = 44,26,40
    reciprocal 2 = 30
    """
  expect_report(input, 0, """
    line 1: table of reciprocals from 2
    line 2: right: reciprocal 48 = 1,15
    line 3: restored: reciprocal ? = 1,?
      reciprocal [50] = 1,[12]
      ruled out by the order: 36 40 45 48
      5 restorations in all
    line 4: right: reciprocal 54 = 1,6,40
    line 5: right: reciprocal 1 = 1
    line 6: right: reciprocal 1,4 = 56,15
    line 7: restored: reciprocal 1,21 = 44,?,40
      reciprocal 1,21 = 44,[26],40
    line 9: table of reciprocals
    line 10: right: reciprocal 1,21 = 44,26,40
    line 11: right: reciprocal 2 = 30
    8 rows: 6 right, 2 restored, 0 wrong
    """)
}

test "a 1 in a table's last row counts as sixty" with scenarios {
  input = """
    table of squares
    square 1 = 1
    square 58 = 56,4
    square 59 = 58,1
    square 1,0 = 1,0,0

    table of squares
    square 5 = 25
    square ? = ?
    end
    """
  expect_report(input, 0, """
    line 1: table of squares
    line 2: right: square 1 = 1
    line 3: right: square 58 = 56,4
    line 4: right: square 59 = 58,1
    line 5: right: square 1 = 1
    line 7: table of squares
    line 8: right: square 5 = 25
    line 9: restored: square ? = ?
      square [6] = [36]
      square [7] = [49]
      square [30] = [15]
      square [1] = [1]
      ruled out by the order: 2 3 4 5
      8 restorations in all
    6 rows: 5 right, 1 restored, 0 wrong
    """)
}

test "a row that some best arrangement leaves out is out of order" with scenarios {
  input = """
    table of squares
    square 11 = 2,1
    square 13 = 2,49
    square 12 = 2,24
    square 1? = 3,?
    square 1? = 3,?
    square 16 = 4,16
    square ? = 1,?
    square 18 = 5,24
    """
  expect_report(input, 1, """
    line 1: table of squares
    line 2: right: square 11 = 2,1
    line 3: right: square 13 = 2,49
      out of order
    line 4: right: square 12 = 2,24
      out of order
    line 5: restored: square 1? = 3,?
      square 1[4] = 3,[16]
      ruled out by the order: 15
      2 restorations in all
    line 6: restored: square 1? = 3,?
      square 1[5] = 3,[45]
      ruled out by the order: 14
      2 restorations in all
    line 7: right: square 16 = 4,16
    line 8: restored: square ? = 1,?
      square [8] = 1,[4]
      square [9] = 1,[21]
      square [10] = 1,[40]
      3 restorations in all
      out of order
    line 9: right: square 18 = 5,24
    8 rows: 5 right, 3 restored, 0 wrong; 3 out of order
    """)
}

test "lines that aren't understood outrank rows that are out of order" with scenarios {
  input = """
    x 2 = 50
    table of 25
    x 2 = 50
    square 3 = 9
    25 x 3 = 1,15
    x 2 = 50
    table of ?,?,?
    x 4 = 1,40
    square 3 = 9
    end
    table of squares from ?
    """
  expected = """
    line 2: table of 25
    line 3: right: 25 x 2 = 50
      out of order
    line 6: right: 25 x 2 = 50
      out of order
    line 9: right: square 3 = 9
    10 rows: 3 right, 0 restored, 0 wrong, 7 not understood; 2 out of order
    """
  with_tool(() => {
    result = run_command("check", input: input)
    expect result.exit_code == 2 and result.stdout == "{expected}\n"
    expect result.stderr.contains("line 7: the head number has more than 3,600 fillings")
  })
}

test "a wrong row takes no part in the order, and has no slip in its head number" with scenarios {
  input = """
    table of 25
    x 7 = 3,2
    table of reciprocals from 2
    reciprocal 6 = 10
    reciprocal 7 = 8,34,17
    reciprocal ? = 7,30
    """
  expect_report(input, 1, """
    line 1: table of 25
    line 2: wrong: 25 x 7 = 3,2
      no single slip explains it
      working:
                       25
        times           7
        columns       175
        carries    2
        answer     2   55
        tablet     3    2
                   ^    ^
    line 3: table of reciprocals from 2
    line 4: right: reciprocal 6 = 10
    line 5: wrong: reciprocal 7 = 8,34,17
      perhaps it's an approximation: the endless reciprocal of 7, cut short
      working:
        7 has no factor 2, 3 or 5, so there's no exact reciprocal
        as a check, 7 x the tablet's 8,34,17 makes 59,59,59
    line 6: restored: reciprocal ? = 7,30
      reciprocal [8] = 7,30
    4 rows: 1 right, 1 restored, 2 wrong
    """)
}

test "a damaged head number is found from the rows, even if one is wrong" with scenarios {
  input = """
    # The top is broken off, and one answer is miscopied.
    table of ?,?
    x 2 = ?,24
    x 3 = 21,?
    x 4 = 28,44
    x ? = 36
    x 6 = 4?,12
    """
  expect_report(input, 1, """
    line 2: table of ?,?
      head number [7,12]
    line 3: restored: 7,12 x 2 = ?,24
      7,12 x 2 = [14],24
    line 4: restored: 7,12 x 3 = 21,?
      7,12 x 3 = 21,[36]
    line 5: wrong: 7,12 x 4 = 28,44
      perhaps a place was miscopied in 28,44: 7,12 x 4 = 28,48
      working:
                  7  12
        times         4
        columns  28  48
        answer   28  48
        tablet   28  44
                      ^
    line 6: restored: 7,12 x ? = 36
      7,12 x [5] = 36
    line 7: restored: 7,12 x 6 = 4?,12
      7,12 x 6 = 4[3],12
    5 rows: 0 right, 4 restored, 1 wrong
    """)
}

test "if head numbers tie, each row is checked alone" with scenarios {
  input = """
    table of 2?
    x 6 = 2,?4
    x 12 = ?,48
    """
  expect_report(input, 0, """
    line 1: table of 2?
      head number 2[4]
      head number 2[9]
      the head number isn't settled, so each row is checked alone
    line 2: restored: 2? x 6 = 2,?4
      2[4] x 6 = 2,[2]4
      2[9] x 6 = 2,[5]4
      2 restorations in all
    line 3: restored: 2? x 12 = ?,48
      2[4] x 12 = [4],48
      2[9] x 12 = [5],48
      2 restorations in all
    2 rows: 0 right, 2 restored, 0 wrong
    """)
}

test "a table is inconsistent if its rows need different head numbers" with scenarios {
  expect_report("table of 2?\nx 6 = 2,24\nx 7 = 2,55\n", 1, """
    line 1: table of 2?
      head number 2[4]
      head number 2[5]
      the head number isn't settled, so each row is checked alone
      inconsistent: no head number makes every row true and in order
    line 2: restored: 2? x 6 = 2,24
      2[4] x 6 = 2,24
    line 3: restored: 2? x 7 = 2,55
      2[5] x 7 = 2,55
    2 rows: 0 right, 2 restored, 0 wrong; 1 inconsistent table
    """)
}

test "inconsistent tables are counted after the rows that are out of order" with scenarios {
  input = """
    table of 2?
    x 12 = ?,48
    x 6 = 2,?4
    table of 3?
    x 2 = 1,2
    x 3 = 1,36
    table of 25
    x 3 = 1,15
    x 2 = 50
    """
  expect_report(input, 1, """
    line 1: table of 2?
      head number 2[4]
      head number 2[9]
      the head number isn't settled, so each row is checked alone
      inconsistent: no head number makes every row true and in order
    line 2: restored: 2? x 12 = ?,48
      2[4] x 12 = [4],48
      2[9] x 12 = [5],48
      2 restorations in all
    line 3: restored: 2? x 6 = 2,?4
      2[4] x 6 = 2,[2]4
      2[9] x 6 = 2,[5]4
      2 restorations in all
    line 4: table of 3?
      head number 3[1]
      head number 3[2]
      the head number isn't settled, so each row is checked alone
      inconsistent: no head number makes every row true and in order
    line 5: restored: 3? x 2 = 1,2
      3[1] x 2 = 1,2
    line 6: restored: 3? x 3 = 1,36
      3[2] x 3 = 1,36
    line 7: table of 25
    line 8: right: 25 x 3 = 1,15
      out of order
    line 9: right: 25 x 2 = 50
      out of order
    6 rows: 2 right, 4 restored, 0 wrong; 2 out of order; 2 inconsistent tables
    """)
}

test "the order can settle a head number" with scenarios {
  input = """
    table of 2?
    x 6 = 2,?4
    x ? = 3,?
    x 8 = 3,?2
    """
  expect_report(input, 0, """
    line 1: table of 2?
      head number 2[9]
    line 2: restored: 29 x 6 = 2,?4
      29 x 6 = 2,[5]4
    line 3: restored: 29 x ? = 3,?
      29 x [7] = 3,[23]
      ruled out by the order: 8
      2 restorations in all
    line 4: restored: 29 x 8 = 3,?2
      29 x 8 = 3,[5]2
    3 rows: 0 right, 3 restored, 0 wrong
    """)
}

// A true row from the table of 24 or of 29, whose answer has two places.
data TimesRow { is_of_29: Bool, times: Times, lost: Lost }
type Times = Int where 6 <= it <= 9
type Lost = nothing | running_number | last_place | both
type TimesRows = List<TimesRow> where it.size <= 5

// Writes head x times with this row's gaps.
fn TimesRow.text_for(self, head: Int, times: Int) -> Text {
  (high, low) = (head * times / 60, head * times % 60)
  running = if @lost is :running_number | :both { "?" } else { "{times}" }
  last = if @lost is :last_place | :both and low != 0 { "?" } else { "{low}" }
  "x {running} = {high},{last}"
}

fn TimesRow.text(self) -> Text {
  @text_for(if @is_of_29 { 29 } else { 24 }, @times)
}

// Gives each row in turn the least running number that makes it true and in order. None of them
// can be 1 or sixty, whose answers have one place.
fn takes_every_row(head: Int, rows: [TimesRow]) -> Bool {
  var times = 0
  for row in rows {
    times += 1
    while times < 60 and row.text_for(head, times) != row.text() { times += 1 }
  }

  times < 60
}

test "a table exits with 0 just if one head number takes all its rows in order" (rows: TimesRows)
    with scenarios {
  (written, least, most) = each(("24", 24, 24), ("2?", 20, 29), ("?", 1, 59))
  is_sound = List.filled_by(most - least + 1, at => least + at).any(it => takes_every_row(it, rows))
  input = "table of {written}\n{rows.map(row => row.text()).join("\n")}"
  with_tool(() => {
    for command in ["check", "check --clean"] {
      expect run_command(command, input: input).exit_code == if is_sound { 0 } else { 1 }
    }
  })
}

test "the clean copy has the gaps filled" with scenarios {
  input = """
    1,15 x 48 = 1
    square 1,25 = 2,?,25
    reciprocal ?,?1 = 4?,?,40
    """
  expect_copy(input, 0, """
    1,15 x 48 = 1
    square 1,25 = 2,[0],25
    reciprocal [1,2]1 = 4[4,26],40
    """)
}

test "the clean copy of a file keeps its comments and blank lines" with scenarios {
  input =
    "  # Obverse  \n1,15*48=1,0,0 #worn\n   \nsquare 1, 25 = 2,00,2?    # see the photograph\n"
  stdout = "# Obverse\n1,15 x 48 = 1  #worn\n\nsquare 1,25 = 2,0,2[5]  # see the photograph\n"
  with_tool(() => {
    write_file("tablet.txt", input)
    expect run_command("check --clean tablet.txt") == CommandResult { stdout }
  })
}

test "the clean copy doesn't correct a wrong row" with scenarios {
  input = """
    square 1,25 = 1,0,25
    25 x 7 = 3,? # lower edge
    reciprocal 7 = 8,34,17
    reciprocal 8 = ?,30
    """
  expect_copy(input, 1, """
    square 1,25 = 1,0,25  # wrong
    25 x 7 = 3,?  # wrong  # lower edge
    reciprocal 7 = 8,34,17  # wrong
    reciprocal 8 = [7],30
    """)
}

test "the clean copy fills a head number, and keeps its rows short" with scenarios {
  input = """
    table of 2? # top broken
    x 6 = 2,?4
    x 7 = ?,23

    x 8 = 3,52
    x 9 = 4,22
    x 10 = 4,?0
    end
    29 x 2 = 5?
    """
  expect_copy(input, 1, """
    table of 2[9]  # top broken
    x 6 = 2,[5]4
    x 7 = [3],23

    x 8 = 3,52
    x 9 = 4,22  # wrong
    x 10 = 4,[5]0
    end
    29 x 2 = 5[8]
    """)
}

test "the smallest of the tied head numbers fills the clean copy" with scenarios {
  others = [0, 1, 2, 3, 5, 6, 7, 8, 9].map(n => "  # or x 1 = 2[{n}] with head number 2[{n}]")
  expect_copy("table of 2?\nx 1 = 2?\nx 6 = 2,?4\nx 12 = ?,48", 0, """
    table of 2?  # the head number isn't settled: 2[4] or 2[9]
    x 1 = 2[4]  # with head number 2[4]{others.join("")}
    x 6 = 2,[2]4  # with head number 2[4]  # or x 6 = 2,[5]4 with head number 2[9]
    x 12 = [4],48  # with head number 2[4]  # or x 12 = [5],48 with head number 2[9]
    """)
}

test "a row that's wrong with that head number keeps its gaps" with scenarios {
  expect_copy("table of 2? # top broken\nx 6 = ?,24\nx 7 = ?,55 # worn", 1, """
    table of 2?  # the head number isn't settled: 2[4] or 2[5]  # inconsistent  # top broken
    x 6 = [2],24  # with head number 2[4]
    x 7 = ?,55  # wrong with head number 2[4]  # or x 7 = [2],55 with head number 2[5]  # worn
    """)
}

test "the clean copy notes the rows that are out of order" with scenarios {
  input = """
    table of squares
    square 11 = 2,1
    square 13 = 2,4?
    square 12 = 2,24 # squeezed in
    square 14 = ?,16
    table of reciprocals from 2
    reciprocal 54 = 1,?,40
    reciprocal 1,4 = 56,15
    """
  expect_copy(input, 1, """
    table of squares
    square 11 = 2,1
    square 13 = 2,4[9]  # out of order
    square 12 = 2,24  # out of order  # squeezed in
    square 14 = [3],16
    table of reciprocals from 2
    reciprocal 54 = 1,[6],40
    reciprocal 1,4 = 56,15
    """)
}

test "only a 1 counts as sixty, and only in the last row" with scenarios {
  input = """
    table of squares
    square 58 = 56,4
    square 59 = 58,1
    square 1 = 1
    square 2 = 4
    square 3 = 9
    table of reciprocals from 2
    reciprocal 3 = 20
    reciprocal 4 = 15
    reciprocal 2 = 30
    table of 25
    x 50 = 20,50
    x ? = 25
    """
  expect_copy(input, 1, """
    table of squares
    square 58 = 56,4  # out of order
    square 59 = 58,1  # out of order
    square 1 = 1
    square 2 = 4
    square 3 = 9
    table of reciprocals from 2
    reciprocal 3 = 20
    reciprocal 4 = 15
    reciprocal 2 = 30  # out of order
    table of 25
    x 50 = 20,50
    x [1] = 25
    """)
}

test "the last row is the last that's understood, even if it's wrong" with scenarios {
  start = "table of squares from 1\nsquare 59 = 58,1\nsquare 1 = 1\n"
  with_tool(() => {
    expect run_command("check", input: "{start}square 2 = 4;0\n").stdout
      .ends_with("2 right, 0 restored, 0 wrong, 1 not understood\n")
    expect run_command("check", input: "{start}square 2 = 5\n").stdout
      .ends_with("2 right, 0 restored, 1 wrong; 2 out of order\n")
  })
}

test "a line that isn't understood is copied in its place" with scenarios {
  input = """
    table of 25
    x 2 = 5?
      x 3  = 1;15 # as printed
    # a ruling
    x 4 = 1,?
    end
    end
    """
  expected = """
    table of 25
    x 2 = 5[0]
    x 3  = 1;15  # not understood  # as printed
    # a ruling
    x 4 = 1,[40]
    end
    end  # not understood
    """
  stderr = """
    sixty: line 3: "1;15" has a point, but only commas go between places
    sixty: line 7: there's no table to end

    """
  expect_copy(input, 2, expected, stderr)
}

test "the help names --clean" with scenarios {
  with_tool(() => {
    expect run_command(each("--help", "check --help")).stdout.contains("--clean")
  })
}

test "blank lines at the end are copied, whichever way the lines end" with scenarios {
  ending = each("\n", "\r\n", "\r")
  (input, stdout) = each(
    ("", ""),
    ("\n", "\n"),
    ("\n\n", "\n\n"),
    ("# edge", "# edge\n"),
    ("# edge\n", "# edge\n"),
    ("# edge\n ", "# edge\n\n"),
    ("table of 2\n \n\n", "table of 2\n\n\n"),
  )
  with_tool(() => {
    expect run_command("check --clean", input: input.replace("\n", ending))
      == CommandResult { stdout }
  })
}

test "CR CR LF ends just one line, in the copy as in the report" with scenarios {
  input = "# edge\r\r\n2 x 3 = 6\r\r\n"
  with_tool(() => {
    expect run_command("check", input: input).stdout.starts_with("line 2: ")
    expect run_command("check --clean", input: input).stdout == "# edge\n2 x 3 = 6\n"
  })
}

// These are spelled as in the report. Whether one is understood depends on those above it.
const tablet_lines: List<Text> = [
  "",
  "end",
  "table of 29",
  "table of 2? from 7",
  "table of squares",
  "table of cubes",
  "x 6 = 2,?4",
  "x ? = 3,?",
  "x 8 = 3,52",
  "x 9 = 4,22",
  "square 1? = 3,?",
  "square 2 = 4",
  "? x 6 = 2,?4",
  "reciprocal 7 = 8,3?",
  "2  + 2",
]

data DrawnLine { pick: u8, has_comment: Bool }
type Tablet = List<DrawnLine> where it.size <= 16

test "the clean copy keeps each line's digits and comment, and the exit code" (tablet: Tablet)
    with scenarios {
  texts = tablet.map(it => "{tablet_lines[Int(it.pick) % tablet_lines.size]}")
  var input = ""
  for at, line in tablet {
    input.add(if line.has_comment { " {texts[at]} #{at} \n" } else { " {texts[at]} \n" })
  }

  with_tool(() => {
    reported = run_command("check", input: input)
    copied = run_command("check --clean", input: input)
    expect copied.exit_code == reported.exit_code and copied.stderr == reported.stderr
    expect copied.stdout.count("\n") == tablet.size
    for at, line in copied.stdout.lines() {
      expect hide_brackets(without_comment(line)).replace("??", "?") == texts[at]
      expect line.ends_with("#{at}") == tablet[at].has_comment
      is_wrong_with_head = line.contains("  # wrong with head number ")
      expect (line.count("  # wrong") > Int(is_wrong_with_head))
        == reported.stdout.contains("line {at + 1}: wrong")
      if is_wrong_with_head { expect reported.stdout.contains("line {at + 1}: restored") }
      expect line.contains("  # not understood") == reported.stderr.contains("line {at + 1}:")
    }
  })
}

fn text_of(tablet: Tablet) -> Text {
  tablet.map(it => "{tablet_lines[Int(it.pick) % tablet_lines.size]}\n").join("")
}

fn copy_of(input: Str) -> Text { run_command("check --clean", input: input).stdout }

data Typo { at: u8, letter: Char, is_added: Bool }

test "however a heading is mistyped, the lines on either side are read apart" (
  above: Tablet,
  typo: Typo,
  below: Tablet,
) with scenarios {
  meant = each("table of 24", "table of squares from 2")
  at = Int(typo.at) % meant.size
  line = "{meant[..at]}{typo.letter}{meant[at + Int(not typo.is_added)..]}"

  // These would make it two lines, a comment, or something that may be meant as a row.
  if typo.letter is '\n' | '\r' | '=' or line.starts_with("#") { return }

  first = "{text_of(above)}table of 29\nx 8 = 3,5?\n"

  // This begins with a blank line, since a byte order mark is dropped at the start of a file.
  second = "\n{line}\nx 6 = 2,?4\n{text_of(below)}"
  with_tool(() => {
    expect copy_of(first + second) == copy_of(first) + copy_of(second)
  })
}

test "a mistyped row that has its = changes no other line" (above: Tablet, below: Tablet)
    with scenarios {
  line = each("x 3 = 1;15", "y 3 = 1,15", "Square 3 = 9", "=")
  (first, second) = (text_of(above), text_of(below))
  with_tool(() => {
    var expected = copy_of(first + second).lines().map(it => "{it}\n")
    expected.insert(above.size, "{line}  # not understood\n")
    expect copy_of("{first}{line}\n{second}") == expected.join("")
  })
}
