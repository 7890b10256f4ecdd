// Where lines and tables end, and what becomes of a line that isn't understood.
import server/scenarios { CommandResult, run_command }
import ../main { with_tool }

test "a comment ends at a carriage return" with scenarios {
  with_tool(() => {
    result = run_command("check", input: "# obverse\r2 x 3 = 7\r")
    expect result.exit_code == 1 and result.stdout.starts_with("line 2: wrong: 2 x 3 = 7\n")
  })
}

test "blank lines at the end are copied, whichever way the lines end" with scenarios {
  ending = each("\n", "\r\n", "\r")
  (input, stdout) = each(
    ("", ""),
    ("\n", "\n"),
    ("\n\n", "\n\n"),
    ("# edge", "# edge\n"),
    ("# edge\n", "# edge\n"),
    ("# edge\n ", "# edge\n\n"),
    ("table of 2\n \n\n", "table of 2\n\n\n"),
  )
  with_tool(() => {
    expect run_command("check --clean", input: input.replace("\n", ending))
      == CommandResult { stdout }
  })
}

test "tables whose lines end in CR are copied with their comments in place" with scenarios {
  input = "table of 7 # erased\r# a ruling\rtable of 7,1? from 2\r\r"
    + "x 2 = ?,24\r# edge\rend # obverse\r2 x ? = 6\r\r"
  stdout = """
    table of 7  # erased
    # a ruling
    table of 7,1[2] from 2

    x 2 = [14],24
    # edge
    end  # obverse
    2 x [3] = 6


    """
  with_tool(() => {
    expect run_command("check --clean", input: input) == CommandResult { stdout }
  })
}

test "CR CR LF ends just one line, in the copy as in the report" with scenarios {
  input = "# edge\r\r\n2 x 3 = 6\r\r\n"
  with_tool(() => {
    expect run_command("check", input: input).stdout.starts_with("line 2: ")
    expect run_command("check --clean", input: input).stdout == "# edge\n2 x 3 = 6\n"
  })
}

test "a line that isn't understood exits with 2, and the rest are still checked" with scenarios {
  with_tool(() => {
    expect run_command("check", input: "2 + 2 = 4\n2 x 1;30 = 3\n2 x 3 = 6\n") == CommandResult {
      exit_code: 2,
      stdout: "line 3: right: 2 x 3 = 6\n3 rows: 1 right, 0 restored, 0 wrong, 2 not understood\n",
      stderr: "sixty: line 1: expected A x B = C, square A = B or reciprocal A = B\n"
        + "sixty: line 2: \"1;30\" has a point, but only commas go between places\n",
    }

    expect run_command("check lost")
      == CommandResult { exit_code: 2, stderr: "sixty: \"lost\": no such file or folder\n" }
  })
}

test "a table runs to the next heading, an end, or the end of the input" with scenarios {
  input = """
    table of 25  # obverse
    x 2 = 50

    x 3 = 1,1?
    table of squares
    square 3 = 9
    end  # of the obverse
    2 x 3 = 6
    table of 7
    table of reciprocals from 2
    reciprocal 2 = 30
    """
  stdout = """
    line 1: table of 25
    line 2: right: 25 x 2 = 50
    line 4: restored: 25 x 3 = 1,1?
      25 x 3 = 1,1[5]
    line 5: table of squares
    line 6: right: square 3 = 9
    line 8: right: 2 x 3 = 6
    line 9: table of 7
    line 10: table of reciprocals from 2
    line 11: right: reciprocal 2 = 30
    5 rows: 4 right, 1 restored, 0 wrong

    """
  with_tool(() => {
    expect run_command("check", input: input) == CommandResult { stdout }
  })
}

test "a bad heading ends a table, and so does a bad line that has no =" with scenarios {
  input = """
    table of 25
    25 x 2 = 50
    x 3 = 1,15
    end of table
    x 4 = 1,40
    table of 25
    table of cubes
    x 4 = 1,40
    table of 25
    table of 24 = 1
    table of cubes
    end
    """
  stdout = """
    line 1: table of 25
    line 3: right: 25 x 3 = 1,15
    line 6: table of 25
    line 9: table of 25
    9 rows: 1 right, 0 restored, 0 wrong, 8 not understood

    """
  stderr = """
    sixty: line 2: expected x B = C in this table
    sixty: line 4: expected x B = C in this table; this line ends the table above it
    sixty: line 5: x B = C needs a heading above it, such as table of 25
    sixty: line 7: expected table of N, table of squares or table of reciprocals; this line ends the table above it
    sixty: line 8: x B = C needs a heading above it, such as table of 25
    sixty: line 10: "24 = 1" has a place that isn't 0 to 59, ?, or half legible as in 4? and ?5; this line ends the table above it
    sixty: line 11: expected table of N, table of squares or table of reciprocals
    sixty: line 12: there's no table to end

    """
  with_tool(() => {
    expect run_command("check", input: input) == CommandResult { exit_code: 2, stdout, stderr }
  })
}

test "a mistyped heading ends the table before it" with scenarios {
  input = """
    table of 25
    x 2 = 50
    x 3 = 1;15
    x 4 = 1,?
    Table of 24
    x 5 = 2,?
    table of squares
    square 9 = 1,21
    tabel of squares
    square 2 = ?
    """
  stdout = """
    line 1: table of 25
    line 2: right: 25 x 2 = 50
    line 4: restored: 25 x 4 = 1,?
      25 x 4 = 1,[40]
    line 7: table of squares
    line 8: right: square 9 = 1,21
    line 10: restored: square 2 = ?
      square 2 = [4]
    8 rows: 2 right, 2 restored, 0 wrong, 4 not understood

    """
  stderr = """
    sixty: line 3: "1;15" has a point, but only commas go between places
    sixty: line 5: expected x B = C in this table; this line ends the table above it
    sixty: line 6: x B = C needs a heading above it, such as table of 25
    sixty: line 9: expected square A = B in this table; this line ends the table above it

    """
  with_tool(() => {
    expect run_command("check", input: input) == CommandResult { exit_code: 2, stdout, stderr }
  })
}

test "no row is filled from the table before a mistyped heading" with scenarios {
  heading = each("Table of 24", "tabel of 24", "\u{feff}table of 24")
  with_tool(() => {
    result = run_command("check --clean", input: "table of 25\n{heading} # a = b\nx 3 = 1,?\n")
    expect result.stdout
      == "table of 25\n{heading}  # not understood  # a = b\nx 3 = 1,?  # not understood\n"
  })
}
