// What a table's order says about its rows.
import server/scenarios { run_command }
import ../main { with_tool }
import ./expecting { expect_copy, expect_report }

test "the order rules out restorations, but only in a table" with scenarios {
  input = """
    table of 25
    x 6 = 2,30
    x 7 = 2,5?
    x ? = 3,?
    x 9 = 3,45
    x ? = 4,?
    x 1? = ?,?5
    x 15 = 6,15
    end
    25 x ? = 3,?
    """
  expect_report(input, 0, """
    line 1: table of 25
    line 2: right: 25 x 6 = 2,30
    line 3: restored: 25 x 7 = 2,5?
      25 x 7 = 2,5[5]
    line 4: restored: 25 x ? = 3,?
      25 x [8] = 3,[20]
      ruled out by the order: 9
      2 restorations in all
    line 5: right: 25 x 9 = 3,45
    line 6: restored: 25 x ? = 4,?
      25 x [10] = 4,[10]
      25 x [11] = 4,[35]
      2 restorations in all
    line 7: restored: 25 x 1? = ?,?5
      25 x 1[1] = [4,3]5
      25 x 1[3] = [5,2]5
      ruled out by the order: 15 17 19
      5 restorations in all
    line 8: right: 25 x 15 = 6,15
    line 10: restored: 25 x ? = 3,?
      25 x [8] = 3,[20]
      25 x [9] = 3,[45]
      2 restorations in all
    8 rows: 3 right, 5 restored, 0 wrong
    """)
}

test "the order begins at the `from` number" with scenarios {
  input = """
    table of reciprocals from 2
    reciprocal 48 = 1,15
    reciprocal ? = 1,?
    reciprocal 54 = 1,6,40
    reciprocal 1 = 1
    reciprocal 1,4 = 56,15
    reciprocal 1,21 = 44,?,40

    table of reciprocals
    reciprocal 1,21 = 44,26,40
    reciprocal 2 = 30
    """
  expect_report(input, 0, """
    line 1: table of reciprocals from 2
    line 2: right: reciprocal 48 = 1,15
    line 3: restored: reciprocal ? = 1,?
      reciprocal [50] = 1,[12]
      ruled out by the order: 36 40 45 48
      5 restorations in all
    line 4: right: reciprocal 54 = 1,6,40
    line 5: right: reciprocal 1 = 1
    line 6: right: reciprocal 1,4 = 56,15
    line 7: restored: reciprocal 1,21 = 44,?,40
      reciprocal 1,21 = 44,[26],40
    line 9: table of reciprocals
    line 10: right: reciprocal 1,21 = 44,26,40
    line 11: right: reciprocal 2 = 30
    8 rows: 6 right, 2 restored, 0 wrong
    """)
}

test "a 1 in a table's last row counts as sixty" with scenarios {
  input = """
    table of squares
    square 1 = 1
    square 58 = 56,4
    square 59 = 58,1
    square 1,0 = 1,0,0

    table of squares
    square 5 = 25
    square ? = ?
    end
    """
  expect_report(input, 0, """
    line 1: table of squares
    line 2: right: square 1 = 1
    line 3: right: square 58 = 56,4
    line 4: right: square 59 = 58,1
    line 5: right: square 1 = 1
    line 7: table of squares
    line 8: right: square 5 = 25
    line 9: restored: square ? = ?
      square [6] = [36]
      square [7] = [49]
      square [30] = [15]
      square [1] = [1]
      ruled out by the order: 2 3 4 5
      8 restorations in all
    6 rows: 5 right, 1 restored, 0 wrong
    """)
}

test "only a 1 counts as sixty, and only in the last row" with scenarios {
  input = """
    table of squares
    square 58 = 56,4
    square 59 = 58,1
    square 1 = 1
    square 2 = 4
    square 3 = 9
    table of reciprocals from 2
    reciprocal 3 = 20
    reciprocal 4 = 15
    reciprocal 2 = 30
    table of 25
    x 50 = 20,50
    x ? = 25
    """
  expect_copy(input, 1, """
    table of squares
    square 58 = 56,4  # out of order
    square 59 = 58,1  # out of order
    square 1 = 1
    square 2 = 4
    square 3 = 9
    table of reciprocals from 2
    reciprocal 3 = 20
    reciprocal 4 = 15
    reciprocal 2 = 30  # out of order
    table of 25
    x 50 = 20,50
    x [1] = 25
    """)
}

test "the last row is the last that's understood, even if it's wrong" with scenarios {
  start = "table of squares from 1\nsquare 59 = 58,1\nsquare 1 = 1\n"
  with_tool(() => {
    expect run_command("check", input: "{start}square 2 = 4;0\n").stdout
      .ends_with("2 right, 0 restored, 0 wrong, 1 not understood\n")
    expect run_command("check", input: "{start}square 2 = 5\n").stdout
      .ends_with("2 right, 0 restored, 1 wrong; 2 out of order\n")
  })
}

test "a row that some best arrangement leaves out is out of order" with scenarios {
  input = """
    table of squares
    square 11 = 2,1
    square 13 = 2,49
    square 12 = 2,24
    square 1? = 3,?
    square 1? = 3,?
    square 16 = 4,16
    square ? = 1,?
    square 18 = 5,24
    """
  expect_report(input, 1, """
    line 1: table of squares
    line 2: right: square 11 = 2,1
    line 3: right: square 13 = 2,49
      out of order
    line 4: right: square 12 = 2,24
      out of order
    line 5: restored: square 1? = 3,?
      square 1[4] = 3,[16]
      ruled out by the order: 15
      2 restorations in all
    line 6: restored: square 1? = 3,?
      square 1[5] = 3,[45]
      ruled out by the order: 14
      2 restorations in all
    line 7: right: square 16 = 4,16
    line 8: restored: square ? = 1,?
      square [8] = 1,[4]
      square [9] = 1,[21]
      square [10] = 1,[40]
      3 restorations in all
      out of order
    line 9: right: square 18 = 5,24
    8 rows: 5 right, 3 restored, 0 wrong; 3 out of order
    """)
}

test "lines that aren't understood outrank rows that are out of order" with scenarios {
  input = """
    x 2 = 50
    table of 25
    x 2 = 50
    square 3 = 9
    25 x 3 = 1,15
    x 2 = 50
    table of ?,?,?
    x 4 = 1,40
    square 3 = 9
    end
    table of squares from ?
    """
  expected = """
    line 2: table of 25
    line 3: right: 25 x 2 = 50
      out of order
    line 6: right: 25 x 2 = 50
      out of order
    line 9: right: square 3 = 9
    10 rows: 3 right, 0 restored, 0 wrong, 7 not understood; 2 out of order
    """
  with_tool(() => {
    result = run_command("check", input: input)
    expect result.exit_code == 2 and result.stdout == "{expected}\n"
    expect result.stderr.contains("line 7: the head number has more than 3,600 fillings")
  })
}

test "a wrong row takes no part in the order, and has no slip in its head number" with scenarios {
  input = """
    table of 25
    x 7 = 3,2
    table of reciprocals from 2
    reciprocal 6 = 10
    reciprocal 7 = 8,34,17
    reciprocal ? = 7,30
    """
  expect_report(input, 1, """
    line 1: table of 25
    line 2: wrong: 25 x 7 = 3,2
      no single slip explains it
      working:
                       25
        times           7
        columns       175
        carries    2
        answer     2   55
        tablet     3    2
                   ^    ^
    line 3: table of reciprocals from 2
    line 4: right: reciprocal 6 = 10
    line 5: wrong: reciprocal 7 = 8,34,17
      perhaps it's an approximation: the endless reciprocal of 7, cut short
      working:
        7 has no factor 2, 3 or 5, so there's no exact reciprocal
        as a check, 7 x the tablet's 8,34,17 makes 59,59,59
    line 6: restored: reciprocal ? = 7,30
      reciprocal [8] = 7,30
    4 rows: 1 right, 1 restored, 2 wrong
    """)
}
