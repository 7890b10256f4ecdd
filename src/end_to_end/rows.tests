// The report on rows that are checked alone, and are right or restored.
import server/scenarios { CommandResult, run_command }
import ../main { with_tool }
import ./expecting { expect_report }

test "a true row is right, whatever the size of its numbers" with scenarios {
  input = "# obverse\r\n1,15 x 48 = 1,0,0\r\n\r\nsquare 30 = 15\r\nreciprocal 8 = 7,30"
  stdout = """
    line 2: right: 1,15 x 48 = 1
    line 4: right: square 30 = 15
    line 5: right: reciprocal 8 = 7,30
    3 rows: 3 right, 0 restored, 0 wrong

    """
  with_tool(() => {
    expect run_command(each("check", "check -"), input: input) == CommandResult { stdout }
  })
}

test "every restoration is listed, with what was lost in brackets" with scenarios {
  input = """
    1,?5 x 7 = 9,5?
    square 1,?,?,? = 1,59,?,?,38,1,40
    reciprocal ?,?1 = 4?,?,40
    ? x 6 = 2,?4
    """
  stdout = """
    line 1: restored: 1,?5 x 7 = 9,5?
      1,[2]5 x 7 = 9,5[5]
    line 2: restored: square 1,?,?,? = 1,59,?,?,38,1,40
      square 1,[24,42,10] = 1,59,[34,33],38,1,40
      square 1,[24,51,10] = 1,59,[59,59],38,1,40
      2 restorations in all
    line 3: restored: reciprocal ?,?1 = 4?,?,40
      reciprocal [1,2]1 = 4[4,26],40
    line 4: restored: ? x 6 = 2,?4
      [24] x 6 = 2,[2]4
      [29] x 6 = 2,[5]4
      2 restorations in all
    4 rows: 0 right, 4 restored, 0 wrong

    """
  with_tool(() => {
    expect run_command("check", input: input) == CommandResult { stdout }
  })
}

test "a lost factor is restored, even with one more gap in the row" with scenarios {
  input = """
    ?,?,?,?,?,?,?,?,? x ?,1,6,23,32,20,44,26,40 = 38,6,38,33,10,40,39,4,13,40,51,1,43,42,13,20
    39,?,17,35,8,38,31,6,40 x ?,?,?,?,?,?,?,?,? = 1
    1,?3,21,9,44,4,27,50,48,2,48,45 x ?,?,?,?,?,?,?,?,?,?,? = 1
    ?,?,?,?,?,?,? x 9,36,39,1,24,22,30 = ?,4,58,14,24,26,37,2,48,8,5,9,22,30
    """
  rows = input.lines()
  expect_report(input, 0, """
    line 1: restored: {rows[0]}
      [58,36,14,55,51,56,44,42,18] x [39],1,6,23,32,20,44,26,40 = 38,6,38,33,10,40,39,4,13,40,51,1,43,42,13,20
    line 2: restored: {rows[1]}
      39,[57],17,35,8,38,31,6,40 x [1,30,6,5,50,41,0,56,15] = 1
    line 3: restored: {rows[2]}
      1,[0]3,21,9,44,4,27,50,48,2,48,45 x [56,49,29,0,38,57,26,54,48,53,20] = 1
    line 4: restored: {rows[3]}
      [56,42,13,30,12,2,33] x 9,36,39,1,24,22,30 = [9],4,58,14,24,26,37,2,48,8,5,9,22,30
    4 rows: 0 right, 4 restored, 0 wrong
    """)
}

// They come in the search's order, which here goes by the factor's last places.
test "all of a lost factor's restorations are listed" with scenarios {
  (factor, end) = ("4,40,55,58,1,28,53,20", "6,50,23,1,49,21,3,34,49,59,10,37,2,13,20")
  expect_report("?,?,?,?,?,?,?,? x {factor} = ?,{end}", 0, """
    line 1: restored: ?,?,?,?,?,?,?,? x {factor} = ?,{end}
      [52,43,6,58,10,6,44,31] x {factor} = [4],{end}
      [27,5,22,54,25,6,44,31] x {factor} = [2],{end}
      [39,54,14,56,17,36,44,31] x {factor} = [3],{end}
      [14,16,30,52,32,36,44,31] x {factor} = [1],{end}
      4 restorations in all
    1 row: 0 right, 1 restored, 0 wrong
    """)
}
