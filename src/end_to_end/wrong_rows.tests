// The report on wrong rows: their causes, and the working.
import server/scenarios { CommandResult, run_command, write_file }
import ../main { with_tool }
import ./expecting { expect_report }

// Checks the table whose rows the report quotes.
fn expect_wrong_rows(expected: Str) {
  input = expected.lines().filter_map(line => line.cut_text(": wrong: ").1).join("\n")
  expect_report(input, 1, expected)
}

test "a wrong row exits with 1" with scenarios {
  row = each("7 x 8 = 54", "square 1,25 = 2,25", "reciprocal 7 = 8,34,17")
  with_tool(() => {
    write_file("table", row)
    result = run_command("check table")
    expect result.exit_code == 1 and result.stdout.starts_with("line 1: wrong: {row}\n")
  })
}

test "a wrong row gets its likely causes, and the working" with scenarios {
  input = "1,1 x 7 = 7,0,7\n?7 x 2 = 35\n?,1 x 2 = 7,7,7,7,7\n"
  stdout = """
    line 1: wrong: 1,1 x 7 = 7,0,7
      perhaps an empty place was omitted from 1,1: 1,0,1 x 7 = 7,0,7
      perhaps an empty place was added to 7,0,7: 1,1 x 7 = 7,7
      working:
                    1  1
        times          7
        columns     7  7
        answer      7  7
        tablet   7  0  7
                 ^  ^
    line 2: wrong: ?7 x 2 = 35
      perhaps a place was miscopied in 35: 7 x 2 = 14 (among other readings)
      perhaps a place was miscopied in 2: 7 x 5 = 35
      perhaps a place was omitted from ?7: 17,30 x 2 = 35
      no filling of the gaps makes it true, so this is the working for the first suggestion:
                  7
        times     2
        columns  14
        answer   14
        tablet   35
                  ^
    line 3: wrong: ?,1 x 2 = 7,7,7,7,7
      no single slip explains it
      no filling of the gaps makes it true
    3 rows: 0 right, 0 restored, 3 wrong

    """
  with_tool(() => {
    expect run_command("check", input: input) == CommandResult { exit_code: 1, stdout }
  })
}

test "each slip in calculating is put into words" with scenarios {
  (row, words) = each(
    (
      "square 1,25 = 1,0,25",
      "a carry of 1 out of column 2 from the right was lost: square 1,25 = 2,0,25",
    ),
    (
      "square 1,0,1 = 1,2,1",
      "all the empty places were omitted from 1,2,1: square 1,0,1 = 1,0,2,0,1",
    ),
    ("reciprocal 2,8 = 28", "28 was cut short: reciprocal 2,8 = 28,7,30"),
    ("reciprocal 7 = 8,34,17", "it's an approximation: the endless reciprocal of 7, cut short"),
    ("reciprocal 7 = 8,35", "it's an approximation: the endless reciprocal of 7, rounded up"),
  )
  with_tool(() => {
    expect run_command("check", input: row).stdout
      .starts_with("line 1: wrong: {row}\n  perhaps {words}\n")
  })
}

test "places that are split, swapped, repeated or run together are put into words" with scenarios {
  input = """
    reciprocal 1,21 = 40,4,26,40
    reciprocal 1,21 = 44,40,26
    reciprocal 1,21 = 44,26,26,40
    4,1 x 5 = 25
    """
  expect_report(input, 1, """
    line 1: wrong: reciprocal 1,21 = 40,4,26,40
      perhaps one place's tens and units were written as two places in 40,4,26,40: reciprocal 1,21 = 44,26,40
      working:
         1,21 x 20 = 27     factors so far: 20
           27 x 20 = 9      factors so far: 6,40
            9 x 20 = 3      factors so far: 2,13,20
            3 x 20 = 1      factors so far: 44,26,40
        1 is reached, so the reciprocal is 44,26,40
        as a check, 1,21 x the tablet's 40,4,26,40 makes 54,6
    line 2: wrong: reciprocal 1,21 = 44,40,26
      perhaps two places were swapped in 44,40,26: reciprocal 1,21 = 44,26,40
      working:
         1,21 x 20 = 27     factors so far: 20
           27 x 20 = 9      factors so far: 6,40
            9 x 20 = 3      factors so far: 2,13,20
            3 x 20 = 1      factors so far: 44,26,40
        1 is reached, so the reciprocal is 44,26,40
        as a check, 1,21 x the tablet's 44,40,26 makes 1,0,18,35,6
    line 3: wrong: reciprocal 1,21 = 44,26,26,40
      perhaps a place was written twice in 44,26,26,40: reciprocal 1,21 = 44,26,40
      working:
         1,21 x 20 = 27     factors so far: 20
           27 x 20 = 9      factors so far: 6,40
            9 x 20 = 3      factors so far: 2,13,20
            3 x 20 = 1      factors so far: 44,26,40
        1 is reached, so the reciprocal is 44,26,40
        as a check, 1,21 x the tablet's 44,26,26,40 makes 59,59,42
    line 4: wrong: 4,1 x 5 = 25
      perhaps tens and units of two places were run together in 25: 4,1 x 5 = 20,5
      working:
                  4   1
        times         5
        columns  20   5
        answer   20   5
        tablet       25
                  ^   ^
    4 rows: 0 right, 0 restored, 4 wrong
    """)
}

test "a gap in a factor doesn't hide a lost carry" with scenarios {
  expect_wrong_rows("""
    line 1: wrong: 1,2? x 47 = 47,35
      perhaps a carry of 19 out of column 1 from the right was lost: 1,25 x 47 = 1,6,35
      no filling of the gaps makes it true, so this is the working for the first suggestion:
                          1    25
        times                  47
        columns          47  1175
        carries     1    19
        answer      1     6    35
        tablet           47    35
                    ^     ^
    1 row: 0 right, 0 restored, 1 wrong
    """)

  expect_wrong_rows("""
    line 1: wrong: square 2,?7 = 6,28,49
      perhaps a carry of 22 out of column 1 from the right was lost: square 2,37 = 6,50,49
      perhaps a place was miscopied in 6,28,49: square 2,37 = 6,50,49
      perhaps a place was miscopied in 6,28,49: square 2,7 = 4,28,49
      no filling of the gaps makes it true, so this is the working for the first suggestion:
                          2    37
        times             2    37
        by 37            74  1369
        by 2        4    74
        columns     4   148  1369
        carries     2    22
        answer      6    50    49
        tablet      6    28    49
                          ^
    1 row: 0 right, 0 restored, 1 wrong
    """)

  expect_wrong_rows("""
    line 1: wrong: 1,? x 47 = 47,3?
      perhaps a carry of 1 out of column 1 from the right was lost: 1,2 x 47 = 48,34 (among other readings)
      perhaps a place is one wedge out in 47,3?: 1,2 x 47 = 48,34 (among other readings)
      perhaps a place was miscopied in 47,3?: 1,1 x 47 = 47,47
      perhaps a place was miscopied in 47: 1,59 x 24 = 47,36 (among other readings)
      no filling of the gaps makes it true, so this is the working for the first suggestion:
                  1   2
        times        47
        columns  47  94
        carries   1
        answer   48  34
        tablet   47  3?
                  ^
    1 row: 0 right, 0 restored, 1 wrong
    """)
}

test "a gap in a factor doesn't hide an answer that's cut short, or lacks its empty places"
    with scenarios {
  expect_wrong_rows("""
    line 1: wrong: square 1,24,5?,10 = 1,59,59
      perhaps 1,59,59 was cut short: square 1,24,51,10 = 1,59,59,59,38,1,40
      no filling of the gaps makes it true, so this is the working for the first suggestion:
                                      1    24    51    10
        times                         1    24    51    10
        by 10                        10   240   510   100
        by 51                  51  1224  2601   510
        by 24            24   576  1224   240
        by 1        1    24    51    10
        columns     1    48   678  2468  3081  1020   100
        carries          11    41    51    17     1
        answer      1    59    59    59    38     1    40
        tablet      1    59    59
                                      ^     ^     ^     ^
    line 2: wrong: square 1,0,? = 1,14,49
      perhaps all the empty places were omitted from 1,14,49: square 1,0,7 = 1,0,14,0,49
      perhaps an empty place was added to 1,0,?: square 1,7 = 1,14,49
      no filling of the gaps makes it true, so this is the working for the first suggestion:
                          1   0   7
        times             1   0   7
        by 7              7   0  49
        by 1      1   0   7
        columns   1   0  14   0  49
        answer    1   0  14   0  49
        tablet            1  14  49
                  ^       ^   ^
    2 rows: 0 right, 0 restored, 2 wrong
    """)
}

test "up to 3,600 fillings are tried, and the report says if there are more" with scenarios {
  expect_wrong_rows("""
    line 1: wrong: square 1,?,?,10 = 1,59,59,59
      perhaps 1,59,59,59 was cut short: square 1,24,51,10 = 1,59,59,59,38,1,40
      no filling of the gaps makes it true, so this is the working for the first suggestion:
                                      1    24    51    10
        times                         1    24    51    10
        by 10                        10   240   510   100
        by 51                  51  1224  2601   510
        by 24            24   576  1224   240
        by 1        1    24    51    10
        columns     1    48   678  2468  3081  1020   100
        carries          11    41    51    17     1
        answer      1    59    59    59    38     1    40
        tablet      1    59    59    59
                                            ^     ^     ^
    1 row: 0 right, 0 restored, 1 wrong
    """)

  expect_wrong_rows("""
    line 1: wrong: square 1,?,?,1? = 1,59,59,59
      some slips weren't tried, since too much is lost
      no filling of the gaps makes it true
    1 row: 0 right, 0 restored, 1 wrong
    """)

  expect_wrong_rows("""
    line 1: wrong: 1,2? x 47 = 13,13,13,13,13
      no single slip explains it
      no filling of the gaps makes it true
    1 row: 0 right, 0 restored, 1 wrong
    """)
}

test "a gap doesn't hide an approximation" with scenarios {
  expect_wrong_rows("""
    line 1: wrong: reciprocal 7 = 8,3?,17
      perhaps it's an approximation: the endless reciprocal of 7, cut short to 8,34,17
      working:
        7 has no factor 2, 3 or 5, so there's no exact reciprocal
    line 2: wrong: reciprocal 7 = 8,34,?
      perhaps it's an approximation: the endless reciprocal of 7, cut short to 8,34,17
      perhaps it's an approximation: the endless reciprocal of 7, rounded up to 8,34,18
      working:
        7 has no factor 2, 3 or 5, so there's no exact reciprocal
    line 3: wrong: reciprocal ? = 8,34,17
      perhaps it's an approximation: the endless reciprocal of 7, cut short to 8,34,17
      no filling of the gaps makes it true
    line 4: wrong: reciprocal 7 = 8,34,17
      perhaps it's an approximation: the endless reciprocal of 7, cut short
      working:
        7 has no factor 2, 3 or 5, so there's no exact reciprocal
        as a check, 7 x the tablet's 8,34,17 makes 59,59,59
    4 rows: 0 right, 0 restored, 4 wrong
    """)
}
