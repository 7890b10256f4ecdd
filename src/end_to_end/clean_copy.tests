// The text and the notes of the clean copy.
import server/scenarios { CommandResult, run_command, write_file }
import ../main { with_tool }
import ./expecting { expect_copy }

test "the clean copy has the gaps filled" with scenarios {
  input = """
    1,15 x 48 = 1
    square 1,25 = 2,?,25
    reciprocal ?,?1 = 4?,?,40
    """
  expect_copy(input, 0, """
    1,15 x 48 = 1
    square 1,25 = 2,[0],25
    reciprocal [1,2]1 = 4[4,26],40
    """)
}

test "the clean copy of a file keeps its comments and blank lines" with scenarios {
  input =
    "  # Obverse  \n1,15*48=1,0,0 #worn\n   \nsquare 1, 25 = 2,00,2?    # see the photograph\n"
  stdout = "# Obverse\n1,15 x 48 = 1  #worn\n\nsquare 1,25 = 2,0,2[5]  # see the photograph\n"
  with_tool(() => {
    write_file("tablet.txt", input)
    expect run_command("check --clean tablet.txt") == CommandResult { stdout }
  })
}

test "the clean copy doesn't correct a wrong row" with scenarios {
  input = """
    square 1,25 = 1,0,25
    25 x 7 = 3,? # lower edge
    reciprocal 7 = 8,34,17
    reciprocal 8 = ?,30
    """
  expect_copy(input, 1, """
    square 1,25 = 1,0,25  # wrong
    25 x 7 = 3,?  # wrong  # lower edge
    reciprocal 7 = 8,34,17  # wrong
    reciprocal 8 = [7],30
    """)
}

test "the clean copy fills a head number, and keeps its rows short" with scenarios {
  input = """
    table of 2? # top broken
    x 6 = 2,?4
    x 7 = ?,23

    x 8 = 3,52
    x 9 = 4,22
    x 10 = 4,?0
    end
    29 x 2 = 5?
    """
  expect_copy(input, 1, """
    table of 2[9]  # top broken
    x 6 = 2,[5]4
    x 7 = [3],23

    x 8 = 3,52
    x 9 = 4,22  # wrong
    x 10 = 4,[5]0
    end
    29 x 2 = 5[8]
    """)
}

test "the smallest of the tied head numbers fills the clean copy" with scenarios {
  others = [0, 1, 2, 3, 5, 6, 7, 8, 9].map(n => "  # or x 1 = 2[{n}] with head number 2[{n}]")
  expect_copy("table of 2?\nx 1 = 2?\nx 6 = 2,?4\nx 12 = ?,48", 0, """
    table of 2?  # the head number isn't settled: 2[4] or 2[9]
    x 1 = 2[4]  # with head number 2[4]{others.join("")}
    x 6 = 2,[2]4  # with head number 2[4]  # or x 6 = 2,[5]4 with head number 2[9]
    x 12 = [4],48  # with head number 2[4]  # or x 12 = [5],48 with head number 2[9]
    """)
}

test "a row that's wrong with the smallest tied head number keeps its gaps" with scenarios {
  expect_copy("table of 2? # top broken\nx 6 = ?,24\nx 7 = ?,55 # worn", 1, """
    table of 2?  # the head number isn't settled: 2[4] or 2[5]  # inconsistent  # top broken
    x 6 = [2],24  # with head number 2[4]
    x 7 = ?,55  # wrong with head number 2[4]  # or x 7 = [2],55 with head number 2[5]  # worn
    """)
}

test "the clean copy notes the rows that are out of order" with scenarios {
  input = """
    table of squares
    square 11 = 2,1
    square 13 = 2,4?
    square 12 = 2,24 # squeezed in
    square 14 = ?,16
    table of reciprocals from 2
    reciprocal 54 = 1,?,40
    reciprocal 1,4 = 56,15
    """
  expect_copy(input, 1, """
    table of squares
    square 11 = 2,1
    square 13 = 2,4[9]  # out of order
    square 12 = 2,24  # out of order  # squeezed in
    square 14 = [3],16
    table of reciprocals from 2
    reciprocal 54 = 1,[6],40
    reciprocal 1,4 = 56,15
    """)
}

test "the clean copy notes the other restorations, and those that are ruled out" with scenarios {
  input = """
    ? × 6 = 2,?4
    table of 25
    *8=3,20
    x ? = 3,?
    x 1? = ?,?5 # worn
    x 15 = 6,15
    table of squares
    square 16 = 4,16
    square 1? = 3,?
    """
  expect_copy(input, 1, """
    [24] x 6 = 2,[2]4  # or [29] x 6 = 2,[5]4
    table of 25
    x 8 = 3,20
    x [9] = 3,[45]  # ruled out by the order: 8
    x 1[1] = [4,3]5  # or x 1[3] = [5,2]5  # ruled out by the order: 15 17 19  # worn
    x 15 = 6,15
    table of squares
    square 16 = 4,16  # out of order
    square 1[4] = 3,[16]  # or square 1[5] = 3,[45]  # out of order
    """)
}

test "a line that isn't understood is copied in its place" with scenarios {
  input = """
    table of 25
    x 2 = 5?
      x 3  = 1;15 # as printed
    # a ruling
    x 4 = 1,?
    end
    end
    """
  expected = """
    table of 25
    x 2 = 5[0]
    x 3  = 1;15  # not understood  # as printed
    # a ruling
    x 4 = 1,[40]
    end
    end  # not understood
    """
  stderr = """
    sixty: line 3: "1;15" has a point, but only commas go between places
    sixty: line 7: there's no table to end

    """
  expect_copy(input, 2, expected, stderr)
}
