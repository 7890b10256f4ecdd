// The report on tables whose head number is damaged.
import server/scenarios { run_command }
import ../main { with_tool }
import ./expecting { expect_report }

test "a damaged head number is found from the rows, even if one is wrong" with scenarios {
  input = """
    # The top is broken off, and one answer is miscopied.
    table of ?,?
    x 2 = ?,24
    x 3 = 21,?
    x 4 = 28,44
    x ? = 36
    x 6 = 4?,12
    """
  expect_report(input, 1, """
    line 2: table of ?,?
      head number [7,12]
    line 3: restored: 7,12 x 2 = ?,24
      7,12 x 2 = [14],24
    line 4: restored: 7,12 x 3 = 21,?
      7,12 x 3 = 21,[36]
    line 5: wrong: 7,12 x 4 = 28,44
      perhaps a place was miscopied in 28,44: 7,12 x 4 = 28,48
      working:
                  7  12
        times         4
        columns  28  48
        answer   28  48
        tablet   28  44
                      ^
    line 6: restored: 7,12 x ? = 36
      7,12 x [5] = 36
    line 7: restored: 7,12 x 6 = 4?,12
      7,12 x 6 = 4[3],12
    5 rows: 0 right, 4 restored, 1 wrong
    """)
}

test "the order can settle a head number" with scenarios {
  input = """
    table of 2?
    x 6 = 2,?4
    x ? = 3,?
    x 8 = 3,?2
    """
  expect_report(input, 0, """
    line 1: table of 2?
      head number 2[9]
    line 2: restored: 29 x 6 = 2,?4
      29 x 6 = 2,[5]4
    line 3: restored: 29 x ? = 3,?
      29 x [7] = 3,[23]
      ruled out by the order: 8
      2 restorations in all
    line 4: restored: 29 x 8 = 3,?2
      29 x 8 = 3,[5]2
    3 rows: 0 right, 3 restored, 0 wrong
    """)
}

test "if head numbers tie, each row is checked alone" with scenarios {
  input = """
    table of 2?
    x 6 = 2,?4
    x 12 = ?,48
    """
  expect_report(input, 0, """
    line 1: table of 2?
      head number 2[4]
      head number 2[9]
      the head number isn't settled, so each row is checked alone
    line 2: restored: 2? x 6 = 2,?4
      2[4] x 6 = 2,[2]4
      2[9] x 6 = 2,[5]4
      2 restorations in all
    line 3: restored: 2? x 12 = ?,48
      2[4] x 12 = [4],48
      2[9] x 12 = [5],48
      2 restorations in all
    2 rows: 0 right, 2 restored, 0 wrong
    """)
}

test "a table is inconsistent if its rows need different head numbers" with scenarios {
  expect_report("table of 2?\nx 6 = 2,24\nx 7 = 2,55\n", 1, """
    line 1: table of 2?
      head number 2[4]
      head number 2[5]
      the head number isn't settled, so each row is checked alone
      inconsistent: no head number makes every row true and in order
    line 2: restored: 2? x 6 = 2,24
      2[4] x 6 = 2,24
    line 3: restored: 2? x 7 = 2,55
      2[5] x 7 = 2,55
    2 rows: 0 right, 2 restored, 0 wrong; 1 inconsistent table
    """)
}

test "a wrong row under tied head numbers has slips tried in its head number" with scenarios {
  input = """
    table of 2?
    x 6 = 2,?4
    x 12 = ?,48
    x 13 = 7,22
    """
  expect_report(input, 1, """
    line 1: table of 2?
      head number 2[4]
      head number 2[9]
      the head number isn't settled, so each row is checked alone
      inconsistent: no head number makes every row true and in order
    line 2: restored: 2? x 6 = 2,?4
      2[4] x 6 = 2,[2]4
      2[9] x 6 = 2,[5]4
      2 restorations in all
    line 3: restored: 2? x 12 = ?,48
      2[4] x 12 = [4],48
      2[9] x 12 = [5],48
      2 restorations in all
    line 4: wrong: 2? x 13 = 7,22
      perhaps a place was miscopied in 13: 26 x 17 = 7,22
      perhaps a place was miscopied in 2?: 34 x 13 = 7,22
      no filling of the gaps makes it true, so this is the working for the first suggestion:
                       26
        times          17
        columns       442
        carries    7
        answer     7   22
        tablet     7   22
    3 rows: 0 right, 2 restored, 1 wrong; 1 inconsistent table
    """)
}

test "inconsistent tables are counted after the rows that are out of order" with scenarios {
  input = """
    table of 2?
    x 12 = ?,48
    x 6 = 2,?4
    table of 3?
    x 2 = 1,2
    x 3 = 1,36
    table of 25
    x 3 = 1,15
    x 2 = 50
    """
  expect_report(input, 1, """
    line 1: table of 2?
      head number 2[4]
      head number 2[9]
      the head number isn't settled, so each row is checked alone
      inconsistent: no head number makes every row true and in order
    line 2: restored: 2? x 12 = ?,48
      2[4] x 12 = [4],48
      2[9] x 12 = [5],48
      2 restorations in all
    line 3: restored: 2? x 6 = 2,?4
      2[4] x 6 = 2,[2]4
      2[9] x 6 = 2,[5]4
      2 restorations in all
    line 4: table of 3?
      head number 3[1]
      head number 3[2]
      the head number isn't settled, so each row is checked alone
      inconsistent: no head number makes every row true and in order
    line 5: restored: 3? x 2 = 1,2
      3[1] x 2 = 1,2
    line 6: restored: 3? x 3 = 1,36
      3[2] x 3 = 1,36
    line 7: table of 25
    line 8: right: 25 x 3 = 1,15
      out of order
    line 9: right: 25 x 2 = 50
      out of order
    6 rows: 2 right, 4 restored, 0 wrong; 2 out of order; 2 inconsistent tables
    """)
}

// A true row from the table of 24 or of 29, whose answer has two places.
data TimesRow { is_of_29: Bool, times: Times, lost: Lost }
type Times = Int where 6 <= it <= 9
type Lost = nothing | running_number | last_place | both
type TimesRows = List<TimesRow> where it.size <= 5

// Writes head x times with this row's gaps.
fn TimesRow.text_for(self, head: Int, times: Int) -> Text {
  (high, low) = (head * times / 60, head * times % 60)
  running = if @lost is :running_number | :both { "?" } else { "{times}" }
  last = if @lost is :last_place | :both and low != 0 { "?" } else { "{low}" }
  "x {running} = {high},{last}"
}

fn TimesRow.text(self) -> Text {
  @text_for(if @is_of_29 { 29 } else { 24 }, @times)
}

// Gives each row in turn the least running number that makes it true and in order. None of them
// can be 1 or sixty, whose answers have one place.
fn takes_every_row(head: Int, rows: [TimesRow]) -> Bool {
  var times = 0
  for row in rows {
    times += 1
    while times < 60 and row.text_for(head, times) != row.text() { times += 1 }
  }

  times < 60
}

test "a table exits with 0 just if one head number takes all its rows in order" (rows: TimesRows)
    with scenarios {
  (written, least, most) = each(("24", 24, 24), ("2?", 20, 29), ("?", 1, 59))
  is_sound = List.filled_by(most - least + 1, at => least + at).any(it => takes_every_row(it, rows))
  input = "table of {written}\n{rows.map(row => row.text()).join("\n")}"
  with_tool(() => {
    for command in ["check", "check --clean"] {
      expect run_command(command, input: input).exit_code == if is_sound { 0 } else { 1 }
    }
  })
}
