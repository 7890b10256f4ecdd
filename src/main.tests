// These tests run the real main on a simulated machine.
import server/scenarios { CommandResult, run_command, write_file }

fn with_tool(scene: fn()) { scenarios.run(main, autostart: false, scene) }

test "multiply and square" with scenarios {
  with_tool(() => {
    expect run_command("multiply 1,15 12") == CommandResult { stdout: "15\n" }
    expect run_command("square 1,25") == CommandResult { stdout: "2,0,25\n" }
  })
}

test "a reciprocal is exact, or there's none" with scenarios {
  with_tool(() => {
    expect run_command("reciprocal 1,21") == CommandResult { stdout: "44,26,40\n" }
    expect run_command("reciprocal 1,24") == CommandResult {
      exit_code: 1,
      stderr: "sixty: 1,24 has no exact reciprocal, because of its factor 7\n",
    }
  })
}

test "--working shows the steps first" with scenarios {
  with_tool(() => {
    expect run_command("reciprocal --working 4").stdout
      == " 4 x 15 = 1   factors so far: 15\n1 is reached, so the reciprocal is 15\n15\n"
    expect run_command("multiply -w 2 3").stdout.ends_with("answer   6\n6\n")
  })
}

test "a bad command line exits with 2" with scenarios {
  with_tool(() => {
    expect run_command("square 1,?")
      == CommandResult { exit_code: 2, stderr: "sixty: \"1,?\" has a gap\n" }
    expect run_command("multiply 2 0")
      == CommandResult { exit_code: 2, stderr: "sixty: \"0\" has only empty places\n" }
    expect run_command("multiply 2").exit_code == 2
  })
}

test "a true row is right, whatever the size of its numbers" with scenarios {
  input = "# obverse\r\n1,15 x 48 = 1,0,0\r\n\r\nsquare 30 = 15\r\nreciprocal 8 = 7,30"
  stdout = """
    line 2: right: 1,15 x 48 = 1
    line 4: right: square 30 = 15
    line 5: right: reciprocal 8 = 7,30
    3 rows: 3 right, 0 restored, 0 wrong

    """
  with_tool(() => {
    expect run_command(each("check", "check -"), input: input) == CommandResult { stdout }
  })
}

test "a comment ends at a carriage return" with scenarios {
  with_tool(() => {
    result = run_command("check", input: "# obverse\r2 x 3 = 7\r")
    expect result.exit_code == 1 and result.stdout.starts_with("line 2: wrong: 2 x 3 = 7\n")
  })
}

test "a wrong row exits with 1" with scenarios {
  row = each("7 x 8 = 54", "square 1,25 = 2,25", "reciprocal 7 = 8,34,17")
  with_tool(() => {
    write_file("table", row)
    result = run_command("check table")
    expect result.exit_code == 1 and result.stdout.starts_with("line 1: wrong: {row}\n")
  })
}

test "a line that isn't understood exits with 2, and the rest are still checked" with scenarios {
  with_tool(() => {
    expect run_command("check", input: "2 + 2 = 4\n2 x 1;30 = 3\n2 x 3 = 6\n") == CommandResult {
      exit_code: 2,
      stdout: "line 3: right: 2 x 3 = 6\n3 rows: 1 right, 0 restored, 0 wrong, 2 not understood\n",
      stderr: "sixty: line 1: expected A x B = C, square A = B or reciprocal A = B\n"
        + "sixty: line 2: \"1;30\" has a point, but only commas go between places\n",
    }

    expect run_command("check lost")
      == CommandResult { exit_code: 2, stderr: "sixty: \"lost\": no such file or folder\n" }
  })
}

test "every restoration is listed, with what was lost in brackets" with scenarios {
  input = """
    1,?5 x 7 = 9,5?
    square 1,?,?,? = 1,59,?,?,38,1,40
    reciprocal ?,?1 = 4?,?,40
    ? x 6 = 2,?4
    """
  stdout = """
    line 1: restored: 1,?5 x 7 = 9,5?
      1,[2]5 x 7 = 9,5[5]
    line 2: restored: square 1,?,?,? = 1,59,?,?,38,1,40
      square 1,[24,42,10] = 1,59,[34,33],38,1,40
      square 1,[24,51,10] = 1,59,[59,59],38,1,40
      2 restorations in all
    line 3: restored: reciprocal ?,?1 = 4?,?,40
      reciprocal [1,2]1 = 4[4,26],40
    line 4: restored: ? x 6 = 2,?4
      [24] x 6 = 2,[2]4
      [29] x 6 = 2,[5]4
      2 restorations in all
    4 rows: 0 right, 4 restored, 0 wrong

    """
  with_tool(() => {
    expect run_command("check", input: input) == CommandResult { stdout }
  })
}

test "a wrong row gets its likely causes, and the working" with scenarios {
  input = "1,1 x 7 = 7,0,7\n?7 x 2 = 35\n?,1 x 2 = 7,7,7,7,7\n"
  stdout = """
    line 1: wrong: 1,1 x 7 = 7,0,7
      perhaps an empty place was omitted from 1,1: 1,0,1 x 7 = 7,0,7
      perhaps an empty place was added to 7,0,7: 1,1 x 7 = 7,7
      working:
                    1  1
        times          7
        columns     7  7
        answer      7  7
        tablet   7  0  7
                 ^  ^
    line 2: wrong: ?7 x 2 = 35
      perhaps a place was miscopied in 35: 7 x 2 = 14 (among other readings)
      perhaps a place was miscopied in 2: 7 x 5 = 35
      perhaps a place was omitted from ?7: 17,30 x 2 = 35
      no filling of the gaps makes it true, so this is the working for the first suggestion:
                  7
        times     2
        columns  14
        answer   14
        tablet   35
                  ^
    line 3: wrong: ?,1 x 2 = 7,7,7,7,7
      no single slip explains it
      no filling of the gaps makes it true
    3 rows: 0 right, 0 restored, 3 wrong

    """
  with_tool(() => {
    expect run_command("check", input: input) == CommandResult { exit_code: 1, stdout }
  })
}

test "each slip in calculating is put into words" with scenarios {
  (row, words) = each(
    (
      "square 1,25 = 1,0,25",
      "a carry of 1 out of column 2 from the right was lost: square 1,25 = 2,0,25",
    ),
    (
      "square 1,0,1 = 1,2,1",
      "all the empty places were omitted from 1,2,1: square 1,0,1 = 1,0,2,0,1",
    ),
    ("reciprocal 2,8 = 28", "28 was cut short: reciprocal 2,8 = 28,7,30"),
    ("reciprocal 7 = 8,34,17", "it's an approximation: the endless reciprocal of 7, cut short"),
    ("reciprocal 7 = 8,35", "it's an approximation: the endless reciprocal of 7, rounded up"),
  )
  with_tool(() => {
    expect run_command("check", input: row).stdout
      .starts_with("line 1: wrong: {row}\n  perhaps {words}\n")
  })
}

table Sample | line: Str {
  right      | "2 x 3 = 6"
  restored   | "2 x ? = 6"
  wrong      | "2 x 3 = 7"
  unclear    | "2 x 3"
  blank      | "# edge"
}

type Samples = List<Sample> where it.size <= 12

test "the tally and the exit code follow from the rows" (samples: Samples) with scenarios {
  (right, restored, wrong, unclear) = (
    samples.count(it => it is :right),
    samples.count(it => it is :restored),
    samples.count(it => it is :wrong),
    samples.count(it => it is :unclear),
  )
  rows = right + restored + wrong + unclear
  noun = if rows == 1 { "row" } else { "rows" }
  var tally = "{rows} {noun}: {right} right, {restored} restored, {wrong} wrong"
  if unclear > 0 { tally.add(", {unclear} not understood") }
  with_tool(() => {
    result = run_command("check", input: samples.map(it => it.line).join("\n"))
    expect result.stdout.lines().last() == tally
    expect result.exit_code == if unclear > 0 { 2 } else if wrong > 0 { 1 } else { 0 }
    for at, sample in samples {
      if sample is :unclear | :blank { continue }
      expect result.stdout.contains("line {at + 1}: {sample.name}: {sample.line}\n")
    }
  })
}

test "the report is the same whichever way the lines end" (samples: Samples) with scenarios {
  lines = samples.flat_map(it => if it is :blank { [it.line, ""] } else { [it.line, it.line] })
  ending = each("\r\n", "\r")
  with_tool(() => {
    expect run_command("check", input: lines.join(ending))
      == run_command("check", input: lines.join("\n"))
  })
}
