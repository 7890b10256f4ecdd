// These test the command line and the calculations, by running the real main on a simulated
// machine. The tests of `check` are in end_to_end/.
import server/scenarios { CommandResult, run_command }

pub fn with_tool(scene: fn()) { scenarios.run(main, autostart: false, scene) }

test "multiply and square print their answers" with scenarios {
  with_tool(() => {
    expect run_command("multiply 1,15 12") == CommandResult { stdout: "15\n" }
    expect run_command("square 1,25") == CommandResult { stdout: "2,0,25\n" }
  })
}

test "a reciprocal is exact, or there's none" with scenarios {
  with_tool(() => {
    expect run_command("reciprocal 1,21") == CommandResult { stdout: "44,26,40\n" }
    expect run_command("reciprocal 1,24") == CommandResult {
      exit_code: 1,
      stderr: "sixty: 1,24 has no exact reciprocal, because of its factor 7\n",
    }

    expect run_command("reciprocal 2,34") == CommandResult {
      exit_code: 1,
      stderr: "sixty: 2,34 has no exact reciprocal, because of its factor 1,17\n",
    }
  })
}

test "--working shows the steps first" with scenarios {
  with_tool(() => {
    expect run_command("reciprocal --working 4").stdout
      == " 4 x 15 = 1   factors so far: 15\n1 is reached, so the reciprocal is 15\n15\n"
    expect run_command("multiply -w 2 3").stdout.ends_with("answer   6\n6\n")
  })
}

test "the working of a product has no line for an empty place" with scenarios {
  stdout = """
                         1   15
    times           1    0   48
    by 48               48  720
    by 1       1   15
    columns    1   15   48  720
    carries         1   12
    answer     1   16    0    0
    1,16

    """
  with_tool(() => {
    expect run_command("multiply --working 1,15 1,0,48") == CommandResult { stdout }
  })
}

test "the working of a reciprocal has a line for each factor" with scenarios {
  stdout = """
     1,21 x 20 = 27     factors so far: 20
       27 x 20 = 9      factors so far: 6,40
        9 x 20 = 3      factors so far: 2,13,20
        3 x 20 = 1      factors so far: 44,26,40
    1 is reached, so the reciprocal is 44,26,40
    44,26,40

    """
  with_tool(() => {
    expect run_command("reciprocal --working 1,21") == CommandResult { stdout }
  })
}

test "a bad command line exits with 2" with scenarios {
  with_tool(() => {
    expect run_command("square 1,?")
      == CommandResult { exit_code: 2, stderr: "sixty: \"1,?\" has a gap\n" }
    expect run_command("square 1,2?")
      == CommandResult { exit_code: 2, stderr: "sixty: \"1,2?\" has a gap\n" }
    expect run_command("multiply 2 0")
      == CommandResult { exit_code: 2, stderr: "sixty: \"0\" has only empty places\n" }
    expect run_command("multiply 2").exit_code == 2
  })
}

test "the help names --clean" with scenarios {
  with_tool(() => {
    expect run_command(each("--help", "check --help")).stdout.contains("--clean")
  })
}
