// These test the command line and the calculations, by running the real main on a simulated
// machine. The tests of `check` are in end_to_end/.
import server/scenarios { CommandResult, run_command }

pub fn with_tool(scene: fn()) { scenarios.run(main, autostart: false, scene) }

test "multiply and square print their answers" with scenarios {
  with_tool(() => {
    expect run_command("multiply 1,15 12") == CommandResult { stdout: "15\n" }
    expect run_command("square 1,25") == CommandResult { stdout: "2,0,25\n" }
  })
}

test "a reciprocal is exact, or there's none" with scenarios {
  with_tool(() => {
    expect run_command("reciprocal 1,21") == CommandResult { stdout: "44,26,40\n" }
    expect run_command("reciprocal 1,24") == CommandResult {
      exit_code: 1,
      stderr: "sixty: 1,24 has no exact reciprocal, because of its factor 7\n",
    }
  })
}

test "--working shows the steps first" with scenarios {
  with_tool(() => {
    expect run_command("reciprocal --working 4").stdout
      == " 4 x 15 = 1   factors so far: 15\n1 is reached, so the reciprocal is 15\n15\n"
    expect run_command("multiply -w 2 3").stdout.ends_with("answer   6\n6\n")
  })
}

test "a bad command line exits with 2" with scenarios {
  with_tool(() => {
    expect run_command("square 1,?")
      == CommandResult { exit_code: 2, stderr: "sixty: \"1,?\" has a gap\n" }
    expect run_command("multiply 2 0")
      == CommandResult { exit_code: 2, stderr: "sixty: \"0\" has only empty places\n" }
    expect run_command("multiply 2").exit_code == 2
  })
}

test "the help names --clean" with scenarios {
  with_tool(() => {
    expect run_command(each("--help", "check --help")).stdout.contains("--clean")
  })
}
