// These tests run the real main on a simulated machine.
import server/scenarios { CommandResult, run_command }

fn with_tool(scene: fn()) { scenarios.run(main, autostart: false, scene) }

test "multiply and square" with scenarios {
  with_tool(() => {
    expect run_command("multiply 1,15 12") == CommandResult { stdout: "15\n" }
    expect run_command("square 1,25") == CommandResult { stdout: "2,0,25\n" }
  })
}

test "a reciprocal is exact, or there's none" with scenarios {
  with_tool(() => {
    expect run_command("reciprocal 1,21") == CommandResult { stdout: "44,26,40\n" }
    expect run_command("reciprocal 1,24") == CommandResult {
      exit_code: 1,
      stderr: "sixty: 1,24 has no exact reciprocal, because of its factor 7\n",
    }
  })
}

test "a bad command line exits with 2" with scenarios {
  with_tool(() => {
    expect run_command("square 1,?")
      == CommandResult { exit_code: 2, stderr: "sixty: \"1,?\" has a gap\n" }
    expect run_command("multiply 2 0")
      == CommandResult { exit_code: 2, stderr: "sixty: \"0\" has only empty places\n" }
    expect run_command("multiply 2").exit_code == 2
  })
}
