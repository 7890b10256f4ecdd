// The tests in this folder run the real `check` on a simulated machine. These compare all that it
// prints, and its exit code.
import server/scenarios { CommandResult, run_command }
import ../main { with_tool }

pub fn expect_report(input: Str, exit_code: u8, expected: Str) {
  with_tool(() => {
    expect run_command("check", input: input) == CommandResult { exit_code, stdout: "{expected}\n" }
  })
}

pub fn expect_copy(input: Str, exit_code: u8, expected: Str, stderr: Str = "") {
  with_tool(() => {
    expect run_command("check --clean", input: "{input}\n")
      == CommandResult { exit_code, stdout: "{expected}\n", stderr }
  })
}
