// Runs the real main on a simulated machine, for the tests of whole commands.
import server/scenarios { CommandResult, run_command }
import ../main

// Each call has a new machine, whose disk holds just these files.
pub fn run_tool(arguments: Str, input: [u8] = [], files: [(Str, [u8])] = []) -> CommandResult {
  var ran = CommandResult {}
  scenarios.run(main.main, autostart: false, files: files, () => {
    ran = run_command(arguments, input)
  })

  ran
}

// Checks all that `read` prints, and its exit code.
pub fn expect_report(written: Str, printed: Str, without_sequence: Size = 0) {
  stderr: Text = match without_sequence {
    0 => ""
    1 => "variants: no sequence for 1 variant\n"
    else => "variants: no sequence for {without_sequence} variants\n"
  }

  expect run_tool("read -", written) == CommandResult {
    exit_code: if without_sequence == 0 { 0 } else { 1 },
    stdout: printed,
    stderr,
  }
}

// Checks that `read` and `compare` both print nothing but these messages, and exit with 2.
pub fn expect_refusal(written: [u8], messages: [Str]) {
  stderr = messages.map(message => "variants: {message}\n").join("")
  for command in ["read", "compare"] {
    expect run_tool("{command} -", written) == CommandResult { exit_code: 2, stderr }
  }
}
