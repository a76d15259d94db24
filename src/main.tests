// These tests run the real main on a simulated machine.
import server/scenarios { CommandResult, run_command }

fn with_tool(scene: fn()) {
  scenarios.run(main, autostart: false, files: [("empty", "")], scene)
}

test "a problem is shown on standard error, with exit code 1" with scenarios {
  with_tool(() => {
    stderr = """
      <stdin>:1:11: syntax error: expected a number or a case, but found `;`
          1 | const k = ;
            |           ^

      1 problem found

      """
    expect run_command("", input: "const k = ;") == CommandResult { exit_code: 1, stderr }
  })
}

test "a file that can't be read, or a wrong option, gives exit code 2" with scenarios {
  with_tool(() => {
    expect run_command("empty") == CommandResult {}
    expect run_command("empty x")
      == CommandResult { exit_code: 2, stderr: "ticks: \"x\": no such file or folder\n" }
    expect run_command("--wrong").exit_code == 2
    expect run_command("--help").stdout.contains("usage")
  })
}
