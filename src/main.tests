// These tests run the real main on a simulated machine.
import server/scenarios { CommandResult, run_command, start_command, write_file }

fn with_tool(scene: fn()) {
  scenarios.run(main, autostart: false, files: [("empty", "")], scene)
}

test "a problem is shown on standard error, with exit code 1" with scenarios {
  with_tool(() => {
    stderr = """
      <stdin>:1:11: syntax error: expected a number or a case, but found `;`
          1 | const k = ;
            |           ^

      1 problem found

      """
    expect run_command("", input: "const k = ;") == CommandResult { exit_code: 1, stderr }
  })
}

test "a file that can't be read, or a wrong option, gives exit code 2" with scenarios {
  with_tool(() => {
    expect run_command("empty") == CommandResult {}
    expect run_command("empty x")
      == CommandResult { exit_code: 2, stderr: "ticks: \"x\": no such file or folder\n" }
    expect run_command("--wrong").exit_code == 2
    expect run_command("--help").stdout.contains("usage")
  })
}

test "files make one program, and a block that passes is printed even if another doesn't"
    with scenarios {
  with_tool(() => {
    write_file("lib", "block one() returns (n: int) \{ k = 1; n = k; }")
    write_file(
      "app",
      "block two() returns (n: real) \{ n = one(); }\nblock top() returns () \{ z = two(); }",
    )
    expect run_command("lib --locals").stdout
      == "block one\n  out    n  int  always\n  local  k  int  always\n"

    stderr = """
      app:1:37: type error: expected real, but this is int
          1 | block two() returns (n: real) \{ n = one(); }
            |                                     ^^^^^

      `top` can't be checked in full until `two` passes
      1 problem found

      """
    expect run_command("app lib")
      == CommandResult { exit_code: 1, stdout: "block one\n  out  n  int  always\n", stderr }
  })
}

test "every problem of every file is shown, in the order of the source" with scenarios {
  with_tool(() => {
    names = List.filled_by(12, at => "file{at}")
    var expected = List<Text>()
    for name in names {
      blocks = List.filled_by(12, at => "block {name}_{at}() returns () \{\ny = y; }")
      write_file(name, blocks.join("\n"))
      for count in 1..=blocks.size { expected.push("{name}:{2 * count}:1:") }
    }

    shown = run_command(names.join(" ")).stderr
    places =
      shown.lines().filter(line => line.starts_with("file")).map(line => copy line.cut(' ').0)
    expect places == expected
  })
}

test "a comment that ends with a lone CR doesn't hide the next line" with scenarios {
  with_tool(() => {
    checked = run_command("", input: "// idle\rblock b() returns (y: int) \{ y = y; }\r")
    expect checked.exit_code == 1
    expect checked.stderr.starts_with("<stdin>:2:30: feedback without delay")
  })
}

test "output that's lost gives exit code 3" with scenarios {
  with_tool(() => {
    write_file("lib", "block nothing() returns () \{}")
    process = start_command("lib")
    process.close_output()
    expect process.wait_for_exit(1m) == 3
  })
}

const cruise: [u8] = embed "../examples/cruise.tick"
const cruise_output: [u8] = embed "../examples/cruise.out"
const mistakes: [u8] = embed "../examples/mistakes.tick"
const mistakes_output: [u8] = embed "../examples/mistakes.out"

test "the examples print what's saved beside them" with scenarios {
  with_tool(() => {
    write_file("cruise.tick", cruise)
    write_file("mistakes.tick", mistakes)
    expect run_command("cruise.tick") == CommandResult { stdout: cruise_output.utf8_lossy() }
    expect run_command("mistakes.tick")
      == CommandResult { exit_code: 1, stderr: mistakes_output.utf8_lossy() }
  })
}
