// These tests run the real main on a simulated machine.
import server/scenarios { CommandResult, run_command, start_command, write_file }

fn with_tool(scene: fn()) {
  scenarios.run(main, autostart: false, files: [("empty", "")], scene)
}

test "a problem is shown on standard error, with exit code 1" with scenarios {
  with_tool(() => {
    stderr = """
      <stdin>:1:11: syntax error: expected a number or a case, but found `;`
          1 | const k = ;
            |           ^

      1 problem found

      """
    expect run_command("", input: "const k = ;") == CommandResult { exit_code: 1, stderr }
  })
}

test "a file that can't be read, or a wrong option, gives exit code 2" with scenarios {
  with_tool(() => {
    expect run_command("empty") == CommandResult {}
    expect run_command("empty x")
      == CommandResult { exit_code: 2, stderr: "ticks: \"x\": no such file or folder\n" }
    expect run_command("--wrong").exit_code == 2
    expect run_command("--help").stdout.contains("usage")
  })
}

test "files make one program, and a block that passes is printed even if another doesn't"
    with scenarios {
  with_tool(() => {
    write_file("lib", "block one() returns (n: int) \{ k = 1; n = k; }")
    write_file(
      "app",
      "block two() returns (n: real) \{ n = one(); }\nblock top() returns () \{ z = two(); }",
    )
    expect run_command("lib --locals").stdout
      == "block one\n  out    n  int  always\n  local  k  int  always\n"

    stderr = """
      app:1:37: type error: expected real, but this is int
          1 | block two() returns (n: real) \{ n = one(); }
            |                                     ^^^^^

      `top` can't be checked in full until `two` passes
      1 problem found

      """
    expect run_command("app lib")
      == CommandResult { exit_code: 1, stdout: "block one\n  out  n  int  always\n", stderr }
  })
}

const good_block = "block same(x: int) returns (y: int) \{ y = x; }\n"
const good_listing = "block same\n  in   x  int  always\n  out  y  int  always  needs x\n"

test "a file may use the types, constants and blocks of a later one" with scenarios {
  app = """
    block top(gear: Gear, pedal: real) returns (push: real) \{
      moving = pedal when gear is not Park;
      push = scale(moving);
      parked = gear == rest;
      spare = pre spare;
    }
    """
  base = """
    type Gear = Park | Low | High;
    const gain = 0.8;
    const rest = Park;
    block scale(a: real) returns (b: real) \{ b = gain * a; }
    """
  stdout = """
    block top
      in     gear    Gear  always
      in     pedal   real  always
      out    push    real  when gear is Low | High  needs gear, pedal
      local  moving  real  when gear is Low | High
      local  parked  bool  always
      local  spare   any   always

    block scale
      in   a  real  always
      out  b  real  always  needs a

    """
  with_tool(() => {
    write_file("app.tick", app)
    write_file("lib/base.tick", base)
    expect run_command("--locals app.tick lib/base.tick") == CommandResult { stdout }
  })
}

test "no signature is printed if another file can't be read" with scenarios {
  with_tool(() => {
    write_file("good.tick", good_block)
    stderr = "ticks: \"missing.tick\": no such file or folder\n"
    expect run_command("good.tick missing.tick") == CommandResult { exit_code: 2, stderr }
  })
}

test "no signature is printed if another file has a syntax error" with scenarios {
  with_tool(() => {
    write_file("good.tick", good_block)
    write_file("bad.tick", "block within(x: int) returns (y: bool) \{ y = 0 < x < 9; }\n")
    checked = run_command("good.tick bad.tick")
    expect checked.exit_code == 1 and checked.stdout == ""
    expect checked.stderr.starts_with("bad.tick:1:52: syntax error")
  })
}

test "a block with a bad merge gets no signature, and nor does its caller" with scenarios {
  text = """
    type Gear = Park | Low | High;
    block top(gear: Gear) returns (y: int) \{ y = same(ratio(gear)); }
    block ratio(gear: Gear) returns (r: int) \{ r = merge gear \{ Park => 0, Low => 3 }; }

    """
  with_tool(() => {
    write_file("a.tick", text + good_block)
    checked = run_command("a.tick")
    expect checked.exit_code == 1 and checked.stdout == good_listing
    expect checked.stderr.starts_with("a.tick:3:48: bad merge")
  })
}

test "every problem of every file is shown, in the order of the source" with scenarios {
  with_tool(() => {
    names = List.filled_by(12, at => "file{at}")
    var expected = List<Text>()
    for name in names {
      blocks = List.filled_by(12, at => "block {name}_{at}() returns () \{\ny = y; }")
      write_file(name, blocks.join("\n"))
      for count in 1..=blocks.size { expected.push("{name}:{2 * count}:1:") }
    }

    shown = run_command(names.join(" ")).stderr
    places =
      shown.lines().filter(line => line.starts_with("file")).map(line => copy line.cut(' ').0)
    expect places == expected
  })
}

test "a comment that ends with a lone CR doesn't hide the next line" with scenarios {
  with_tool(() => {
    checked = run_command("", input: "// idle\rblock b() returns (y: int) \{ y = y; }\r")
    expect checked.exit_code == 1
    expect checked.stderr.starts_with("<stdin>:2:30: feedback without delay")
  })
}

test "output that's lost gives exit code 3" with scenarios {
  with_tool(() => {
    write_file("lib", "block nothing() returns () \{}")
    process = start_command("lib")
    process.close_output()
    expect process.wait_for_exit(1m) == 3
  })
}

const cruise: [u8] = embed "../examples/cruise.tick"
const cruise_output: [u8] = embed "../examples/cruise.out"
const mistakes: [u8] = embed "../examples/mistakes.tick"
const mistakes_output: [u8] = embed "../examples/mistakes.out"

test "the examples print what's saved beside them" with scenarios {
  with_tool(() => {
    write_file("examples/cruise.tick", cruise)
    write_file("examples/mistakes.tick", mistakes)
    expect run_command("examples/cruise.tick")
      == CommandResult { stdout: cruise_output.utf8_lossy() }
    expect run_command("examples/mistakes.tick")
      == CommandResult { exit_code: 1, stderr: mistakes_output.utf8_lossy() }
  })
}

const readme: [u8] = embed "../README.md"
const hold: [u8] = embed "../examples/hold.tick"

// Whether README.md has some lines, indented, and then a blank one.
fn readme_shows(text: Str) -> Bool {
  lines = text.lines().map(line => copy "    {line}".trim_end())
  readme.contains("\n{lines.join("\n")}\n\n")
}

test "the example in README.md runs as it's shown" with scenarios {
  text = hold.utf8_lossy()
  expect readme_shows(text)
  with_tool(() => {
    write_file("examples/hold.tick", hold)
    expect readme_shows("$ tmp/main examples/hold.tick\n{run_command("examples/hold.tick").stdout}")
    refused = run_command("", input: text.replace("0.0 -> ", ""))
    expect readme_shows("$ sed 's/0.0 -> //' examples/hold.tick | tmp/main\n{refused.stderr}")
  })
}

// The examples of each rule, in other files, use these two to run the whole command.
pub fn expect_listing(arguments: Str, input: Str, stdout: Str) {
  with_tool(() => {
    expect run_command(arguments, input: input) == CommandResult { stdout }
  })
}

pub fn expect_problems(input: Str, count: Int, title: Str, stdout: Str = "") {
  with_tool(() => {
    checked = run_command("", input: input)
    expect checked.exit_code == 1 and checked.stdout == stdout
    expect checked.stderr.count(": {title}: ") == count
    expect checked.stderr.ends_with("\n{count.with_noun("problem", "problems")} found\n")
  })
}
