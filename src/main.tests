// These tests run the real main on a simulated machine.
import server/scenarios { CommandResult, run_command, start_command, write_file }

fn with_tool(scene: fn()) {
  scenarios.run(main, autostart: false, files: [("empty", "")], scene)
}

test "a problem is shown on standard error, with exit code 1" with scenarios {
  with_tool(() => {
    stderr = """
      <stdin>:1:11: syntax error: expected a number or a case, but found `;`
          1 | const k = ;
            |           ^

      1 problem found

      """
    expect run_command("", input: "const k = ;") == CommandResult { exit_code: 1, stderr }
  })
}

test "a file that can't be read, or a wrong option, gives exit code 2" with scenarios {
  with_tool(() => {
    expect run_command("empty") == CommandResult {}
    expect run_command("empty x")
      == CommandResult { exit_code: 2, stderr: "ticks: \"x\": no such file or folder\n" }
    expect run_command("--wrong").exit_code == 2
    expect run_command("--help").stdout.contains("usage")
  })
}

test "files make one program, and a block that passes is printed even if another doesn't"
    with scenarios {
  with_tool(() => {
    write_file("lib", "block one() returns (n: int) \{ k = 1; n = k; }")
    write_file(
      "app",
      "block two() returns (n: real) \{ n = one(); }\nblock top() returns () \{ z = two(); }",
    )
    expect run_command("lib --locals").stdout
      == "block one\n  out    n  int  always\n  local  k  int  always\n"

    stderr = """
      app:1:37: type error: expected real, but this is int
          1 | block two() returns (n: real) \{ n = one(); }
            |                                     ^^^^^

      `top` can't be checked in full until `two` passes
      1 problem found

      """
    expect run_command("app lib")
      == CommandResult { exit_code: 1, stdout: "block one\n  out  n  int  always\n", stderr }
  })
}

const good_block = "block same(x: int) returns (y: int) \{ y = x; }\n"
const good_listing = "block same\n  in   x  int  always\n  out  y  int  always  needs x\n"

test "a file may use the types, constants and blocks of a later one" with scenarios {
  app = """
    block top(gear: Gear, pedal: real) returns (push: real) \{
      moving = pedal when gear is not Park;
      push = scale(moving);
      parked = gear == rest;
      spare = pre spare;
    }
    """
  base = """
    type Gear = Park | Low | High;
    const gain = 0.8;
    const rest = Park;
    block scale(a: real) returns (b: real) \{ b = gain * a; }
    """
  stdout = """
    block top
      in     gear    Gear  always
      in     pedal   real  always
      out    push    real  when gear is Low | High  needs gear, pedal
      local  moving  real  when gear is Low | High
      local  parked  bool  always
      local  spare   any   always

    block scale
      in   a  real  always
      out  b  real  always  needs a

    """
  with_tool(() => {
    write_file("app.tick", app)
    write_file("lib/base.tick", base)
    expect run_command("--locals app.tick lib/base.tick") == CommandResult { stdout }
  })
}

test "no signature is printed if another file can't be read" with scenarios {
  with_tool(() => {
    write_file("good.tick", good_block)
    stderr = "ticks: \"missing.tick\": no such file or folder\n"
    expect run_command("good.tick missing.tick") == CommandResult { exit_code: 2, stderr }
  })
}

test "no signature is printed if another file has a syntax error" with scenarios {
  with_tool(() => {
    write_file("good.tick", good_block)
    write_file("bad.tick", "block within(x: int) returns (y: bool) \{ y = 0 < x < 9; }\n")
    checked = run_command("good.tick bad.tick")
    expect checked.exit_code == 1 and checked.stdout == ""
    expect checked.stderr.starts_with("bad.tick:1:52: syntax error")
  })
}

test "a block with a bad merge gets no signature, and nor does its caller" with scenarios {
  text = """
    type Gear = Park | Low | High;
    block top(gear: Gear) returns (y: int) \{ y = same(ratio(gear)); }
    block ratio(gear: Gear) returns (r: int) \{ r = merge gear \{ Park => 0, Low => 3 }; }

    """
  with_tool(() => {
    write_file("a.tick", text + good_block)
    checked = run_command("a.tick")
    expect checked.exit_code == 1 and checked.stdout == good_listing
    expect checked.stderr.starts_with("a.tick:3:48: bad merge")
  })
}

test "every problem of every file is shown, in the order of the source" with scenarios {
  with_tool(() => {
    names = List.filled_by(12, at => "file{at}")
    var expected = List<Text>()
    for name in names {
      blocks = List.filled_by(12, at => "block {name}_{at}() returns () \{\ny = y; }")
      write_file(name, blocks.join("\n"))
      for count in 1..=blocks.size { expected.push("{name}:{2 * count}:1:") }
    }

    shown = run_command(names.join(" ")).stderr
    places =
      shown.lines().filter(line => line.starts_with("file")).map(line => copy line.cut(' ').0)
    expect places == expected
  })
}

test "a comment that ends with a lone CR doesn't hide the next line" with scenarios {
  with_tool(() => {
    checked = run_command("", input: "// idle\rblock b() returns (y: int) \{ y = y; }\r")
    expect checked.exit_code == 1
    expect checked.stderr.starts_with("<stdin>:2:30: feedback without delay")
  })
}

test "output that's lost gives exit code 3" with scenarios {
  with_tool(() => {
    write_file("lib", "block nothing() returns () \{}")
    process = start_command("lib")
    process.close_output()
    expect process.wait_for_exit(1m) == 3
  })
}

const cruise: [u8] = embed "../examples/cruise.tick"
const cruise_output: [u8] = embed "../examples/cruise.out"
const mistakes: [u8] = embed "../examples/mistakes.tick"
const mistakes_output: [u8] = embed "../examples/mistakes.out"

test "the examples print what's saved beside them" with scenarios {
  with_tool(() => {
    write_file("cruise.tick", cruise)
    write_file("mistakes.tick", mistakes)
    expect run_command("cruise.tick") == CommandResult { stdout: cruise_output.utf8_lossy() }
    expect run_command("mistakes.tick")
      == CommandResult { exit_code: 1, stderr: mistakes_output.utf8_lossy() }
  })
}

// The examples of each rule, in other files, use these two to run the whole command.
pub fn expect_listing(arguments: Str, input: Str, stdout: Str) {
  with_tool(() => {
    expect run_command(arguments, input: input) == CommandResult { stdout }
  })
}

pub fn expect_problems(input: Str, count: Int, title: Str, stdout: Str = "") {
  with_tool(() => {
    checked = run_command("", input: input)
    expect checked.exit_code == 1 and checked.stdout == stdout
    expect checked.stderr.count(": {title}: ") == count
    expect checked.stderr.ends_with("\n{count.with_noun("problem", "problems")} found\n")
  })
}

test "a controller is written mode by mode" with scenarios {
  input = """
    type Mode = Off | Idle | Drive;
    block regulate(error: real) returns (u: real) \{ u = error + (0.0 -> pre u); }
    block engine(mode: Mode, hot: bool, target: real, speed: real) returns (torque: real) \{
      switch mode \{
        Off => \{ torque = 0.0; rested = 0 -> pre rested + 1; }
        Idle | Drive => \{
          error = target - speed;
          switch hot \{
            true => \{ share = 0.5; torque = share * error; }
            false => \{ torque = regulate(error); }
          }
        }
      }
    }
    """
  stdout = """
    block regulate
      in   error  real  always
      out  u      real  always  needs error

    block engine
      in     mode    Mode  always
      in     hot     bool  always
      in     target  real  always
      in     speed   real  always
      out    torque  real  always                             needs mode, hot, target, speed
      local  rested  int   when mode is Off
      local  error   real  when mode is Idle | Drive
      local  share   real  when mode is Idle | Drive and hot

    """
  expect_listing("--locals", input, stdout)
}

test "an output that some arms define has an ordinary clock" with scenarios {
  input = """
    type Mode = Off | Idle | Drive;
    block meter(mode: Mode, rpm: int when mode is not Off, pedal: int) returns (fuel: int, droop: int) \{
      switch mode \{
        Drive => \{ fuel = rpm * pedal; },
        Off => \{},
        Idle => \{ droop = 800 - rpm; fuel = droop * 2; },
      }
    }
    block top(m: Mode, rpm: int, pedal: int) returns (total: int) \{
      fuel, droop = meter(m, rpm when m is Idle | Drive, pedal);
      total = merge m \{ Off => 0, Idle | Drive => fuel };
    }
    """
  stdout = """
    block meter
      in   mode   Mode  always
      in   rpm    int   when mode is Idle | Drive
      in   pedal  int   always
      out  fuel   int   when mode is Idle | Drive  needs mode, rpm, pedal
      out  droop  int   when mode is Idle          needs mode, rpm

    block top
      in   m      Mode  always
      in   rpm    int   always
      in   pedal  int   always
      out  total  int   always  needs m, rpm, pedal

    """
  expect_listing("", input, stdout)
}

test "switches nest in any order" with scenarios {
  input = """
    type Mode = Off | Idle | Drive;
    block hold(fresh: bool, value: int) returns (held: int) \{
      held = merge fresh \{ true => value, false => 0 -> pre held when not fresh };
    }
    block nested(mode: Mode, set: bool, speed: int, wish: int when set, trim: int when mode is Idle) returns (y: int) \{
      switch mode \{
        Off => \{ y = 0; }
        Idle | Drive => \{
          caught = speed when set;
          target = hold(set, caught);
          switch set \{
            true => \{ switch mode \{ Idle => \{ y = wish + trim; } Drive => \{ y = wish; } } }
            false => \{ y = target; }
          }
        }
      }
    }
    """
  stdout = """
    block hold
      in   fresh  bool  always
      in   value  int   when fresh
      out  held   int   always      needs fresh, value

    block nested
      in     mode    Mode  always
      in     set     bool  always
      in     speed   int   always
      in     wish    int   when set
      in     trim    int   when mode is Idle
      out    y       int   always                             needs mode, set, speed, wish, trim
      local  caught  int   when mode is Idle | Drive and set
      local  target  int   when mode is Idle | Drive

    """
  expect_listing("--locals", input, stdout)
}

test "arms may compute in opposite orders, and `switch` is a name" with scenarios {
  input = """
    block toggle(switch: bool, a: int, b: int) returns (on: bool, y: int, z: int) \{
      on = false -> pre next;
      old = pre b;
      switch on \{
        true => \{ next = not switch; y = a; z = y + 1; }
        false => \{ next = switch; z = 0 -> old; y = z - b; }
      }
    }
    block named(x: int) returns (y: int) \{
      switch = x > 0;
      switch switch \{ true => \{ y = x; } false => \{ y = 0; } }
    }
    """
  stdout = """
    block toggle
      in     switch  bool  always
      in     a       int   always
      in     b       int   always
      out    on      bool  always
      out    y       int   always  needs a, b
      out    z       int   always  needs a
      local  old     int   always
      local  next    bool  always

    block named
      in     x       int   always
      out    y       int   always  needs x
      local  switch  bool  always

    """
  expect_listing("--locals", input, stdout)
}

test "a switch's clock mismatches are found" with scenarios {
  input = """
    type Mode = Off | Idle | Drive;
    block absent(mode: Mode, rpm: int when mode is Idle | Drive) returns (y: int) \{
      switch mode \{ Idle | Off => \{ y = rpm; } Drive => \{ y = 0; } }
    }
    block forgotten(mode: Mode, x: int) returns (y: int always) \{
      switch mode \{ Off => \{} Idle => \{ y = 1; } Drive => \{ y = x; } }
    }
    block other_arm(mode: Mode, x: int) returns (y: int) \{
      switch mode \{ Off => \{ t = x; y = t; } Idle | Drive => \{ y = 0 -> pre t; } }
    }
    block escapes(mode: Mode, c: bool, x: int) returns (y: int) \{
      switch mode \{ Off => \{ y = x when c; } Idle | Drive => \{} }
    }
    """
  expect_problems(input, 4, "clock mismatch")
}

test "bad switches are found" with scenarios {
  input = """
    type Mode = Off | Idle | Drive;
    block missing(mode: Mode) returns (y: int) \{
      switch mode \{ Off => \{ y = 0; } Idle => \{ y = 1; } }
    }
    block twice(mode: Mode) returns (y: int) \{
      switch mode \{ Off | Idle => \{ y = 0; } Idle | Drive => \{ y = 1; } }
    }
    block impossible(mode: Mode) returns (y: int) \{
      switch mode \{
        Off => \{ y = 0; }
        Idle | Drive => \{ switch mode \{ Off => \{ y = 1; } Idle => \{ y = 2; } Drive => \{ y = 3; } } }
      }
    }
    """
  expect_problems(input, 3, "bad switch")
}

test "feedback through a switch is found" with scenarios {
  input = """
    block chooses_itself(x: int) returns (y: int) \{
      high = y > x;
      switch high \{ true => \{ y = 0; } false => \{ y = 1; } }
    }
    block by_way_of_outside(c: bool) returns (y: int) \{
      t = y + 1;
      switch c \{ true => \{ y = t; } false => \{ y = 0; } }
    }
    """
  expect_problems(input, 2, "feedback without delay")
}

test "`last` keeps a sampled input, and delays it for a caller too" with scenarios {
  input = """
    block hold(fresh: bool, value: real when fresh) returns (held: real, before: real) \{
      held = merge fresh \{ true => value, false => last(value, 0.0) };
      before = last(value, 0.0);
    }
    block sensor(due: bool, raw: real) returns (smooth: real) \{
      smooth, old = hold(due, (raw + old) / 2.0 when due);
    }
    """
  stdout = """
    block hold
      in   fresh   bool  always
      in   value   real  when fresh
      out  held    real  always      needs fresh, value
      out  before  real  always

    block sensor
      in   due     bool  always
      in   raw     real  always
      out  smooth  real  always  needs due, raw

    """
  expect_listing("", input, stdout)
}

test "a switch may test the last mode, and `last` is a name" with scenarios {
  input = """
    type Mode = Idle | Drive | Limp;
    block choose(pedal: real, fault: bool) returns (mode: Mode) \{
      last = last(mode, Idle);
      switch last \{
        Idle | Drive => \{ mode = if fault then Limp else if pedal > 0.02 then Drive else Idle; }
        Limp => \{ mode = Limp; spent = last(spent, 0) + 1; }
      }
    }
    """
  stdout = """
    block choose
      in     pedal  real  always
      in     fault  bool  always
      out    mode   Mode  always             needs pedal, fault
      local  last   Mode  always
      local  spent  int   when last is Limp

    """
  expect_listing("--locals", input, stdout)
}

test "a block named `last` is called" with scenarios {
  input = """
    block last(a: int, b: int) returns (y: int) \{ y = a + b; }
    block top(x: int) returns (y: int) \{ y = last(x + 1, 0); }
    """
  stdout = """
    block last
      in   a  int  always
      in   b  int  always
      out  y  int  always  needs a, b

    block top
      in   x  int  always
      out  y  int  always  needs x

    """
  expect_listing("", input, stdout)
}

test "`last` of an expression is a name error" with scenarios {
  input = """
    block f(x: int) returns (y: int) \{ y = last(x + 1, 0); }
    """
  expect_problems(input, 1, "name error")
}

test "a start of another type is a type error" with scenarios {
  input = """
    block f(x: real) returns (y: real) \{ y = last(x, 0); }
    """
  expect_problems(input, 1, "type error")
}

test "a value is carried from one mode to the next" with scenarios {
  input = """
    type Mode = Idle | Drive | Limp;
    block engine(mode: Mode, speed: real, pedal: real) returns (torque: real) \{
      switch mode \{
        Idle => \{ trim = 800.0 - speed; torque = trim; }
        Drive => \{ torque = pedal + last(trim, 0.0); }
        Limp => \{ torque = 50.0 -> last(torque) - 1.0; }
      }
    }
    """
  stdout = """
    block engine
      in     mode    Mode  always
      in     speed   real  always
      in     pedal   real  always
      out    torque  real  always             needs mode, speed, pedal
      local  trim    real  when mode is Idle

    """
  expect_listing("--locals", input, stdout)
}

test "`last` decides nothing about its signal's clock" with scenarios {
  input = """
    block slow(due: bool, x: int, z: int) returns (y: int when due, count: int) \{
      y = last(x, 0) + z;
      count = 0 -> last(count) + 1;
    }
    """
  stdout = """
    block slow
      in   due    bool  always
      in   x      int   always
      in   z      int   when due
      out  y      int   when due  needs z
      out  count  int   always

    """
  expect_listing("", input, stdout)
}
