// Examples of each rule for switches, in the order of README.md. Their first values are in
// history.tests, and the locals that stay in an arm or leave it are in homes.tests.
import server/scenarios
import ./helpers { absent, faults, faults_in, in_block, kinds_of, report_on, rows_of, when_true }
import ./main { expect_listing, expect_problems }

// --- Form ---

test "a controller is written mode by mode" with scenarios {
  input = """
    type Mode = Off | Idle | Drive;
    block regulate(error: real) returns (u: real) \{ u = error + (0.0 -> pre u); }
    block engine(mode: Mode, hot: bool, target: real, speed: real) returns (torque: real) \{
      switch mode \{
        Off => \{ torque = 0.0; rested = 0 -> pre rested + 1; }
        Idle | Drive => \{
          error = target - speed;
          switch hot \{
            true => \{ share = 0.5; torque = share * error; }
            false => \{ torque = regulate(error); }
          }
        }
      }
    }
    """
  stdout = """
    block regulate
      in   error  real  always
      out  u      real  always  needs error

    block engine
      in     mode    Mode  always
      in     hot     bool  always
      in     target  real  always
      in     speed   real  always
      out    torque  real  always                             needs mode, hot, target, speed
      local  rested  int   when mode is Off
      local  error   real  when mode is Idle | Drive
      local  share   real  when mode is Idle | Drive and hot

    """
  expect_listing("--locals", input, stdout)
}

test "an arm may be empty, and a comma may follow it" {
  expect faults_in("switch m [ Active => [], Off | Standby => [] ] y = 1;").is_empty()
  expect faults_in("y = 1; switch c [ true => [] false => [], ]").is_empty()
  expect faults_in("switch c [ true => [],, ]") == [",: expected a case, but found `,`"]
  expect faults_in("switch c [ true => y = 1; ]") == ["y: expected `\{`, but found `y`"]
  expect faults_in("switch x > 0 [ true => [] ]") == [">: expected `\{`, but found `>`"]
}

test "`switch` is still a name" {
  expect faults_in("y = 1; switch = c; switch switch [ true | false => [] ]").is_empty()
  pair = "block switch() returns (p: int, q: int) \{ p = 1; q = 2; }"
  expect faults(in_block("switch, y = switch();") + pair).is_empty()
  kind = "type switch = switch;"
  expect faults(in_block("y = 1; k = switch; switch k [ switch => [] ]") + kind).is_empty()
}

// --- Cases ---

test "a switch lists each case exactly once" {
  expect faults_in("y = 1; switch m [ Standby => [] ]")
    == ["switch m: no arm covers `Off`, `Active`"]
  expect faults_in("y = 1; switch c []") == ["switch c: no arm covers `true`, `false`"]
  for arms in ["true => [] false | true => []", "true | true => [] false => []"] {
    expect faults_in("y = 1; switch c [ {arms} ]") == ["true: `true` is listed 2 times"]
    expect report_on(in_block("y = 1; switch c [ {arms} ]")).problems[0].kind.title == "bad switch"
  }
}

fn inner_faults(arms: Str) -> List<Text> {
  inner = "switch c [ true => [ switch m [ {arms} ] ] false => [] ]"
  faults_in("y = 1; switch m [ Off => [] Standby | Active => [ {inner} ] ]")
}

test "an inner switch on the same signal lists just the cases that are still possible" {
  expect inner_faults("Active => [] Standby => [ switch m [ Standby => [] ] ]").is_empty()
  expect inner_faults("Active => []") == ["switch m: no arm covers `Standby`"]
  expect inner_faults("Active => [] Standby | Off => []")
    == ["Off: an arm around this switch has ruled out `Off`"]
}

test "bad switches are found" with scenarios {
  input = """
    type Mode = Off | Idle | Drive;
    block missing(mode: Mode) returns (y: int) \{
      switch mode \{ Off => \{ y = 0; } Idle => \{ y = 1; } }
    }
    block twice(mode: Mode) returns (y: int) \{
      switch mode \{ Off | Idle => \{ y = 0; } Idle | Drive => \{ y = 1; } }
    }
    block impossible(mode: Mode) returns (y: int) \{
      switch mode \{
        Off => \{ y = 0; }
        Idle | Drive => \{ switch mode \{ Off => \{ y = 1; } Idle => \{ y = 2; } Drive => \{ y = 3; } } }
      }
    }
    """
  expect_problems(input, 3, "bad switch")
}

test "a switch tests a signal for that signal's own cases" {
  expect faults_in("y = 1; switch e [ true => [] false => [] ]")
    == ["e: there's no signal named `e`"]
  expect faults_in("y = 1; switch c [ On => [] true | Off => [] ]")
    == ["On: there's no case named `On`", "Off: `Off` isn't a case of `bool`"]
  expect faults_in("y = 1; switch x [ true => [] false => [] ]")
    == ["true: `x` is tested as bool, but it's int"]
  expect faults_in("y = 1; switch c [ true => [] Standby => [] ]")
    == ["Standby: `c` is tested as Mode, but it's bool"]
  expect faults_in("y = 1; switch x []") == ["switch x: `x` has no cases"]
}

test "a merge in an arm still lists every case" {
  start = "y = 1; switch c [ false => [] true => [ k = merge c [ true => x when c"
  expect faults_in("{start}, false => 0 ]; ] ]") == []
  expect faults_in("{start} ]; ] ]") == ["merge c \{ true => x when c }: no arm covers `false`"]
}

// --- Ticks ---

test "an arm sees outside signals on its own ticks, and a clock that nothing decides is the arm's" {
  inner = "switch d [ true => [] false => [ deep = k + x; ] ]"
  expect rows_of("y = 1; switch c [ true => [ k = 1; {inner} slow = x when d; ] false => [] ]")
    == ["y int always", "k int when c", "deep int when c and not d", "slow int when c and d"]
}

test "an arm only runs when its tested signal exists" {
  inner = "e = m when d; switch e [ Off => [ k = x; ] Standby | Active => [] ]"
  expect rows_of("y = 1; {inner}")[2] == "k int when d and e is Off"
  expect rows_of("y = 1; switch c [ true => [ {inner} ] false => [] ]")[2]
    == "k int when c and d and e is Off"
}

// --- Reading ---

test "an arm can only read, test or pass on a signal that exists on all its ticks" {
  use = each(
    "k = w and w;",
    "k = pre w;",
    "k = x when w;",
    "k = merge w [ true | false => 1 ];",
    "k = same(w);",
    "switch w [ true => [ k = v; ] false => [] ]",
  )
  start = "y = 1; w = c when m is not Off; v = 1 when w;"
  same = "block same(a: bool) returns (b: bool) \{ b = a; }"
  expect faults(in_block("{start} switch m [ Active => [ {use} ] Off | Standby => [] ]") + same)
    == []
  expect faults(in_block("{start} switch m [ Off | Active => [ {use} ] Standby => [] ]") + same)
    == [absent("w", "m is Off | Active")]
}

test "a signal's conditions may be tested in any order, but not through another signal" {
  start = "y = 1; w = x when c; e = c;"
  expect faults_in(start + when_true("c", when_true("d", "k = w;"))) == []
  expect faults_in(start + when_true("d", when_true("c", "k = w;"))) == []
  expect faults_in(start + when_true("d", when_true("e", "k = w;"))) == [absent("w", "d and e")]
}

test "switches nest in any order" with scenarios {
  input = """
    type Mode = Off | Idle | Drive;
    block hold(fresh: bool, value: int) returns (held: int) \{
      held = merge fresh \{ true => value, false => 0 -> pre held when not fresh };
    }
    block nested(mode: Mode, set: bool, speed: int, wish: int when set, trim: int when mode is Idle) returns (y: int) \{
      switch mode \{
        Off => \{ y = 0; }
        Idle | Drive => \{
          caught = speed when set;
          target = hold(set, caught);
          switch set \{
            true => \{ switch mode \{ Idle => \{ y = wish + trim; } Drive => \{ y = wish; } } }
            false => \{ y = target; }
          }
        }
      }
    }
    """
  stdout = """
    block hold
      in   fresh  bool  always
      in   value  int   when fresh
      out  held   int   always      needs fresh, value

    block nested
      in     mode    Mode  always
      in     set     bool  always
      in     speed   int   always
      in     wish    int   when set
      in     trim    int   when mode is Idle
      out    y       int   always                             needs mode, set, speed, wish, trim
      local  caught  int   when mode is Idle | Drive and set
      local  target  int   when mode is Idle | Drive

    """
  expect_listing("--locals", input, stdout)
}

test "all that an arm's clock says of a signal counts together" {
  start = "y = 1; w = x when m is Standby; e = c when m is not Off;"
  inner = "switch m [ Off | Standby => [ k = w; ] Active => [] ]"
  expect faults_in(start + when_true("e", inner)) == []
  expect faults_in(start + inner) == [absent("w", "m is Off | Standby")]
}

test "a condition that lists every case only follows from a test of its signal" {
  start = "y = 1; w = x when c is true | false;"
  expect faults_in(start + when_true("c", "k = w;")) == []
  expect faults_in(start + when_true("d", "k = w;")) == [absent("w", "d")]
}

test "being read from an arm decides nothing about a signal's clock" {
  expect rows_of("y = 1; w = 1;" + when_true("c", "k = w + y;"))
    == ["y int always", "w int always", "k int when c"]
}

test "an arm can read what another switch defines, but not what another of its own arms does" {
  expect faults_in(when_true("c", "k = x;") + when_true("d", when_true("c", "z = k;")) + "y = k;")
    == []
  expect faults_in("switch c [ true => [ k = x; y = k; ] false => [ y = 0 -> pre k; ] ]")
    == [absent("k", "not c")]
}

test "a condition that an arm defines is the same signal as outside" {
  inner = "switch e [ true => [ y = w; ] false => [ y = 0; ] ]"
  expect faults_in(
    "w = x when e; switch c [ true => [ e = d; {inner} ] false => [ e = c; y = 1; ] ]"
  ) == []
}

test "a switch's clock mismatches are found" with scenarios {
  input = """
    type Mode = Off | Idle | Drive;
    block absent(mode: Mode, rpm: int when mode is Idle | Drive) returns (y: int) \{
      switch mode \{ Idle | Off => \{ y = rpm; } Drive => \{ y = 0; } }
    }
    block forgotten(mode: Mode, x: int) returns (y: int always) \{
      switch mode \{ Off => \{} Idle => \{ y = 1; } Drive => \{ y = x; } }
    }
    block other_arm(mode: Mode, x: int) returns (y: int) \{
      switch mode \{ Off => \{ t = x; y = t; } Idle | Drive => \{ y = 0 -> pre t; } }
    }
    block escapes(mode: Mode, c: bool, x: int) returns (y: int) \{
      switch mode \{ Off => \{ y = x when c; } Idle | Drive => \{} }
    }
    """
  expect_problems(input, 4, "clock mismatch")
}

// --- Defining ---

test "a signal exists on the ticks of the arms that define it" {
  arms = "Active => [ k = 1; y = k; ] Off => [ y = 0; rest = c; ] Standby => [ y = 1; k = 2; ]"
  expect rows_of("sum = k + (x when m is not Off); switch m [ {arms} ]") == [
    "y int always needs m",
    "sum int when m is Standby | Active",
    "k int when m is Standby | Active",
    "rest bool when m is Off",
  ]
}

test "an output that some arms define has an ordinary clock" with scenarios {
  input = """
    type Mode = Off | Idle | Drive;
    block meter(mode: Mode, rpm: int when mode is not Off, pedal: int) returns (fuel: int, droop: int) \{
      switch mode \{
        Drive => \{ fuel = rpm * pedal; },
        Off => \{},
        Idle => \{ droop = 800 - rpm; fuel = droop * 2; },
      }
    }
    block top(m: Mode, rpm: int, pedal: int) returns (total: int) \{
      fuel, droop = meter(m, rpm when m is Idle | Drive, pedal);
      total = merge m \{ Off => 0, Idle | Drive => fuel };
    }
    """
  stdout = """
    block meter
      in   mode   Mode  always
      in   rpm    int   when mode is Idle | Drive
      in   pedal  int   always
      out  fuel   int   when mode is Idle | Drive  needs mode, rpm, pedal
      out  droop  int   when mode is Idle          needs mode, rpm

    block top
      in   m      Mode  always
      in   rpm    int   always
      in   pedal  int   always
      out  total  int   always  needs m, rpm, pedal

    """
  expect_listing("", input, stdout)
}

test "a signal that every arm defines has the clock of a merge, and needs just the tested signal" {
  text = "block b(c: bool, d: bool, x: int) returns (y: int when c) \{"
    + "switch d \{ true => \{ y = x; } false => \{ y = 0; } } }"
  expect report_on(text).listing(false).lines()[2..].join("\n")
    == "  in   d  bool  when c\n  in   x  int   always\n  out  y  int   when c  needs d, x"
}

test "each arm of one switch may define a name once, and nothing else may" {
  twice = each(
    when_true("c", "k = 1; k = 2;"),
    "k = 1;" + when_true("c", "k = 2;"),
    when_true("c", "k = 1;") + "k = 2;",
    when_true("c", "k = 1;" + when_true("d", "k = 2;")),
    when_true("c", "k = 1;") + "switch c [ true => [] false => [ k = 2; ] ]",
  )
  expect faults_in("y = 1; {twice}") == ["k: `k` is defined twice"]
}

test "an arm can't define an input, and a name has one type in all arms" {
  expect faults_in("y = 1;" + when_true("c", "x = 1;"))
    == ["x: `x` is an input, so it can't have an equation"]
  expect faults_in("switch c [ true => [ y = 0.5; k = 1; ] false => [ y = 1; k = r; ] ]")
    == ["0.5: expected int, but this is real", "r: expected int, but this is real"]
}

test "a mismatch with a declared clock names the arms that forget the output" {
  body = "switch m [ Off => [] Standby => [] Active => [ y = 1; ] ]"
  expect faults(in_block(body, outputs: "y: int when m is Active")) == []
  expect faults(in_block(body, outputs: "y: int always"))
    == ["y: `y` has to exist always, but has no equation for `Off`, `Standby`"]
  expect faults(in_block(body, outputs: "y: int when m is not Off"))
    == ["y: `y` has to exist when m is Standby | Active, but has no equation for `Standby`"]
  expect faults(in_block("switch c [ true | false => [ y = 1; ] ]", outputs: "y: int when c"))
    == ["switch c: `y` and its equation have different clocks"]
  inner = when_true("d", "y = 1;")
  expect faults(
    in_block(
      "switch m [ Off => [ {inner} ] Standby | Active => [ y = 0; ] ]",
      outputs: "y: int always",
    )
  ) == ["y: `y` has to exist when m is Off to leave its arm, but has no equation for `false`"]
}

test "an output's clock can't depend on a local that a switch tests" {
  expect faults_in("e = c;" + when_true("e", "y = 1;"))
    == ["y: the clock of `y` depends on `e`, which a caller can't see"]
}

// --- Feedback ---

test "whatever a switch defines needs the tested signal" {
  expect kinds_of("e = y > 0; switch e [ true => [ y = 0; ] false => [ y = 1; ] ]") == "feedback"
  expect kinds_of("y = 1; switch e [ true => [ e = c; ] false => [ e = d; ] ]") == "feedback"
  expect kinds_of("y = 1;" + when_true("e", "e = c;")) == "feedback clock"
}

test "feedback through a switch is found" with scenarios {
  input = """
    block chooses_itself(x: int) returns (y: int) \{
      high = y > x;
      switch high \{ true => \{ y = 0; } false => \{ y = 1; } }
    }
    block by_way_of_outside(c: bool) returns (y: int) \{
      t = y + 1;
      switch c \{ true => \{ y = t; } false => \{ y = 0; } }
    }
    """
  expect_problems(input, 2, "feedback without delay")
}

test "an arm depends only on its own definitions, also from an arm inside it" {
  inner = "switch d [ true => [ z = y; ] false => [ z = 0; ] ]"
  expect kinds_of("switch c [ true => [ y = x; {inner} ] false => [ z = x; y = z; ] ]") == ""
  expect kinds_of("switch c [ true => [ y = z; {inner} ] false => [ z = x; y = z; ] ]")
    == "feedback"
  expect kinds_of("w = z; switch c [ true => [ y = x; {inner} ] false => [ z = y; y = w; ] ]")
    == "feedback"
}

test "arms may compute in opposite orders, and `switch` is a name" with scenarios {
  input = """
    block toggle(switch: bool, a: int, b: int) returns (on: bool, y: int, z: int) \{
      on = false -> pre next;
      old = pre b;
      switch on \{
        true => \{ next = not switch; y = a; z = y + 1; }
        false => \{ next = switch; z = 0 -> old; y = z - b; }
      }
    }
    block named(x: int) returns (y: int) \{
      switch = x > 0;
      switch switch \{ true => \{ y = x; } false => \{ y = 0; } }
    }
    """
  stdout = """
    block toggle
      in     switch  bool  always
      in     a       int   always
      in     b       int   always
      out    on      bool  always
      out    y       int   always  needs a, b
      out    z       int   always  needs a
      local  old     int   always
      local  next    bool  always

    block named
      in     x       int   always
      out    y       int   always  needs x
      local  switch  bool  always

    """
  expect_listing("--locals", input, stdout)
}

test "a cycle is shown at the equation of the arm that's on it" {
  text = in_block("w = y; switch c [ true => [ y = 0; ] false => [ y = w; ] ]")
  expect text[report_on(text).problems[0].span.start..].starts_with("y = w;")
}
