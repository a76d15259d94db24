// Examples of what covers the missing first value of a `pre`. recall.tests has those of `last`.
import server/scenarios
import ./helpers {
  braced, faults, faults_in, gaps, in_block, kinds_of, library, or_zero, report_on, when_true,
}
import ./main { expect_listing, expect_problems }

// --- Within a block ---

test "a `pre` needs a `->` somewhere on each way to an output" {
  expect gaps("y = 0 -> z * 2; z = pre x + pre y;").is_empty()
  expect gaps("y = pre x + (0 -> pre y) + pre 1;") == ["pre x", "pre 1"]
  expect gaps("y = z + (0 -> z); z = pre x;") == ["pre x"]
  expect gaps("y = pre x -> 0;") == ["pre x"]
}

test "a gap that nothing depends on is harmless" { expect gaps("y = x; z = pre pre x;").is_empty() }

test "a `->` covers one tick, however many there are" {
  expect gaps("y = 0 -> pre (0 -> pre x);").is_empty()
  expect gaps("y = 0 -> 0 -> pre pre x;") == ["pre x"]
}

test "a merge can choose an arm for the first time on any tick" {
  expect gaps("y = 0 -> merge c [ true => pre (x when c), false => 0 ];") == ["pre (x when c)"]
  expect gaps("y = merge c [ true => 0 -> pre (x when c), false => 0 ];").is_empty()
}

test "a gap that's sampled and merged again is still on the first tick" {
  expect gaps("y = 0 -> merge c [ true => x when c, false => pre y when not c ];").is_empty()
  expect gaps("y = merge c [ true => 0 -> (pre x when c), false => 0 ];").is_empty()
  expect gaps("y = merge c [ true => pre x when c, false => 0 ];") == ["pre x"]
}

test "a gap is on the first tick of the clock where its `pre` is, however deep the merges" {
  inner = "y = 0 -> merge c [ true => merge e [ true => z when e, false => 0 ], false => 0 ];"
  expect gaps("{inner} e = d when c; z = pre x when c;").is_empty()
  expect gaps("{inner} e = d when c; z = pre (x when c);") == ["pre (x when c)"]
}

test "a condition always needs a value, but the test of an `if` is an ordinary operand" {
  expect gaps("y = 0 -> merge e [ true => 1, false => 0 ]; e = pre c;") == ["pre c"]
  expect gaps("y = 0; z = x when e; e = pre c;") == ["pre c"]
  expect gaps("y = 0 -> if pre c then 1 else 0;").is_empty()
}

// --- Through a call ---

test "a block passes a gap on, delays it or covers it, as its equations do" {
  expect gaps("y = 0 -> same(pre x);").is_empty()
  expect gaps("y = same(pre x);") == ["pre x"]
  expect gaps("y = 0 -> late(pre x);") == ["pre x"]
  expect gaps("y = start(pre x);").is_empty()
  expect gaps("y = twice(pre x);") == ["pre x"]
  expect gaps("y = mirrored(pre x);") == ["pre x"]
  expect gaps("y = 0 -> fill(c, pre x when c);").is_empty()
  expect gaps("y = 0 -> fill(c, pre (x when c));") == ["pre (x when c)"]
  expect gaps("p, q = both(pre x); y = 0 -> p;").is_empty()
  expect gaps("p, q = both(pre x); y = 0 -> q;") == ["pre x"]
}

test "a gap can't reach a condition inside a block" {
  expect gaps("y = 0 -> test_sign(pre x);") == ["pre x"]
  expect gaps("e = pre c; y = declares(e, 1);") == ["pre c"]
}

test "a report says what needs the value, and why a `->` didn't help" {
  [problem] = report_on(in_block("y = 0 -> late(z); z = pre x;") + library).problems
    else panic("expected one problem")
  expect problem.labels.map(label => label.text) == [
    "has no value on its first tick",
    "`late` can pass the gap on to a later tick",
    "the output `y` depends on it",
  ]
}

// --- Through a switch ---

test "a switch's signal needs a first value, even if the switch defines nothing" {
  expect faults_in("y = 1; e = pre c; switch e [ true | false => [] ]")
    == ["pre c: the condition `e` depends on a previous value that doesn't exist yet"]
}

test "a `->` outside only covers an arm's `pre` if it has that arm's clock" {
  start = "y = 0 -> k; switch m [ Active => [ k = pre x; ]"
  expect kinds_of("{start} Standby => [] Off => [] ]") == ""
  expect kinds_of("{start} Standby => [ k = 0; ] Off => [] ]") == "history"
  expect kinds_of("{start} Standby | Off => [ k = 0; ] ]") == "history"
}

test "an arm's first tick may come late" with scenarios {
  input = """
    block late(c: bool, x: int) returns (y: int) \{
      switch c \{ true => \{ t = pre x; } false => \{ t = x; } }
      y = 0 -> t;
    }
    block covered(c: bool, x: int) returns (y: int) \{
      switch c \{ true => \{ y = 0 -> pre x; } false => \{ y = 1; } }
    }
    block unknown_mode(c: bool) returns (y: int) \{
      was = pre c;
      switch was \{ true => \{ t = 1; } false => \{ t = 2; } }
      y = 0 -> t;
    }
    """
  stdout = """
    block covered
      in   c  bool  always
      in   x  int   always
      out  y  int   always  needs c

    """
  expect_problems(input, 2, "undefined first value", stdout)
}

test "a `->` in an arm covers a `pre` that the arm reads from outside" {
  start = each(
    "w = pre x;",
    "w = pre (x when c);",
    "w = pre (x when d);",
    "w = pre (x when d is true | false);",
  )
  expect kinds_of("{start} y = k;" + or_zero("c", or_zero("d", "k = 0 -> w;"))) == ""
  expect kinds_of("{start} y = k;" + or_zero("c", or_zero("d", "k = w;"))) == "history"
  expect kinds_of("{start} y = k;" + or_zero("c", or_zero("d", "k = 0 -> pre w;"))) == "history"
}

test "a `->` around an arm that reads a `pre` covers it if it only runs on that `pre`'s ticks" {
  reader = or_zero("d", "k = w;")
  in_arm = when_true("c", "y = 0 -> k; {reader}")
  outside = "y = 0 -> k;" + or_zero("c", reader)
  expect kinds_of("w = pre (x when c);" + in_arm) == ""
  expect kinds_of("w = pre (x when d);" + in_arm) == "history"
  expect kinds_of("w = pre x when d;" + in_arm) == ""
  expect kinds_of("w = pre (x when c);" + outside) == "history"
  expect kinds_of("w = pre x when d;" + outside) == ""
}

// A switch on `m` whose arm `Off` is empty.
fn unless_off(standby: Str, active: Str) -> Text {
  "switch m [ Off => [] Standby => [ {standby} ] Active => [ {active} ] ]"
}

test "a `->` after a switch covers an outside `pre` that exists on all its ticks" {
  way = each(
    unless_off("k = w;", "k = w + 1;"),
    unless_off(or_zero("c", "k = w;"), "k = 0;"),
    unless_off("j = w;", "j = w;") + unless_off("k = j;", "k = j;"),
    unless_off("j = w;", "") + unless_off("k = j;", "k = 0;"),
  )
  start = "w = pre (x when m is not Off);"
  expect kinds_of("{start} {way} y = 0 -> k;") == ""
  expect kinds_of(start + when_true("d", "{way} y = 1; e = true -> k > 0; z = 1 when e;")) == ""
  expect kinds_of("{start} {way} y = k;") == "history"
  expect kinds_of("{start} {way} y = 0 -> pre k;") == "history"
}

test "a `->` covers a `pre` that comes through some arms of a switch" with scenarios {
  input = """
    type Mode = Off | Idle | Drive | Limp;
    block same(m: Mode, speed: int when m is Idle | Drive) returns (y: int) \{
      before = pre speed;
      switch m \{ Off | Limp => \{} Idle => \{ k = before; } Drive => \{ k = before + 1; } }
      y = 0 -> k;
    }
    block fewer(m: Mode, speed: int when m is not Off) returns (y: int) \{
      before = pre speed;
      switch m \{ Off | Limp => \{} Idle => \{ k = before; } Drive => \{ k = before + 1; } }
      y = 0 -> k;
    }
    """
  stdout = """
    block same
      in     m       Mode  always
      in     speed   int   when m is Idle | Drive
      out    y       int   when m is Idle | Drive  needs m
      local  before  int   when m is Idle | Drive
      local  k       int   when m is Idle | Drive

    block fewer
      in     m       Mode  always
      in     speed   int   when m is Idle | Drive | Limp
      out    y       int   when m is Idle | Drive         needs m
      local  before  int   when m is Idle | Drive | Limp
      local  k       int   when m is Idle | Drive

    """
  expect_listing("--locals", input, stdout)
}

test "a `->` after a switch doesn't cover a `pre` that exists on only some of its ticks" {
  for case in ["Standby", "Off | Standby"] {
    expect kinds_of("w = pre (x when m is {case}); y = 0 -> k;" + unless_off("k = w;", "k = 0;"))
      == "history"
  }
}

test "a `->` covers a `pre` that comes through a called block's switch, in or after that block" {
  body = braced(unless_off("k = a;", "k = a + 1;"))
  callee = "block pick(m: Mode, a: int when m is not Off) returns (k: int, covered: int) "
    + "\{ {body} covered = 0 -> k; }"
  call = "p, q = pick(m, pre (x when m is not Off));"
  expect faults(in_block("{call} y = q + (0 -> p);") + callee) == []
  expect faults(in_block("{call} y = q + p;") + callee).size == 1
}

test "of two switches that pass a gap on, the one that moves it is blamed" {
  good = unless_off("k = j;", "k = 0;") + "y = 0 -> k{each("", " + 1 + 1")};"
  bad = "switch m [ Off => [ n = 0; ] Standby => [ n = j; ] Active => [] ] z = 0 -> n + 1;"
  body = "w = pre (x when m is not Off);" + unless_off("j = w;", "") + good + bad
  expect faults(in_block(body, outputs: "y: int, z: int")) == [
    "pre (x when m is not Off): the output `z` depends on a previous value that doesn't exist yet",
  ]
}

test "a gap that a switch or a call moves to a later tick is still refused" with scenarios {
  input = """
    type Mode = Off | Idle | Drive | Limp;
    block twice(a: int) returns (b: int) \{ b = a * 2; }
    block late(a: int) returns (b: int) \{ b = 0 -> pre a; }
    block in_arm(m: Mode, speed: int when m is Idle | Drive) returns (y: int) \{
      switch m \{ Off | Limp => \{} Idle => \{ k = pre speed; } Drive => \{ k = 1; } }
      y = 0 -> k;
    }
    block more_arms(m: Mode, speed: int when m is Idle | Drive) returns (y: int) \{
      before = pre speed;
      switch m \{ Off => \{} Idle => \{ k = before; } Drive => \{ k = before + 1; } Limp => \{ k = 0; } }
      y = 0 -> k;
    }
    block too_fast(on: bool, speed: int when on) returns (y: int) \{
      switch on \{ true => \{ k = twice(last(speed)); } false => \{ k = 0; } }
      y = 0 -> k;
    }
    block delayed(on: bool, speed: int when on) returns (y: int) \{
      switch on \{ true => \{ k = late(last(speed)); } false => \{ k = 0; } }
      y = 0 -> (k when on);
    }
    """
  stdout = """
    block twice
      in   a  int  always
      out  b  int  always  needs a

    block late
      in   a  int  always
      out  b  int  always

    """
  expect_problems(input, 4, "undefined first value", stdout)
}
