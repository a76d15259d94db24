import server/scenarios
import ./helpers { faults, faults_in, in_block, report_on }
import ./main { expect_listing, expect_problems }
import ./network { Condition }

const hold = """
  block hold(fresh: bool, v: int) returns (held: int) \{
    held = merge fresh \{ true => v, false => (0 -> pre held) when not fresh };
  }

  """

test "signals that are combined have to agree" {
  expect faults_in("y = 1; z = (x when c) + (x + 1 when c is not false) * 2;").is_empty()
  for other in ["x", "(x when d)", "(x when not c)"] {
    expect faults_in("y = 1; z = (x when c) + {other};")
      == ["(x when c) + {other}: `+` combines different clocks"]
  }

  expect faults_in("y = x -> (x when c);") == ["x -> (x when c): `->` combines different clocks"]
  expect faults_in("y = if c then 1 else (x when c);")
    == ["if c then 1 else (x when c): `if` combines different clocks"]
}

test "one condition may be written in several ways, but a copy of it is another clock" {
  expect faults_in("y = 1; z = (x when m is not Off) + (x when m is Active | Standby);").is_empty()
  expect faults_in("y = 1; e = c; z = (x when c) + (x when e);").size == 1
}

test "a condition has the clock of what it samples" {
  expect faults_in("y = 1; e = d when c; z = x when c when e;").is_empty()
  expect faults_in("y = 1; z = x when c when d;")
    == ["x when c when d: a signal and the condition that samples it have different clocks"]
}

test "each arm of a merge exists exactly in its case" {
  expect faults_in("y = merge c [ true => x when c, false => 0 ];").is_empty()
  expect faults_in("y = merge c [ true => x, false => x when c ];")
    == ["x: this arm has to exist when c", "x when c: this arm has to exist when not c"]
  expect faults_in("y = merge m [ Off => 0, Standby | Active => x when m is Active ];")
    == ["x when m is Active: this arm has to exist when m is Standby | Active"]
}

test "a declared clock is kept" {
  expect faults("block b(c: bool, x: int) returns (y: int always) \{ y = x when c; }")
    == ["x when c: `y` and its equation have different clocks"]
  expect faults("block b(c: bool, x: int when c) returns (y: int when c) \{ y = x; }").is_empty()
}

test "a clock with two conditions is declared by its last" {
  text = "block b(c: bool, d: bool when c, x: int when d) returns () \{}"
  expect report_on(text).listing(false).ends_with("int   when c and d\n")
}

test "a condition that lists every case still makes a new clock" {
  expect faults_in("y = x + (x when c is true | false);")
    == ["x + (x when c is true | false): `+` combines different clocks"]
}

test "no clock depends on itself" {
  expect faults("block b(c: bool when d, d: bool when c) returns () \{}")
    == ["d: the clock of `d` depends on itself"]
  expect faults("block b(c: bool, x: int) returns (y: int) \{ y = x + (x when c); }")
    == ["x + (x when c): `+` combines different clocks"]
  expect faults("block b() returns (c: bool) \{ c = true when c; }") == [
    "c: `c` needs its own value on the same tick",
    "true when c: `c` and its equation have different clocks",
  ]
}

fn sampled_on(signal: NodeId) -> Clock {
  :when(Condition { signal, enumeration: 0, cases: Frozen.of([0]) })
}

test "the check of the solver's answer notices a cycle" {
  expect is_tree([sampled_on(1), :always, sampled_on(0)], 2)
  expect not is_tree([sampled_on(0)], 1)
  expect not is_tree([sampled_on(1), sampled_on(0)], 2)
  expect not is_tree([:always, sampled_on(1)], 1)
}

test "a block's clocks are checked at each call, under the caller's names" {
  expect faults(in_block("y = hold(c, x when c) + hold(d, x when d);") + hold).is_empty()
  expect faults(in_block("y = hold(c, x when d);") + hold)
    == ["x when d: the input `v` of `hold` has to exist when c"]
}

test "a block can run on a slower clock" {
  slow = "e = d when c; z = hold(e, x when c when e);"
  expect faults(in_block("{slow} y = hold(c, z);") + hold).is_empty()
  expect faults(in_block("{slow} y = x + z;") + hold) == ["x + z: `+` combines different clocks"]
}

test "a condition in a signature needs a name on both sides" {
  expect faults(in_block("y = hold(c or d, 1);") + hold)
    == ["c or d: `hold` uses `fresh` as a clock, so this has to be a named signal"]
  expect faults_in("e = x > 0; y = x when e;")
    == ["y: the clock of `y` depends on `e`, which a caller can't see"]

  poll = "block poll(v: int when due) returns (due: bool) \{ due = true -> not pre due; }"
  expect faults(in_block("y = 1; e = poll(x when e);") + poll).is_empty()
  expect faults(in_block("y = 1; e = not poll(1);") + poll)
    == ["poll(1): `poll` uses `due` as a clock, so this has to be a named signal"]
}

test "an input may be sampled on an output, in a file whose lines end with CR LF" with scenarios {
  input = """
    // Asks for a value on every other tick.
    block poll(value: int when due) returns (due: bool, seen: int) \{
      due = true -> not pre due;
      seen = merge due \{ true => value, false => last(value, 0) };
    }

    """
  stdout = """
    block poll
      in   value  int   when due
      out  due    bool  always
      out  seen   int   always    needs value

    """
  expect_listing("", input.replace("\n", "\r\n"), stdout)
}

test "an output may be sampled on another output, but not on a local" with scenarios {
  input = """
    block positive(x: int) returns (y: int) \{
      high = x > 0;
      y = x when high;
    }
    block shown(x: int) returns (high: bool, y: int) \{
      high = x > 0;
      y = x when high;
    }
    """
  stdout = """
    block shown
      in   x     int   always
      out  high  bool  always     needs x
      out  y     int   when high  needs x

    """
  expect_problems(input, 1, "clock mismatch", stdout)
  expect faults(input) == ["y: the clock of `y` depends on `high`, which a caller can't see"]
}

test "a caller of a block that didn't pass is named, and not blamed" {
  bad = "block bad(a: int) returns (b: int) \{ b = 1.0; }"
  report = report_on(in_block("y = bad(x);") + bad)
  expect report.problems.size == 1
  expect report.skipped.map(skipped => "{skipped.block} {skipped.callee}") == ["test bad"]
}

fn advice_on(equations: Str) -> Text? { report_on(in_block(equations)).problems[0].help }

test "the advice fits the place of the mismatch" {
  expect advice_on("y = x + (x when not c);")
    == "sample the faster signal with `when not c`, or fill in the slower one with `merge`"
  expect advice_on("y = merge c \{ true => x, false => 0 };") == "sample it with `when c`"
  expect advice_on("y = (x -> pre y) when c;") == "fill in its other ticks with `merge`"
  expect advice_on("y = x when c when c;") == "the signal is already sampled on this condition"
  expect advice_on("y = x when c when d;")
    == "sample the condition with `when c` too, in an equation of its own"
  expect advice_on("y = (x when c) + (x when d);") is none
}
