// Examples of what covers the gap that `last(x)` has until `x` has existed.
import server/scenarios
import ./helpers { faults, faults_in, gaps, in_block, kinds_of, report_on, when_true }
import ./main { expect_listing }

const w_when_c = "w = x when c;"

// --- Within a block ---

test "with no start, a `last` needs a `->` on each way to an output or a condition" {
  expect kinds_of("y = 0 -> last(y) + last(x); unused = last(x);") == ""
  expect faults_in("y = last(x) -> 0;")
    == ["last(x): the output `y` depends on a previous value that doesn't exist yet"]
  expect faults_in("y = 1; e = last(c);" + when_true("e", ""))
    == ["last(c): the condition `e` depends on a previous value that doesn't exist yet"]
}

test "the `->` that covers a `last` has to come before another delay" {
  expect kinds_of("k = last(x); y = 0 -> {each("pre k", "last(k)", "last(k, 0)")};") == "history"
  expect kinds_of("k = 0 -> last(x); y = last(k, 0);") == ""
  expect kinds_of("y = 0 -> last(y, last(x));") == ""
}

test "a `last` carries a gap in its signal past any `->`, and one in its start stays put" {
  expect kinds_of("w = pre x; y = {each("", "0 -> ")}last(w, 0);") == "history"
  expect kinds_of("y = last(x, pre x);") == "history"
  expect kinds_of("y = 0 -> last(x, pre x);") == ""
}

test "a `->` only covers `last(x)` if `x` exists on every tick of that `->`" {
  start = "w = x when m is not Off;"
  covered = "y = 0 -> last(w);"
  expect kinds_of(start + covered) == "history"
  expect kinds_of(start + when_true("c", covered)) == "history"
  expect kinds_of("{start} y = w -> last(w);") == ""
  expect kinds_of("{start} y = (x when m is Active) -> last(w);") == ""
  expect kinds_of("{start} switch m [ Off | Active => [ {covered} ] Standby => [] ]") == "history"
  inner = "switch m [ Active => [ {covered} ] Off | Standby => [ y = 0; ] ]"
  expect kinds_of(start + inner) == ""
  expect kinds_of(start + when_true("c", inner)) == ""
}

test "the `->` that covers a `last` may be on a slower clock, or past a switch" {
  start = "w = x when c; k = last(w) + 1;"
  expect kinds_of("{start} y = 0 -> (k when c);") == ""
  expect kinds_of("{start} y = (0 -> k) when c;") == "history"
  inner = "switch c [ true => [ y = 0 -> k; ] false => [ y = 0; ] ]"
  expect kinds_of(start + when_true("d", inner)) == ""
  expect kinds_of(start + when_true("d", "y = 0 -> k;")) == "history"
  arms = "Off => [] Standby => [ k = last(y); ] Active => [ k = last(y) + 1; ]"
  expect kinds_of("y = 0 -> k; switch m [ {arms} ]") == ""
}

// --- Through a switch ---

test "an arm may run twice before the arm that defines its `last`'s signal" {
  other = "false => [ y = 0 -> last(k); ]"
  expect kinds_of("switch c [ true => [ k = x; y = k; ] {other} ]") == "history"
  expect kinds_of(when_true("c", "k = x; y = 0 -> last(k);")) == ""
  expect kinds_of("switch c [ true | false => [ k = x; ] ] y = 0 -> last(k);") == ""
}

test "unlike its `pre`, an arm's `last` can be covered from outside" {
  start = "w = x when c; y = 0 -> k; switch c [ false => [ k = 0; ]"
  expect kinds_of("{start} true => [ k = last(y); ] ]") == ""
  expect kinds_of("{start} true => [ k = last(w); ] ]") == "history"
}

// --- Through a call ---

test "a block passes the gap of a `last` on, delays it or covers it, as its equations do" {
  expect gaps("{w_when_c} y = start(last(x)) + (0 -> same(last(x)));") == []
  expect gaps("{w_when_c} y = start(last(w)) + w;") == []
  expect gaps("{w_when_c} y = start(last(w)) + x;") == ["last(w)"]
  expect gaps("{w_when_c} y = 0 -> recalled(last(x)) + recalled(pre x);") == ["last(x)", "pre x"]
  expect gaps("{w_when_c} y = 0 -> test_sign(last(x));") == ["last(x)"]
}

test "a slower `->` doesn't cover a `last` that a delay or a block has taken on other ticks" {
  for taker in ["pre z", "last(z)", "last(z, 0)", "recalled(z)", "same(z)"] {
    expect gaps("{w_when_c} z = 0 -> last(w); k = {taker}; y = 0 -> (k when c);") == ["last(w)"]
  }

  expect gaps("{w_when_c} z = 0 -> last(w); k = last(x, z); y = 0 -> same(k when c);") == []
}

test "a `->` covers a `last` after a call that only runs when its signal exists" with scenarios {
  input = """
    block twice(a: int) returns (b: int) \{ b = a * 2; }
    block switched(on: bool, speed: int when on) returns (y: int) \{
      switch on \{ true => \{ k = twice(last(speed)); } false => \{ k = 0; } }
      y = 0 -> (k when on);
    }
    block merged(on: bool, speed: int when on) returns (y: int) \{
      k = merge on \{ true => twice(last(speed)), false => 0 };
      y = 0 -> (k when on);
    }
    """
  stdout = """
    block twice
      in   a  int  always
      out  b  int  always  needs a

    block switched
      in     on     bool  always
      in     speed  int   when on
      out    y      int   when on  needs on
      local  k      int   always

    block merged
      in     on     bool  always
      in     speed  int   when on
      out    y      int   when on  needs on
      local  k      int   always

    """
  expect_listing("--locals", input, stdout)
}

test "a block that only runs with `x` lets a slower `->` cover `last(x)`, unless it delays it" {
  start = "y = 0 -> (k when c); k = merge c [ false => 0, true =>"
  expect gaps("{w_when_c} {start} same(same(last(w))) + start(last(w)) ];") == []
  expect gaps("{w_when_c} {start} same(last(w)) + recalled(last(w)) ];") == ["last(w)"]
  expect gaps("{w_when_c} {start} test_sign(last(w)) ];") == ["last(w)"]
}

test "a block may both pass the gap of a `last` on, and cover it before a delay" {
  both = "block both(a: int) returns (p: int, q: int) \{ q = 0 -> pre (0 -> a); p = a + q; }"
  start = "w = x when c; p, q = both(last(w)); k = merge c [ true => p, false => 0 ];"
  expect faults(in_block("{start} y = q + (0 -> (k when c));") + both) == []
  expect faults(in_block("{start} y = q + (k when c);") + both).size == 1
}

// --- Reports ---

fn labels_of(body: Str) -> List<Text> {
  report_on(in_block(body)).problems.flat_map(problem => problem.labels.map(label => label.text))
}

test "a report names the signal that may not have existed" {
  expect labels_of("w = x when c; y = 0 -> last(w);")
    == ["has no value until `w` has existed", "the output `y` depends on it"]
}

test "each `last` that's too early is reported, with an output that needs it then" {
  expect gaps("{w_when_c} v = x when d; y = 0 -> last(w) + last(v) + last(x) + last(w);")
    == ["last(w)", "last(v)", "last(w)"]
  body = "w = x when c; k = last(w); y = 0 -> (k when c); z = 0 -> 1 + 2 * k;"
  expect faults(in_block(body, outputs: "y: int, z: int"))
    == ["last(w): the output `z` depends on a previous value that doesn't exist yet"]
}
