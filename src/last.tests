// Examples of each rule for `last`.
import ./helpers { faults, faults_in, gaps, in_block, kinds_of, report_on, rows_of, when_true }

test "`last` takes a signal's name" {
  expect faults_in("y = last(x, 0) + last(y, x) + last((k), 0,); k = 1;") == []
  for argument in ["x + 1", "1", "pre x", "x when c", "last(x, 0)"] {
    expect faults_in("y = last({argument}, 0);")
      == ["{argument}: `last` has to be given a signal's name"]
  }

  for name in ["typo", "Off", "true", "gain", "test"] {
    expect faults(in_block("y = last({name}, 0);") + "const gain = 2;")
      == ["{name}: there's no signal named `{name}`"]
  }
}

test "a wrong number of arguments or of results is a name error" {
  expect kinds_of(each("y = last();", "y = last(x, 0, 0);", "y, z = last(x, 0);")) == "naming"
}

test "`last` is still a name, and a block of that name is called wherever it's declared" {
  expect faults_in("last = last(last, x); y = last;") == []
  expect faults(in_block("y = last(x, last);") + "const last = 2;") == []
  block = "block last(a: real) returns (b: int) \{ b = 1; }"
  expect faults(in_block("y = last(r + r);") + block) == []
  expect faults(block + in_block("y = last(x, 0);"))
    == ["last(x, 0): `last` has 1 input, but is given 2"]
}

test "the result and the start have the signal's type" {
  expect rows_of("y = 1; k = last(m, Off);")[1] == "k Mode always"
  expect faults_in("y = last(x, 0.5);") == ["0.5: expected int, but this is real"]
  expect faults_in("y = last(k, 0.5); k = r;") == ["last(k, 0.5): expected int, but this is real"]
}

test "the result fits any clock, which is that of its start" {
  expect rows_of("w = x when c; y = last(w, 0); k = last(w, 0) + (x when d);")
    == ["y int always", "w int when c", "k int when d"]
  expect rows_of("y = last(x, 0 when c);") == ["y int when c needs c"]
  expect kinds_of("y = x + last(x, 0 when c);") == "clock"
}

test "an arm needn't see the signal, but has to see what the start reads" {
  start = "y = 1; w = x when c;"
  expect rows_of(start + when_true("d", "k = last(w, 0);"))[2] == "k int when d"
  expect kinds_of(start + when_true("d", "k = last(w, w);")) == "clock"
}

test "`last` delays its signal, and not its start" {
  expect rows_of("y = last(x, 0) + last(y, 0);") == ["y int always"]
  expect rows_of("y = last(y, x);") == ["y int always needs x"]
  expect kinds_of("y = last({each("x", "y")}, y);") == "feedback"
}

test "a gap in the signal is carried past any `->`, and one in the start stays on its tick" {
  expect kinds_of("w = pre x; y = {each("", "0 -> ")}last(w, 0);") == "history"
  expect kinds_of("y = last(x, pre x);") == "history"
  expect kinds_of("y = 0 -> last(x, pre x);") == ""
}

test "with no start, a `last` needs a `->` on each way to an output or a condition" {
  expect kinds_of("y = 0 -> last(y) + last(x); unused = last(x);") == ""
  expect faults_in("y = last(x) -> 0;")
    == ["last(x): the output `y` depends on a previous value that doesn't exist yet"]
  expect faults_in("y = 1; e = last(c);" + when_true("e", ""))
    == ["last(c): the condition `e` depends on a previous value that doesn't exist yet"]
}

test "that `->` has to come before another delay" {
  expect kinds_of("k = last(x); y = 0 -> {each("pre k", "last(k)", "last(k, 0)")};") == "history"
  expect kinds_of("k = 0 -> last(x); y = last(k, 0);") == ""
  expect kinds_of("y = 0 -> last(y, last(x));") == ""
}

test "a `->` only covers it if the signal exists on every tick of that `->`" {
  start = "w = x when m is not Off;"
  covered = "y = 0 -> last(w);"
  expect kinds_of(start + covered) == "history"
  expect kinds_of(start + when_true("c", covered)) == "history"
  expect kinds_of("{start} y = w -> last(w);") == ""
  expect kinds_of("{start} y = (x when m is Active) -> last(w);") == ""
  expect kinds_of("{start} switch m [ Off | Active => [ {covered} ] Standby => [] ]") == "history"
  inner = "switch m [ Active => [ {covered} ] Off | Standby => [ y = 0; ] ]"
  expect kinds_of(start + inner) == ""
  expect kinds_of(start + when_true("c", inner)) == ""
}

test "an arm may run twice before the arm that defines the signal" {
  other = "false => [ y = 0 -> last(k); ]"
  expect kinds_of("switch c [ true => [ k = x; y = k; ] {other} ]") == "history"
  expect kinds_of(when_true("c", "k = x; y = 0 -> last(k);")) == ""
  expect kinds_of("switch c [ true | false => [ k = x; ] ] y = 0 -> last(k);") == ""
}

test "unlike its `pre`, an arm's `last` can be covered from outside" {
  start = "w = x when c; y = 0 -> k; switch c [ false => [ k = 0; ]"
  expect kinds_of("{start} true => [ k = last(y); ] ]") == ""
  expect kinds_of("{start} true => [ k = last(w); ] ]") == "history"
}

const w_when_c = "w = x when c;"

test "a block passes its gap on, delays it or covers it, as its equations do" {
  expect gaps("{w_when_c} y = start(last(x)) + (0 -> same(last(x)));") == []
  expect gaps("{w_when_c} y = start(last(w)) + w;") == []
  expect gaps("{w_when_c} y = start(last(w)) + x;") == ["last(w)"]
  expect gaps("{w_when_c} y = 0 -> recalled(last(x)) + recalled(pre x);") == ["last(x)", "pre x"]
  expect gaps("{w_when_c} y = 0 -> test_sign(last(x));") == ["last(x)"]
}

fn labels_of(body: Str) -> List<Text> {
  report_on(in_block(body)).problems.flat_map(problem => problem.labels.map(label => label.text))
}

test "a report names the signal that may not have existed" {
  expect labels_of("w = x when c; y = 0 -> last(w);")
    == ["has no value until `w` has existed", "the output `y` depends on it"]
}

test "that `->` may be on a slower clock than the `last`, or past a switch" {
  start = "w = x when c; k = last(w) + 1;"
  expect kinds_of("{start} y = 0 -> (k when c);") == ""
  expect kinds_of("{start} y = (0 -> k) when c;") == "history"
  inner = "switch c [ true => [ y = 0 -> k; ] false => [ y = 0; ] ]"
  expect kinds_of(start + when_true("d", inner)) == ""
  expect kinds_of(start + when_true("d", "y = 0 -> k;")) == "history"
  arms = "Off => [] Standby => [ k = last(y); ] Active => [ k = last(y) + 1; ]"
  expect kinds_of("y = 0 -> k; switch m [ {arms} ]") == ""
}

test "it doesn't help once a delay or a block has taken the value on other ticks" {
  for taker in ["pre z", "last(z)", "last(z, 0)", "recalled(z)", "same(z)"] {
    expect gaps("{w_when_c} z = 0 -> last(w); k = {taker}; y = 0 -> (k when c);") == ["last(w)"]
  }

  expect gaps("{w_when_c} z = 0 -> last(w); k = last(x, z); y = 0 -> same(k when c);") == []
}

test "each `last` that's too early is reported, with an output that needs it then" {
  expect gaps("{w_when_c} v = x when d; y = 0 -> last(w) + last(v) + last(x) + last(w);")
    == ["last(w)", "last(v)", "last(w)"]
  body = "w = x when c; k = last(w); y = 0 -> (k when c); z = 0 -> 1 + 2 * k;"
  expect faults(in_block(body, outputs: "y: int, z: int"))
    == ["last(w): the output `z` depends on a previous value that doesn't exist yet"]
}

test "it does help after a block that only runs with the signal, unless that delays the gap" {
  start = "y = 0 -> (k when c); k = merge c [ false => 0, true =>"
  expect gaps("{w_when_c} {start} same(same(last(w))) + start(last(w)) ];") == []
  expect gaps("{w_when_c} {start} same(last(w)) + recalled(last(w)) ];") == ["last(w)"]
  expect gaps("{w_when_c} {start} test_sign(last(w)) ];") == ["last(w)"]
}

test "a block may both pass the gap on, and cover it before a delay" {
  both = "block both(a: int) returns (p: int, q: int) \{ q = 0 -> pre (0 -> a); p = a + q; }"
  start = "w = x when c; p, q = both(last(w)); k = merge c [ true => p, false => 0 ];"
  expect faults(in_block("{start} y = q + (0 -> (k when c));") + both) == []
  expect faults(in_block("{start} y = q + (k when c);") + both).size == 1
}
