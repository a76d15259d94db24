import ./helpers { faults, faults_in, in_block, report_on }

fn loop_at(signal: Str) -> Text { "{signal}: `{signal}` needs its own value on the same tick" }

const split = """
  block split(a: int, b: int) returns (now: int, late: int) \{ now = a; late = 0 -> pre b; }

  """

test "a cycle needs a `pre`, and `->` alone isn't one" {
  expect faults_in("y = 0 -> pre z; z = y + 1;").is_empty()
  expect faults_in("y = y + 1;") == [loop_at("y")]
  expect faults_in("y = 0 -> y;") == [loop_at("y")]
  expect faults_in("y = (0 -> pre y) + z; z = y;") == [loop_at("y")]
}

test "a cycle may run through a condition" {
  expect faults_in("y = merge e [ true => 1, false => 0 ]; e = y > 0;") == [loop_at("y")]
}

test "each cycle is reported once, even if no output uses it" {
  expect faults_in("y = 1; a = b; b = a + b; p = q + a; q = p;") == [loop_at("a"), loop_at("p")]
}

test "a delay inside a block counts, for just the inputs and outputs that it's between" {
  expect faults(in_block("y, z = split(z, y);") + split).is_empty()
  expect faults(in_block("y, z = split(y, x);") + split) == [loop_at("y")]
  expect faults("block b(x: int) returns (y: int) \{ y, z = split(x, z); }" + split).is_empty()
}

test "a cycle is found through blocks in blocks, and each step is shown" {
  wrap = "block wrap(a: int) returns (p: int) \{ p, q = split(a, 0); }"
  report = report_on(in_block("y = z + 1; z = wrap(y);") + wrap + split)
  expect report.problems.flat_map(problem => problem.labels.map(label => label.text))
    == ["`y` needs `z`", "`z` needs `y`, through `wrap`"]
}

// Feeds a block's output `b`, which exists `when k`, back through `back`.
fn fed_back(call: Str, delay: Str) -> Text {
  in_block("y = 0; back = {delay} merge k [ true => b > 0, false => false ]; {call}")
}

test "an output can't be fed back to its own condition, though `needs` doesn't list that" {
  gate = "block f(k: bool, a: int when k) returns (b: int when k) \{ b = a; }"
  expect report_on(gate).listing(false).ends_with("when k  needs a\n")

  call = "k = back; b = f(k, 1);"
  expect faults(fed_back(call, "") + gate) == [loop_at("back")]
  expect faults(fed_back(call, "true -> pre") + gate).is_empty()
}

test "nor to an input that its condition needs, but it can to any other" {
  gate = "block f(p: bool, q: bool) returns (k: bool, b: int when k) \{ k = p; b = 1; }"
  expect faults(fed_back("k, b = f(back, c);", "") + gate) == [loop_at("back")]
  expect faults(fed_back("k, b = f(back, c);", "true -> pre") + gate).is_empty()
  expect faults(fed_back("k, b = f(c, back);", "") + gate).is_empty()
}
