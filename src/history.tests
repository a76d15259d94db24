import ./helpers { gaps, in_block, library, report_on }

test "a `pre` needs a `->` somewhere on each way to an output" {
  expect gaps("y = 0 -> z * 2; z = pre x + pre y;").is_empty()
  expect gaps("y = pre x + (0 -> pre y) + pre 1;") == ["pre x", "pre 1"]
  expect gaps("y = z + (0 -> z); z = pre x;") == ["pre x"]
  expect gaps("y = pre x -> 0;") == ["pre x"]
}

test "a gap that nothing depends on is harmless" { expect gaps("y = x; z = pre pre x;").is_empty() }

test "a `->` covers one tick, however many there are" {
  expect gaps("y = 0 -> pre (0 -> pre x);").is_empty()
  expect gaps("y = 0 -> 0 -> pre pre x;") == ["pre x"]
}

test "a merge can choose an arm for the first time on any tick" {
  expect gaps("y = 0 -> merge c [ true => pre (x when c), false => 0 ];") == ["pre (x when c)"]
  expect gaps("y = merge c [ true => 0 -> pre (x when c), false => 0 ];").is_empty()
}

test "a gap that's sampled and merged again is still on the first tick" {
  expect gaps("y = 0 -> merge c [ true => x when c, false => pre y when not c ];").is_empty()
  expect gaps("y = merge c [ true => 0 -> (pre x when c), false => 0 ];").is_empty()
  expect gaps("y = merge c [ true => pre x when c, false => 0 ];") == ["pre x"]
}

test "a gap is on the first tick of the clock where its `pre` is, however deep the merges" {
  inner = "y = 0 -> merge c [ true => merge e [ true => z when e, false => 0 ], false => 0 ];"
  expect gaps("{inner} e = d when c; z = pre x when c;").is_empty()
  expect gaps("{inner} e = d when c; z = pre (x when c);") == ["pre (x when c)"]
}

test "a condition always needs a value, but the test of an `if` is an ordinary operand" {
  expect gaps("y = 0 -> merge e [ true => 1, false => 0 ]; e = pre c;") == ["pre c"]
  expect gaps("y = 0; z = x when e; e = pre c;") == ["pre c"]
  expect gaps("y = 0 -> if pre c then 1 else 0;").is_empty()
}

test "a block passes a gap on, delays it or covers it, as its equations do" {
  expect gaps("y = 0 -> same(pre x);").is_empty()
  expect gaps("y = same(pre x);") == ["pre x"]
  expect gaps("y = 0 -> late(pre x);") == ["pre x"]
  expect gaps("y = start(pre x);").is_empty()
  expect gaps("y = twice(pre x);") == ["pre x"]
  expect gaps("y = mirrored(pre x);") == ["pre x"]
  expect gaps("y = 0 -> fill(c, pre x when c);").is_empty()
  expect gaps("y = 0 -> fill(c, pre (x when c));") == ["pre (x when c)"]
  expect gaps("p, q = both(pre x); y = 0 -> p;").is_empty()
  expect gaps("p, q = both(pre x); y = 0 -> q;") == ["pre x"]
}

test "a gap can't reach a condition inside a block" {
  expect gaps("y = 0 -> test_sign(pre x);") == ["pre x"]
  expect gaps("e = pre c; y = declares(e, 1);") == ["pre c"]
}

test "a report says what needs the value, and why a `->` didn't help" {
  [problem] = report_on(in_block("y = 0 -> late(z); z = pre x;") + library).problems
    else panic("expected one problem")
  expect problem.labels.map(label => label.text) == [
    "has no value on its first tick",
    "`late` can pass the gap on to a later tick",
    "the output `y` depends on it",
  ]
}
