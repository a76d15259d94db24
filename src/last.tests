// Examples of each rule for `last`.
import ./helpers { faults, faults_in, in_block, kinds_of, rows_of, when_true }

test "`last` takes a signal's name" {
  expect faults_in("y = last(x, 0) + last(y, x) + last((k), 0,); k = 1;") == []
  for argument in ["x + 1", "1", "pre x", "x when c", "last(x, 0)"] {
    expect faults_in("y = last({argument}, 0);")
      == ["{argument}: `last` has to be given a signal's name"]
  }

  for name in ["typo", "Off", "true", "gain", "test"] {
    expect faults(in_block("y = last({name}, 0);") + "const gain = 2;")
      == ["{name}: there's no signal named `{name}`"]
  }
}

test "a wrong number of arguments or of results is a name error" {
  expect kinds_of(each("y = last();", "y = last(x, 0, 0);", "y, z = last(x, 0);")) == "naming"
}

test "`last` is still a name, and a block of that name is called wherever it's declared" {
  expect faults_in("last = last(last, x); y = last;") == []
  expect faults(in_block("y = last(x, last);") + "const last = 2;") == []
  block = "block last(a: real) returns (b: int) \{ b = 1; }"
  expect faults(in_block("y = last(r + r);") + block) == []
  expect faults(block + in_block("y = last(x, 0);"))
    == ["last(x, 0): `last` has 1 input, but is given 2"]
}

test "the result and the start have the signal's type" {
  expect rows_of("y = 1; k = last(m, Off);")[1] == "k Mode always"
  expect faults_in("y = last(x, 0.5);") == ["0.5: expected int, but this is real"]
  expect faults_in("y = last(k, 0.5); k = r;") == ["last(k, 0.5): expected int, but this is real"]
}

test "the result fits any clock, which is that of its start" {
  expect rows_of("w = x when c; y = last(w, 0); k = last(w, 0) + (x when d);")
    == ["y int always", "w int when c", "k int when d"]
  expect rows_of("y = last(x, 0 when c);") == ["y int when c needs c"]
  expect kinds_of("y = x + last(x, 0 when c);") == "clock"
}

test "an arm needn't see the signal, but has to see what the start reads" {
  start = "y = 1; w = x when c;"
  expect rows_of(start + when_true("d", "k = last(w, 0);"))[2] == "k int when d"
  expect kinds_of(start + when_true("d", "k = last(w, w);")) == "clock"
}

test "`last` delays its signal, and not its start" {
  expect rows_of("y = last(x, 0) + last(y, 0);") == ["y int always"]
  expect rows_of("y = last(y, x);") == ["y int always needs x"]
  expect kinds_of("y = last({each("x", "y")}, y);") == "feedback"
}
