// Examples of each rule for `last`, in the order of README.md. Its first values are in
// recall.tests, and the locals that it takes out of an arm are in homes.tests.
import server/scenarios
import ./helpers { faults, faults_in, in_block, kinds_of, rows_of, when_true }
import ./main { expect_listing, expect_problems }

// --- Form ---

test "a value is carried from one mode to the next" with scenarios {
  input = """
    type Mode = Idle | Drive | Limp;
    block engine(mode: Mode, speed: real, pedal: real) returns (torque: real) \{
      switch mode \{
        Idle => \{ trim = 800.0 - speed; torque = trim; }
        Drive => \{ torque = pedal + last(trim, 0.0); }
        Limp => \{ torque = 50.0 -> last(torque) - 1.0; }
      }
    }
    """
  stdout = """
    block engine
      in     mode    Mode  always
      in     speed   real  always
      in     pedal   real  always
      out    torque  real  always             needs mode, speed, pedal
      local  trim    real  when mode is Idle

    """
  expect_listing("--locals", input, stdout)
}

test "`last` takes a signal's name" {
  expect faults_in("y = last(x, 0) + last(y, x) + last((k), 0,); k = 1;") == []
  for argument in ["x + 1", "1", "pre x", "x when c", "last(x, 0)"] {
    expect faults_in("y = last({argument}, 0);")
      == ["{argument}: `last` has to be given a signal's name"]
  }

  for name in ["typo", "Off", "true", "gain", "test"] {
    expect faults(in_block("y = last({name}, 0);") + "const gain = 2;")
      == ["{name}: there's no signal named `{name}`"]
  }
}

test "`last` of an expression is a name error" with scenarios {
  input = """
    block f(x: int) returns (y: int) \{ y = last(x + 1, 0); }
    """
  expect_problems(input, 1, "name error")
}

test "a `last` with a wrong number of arguments or of results is a name error" {
  expect kinds_of(each("y = last();", "y = last(x, 0, 0);", "y, z = last(x, 0);")) == "naming"
}

test "`last` is still a name, and a block of that name is called wherever it's declared" {
  expect faults_in("last = last(last, x); y = last;") == []
  expect faults(in_block("y = last(x, last);") + "const last = 2;") == []
  block = "block last(a: real) returns (b: int) \{ b = 1; }"
  expect faults(in_block("y = last(r + r);") + block) == []
  expect faults(block + in_block("y = last(x, 0);"))
    == ["last(x, 0): `last` has 1 input, but is given 2"]
}

test "a switch may test the last mode, and `last` is a name" with scenarios {
  input = """
    type Mode = Idle | Drive | Limp;
    block choose(pedal: real, fault: bool) returns (mode: Mode) \{
      last = last(mode, Idle);
      switch last \{
        Idle | Drive => \{ mode = if fault then Limp else if pedal > 0.02 then Drive else Idle; }
        Limp => \{ mode = Limp; spent = last(spent, 0) + 1; }
      }
    }
    """
  stdout = """
    block choose
      in     pedal  real  always
      in     fault  bool  always
      out    mode   Mode  always             needs pedal, fault
      local  last   Mode  always
      local  spent  int   when last is Limp

    """
  expect_listing("--locals", input, stdout)
}

test "a block named `last` is called" with scenarios {
  input = """
    block last(a: int, b: int) returns (y: int) \{ y = a + b; }
    block top(x: int) returns (y: int) \{ y = last(x + 1, 0); }
    """
  stdout = """
    block last
      in   a  int  always
      in   b  int  always
      out  y  int  always  needs a, b

    block top
      in   x  int  always
      out  y  int  always  needs x

    """
  expect_listing("", input, stdout)
}

// --- Type and clock ---

test "a `last` and its start have the signal's type" {
  expect rows_of("y = 1; k = last(m, Off);")[1] == "k Mode always"
  expect faults_in("y = last(x, 0.5);") == ["0.5: expected int, but this is real"]
  expect faults_in("y = last(k, 0.5); k = r;") == ["last(k, 0.5): expected int, but this is real"]
}

test "a start of another type is a type error" with scenarios {
  input = """
    block f(x: real) returns (y: real) \{ y = last(x, 0); }
    """
  expect_problems(input, 1, "type error")
}

test "a `last` fits any clock, which is that of its start" {
  expect rows_of("w = x when c; y = last(w, 0); k = last(w, 0) + (x when d);")
    == ["y int always", "w int when c", "k int when d"]
  expect rows_of("y = last(x, 0 when c);") == ["y int when c needs c"]
  expect kinds_of("y = x + last(x, 0 when c);") == "clock"
}

test "`last` decides nothing about its signal's clock" with scenarios {
  input = """
    block slow(due: bool, x: int, z: int) returns (y: int when due, count: int) \{
      y = last(x, 0) + z;
      count = 0 -> last(count) + 1;
    }
    """
  stdout = """
    block slow
      in   due    bool  always
      in   x      int   always
      in   z      int   when due
      out  y      int   when due  needs z
      out  count  int   always

    """
  expect_listing("", input, stdout)
}

test "an arm needn't see the signal of a `last`, but has to see what the start reads" {
  start = "y = 1; w = x when c;"
  expect rows_of(start + when_true("d", "k = last(w, 0);"))[2] == "k int when d"
  expect kinds_of(start + when_true("d", "k = last(w, w);")) == "clock"
}

// --- Feedback ---

test "`last` delays its signal, and not its start" {
  expect rows_of("y = last(x, 0) + last(y, 0);") == ["y int always"]
  expect rows_of("y = last(y, x);") == ["y int always needs x"]
  expect kinds_of("y = last({each("x", "y")}, y);") == "feedback"
}

test "`last` keeps a sampled input, and delays it for a caller too" with scenarios {
  input = """
    block hold(fresh: bool, value: real when fresh) returns (held: real, before: real) \{
      held = merge fresh \{ true => value, false => last(value, 0.0) };
      before = last(value, 0.0);
    }
    block sensor(due: bool, raw: real) returns (smooth: real) \{
      smooth, old = hold(due, (raw + old) / 2.0 when due);
    }
    """
  stdout = """
    block hold
      in   fresh   bool  always
      in   value   real  when fresh
      out  held    real  always      needs fresh, value
      out  before  real  always

    block sensor
      in   due     bool  always
      in   raw     real  always
      out  smooth  real  always  needs due, raw

    """
  expect_listing("", input, stdout)
}
