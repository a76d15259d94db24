// Examples of which mismatches are reported, and which only follow from those.
import server/scenarios
import ./helpers { absent, faults, faults_in, when_true }
import ./main { expect_problems }

test "a mismatch is reported once, and not again by all that uses it" {
  expect faults_in("y = z + x; z = (x when c) + x;").size == 1
}

test "operands that disagree get no other equation blamed" with scenarios {
  input = """
    block f(c: bool, x: int, u: int) returns (y: int always, z: int) \{
      a = (x when c) + x;
      y = a + u;
      z = u + x;
    }
    """
  expect_problems(input, 1, "clock mismatch")
}

// Where each problem is, in a block whose inputs' clocks are mostly inferred.
fn blamed_in(equations: [Str]) -> List<Text> {
  header =
    "block f(c: bool, d: bool, e: bool, x: int, u: int, w: int when c) returns (y: int always)"
  faults("{header} \{ {equations.join("\n")} }").map(fault => copy fault.cut(':').0)
}

test "only the operands that disagree are blamed, in any order of operands or equations" {
  wrong = each(
    "(x when c) + x",
    "x + (x when c)",
    "(x when c) + u + x",
    "u + (x when c) + x",
    "if u > 0 then (x when c) else x",
    "(x when c) -> x",
  )
  var equations: List<Str> = ["y = a + u;", "z = u + x;"]
  if each(false, true) { equations.reverse() }
  broken: Text = "a = {wrong};"
  equations.insert(each(0..3), broken)
  expect blamed_in(equations) is [place] and place.contains("x when c")
}

test "operands that disagree get no other part of their equation blamed" {
  expect blamed_in(["y = ((x when c) + u + x) * (u + x);"]).size == 1
}

test "a mismatch is reported if it's there whatever the wrong equation should say" {
  start = "a = (x when c) + x; y = 1;"
  expect blamed_in([start, "z = a + (u when d) + u;"])[1..] == ["a + (u when d) + u"]
  expect blamed_in([start, "b = a + u; z = b + (u when d);"])[1..] == ["b + (u when d)"]
}

test "a second, unrelated mismatch is still reported" with scenarios {
  input = """
    block f(c: bool, d: bool, x: int, u: int, w: int) returns (y: int always, z: int) \{
      a = (x when c) + x;
      y = a + u;
      z = u + x;
      b = (w when d) * w;
    }
    """
  expect_problems(input, 2, "clock mismatch")
}

test "an output that doesn't have its declared clock isn't blamed where it's used" {
  expect blamed_in(["y = x when c; k = y + u; z = k + y + w;"]) == ["x when c"]
}

test "a signal that an arm can't read is only blamed for that, however it's used" {
  use = each(
    "k = merge d [ true => w, false => 0 ];",
    "k = merge d [ true => w, false => 0 ] + w;",
    "j = w + 1; k = merge d [ true => j, false => 0 ];",
    "j = 1; sum = j + w; k = merge d [ true => j, false => 0 ];",
    "k = (x when d) -> w;",
    "e = c when d; k = w when e;",
    "j = w;" + when_true("d", "k = j + (x when d);"),
  )
  expect faults_in("y = 1; w = x when d;" + when_true("c", use)) == [absent("w", "c")]
}

test "a signal that an arm can't read gets one report in a merge" with scenarios {
  input = """
    block f(on: bool, fresh: bool, v: int when fresh) returns (y: int) \{
      switch on \{ true => \{ y = merge fresh \{ true => v, false => 0 }; } false => \{ y = 0; } }
    }
    """
  expect_problems(input, 1, "clock mismatch")
}

test "a signal that an arm can't read gets one report in a call" with scenarios {
  input = """
    block hold(fresh: bool, value: int) returns (held: int) \{
      held = merge fresh \{ true => value, false => 0 -> pre held when not fresh };
    }
    block f(on: bool, fresh: bool, v: int when fresh) returns (y: int) \{
      switch on \{ true => \{ y = hold(fresh, v); } false => \{ y = 0; } }
    }
    """
  stdout = """
    block hold
      in   fresh  bool  always
      in   value  int   when fresh
      out  held   int   always      needs fresh, value

    """
  expect_problems(input, 1, "clock mismatch", stdout)
}

test "an unrelated mismatch beside such a signal is still reported" {
  start = "y = 1; w = x when d;"
  expect faults_in(start + when_true("c", "k = w + ((x when d) + x);"))
    == [absent("w", "c"), "(x when d) + x: `+` combines different clocks"]
  expect faults_in(start + when_true("c", "k = w;") + when_true("d", "z = k;"))
    == [absent("w", "c"), absent("k", "d")]
}

const arm = "switch e \{ true => \{ k = w; } false => \{} } y = 1;"

test "an arm isn't blamed for a signal whose own clock may be what's wrong" {
  header = "block f(c: bool, e: bool, x: int always) returns (y: int, w: int when c)"
  expect faults("{header} \{ w = x; {arm} }") == ["x: `w` and its equation have different clocks"]
}

test "an arm isn't blamed if a sound part of a wrong equation lets it read the signal" {
  wrong = each("(d when c) and d", "d and (d when c)")
  expect blamed_in(["a = ({wrong}) == (w > 0 when e);", arm]) == [wrong]
}

test "an arm isn't blamed if the arm around it can't read the signal that's tested" {
  start = "y = 1; w = x when c; e = d when c;"
  expect faults_in(start + when_true("d", when_true("e", "k = w;"))) == [absent("e", "d")]
}

test "an arm isn't blamed if its clock was up to operands that disagree" {
  wrong = each("(d when c) and d", "d and (d when c)")
  expect blamed_in(["a = {wrong};", "b = a and e;", arm]) == [wrong]
  expect blamed_in(["a = {wrong};", each("", "b = d and e;"), arm]) == [wrong, "w"]
  expect blamed_in(["a = e and (d when d) == d;", "b = a and w > 0;", arm]) == ["(d when d) == d"]
}
