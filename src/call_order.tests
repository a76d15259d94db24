import server/scenarios
import ./helpers { faults }
import ./main { expect_problems }

fn caller(name: Str, value: Str) -> Text {
  "block {name}(x: int) returns (y: int) \{ y = {value}; }\n"
}

test "a block may be called twice, and before it's declared" {
  expect faults(caller("a", "b(x) + c(x)") + caller("b", "c(x)") + caller("c", "x")).is_empty()
}

test "a block can't call itself, even behind a delay" {
  expect faults(caller("a", "0 -> pre a(x)")) == ["a(x): `a` calls itself"]
  expect faults(caller("a", "b(x)") + caller("b", "a(x)") + caller("c", "a(1)"))
    == ["b(x): `a` calls itself through `b`", "a(x): `b` calls itself through `a`"]
}

test "blocks that call each other get no signature, and the others do" with scenarios {
  input = """
    block ping(x: int) returns (y: int) \{ y = 0 -> pre pong(x); }
    block pong(x: int) returns (y: int) \{ y = ping(x); }
    block same(x: int) returns (y: int) \{ y = x; }
    """
  stdout = """
    block same
      in   x  int  always
      out  y  int  always  needs x

    """
  expect_problems(input, 2, "recursive block", stdout)
}
