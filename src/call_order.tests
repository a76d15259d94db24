import ./helpers { faults }

fn caller(name: Str, value: Str) -> Text {
  "block {name}(x: int) returns (y: int) \{ y = {value}; }\n"
}

test "a block may be called twice, and before it's declared" {
  expect faults(caller("a", "b(x) + c(x)") + caller("b", "c(x)") + caller("c", "x")).is_empty()
}

test "a block can't call itself, even behind a delay" {
  expect faults(caller("a", "0 -> pre a(x)")) == ["a(x): `a` calls itself"]
  expect faults(caller("a", "b(x)") + caller("b", "a(x)") + caller("c", "a(1)"))
    == ["b(x): `a` calls itself through `b`", "a(x): `b` calls itself through `a`"]
}
