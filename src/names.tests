import ./generated_tests/calls_generator { generate }
import ./generated_tests/calls_writer { source_of }
import ./helpers { faults, faults_in, in_block, report_on }
import ./lexer

test "declarations and equations may come in any order" {
  later = "block late(a: Gear) returns (b: int) \{ b = top; } const top = 5; type Gear = Low;"
  expect faults(in_block("y = z; z = late(Low);") + later).is_empty()
}

test "every unknown name is reported" {
  expect faults_in("y = a + f(x) + (x when m is On) + (x when e);") == [
    "a: there's no signal named `a`",
    "f: there's no block named `f`",
    "On: there's no case named `On`",
    "e: there's no signal named `e`",
  ]
  expect faults("const k = Up; block b(x: float) returns () \{}")
    == ["Up: there's no case named `Up`", "float: there's no type named `float`"]
}

test "a constant with an unknown value isn't reported again where it's used" {
  expect faults("const start = Of;" + in_block("y = 1; z = m == start;"))
    == ["Of: there's no case named `Of`"]
}

test "one misspelled use of a name is one problem, in that place" (seed: Int) {
  text = source_of(generate(seed, is_sloppy: false))
  tokens = lexer.tokenize(0, text)
  var is_use = false
  for at, token in tokens {
    // Names are used on the right of an equation or a constant.
    if token.kind is :define { is_use = tokens[at - 2].kind is not :type_word }
    if token.kind is :semicolon { is_use = false }
    if not is_use or token.kind is not :identifier { continue }
    report = report_on("{text[..token.span.start]}typo{text[token.span.end..]}")
    expect report.problems.map(problem => problem.span.start) == [token.span.start]
  }
}

test "each signal has exactly one definition" {
  expect faults_in("y = 1; y = 2;") == ["y: `y` is defined twice"]
  expect faults_in("z = 1;") == ["y: the output `y` has no equation"]
  expect faults_in("y = 1; x = 2;") == ["x: `x` is an input, so it can't have an equation"]
  expect faults("block b(x: int, x: int) returns () \{}") == ["x: `x` is defined twice"]
}

test "a name has one meaning" {
  expect faults_in("y = 1; Off = 2;") == ["Off: `Off` is defined twice"]
  expect faults_in("y = 1; true = c;") == ["true: `true` is built in"]
  expect faults("type A = Off; type B = Off;") == ["Off: `Off` is defined twice"]
  expect faults("block b() returns () \{} ".repeat(2)) == ["b: `b` is defined twice"]
}

test "a call has to match its block's inputs and outputs" {
  pair = "block pair(a: int) returns (p: int, q: int) \{ p = a; q = a; }"
  expect faults(in_block("y, z = pair(x);") + pair).is_empty()
  expect faults(in_block("y, z = pair();") + pair) == ["pair(): `pair` has 1 input, but is given 0"]
  expect faults(in_block("y = 1 + pair(x);") + pair)
    == ["pair(x): `pair` has 2 outputs, but is used for 1"]
  expect faults_in("y, z = x;") == ["x: only a call can define several signals at once"]
}

test "a condition lists different cases of one type, and leaves at least one" {
  expect faults_in("y = x when m is Off | true;") == ["true: `true` isn't a case of `Mode`"]
  expect faults_in("y = x when m is Off | Off;") == ["Off: `Off` is listed twice"]
  expect faults_in("y = x when c is not true | false;")
    == ["true | false: this rules out every case of `bool`"]
}

test "a constant can't stand for a case in a condition, an arm or another constant" {
  for use in [
    in_block("y = x when m is start;"),
    in_block("y = merge m [ start => 0, Standby | Active => 1 ];"),
    in_block("y = 1;") + "const other = start;",
  ] {
    expect faults("const start = Off;" + use) == ["start: there's no case named `start`"]
  }
}

test "the check of a call's signals notices one that's in the wrong place" {
  swap_block = "block two(a: int, b: int) returns (p: int, q: int) \{ p = b; q = a; }"
  program = report_on(in_block("y, z = two(x, w); w = 1;") + swap_block).program
  var block = copy program.blocks[0]
  expect program.has_joined_calls(block)

  at = block.nodes.find_where(node => node.op is :call(_)) else panic("there's a call")
  (one, other) = each((0, 1), (2, 3), (0, 2))
  if edit block.nodes[at].op is :call(call) { call.signals.swap(one, other) }
  expect not program.has_joined_calls(block)
}
