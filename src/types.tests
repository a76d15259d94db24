import ./generated_tests/calls_generator
import ./generated_tests/calls_model
import ./generated_tests/calls_writer { source_of }
import ./generated_tests/terms { Sort, Term, numbers }
import ./helpers { faults, faults_in, in_block, report_on }

test "a local's type is inferred, even through feedback" {
  expect faults_in("y = int(sum); sum = r -> pre sum + real(x mod 2);").is_empty()
  expect faults_in("y = z; z = r -> pre z;") == ["z: expected int, but this is real"]
  expect faults_in("y = 1; a = pre b + 1; b = 0.5 -> pre a;")
    == ["1: expected real, but this is int"]
}

test "operators take their own types" {
  expect faults_in("y = if m == Off or r < 1.0 then -x else x / 2;").is_empty()
  expect faults_in("y = x + r;") == ["r: expected int, but this is real"]
  expect faults_in("y = if x then 1 else c;")
    == ["x: expected bool, but this is int", "c: expected int, but this is bool"]
  expect faults_in("y = 1; z = m < Active;") == ["m: expected a number, but this is Mode"]
  expect faults_in("y = 1; z = c + d;") == ["c: expected a number, but this is bool"]
  expect faults_in("y = int(x);") == ["x: expected real, but this is int"]
}

test "a bool in a sum is blamed, and the numbers that it's added to aren't" {
  expect faults_in("y = c + x + x;") == ["c: expected a number, but this is bool"]
}

test "a bool in a sum is refused even if its type is only known later" {
  expect faults_in("y = 1; z = true -> - -pre z;") == ["pre z: expected a number, but this is bool"]
  expect faults_in("y = 1; a = pre a; z = not (a + a + 1);")
    == ["a + a + 1: expected bool, but this is int"]
}

test "a condition's cases have to be its signal's" {
  expect faults_in("y = x when r;") == ["r: `r` is tested as bool, but it's real"]
  expect faults_in("y = x when c is Off;") == ["c: `c` is tested as Mode, but it's bool"]
  expect faults_in("y = merge c [ true => 1, Standby => 2 ];")
    == ["Standby: `c` is tested as Mode, but it's bool"]
  expect faults("block b(n: int, x: int when n) returns () \{}")
    == ["x: `n` is tested as bool, but it's int"]
}

test "two declared types don't mix, even with as many cases" {
  gear = "type Gear = Park | Reverse | Drive;"
  expect faults(in_block("y = 1; z = m == Park;") + gear)
    == ["Park: expected Mode, but this is Gear"]
  expect faults(in_block("y = merge m [ Off => 1, Reverse | Drive => 2 ];") + gear)
    == ["Reverse | Drive: `m` is tested as Gear, but it's Mode"]
}

test "a call's arguments and results have the declared types" {
  half = "block half(a: real) returns (b: real) \{ b = a / 2.0; }"
  expect faults(in_block("y = half(x);") + half)
    == ["half(x): expected int, but this is real", "x: expected real, but this is int"]
}

test "each operator takes just the types that the model says, and gives the same" {
  operator = each(terms.Operator.all)
  var choices: List<List<Sort>> = [[]]
  for _ in 0..=operator.arity {
    choices = choices.flat_map(chosen => Sort.all.map(sort => copy chosen + [sort]))
  }

  for sorts in choices {
    term = Term.apply(operator, sorts[1..].map(sort => Term.literal(sort, 0)))
    output = calls_generator.Signal { role: :output, sort: sorts[0], clock: none, term }
    blocks = [calls_generator.Block { port_count: 1, signals: [output] }]
    var is_right = true
    calls_model.check_types(blocks, 0, [sorts[0]]) catch _ { is_right = false }
    expect faults(source_of(blocks)).is_empty() == is_right
  }
}

test "one operand that isn't a number is the only problem, wherever it is in a formula" {
  (wrong, number) = (each("c", "m", "(-c)", "pre c"), each("x", "r"))
  for inner in ["+", "-", "*", "/"] {
    for outer in ["+", "-", "*", "/", "<", "<=", ">", ">="] {
      for place in 0..4 {
        terms = List.filled_by(4, at => if at == place { wrong } else { number })
        formula = "{terms[..2].join(inner)} {outer} {terms[2..].join(inner)}"
        text = in_block("y = 1; z = {formula};")
        blamed = report_on(text).problems.map(found => text[found.span.start..found.span.end])
        expect blamed == [if wrong == "(-c)" { "c" } else { wrong }]
      }
    }
  }
}
