import ./generated_tests/calls_generator { generate }
import ./generated_tests/calls_writer { Style, source_of }
import ./helpers { faults }

fn shown_cases(cases: Cases) -> Text { cases.names.map(name => name.text).join("|") }

// Writes an expression with all its parentheses.
fn shown(all: [Expression], id: ExpressionId) -> Text {
  match all[id].form {
    :integer => "int"
    :decimal => "real"
    :named(name) | :recalled(name) => name.text
    :apply(operator, ids) => "({operator.spelling} {ids.map(at => shown(all, at)).join(" ")})"
    :previous(value) => "(pre {shown(all, value)})"
    :last(ids) => "(last {ids.map(at => shown(all, at)).join(" ")})"
    :initialize(first, rest) => "(-> {shown(all, first)} {shown(all, rest)})"
    :sample(value, condition) => {
      test: Str = if condition.is_negated { "!=" } else { "==" }
      "(when {shown(all, value)} {condition.signal.text}{test}{shown_cases(condition.cases)})"
    }
    :merge(signal, arms) => {
      parts = arms.map(arm => "{shown_cases(arm.cases)}:{shown(all, arm.value)}")
      "(merge {signal.text} {parts.join(" ")})"
    }
    :call(name, ids) => "{name.text}[{ids.map(at => shown(all, at)).join(" ")}]"
  }
}

// Returns the expression's shape, or the first error's message.
fn parsed(expression: Str) -> Text {
  var found = List<Problem>()
  program = parse([Source("a", "block b() returns () \{ y = {expression}; }".bytes)], edit found)
  if found.first() is some(problem) { return problem.message }
  shown(program.blocks[0].expressions, program.blocks[0].equations[0].value)
}

test "operators bind as README.md says" {
  expect parsed("0 -> pre n + 1.5 * -k") == "(-> int (+ (pre n) (* real (- k))))"
  expect parsed("a - b - c mod d") == "(- (- a b) (mod c d))"
  expect parsed("not a < b and c or d") == "(or (and (not (< a b)) c) d)"
  expect parsed("a -> b -> c") == "(-> a (-> b c))"
  expect parsed("0 -> if r then a else b + c") == "(-> int (if r a (+ b c)))"
  expect parsed("real(f(a, b,)) / g()") == "(/ (real f[a b]) g[])"
}

test "`when` applies to everything on its left" {
  expect parsed("0 -> a + b when c") == "(when (-> int (+ a b)) c==true)"
  expect parsed("if a then b else c when not d") == "(when (if a b c) d!=true)"
  expect parsed("a when m is A | B when n is not C") == "(when (when a m==A|B) n!=C)"
  expect parsed("merge m \{ A | B => x when c, C => 0 }") == "(merge m A|B:(when x c==true) C:int)"
}

fn shapes_in(text: Str) -> List<Text> {
  var found = List<Problem>()
  program = parse([Source("a", text.bytes)], edit found)
  expect found.is_empty()
  program.blocks.flat_map(
    block => block.equations.map(each => shown(block.expressions, each.value))
  )
}

test "leaving out the parentheses that README.md makes needless changes nothing" {
  for seed in 0..2000 {
    blocks = generate(seed, is_sloppy: true)
    expect shapes_in(source_of(blocks, Style { is_bare: true })) == shapes_in(source_of(blocks))
  }
}

test "what could be misread is refused" {
  expect parsed("x when a and b") == "expected the condition to end, but found `and`"
  expect parsed("x when c + 1") == "expected the condition to end, but found `+`"
  expect parsed("a < b < c") == "expected the comparison to end, but found `<`"
  expect parsed("a $ b") == "expected `;`, but found `$`"
  expect parsed("merge c \{}") == "expected a case, but found `}`"
  expect parsed("merge c \{ A => a B => b }") == "expected `,` or `}`, but found `B`"
  expect parsed("f(a b)") == "expected `,` or `)`, but found `b`"
}

test "deep nesting is refused, and doesn't overflow the stack" {
  for (opener, closer) in [("(", ")"), ("f(", ")"), ("merge c \{ A => ", "}"), ("pre ", "")] {
    var found = List<Problem>()
    for depth in [1999, 2000] {
      text = "block b() returns () \{ y = {opener.repeat(depth)}x{closer.repeat(depth)}; }"
      _ = parse([Source("a", text.bytes)], edit found)
      expect found.size == depth - 1999
    }

    expect found[0].message == "this is nested more than 2000 levels deep"
  }
}

test "a right operand and its parentheses are a level each" {
  expect parsed("1 + (".repeat(999) + "x" + ")".repeat(999)).starts_with("(+ int ")
  expect parsed("1 + (".repeat(1000) + "x" + ")".repeat(1000)).starts_with("this is nested")
}

test "each declaration reports its own error" {
  var found = List<Problem>()
  text = "oops type A = ; const k = -2.0; block b( block c() returns () \{"
  program = parse([Source("a", text.bytes)], edit found)
  expect program.constants.size == 1
  expect found.map(problem => problem.message) == [
    "expected `block`, `type` or `const`, but found `oops`",
    "expected a case, but found `;`",
    "expected a signal's name, but found `block`",
    "expected an equation or `}`, but found the end of the file",
  ]
}

test "a `type` or a `const` inside a block is one error" {
  expect faults("block f(type: int) returns (y: int) \{ y = type + 1; }")
    == ["type: expected a signal's name, but found `type`"]
  expect faults("block f() returns (y: int) \{ const k = 1; y = k; }")
    == ["const: expected an equation or `}`, but found `const`"]
}

test "a keyword anywhere in a declaration is one error, and the next still gets its own" (
  seed: Int,
) {
  blocks = source_of(generate(seed, is_sloppy: true)[..1]).lines()[1..].join(" ")
  for declaration in [blocks, "type Mode = A | B ;", "const k = - 1 ;"] {
    for token in lexer.tokenize(0, declaration)[1..] {
      if token.kind is :end_of_file { continue }
      (before, after) = (declaration[..token.span.start], declaration[token.span.end..])

      // Before a name, a keyword can't be told from the start of a declaration.
      gap: Str = if lexer.tokenize(0, after)[0].kind is :identifier { ", " } else { " " }
      for keyword in ["block", "type", "const"] {
        found = faults("{before} {keyword}{gap}{after} const next = ;")
        expect found.size == 2 and found[0].starts_with("{keyword}: ")
        expect found[1] == ";: expected a number or a case, but found `;`"
      }
    }
  }
}
