// Writes a generated program as source text.
import ./generated { Block, Role, Sort, Term, Test }

const declarations =
  "type Mode = A | B | C; const start = B; const yes = true; const limit = -3; const gain = 0.8;\n"

fn literal_text(sort: Sort, at: Int) -> Text { sort.literals.words().list()[at] }

fn cases_text(sort: Sort, cases: [Int]) -> Text {
  cases.map(case => literal_text(sort, case)).join(" | ")
}

// One condition is spelled in different ways, as `variety` chooses.
fn test_text(test: Test, variety: Int) -> Text {
  others = List.filled_by(test.sort.case_count, at => Int(at)).filter(at => not test.cases.has(at))
  match variety % 3 {
    0 => "when s{test.signal} is not {cases_text(test.sort, others)}"
    1 if test.sort is :bool and test.cases == [0] => "when s{test.signal}"
    1 if test.sort is :bool => "when not s{test.signal}"
    else => "when s{test.signal} is {cases_text(test.sort, test.cases.reversed())}"
  }
}

fn term_text(term: Term) -> Text {
  match term {
    :literal(sort, at) => literal_text(sort, at)
    :signal(signal) => "s{signal}"
    :apply(operator, operands) => match operands.map(operand => term_text(operand))[..] {
      [a] => "({operator.spelling}({a}))"
      [a, b] => "({a} {operator.spelling} {b})"
      [a, b, c] => "(if {a} then {b} else {c})"
      else => panic("an operator has up to three operands")
    }
    :previous(value) => "(pre {term_text(value)})"
    :initialize(first, rest) => "({term_text(first)} -> {term_text(rest)})"
    :sample(value, test) => {
      sampled = term_text(value)
      "({sampled} {test_text(test, sampled.size)})"
    }
    :merge(signal, arms) => {
      parts =
        arms.map(arm => "{cases_text(arm.test.sort, arm.test.cases)} => {term_text(arm.term)}")
      "merge s{signal} \{ {parts.join(", ")} }"
    }
  }
}

fn header(block: Block, role: Role) -> Text {
  ports = block.with_role(role).map(at => {
    signal = block.signals[at]
    port = "s{at}: {signal.sort.spelling}"
    clock = signal.clock.map(test => test_text(test, at)) else "always"
    if signal.is_declared { "{port} {clock}" } else { port }
  })

  ports.join(", ")
}

pub fn source_of(blocks: [Block]) -> Text {
  var text: Text = declarations
  for id, block in blocks {
    text.add("block b{id}({header(block, :input)}) returns ({header(block, :output)}) \{\n")
    for at, signal in block.signals {
      if signal.term is some(term) { text.add("  s{at} = {term_text(term)};\n") }
    }

    for call in block.calls {
      targets = blocks[call.callee].with_role(:output).map(at => "s{call.first + at}")
      arguments = blocks[call.callee].with_role(:input).map(at => "s{call.first + at}")
      text.add("  {targets.join(", ")} = b{call.callee}({arguments.join(", ")});\n")
    }

    text.add("}\n")
  }

  text
}
