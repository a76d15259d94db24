// Writes a generated block with switches as source text.
import ./switches_clock_model { Controller }
import ./terms { Term, Test, numbers }

pub fn clock_text(clock: [Test]) -> Text {
  if clock.is_empty() { return "always" }
  "when " + clock.map(test => "s{test.signal} is {test.cases_text()}").join(" and ")
}

// `with_calls` writes `->` and `when` as calls of the blocks in `declarations`.
fn term_text(term: Term, with_calls: Bool) -> Text {
  parts = term.parts().map(part => term_text(part, with_calls))
  match term {
    :literal(_, _) => "A"
    :signal(signal) => "s{signal}"
    :apply(_, _) => "(if {parts[0]} == {parts[1]} then B else C)"
    :previous(_) => "(pre {parts[0]})"
    :last(signal, _) => "last(s{signal}{parts.map(start => ", {start}").join("")})"
    :initialize(_, _) if with_calls => "start({parts.join(", ")})"
    :initialize(_, _) => "({parts[0]} -> {parts[1]})"
    :sample(_, test) if with_calls => "on_{test.cases_text("")}({parts.join(", ")})"
    :sample(_, test) => "({parts[0]} {clock_text([test])})"
    :merge(signal, arms) => {
      written = List.filled_by(arms.size, at => "{arms[at].test.cases_text()} => {parts[at]}")
      "merge s{signal} \{ {written.join(", ")} }"
    }
  }
}

pub const declarations = """
  type Mode = A | B | C;
  block start(a: Mode, b: Mode) returns (y: Mode) \{ y = a -> b; }
  block on_A(x: Mode, m: Mode) returns (y: Mode) \{ y = x when m is A; }
  block on_B(x: Mode, m: Mode) returns (y: Mode) \{ y = x when m is B; }
  block on_C(x: Mode, m: Mode) returns (y: Mode) \{ switch m \{ C => \{ y = x; } A | B => \{} } }
  block on_AB(x: Mode, m: Mode) returns (y: Mode) \{ switch m \{ A | B => \{ y = x; } C => \{} } }
  block on_AC(x: Mode, m: Mode) returns (y: Mode) \{ y = x when m is not B; }
  block on_BC(x: Mode, m: Mode) returns (y: Mode) \{ y = x when m is not A; }

  """

pub fn body_text(made: Controller, body: Int, with_calls: Bool) -> Text {
  var text = ""
  for arms in made.arms_in(body).chunks_by(arm => made.bodies[arm].switch) {
    tests = arms.filter_map(arm => made.bodies[arm].test)
    text.add("switch s{tests[0].signal} \{\n")
    for at, arm in arms {
      text.add("{tests[at].cases_text()} => \{\n{body_text(made, arm, with_calls)}}\n")
    }

    text.add("}\n")
  }

  for equation in made.equations.filter(each => each.body == body) {
    text.add("s{equation.signal} = {term_text(equation.term, with_calls)};\n")
  }

  text
}

pub fn block_text(made: Controller, name: Str, inputs: [Int], outputs: [Int], body: Str) -> Text {
  given = inputs.map(at => "s{at}: Mode {clock_text(made.clock_of(at, 0).last_items(1))}")
  returned = outputs.map(at => "s{at}: Mode")
  "block {name}({given.join(", ")}) returns ({returned.join(", ")}) \{\n{body}}\n"
}

pub fn source_of(made: Controller, with_calls: Bool = false) -> Text {
  body = body_text(made, 0, with_calls)
  block_text(made, "made", numbers(made.inputs.size), made.outputs, body) + declarations
}
