import ./generated_tests/calls_generator { generate }
import ./generated_tests/calls_model
import ./generated_tests/calls_writer { source_of }
import ./generated_tests/terms { Test }
import ./helpers { report_on }

test "a signature gives each signal's whole condition, in the order of the source" {
  program = """
    type Mode = Off | Standby | Active;
    block outer(mode: Mode, brake: bool, speed: real) returns (push: real) \{
      active_speed = speed when mode is not Off;
      push = gate(brake, active_speed);
      unused = pre unused;
    }
    block gate(stop: bool, x: real) returns (y: real) \{ y = x when not stop; }
    """
  expect report_on(program).listing(with_locals: true) == """
    block outer
      in     mode          Mode  always
      in     brake         bool  when mode is Standby | Active
      in     speed         real  always
      out    push          real  when mode is Standby | Active and not brake  needs mode, brake, speed
      local  active_speed  real  when mode is Standby | Active
      local  unused        any   always

    block gate
      in   stop  bool  always
      in   x     real  always
      out  y     real  when not stop  needs stop, x

    """
}

fn condition_words(test: Test) -> Text {
  if test.sort is :bool {
    return if test.cases == [0] { "s{test.signal}" } else { "not s{test.signal}" }
  }

  "s{test.signal} is {test.cases_text()}"
}

// The conditions of a signal's clock, from the outermost in.
fn conditions_of(block: calls_generator.Block, signal: Int) -> List<Test> {
  test = block.signals[signal].clock else return []
  conditions_of(block, test.signal) + [test]
}

// The blocks of a generated program that pass, and whose ports are all declared.
fn declared_blocks(blocks: [calls_generator.Block]) -> List<(Int, Text)> {
  report = report_on(source_of(blocks))
  report.signatures
    .filter(signature => signature.block < blocks.size - 1)
    .map(signature => (Int(signature.block), signature.render(report.program, false)))
}

fn needed_by(blocks: [calls_generator.Block], id: Int, signal: Int) -> Set<Int> {
  clocks = blocks.map(block => block.signals.map(each => each.clock))
  calls_model.expand(blocks, id, clocks).needed_by(signal)
}

test "the printed text gives each port's declared clock, and the inputs that the model needs" {
  for seed in 0..2000 {
    blocks = generate(seed, is_sloppy: false)
    for (id, printed) in declared_blocks(blocks) {
      block = blocks[id]
      inputs = block.with_role(:input)
      var expected: List<Text> = ["block b{id}"]
      for at in inputs + block.with_role(:output) {
        conditions = conditions_of(block, at).map(test => condition_words(test)).join(" and ")
        needs =
          inputs.filter(input => needed_by(blocks, id, at).has(input)).map(input => "s{input}")
        var line: Text = if inputs.has(at) { "in" } else { "out" }
        line.add(" s{at} {block.signals[at].sort.spelling} ")
        line.add(if conditions.is_empty() { "always" } else { "when {conditions}" })
        if not needs.is_empty() { line.add(" needs {needs.join(", ")}") }
        expected.push(line)
      }

      expect printed.lines().map(line => line.words().list().join(" ")) == expected
    }
  }
}

// A caller that feeds a block's output back to one input with no delay, and constants to the rest.
fn feeding_back(blocks: [calls_generator.Block], id: Int, output: Int, input: Int) -> Text {
  block = blocks[id]
  var value = "s{output} == s{output}"
  for test in reverse conditions_of(block, output) {
    arms = "{test.cases_text()} => {value}, {test.opposite().cases_text()} => false"
    value = "merge s{test.signal} \{ {arms} }"
  }

  for test in conditions_of(block, input) { value = "({value} when {condition_words(test)})" }
  var text = "block caller() returns () \{\n"
  for at in block.with_role(:input) {
    literal = block.signals[at].sort.literal_text(0)
    text.add("s{at} = ")
    if at == input { text.add("if {value} then {literal} else ") }
    text.add("{literal};\n")
  }

  targets = block.with_role(:output).map(at => "s{at}").join(", ")
  text + "{targets} = b{id}({block.with_role(:input).map(at => "s{at}").join(", ")});\n}\n"
}

test "an output can be fed back to just the inputs that README.md says" {
  var counts = Map<Bool, Int>()
  for seed in 0..2000 {
    blocks = generate(seed, is_sloppy: false)
    if not declared_blocks(blocks).any(((id, _)) => id == 0) { continue }
    for output in blocks[0].with_role(:output) {
      conditions = conditions_of(blocks[0], output).map(test => test.signal)
      for input in blocks[0].with_role(:input) {
        needs_delay = conditions.has(input)
          or (conditions + [output]).any(signal => needed_by(blocks, 0, signal).has(input))
        caller = feeding_back(blocks, 0, output, input)
        kinds =
          report_on(source_of(blocks[..1]) + caller).problems.map(problem => problem.kind.name)
        expect kinds.join(" ") == if needs_delay { "feedback" } else { "" }
        counts.increment(needs_delay)
      }
    }
  }

  expect counts[true] >= 500 and counts[false] >= 500
}
