// Writes a clock in the language's own words, for a signature or a problem.
import ./network { Block, Clock, Condition, NodeId, Program }

pub fn describe_condition(program: Program, block: Block, condition: Condition) -> Text {
  signal = block.signals[condition.signal].name
  names = program.enumerations[condition.enumeration].cases
  match condition.cases.map(case => names[case]).join(" | ")[..] {
    "true" => signal
    "false" => "not {signal}"
    cases => "{signal} is {cases}"
  }
}

// Gives the whole condition, as in "when mode is Active and not braking".
pub fn describe(
  program: Program,
  block: Block,
  clock: Clock,
  clock_of: fn(NodeId) -> Clock,
) -> Text {
  :when(innermost) = clock else return "always"
  var parts: List<Text> = [describe_condition(program, block, innermost)]
  var signal = innermost.signal
  while clock_of(signal) is :when(condition) {
    parts.push(describe_condition(program, block, condition))
    signal = condition.signal
  }

  "when {parts.reversed().join(" and ")}"
}
