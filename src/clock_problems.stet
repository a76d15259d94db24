// Words the problems of a block whose clocks were refused.
import ./blame { Mistake }
import ./clock_rules { Demand }
import ./clock_solver { Solver }
import ./clock_text { describe, describe_condition }
import ./clocks { Refusal, Unnamed }
import ./network { Block, Clock, Listed, NodeId, Program }
import ./problems { Label, Problem, Span }

type Explainer { program: read Program, block: read Block, solver: read Solver }

fn Explainer.span(self, node: NodeId) -> Span { @block.nodes[node].span }

fn Explainer.describe(self, clock: Clock) -> Text {
  describe(@program, @block, clock, signal => @solver.clock(signal))
}

fn Explainer.label(self, node: NodeId) -> Label {
  Label { span: @span(node), text: "exists {@describe(@solver.clock(node))}" }
}

// A clock can be inferred from a far-off line, which may be the one that's really wrong.
fn Explainer.origin(self, node: NodeId, shown: Span) -> Label? {
  origin = try @solver.origin(node)
  is_declared = origin < @block.ports.size
  span = if is_declared { @block.ports[origin].name.span } else { @span(origin) }
  if shown.start <= span.start and span.end <= shown.end { return none }
  source: Str = if is_declared { "is declared" } else { "comes from" }
  Label { span, text: "`{@describe(@solver.clock(node))}` {source} here" }
}

fn Explainer.message(self, demand: Demand) -> Text {
  wanted = @describe(@solver.wanted(demand.term))
  match (demand.reason, @block.nodes[demand.owner].op) {
    (:declaration, _) => "the clock of `{@block.signals[demand.node].name}` depends on itself"
    (:equation, _) => "`{@block.signals[demand.owner].name}` and its equation have different clocks"
    (:combination, :apply(operator, _)) => "`{operator.spelling}` combines different clocks"
    (:combination, _) => "`->` combines different clocks"
    (:sampling, _) => "a signal and the condition that samples it have different clocks"
    (:arm, _) => "this arm has to exist {wanted}"
    (:argument(input), :call(call)) => {
      callee = @program.blocks[call.block]
      "the input `{callee.ports[input].name.text}` of `{callee.name.text}` has to exist {wanted}"
    }
    else => "this has to exist {wanted}"
  }
}

// The condition that gives the clock `slow` if it samples the clock `fast`.
fn Explainer.step_between(self, fast: Clock, slow: Clock) -> Text? {
  :when(condition) = slow else return none
  if @solver.clock(condition.signal) != fast { return none }
  describe_condition(@program, @block, condition)
}

// If the two clocks are one sampling apart, says how to get from one to the other.
fn Explainer.advice(self, demand: Demand) -> Text? {
  if @block.nodes[demand.node].op is :join(_, _, _) {
    return "a signal exists on the ticks of the arms that define it"
  }

  actual = @solver.clock(demand.node)
  wanted = @solver.wanted(demand.term)
  if_too_fast = @step_between(actual, wanted)
  if_too_slow = @step_between(wanted, actual)
  if demand.reason is :combination {
    step = try (if_too_fast else if_too_slow)
    return "sample the faster signal with `when {step}`, or fill in the slower one with `merge`"
  }

  if if_too_fast is some(step) { return "sample it with `when {step}`" }
  step = try if_too_slow
  if demand.reason is not :sampling { return "fill in its other ticks with `merge`" }
  if actual is :when(condition) and demand.term == :like(condition.signal) {
    return "the signal is already sampled on this condition"
  }

  "sample the condition with `when {step}` too, in an equation of its own"
}

// If `value` is a join that has to exist on the clock `wanted`, the cases where it doesn't.
fn Explainer.forgotten(self, value: NodeId, wanted: Clock) -> List<Listed> {
  :join(id, _, some(only)) = @block.nodes[value].op else return []
  :switch(_, switch) = @block.nodes[id].op else panic("a join comes from a switch")
  switch.listed.filter(listed => {
    is_wanted = wanted is not :when(condition)
      or condition.signal != only.signal
      or condition.cases.has(listed.case)
    is_wanted and not only.cases.has(listed.case)
  })
}

// Explains a mismatch between a signal and the arms that define it.
fn Explainer.bad_definition(self, demand: Demand) -> Problem? {
  leaves_arm = demand.reason is :arm and @block.nodes[demand.owner].op is :join(_, _, _)
  signal = if leaves_arm { demand.node } else { demand.owner }
  if not leaves_arm and demand.reason is not :equation { return none }
  :defined(value) = @block.nodes[signal].op else panic("only a definition makes these demands")
  wanted = @solver.wanted(demand.term)
  forgotten = @forgotten(value, wanted)
  if not leaves_arm and forgotten.is_empty() { return none }

  name = @block.signals[signal].name
  span = @span(signal)
  var problem = Problem { kind: :clock, span, message: "`{name}` has to exist {@describe(wanted)}" }
  if leaves_arm {
    problem.message.add(" to leave its arm")
    problem.help = "define it on every tick of that arm, or use a local that only that arm mentions"
  }

  if not forgotten.is_empty() {
    cases =
      forgotten.map(listed => "`{@program.enumerations[listed.enumeration].cases[listed.case]}`")
    problem.message.add(", but has no equation for {cases.join(", ")}")
  }

  problem.labels = [Label { ..@label(demand.node), span }]
    + forgotten.map(listed => Label { span: listed.span, text: "this arm doesn't define it" })
  if @origin(signal, span) is some(label) { problem.labels.push(label) }
  problem
}

fn Explainer.mismatch(self, demand: Demand) -> Problem {
  if @bad_definition(demand) is some(problem) { return problem }
  message = @message(demand)
  if demand.reason is :declaration {
    return Problem { kind: :clock, span: @block.ports[demand.node].name.span, message }
  }

  sides: List<NodeId> = match (@block.nodes[demand.owner].op, demand.term) {
    (:sample(_, test, _), _) => [demand.node, test]
    (:call(_), _) | (_, :exactly(_)) => [demand.node]
    (_, :like(other)) => [other, demand.node]
  }

  is_pair = demand.reason is :combination | :sampling
  span = @span(if is_pair { demand.owner } else { demand.node })
  var labels = sides.map(side => @label(side))
  labels.append(sides.filter_map(side => @origin(side, span)))
  Problem { kind: :clock, span, message, labels, help: @advice(demand) }
}

fn Explainer.absent_read(self, view: NodeId) -> Problem {
  outside = @block.outside_of(view)
  span = @span(view)
  arm = @describe(@solver.clock(view))
  var labels: List<Label> = [Label { ..@label(outside), span }]
  if @origin(outside, span) is some(label) { labels.push(label) }
  Problem {
    kind: :clock,
    span,
    message: "`{@block.signals[view].name}` has to exist on every tick of this arm, which runs {arm}",
    labels,
    help: "read it in an arm that tests its condition, or fill in its other ticks with `merge`",
  }
}

fn Explainer.mistake(self, mistake: Mistake) -> Problem {
  match mistake {
    :unmet(demand) => @mismatch(demand)
    :absent_read(view) => @absent_read(view)
  }
}

fn Explainer.port_on_local(self, port: NodeId) -> Problem {
  :when(condition) = @solver.clock(port) else panic("the port is sampled on a local")
  name = @block.ports[port].name
  local = @block.signals[condition.signal].name
  var labels: List<Label> = [Label { ..@label(port), span: name.span }]
  if @origin(port, name.span) is some(label) { labels.push(label) }
  Problem {
    kind: :clock,
    span: name.span,
    message: "the clock of `{name.text}` depends on `{local}`, which a caller can't see",
    labels,
    help: "make `{local}` an output",
  }
}

fn unnamed_condition(program: Program, block: Block, unnamed: Unnamed) -> Problem {
  call = block.call_at(unnamed.call)
  callee = program.blocks[call.block]
  name = callee.ports[unnamed.port].name.text
  Problem {
    kind: :clock,
    span: block.nodes[call.arguments.get(unnamed.port) else unnamed.call].span,
    message: "`{callee.name.text}` uses `{name}` as a clock, so this has to be a named signal",
    help: "give it an equation of its own",
  }
}

pub fn explain(program: Program, block: Block, refusal: Refusal) -> List<Problem> {
  proved require clocks.has_a_cause(refusal)
  claim not result.is_empty()

  match refusal {
    :unnamed_conditions(all) => all.map(unnamed => unnamed_condition(program, block, unnamed))
    :mismatch(demands) => blame.choose(block, demands, (solver, mistake) => {
      Explainer { program, block, solver }.mistake(mistake)
    })
    :ports_on_locals(ports, solver) =>
      ports.map(port => Explainer { program, block, solver }.port_on_local(port))
  }
}
