// Looks up each name, and turns a syntax.Program into a network.Program.
part names_switches

import ./bodies { Tree }
import ./homes { Definitions, Homes, Moves }
import ./network {
  Arm, Call, Clock, Condition, Enumeration, Listed, Node, NodeId, Op, Port, Signal, Switch, Type,
}
import ./problems { Label, Problem, Span }
import ./syntax { BodyId, ExpressionId, Name }

// `span` is none for a name that's built in.
data Entry<T> { meaning: T, span: Span? }

type Scope<T> { entries: Map<Text, Entry<T>> = Map() }

fn Scope.get(self, name: Name) -> read T? { @entries.get(name.text)?.meaning }

fn Scope.declare(edit self, name: Name, take meaning: T, edit found: List<Problem>) {
  if @entries.get(name.text) is some(earlier) { return found.push(clash(name, earlier.span)) }
  @entries[name.text] = Entry { meaning, span: name.span }
}

fn clash(name: Name, earlier: Span?) -> Problem {
  first = earlier else return misuse(name.span, "`{name.text}` is built in")
  Problem {
    ..misuse(name.span, "`{name.text}` is defined twice"),
    labels: [Label { span: first, text: "here" }, Label { span: name.span, text: "and here" }],
  }
}

fn misuse(span: Span, take message: Text) -> Problem { Problem { kind: :naming, span, message } }

fn unknown(name: Name, sort: Str) -> Problem {
  misuse(name.span, "there's no {sort} named `{name.text}`")
}

type Value = case(enumeration: Size, position: Size) | constant(Type)

fn Value.value_type(self) -> Type {
  match self {
    :case(enumeration, _) => :enumeration(enumeration)
    :constant(value_type) => value_type
  }
}

data Header { block: Size, input_count: Size, output_count: Size }

type Globals {
  enumerations: List<Enumeration> = [],
  types: Scope<Type> = Scope {},
  values: Scope<Value> = Scope {},
  blocks: Scope<Header> = Scope {},
}

fn built_in_globals() -> Globals {
  var globals = Globals { enumerations: [Enumeration { name: "bool", cases: ["true", "false"] }] }
  globals.types.entries["int"] = Entry { meaning: :int, span: none }
  globals.types.entries["real"] = Entry { meaning: :real, span: none }
  globals.types.entries["bool"] = Entry { meaning: network.bool_type, span: none }
  for position, case in globals.enumerations[0].cases {
    globals.values.entries[case] = Entry { meaning: :case(0, position), span: none }
  }

  globals
}

fn Globals.case(self, name: Name) -> (Size, Size) {
  some(:case(enumeration, position)) = @values.get(name) else fail unknown(name, "case")
  (enumeration, position)
}

fn declare_globals(program: syntax.Program, edit found: List<Problem>) -> Globals {
  var globals = built_in_globals()
  for declared in program.enumerations {
    id = globals.enumerations.size
    globals.types.declare(declared.name, :enumeration(id), edit found)
    for at, case in declared.cases { globals.values.declare(case, :case(id, at), edit found) }
    cases = declared.cases.map(case => case.text)
    globals.enumerations.push(Enumeration { name: declared.name.text, cases })
  }

  for constant in program.constants {
    value_type: Type = match constant.value {
      :integer => :int
      :decimal => :real
      :case(name) => :enumeration(globals.case(name).0)
    } catch problem {
      found.push(problem)
      :int  // This stands in, so that the constant's uses aren't reported too.
    }

    globals.values.declare(constant.name, :constant(value_type), edit found)
  }

  for at, block in program.blocks {
    header = Header { block: at, input_count: block.inputs.size, output_count: block.outputs.size }
    globals.blocks.declare(block.name, header, edit found)
  }

  globals
}

// Builds one block's nodes.
type Builder {
  globals: read Globals,
  homes: read Homes,
  body_clocks: List<Clock>,
  scope: Scope<NodeId> = Scope {},
  copies: Map<(BodyId, NodeId), NodeId> = Map(),  // of an original, in a body
  signals: List<Signal> = [],
  nodes: List<Node> = [],
  node_of: List<NodeId> = [],  // for each expression so far
}
  claim network.each_tests_one_signal(@nodes)
  // So giving a signal its equation never overwrites a test.
  claim every _, entry in @scope.entries { is_signal(@nodes, entry.meaning) }
  claim every _, signal in @copies { is_signal(@nodes, signal) }

spec fn is_signal(nodes: [Node], id: NodeId) -> Bool {
  nodes.get(id)?.op is some(:input | :defined(_) | :view(_))
}

spec fn keeps_signals(before: [Node], after: [Node]) -> Bool {
  every id: NodeId {
    if is_signal(before, id) { is_signal(after, id) }
  }
}

spec fn are_signals(nodes: [Node], ids: [NodeId?]) -> Bool {
  every id in ids {
    if id is some(signal) { is_signal(nodes, signal) }
  }
}

fn Builder.add(edit self, take op: Op, span: Span) -> NodeId {
  proved require network.tests_one_signal(@nodes, op)

  @nodes.push(Node { op, span })
  @nodes.size - 1
}

// Every signal starts as an input, until its equation has been built.
fn Builder.declare(edit self, name: Name, body: BodyId, edit found: List<Problem>) -> NodeId {
  if @globals.values.entries.get(name.text) is some(global) { found.push(clash(name, global.span)) }
  signal = @add(:input, name.span)
  @scope.declare(name, signal, edit found)
  @signals.push(Signal { name: name.text, original: signal, body })
  signal
}

fn Builder.define(edit self, signal: NodeId, value: NodeId) {
  proved require is_signal(@nodes, signal)
  claim keeps_signals(old @nodes, @nodes)

  @nodes[signal].op = :defined(value)
}

// The signal that a name stands for in a body.
fn Builder.find(self, name: Name, body: BodyId) -> NodeId? {
  original = try @scope.get(name)
  @copies.get((body, original)) else original
}

fn Builder.signal(self, name: Name, body: BodyId) -> NodeId {
  @find(name, body) else fail unknown(name, "signal")
}

fn Builder.condition(
  self,
  signal: Name,
  body: BodyId,
  cases: syntax.Cases,
  is_negated: Bool,
) -> Condition {
  claim if succeeds { @find(signal, body) == result.signal }

  (enumeration, _) = @globals.case(cases.names[0])
  declared = @globals.enumerations[enumeration]
  var listed = Set<Size>()
  for name in cases.names {
    (owner, position) = @globals.case(name)
    if owner != enumeration {
      fail misuse(name.span, "`{name.text}` isn't a case of `{declared.name}`")
    }

    if listed.has(position) { fail misuse(name.span, "`{name.text}` is listed twice") }
    listed.add(position)
  }

  var kept = listed.keys().sorted()
  if is_negated {
    kept = List.filled_by(declared.cases.size, at => Size(at)).filter(at => not listed.has(at))
  }

  if kept.is_empty() {
    fail misuse(cases.span, "this rules out every case of `{declared.name}`")
  }

  Condition { signal: @signal(signal, body), enumeration, cases: Frozen.of(kept) }
}

fn Builder.port(self, port: syntax.Port) -> Port {
  value_type = @globals.types.get(port.type_name) else fail unknown(port.type_name, "type")
  clock: Clock? = match port.clock {
    none => none
    some(:always(_)) => :always
    some(:when(test)) => :when(@condition(test.signal, 0, test.cases, test.is_negated))
  }

  Port { name: port.name, value_type, clock }
}

fn Builder.mention(edit self, name: Name, body: BodyId) -> NodeId {
  @add(:mention(@signal(name, body)), name.span)
}

// Returns the first result. `targets` are the signals that the call defines, if it's all of an
// equation's right side, and otherwise a single none.
fn Builder.call(
  edit self,
  name: Name,
  take arguments: List<NodeId>,
  targets: [NodeId?],
  span: Span,
) -> NodeId {
  claim (old @nodes).is_prefix_of(@nodes)

  header = @globals.blocks.get(name) else fail unknown(name, "block")
  if arguments.size != header.input_count {
    inputs = header.input_count.with_noun("input", "inputs")
    fail misuse(span, "`{name.text}` has {inputs}, but is given {arguments.size}")
  }

  if targets.size != header.output_count {
    outputs = header.output_count.with_noun("output", "outputs")
    fail misuse(span, "`{name.text}` has {outputs}, but is used for {targets.size}")
  }

  var signals = List<NodeId?>()
  for argument in arguments {
    signals.push(if @nodes[argument].op is :mention(signal) { signal } else { none })
  }

  signals.extend(targets)
  call = @add(:call(Call { block: header.block, arguments, signals }), span)
  for output in 0..targets.size { _ = @add(:result(call, output), span) }
  call + 1
}

fn Builder.last(self, arguments: [NodeId], span: Span) -> Op {
  if arguments.size is not 1 | 2 {
    fail misuse(span, "`last` takes 1 or 2 arguments, but is given {arguments.size}")
  }

  // An `input` here stands in for an argument that has already been reported.
  value = arguments[0]
  if @nodes[value].op is not :mention(_) | :input {
    fail misuse(@nodes[value].span, "`last` has to be given a signal's name")
  }

  :last(value, arguments.get(1))
}

fn Builder.expression(
  edit self,
  expression: syntax.Expression,
  body: BodyId,
  targets: [NodeId?],
) -> NodeId {
  claim (old @nodes).is_prefix_of(@nodes)

  span = expression.span
  if targets.size > 1 and expression.form is not :call(_, _) {
    fail misuse(span, "only a call can define several signals at once")
  }

  op: Op = match expression.form {
    :integer => :constant(:int)
    :decimal => :constant(:real)
    :named(name) if @globals.values.get(name) is some(value) => :constant(value.value_type())
    :named(name) => :mention(@signal(name, body))
    :apply(operator, operands) => :apply(operator, operands.map(id => @node_of[id]))
    :previous(value) => :previous(@node_of[value])
    :recalled(name) => :mention(@signal(name, @homes.of(name).outermost))
    :last(arguments) => @last(arguments.map(id => @node_of[id]), span)
    :initialize(first, rest) => :initialize(@node_of[first], @node_of[rest])
    :sample(value, test) => {
      condition = @condition(test.signal, body, test.cases, test.is_negated)
      :sample(@node_of[value], @mention(test.signal, body), condition)
    }
    :merge(signal, written) => {
      arms = written.map(arm => Arm {
        condition: @condition(signal, body, arm.cases, false),
        value: @node_of[arm.value],
        span: arm.cases.span,
      })

      :merge(@mention(signal, body), arms)
    }
    :call(name, arguments) => return @call(name, arguments.map(id => @node_of[id]), targets, span)
  }

  @add(op, span)
}

// Declares the locals, in the order of their first equations, and then the copies that arms define.
fn Builder.declare_defined(edit self, definitions: Definitions, edit found: List<Problem>) {
  for _, definition in definitions {
    name = definition.name
    if @scope.get(name) is none { _ = @declare(name, @homes.of(name).body, edit found) }
  }

  for _, definition in definitions {
    original = @scope.get(definition.name) else panic("every target is declared")
    if @signals[original].body == definition.body {
      @nodes[original].span = definition.name.span
    } else {
      @declare_copy(definition.name, original, definition.body, :input)
    }
  }
}

fn Builder.target(self, name: Name, body: BodyId) -> NodeId {
  claim is_signal(@nodes, result)

  @find(name, body) else panic("every target is declared")
}

// Returns the signals that each right side defines.
fn Builder.targets(
  self,
  block: syntax.Block,
  edit found: List<Problem>,
) -> Map<ExpressionId, List<NodeId?>> {
  claim every _, signals in result { are_signals(@nodes, signals) }

  var targets = Map<ExpressionId, List<NodeId?>>()
  for equation in block.equations {
    var signals = List<NodeId?>()
    for name in equation.targets {
      signal = @target(name, equation.body)
      if @signals[signal].original < block.inputs.size {
        found.push(misuse(name.span, "`{name.text}` is an input, so it can't have an equation"))
      }

      signals.push(signal)
    }

    targets[equation.value] = signals
  }

  targets
}

// If this finds a problem, the block that it returns is incomplete.
fn build_block(
  globals: Globals,
  block: syntax.Block,
  moves: Moves,
  edit found: List<Problem>,
) -> network.Block {
  claim network.each_tests_one_signal(result.nodes)

  tree = bodies.tree_of(block)
  homes = Homes(block, tree, moves)
  definitions =
    homes.definitions(block, tree, (name, earlier) => { found.push(clash(name, earlier.span)) })

  var builder = Builder { globals, homes, body_clocks: List.filled(tree.size, :always) }
  var ports = List<Port>()
  declared = block.inputs + block.outputs
  for port in declared { _ = builder.declare(port.name, 0, edit found) }
  builder.declare_defined(definitions, edit found)
  bodies.for_each_use(block, (name, body) => builder.declare_view(tree, name, body))
  targets = builder.targets(block, edit found)
  spec declared_nodes = builder.nodes
  for output in block.outputs {
    if not definitions.has((0, output.name.text)) {
      found.push(misuse(output.name.span, "the output `{output.name.text}` has no equation"))
    }
  }

  for port in declared {
    ports.push(builder.port(port)) catch problem { found.push(problem) }
  }

  no_target: List<NodeId?> = [none]
  var equation: Size = 0
  for id, expression in block.expressions {
    invariant keeps_signals(declared_nodes, builder.nodes)

    if id > block.equations[equation].value { equation += 1 }
    body = block.equations[equation].body
    signals = targets.get(id) else no_target
    node = builder.expression(expression, body, signals) catch problem {
      found.push(problem)
      builder.add(:input, expression.span)  // This stands in, so that later names get looked up.
    }

    builder.node_of.push(node)
    for offset, target in signals {
      if target is some(signal) { builder.define(signal, node + offset) }
    }
  }

  builder.switches(block, tree, definitions, edit found)
  network.Block {
    name: block.name,
    input_count: block.inputs.size,
    ports,
    original_count: builder.scope.entries.size,
    signals: builder.signals,
    body_clocks: builder.body_clocks,
    is_only_arm: tree.map(body => body is some(arm) and block.switches[arm.switch].arms.size == 1),
    nodes: builder.nodes,
  }
}

// Returns none if it finds a problem.
pub fn resolve(
  program: syntax.Program,
  moves: Map<Size, Moves>,
  edit found: List<Problem>,
) -> network.Program? {
  claim if result is some(resolved) {
    resolved.blocks.size == program.blocks.size
      and every block in resolved.blocks { network.is_wired(resolved, block) }
  }

  claim if result is none { found.size > old found.size }

  found_before = found.size
  globals = declare_globals(program, edit found)
  blocks = List.filled_by(program.blocks.size, id => {
    build_block(globals, program.blocks[id], moves.get(id) else Map(), edit found)
  })

  if found.size > found_before { return none }
  resolved = network.Program { enumerations: globals.enumerations, blocks }
  if not resolved.blocks.all(block => resolved.has_joined_calls(block)) {
    panic("a call's signals are its own arguments and targets")
  }

  resolved
}
