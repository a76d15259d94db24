// Infers the type of each local, and checks the types of all values. Clocks rely on this, since a
// condition's cases only mean something if they're the cases of its signal.
import graph
import ./network { Block, NodeId, Op, Program, Type, bool_type }
import ./problems { Problem, Span }
import ./syntax { Operator }

// Nodes that must have one type are in one class, and `known` has the type at the class's root.
type Solver {
  program: read Program,
  block: read Block,
  classes: graph.UnionFind,
  known: List<Type?>,
  found: List<Problem> = [],
}

fn Solver.type_of(edit self, node: NodeId) -> Type? { @known[@classes.find(node)] }

fn Solver.may_be_number(edit self, node: NodeId) -> Bool {
  @type_of(node) is not some(:enumeration(_))
}

fn Solver.report(edit self, span: Span, take message: Text) {
  @found.push(Problem { kind: :typing, span, message })
}

// Gives a node a type, unless it has another, which is then returned.
fn Solver.conflict(edit self, node: NodeId, expected: Type) -> Type? {
  root = @classes.find(node)
  if @known[root] is some(actual) and actual != expected { return actual }
  @known[root] = expected
  none
}

fn Solver.need(edit self, node: NodeId, expected: Type) {
  actual = @conflict(node, expected) else return
  message = "expected {@program.type_name(expected)}, but this is {@program.type_name(actual)}"
  @report(@block.nodes[node].span, message)
}

fn Solver.need_cases(edit self, signal: NodeId, enumeration: Size, span: Span) {
  actual = @conflict(signal, :enumeration(enumeration)) else return
  name = @block.signals[signal].name
  tested = @program.enumerations[enumeration].name
  @report(span, "`{name}` is tested as {tested}, but it's {@program.type_name(actual)}")
}

// If they differ, `node` is the one that's blamed.
fn Solver.need_same(edit self, model: NodeId, node: NodeId) {
  if @type_of(model) is some(expected) { return @need(node, expected) }
  known = @type_of(node)
  _ = @classes.union(model, node)
  @known[@classes.find(node)] = known
}

fn Solver.apply(edit self, id: NodeId, operator: Operator, operands: [NodeId]) {
  // An operand that should be a number and isn't is left to `need_numbers`, so that its type isn't
  // expected of the others.
  match operator {
    :negate | :add | :subtract | :multiply | :divide => for operand in operands {
      if @may_be_number(operand) { @need_same(id, operand) }
    }
    :less | :at_most | :greater | :at_least => {
      if operands.all(operand => @may_be_number(operand)) { @need_same(operands[0], operands[1]) }
      @need(id, bool_type)
    }
    :equal | :unequal => {
      @need_same(operands[0], operands[1])
      @need(id, bool_type)
    }
    :choose => {
      @need(operands[0], bool_type)
      for operand in operands[1..] { @need_same(id, operand) }
    }
    :modulo => @convert(id, operands, :int, :int)
    :invert | :both | :either => @convert(id, operands, bool_type, bool_type)
    :to_int => @convert(id, operands, :real, :int)
    :to_real => @convert(id, operands, :int, :real)
  }
}

fn Solver.convert(edit self, id: NodeId, operands: [NodeId], from: Type, to: Type) {
  for operand in operands { @need(operand, from) }
  @need(id, to)
}

fn Solver.visit(edit self, id: NodeId) {
  match @block.nodes[id].op {
    // A copy already has its original's type.
    :input | :view(_) | :join(_, _, _) => {}
    :constant(value_type) => @need(id, value_type)
    :defined(value) | :mention(value) | :previous(value) | :last(value, none) =>
      @need_same(id, value)
    :apply(operator, operands) => @apply(id, operator, operands)
    :initialize(a, b) | :last(a, some(b)) => for operand in [a, b] { @need_same(id, operand) }
    :sample(value, test, condition) => {
      @need_cases(condition.signal, condition.enumeration, @block.nodes[test].span)
      @need_same(id, value)
    }
    :merge(_, arms) => for arm in arms {
      @need_cases(arm.condition.signal, arm.condition.enumeration, arm.span)
      @need_same(id, arm.value)
    }
    :switch(_, switch) => for run in switch.listed.chunks_by(listed => listed.enumeration) {
      @need_cases(switch.signal, run[0].enumeration, run[0].span)
    }
    :call(call) => for at, argument in call.arguments {
      @need(argument, @program.blocks[call.block].ports[at].value_type)
    }
    :result(call, output) => {
      callee = @program.blocks[@block.call_at(call).block]
      @need(id, callee.ports[callee.input_count + output].value_type)
    }
  }
}

fn is_arithmetic(op: Op) -> Bool {
  op is :apply(:negate | :add | :subtract | :multiply | :divide, _)
}

fn takes_any_number(op: Op) -> Bool {
  is_arithmetic(op) or op is :apply(:less | :at_most | :greater | :at_least, _)
}

// Reports the first operand that isn't a number. Arithmetic is blamed at its own operands instead.
fn Solver.need_numbers(edit self, operands: [NodeId]) {
  for operand in operands {
    some(:enumeration(actual)) = @type_of(operand) else continue
    if is_arithmetic(@block.nodes[operand].op) { continue }
    message = "expected a number, but this is {@program.enumerations[actual].name}"
    return @report(@block.nodes[operand].span, message)
  }
}

// Returns each signal's type. It's none for a local that no value ever enters, as in `x = pre x`.
pub fn infer(program: Program, block: Block, edit found: List<Problem>) -> List<Type?> {
  var known = List<Type?>.filled(block.nodes.size, none)
  for id, port in block.ports { known[id] = port.value_type }
  var solver = Solver { program, block, classes: graph.UnionFind.new(), known }
  for id in block.original_count..block.signals.size {
    solver.need_same(block.signals[id].original, id)
  }

  for id in block.operands_first(through_lasts: true) { solver.visit(id) }

  for port in block.ports {
    if port.clock is some(:when(condition)) {
      solver.need_cases(condition.signal, condition.enumeration, port.name.span)
    }
  }

  for node in block.nodes {
    if takes_any_number(node.op) { solver.need_numbers(node.op.operands()) }
  }

  types = List.filled_by(block.signals.size, signal => solver.type_of(signal))
  found.append(solver.found)
  types
}

pub fn are_right(program: Program, block: Block) -> Bool {
  var found = List<Problem>()
  _ = infer(program, block, edit found)
  found.is_empty()
}
