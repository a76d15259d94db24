// The routes that a value can take through a program, followed back from a reader to what it reads.
// A route goes into the blocks that are called, however deep, so these definitions don't rely on
// what the checker has inferred of those. Nothing here runs.
import ./network { Block, NodeId, Op, Program }

// `through` goes from a call's result to one of its arguments, by a route inside the callee.
pub spec type Route =
  | at(NodeId)
  | step(before: Route, to: NodeId)
  | through(before: Route, inside: Route, to: NodeId)

pub spec fn start_of(route: Route) -> NodeId {
  match route {
    :at(node) => node
    :step(before, _) | :through(before, _, _) => start_of(before)
  }
}

pub spec fn end_of(route: Route) -> NodeId {
  match route {
    :at(node) | :step(_, node) | :through(_, _, node) => node
  }
}

pub spec fn op_at(block: Block, id: NodeId) -> Op? { block.nodes.get(id)?.op }

pub spec fn is_output(block: Block, id: NodeId) -> Bool {
  block.input_count <= id < block.ports.size
}

// The block that's called by the call `id`.
pub spec fn callee_at(program: Program, block: Block, id: NodeId) -> Block? {
  some(:call(call)) = op_at(block, id) else return none
  program.blocks.get(call.block)
}

// Whether a route inside the callee of the call `id` ends at the input that `argument` is passed
// to.
pub spec fn comes_out(
  program: Program,
  block: Block,
  id: NodeId,
  inside: Route,
  argument: NodeId,
) -> Bool {
  op_at(block, id) is some(:call(call))
    and callee_at(program, block, id) is some(callee)
    and end_of(inside) < callee.input_count
    and call.arguments.get(end_of(inside)) == argument
}

// Whether a route inside a callee begins at the output that gives the call's result number
// `output`.
pub spec fn goes_in(callee: Block, output: Size, inside: Route) -> Bool {
  is_output(callee, start_of(inside)) and start_of(inside) == callee.input_count + output
}

// Whether an operator takes the value that a node has on the same tick.
pub spec fn reads_at_once(op: Op, other: NodeId) -> Bool {
  match op {
    :input | :constant(_) | :previous(_) | :result(_, _) => false
    :defined(value) | :view(value) | :mention(value) => other == value
    :last(_, start) => start == other
    :apply(_, operands) => operands.has(other)
    :initialize(first, rest) => other == first or other == rest
    :sample(value, test, _) => other == value or other == test
    :merge(test, arms) | :join(test, arms, _) => other == test
      or any arm in arms { other == arm.value }
    :switch(test, _) => other == test
    :call(call) => call.arguments.has(other)
  }
}

// Whether a route is in the block, and has no delay.
pub spec fn is_instant(program: Program, block: Block, route: Route) -> Bool {
  match route {
    :at(_) => true
    :step(before, to) => is_instant(program, block, before)
      and op_at(block, end_of(before)) is some(op)
      and reads_at_once(op, to)
    :through(before, inside, to) => is_instant(program, block, before)
      and op_at(block, end_of(before)) is some(:result(call, output))
      and callee_at(program, block, call) is some(callee)
      and goes_in(callee, output, inside)
      and is_instant(program, callee, inside)
      and comes_out(program, block, call, inside, to)
  }
}

pub spec fn has_no_instant_cycle(program: Program, block: Block) -> Bool {
  every route: Route {
    if is_instant(program, block, route) and start_of(route) == end_of(route) { route is :at(_) }
  }
}
