// The ways that a missing first value can take to an output or a condition. Nothing here runs, or
// uses the checker's code.
import ./flow { Route, callee_at, comes_out, end_of, goes_in, op_at, start_of }
import ./network { Block, NodeId, Op, Program }

// Whether an operator's value is made from a node's, on the same tick or an earlier one.
pub spec fn takes_value(op: Op, other: NodeId) -> Bool {
  match op {
    :input | :constant(_) | :switch(_, _) | :call(_) | :result(_, _) => false
    :defined(value) | :view(value) | :mention(value) | :previous(value) | :sample(value, _, _) =>
      other == value
    :last(value, start) => other == value or start == other
    :apply(_, operands) => operands.has(other)
    :initialize(first, rest) => other == first or other == rest
    :merge(_, arms) | :join(_, arms, _) => any arm in arms { other == arm.value }
  }
}

// Whether a route is in the block, and each node on it takes the value of the next.
pub spec fn carries_value(program: Program, block: Block, route: Route) -> Bool {
  match route {
    :at(_) => true
    :step(before, to) => carries_value(program, block, before)
      and op_at(block, end_of(before)) is some(op)
      and takes_value(op, to)
    :through(before, inside, to) => carries_value(program, block, before)
      and op_at(block, end_of(before)) is some(:result(call, output))
      and callee_at(program, block, call) is some(callee)
      and goes_in(callee, output, inside)
      and carries_value(program, callee, inside)
      and comes_out(program, block, call, inside, to)
  }
}

// Whether a node decides which signals exist, for a `when`, a merge, a switch or a declared clock.
pub spec fn is_condition(block: Block, id: NodeId) -> Bool {
  (any node in block.nodes {
    node.op is :sample(_, test, _) | :merge(test, _) | :switch(test, _) and test == id
  })
    or any port in block.ports {
      port.clock is some(:when(condition)) and condition.signal == id
    }
}

// The way from a condition, which may be inside a callee, to a node. It has a route in each block.
pub spec type Trail = own(Route) | from_callee(call: NodeId, inside: Trail, rest: Route)

pub spec fn last_route(trail: Trail) -> Route {
  match trail {
    :own(route) | :from_callee(_, _, route) => route
  }
}

pub spec fn is_trail(program: Program, block: Block, trail: Trail) -> Bool {
  carries_value(program, block, last_route(trail)) and match trail {
    :own(route) => is_condition(block, start_of(route))
    :from_callee(call, inside, rest) => callee_at(program, block, call) is some(callee)
      and is_trail(program, callee, inside)
      and comes_out(program, block, call, last_route(inside), start_of(rest))
  }
}
