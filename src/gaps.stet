// The rule for first values, stated on the program itself: what each operator needs of its
// operands, and so what a route needs of the node where it ends. Nothing here runs, or uses the
// checker's code.
import ./flow { Route, callee_at, comes_out, end_of, goes_in, is_output, op_at, start_of }
import ./network { Block, Clock, NodeId, Op, Program, Window }
import ./presence { stays_within }

// On which ticks a value is needed. `after_first(n)` lets off just the first tick of the clock
// that's n samplings faster than the node's own.
pub spec type Level = after_first(Int) | every_tick

pub spec fn at_most(level: Level, limit: Level) -> Bool {
  :after_first(highest) = limit else return true
  level is :after_first(own) and own <= highest
}

// Whether an operator's value is made from a node's, on the same tick or an earlier one.
pub spec fn takes_value(op: Op, other: NodeId) -> Bool {
  match op {
    :input | :constant(_) | :switch(_, _) | :call(_) | :result(_, _) => false
    :defined(value) | :view(value, _) | :mention(value) | :previous(value) | :sample(value, _, _) =>
      other == value
    :last(value, start) => other == value or start == other
    :apply(_, operands) => operands.has(other)
    :initialize(first, rest) => other == first or other == rest
    :merge(_, arms) | :join(_, arms, _) => any arm in arms { other == arm.value }
  }
}

// If the clock that's `samplings` faster than an arm's has ticked, so has the one that's this many
// faster than that of a signal which it reads.
pub spec fn samplings_outside(window: Window, samplings: Int) -> Int {
  if window.limits.find_where(limit => samplings <= limit) is some(at) { return at }
  window.limits.size + max(samplings - window.distance, 0)
}

// What an operator needs of an operand, if `level` is needed of the operator.
pub spec fn need_of(op: Op, operand: NodeId, level: Level) -> Level {
  match (op, level) {
    (:previous(_), _) => :every_tick
    (:last(value, _), _) if operand == value => :every_tick
    (:initialize(first, _), _) if operand != first => :after_first(0)
    (:sample(_, _, _), :after_first(samplings)) => :after_first(max(samplings - 1, 0))
    (:view(_, window), :after_first(samplings)) =>
      :after_first(samplings_outside(window, samplings))
    (:merge(_, _) | :join(_, _, none), :after_first(samplings)) => :after_first(samplings + 1)
    // Once one arm has run, all that's known of another is that the tested signal has ticked.
    (:join(_, arms, some(only)), :after_first(samplings)) => if every arm in arms {
      arm.condition == only
    } {
      level
    } else {
      :after_first(max(samplings, 1))
    }
    else => level
  }
}

// Whether a route is in the block, and each node on it takes the value of the next.
pub spec fn carries_value(program: Program, block: Block, route: Route) -> Bool {
  match route {
    :at(_) => true
    :step(before, to) => carries_value(program, block, before)
      and op_at(block, end_of(before)) is some(op)
      and takes_value(op, to)
    :through(before, inside, to) => carries_value(program, block, before)
      and op_at(block, end_of(before)) is some(:result(call, output))
      and callee_at(program, block, call) is some(callee)
      and goes_in(callee, output, inside)
      and carries_value(program, callee, inside)
      and comes_out(program, block, call, inside, to)
  }
}

// What a route needs of its end, if `level` is needed of its start.
pub spec fn need_along(program: Program, block: Block, route: Route, level: Level) -> Level {
  match route {
    :at(_) => level
    :step(before, to) => {
      op = op_at(block, end_of(before)) else return level
      need_of(op, to, need_along(program, block, before, level))
    }
    :through(before, inside, _) => {
      some(:result(call, _)) = op_at(block, end_of(before)) else return level
      callee = callee_at(program, block, call) else return level
      need_along(program, callee, inside, need_along(program, block, before, level))
    }
  }
}

// Whether a route ends at a `pre`, and needs it on its first tick.
pub spec fn reads_a_gap(program: Program, block: Block, route: Route, level: Level) -> Bool {
  carries_value(program, block, route)
    and op_at(block, end_of(route)) is some(:previous(_))
    and not at_most(need_along(program, block, route, level), :after_first(0))
}

pub spec fn no_output_reads_a_gap(program: Program, block: Block) -> Bool {
  every route: Route {
    if is_output(block, start_of(route)) { not reads_a_gap(program, block, route, :every_tick) }
  }
}

// Whether a node decides which signals exist, for a `when`, a merge, a switch or a declared clock.
pub spec fn is_condition(block: Block, id: NodeId) -> Bool {
  (any node in block.nodes {
    node.op is :sample(_, test, _) | :merge(test, _) | :switch(test, _) and test == id
  })
    or any port in block.ports {
      port.clock is some(:when(condition)) and condition.signal == id
    }
}

// The way from a condition, which may be inside a callee, to a node. It has a route in each block.
pub spec type Trail = own(Route) | from_callee(call: NodeId, inside: Trail, rest: Route)

pub spec fn last_route(trail: Trail) -> Route {
  match trail {
    :own(route) | :from_callee(_, _, route) => route
  }
}

pub spec fn is_trail(program: Program, block: Block, trail: Trail) -> Bool {
  carries_value(program, block, last_route(trail)) and match trail {
    :own(route) => is_condition(block, start_of(route))
    :from_callee(call, inside, rest) => callee_at(program, block, call) is some(callee)
      and is_trail(program, callee, inside)
      and comes_out(program, block, call, last_route(inside), start_of(rest))
  }
}

// What a trail's condition needs of the node where its last route begins.
pub spec fn need_on_entry(program: Program, block: Block, trail: Trail) -> Level {
  :from_callee(call, inside, _) = trail else return :every_tick
  callee = callee_at(program, block, call) else return :every_tick
  need_along(program, callee, last_route(inside), need_on_entry(program, callee, inside))
}

pub spec fn no_condition_reads_a_gap(program: Program, block: Block) -> Bool {
  every trail: Trail {
    if is_trail(program, block, trail) {
      not reads_a_gap(program, block, last_route(trail), need_on_entry(program, block, trail))
    }
  }
}

// Whether an operator takes the value that an operand had on an earlier tick.
pub spec fn delays(op: Op?, operand: NodeId) -> Bool {
  op is some(:previous(value) | :last(value, _)) and value == operand
}

// Whether a route only needs its end once `clock` has ticked. That can follow from what it needs of
// any of its nodes since its last delay or call.
pub spec fn waits_for(
  program: Program,
  block: Block,
  clocks: [Clock],
  route: Route,
  level: Level,
  clock: Clock?,
) -> Bool {
  (need_along(program, block, route, level) is :after_first(samplings)
      and stays_within(block, clocks, clocks.get(end_of(route)), samplings, clock))
    or (route is :step(before, to)
      and not delays(op_at(block, end_of(before)), to)
      and waits_for(program, block, clocks, before, level, clock))
}

// Whether a route ends at a `last` with no start, and may need it before its signal has existed.
pub spec fn recalls_too_early(
  program: Program,
  block: Block,
  clocks: [Clock],
  route: Route,
  level: Level,
) -> Bool {
  carries_value(program, block, route)
    and op_at(block, end_of(route)) is some(:last(value, none))
    and not waits_for(program, block, clocks, route, level, clocks.get(value))
}

pub spec fn nothing_recalls_too_early(program: Program, block: Block, clocks: [Clock]) -> Bool {
  (every route: Route {
    if is_output(block, start_of(route)) {
      not recalls_too_early(program, block, clocks, route, :every_tick)
    }
  })
    and every trail: Trail {
      if is_trail(program, block, trail) {
        not recalls_too_early(
          program,
          block,
          clocks,
          last_route(trail),
          need_on_entry(program, block, trail),
        )
      }
    }
}
