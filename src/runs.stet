// The rule for first values: when a program runs, no output or condition takes the value of a `pre`
// that has never ticked before, or of a `last` that has no start and whose signal has never
// existed. The definitions here are about ticks, and don't use the checker's code. Nothing here
// runs.
import ./flow { Route, callee_at, end_of, is_output, op_at, start_of }
import ./gaps { Trail, carries_value, is_trail, last_route }
import ./network { Block, Call, CalleeClocks, Clock, NodeId, Op, Program }
import ./presence { Tick, is_on, is_possible, is_seen_as }
import ./rules
import ./signatures { Signature }

// A block's ticks from the start, under the clocks of its signature. `calls` has an item for each
// node, and a call's is the run of its callee.
pub spec data Run { signature: Signature, ticks: List<Tick>, calls: List<Run> }

// The program, and what the checker reported of it.
pub spec data Checked { program: Program, callees: CalleeClocks, signatures: List<Signature> }

pub spec fn is_run_of_call(run: Run, id: NodeId, call: Call, inner: Run) -> Bool {
  inner.signature.block == call.block
    and inner.ticks.size == run.ticks.size
    and every at, tick in run.ticks {
      is_seen_as(run.signature.clocks, tick, id, call, inner.ticks[at])
    }
}

// The conditions may have any cases, since the checker doesn't reason about values.
pub spec fn is_run(checked: Checked, block: Block, run: Run) -> Bool {
  checked.signatures.has(run.signature)
    and checked.program.blocks.get(run.signature.block) == block
    and run.calls.size == block.nodes.size
    and every tick in run.ticks { is_possible(block, run.signature.clocks, tick) }
    and every id, inner in run.calls {
      if op_at(block, id) is some(:call(call)) {
        checked.program.blocks.get(call.block) is some(callee)
          and is_run_of_call(run, id, call, inner)
          and is_run(checked, callee, inner)
      }
    }
}

// Whether a clock has ticked before the tick `now`.
pub spec fn has_ticked(run: Run, clock: Clock?, now: Int) -> Bool {
  any at, tick in run.ticks { at < now and is_on(tick, clock) }
}

pub spec fn clock_of(run: Run, node: NodeId) -> Clock? { run.signature.clocks.get(node) }

// The tick on which a node reads an operand, to get its value for the tick `now`. It's none if the
// value doesn't come from that operand.
pub spec fn tick_read(run: Run, node: NodeId, op: Op, operand: NodeId, now: Int) -> Int? {
  if now < 0 or now >= run.ticks.size { return none }
  match op {
    :previous(_) => try run.ticks[..now].find_last_where(tick => is_on(tick, clock_of(run, node)))
    :last(value, _) => if operand == value {
      try run.ticks[..now].find_last_where(tick => is_on(tick, clock_of(run, value)))
    } else if has_ticked(run, clock_of(run, value), now) {
      none
    } else {
      now
    }
    :initialize(first, rest) => {
      chosen = if has_ticked(run, clock_of(run, node), now) { rest } else { first }
      if operand == chosen { now } else { none }
    }
    :merge(_, _) | :join(_, _, _) => if is_on(run.ticks[now], clock_of(run, operand)) {
      now
    } else {
      none
    }
    else => now
  }
}

// The tick on which a route's end is read, to get the value that its start has on the tick `now`.
pub spec fn tick_along(program: Program, block: Block, run: Run, route: Route, now: Int) -> Int? {
  claim if result is some(read_on) { min(now, 0) <= read_on <= now }

  match route {
    :at(_) => now
    :step(before, to) => {
      node = end_of(before)
      tick_read(
        run,
        node,
        try op_at(block, node),
        to,
        try tick_along(program, block, run, before, now),
      )
    }
    :through(before, inside, _) => {
      some(:result(call, _)) = op_at(block, end_of(before)) else return none
      entered = try tick_along(program, block, run, before, now)
      tick_along(
        program,
        try callee_at(program, block, call),
        try run.calls.get(call),
        inside,
        entered,
      )
    }
  }
}

// The same, for the value that a trail's condition has.
pub spec fn tick_along_trail(
  program: Program,
  block: Block,
  run: Run,
  trail: Trail,
  now: Int,
) -> Int? {
  claim if result is some(read_on) { min(now, 0) <= read_on <= now }

  match trail {
    :own(route) => tick_along(program, block, run, route, now)
    :from_callee(call, inside, rest) => {
      callee = try callee_at(program, block, call)
      left = try tick_along_trail(program, callee, try run.calls.get(call), inside, now)
      tick_along(program, block, run, rest, left)
    }
  }
}

// Whether a node is a `pre` or a `last` that has no previous value on the tick `read_on`.
pub spec fn is_missing(block: Block, run: Run, node: NodeId, read_on: Int?) -> Bool {
  now = read_on else return false
  match op_at(block, node) {
    some(:previous(_)) => not has_ticked(run, clock_of(run, node), now)
    some(:last(value, none)) => not has_ticked(run, clock_of(run, value), now)
    else => false
  }
}

pub spec fn takes_no_missing_value(program: Program, block: Block, run: Run) -> Bool {
  (every route: Route, now: Int {
    if carries_value(program, block, route) and is_output(block, start_of(route)) {
      not is_missing(block, run, end_of(route), tick_along(program, block, run, route, now))
    }
  })
    and every trail: Trail, now: Int {
      if is_trail(program, block, trail) {
        not is_missing(
          block,
          run,
          end_of(last_route(trail)),
          tick_along_trail(program, block, run, trail, now),
        )
      }
    }
}

// Whether a report gives the blocks in `callees` those clocks, whatever it says of later ones.
pub spec fn builds_on(checked: Checked, program: Program, callees: CalleeClocks) -> Bool {
  checked.program == program and rules.have_these_clocks(checked.signatures, callees)
}

pub spec fn has_first_values(
  program: Program,
  callees: CalleeClocks,
  block: Block,
  clocks: [Clock],
) -> Bool {
  every checked: Checked, run: Run {
    if builds_on(checked, program, callees)
        and is_run(checked, block, run)
        and run.signature.clocks == clocks {
      takes_no_missing_value(program, block, run)
    }
  }
}

pub proof fn no_output_takes_a_missing_value(
  checked: Checked,
  block: Block,
  run: Run,
  route: Route,
  now: Int,
) {
  require rules.hold_together(checked.program, checked.callees, checked.signatures)
  require is_run(checked, block, run)
  require carries_value(checked.program, block, route) and is_output(block, start_of(route))
  claim not is_missing(
    block,
    run,
    end_of(route),
    tick_along(checked.program, block, run, route, now),
  )
}

pub proof fn no_condition_takes_a_missing_value(
  checked: Checked,
  block: Block,
  run: Run,
  trail: Trail,
  now: Int,
) {
  require rules.hold_together(checked.program, checked.callees, checked.signatures)
  require is_run(checked, block, run) and is_trail(checked.program, block, trail)
  claim not is_missing(
    block,
    run,
    end_of(last_route(trail)),
    tick_along_trail(checked.program, block, run, trail, now),
  )
}
