// What a level means in a run, and why a route only reads its end on ticks that its level asks for.
part of runs

// One of the calls that a run is inside.
spec data Caller { run: Run, call: NodeId }

// Whether the clock that's some samplings faster than `clock` has ticked. It may be a caller's.
spec fn has_ticked_above(
  callers: [Caller],
  run: Run,
  clock: Clock?,
  samplings: Int,
  now: Int,
) -> Bool {
  decreases (max(samplings, 0), callers.size)

  if samplings <= 0 { return has_ticked(run, clock, now) }
  if clock is some(:when(condition)) {
    return has_ticked_above(callers, run, clock_of(run, condition.signal), samplings - 1, now)
  }

  caller = callers.last() else return false
  has_ticked_above(
    callers[..callers.size - 1],
    caller.run,
    clock_of(caller.run, caller.call),
    samplings,
    now,
  )
}

// Whether `level` asks for a node's value on a tick, if there is one.
spec fn is_asked(callers: [Caller], run: Run, node: NodeId, read_on: Int?, level: Level) -> Bool {
  now = read_on else return true
  :after_first(samplings) = level else return true
  samplings >= 0 and has_ticked_above(callers, run, clock_of(run, node), samplings, now)
}

proof fn samplings_add_up(
  callers: [Caller],
  run: Run,
  clock: Clock?,
  first: Int,
  more: Int,
  now: Int,
) {
  require first >= 0 and more >= 0
  claim if faster(run.signature.clocks, clock, first) is not none {
    has_ticked_above(callers, run, clock, first + more, now)
      == has_ticked_above(callers, run, faster(run.signature.clocks, clock, first), more, now)
  }

  if first > 0 {
    samplings_add_up(callers, run, clock, first - 1, more + 1, now)
  }
}

proof fn windows_keep_needs(
  callers: [Caller],
  block: Block,
  run: Run,
  arm: Clock?,
  outside: Clock?,
  window: Window,
  samplings: Int,
  now: Int,
) {
  require presence.is_window(block, run.signature.clocks, arm, outside, window)
  require every tick in run.ticks { is_possible(block, run.signature.clocks, tick) }
  require samplings >= 0 and has_ticked_above(callers, run, arm, samplings, now)
  claim has_ticked_above(callers, run, outside, gaps.samplings_outside(window, samplings), now)

  if samplings <= window.distance {
    samplings_add_up(callers, run, arm, samplings, 0, now)
    samplings_add_up(callers, run, outside, gaps.samplings_outside(window, samplings), 0, now)
  } else {
    samplings_add_up(callers, run, arm, window.distance, samplings - window.distance, now)
    samplings_add_up(callers, run, outside, window.limits.size, samplings - window.distance, now)
  }
}

proof fn steps_keep_needs(
  checked: Checked,
  callers: [Caller],
  block: Block,
  run: Run,
  node: NodeId,
  op: Op,
  operand: NodeId,
  now: Int,
  level: Level,
) {
  require rules.keeps_the_rules(checked.program, checked.callees, run.signature)
    and is_run(checked, block, run)
  require op_at(block, node) == op and gaps.takes_value(op, operand)
  require is_asked(callers, run, node, now, level)
  claim is_asked(
    callers,
    run,
    operand,
    tick_read(run, node, op, operand, now),
    gaps.need_of(op, operand, level),
  )

  // A sampling's operand is one sampling faster than it, and a merge's arm is one slower.
  prove presence.agrees(block, checked.callees, run.signature.clocks, node)
  prove coverage.joins_each_case_once(checked.program, block, op)

  if op is :view(_, window) and level is :after_first(samplings) {
    prove presence.fits_its_arm(block, run.signature.clocks, node)
    windows_keep_needs(
      callers,
      block,
      run,
      clock_of(run, node),
      clock_of(run, operand),
      window,
      samplings,
      now,
    )
  }
}

// Whether a callee's port and a node of its caller have the same clock.
spec fn is_joined(
  run: Run,
  id: NodeId,
  call: Call,
  inner: Run,
  port: NodeId,
  node: NodeId,
) -> Bool {
  fits_port(run.signature.clocks, id, call, clock_of(inner, port), node)
}

spec fn joins_conditions(run: Run, id: NodeId, call: Call, inner: Run) -> Bool {
  every port, joined in call.signals {
    if joined is some(signal) { is_joined(run, id, call, inner, port, signal) }
  }
}

proof fn ports_tick_together(
  callers: [Caller],
  run: Run,
  id: NodeId,
  call: Call,
  inner: Run,
  port: NodeId,
  node: NodeId,
  samplings: Int,
  now: Int,
) {
  decreases max(samplings, 0)
  require is_run_of_call(run, id, call, inner) and joins_conditions(run, id, call, inner)
  require is_joined(run, id, call, inner, port, node)
  claim has_ticked_above(
    callers + [Caller { run, call: id }],
    inner,
    clock_of(inner, port),
    samplings,
    now,
  ) == has_ticked_above(callers, run, clock_of(run, node), samplings, now)

  if samplings > 0
      and clock_of(inner, port) is some(:when(own))
      and clock_of(run, node) is some(:when(outer)) {
    ports_tick_together(callers, run, id, call, inner, own.signal, outer.signal, samplings - 1, now)
  }
}

// The clocks of a call's arguments and results are those of its callee's ports.
proof fn a_call_is_joined(
  checked: Checked,
  block: Block,
  run: Run,
  id: NodeId,
  call: Call,
  callee: Block,
  inner: Run,
) {
  require rules.hold_together(checked.program, checked.callees, checked.signatures)
  require is_run(checked, block, run) and op_at(block, id) == Op.call(call)
  require callee_at(checked.program, block, id) == callee
    and id < run.calls.size
    and identical(run.calls[id], inner)
  claim is_run(checked, callee, inner) and is_run_of_call(run, id, call, inner)
  claim every input, argument in call.arguments { is_joined(run, id, call, inner, input, argument) }
  claim every node: NodeId, output: Size, port: NodeId {
    if op_at(block, node) == Op.result(id, output) and port == callee.input_count + output {
      is_joined(run, id, call, inner, port, node)
    }
  }

  claim joins_conditions(run, id, call, inner)

  clocks = run.signature.clocks
  prove rules.keeps_the_rules(checked.program, checked.callees, run.signature)
  prove checked.callees.has(call.block)
  prove is_run(checked, callee, inner) and is_run_of_call(run, id, call, inner)
  prove rules.shows_ports(checked.program, inner.signature, checked.callees[call.block])
  prove checked.program.has_joined_calls(block)
  prove presence.agrees(block, checked.callees, clocks, id)

  prove every port, joined in call.signals {
    if joined is some(signal) { is_joined(run, id, call, inner, port, signal) }
  }
}

proof fn ports_are_asked_together(
  callers: [Caller],
  run: Run,
  id: NodeId,
  call: Call,
  inner: Run,
  port: NodeId,
  node: NodeId,
  read_on: Int?,
  level: Level,
) {
  require is_run_of_call(run, id, call, inner) and joins_conditions(run, id, call, inner)
  require is_joined(run, id, call, inner, port, node)
  claim is_asked(callers + [Caller { run, call: id }], inner, port, read_on, level)
    == is_asked(callers, run, node, read_on, level)

  if read_on is some(now) and level is :after_first(samplings) {
    ports_tick_together(callers, run, id, call, inner, port, node, samplings, now)
  }
}

proof fn routes_keep_needs(
  checked: Checked,
  callers: [Caller],
  block: Block,
  run: Run,
  route: Route,
  now: Int,
  level: Level,
) {
  require rules.hold_together(checked.program, checked.callees, checked.signatures)
  require is_run(checked, block, run) and carries_value(checked.program, block, route)
  require is_asked(callers, run, start_of(route), now, level)
  claim is_asked(
    callers,
    run,
    end_of(route),
    tick_along(checked.program, block, run, route, now),
    need_along(checked.program, block, route, level),
  )

  program = checked.program
  if route is :step(before, to) | :through(before, _, to) {
    routes_keep_needs(checked, callers, block, run, before, now, level)
    node = end_of(before)
    needed = need_along(program, block, before, level)
    if tick_along(program, block, run, before, now) is some(entered)
        and op_at(block, node) is some(op) {
      if route is :step(_, _) {
        steps_keep_needs(checked, callers, block, run, node, op, to, entered, needed)
      } else if route is :through(_, inside, _)
          and op is :result(id, _)
          and op_at(block, id) is some(:call(call))
          and callee_at(program, block, id) is some(callee)
          and run.calls.get(id) is some(inner) {
        a_call_is_joined(checked, block, run, id, call, callee, inner)
        ports_are_asked_together(
          callers,
          run,
          id,
          call,
          inner,
          start_of(inside),
          node,
          entered,
          needed,
        )
        routes_keep_needs(
          checked,
          callers + [Caller { run, call: id }],
          callee,
          inner,
          inside,
          entered,
          needed,
        )
        left = tick_along(program, callee, inner, inside, entered)
        ports_are_asked_together(
          callers,
          run,
          id,
          call,
          inner,
          end_of(inside),
          to,
          left,
          need_along(program, callee, inside, needed),
        )
      }
    }
  }
}

proof fn trails_keep_needs(
  checked: Checked,
  callers: [Caller],
  block: Block,
  run: Run,
  trail: Trail,
  now: Int,
) {
  require rules.hold_together(checked.program, checked.callees, checked.signatures)
  require is_run(checked, block, run) and is_trail(checked.program, block, trail)
  claim is_asked(
    callers,
    run,
    end_of(last_route(trail)),
    tick_along_trail(checked.program, block, run, trail, now),
    need_along(
      checked.program,
      block,
      last_route(trail),
      need_on_entry(checked.program, block, trail),
    ),
  )

  program = checked.program
  needed = need_on_entry(program, block, trail)
  if trail is :own(route) {
    routes_keep_needs(checked, callers, block, run, route, now, needed)
  } else if trail is :from_callee(id, inside, rest)
      and op_at(block, id) is some(:call(call))
      and callee_at(program, block, id) is some(callee)
      and run.calls.get(id) is some(inner) {
    a_call_is_joined(checked, block, run, id, call, callee, inner)
    trails_keep_needs(checked, callers + [Caller { run, call: id }], callee, inner, inside, now)
    if tick_along_trail(program, callee, inner, inside, now) is some(left) {
      ports_are_asked_together(
        callers,
        run,
        id,
        call,
        inner,
        end_of(last_route(inside)),
        start_of(rest),
        left,
        needed,
      )
      routes_keep_needs(checked, callers, block, run, rest, left, needed)
    }
  }
}

proof fn routes_that_wait_read_late(
  checked: Checked,
  block: Block,
  run: Run,
  route: Route,
  now: Int,
  level: Level,
  clock: Clock?,
) {
  require rules.hold_together(checked.program, checked.callees, checked.signatures)
  require is_run(checked, block, run) and carries_value(checked.program, block, route)
  require is_asked([], run, start_of(route), now, level)
  require gaps.waits_for(checked.program, block, run.signature.clocks, route, level, clock)
  claim if tick_along(checked.program, block, run, route, now) is some(read_on) {
    has_ticked(run, clock, read_on)
  }

  own = clock_of(run, end_of(route))
  if need_along(checked.program, block, route, level) is :after_first(samplings)
      and presence.stays_within(block, run.signature.clocks, own, samplings, clock) {
    routes_keep_needs(checked, [], block, run, route, now, level)
    if tick_along(checked.program, block, run, route, now) is some(read_on) {
      samplings_add_up([], run, own, samplings, 0, read_on)
    }
  } else if route is :step(before, _) {
    routes_that_wait_read_late(checked, block, run, before, now, level, clock)
  }
}

proof fn lasts_have_values(
  checked: Checked,
  block: Block,
  run: Run,
  route: Route,
  now: Int,
  level: Level,
) {
  require rules.hold_together(checked.program, checked.callees, checked.signatures)
  require is_run(checked, block, run) and carries_value(checked.program, block, route)
  require is_asked([], run, start_of(route), now, level)
  require not gaps.recalls_too_early(checked.program, block, run.signature.clocks, route, level)
  claim if op_at(block, end_of(route)) is some(:last(_, _)) {
    not is_missing(block, run, end_of(route), tick_along(checked.program, block, run, route, now))
  }

  if op_at(block, end_of(route)) is some(:last(value, none)) {
    routes_that_wait_read_late(checked, block, run, route, now, level, clock_of(run, value))
  }
}
