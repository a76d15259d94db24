// What clocks mean on a single tick, and the proof that clocks which agree keep every operator
// supplied. Nothing here runs.
import ./coverage { covers_each_case_once }
import ./network { Block, Call, CalleeClocks, Clock, Condition, NodeId, Program }
import ./rules
import ./signatures { Signature }

// Whether a node of the caller has the clock that the callee's signature gives a port. `id` is the
// call, whose own clock stands for the callee's `always`.
pub spec fn fits_port(clocks: [Clock], id: NodeId, call: Call, port: Clock?, node: NodeId) -> Bool {
  match port {
    none => false
    some(:always) => clocks.get(node) == clocks.get(id)
    some(:when(inner)) => clocks.get(node) is some(:when(outer))
      and outer.enumeration == inner.enumeration
      and outer.cases == inner.cases
      and call.signals.get(inner.signal) is some(some(signal))
      and outer.signal == signal
  }
}

// The clock rule of each construct.
pub spec fn agrees(block: Block, callees: CalleeClocks, clocks: [Clock], id: NodeId) -> Bool {
  own = clocks.get(id)
  id < block.nodes.size and match block.nodes[id].op {
    :input | :view(_) | :constant(_) | :last(_, none) => true
    :defined(value) | :mention(value) | :previous(value) => clocks.get(value) == own
    :last(_, some(start)) => clocks.get(start) == own
    :apply(_, operands) => every operand in operands { clocks.get(operand) == own }
    :initialize(first, rest) => clocks.get(first) == own and clocks.get(rest) == own
    :sample(value, _, condition) =>
      own == Clock.when(condition) and clocks.get(value) == clocks.get(condition.signal)
    :merge(test, arms) => clocks.get(test) == own
      and every arm in arms { clocks.get(arm.value) == Clock.when(arm.condition) }
    :switch(test, _) => clocks.get(test) == own
    :join(switch, arms, only) => (if only is some(condition) {
      own == Clock.when(condition)
    } else {
      clocks.get(switch) == own
    }) and every arm in arms { clocks.get(arm.value) == Clock.when(arm.condition) }
    :call(call) => every input, argument in call.arguments {
      callees.get(call.block) is some(callee_clocks)
        and fits_port(clocks, id, call, callee_clocks.get(input), argument)
    }
    :result(source, output) => block.nodes.get(source)?.op is some(:call(call))
      and callees.get(call.block) is some(callee_clocks)
      and fits_port(clocks, source, call, callee_clocks.get(call.arguments.size + output), id)
  }
}

// When the body that has a signal runs.
pub spec fn body_clock_of(block: Block, signal: NodeId) -> Clock? {
  block.body_clocks.get(try block.signals.get(signal)?.body)
}

// A view's clock is as good as declared, since it's that of its arm.
pub spec fn keeps_declared_clocks(block: Block, clocks: [Clock]) -> Bool {
  (every id, port in block.ports {
    if port.clock is some(declared) { clocks.get(id) == declared }
  })
    and every id, node in block.nodes {
      if node.op is :view(_) { clocks.get(id) == body_clock_of(block, id) }
    }
}

// A caller can only see the ports.
pub spec fn ports_mention_only_ports(block: Block, clocks: [Clock]) -> Bool {
  every id in 0..block.ports.size {
    if clocks.get(id) is some(:when(condition)) { condition.signal < block.ports.size }
  }
}

// Whether each node of a walk is sampled on the next, and the last is the first.
pub spec fn is_clock_cycle(clocks: [Clock], walk: [NodeId]) -> Bool {
  walk.size > 1 and walk[0] == walk[walk.size - 1] and every at in 1..walk.size {
    clocks.get(walk[at - 1]) is some(:when(condition)) and condition.signal == walk[at]
  }
}

// All that's asked of a block's clocks.
pub spec fn is_well_clocked(block: Block, callees: CalleeClocks, clocks: [Clock]) -> Bool {
  clocks.size == block.nodes.size
    and every id in 0..block.nodes.size { agrees(block, callees, clocks, id) }
    and every id in 0..block.nodes.size { fits_its_arm(block, clocks, id) }
    and keeps_declared_clocks(block, clocks)
    and ports_mention_only_ports(block, clocks)
    and every walk: List<NodeId> { not is_clock_cycle(clocks, walk) }
}

// One tick: whether the block runs, and the case that each condition's signal has, if it's present.
pub data Tick { is_running: Bool, cases: Map<NodeId, Size> }

pub spec fn is_on(tick: Tick, clock: Clock?) -> Bool {
  match clock {
    none => false
    some(:always) => tick.is_running
    some(:when(condition)) =>
      tick.cases.get(condition.signal) is some(case) and condition.cases.has(case)
  }
}

pub spec fn is_present(clocks: [Clock], tick: Tick, node: NodeId) -> Bool {
  is_on(tick, clocks.get(node))
}

pub spec fn are_one_signal(block: Block, a: NodeId, b: NodeId) -> Bool {
  block.signals.get(a) is some(one)
    and block.signals.get(b) is some(other)
    and one.original == other.original
}

// Only a signal that's present has a case, and those of its copies that are present have the same.
pub spec fn is_possible(block: Block, clocks: [Clock], tick: Tick) -> Bool {
  every signal, case in tick.cases {
    is_present(clocks, tick, signal) and every other: NodeId {
      if are_one_signal(block, signal, other) and is_present(clocks, tick, other) {
        tick.cases.get(other) == case
      }
    }
  }
}

// Whether each tick of `slow` is one of `fast`.
pub spec fn is_within(block: Block, clocks: [Clock], slow: Clock?, fast: Clock?) -> Bool {
  every tick: Tick {
    if is_possible(block, clocks, tick) and is_on(tick, slow) { is_on(tick, fast) }
  }
}

// Whether a signal has one of `cases` on each tick of `clock` when it's present.
pub spec fn says(
  block: Block,
  clocks: [Clock],
  clock: Clock?,
  signal: NodeId,
  cases: [Size],
) -> Bool {
  every tick: Tick {
    if is_possible(block, clocks, tick)
        and is_on(tick, clock)
        and is_present(clocks, tick, signal) {
      tick.cases.get(signal) is some(case) and cases.has(case)
    }
  }
}

// What a node takes for granted about the ticks of the arm that it's in.
pub spec fn fits_its_arm(block: Block, clocks: [Clock], id: NodeId) -> Bool {
  match block.nodes.get(id)?.op {
    some(:view(outside)) => is_within(block, clocks, clocks.get(id), clocks.get(outside))
    some(:switch(_, switch)) => switch.possible is not some(cases)
      or says(block, clocks, clocks.get(switch.signal), switch.signal, cases)
    else => true
  }
}

// Whether `inner` is what the callee of the call `id` sees of a tick of its caller.
pub spec fn is_seen_as(clocks: [Clock], tick: Tick, id: NodeId, call: Call, inner: Tick) -> Bool {
  inner.is_running == is_present(clocks, tick, id) and every port, joined in call.signals {
    if joined is some(signal) { inner.cases.get(port) == tick.cases.get(signal) }
  }
}

// An argument or a result is present just when the callee's signature says that its port is.
pub proof fn ports_are_present_together(
  clocks: [Clock],
  id: NodeId,
  call: Call,
  port: Clock?,
  node: NodeId,
  tick: Tick,
  inner: Tick,
) {
  require fits_port(clocks, id, call, port, node) and is_seen_as(clocks, tick, id, call, inner)
  claim is_present(clocks, tick, node) == is_on(inner, port)
}

pub proof fn operands_are_present_together(
  block: Block,
  callees: CalleeClocks,
  clocks: [Clock],
  id: NodeId,
  tick: Tick,
) {
  require agrees(block, callees, clocks, id)
  claim if block.nodes[id].op is :apply(_, operands) {
    every operand in operands {
      is_present(clocks, tick, operand) == is_present(clocks, tick, id)
    }
  }

  claim if block.nodes[id].op is :initialize(first, rest) {
    is_present(clocks, tick, first) == is_present(clocks, tick, rest)
  }

  claim if block.nodes[id].op is :last(_, some(start)) {
    is_present(clocks, tick, start) == is_present(clocks, tick, id)
  }
}

// Whether a condition's signal has one of its type's cases if it's present, and otherwise none.
pub spec fn can_be_tested(
  program: Program,
  clocks: [Clock],
  tick: Tick,
  condition: Condition,
) -> Bool {
  is_there = is_present(clocks, tick, condition.signal)
  case = tick.cases.get(condition.signal) else return not is_there
  is_there
    and program.enumerations.get(condition.enumeration) is some(enumeration)
    and case < enumeration.cases.size
}

// On a tick when a merge is present, it has exactly one value to take, and otherwise none.
pub proof fn a_merge_has_one_value(
  program: Program,
  callees: CalleeClocks,
  signature: Signature,
  block: Block,
  clocks: [Clock],
  id: NodeId,
  tick: Tick,
) {
  require rules.keeps_the_rules(program, callees, signature)
  require block == program.blocks[signature.block] and clocks == signature.clocks
  claim if block.nodes.get(id)?.op is some(:merge(_, arms))
      and every arm in arms { can_be_tested(program, clocks, tick, arm.condition) } {
    arms.count(arm => is_present(clocks, tick, arm.value))
      == if is_present(clocks, tick, id) { 1 } else { 0 }
  }

  if block.nodes.get(id)?.op is some(:merge(test, arms)) {
    prove network.tests_one_signal(block.nodes, block.nodes[id].op)
    signal = arms[0].condition.signal
    if tick.cases.get(signal) is some(case) {
      prove arms.count(arm => is_present(clocks, tick, arm.value)) == coverage.arms_for(arms, case)
    }
  }
}

// On each tick when an arm runs, each outside signal that it reads is present.
pub proof fn an_arm_reads_what_is_present(
  program: Program,
  callees: CalleeClocks,
  signature: Signature,
  block: Block,
  id: NodeId,
  tick: Tick,
) {
  require rules.keeps_the_rules(program, callees, signature)
  require block == program.blocks[signature.block] and is_possible(block, signature.clocks, tick)
  claim if block.nodes.get(id)?.op is some(:view(outside))
      and is_on(tick, body_clock_of(block, id)) {
    is_present(signature.clocks, tick, outside)
  }
}

// On a tick when a signal that a switch defines is present, exactly one arm gives it a value, and
// otherwise none does.
pub proof fn a_join_has_one_value(
  program: Program,
  callees: CalleeClocks,
  signature: Signature,
  block: Block,
  clocks: [Clock],
  id: NodeId,
  tick: Tick,
) {
  require rules.keeps_the_rules(program, callees, signature)
  require block == program.blocks[signature.block] and clocks == signature.clocks
  require is_possible(block, clocks, tick)
  claim if block.nodes.get(id)?.op is some(:join(_, arms, _))
      and every arm in arms { can_be_tested(program, clocks, tick, arm.condition) } {
    arms.count(arm => is_present(clocks, tick, arm.value))
      == if is_present(clocks, tick, id) { 1 } else { 0 }
  }

  if block.nodes.get(id)?.op is some(:join(source, arms, _)) {
    prove coverage.joins_each_case_once(program, block, block.nodes[id].op)
    if block.nodes.get(source)?.op is some(:switch(test, switch)) {
      prove network.tests_one_signal(block.nodes, block.nodes[source].op)
      prove agrees(block, callees, clocks, id)
        and agrees(block, callees, clocks, source)
        and agrees(block, callees, clocks, test)
      prove fits_its_arm(block, clocks, source)
      if tick.cases.get(switch.signal) is some(case) {
        prove arms.count(arm => is_present(clocks, tick, arm.value))
          == coverage.arms_for(arms, case)
      }
    }
  }
}
