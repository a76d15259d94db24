// Carries what a block needs of an input out to its callers, who can only see its ports.
import ./clock_tree { ClockTree, Known, holds }
import ./gap_search { Need, is_needed }
import ./network { Call, Clock, Condition, NodeId }
import ./presence { Tick, fits_port, is_on, is_possible, is_present }
import ./runs { Run }

// What a Known means to a caller. A node that isn't an input stands for the block's own clock, and
// each fact's signal exists.
spec fn is_shown(input_count: Int, clocks: [Clock], tick: Tick, known: Known) -> Bool {
  (if known.node < input_count { is_present(clocks, tick, known.node) } else { tick.is_running })
    and every fact in known.facts() { is_on(tick, Clock.when(fact)) }
}

pub spec fn is_asked(input_count: Int, run: Run, need: Need, now: Int) -> Bool {
  :after(known) = need else return need is :every_tick
  any at, tick in run.ticks {
    at < now and is_shown(input_count, run.signature.clocks, tick, known)
  }
}

// Keeps what's known of the conditions in an input's clock.
fn along_clock(tree: ClockTree, input: NodeId, known: Known) -> Known {
  claim every tick: Tick {
    if holds(tree.block, tree.clocks, tick, known) {
      is_shown(tree.block.input_count, tree.clocks, tick, result)
    }
  }

  var node = input, exists = tree.exists(known, input), facts = List<Condition>()
  while not (exists and (node < tree.block.input_count or tree.clocks[node] is :always)) {
    invariant if exists { tree.implies(known, Known { node }) }
    invariant every tick: Tick {
      if holds(tree.block, tree.clocks, tick, known) {
        every fact in facts { is_on(tick, Clock.when(fact)) }
      }
    }

    condition = tree.condition(node)
    node = condition.signal
    exists = tree.exists(known, node)
    if exists and tree.cases_of(known, node) is some(cases) {
      facts.push(Condition { ..condition, cases: Frozen.of(cases) })
    }
  }

  Known.of(node, facts)
}

pub fn for_callers(tree: ClockTree, input: NodeId, need: Need) -> Need {
  claim every run: Run, now: Int {
    if run.signature.clocks == tree.clocks and is_needed(tree, run, need, now) {
      is_asked(tree.block.input_count, run, result, now)
    }
  }

  :after(known) = need else return need
  :after(along_clock(tree, input, known))
}

// Whether `inner` is the run of the call `id`, whose arguments exist just when their inputs do.
pub spec fn is_joined(run: Run, id: NodeId, call: Call, inner: Run) -> Bool {
  runs.is_run_of_call(run, id, call, inner) and every input, argument in call.arguments {
    fits_port(run.signature.clocks, id, call, inner.signature.clocks.get(input), argument)
  }
}

// Whether a caller's need asks for every tick that one from the callee of the call `id` does.
pub spec fn stands_for(tree: ClockTree, id: NodeId, call: Call, outer: Need, need: Need) -> Bool {
  every run: Run, inner: Run, now: Int {
    if run.signature.clocks == tree.clocks
        and (every tick in run.ticks { is_possible(tree.block, tree.clocks, tick) })
        and is_joined(run, id, call, inner)
        and is_asked(call.arguments.size, inner, need, now) {
      is_needed(tree, run, outer, now)
    }
  }
}

// Puts a need from `for_callers` in the terms of the block that has the call `id`.
pub fn at_call(tree: ClockTree, id: NodeId, call: Call, need: Need) -> Need {
  claim stands_for(tree, id, call, result, need)

  :after(known) = need else return need
  facts = known.facts().map(fact => Condition {
    ..fact,
    signal: call.signals[fact.signal] else panic("a condition is passed by name"),
  })

  :after(Known.of(call.arguments.get(known.node) else id, facts))
}
