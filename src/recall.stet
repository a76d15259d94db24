// `last(x)` has no value until `x` has existed. No output or condition may need it before that.
part recall_lemmas

import ./clock_tree { ClockTree }
import ./flow { Route, end_of, op_at, start_of }
import ./gaps { carries_value }
import ./needs { Link, Need, Reach, Seed }
import ./network { Clock, NodeId, Op, Program }
import ./presence { Tick }
import ./routes
import ./runs { Run, has_ticked, tick_along }

// `reached` has all that the seeds need, by way of the links.
pub data Search {
  tree: read ClockTree,
  links: [List<Link>],
  seeds: [Seed],
  reached: read Map<NodeId, Reach>,
}

// Whether a need only asks for ticks after one when `signal` existed.
fn Search.is_late_enough(self, need: Need, signal: NodeId) -> Bool {
  claim if result { comes_after(@tree, need, @tree.clocks.get(signal)) }

  need.is_within(@tree, needs.after_first(signal))
}

// A call may delay an argument, but only from the ticks in its link's `least`.
fn may_delay(op: Op, operand: NodeId) -> Bool {
  op is :previous(_) | :result(_, _) or (op is :last(value, _) and operand == value)
}

// The seeds, and each operand that a delay may take before `signal` has existed.
fn Search.starts(self, signal: NodeId) -> List<Seed> {
  claim has_starts(self, @tree.clocks.get(signal), result.map(start => start.node))

  var starts = copy @seeds
  for reader, reach in @reached {
    for link in @links[reader] {
      if may_delay(@tree.block.nodes[reader].op, link.operand)
          and not @is_late_enough(link.passage.least, signal) {
        starts.push(Seed { node: link.operand, reach: reach.extend(@tree, reader, link) })
      }
    }
  }

  starts
}

// A need forgets the clock of its `->` as it passes to a faster one. So this spreads the needs
// again, and stops at each `->` that's late enough for `signal`.
fn Search.needed_before(self, signal: NodeId) -> Map<NodeId, Reach> {
  claim is_closed(self, @tree.clocks.get(signal), result)

  links = @links.map(own => {
    own.filter(link => link.passage.is_open or not @is_late_enough(link.passage.least, signal))
  })

  needs.spread(@tree, links, @starts(signal))
}

// Each `last` with no start that may be needed too early, and whose signal has the clock of this
// one.
fn Search.early_like(self, signal: NodeId) -> List<(NodeId, Reach)> {
  claim if result.is_empty() { is_safe_for(self, @tree.clocks.get(signal)) }

  @needed_before(signal).filter_map((node, reach) => {
    :last(value, none) = @tree.block.nodes[node].op else return none
    if @tree.clocks[value] != @tree.clocks[signal] { return none }
    (node, reach)
  })
}

// Returns each `last` that has no start, and may be needed before its signal has existed.
pub fn Search.early_lasts(self) -> List<(NodeId, Reach)> {
  claim if result.is_empty() { has_safe_lasts(self) }

  var early = List<(NodeId, Reach)>(), searched = Set<Clock>()
  for node, reach in @reached {
    invariant if early.is_empty() {
      every clock in searched { is_safe_for(self, clock) }
    }

    :last(value, none) = @tree.block.nodes[node].op else continue
    if @is_late_enough(reach.passage.least, value) or searched.has(@tree.clocks[value]) { continue }
    searched.add(@tree.clocks[value])
    early.append(@early_like(value))
  }

  early
}
