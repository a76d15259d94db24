// `last(x)` has no value until `x` has existed. No output or condition may need it before that.
part recall_lemmas

import ./clock_tree { ClockTree }
import ./flow { Route, end_of, op_at, start_of }
import ./gaps { carries_value }
import ./needs { Link, Need, Reach, Seed }
import ./network { Clock, NodeId, Op, Program }
import ./presence { Tick }
import ./routes
import ./runs { Run, has_ticked, tick_along }

// `reached` has all that the seeds need, by way of the links.
pub data Search {
  tree: read ClockTree,
  links: [List<Link>],
  seeds: [Seed],
  reached: read Map<NodeId, Reach>,
}

// Whether a node is only needed after a tick when `signal` existed.
fn Search.is_late_enough(self, node: NodeId, signal: NodeId) -> Bool {
  claim if result { is_late(self, node, @tree.clocks.get(signal)) }

  @reached.get(node) is some(reach) and reach.waits_for(@tree, signal)
}

// A callee's summary doesn't say whether it delays an argument.
fn may_delay(op: Op, operand: NodeId) -> Bool {
  op is :previous(_) | :result(_, _) or (op is :last(value, _) and operand == value)
}

// The seeds, and each operand that's needed on other ticks than its reader is.
fn Search.starts(self) -> List<Seed> {
  claim has_starts(self, result.map(start => start.node))

  var starts = copy @seeds
  for reader, _ in @reached {
    for link in @links[reader] {
      if may_delay(@tree.block.nodes[reader].op, link.operand) {
        starts.push(Seed { node: link.operand, reach: @reached[link.operand] })
      }
    }
  }

  starts
}

// A need forgets the clock of its `->` as it passes to a faster one. So this spreads the needs
// again, and stops at each node that's late enough for `signal`.
fn Search.needed_before(self, signal: NodeId) -> Map<NodeId, Reach> {
  claim is_closed(self, @tree.clocks.get(signal), result)

  links = List<List<Link>>.filled_by(@links.size, reader => {
    if @is_late_enough(reader, signal) { [] } else { @links[reader] }
  })

  needs.spread(@tree, links, @starts())
}

// Each `last` with no start that may be needed too early, and whose signal has the clock of this
// one.
fn Search.early_like(self, signal: NodeId) -> List<(NodeId, Reach)> {
  claim if result.is_empty() { is_safe_for(self, @tree.clocks.get(signal)) }

  @needed_before(signal).filter_map((node, reach) => {
    :last(value, none) = @tree.block.nodes[node].op else return none
    if @tree.clocks[value] != @tree.clocks[signal] or @is_late_enough(node, signal) { return none }
    (node, reach)
  })
}

// Returns each `last` that has no start, and may be needed before its signal has existed.
pub fn Search.early_lasts(self) -> List<(NodeId, Reach)> {
  claim if result.is_empty() { has_safe_lasts(self) }

  var early = List<(NodeId, Reach)>(), searched = Set<Clock>()
  for node, _ in @reached {
    invariant if early.is_empty() {
      every clock in searched { is_safe_for(self, clock) }
    }

    :last(value, none) = @tree.block.nodes[node].op else continue
    if @is_late_enough(node, value) or searched.has(@tree.clocks[value]) { continue }
    searched.add(@tree.clocks[value])
    early.append(@early_like(value))
  }

  early
}
