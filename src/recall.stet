// `last(x)` has no value until `x` has existed. No output or condition may need it before that.
part recall_lemmas

import ./clock_tree { ClockTree }
import ./flow { Route, end_of, op_at, start_of }
import ./gap_search { Link, Reach, Search, Seed, comes_after, has_spread, is_seeded_for }
import ./gaps { carries_value }
import ./network { Clock, NodeId, Op, Program }
import ./presence { Tick }
import ./runs { Run, has_ticked, tick_along }

// A call may delay an argument, but only from the ticks in its link's `least`.
fn may_delay(op: Op, operand: NodeId) -> Bool {
  op is :previous(_) | :result(_, _) or (op is :last(value, _) and operand == value)
}

// The seeds, and each operand that a delay may take before `signal` has existed.
fn starts_for(search: Search, signal: NodeId) -> List<Seed> {
  claim has_starts(search, search.tree.clocks.get(signal), result.map(start => start.node))

  var starts = copy search.seeds
  for reader, reach in search.reached {
    for link in search.links[reader] {
      if may_delay(search.tree.block.nodes[reader].op, link.operand)
          and not link.passage.least.waits_for(search.tree, signal) {
        starts.push(Seed { node: link.operand, reach: reach.extend(search.tree, reader, link) })
      }
    }
  }

  starts
}

// A need forgets the clock of its `->` as it passes to a faster one. So this spreads the needs
// again, and stops at each `->` that's late enough for `signal`.
fn needed_before(search: Search, signal: NodeId) -> Map<NodeId, Reach> {
  claim is_closed(search, search.tree.clocks.get(signal), result)

  links = search.links.map(own => {
    own.filter(
      link => link.passage.is_open or not link.passage.least.waits_for(search.tree, signal)
    )
  })

  gap_search.spread(search.tree, links, starts_for(search, signal))
}

// Each `last` with no start that may be needed too early, and whose signal has the clock of this
// one.
fn early_like(search: Search, signal: NodeId) -> List<(NodeId, Reach)> {
  claim if result.is_empty() { is_safe_for(search, search.tree.clocks.get(signal)) }

  needed_before(search, signal).filter_map((node, reach) => {
    :last(value, none) = search.tree.block.nodes[node].op else return none
    if search.tree.clocks[value] != search.tree.clocks[signal] { return none }
    (node, reach)
  })
}

// Returns each `last` that has no start, and may be needed before its signal has existed.
pub fn early_lasts(search: Search) -> List<(NodeId, Reach)> {
  claim if result.is_empty() { has_safe_lasts(search) }

  var early = List<(NodeId, Reach)>(), searched = Set<Clock>()
  for node, reach in search.reached {
    invariant if early.is_empty() {
      every clock in searched { is_safe_for(search, clock) }
    }

    :last(value, none) = search.tree.block.nodes[node].op else continue
    if reach.passage.least.waits_for(search.tree, value)
        or searched.has(search.tree.clocks[value]) {
      continue
    }

    searched.add(search.tree.clocks[value])
    early.append(early_like(search, value))
  }

  early
}
