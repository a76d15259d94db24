// `last(x)` has no value until `x` has existed. No output or condition may need it before that.
import ./needs { Reach }
import ./network { Block, Clock, NodeId }
import ./views

// Whether a node is only needed after a tick when `signal` existed.
fn is_late_enough(
  block: Block,
  clocks: [Clock],
  node: NodeId,
  reach: Reach,
  signal: NodeId,
) -> Bool {
  reach.passage.least is :after_first(samplings)
    and views.exists_throughout(block, clocks, node, samplings, signal)
}

// Returns each `last` that has no start, and may be needed too early. `reached` has all that the
// outputs and conditions need.
pub fn early_lasts(
  block: Block,
  clocks: [Clock],
  reached: Map<NodeId, Reach>,
) -> Map<NodeId, Reach> {
  var early = Map<NodeId, Reach>()
  for id, reach in reached {
    :last(value, none) = block.nodes[id].op else continue
    if not is_late_enough(block, clocks, id, reach, value) { early[id] = reach }
  }

  early
}
