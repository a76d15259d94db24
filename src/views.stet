// An arm may only read a signal that exists on all its ticks.
import ./network { Block, Clock, NodeId }

// A node, the signal that it's sampled on, and so on up to one that's present on every tick.
pub fn ancestry(clocks: [Clock], node: NodeId) -> List<NodeId> {
  var nodes: List<NodeId> = [node]
  while clocks[nodes[nodes.size - 1]] is :when(condition) { nodes.push(condition.signal) }
  nodes
}

// The place of the last node in an ancestry whose clock says that a signal has one of `cases`.
fn last_to_say(
  block: Block,
  clocks: [Clock],
  nodes: [NodeId],
  signal: NodeId,
  cases: [Size],
) -> Size? {
  wanted = Set.of(cases)
  var possible: Set<Size>? = none
  for at, node in reverse nodes {
    :when(known) = clocks[node] else continue
    if block.signals[known.signal].original != block.signals[signal].original { continue }
    left = known.cases.filter(case => possible is not some(earlier) or earlier.has(case))
    if left.all(case => wanted.has(case)) { return at }
    possible = Set.of(left)
  }

  none
}

pub fn can_see(block: Block, clocks: [Clock], view: NodeId, outside: NodeId) -> Bool {
  arm = ancestry(clocks, view)
  ancestry(clocks, outside).all(node => {
    :when(condition) = clocks[node] else return true
    last_to_say(block, clocks, arm, condition.signal, condition.cases) is not none
  })
}
