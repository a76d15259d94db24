// An arm may only read a signal that exists on all its ticks.
import ./network { Block, Clock, NodeId, Window }

// A node, the signal that it's sampled on, and so on up to one that's present on every tick.
pub fn ancestry(clocks: [Clock], node: NodeId) -> List<NodeId> {
  var nodes: List<NodeId> = [node]
  while clocks[nodes[nodes.size - 1]] is :when(condition) { nodes.push(condition.signal) }
  nodes
}

// The place of the last node in an ancestry whose clock says that a signal has one of `cases`.
fn last_to_say(
  block: Block,
  clocks: [Clock],
  nodes: [NodeId],
  signal: NodeId,
  cases: [Size],
) -> Size? {
  wanted = Set.of(cases)
  var possible: Set<Size>? = none
  for at, node in reverse nodes {
    :when(known) = clocks[node] else continue
    if block.signals[known.signal].original != block.signals[signal].original { continue }
    left = known.cases.filter(case => possible is not some(earlier) or earlier.has(case))
    if left.all(case => wanted.has(case)) { return at }
    possible = Set.of(left)
  }

  none
}

// Returns none unless each condition of the outside signal's clock follows from the view's clock.
pub fn window_on(block: Block, clocks: [Clock], view: NodeId, outside: NodeId) -> Window? {
  arm = ancestry(clocks, view)
  signal = ancestry(clocks, outside)
  var distance = arm.size - 1, unshared = signal.size - 1
  while distance > 0
      and unshared > 0
      and clocks[arm[distance - 1]] == clocks[signal[unshared - 1]] {
    distance -= 1
    unshared -= 1
  }

  var limits = List<Size>.filled(unshared, 0), limit = distance
  for at in reverse 0..unshared {
    :when(condition) = clocks[signal[at]] else panic("only an ancestry's last is always present")
    limit = min(limit, try last_to_say(block, clocks, arm, condition.signal, condition.cases))
    limits[at] = limit
  }

  Window { distance, limits }
}
