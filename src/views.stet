// An arm may only read a signal that exists on all its ticks.
part views_lemmas

import ./gaps
import ./network { Block, Clock, NodeId, Switch, Window }
import ./presence { Tick, faster, is_on, is_possible, is_present, is_window, is_within, says }

// A node, the signal that it's sampled on, and so on up to one that's present on every tick.
pub fn ancestry(clocks: [Clock], node: NodeId) -> List<NodeId> {
  claim result.size > 0 and result[0] == node and is_chain(clocks, result)
  claim clocks.get(result[result.size - 1]) is some(:always)

  var nodes: List<NodeId> = [node]
  while clocks[nodes[nodes.size - 1]] is :when(condition) { nodes.push(condition.signal) }

  nodes
}

// The place of the last node in an ancestry whose clock says that a signal has one of `cases`.
fn last_to_say(
  block: Block,
  clocks: [Clock],
  nodes: [NodeId],
  signal: NodeId,
  cases: [Size],
) -> Size? {
  proved require is_chain(clocks, nodes)
  claim if result is some(at) {
    at < nodes.size and says(block, clocks, clocks.get(nodes[at]), signal, cases)
  }

  wanted = Set.of(cases)
  var possible: List<Size>? = none
  for at, node in reverse nodes {
    invariant if possible is some(earlier) {
      at < nodes.size and says(block, clocks, clocks.get(nodes[at]), signal, earlier)
    }

    prove if possible is some(earlier) {
      says(block, clocks, clocks.get(node), signal, earlier)
    } by {
      chains_get_faster(block, clocks, nodes, at, at + 1)
    }

    :when(known) = clocks[node] else continue
    if block.signals[known.signal].original != block.signals[signal].original { continue }
    allowed = Set.of(known.cases)
    left: List<Size> = if possible is some(earlier) {
      earlier.filter(case => allowed.has(case))
    } else {
      allowed.keys()
    }

    prove says(block, clocks, clocks.get(node), signal, known.cases)
    prove says(block, clocks, clocks.get(node), signal, left)
    if left.all(case => wanted.has(case)) { return at }
    possible = left
  }

  none
}

// Whether the tested signal's clock rules out each case that a switch takes to be impossible.
pub fn rules_out_the_rest(block: Block, clocks: [Clock], switch: Switch) -> Bool {
  claim if result and switch.possible is some(cases) {
    says(block, clocks, clocks.get(switch.signal), switch.signal, cases)
  }

  cases = switch.possible else return true
  nodes = ancestry(clocks, switch.signal)
  said_at = last_to_say(block, clocks, nodes, switch.signal, cases) else return false
  proof chains_get_faster(block, clocks, nodes, 0, said_at)
  true
}

// Returns none unless each condition of the outside signal's clock follows from the view's clock.
pub fn window_on(block: Block, clocks: [Clock], view: NodeId, outside: NodeId) -> Window? {
  claim if result is some(window) {
    is_window(block, clocks, clocks.get(view), clocks.get(outside), window)
  }

  arm = ancestry(clocks, view)
  signal = ancestry(clocks, outside)
  var distance = arm.size - 1, unshared = signal.size - 1
  while distance > 0
      and unshared > 0
      and clocks[arm[distance - 1]] == clocks[signal[unshared - 1]] {
    invariant 0 <= distance < arm.size and 0 <= unshared < signal.size

    distance -= 1
    unshared -= 1
  }

  var limits = List<Size>.filled(unshared, 0), limit = distance
  for at in reverse 0..unshared {
    invariant limits.size == unshared and 0 <= limit <= distance
    invariant is_within(block, clocks, clocks.get(arm[limit]), clocks.get(signal[at]))
    invariant every done in at..unshared {
      limits[done] <= distance
        and is_within(block, clocks, clocks.get(arm[limits[done]]), clocks.get(signal[done]))
    }

    :when(condition) = clocks[signal[at]] else panic("only an ancestry's last is always present")
    said_at = try last_to_say(block, clocks, arm, condition.signal, condition.cases)
    proof chains_get_faster(block, clocks, arm, min(limit, said_at), max(limit, said_at))
    limit = min(limit, said_at)
    limits[at] = limit
  }

  window = Window { distance, limits }
  proof limits_make_a_window(block, clocks, arm, signal, window)
  window
}

// Whether a signal exists on every tick of the clock that's some samplings faster than a node's.
pub fn exists_throughout(
  block: Block,
  clocks: [Clock],
  node: NodeId,
  samplings: Size,
  signal: NodeId,
) -> Bool {
  claim if result {
    presence.stays_within(block, clocks, clocks.get(node), samplings, clocks.get(signal))
  }

  nodes = ancestry(clocks, node)
  fastest = nodes.get(samplings) else return false
  window = window_on(block, clocks, fastest, signal) else return false
  proof chains_stay_within(block, clocks, nodes, samplings, clocks.get(signal), window)
  true
}
