// Why a window that's found is true of every tick. Nothing here runs.
part of views

// Whether each node is sampled on the next.
spec fn is_chain(clocks: [Clock], nodes: [NodeId]) -> Bool {
  every at in 1..nodes.size {
    clocks.get(nodes[at - 1]) is some(:when(condition)) and condition.signal == nodes[at]
  }
}

proof fn chains_get_faster(block: Block, clocks: [Clock], nodes: [NodeId], from: Int, to: Int) {
  require is_chain(clocks, nodes) and 0 <= from <= to < nodes.size
  claim is_within(block, clocks, clocks.get(nodes[from]), clocks.get(nodes[to]))
  claim faster(clocks, clocks.get(nodes[from]), to - from) == clocks.get(nodes[to])

  if from < to { chains_get_faster(block, clocks, nodes, from, to - 1) }
}

proof fn limits_make_a_window(
  block: Block,
  clocks: [Clock],
  arm: [NodeId],
  signal: [NodeId],
  window: Window,
) {
  require is_chain(clocks, arm) and is_chain(clocks, signal)
  require window.distance < arm.size and window.limits.size < signal.size
  require clocks.get(arm[arm.size - 1]) is not none
  require clocks.get(arm[window.distance]) == clocks.get(signal[window.limits.size])
  require every at, limit in window.limits {
    limit <= window.distance
      and is_within(block, clocks, clocks.get(arm[limit]), clocks.get(signal[at]))
  }

  claim is_window(block, clocks, clocks.get(arm[0]), clocks.get(signal[0]), window)

  chains_get_faster(block, clocks, arm, 0, window.distance)
  chains_get_faster(block, clocks, signal, 0, window.limits.size)
  prove every samplings in 0..=window.distance {
    faster(clocks, clocks.get(arm[0]), samplings) is not none
      and is_within(
        block,
        clocks,
        faster(clocks, clocks.get(arm[0]), samplings),
        faster(clocks, clocks.get(signal[0]), gaps.samplings_outside(window, samplings)),
      )
  } by {
    chains_get_faster(block, clocks, arm, 0, samplings)
    if window.limits.find_where(limit => samplings <= limit) is some(at) {
      chains_get_faster(block, clocks, arm, samplings, window.limits[at])
      prove is_within(block, clocks, clocks.get(arm[samplings]), clocks.get(signal[at]))
    } else {
      chains_get_faster(block, clocks, arm, samplings, window.distance)
    }

    chains_get_faster(block, clocks, signal, 0, gaps.samplings_outside(window, samplings))
  }
}

proof fn chains_stay_within(
  block: Block,
  clocks: [Clock],
  nodes: [NodeId],
  samplings: Size,
  outside: Clock?,
  window: Window,
) {
  require is_chain(clocks, nodes) and samplings < nodes.size
  require is_window(block, clocks, clocks.get(nodes[samplings]), outside, window)
  claim presence.stays_within(block, clocks, clocks.get(nodes[0]), samplings, outside)

  prove gaps.samplings_outside(window, 0) == 0
  prove every step in 0..=samplings {
    faster(clocks, clocks.get(nodes[0]), step) is not none
      and is_within(block, clocks, faster(clocks, clocks.get(nodes[0]), step), outside)
  } by {
    chains_get_faster(block, clocks, nodes, 0, step)
    chains_get_faster(block, clocks, nodes, step, samplings)
  }
}
