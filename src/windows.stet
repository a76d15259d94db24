// Fills in the window of each view, ahead of the checks. The rule for first values is stated on the
// program alone, and follows calls into other blocks, so it has to find the windows there.
import ./call_order
import ./clock_rules { PortClocks }
import ./clocks
import ./network { Block, Clock, Program }
import ./problems { Problem }
import ./views

fn has_views(block: Block) -> Bool { block.nodes.any(node => node.op is :view(_, _)) }

fn fill_block(edit block: Block, node_clocks: [Clock]) {
  for id in 0..block.signals.size {
    :view(outside, _) = block.nodes[id].op else continue
    window = views.window_on(block, node_clocks, id, outside) else continue
    block.nodes[id].op = :view(outside, window)
  }
}

// This passes over whatever is wrong, which the checks then report.
pub fn fill_in(edit program: Program) {
  if not program.blocks.any(block => has_views(block)) { return }

  var callees: PortClocks = Map(), ignored = List<Problem>()
  for id in call_order.callees_first(program, edit ignored) {
    if call_order.calls_in(program.blocks[id]).any(call => not callees.has(call.callee)) {
      continue
    }

    node_clocks = clocks.propose(program, program.blocks[id], callees) else continue
    fill_block(edit program.blocks[id], node_clocks)
    ports = node_clocks[..program.blocks[id].ports.size]
    if ports.all(clock => clock is not :when(condition) or condition.signal < ports.size) {
      callees[id] = ports
    }
  }
}
