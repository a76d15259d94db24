// Fills in the window of each view, ahead of the checks. The rule for first values is stated on the
// program alone, and follows calls into other blocks, so it has to find the windows there.
import ./call_order
import ./clock_rules { CalleeClocks }
import ./clocks
import ./network { Block, Clock, Program }
import ./problems { Problem }
import ./views

fn has_views(block: Block) -> Bool { block.nodes.any(node => node.op is :view(_, _)) }

spec fn differ_only_in_windows(before: Block, after: Block) -> Bool {
  after.input_count == before.input_count
    and after.ports == before.ports
    and after.nodes.size == before.nodes.size
    and every id, node in after.nodes {
      node.op == before.nodes[id].op
        or (node.op is :view(_, _) and before.nodes[id].op is :view(_, _))
    }
}

pub spec fn are_alike(before: Program, after: Program) -> Bool {
  after.blocks.size == before.blocks.size
    and every id, block in after.blocks { differ_only_in_windows(before.blocks[id], block) }
}

proof fn stays_wired(before: Program, after: Program, id: Size) {
  require are_alike(before, after) and id < after.blocks.size
  require network.is_wired(before, before.blocks[id])
  claim network.is_wired(after, after.blocks[id])
}

fn fill_block(edit block: Block, node_clocks: [Clock]) {
  claim differ_only_in_windows(old block, block)

  for id in 0..block.signals.size {
    :view(outside, _) = block.nodes[id].op else continue
    window = views.window_on(block, node_clocks, id, outside) else continue
    block.nodes[id].op = :view(outside, window)
  }
}

// This passes over whatever is wrong, which the checks then report.
pub fn fill_in(edit program: Program) {
  proved require every block in program.blocks { network.is_wired(program, block) }
  claim every block in program.blocks { network.is_wired(program, block) }
  claim are_alike(old program, program)

  if not program.blocks.any(block => has_views(block)) { return }

  var callees: CalleeClocks = Map(), ignored = List<Problem>()
  for id in call_order.callees_first(program, edit ignored) {
    if call_order.calls_in(program.blocks[id]).any(call => not callees.has(call.callee)) {
      continue
    }

    node_clocks = clocks.propose(program, program.blocks[id], callees) else continue
    fill_block(edit program.blocks[id], node_clocks)
    ports = node_clocks[..program.blocks[id].ports.size]
    if ports.all(clock => clock is not :when(condition) or condition.signal < ports.size) {
      callees[id] = ports
    }
  }

  prove every id, block in program.blocks { network.is_wired(program, block) } by {
    stays_wired(old program, program, id)
  }
}
