// A switch's only arm runs whenever the tested signal exists. So a local that exists on all its
// ticks has that signal's clock, even if nothing uses it outside the arm.
import ./bodies { Uses }
import ./call_order
import ./clocks
import ./network { Block, CalleeClocks, Clock, NodeId, Program }
import ./problems { Problem }
import ./types

// The signal whose clock this one has once it has left each such arm that it can.
pub fn outermost_alike(block: Block, node_clocks: [Clock], signal: NodeId) -> NodeId {
  var alike = signal
  while block.is_sole_arm[block.signals[alike].body]
      and node_clocks[alike] == block.body_clock(alike)
      and node_clocks[alike] is :when(condition) {
    alike = condition.signal
  }

  alike
}

// A `last` with no start is judged by its signal's clock, so that signal really has to leave.
fn uses_in(block: Block, node_clocks: [Clock]) -> Uses {
  var uses: Uses = Map()
  for node in block.nodes {
    :last(value, none) = node.op else continue
    :mention(signal) = block.nodes[value].op else panic("a `last` names a signal")
    alike = outermost_alike(block, node_clocks, signal)
    if alike != signal { uses[block.signals[signal].name] = block.signals[alike].body }
  }

  uses
}

// For each block that has such locals, the uses that take them out. This passes over a block whose
// types or clocks are wrong, which the checks then report.
pub fn implied_uses(program: Program) -> Map<Size, Uses> {
  var implied = Map<Size, Uses>()
  if not program.blocks.any(block => block.is_sole_arm.has(true)) { return implied }

  var callees: CalleeClocks = Map(), ignored = List<Problem>()
  for id in call_order.callees_first(program, edit ignored) {
    block = program.blocks[id]
    if call_order.calls_in(block).any(call => not callees.has(call.callee)) { continue }
    ignored.clear()
    _ = types.infer(program, block, edit ignored)
    if not ignored.is_empty() { continue }
    :agreed(node_clocks) = clocks.infer(program, block, callees) else continue
    callees[id] = node_clocks
    uses = uses_in(block, callees[id])
    if not uses.is_empty() { implied[id] = uses }
  }

  implied
}
