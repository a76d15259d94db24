// A switch's only arm runs whenever the tested signal exists. So a local that exists on all its
// ticks leaves it, as if it were used outside. It takes the clocks to tell which those are.
import ./bodies { Uses }
import ./call_order
import ./clock_rules { CalleeClocks }
import ./clocks
import ./network { Block, Clock, NodeId, Program }
import ./problems { Problem }
import ./types

fn uses_in(block: Block, node_clocks: [Clock]) -> Uses {
  var uses: Uses = Map()
  for local in block.ports.size..block.original_count {
    var alike: NodeId = local
    while block.is_sole_arm[block.signals[alike].body]
        and node_clocks[alike] == block.body_clock(alike)
        and node_clocks[alike] is :when(condition) {
      alike = condition.signal
    }

    if alike != local { uses[block.signals[local].name] = block.signals[alike].body }
  }

  uses
}

// For each block that has such locals, the uses that take them out. This passes over a block whose
// types or clocks are wrong, which the checks then report.
pub fn implied_uses(program: Program) -> Map<Size, Uses> {
  var implied = Map<Size, Uses>()
  if not program.blocks.any(block => block.is_sole_arm.has(true)) { return implied }

  var callees: CalleeClocks = Map(), ignored = List<Problem>()
  for id in call_order.callees_first(program, edit ignored) {
    block = program.blocks[id]
    if call_order.calls_in(block).any(call => not callees.has(call.callee)) { continue }
    ignored.clear()
    _ = types.infer(program, block, edit ignored)
    if not ignored.is_empty() { continue }
    callees[id] = clocks.infer(program, block, callees, edit ignored) else continue
    uses = uses_in(block, callees[id])
    if not uses.is_empty() { implied[id] = uses }
  }

  implied
}
