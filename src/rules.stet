// All that's proved of a signature. Nothing here runs.
import ./clock_rules { PortClocks }
import ./coverage
import ./feedback
import ./flow
import ./gaps
import ./network { Block, Clock, Program }
import ./presence
import ./signatures { Signature }

// The rules that don't mention the clocks that were inferred.
pub spec fn is_sound(program: Program, block: Block) -> Bool {
  network.is_wired(program, block)
    and every node in block.nodes { coverage.covers_each_case_once(program, node.op) }
    and every node in block.nodes { coverage.joins_each_case_once(program, block, node.op) }
    and flow.has_no_instant_cycle(program, block)
    and gaps.no_output_reads_a_gap(program, block)
    and gaps.no_condition_reads_a_gap(program, block)
}

pub spec fn keeps_the_rules(program: Program, callees: PortClocks, signature: Signature) -> Bool {
  block = program.blocks.get(signature.block) else return false
  is_sound(program, block)
    and every node in block.nodes {
      coverage.lists_each_case_once(program, signature.types, node.op)
    }
    and feedback.lists_every_need(program, block, signature.feedthrough)
    and every node in block.nodes {
      if node.op is :call(call) { callees.has(call.block) }
    }
    and presence.is_well_clocked(block, callees, signature.clocks)
    and gaps.nothing_recalls_too_early(program, block, signature.clocks)
}

pub spec fn shows_ports(program: Program, signature: Signature, ports: [Clock]) -> Bool {
  program.blocks.get(signature.block) is some(block)
    and ports.size == block.ports.size
    and ports.is_prefix_of(signature.clocks)
}

pub spec fn has_signature(signatures: [Signature], id: Int) -> Bool {
  any signature in signatures { signature.block == id }
}

// Whether each block keeps the rules, with its calls held to their blocks' own signatures.
pub spec fn hold_together(program: Program, callees: PortClocks, signatures: [Signature]) -> Bool {
  (every signature in signatures { keeps_the_rules(program, callees, signature) })
    and every id, _ in callees { has_signature(signatures, id) }
    and every signature in signatures {
      if callees.get(signature.block) is some(ports) { shows_ports(program, signature, ports) }
    }
}

pub spec fn are_true(program: Program, signatures: [Signature]) -> Bool {
  any callees: PortClocks { hold_together(program, callees, signatures) }
}

pub spec fn all_passed(program: Program, signatures: [Signature]) -> Bool {
  every id in 0..program.blocks.size { has_signature(signatures, id) }
}

spec fn extends(later: PortClocks, earlier: PortClocks) -> Bool {
  every id, ports in earlier { later.get(id) == ports }
}

proof fn other_callees_change_nothing(
  program: Program,
  earlier: PortClocks,
  later: PortClocks,
  signature: Signature,
) {
  require keeps_the_rules(program, earlier, signature) and extends(later, earlier)
  claim keeps_the_rules(program, later, signature)
}

// `later` is `earlier`, perhaps with the ports of the new signature.
pub proof fn one_more_signature(
  program: Program,
  earlier: PortClocks,
  later: PortClocks,
  signatures: [Signature],
  new: Signature,
) {
  require hold_together(program, earlier, signatures) and keeps_the_rules(program, earlier, new)
  require not has_signature(signatures, new.block)
  require every id: Size { id == new.block or later.get(id) == earlier.get(id) }
  require if later.get(new.block) is some(ports) { shows_ports(program, new, ports) }
  claim hold_together(program, later, signatures + [new])

  prove every signature in signatures + [new] { keeps_the_rules(program, later, signature) } by {
    other_callees_change_nothing(program, earlier, later, signature)
  }
}

pub proof fn order_changes_nothing(program: Program, before: [Signature], after: [Signature]) {
  require are_true(program, before) and is_permutation(after, before)
  claim are_true(program, after)
  claim if all_passed(program, before) { all_passed(program, after) }
}
