// All that's proved of a signature. Nothing here runs.
import ./coverage
import ./feedback
import ./flow
import ./network { Block, CalleeClocks, Clock, Program }
import ./presence
import ./runs
import ./signatures { Signature }

// The rules that don't mention the clocks that were inferred.
pub spec fn is_sound(program: Program, block: Block) -> Bool {
  network.is_wired(program, block)
    and every node in block.nodes { coverage.covers_each_case_once(program, node.op) }
    and every node in block.nodes { coverage.joins_each_case_once(program, block, node.op) }
    and flow.has_no_instant_cycle(program, block)
}

pub spec fn keeps_the_rules(program: Program, callees: CalleeClocks, signature: Signature) -> Bool {
  block = program.blocks.get(signature.block) else return false
  is_sound(program, block)
    and every node in block.nodes {
      coverage.lists_each_case_once(program, signature.types, node.op)
    }
    and feedback.lists_every_need(program, block, signature.feedthrough)
    and every node in block.nodes {
      if node.op is :call(call) { callees.has(call.block) }
    }
    and presence.is_well_clocked(block, callees, signature.clocks)
    and runs.has_first_values(program, callees, block, signature.clocks)
}

pub spec fn have_these_clocks(signatures: [Signature], callees: CalleeClocks) -> Bool {
  every signature in signatures {
    if callees.get(signature.block) is some(clocks) { clocks == signature.clocks }
  }
}

pub spec fn has_signature(signatures: [Signature], id: Int) -> Bool {
  any signature in signatures { signature.block == id }
}

// Whether each block keeps the rules, with its calls held to their blocks' own signatures.
pub spec fn hold_together(
  program: Program,
  callees: CalleeClocks,
  signatures: [Signature],
) -> Bool {
  (every signature in signatures { keeps_the_rules(program, callees, signature) })
    and every id, _ in callees { has_signature(signatures, id) }
    and have_these_clocks(signatures, callees)
}

pub spec fn are_true(program: Program, signatures: [Signature]) -> Bool {
  any callees: CalleeClocks { hold_together(program, callees, signatures) }
}

pub spec fn all_passed(program: Program, signatures: [Signature]) -> Bool {
  every id in 0..program.blocks.size { has_signature(signatures, id) }
}

spec fn extends(later: CalleeClocks, earlier: CalleeClocks) -> Bool {
  every id, clocks in earlier { later.get(id) == clocks }
}

proof fn other_callees_change_nothing(
  program: Program,
  earlier: CalleeClocks,
  later: CalleeClocks,
  signature: Signature,
) {
  require keeps_the_rules(program, earlier, signature) and extends(later, earlier)
  claim keeps_the_rules(program, later, signature)
}

// `later` is `earlier`, perhaps with the clocks of the new signature.
pub proof fn one_more_signature(
  program: Program,
  earlier: CalleeClocks,
  later: CalleeClocks,
  signatures: [Signature],
  new: Signature,
) {
  require hold_together(program, earlier, signatures) and keeps_the_rules(program, earlier, new)
  require not has_signature(signatures, new.block)
  require every id: Size { id == new.block or later.get(id) == earlier.get(id) }
  require if later.get(new.block) is some(clocks) { clocks == new.clocks }
  claim hold_together(program, later, signatures + [new])

  prove every signature in signatures + [new] { keeps_the_rules(program, later, signature) } by {
    other_callees_change_nothing(program, earlier, later, signature)
  }
}

pub proof fn order_changes_nothing(program: Program, before: [Signature], after: [Signature]) {
  require are_true(program, before) and is_permutation(after, before)
  claim are_true(program, after)
  claim if all_passed(program, before) { all_passed(program, after) }
}
