// Runs each check over a program.
import ./call_order
import ./clock_problems
import ./clock_tree { ClockTree }
import ./clocks
import ./coverage
import ./feedback { Feedthrough }
import ./history
import ./homes
import ./network { CalleeClocks, Clock, Program }
import ./parser
import ./presence
import ./problems { Problem, Source }
import ./rules
import ./signatures { Signature }
import ./types

// A block that couldn't be checked in full, since one that it calls didn't pass.
pub data Skipped { block: Text, callee: Text }

// Problems and signatures are in the order of the source.
pub data Report {
  program: Program = Program { enumerations: [], blocks: [] },
  signatures: List<Signature> = [],
  problems: List<Problem> = [],
  skipped: List<Skipped> = [],
}

pub fn Report.listing(self, with_locals: Bool) -> Text {
  @signatures.map(signature => signature.render(@program, with_locals)).join("\n")
}

// What a call needs to know of each block that has passed.
type Callees {
  clocks: CalleeClocks = Map(),
  feedthrough: Map<Size, Feedthrough> = Map(),
  history: Map<Size, history.Summary> = Map(),
}

// Returns each node's clock, or none if it finds a problem.
fn check_clocks(
  program: Program,
  block: network.Block,
  callees: CalleeClocks,
  edit found: List<Problem>,
) -> List<Clock>? {
  claim if result is some(node_clocks) { presence.is_well_clocked(block, callees, node_clocks) }
  claim (result is none) == (found.size > old found.size)
  claim found.size >= old found.size

  match clocks.infer(program, block, callees) {
    :agreed(node_clocks) => node_clocks
    :refused(refusal) => {
      found.append(clock_problems.explain(program, block, refusal))
      none
    }
  }
}

// Returns the block's signature, if it passes.
fn check_block(program: Program, id: Size, callees: Callees, edit report: Report) -> Signature? {
  proved require every block in program.blocks { network.is_wired(program, block) }
  proved require feedback.are_true(program, callees.feedthrough)
  proved require history.are_true(program, callees.clocks, callees.history)
  claim if result is some(signature) {
    signature.block == id and rules.keeps_the_rules(program, callees.clocks, signature)
  }

  // No block is left out without a reason.
  claim if result is none and report.problems.size == old report.problems.size {
    any node in program.blocks[id].nodes {
      node.op is :call(call) and not callees.clocks.has(call.block)
    }
  }

  claim report.problems.size >= old report.problems.size
  claim report.signatures == old report.signatures

  block = program.blocks[id]
  found_before = report.problems.size
  signal_types = types.infer(program, block, edit report.problems)
  if report.problems.size > found_before { return none }

  coverage.check_merges(program, block, edit report.problems)
  coverage.check_switches(program, block, signal_types, edit report.problems)
  calls = call_order.calls_in(block)
  if calls.first_where(call => not callees.clocks.has(call.callee)) is some(call) {
    callee = program.blocks[call.callee].name.text
    report.skipped.push(Skipped { block: block.name.text, callee })
    return none
  }

  feedthrough = feedback.check_feedback(program, block, callees.feedthrough, edit report.problems)
  node_clocks = try check_clocks(program, block, callees.clocks, edit report.problems)
  history.check_history(
    program,
    ClockTree(block, node_clocks),
    callees.history,
    edit report.problems,
  )
  if report.problems.size > found_before { return none }
  proof history.runs_fit(program, callees.clocks, callees.history, block, node_clocks)

  if not coverage.has_right_joins(program, block) {
    panic("a signal is joined from just the arms in which it exists")
  }

  Signature { block: id, types: signal_types, clocks: node_clocks, feedthrough: try feedthrough }
}

fn check_blocks(program: Program, edit report: Report) {
  proved require every block in program.blocks { network.is_wired(program, block) }
  proved require report.signatures.is_empty()
  claim rules.are_true(program, report.signatures)
  claim if report.problems.is_empty() { rules.all_passed(program, report.signatures) }

  called = call_order.called_blocks(program)
  var callees = Callees {}
  order = call_order.callees_first(program, edit report.problems)
  for at, id in order {
    invariant rules.hold_together(program, callees.clocks, report.signatures)
    invariant every signature in report.signatures { order[..at].has(signature.block) }
    invariant if report.problems.is_empty() { call_order.has_callees_first(program, order) }
    invariant if report.problems.is_empty() {
      every done in order[..at] {
        rules.has_signature(report.signatures, done)
          and (callees.clocks.has(done) or not called.has(done))
      }
    }

    invariant feedback.are_true(program, callees.feedthrough)
    invariant history.are_true(program, callees.clocks, callees.history)

    signature = check_block(program, id, callees, edit report) else continue
    spec earlier = callees.clocks
    if called.has(id) {
      block = program.blocks[id]
      proof history.runs_fit(program, callees.clocks, callees.history, block, signature.clocks)
      callees.clocks[id] = signature.clocks
      callees.feedthrough[id] = signature.feedthrough
      tree = ClockTree(block, signature.clocks)
      callees.history[id] = history.summarize(program, tree, callees.history)
    }

    proof rules.one_more_signature(program, earlier, callees.clocks, report.signatures, signature)
    report.signatures.push(signature)
  }
}

pub fn check_program(sources: [Source]) -> Report {
  claim rules.are_true(result.program, result.signatures)
  claim if result.problems.is_empty() { rules.all_passed(result.program, result.signatures) }
  claim if result.problems.is_empty() {
    last parser.parse returned parsed and result.program.blocks.size == parsed.blocks.size
  }

  var report = Report {}
  spec no_callees: CalleeClocks = Map()
  prove rules.hold_together(report.program, no_callees, report.signatures)
  written = parser.parse(sources, edit report.problems)
  if report.problems.is_empty() and homes.resolve(written, edit report.problems) is some(program) {
    check_blocks(program, edit report)
    report.program = program
  }

  spec unsorted = report.signatures
  report.signatures.sort_by(signature => signature.block)
  proof rules.order_changes_nothing(report.program, unsorted, report.signatures)
  report.problems.sort_by(problem => (problem.span.file, problem.span.start))
  report
}
