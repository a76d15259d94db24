// Runs each check over a program.
import ./call_order
import ./clock_rules { PortClocks }
import ./clocks
import ./coverage
import ./feedback { Feedthrough }
import ./flow
import ./gaps
import ./history
import ./names
import ./network { Clock, NodeId, Program }
import ./parser
import ./presence
import ./problems { Problem, Source }
import ./signatures { Signature }
import ./types

// A block that couldn't be checked in full, since one that it calls didn't pass.
pub data Skipped { block: Text, callee: Text }

// Problems and signatures are in the order of the source.
pub data Report {
  program: Program = Program { enumerations: [], blocks: [] },
  signatures: List<Signature> = [],
  problems: List<Problem> = [],
  skipped: List<Skipped> = [],
}

pub fn Report.listing(self, with_locals: Bool) -> Text {
  @signatures.map(signature => signature.render(@program, with_locals)).join("\n")
}

// What a call needs to know of each block that has passed.
type Callees {
  clocks: PortClocks = Map(),
  feedthrough: Map<Size, Feedthrough> = Map(),
  history: Map<Size, history.Summary> = Map(),
}

spec fn keeps_the_rules(program: Program, id: Size, callees: Callees, inferred: [Clock]) -> Bool {
  block = program.blocks.get(id) else return false
  presence.is_well_clocked(block, callees.clocks, inferred)
    and network.each_tests_one_signal(block.nodes)
    and every node in block.nodes { coverage.covers_each_case_once(program, node.op) }
    and flow.has_no_instant_cycle(program, block)
    and gaps.no_output_reads_a_gap(program, block)
    and gaps.no_condition_reads_a_gap(program, block)
}

// Returns the block's signature, if it passes.
fn check_block(program: Program, id: Size, callees: Callees, edit report: Report) -> Signature? {
  proved require every block in program.blocks { network.each_tests_one_signal(block.nodes) }
  proved require feedback.are_true(program, callees.feedthrough)
  proved require history.are_true(program, callees.history)
  claim if result is some(signature) {
    feedback.lists_every_need(program, program.blocks[id], signature.feedthrough)
  }

  claim if result is some(signature) { keeps_the_rules(program, id, callees, signature.clocks) }

  block = program.blocks[id]
  found_before = report.problems.size
  signal_types = types.infer(program, block, edit report.problems)
  if report.problems.size > found_before { return none }

  coverage.check_merges(program, block, edit report.problems)
  calls = call_order.calls_in(block)
  if calls.first_where(call => not callees.clocks.has(call.callee)) is some(call) {
    callee = program.blocks[call.callee].name.text
    report.skipped.push(Skipped { block: block.name.text, callee })
    return none
  }

  feedthrough = feedback.check_feedback(program, block, callees.feedthrough, edit report.problems)
  node_clocks = try clocks.infer(program, block, callees.clocks, edit report.problems)
  history.check_history(program, block, callees.history, edit report.problems)
  if report.problems.size > found_before { return none }

  Signature { block: id, types: signal_types, clocks: node_clocks, feedthrough: try feedthrough }
}

fn check_blocks(program: Program, edit report: Report) {
  proved require every block in program.blocks { network.each_tests_one_signal(block.nodes) }

  called =
    Set.of(program.blocks.flat_map(block => call_order.calls_in(block)).map(call => call.callee))
  var callees = Callees {}
  for id in call_order.callees_first(program, edit report.problems) {
    invariant feedback.are_true(program, callees.feedthrough)
    invariant history.are_true(program, callees.history)

    signature = check_block(program, id, callees, edit report) else continue
    if called.has(id) {
      block = program.blocks[id]
      callees.clocks[id] = signature.clocks[..block.ports.size]
      callees.feedthrough[id] = signature.feedthrough
      callees.history[id] = history.summarize(program, block, callees.history)
    }

    report.signatures.push(signature)
  }
}

pub fn check_program(sources: [Source]) -> Report {
  var report = Report {}
  written = parser.parse(sources, edit report.problems)
  if report.problems.is_empty() and names.resolve(written, edit report.problems) is some(program) {
    check_blocks(program, edit report)
    report.program = program
  }

  report.signatures.sort_by(signature => signature.block)
  report.problems.sort_by(problem => (problem.span.file, problem.span.start))
  report
}
