// Runs each check over a program.
import ./call_order
import ./clock_rules { PortClocks }
import ./clocks
import ./coverage
import ./feedback { Feedthrough }
import ./names
import ./network { Program }
import ./parser
import ./problems { Problem, Source }
import ./signatures { Signature }
import ./types

// A block that couldn't be checked in full, since one that it calls didn't pass.
pub data Skipped { block: Text, callee: Text }

// Problems and signatures are in the order of the source.
pub data Report {
  program: Program = Program { enumerations: [], blocks: [] },
  signatures: List<Signature> = [],
  problems: List<Problem> = [],
  skipped: List<Skipped> = [],
}

pub fn Report.listing(self, with_locals: Bool) -> Text {
  @signatures.map(signature => signature.render(@program, with_locals)).join("\n")
}

// What a call needs to know of each block that has passed.
type Summaries { clocks: PortClocks = Map(), feedthrough: Map<Size, Feedthrough> = Map() }

fn check_block(program: Program, id: Size, edit summaries: Summaries, edit report: Report) {
  block = program.blocks[id]
  found_before = report.problems.size
  signal_types = types.infer(program, block, edit report.problems)
  if report.problems.size > found_before { return }

  coverage.check_merges(program, block, edit report.problems)
  calls = call_order.calls_in(block)
  if calls.first_where(call => not summaries.clocks.has(call.callee)) is some(call) {
    callee = program.blocks[call.callee].name.text
    return report.skipped.push(Skipped { block: block.name.text, callee })
  }

  if_no_loop = feedback.check_feedback(program, block, summaries.feedthrough, edit report.problems)
  node_clocks = clocks.infer(program, block, summaries.clocks, edit report.problems) else return
  feedthrough = if_no_loop else return
  if report.problems.size > found_before { return }

  summaries.clocks[id] = node_clocks[..block.ports.size]
  summaries.feedthrough[id] = feedthrough
  report.signatures.push(Signature {
    block: id,
    types: signal_types,
    clocks: node_clocks[..block.signals.size],
    feedthrough,
  })
}

pub fn check_program(sources: [Source]) -> Report {
  var report = Report {}, summaries = Summaries {}
  written = parser.parse(sources, edit report.problems)
  if report.problems.is_empty() and names.resolve(written, edit report.problems) is some(program) {
    for id in call_order.callees_first(program, edit report.problems) {
      check_block(program, id, edit summaries, edit report)
    }

    report.program = program
  }

  report.signatures.sort_by(signature => signature.block)
  report.problems.sort_by(problem => (problem.span.file, problem.span.start))
  report
}
