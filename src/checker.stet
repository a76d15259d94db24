// Runs each check over a program.
import ./call_order
import ./coverage
import ./names
import ./network { Block, Program }
import ./parser
import ./problems { Problem, Source }
import ./types

pub data Report { problems: List<Problem> = [] }

fn check_block(program: Program, block: Block, edit report: Report) {
  found_before = report.problems.size
  _ = types.infer(program, block, edit report.problems)
  if report.problems.size > found_before { return }

  coverage.check_merges(program, block, edit report.problems)
}

// Returns the problems in the order of the source.
pub fn check_program(sources: [Source]) -> Report {
  var report = Report {}
  written = parser.parse(sources, edit report.problems)
  if report.problems.is_empty() and names.resolve(written, edit report.problems) is some(program) {
    for id in call_order.callees_first(program, edit report.problems) {
      check_block(program, program.blocks[id], edit report)
    }
  }

  report.problems.sort_by(problem => (problem.span.file, problem.span.start))
  report
}
