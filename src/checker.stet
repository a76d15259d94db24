// Runs each check over a program.
import ./names
import ./parser
import ./problems { Problem, Source }
import ./types

pub data Report { problems: List<Problem> = [] }

// Returns the problems in the order of the source.
pub fn check_program(sources: [Source]) -> Report {
  var report = Report {}
  written = parser.parse(sources, edit report.problems)
  if report.problems.is_empty() and names.resolve(written, edit report.problems) is some(program) {
    for block in program.blocks { _ = types.infer(program, block, edit report.problems) }
  }

  report.problems.sort_by(problem => (problem.span.file, problem.span.start))
  report
}
