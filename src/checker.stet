// Runs each check over a program.
import ./names
import ./parser
import ./problems { Problem, Source }

pub data Report { problems: List<Problem> = [] }

// Returns the problems in the order of the source.
pub fn check_program(sources: [Source]) -> Report {
  var report = Report {}
  written = parser.parse(sources, edit report.problems)
  if report.problems.is_empty() { _ = names.resolve(written, edit report.problems) }
  report.problems.sort_by(problem => (problem.span.file, problem.span.start))
  report
}
