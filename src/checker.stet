// Runs each check over a program.
import ./parser
import ./problems { Problem, Source }

pub data Report { problems: List<Problem> }

pub fn check_program(sources: [Source]) -> Report {
  var found = List<Problem>()
  _ = parser.parse(sources, edit found)
  Report { problems: found }
}
