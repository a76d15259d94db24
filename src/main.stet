// ticks [--locals] [FILE...]
//
// Reads a program, prints its blocks' signatures on standard output, and its problems on standard
// error.
import cli
import io
import ./checker
import ./problems { Source }

// Checks the clocks, feedback and first values of a synchronous program, and prints each block's
// signature. The files make up one program. With no file, it reads standard input.
data Options {
  files: List<cli.File>,
  locals: Bool,  // print the clocks of local signals too
}

Options is cli.Cli { files as "FILE", locals as "-l --locals" }

fn read_sources(files: [cli.File]) -> List<Source> {
  if files.is_empty() { return [Source("<stdin>", io.read_stdin())] }
  files.map(file => Source(file.text(), io.reader(file.path()).read_all()))
}

fn main() -> u8 {
  options = cli.read<Options>("ticks") catch e { return cli.report(e) }
  sources = read_sources(options.files) catch e { return io.report(2, "ticks: {e}") }
  report = checker.check_program(sources)
  io.write_stdout(report.listing(options.locals)) catch e {
    return io.report(3, "ticks: the output is incomplete: {e.text()}")
  }

  if report.problems.is_empty() { return 0 }

  for problem in report.problems { io.print_error(problem.render(sources)) }
  for skipped in report.skipped {
    io.print_error("`{skipped.block}` can't be checked in full until `{skipped.callee}` passes")
  }

  io.print_error("{report.problems.size.with_noun("problem", "problems")} found")
  1
}
