// ticks [--locals] [FILE...]
//
// Reads a program, prints its blocks' signatures on standard output, and its problems on standard
// error.
import cli
import io
import ./checker
import ./problems { Source }
import ./rules

// Checks the clocks, feedback and first values of a synchronous program, and prints each block's
// signature. The files make up one program. With no file, it reads standard input.
data Options {
  files: List<cli.File>,
  locals: Bool,  // print the clocks of local signals too
}

Options is cli.Cli { files as "FILE", locals as "-l --locals" }

fn read_sources(files: [cli.File]) -> List<Source> {
  claim if succeeds { result.size == max(files.size, 1) }

  if files.is_empty() { return [Source("<stdin>", io.read_stdin())] }
  files.map(file => Source(file.text(), io.reader(file.path()).read_all()))
}

fn main() -> u8 {
  // All that's printed on standard output, but for the help, is signatures that keep the rules.
  claim never uses Stdout except [io.write_stdout, cli.read, cli.report]
  claim before io.write_stdout(printed) {
    last checker.check_program returned checked
      and rules.are_true(checked.program, checked.signatures)
      and last cli.read<Options>(_, _, _, _, _) returned given
      and printed == checked.listing(given.locals).bytes
  }

  // What's checked is what was read.
  claim before checker.check_program(given) { last read_sources returned found and given == found }

  // Unless it only printed the help, 0 means that every block passed, and that the listing got out.
  claim if result == 0 and cli.report never called {
    io.write_stdout returned _
      and last checker.check_program returned checked
      and checked.problems.is_empty()
      and rules.all_passed(checked.program, checked.signatures)
  }

  // And 1 means that there's a problem to show.
  claim if result == 1 and cli.report never called {
    last checker.check_program returned checked and not checked.problems.is_empty()
  }

  options = cli.read<Options>("ticks") catch e { return cli.report(e) }
  sources = read_sources(options.files) catch e { return io.report(2, "ticks: {e}") }
  report = checker.check_program(sources)
  io.write_stdout(report.listing(options.locals)) catch e {
    return io.report(3, "ticks: the output is incomplete: {e.text()}")
  }

  if report.problems.is_empty() { return 0 }

  for problem in report.problems { io.print_error(problem.render(sources)) }
  for skipped in report.skipped {
    io.print_error("`{skipped.block}` can't be checked in full until `{skipped.callee}` passes")
  }

  io.print_error("{report.problems.size.with_noun("problem", "problems")} found")
  1
}
