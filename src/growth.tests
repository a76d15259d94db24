// The memory that a check takes has to grow with the program, and no faster.
import sim
import ./helpers { report_on }

fn bytes_to_check(text: Str) -> Int {
  sim.bytes_allocated(() => { expect report_on(text).problems.is_empty() })
}

// A chain of equations, whose clock is all but one of a type's cases. In `step`, `_` stands for the
// signal before.
fn chain(case_count: Int, length: Int, step: Str) -> Text {
  equations = List.filled_by(length, at => "s{at + 1} = {step.replace("_", "s{at}")};")
  """
    type Fault = {List.filled_by(case_count, at => "F{at}").join(" | ")};
    block pass(fault: Fault, x: int when fault is not F0) returns (y: int) \{ y = x; }
    block chain(fault: Fault, c: bool) returns () \{
      s0 = 1 when fault is not F0;
      {equations.join("\n")}
    }
    """
}

test "2,000 equations on a clock of 2,000 cases take a few megabytes" {
  expect bytes_to_check(chain(2000, 2000, "_ + 1")) < 30_000_000
}

test "twice the cases and twice the equations take about twice the memory" {
  step = each("_ + 1", "0 -> pre _", "pass(fault, _)", "merge c \{ true => _ when c, false => 0 }")
  expect bytes_to_check(chain(1000, 1000, step)) * 10 < bytes_to_check(chain(500, 500, step)) * 22
}

// Two arms that share all but one of a type's cases, and both define `count` signals.
fn arms_defining(count: Int) -> Text {
  cases = List.filled_by(count, at => "F{at}")
  equations = List.filled_by(count, at => "s{at} = x;").join("\n")
  """
    type Fault = {cases.join(" | ")};
    block arms(fault: Fault, x: int) returns () \{
      switch fault \{ F0 => \{} F1 => \{ {equations} } {cases[2..].join(" | ")} => \{ {equations} } }
    }
    """
}

test "twice the cases and twice the signals that arms define take about twice the memory" {
  expect bytes_to_check(arms_defining(1000)) * 10 < bytes_to_check(arms_defining(500)) * 22
}
