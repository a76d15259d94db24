// The model of a block with switches, for cycles and for what an output needs.
import ./switches_clock_model { Controller }
import ./terms { numbers }

// The equations and the signals that an equation needs on the same tick, however indirectly.
fn needed_by(made: Controller, start: Int) -> (Set<Int>, Set<Int>) {
  var equations = Set<Int>(), signals = Set<Int>(), pending: List<Int> = [start]
  while pending.pop() is some(at) {
    equation = made.equations[at]
    var uses = equation.term.read_at_once().map(signal => (signal, equation.body))
    for arm in made.around(equation.body) {
      if made.bodies[arm].test is some(test) { uses.push((test.signal, made.bodies[arm].parent)) }
    }

    for (signal, body) in uses {
      signals.add(signal)
      for other in made.equations_of(signal, made.owner(signal, body)) {
        if not equations.has(other) { pending.push(other) }
        equations.add(other)
      }
    }
  }

  (equations, signals)
}

pub fn has_cycle(made: Controller) -> Bool {
  numbers(made.equations.size).any(at => needed_by(made, at).0.has(at))
}

pub fn needs(made: Controller, output: Int, input: Int) -> Bool {
  made.equations_of(output, 0).any(at => needed_by(made, at).1.has(input))
}
