// Runs a block with switches tick by tick.
import random { Rng }
import ./running { Accident, Memory, Place, below }
import ./switches_clock_model { Controller }
import ./terms { Term, Test }

// A value of none is undefined. A run only uses the inputs' clocks.
type Run { made: read Controller, rng: Rng, memory: Memory = Memory() }

fn Run.holds(edit self, test: Test) -> Bool {
  if not @exists(test.signal) { return false }
  test.cases.has(@value(test.signal) else fail Accident.undefined_test)
}

fn Run.runs(edit self, body: Int) -> Bool {
  arm = copy @made.bodies[body]
  arm.test is not some(test) or (@runs(arm.parent) and @holds(test))
}

// The equation that gives a signal its value on this tick.
fn Run.giver(edit self, signal: Int) -> Int? {
  made = @made
  givers = made.equations_of(signal, 0).filter(at => {
    @runs(made.equations[at].body)
      and (made.equations[at].term is not :sample(_, test) or @holds(test))
  })

  if givers.size > 1 { fail Accident.not_one_arm }
  givers.first()
}

fn Run.exists(edit self, signal: Int) -> Bool {
  if signal >= @made.inputs.size { return @giver(signal) is not none }
  @made.inputs[signal] is not some(test) or @holds(test)
}

fn Run.value(edit self, signal: Int) -> Int? {
  if @memory.values.has(signal) { return @memory.values[signal] }
  @memory.start(signal)
  if not @exists(signal) { fail Accident.wrong_presence }
  value = if @giver(signal) is some(at) {
    @compute(@made.equations[at].term, [at])
  } else {
    @rng.below(3)
  }

  @memory.values[signal] = value
  value
}

fn Run.compute(edit self, term: Term, place: Place) -> Int? {
  parts = term.parts()
  chosen = match term {
    :literal(_, case) => return case
    :signal(signal) => return @value(signal)
    :previous(_) => return @memory.previous(place)
    :last(signal, _) if @memory.latest.has(signal) => return @memory.latest[signal]
    :last(_, start) => if start.is_empty() { return none } else { 0 }
    :apply(_, _) => {
      both = List.filled_by(2, at => @compute(parts[at], below(place, at)))
      return ((try both[0]) + (try both[1])) % 3
    }
    :initialize(_, _) => if @memory.has_ticked(place) { 1 } else { 0 }
    :sample(_, _) => 0
    :merge(_, arms) => arms.find_where(arm => @holds(arm.test)) else fail Accident.not_one_arm
  }

  @compute(parts[chosen], below(place, chosen))
}

// In a body that runs, checks that a term is present just when it should be, and has its delays
// remember this tick.
fn Run.step(edit self, term: Term, place: Place, is_present: Bool) {
  match term {
    :signal(signal) => if @exists(signal) != is_present { fail Accident.wrong_presence }
    :sample(value, test) => {
      is_tested = @exists(test.signal)
      @step(value, below(place, 0), is_tested)
    }
    :merge(_, arms) => for at, arm in arms {
      is_chosen = @holds(arm.test)
      @step(arm.term, below(place, at), is_chosen)
    }
    else => for at, part in term.parts() { @step(part, below(place, at), is_present) }
  }

  if is_present and term is :initialize(_, _) { @memory.remember(place, none) }
  if is_present and term is :previous(value) {
    remembered = @compute(value, below(place, 0))
    @memory.remember(place, remembered)
  }
}

// Runs some ticks on random inputs, and fails with the first Accident. Each signal has to exist
// just when its listed clock says.
pub fn run_ticks(made: Controller, seed: Int) {
  var run = Run { made, rng: random.new(seed) }
  listed = made.signals().map(signal => (signal, made.listed_clock(signal)))
  for _ in 0..8 {
    for (signal, clock) in listed {
      if run.exists(signal) != clock.all(test => run.holds(test)) { fail Accident.wrong_presence }
    }

    for at, equation in made.equations {
      if not run.runs(equation.body) { continue }
      is_present = run.exists(equation.signal)
      run.step(equation.term, [at], is_present)
      is_undefined = is_present and run.value(equation.signal) is none
      if is_undefined and made.outputs.has(equation.signal) { fail Accident.undefined_output }
    }

    for signal in made.signals().filter(each => run.exists(each)) { _ = run.value(signal) }
    run.memory.end_tick()
  }
}
