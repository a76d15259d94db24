// A slow, plain model of a program with calls, which uses nothing of the checker's. It expands
// every call, and then either runs the equations tick by tick, or looks for cycles and gaps in
// them.
import random { Rng }
import ./calls_generator { Block }
import ./running { Accident, Memory, Place, below }
import ./terms { Sort, Term, Test }

// A signal of one use of a block. Its term and clock count signals from `first`, where that use's
// variables begin. `anchor` is a variable that's present exactly when that use runs.
data Variable { block: Int, first: Int, anchor: Int?, term: Term?, is_declared_test: Bool }

pub type Expansion { variables: List<Variable> = [], top: Block }

// For each block, the clock that each signal is said to have.
pub type Claimed = List<List<Test?>>

fn copy_of(variable: Int, first: Int) -> Term { :signal(variable - first) }

fn Expansion.add_use(edit self, blocks: [Block], id: Int, anchor: Int?, claimed: Claimed) -> Int {
  block = blocks[id]
  first = @variables.size
  for at, signal in block.signals {
    is_declared_test = block.signals.any(other => other.is_declared and other.clock?.signal == at)
    @variables.push(Variable { block: id, first, anchor, term: signal.term, is_declared_test })
  }

  for call in block.calls {
    callee = blocks[call.callee]
    on_base = claimed[call.callee].find_where(clock => clock is none) else panic("no base clock")
    inner = @add_use(blocks, call.callee, first + call.first + on_base, claimed)
    for port in 0..callee.port_count {
      outer = first + call.first + port
      if callee.signals[port].role is :input {
        @variables[inner + port].term = copy_of(outer, inner)
      } else {
        @variables[outer].term = copy_of(inner + port, first)
      }
    }
  }

  first
}

// `claimed` is only needed for the blocks that `top` calls.
pub fn expand(blocks: [Block], top: Int, claimed: Claimed) -> Expansion {
  var expansion = Expansion { top: blocks[top] }
  _ = expansion.add_use(blocks, top, none, claimed)
  expansion
}

// The variables that one needs on the same tick, however indirectly.
pub fn Expansion.needed_by(self, start: Int) -> Set<Int> {
  var needed = Set<Int>(), pending: List<Int> = [start]
  while pending.pop() is some(at) {
    term = @variables[at].term else continue
    for signal in term.read_at_once() {
      other = @variables[at].first + signal
      if not needed.has(other) { pending.push(other) }
      needed.add(other)
    }
  }

  needed
}

pub fn Expansion.has_cycle(self) -> Bool {
  List.filled_by(@variables.size, at => @needed_by(at).has(at)).has(true)
}

// The checker works back from outputs, so this works forward from each `pre`. A gap of n may be on
// the first tick of the clock that's n samplings faster.
const anywhere = -1
const no_gap = 1000

fn gap_of(term: Term, gaps: [Int], first: Int, edit has_bad_test: Bool) -> Int {
  inner = term.parts().map(part => gap_of(part, gaps, first, edit has_bad_test))
  if term is :sample(_, _) | :merge(_, _) and inner.last() != no_gap { has_bad_test = true }
  worst = inner.min() else no_gap
  is_on_first_tick = anywhere < worst < no_gap
  match term {
    :signal(signal) => gaps[first + signal]
    :previous(_) => if worst == no_gap { 0 } else { anywhere }
    :last(_, start) if start.is_empty() => panic("only the model of switches knows these gaps")
    :last(signal, _) if gaps[first + signal] != no_gap => anywhere
    :initialize(_, _) => if inner[1] == anywhere { anywhere } else { inner[0] }
    :sample(_, _) if is_on_first_tick => worst + 1
    :merge(_, _) if is_on_first_tick => worst - 1
    else => worst
  }
}

pub fn Expansion.has_gap(self) -> Bool {
  var gaps = List.filled(@variables.size, no_gap), has_bad_test = false
  loop {
    before = copy gaps
    for at, variable in @variables {
      term = variable.term else continue
      gaps[at] = min(gaps[at], gap_of(term, before, variable.first, edit has_bad_test))
      if variable.is_declared_test and gaps[at] != no_gap { return true }
    }

    if gaps == before { break }
  }

  has_bad_test or @top.with_role(:output).any(output => gaps[output] != no_gap)
}

// The type that all of these have. None is the type of a signal that no value ever enters.
fn shared_sort(sorts: [Sort?]) -> Sort? {
  if sorts.any(sort => sort != sorts[0]) { fail Accident.wrong_type }
  sorts[0]
}

fn sort_of(term: Term, sorts: [Sort?]) -> Sort? {
  inner = term.parts().map(part => sort_of(part, sorts))
  match term {
    :literal(sort, _) => sort
    :signal(signal) => sorts[signal]
    :previous(_) | :initialize(_, _) => shared_sort(inner)
    :last(signal, _) => shared_sort(inner + [sorts[signal]])
    :sample(_, test) => {
      _ = shared_sort([inner[1], test.sort])
      inner[0]
    }
    :merge(signal, arms) => {
      for arm in arms { _ = shared_sort([sorts[signal], arm.test.sort]) }
      shared_sort(inner[..arms.size])
    }
    :apply(:choose, _) if inner[0] == Sort.bool => shared_sort(inner[1..])
    :apply(operator, _) => match (operator.typing, shared_sort(inner)) {
      (:arithmetic, some(:int | :real) | none) => inner[0]
      (:ordering, some(:int | :real) | none) | (:equality, _) => Sort.bool
      (:converts(from, to), given) if given == from => to
      else => fail Accident.wrong_type
    }
  }
}

// Fails unless a block is right in its types, supposing that its signals have these.
pub fn check_types(blocks: [Block], id: Int, sorts: [Sort?]) {
  for at, signal in blocks[id].signals {
    if at < blocks[id].port_count { _ = shared_sort([sorts[at], signal.sort]) }
    if signal.term is some(term) { _ = shared_sort([sorts[at], sort_of(term, sorts)]) }
    if signal.is_declared and signal.clock is some(test) {
      _ = shared_sort([sorts[test.signal], test.sort])
    }
  }

  for call in blocks[id].calls {
    for at in 0..blocks[call.callee].port_count {
      _ = shared_sort([sorts[call.first + at], blocks[call.callee].signals[at].sort])
    }
  }
}

// Values go from 0 to this, whatever their type. Each type's count of cases divides it.
const value_count = 6

// A value of none is undefined.
type Run { expansion: read Expansion, claimed: read Claimed, rng: Rng, memory: Memory = Memory() }

fn Run.holds(edit self, test: Test, first: Int) -> Bool {
  if not @is_present(first + test.signal) { return false }
  value = @value(first + test.signal) else fail Accident.undefined_test
  test.cases.has(value % test.sort.case_count)
}

fn Run.is_present(edit self, at: Int) -> Bool {
  variable = @expansion.variables[at]
  if @claimed[variable.block][at - variable.first] is some(test) {
    return @holds(test, variable.first)
  }

  variable.anchor is not some(anchor) or @is_present(anchor)
}

fn Run.value(edit self, at: Int) -> Int? {
  if @memory.values.has(at) { return @memory.values[at] }
  @memory.start(at)
  if not @is_present(at) { fail Accident.wrong_presence }
  value = if @expansion.variables[at].term is some(term) {
    @compute(term, [at])
  } else {
    @rng.below(value_count)
  }

  @memory.values[at] = value
  value
}

fn Run.compute(edit self, term: Term, place: Place) -> Int? {
  first = @expansion.variables[place[0]].first
  match term {
    :literal(_, at) => at
    :signal(signal) => @value(first + signal)
    // The checker doesn't reason about values, so any result that needs all the operands will do.
    :apply(operator, operands) => {
      values = List.filled_by(operands.size, at => @compute(operands[at], below(place, at)))
      var total = Int(operator)
      for value in values { total += try value }
      total % value_count
    }
    :previous(_) => @memory.previous(place)
    :last(signal, _) if @memory.latest.has(first + signal) => @memory.latest[first + signal]
    :last(_, start) => @compute(try start.first(), below(place, 0))
    :initialize(start, rest) => {
      both = (@compute(start, below(place, 0)), @compute(rest, below(place, 1)))
      if @memory.has_ticked(place) { both.1 } else { both.0 }
    }
    :sample(value, _) => @compute(value, below(place, 0))
    :merge(_, arms) => {
      for at, arm in arms {
        if @holds(arm.test, first) { return @compute(arm.term, below(place, at)) }
      }

      fail Accident.not_one_arm
    }
  }
}

// Checks that a term is present just when it should be, and has its delays remember this tick.
fn Run.step(edit self, term: Term, place: Place, is_present: Bool) {
  first = @expansion.variables[place[0]].first
  match term {
    :signal(signal) => if @is_present(first + signal) != is_present { fail Accident.wrong_presence }
    :sample(value, test) => {
      if @holds(test, first) != is_present { fail Accident.wrong_presence }
      is_tested = @is_present(first + test.signal)
      @step(value, below(place, 0), is_tested)
    }
    :merge(signal, arms) => {
      if @is_present(first + signal) != is_present { fail Accident.wrong_presence }
      chosen = arms.map(arm => @holds(arm.test, first))
      if is_present and chosen.count(each => each) != 1 { fail Accident.not_one_arm }
      for at, arm in arms { @step(arm.term, below(place, at), chosen[at]) }
    }
    else => for at, part in term.parts() { @step(part, below(place, at), is_present) }
  }

  if is_present and term is :initialize(_, _) { @memory.remember(place, none) }
  if is_present and term is :previous(value) {
    remembered = @compute(value, below(place, 0))
    @memory.remember(place, remembered)
  }
}

// Runs some ticks on random inputs, supposing that each signal has the clock that's claimed for it.
// It fails with the first Accident.
pub fn Expansion.run(self, claimed: Claimed, seed: Int) {
  var run = Run { expansion: self, claimed, rng: random.new(seed) }
  for _ in 0..8 {
    for at, variable in @variables {
      is_present = run.is_present(at)
      if variable.term is some(term) { run.step(term, [at], is_present) }
      is_undefined = is_present and run.value(at) is none
      if is_undefined and @top.with_role(:output).has(at) { fail Accident.undefined_output }
    }

    run.memory.end_tick()
  }
}
