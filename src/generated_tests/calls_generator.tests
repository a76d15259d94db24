// Makes random programs with calls, in a form of their own that shares nothing with the checker.
import random { Rng }
import ./terms { Arm, Operator, Sort, Term, Test, numbers }

pub type Role = input | output | local | call_result

// `sort` and `clock` are those that the generator meant, and `term` is none if there's no equation.
pub data Signal {
  role: Role,
  sort: Sort = :mode,
  clock: Test?,
  is_declared: Bool = false,
  term: Term? = none,
}

// The callee's ports are joined to the caller's signals from `first` on.
pub data Call { callee: Int, first: Int }

// The ports come first, with inputs and outputs mixed.
pub data Block { port_count: Int, signals: List<Signal> = [], calls: List<Call> = [] }

pub fn Block.with_role(self, role: Role) -> List<Int> {
  numbers(@port_count).filter(at => @signals[at].role == role)
}

const mode_partitions: List<List<List<Int>>> = [[[0], [1, 2]], [[1, 2], [0]], [[0], [1], [2]]]
const bool_partitions: List<List<List<Int>>> = [[[0], [1]], [[1], [0]]]

// Most signals can be conditions.
const sorts: List<Sort> = [:mode, :mode, :mode, :bool, :bool, :bool, :int, :real]

// If it's sloppy, it sometimes picks the wrong type, clock or cases. `risk` is how often it takes a
// chance on a cycle or a gap, which is seldom in a callee, so that its callers get checked.
type Generator { rng: Rng, is_sloppy: Bool, risk: F64 = 0.0, signals: List<Signal> = [] }

fn Generator.pick<T: Copy>(edit self, items: [T]) -> T { items[@rng.below(items.size)] }

fn Generator.slips(edit self, rate: F64 = 0.08) -> Bool { @is_sloppy and @rng.chance(rate * @risk) }

fn Generator.partition(edit self, sort: Sort) -> List<List<Int>> {
  if sort is :bool { @pick(bool_partitions) } else { @pick(mode_partitions) }
}

fn Generator.cases(edit self, sort: Sort) -> List<Int> {
  partition = @partition(sort)
  @pick(partition)
}

fn Generator.clock(edit self) -> Test? {
  if @signals.is_empty() or @rng.chance(0.5) { return none }
  signal = @rng.below(@signals.size)
  sort = if @slips(0.02) { @pick(sorts) } else { copy @signals[signal].sort }
  if sort.case_count == 0 { return none }
  Test { signal, sort, cases: @cases(sort) }
}

// Outputs are thought of as coming after the locals, and inputs before them.
fn Generator.rank(self, at: Int) -> (Int, Int) {
  if at == @signals.size { return (3, 0) }
  match @signals[at].role {
    :input => (0, at)
    :local | :call_result => (1, at)
    :output => (2, at)
  }
}

// This mostly picks a signal that ranks before `before`, which is unlikely to close a cycle.
fn Generator.signal_on(edit self, clock: Test?, before: Int) -> Int? {
  may_loop = @rng.chance(0.03 * @risk)
  choices = numbers(@signals.size).filter(at => {
    @signals[at].clock == clock and (may_loop or @rank(at) < @rank(before))
  })

  @rng.choice(choices)
}

// What a term is meant to be, and how deep it may be.
data Goal { sort: Sort, clock: Test?, before: Int, depth: Int }

fn Generator.literal(edit self, sort: Sort) -> Term {
  :literal(sort, @rng.below(sort.literals.words().count()))
}

// A signal of another type is read through a comparison.
fn Generator.leaf(edit self, goal: Goal) -> Term {
  signal = @signal_on(goal.clock, goal.before) else return @literal(goal.sort)
  sort = copy @signals[signal].sort
  if sort == goal.sort { return :signal(signal) }
  test = Term.apply(:equal, [:signal(signal), @literal(sort)])
  if goal.sort is :bool { return test }
  :apply(:choose, [test, @literal(goal.sort), @literal(goal.sort)])
}

fn Generator.apply(edit self, goal: Goal) -> Term {
  loop {
    operator = @pick(Operator.all)
    number: Sort = if @slips() { @pick(sorts) } else if @rng.chance(0.5) { :int } else { :real }
    (from, to): (Sort, Sort) = match operator.typing {
      :arithmetic => (number, number)
      :ordering => (number, :bool)
      :equality => (@pick(sorts), :bool)
      :choice => (goal.sort, goal.sort)
      :converts(given, made) => (given, made)
    }

    if to != goal.sort { continue }
    return :apply(operator, List.filled_by(operator.arity, at => {
      @term(Goal { ..goal, sort: if operator is :choose and at == 0 { :bool } else { from } })
    }))
  }
}

fn Generator.merge(edit self, goal: Goal) -> Term? {
  signal = try @signal_on(goal.clock, goal.before)
  sort = copy @signals[signal].sort
  if sort.case_count == 0 { return none }
  var arms = List<Arm>()
  for meant in @partition(sort) {
    test = Test { signal, sort, cases: if @slips(0.12) { @cases(sort) } else { meant } }
    arms.push(Arm { test, term: @term(Goal { ..goal, clock: test }) })
  }

  Term.merge(signal, arms)
}

fn Generator.term(edit self, meant: Goal) -> Term {
  sort = if @slips(0.01) { @pick(sorts) } else { meant.sort }
  clock = if @slips() { @clock() } else { meant.clock }
  below = Goal { ..meant, sort, clock, depth: meant.depth - 1 }
  delayed = Goal { ..below, before: @signals.size }
  match if meant.depth > 0 { @rng.below(13) } else { 12 } {
    0 | 1 => return @apply(below)
    2 if @rng.chance(@risk) => return :previous(@term(delayed))
    3 | 4 => return :initialize(@term(Goal { ..below, depth: @rng.below(2) }), @term(below))
    5 => return :initialize(@leaf(below), :previous(@term(delayed)))
    6..=8 => if clock is some(test) {
      return :sample(@term(Goal { ..below, clock: @signals[test.signal].clock }), test)
    }
    9 | 10 => if @merge(below) is some(merge) { return merge }
    else => {}
  }

  @leaf(below)
}

fn Generator.call(edit self, callee: Int, ports: [Signal]) -> Call {
  base = @clock()
  first = @signals.size
  for port in ports {
    clock = port.clock.map(test => Test { ..test, signal: first + test.signal }) else base
    role: Role = if port.role is :input { :local } else { :call_result }
    @signals.push(Signal { role, sort: port.sort, clock })
  }

  Call { callee, first }
}

// Only the last block leaves clocks undeclared, since its callers are built for the clocks that
// were meant, and more general ones might be inferred.
fn Generator.block(edit self, earlier: [Block], is_last: Bool) -> Block {
  var block = Block { port_count: @rng.between(1, 4) }
  @signals.clear()
  @risk = if is_last { 1.0 } else { 0.1 }
  an_output = @rng.below(block.port_count)
  for at in 0..block.port_count {
    role: Role = if at == an_output or @rng.chance(0.25) { :output } else { :input }
    is_declared = not is_last or @rng.chance(0.3)
    @signals.push(Signal { role, sort: @pick(sorts), clock: @clock(), is_declared })
  }

  for _ in 0..@rng.below(4) {
    if earlier.is_empty() or @rng.chance(0.3) {
      @signals.push(Signal { role: :local, sort: @pick(sorts), clock: @clock() })
    } else {
      callee = @rng.below(earlier.size)
      block.calls.push(@call(callee, earlier[callee].signals[..earlier[callee].port_count]))
    }
  }

  for at, signal in copy @signals {
    if signal.role is :input | :call_result { continue }
    @signals[at].term = @term(Goal { sort: signal.sort, clock: signal.clock, before: at, depth: 3 })
  }

  block.signals = @signals
  block
}

// Unless it's sloppy, the program's types, clocks and merges are right. It may have any other
// fault.
pub fn generate(seed: Int, is_sloppy: Bool) -> List<Block> {
  var generator = Generator { rng: random.new(seed), is_sloppy }, blocks = List<Block>()
  for at in 0..3 { blocks.push(generator.block(blocks, at == 2)) }
  blocks
}
