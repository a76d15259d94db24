// Makes random programs, in a form of their own that shares nothing with the checker. Every signal
// has the type `Mode = A | B | C`, so any of them can be a condition.
import random { Rng }

// `cases` are in ascending order. A clock is a Test?, where none is the block's own.
pub data Test { signal: Int, cases: List<Int> }

pub type Term =
  | case(Int)
  | signal(Int)
  | choose(Term, Term)  // if the first is A then the second else C
  | previous(Term)
  | initialize(Term, Term)
  | sample(Term, Test)
  | merge(Int, List<Arm>)

pub data Arm { cases: List<Int>, term: Term }

pub type Role = input | output | local | call_result

// `clock` is the one that the generator meant, and `term` is none if there's no equation.
pub data Signal { role: Role, clock: Test?, is_declared: Bool = false, term: Term? = none }

// The callee's ports are joined to the caller's signals from `first` on.
pub data Call { callee: Int, first: Int }

// The ports come first, with inputs and outputs mixed.
pub data Block { port_count: Int, signals: List<Signal> = [], calls: List<Call> = [] }

const partitions: List<List<List<Int>>> = [[[0], [1, 2]], [[1, 2], [0]], [[0], [1], [2]]]

// If it's sloppy, it sometimes picks the wrong clock or the wrong cases. `risk` is how often it
// takes a chance on a cycle or a gap, which is seldom in a callee, so that its callers get checked.
type Generator { rng: Rng, is_sloppy: Bool, risk: F64 = 0.0, signals: List<Signal> = [] }

fn Generator.pick<T: Copy>(edit self, items: [T]) -> T { items[@rng.below(items.size)] }

fn Generator.slips(edit self) -> Bool { @is_sloppy and @rng.chance(0.08 * @risk) }

fn Generator.cases(edit self) -> List<Int> {
  partition = @pick(partitions)
  @pick(partition)
}

fn Generator.clock(edit self) -> Test? {
  if @signals.is_empty() or @rng.chance(0.6) { return none }
  Test { signal: @rng.below(@signals.size), cases: @cases() }
}

// Outputs are thought of as coming after the locals, and inputs before them.
fn Generator.rank(self, at: Int) -> (Int, Int) {
  if at == @signals.size { return (3, 0) }
  match @signals[at].role {
    :input => (0, at)
    :local | :call_result => (1, at)
    :output => (2, at)
  }
}

// This mostly picks a signal that ranks before `before`, which is unlikely to close a cycle.
fn Generator.signal_on(edit self, clock: Test?, before: Int) -> Int? {
  may_loop = @rng.chance(0.03 * @risk)
  choices = List.filled_by(@signals.size, at => Int(at)).filter(at => {
    @signals[at].clock == clock and (may_loop or @rank(at) < @rank(before))
  })

  @rng.choice(choices)
}

fn Generator.merge(edit self, signal: Int, before: Int, depth: Int) -> Term {
  var arms = List<Arm>()
  for meant in @pick(partitions) {
    cases = if @slips() { @cases() } else { meant }
    arms.push(Arm { cases, term: @term(Test { signal, cases }, before, depth) })
  }

  :merge(signal, arms)
}

fn Generator.term(edit self, meant: Test?, before: Int, depth: Int) -> Term {
  clock = if @slips() { @clock() } else { meant }
  anywhere = @signals.size
  below = depth - 1
  match if depth > 0 { @rng.below(12) } else { 11 } {
    0 => return :choose(@term(clock, before, below), @term(clock, before, below))
    1 if @rng.chance(@risk) => return :previous(@term(clock, anywhere, below))
    2 | 3 => return :initialize(@term(clock, before, 0), @term(clock, before, below))
    4 => return :initialize(@term(clock, before, 0), :previous(@term(clock, anywhere, below)))
    5..=7 => if clock is some(test) {
      faster = copy @signals[test.signal].clock
      return :sample(@term(faster, before, below), test)
    }
    8 | 9 => if @signal_on(clock, before) is some(signal) { return @merge(signal, before, below) }
    else => {}
  }

  if @signal_on(clock, before) is some(signal) { :signal(signal) } else { :case(@rng.below(3)) }
}

fn Generator.call(edit self, callee: Int, ports: [Signal]) -> Call {
  base = @clock()
  first = @signals.size
  for port in ports {
    clock = port.clock.map(test => Test { ..test, signal: first + test.signal }) else base
    @signals.push(Signal { role: if port.role is :input { :local } else { :call_result }, clock })
  }

  Call { callee, first }
}

// Only the last block leaves clocks undeclared, since its callers are built for the clocks that
// were meant, and more general ones might be inferred.
fn Generator.block(edit self, earlier: [Block], is_last: Bool) -> Block {
  var block = Block { port_count: @rng.between(1, 4) }
  @signals.clear()
  @risk = if is_last { 1.0 } else { 0.1 }
  an_output = @rng.below(block.port_count)
  for at in 0..block.port_count {
    role: Role = if at == an_output or @rng.chance(0.25) { :output } else { :input }
    @signals.push(Signal { role, clock: @clock(), is_declared: not is_last or @rng.chance(0.3) })
  }

  for _ in 0..@rng.below(4) {
    if earlier.is_empty() or @rng.chance(0.3) {
      @signals.push(Signal { role: :local, clock: @clock() })
    } else {
      callee = @rng.below(earlier.size)
      block.calls.push(@call(callee, earlier[callee].signals[..earlier[callee].port_count]))
    }
  }

  for at, signal in copy @signals {
    if signal.role is :output | :local { @signals[at].term = @term(signal.clock, at, 3) }
  }

  block.signals = @signals
  block
}

// Unless it's sloppy, the program's clocks and merges are right. It may have any other fault.
pub fn generate(seed: Int, is_sloppy: Bool) -> List<Block> {
  var generator = Generator { rng: random.new(seed), is_sloppy }, blocks = List<Block>()
  for at in 0..3 { blocks.push(generator.block(blocks, at == 2)) }
  blocks
}

fn cases_text(cases: [Int]) -> Text { cases.map(case => copy "ABC"[case..case + 1]).join(" | ") }

fn Test.source(self) -> Text { "when s{@signal} is {cases_text(@cases)}" }

fn Term.source(self) -> Text {
  match self {
    :case(case) => cases_text([case])
    :signal(signal) => "s{signal}"
    :choose(test, value) => "(if {test.source()} == A then {value.source()} else C)"
    :previous(value) => "(pre {value.source()})"
    :initialize(first, rest) => "({first.source()} -> {rest.source()})"
    :sample(value, test) => "({value.source()} {test.source()})"
    :merge(signal, arms) => {
      parts = arms.map(arm => "{cases_text(arm.cases)} => {arm.term.source()}")
      "merge s{signal} \{ {parts.join(", ")} }"
    }
  }
}

pub fn Block.with_role(self, role: Role) -> List<Int> {
  List.filled_by(@port_count, at => Int(at)).filter(at => @signals[at].role == role)
}

fn Block.header(self, role: Role) -> Text {
  ports = @with_role(role).map(at => {
    signal = @signals[at]
    clock = signal.clock.map(test => test.source()) else "always"
    if signal.is_declared { "s{at}: Mode {clock}" } else { "s{at}: Mode" }
  })

  ports.join(", ")
}

pub fn source_of(blocks: [Block]) -> Text {
  var text = "type Mode = A | B | C;\n"
  for id, block in blocks {
    text.add("block b{id}({block.header(:input)}) returns ({block.header(:output)}) \{\n")
    for at, signal in block.signals {
      if signal.term is some(term) { text.add("  s{at} = {term.source()};\n") }
    }

    for call in block.calls {
      targets = blocks[call.callee].with_role(:output).map(at => "s{call.first + at}")
      arguments = blocks[call.callee].with_role(:input).map(at => "s{call.first + at}")
      text.add("  {targets.join(", ")} = b{call.callee}({arguments.join(", ")});\n")
    }

    text.add("}\n")
  }

  text
}
