// Makes random blocks that hand one gap from switch to switch. Other generated blocks seldom have a
// gap that gets through several arms, and is then covered.
import random { Rng }
import ./switches_clock_model { Body, Controller, Equation }
import ./switches_writer { block_text, body_text, declarations }
import ./terms { Arm, Term, Test, numbers, some_case }

// The inputs before this one are the conditions.
pub const source = 3

// Each stage is the text of a switch that defines the next signal from the one before it. The last
// signal is the output.
pub data Relay { made: Controller, stages: List<Text> }

type Builder { rng: Rng, made: Controller = Controller {} }

fn Builder.condition(edit self, count: Int) -> Int {
  if @rng.chance(0.5) { 0 } else { @rng.below(count) }
}

fn Builder.test(edit self, count: Int) -> Test {
  chosen = @rng.below(3)
  is_alone = @rng.chance(0.2)
  Test { signal: @condition(count), cases: numbers(3).filter(case => (case == chosen) == is_alone) }
}

fn Builder.switch(edit self, parent: Int, tests: [Test]) -> List<Int> {
  switch = @made.bodies.size
  for test in tests { @made.bodies.push(Body { parent, switch, test }) }
  numbers(tests.size).map(at => switch + at)
}

// Defines a signal on just the ticks of the one before it.
fn Builder.on_same_clock(edit self, signal: Int, term: Term) {
  test = @made.clock_of(signal - 1, 0).last() else @test(2)
  body = @switch(0, [test, test.opposite()])[0]
  @made.equations.push(Equation { signal, body, term })
}

fn Builder.step(edit self, value: Term) -> Term {
  match @rng.below(20) {
    0 => :initialize(some_case, value)
    1 => :initialize(some_case, :previous(value))
    2 => :initialize(value, :previous(:initialize(some_case, value)))
    3 | 4 => {
      test = @test(2)
      :merge(test.signal, [
        Arm { test, term: :sample(value, test) },
        Arm { test: test.opposite(), term: some_case },
      ])
    }
    else => value
  }
}

// Defines a signal on every tick of an arm.
fn Builder.fill(edit self, signal: Int, body: Int) {
  test = @test(source)
  is_new = @made.body_clock(body).all(outer => outer.signal != test.signal)
  if is_new and @made.may_use(test.signal, body) and @rng.chance(0.5) {
    for arm in @switch(body, [test, test.opposite()]) { @fill(signal, arm) }
    return
  }

  term = if @made.may_use(signal - 1, body) { @step(:signal(signal - 1)) } else { some_case }
  @made.equations.push(Equation { signal, body, term })
}

// Defines a signal case by case, mostly where the source exists.
fn Builder.in_some_arms(edit self, signal: Int) {
  tested = if @rng.chance(0.7) and @made.inputs[source] is some(test) {
    test.signal
  } else {
    @condition(source)
  }

  arms = @switch(0, numbers(3).map(case => Test { signal: tested, cases: [case] }))
  var chosen = List<Int>()
  for arm in arms {
    if @rng.chance(if @made.may_use(source, arm) { 0.8 } else { 0.25 }) { chosen.push(arm) }
  }

  if chosen.is_empty() { chosen = arms }
  for arm in chosen { @fill(signal, arm) }
}

// `gap` is the first stage's term, which has the clock of the source.
pub fn relay_of(seed: Int, gap: Term) -> Relay {
  var builder = Builder { rng: random.new(seed) }, stages = List<Text>()
  for input in 0..=source {
    clock: Test? = if input < 2 { none } else { builder.test(input) }
    builder.made.inputs.push(clock)
  }

  output = source + 3 + builder.rng.below(3)
  for signal in source + 1..=output {
    if signal == source + 1 {
      builder.on_same_clock(signal, gap)
    } else if signal == output {
      builder.on_same_clock(signal, :initialize(some_case, :signal(signal - 1)))
    } else {
      builder.in_some_arms(signal)
    }

    stages.push(body_text(builder.made, 0, false)[stages.sum(stage => stage.size)..])
  }

  builder.made.outputs = [output]
  Relay { made: builder.made, stages }
}

// The program with the stages `from..to` moved into a block of their own.
pub fn Relay.with_call(self, from: Int, to: Int) -> Text {
  given = numbers(source) + [source + from]
  call = "s{source + to} = part({given.map(at => "s{at}").join(", ")});\n"
  body = @stages[..from].join("") + call + @stages[to..].join("")
  block_text(@made, "made", numbers(source + 1), @made.outputs, body)
    + block_text(@made, "part", given, [source + to], @stages[from..to].join(""))
    + declarations
}
