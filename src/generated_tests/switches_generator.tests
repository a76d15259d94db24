// Makes random blocks with switches.
import random { Rng }
import ./switches_clock_model { Body, Conditions, Controller, Equation }
import ./terms { Arm, Term, Test, numbers }

type Generator { rng: Rng, with_last: Bool, made: Controller = Controller {} }

fn Generator.partition(edit self, cases: [Int]) -> List<List<Int>> {
  var groups = List.filled(3, List<Int>())
  for case in cases { groups[@rng.below(3)].push(case) }
  groups.filter(group => not group.is_empty())
}

// Unlike `partition`, this never keeps all the cases together.
fn Generator.split(edit self) -> List<List<Int>> {
  loop {
    groups = @partition([0, 1, 2])
    if groups.size > 1 { return groups }
  }
}

// Picks one of the first `count` signals, and seldom one that the body may not use.
fn Generator.signal(edit self, body: Int, count: Int, clock: Conditions? = none) -> Int? {
  var choices = numbers(count)
  @rng.shuffle(edit choices)
  slips = @rng.chance(0.02)
  choices.first_where(signal => {
    (clock is none or clock == @made.clock_of(signal, body))
      and (slips or @made.may_use(signal, body))
  })
}

// An odd signal goes to one arm. An even one goes to several, and in an inner switch to all.
fn Generator.switch(edit self, parent: Int, signals: [Int]) {
  signal = @signal(parent, if @rng.chance(0.5) { 2 } else { signals[0] }) else 0
  outer = @made.around(parent).filter_map(body => @made.bodies[body].test)
  groups = @partition(outer.first_where(test => test.signal == signal)?.cases else numbers(3))

  var shares = List.filled(groups.size, List<Int>())
  for each in signals {
    chosen = @rng.below(groups.size)
    for at in 0..groups.size {
      if at == chosen or (each % 2 == 0 and (parent > 0 or @rng.chance(0.7))) {
        shares[at].push(each)
      }
    }
  }

  switch = @made.bodies.size
  for at, cases in groups {
    @made.bodies.push(Body { parent, switch, test: Test { signal, cases } })
    @lay_out(@made.bodies.size - 1, shares[at])
  }
}

// Gives each signal its equations in a body. Their terms only settle their clocks, for now.
fn Generator.lay_out(edit self, body: Int, signals: [Int]) {
  signal = signals.first() else return
  var count = 1
  if @made.around(body).size < 4 and @rng.chance(0.5) {
    count += @rng.below(min(signals.size, 4))
    @switch(body, signals[..count])
  } else {
    var term = Term.literal(:mode, 0)
    if (body == 0 or signal % 2 == 1) and @rng.chance(0.4) {
      tested = @signal(body, signal) else 0
      term = :sample(term, Test { signal: tested, cases: @split()[0] })
    }

    @made.equations.push(Equation { signal, body, term })
  }

  @lay_out(body, signals[count..])
}

const input_count = 4
const signal_count = 10

// It seldom names a signal that the body may not.
fn Generator.last(edit self, body: Int, clock: [Test], count: Int, depth: Int) -> Term {
  slips = @rng.chance(0.02)
  choices = numbers(signal_count).filter(signal => slips or @made.may_recall(signal, body))
  signal = choices[@rng.below(choices.size)]
  :last(
    signal,
    if depth > 0 and @rng.chance(0.5) { [@term(body, clock, count, depth - 1)] } else { [] },
  )
}

// The term mostly reads the first `count` signals, which closes no cycle.
fn Generator.term(edit self, body: Int, clock: [Test], count: Int, depth: Int) -> Term {
  if @with_last and @rng.chance(0.25) { return @last(body, clock, count, depth) }
  match if depth > 0 { @rng.below(10) } else { 9 } {
    0 => return :apply(:equal, List.filled_by(2, _ => @term(body, clock, count, depth - 1)))
    1 => return :previous(@term(body, clock, signal_count, 0))
    2..=4 => return :initialize(:literal(:mode, 0), @term(body, clock, count, depth - 1))
    5 | 6 if clock.size > @made.body_clock(body).size =>
      return :sample(@term(body, clock[..clock.size - 1], count, depth - 1), clock[clock.size - 1])
    7 => if @signal(body, count, copy clock) is some(signal) {
      return :merge(signal, @split().map(cases => {
        test = Test { signal, cases }
        Arm { test, term: @term(body, copy clock + [test], count, depth - 1) }
      }))
    }
    else => {}
  }

  among = if @rng.chance(0.03) { signal_count } else { count }
  signal = @signal(body, among, copy clock) else return :literal(:mode, 0)
  :signal(signal)
}

// The block's names, types and cases are right. It may have any other fault.
pub fn generate(seed: Int, with_last: Bool = false) -> Controller {
  var generator = Generator { rng: random.new(seed), with_last }
  for input in 0..input_count {
    test = Test { signal: generator.rng.below(max(input, 1)), cases: generator.split()[0] }
    generator.made.inputs.push(if input >= 2 { test } else { none })
  }

  defined = numbers(signal_count).filter(signal => signal >= input_count)
  generator.lay_out(0, defined)
  for at, equation in copy generator.made.equations {
    Equation { signal, body, term } = equation
    generator.made.equations[at].term = if term is :sample(_, test) {
      :sample(generator.term(body, generator.made.clock_of(test.signal, body), signal, 2), test)
    } else {
      generator.term(body, generator.made.body_clock(body), signal, 2)
    }
  }

  for signal in defined {
    fits = generator.made.reaches(signal, 0)
      and generator.made.clock_of(signal, 0).all(test => generator.made.is_port(test.signal))
    if generator.rng.chance(if fits { 0.4 } else { 0.02 }) { generator.made.outputs.push(signal) }
  }

  generator.made
}
