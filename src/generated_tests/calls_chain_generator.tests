// Lists all the short ways from a `pre` to an output. Random programs seldom have a gap under two
// merges, or two routes through one block, and those are where first values are hard to get right.
import ./calls_generator { Block, Call, Role, Signal }
import ./terms { Arm, Term, Test, some_case }

// `cover` is `A -> x`, and `decide` uses x as the condition of a merge.
pub type Step = delay | cover | sample | merge | decide

// A level counts the samplings from a block's own clock.
pub const deepest = 3

pub fn level_after(start: Int, steps: [Step]) -> Int {
  start + steps.count(step => step is :sample) - steps.count(step => step is :merge)
}

// All the chains of up to `limit` steps that can begin at a level.
pub fn chains_from(level: Int, limit: Int) -> List<List<Step>> {
  var all: List<List<Step>> = [[]]
  if limit == 0 { return all }
  for step in Step.all {
    next = level_after(level, [step])
    if next < 0 or next > deepest { continue }
    for rest in chains_from(next, limit - 1) { all.push(List.filled(1, step) + rest) }
  }

  all
}

// The block's conditions are the signals from `first_condition` on, each sampled on the one before.
type Builder { first_condition: Int, block: Block = Block { port_count: 0 } }

fn Builder.test(self, level: Int) -> Test { Test { signal: @first_condition + level, cases: [0] } }

fn Builder.add(edit self, role: Role, level: Int, take term: Term? = none) -> Int {
  clock: Test? = if level == 0 { none } else { @test(level - 1) }
  is_port = role is :input | :output
  if is_port { @block.port_count += 1 }
  @block.signals.push(Signal { role, clock, is_declared: is_port, term })
  @block.signals.size - 1
}

fn merged(signal: Int, if_first_case: Term) -> Term {
  :merge(signal, [
    Arm { test: Test { signal, cases: [0] }, term: if_first_case },
    Arm { test: Test { signal, cases: [1, 2] }, term: some_case },
  ])
}

fn Builder.follow(edit self, start: Int, start_level: Int, steps: [Step]) -> Term {
  var term = Term.signal(start)
  for at, step in steps {
    level = level_after(start_level, steps[..at])
    term = match step {
      :delay => :previous(term)
      :cover => :initialize(some_case, term)
      :sample => :sample(term, @test(level))
      :merge => merged(@test(level - 1).signal, term)
      :decide => merged(@add(:local, level, term), some_case)
    }
  }

  term
}

// A block whose output reads its input, which is at `level`, by each of the routes. They have to
// end at one level.
pub fn block_of(level: Int, routes: [List<Step>]) -> Block {
  var builder = Builder { first_condition: 0 }
  for at in 0..deepest { _ = builder.add(:input, at) }
  input = builder.add(:input, level)
  output = builder.add(:output, level_after(level, routes[0]))
  var term = builder.follow(input, level, routes[0])
  for route in routes[1..] {
    test = Term.apply(:equal, [builder.follow(input, level, route), some_case])
    term = :apply(:choose, [test, term, some_case])
  }

  builder.block.signals[output].term = term
  builder.block
}

// A call that runs at the level `base`. Its argument is a `pre` that's then sampled `samples`
// times, and its result is merged `merges` times, and then perhaps covered.
pub data Context { base: Int, samples: Int, merges: Int, is_covered: Bool }

pub fn contexts_for(input_level: Int, output_level: Int) -> List<Context> {
  var all = List<Context>()
  for base in 0..=1 {
    for samples in 0..=base + input_level {
      all.push(Context { base, samples, merges: 0, is_covered: false })
      for merges in 0..=base + output_level {
        all.push(Context { base, samples, merges, is_covered: true })
      }
    }
  }

  all
}

// Calls the program's first block, which comes from `block_of` and has these levels.
pub fn caller_of(input_level: Int, output_level: Int, context: Context) -> Block {
  argument_level = context.base + input_level
  result_level = context.base + output_level
  var builder = Builder { first_condition: 2 }
  input = builder.add(:input, argument_level - context.samples)
  output = builder.add(:output, result_level - context.merges)
  for at in 0..context.base + deepest { _ = builder.add(:input, at) }
  builder.block.calls.push(Call { callee: 0, first: builder.first_condition + context.base })

  before = List.filled(1, Step.delay) + List.filled(context.samples, Step.sample)
  argument = builder.follow(input, argument_level - context.samples, before)
  _ = builder.add(:local, argument_level, argument)
  returned = builder.add(:call_result, result_level)
  var after = List.filled(context.merges, Step.merge)
  if context.is_covered { after.push(:cover) }
  term = builder.follow(returned, result_level, after)
  builder.block.signals[output].term = term
  builder.block
}
