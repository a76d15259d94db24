// `pre x` has no value on the first tick of its clock. No output or condition may need it then.
part history_lemmas

import ./flow { Route, end_of, is_output, start_of }
import ./gaps {
  Level, Trail, at_most, carries_value, is_trail, last_route, need_along, need_on_entry,
  no_condition_reads_a_gap, no_output_reads_a_gap, reads_a_gap,
}
import ./needs { Link, Need, Passage, Reach, Seed }
import ./network { Block, Call, Clock, NodeId, Op, Port, Program }
import ./problems { Label, Problem }
import ./recall
import ./routes { asks, cover_block, has_reached, is_settled, level_of }

// What a block needs of its inputs: for each output, a link to each input that it depends on, and
// for each input, what the block's conditions need of it.
pub data Summary { outputs: List<List<Link>>, conditions: List<Need?> }

// Whether some links ask of each input all that the routes from an output need of it.
spec fn cover_output(links: [Link], program: Program, block: Block, output: Int) -> Bool {
  every route: Route, level: Level {
    if carries_value(program, block, route)
        and start_of(route) == output
        and end_of(route) < block.input_count {
      asks(links, level, end_of(route), need_along(program, block, route, level))
    }
  }
}

// Whether each input is asked for all that the conditions need of it.
spec fn cover_conditions(asked: [Need?], program: Program, block: Block) -> Bool {
  every trail: Trail {
    if is_trail(program, block, trail) and end_of(last_route(trail)) < block.input_count {
      asked.get(end_of(last_route(trail))) is some(some(need))
        and at_most(
          need_along(program, block, last_route(trail), need_on_entry(program, block, trail)),
          level_of(need),
        )
    }
  }
}

pub spec fn is_true(program: Program, block: Block, summary: Summary) -> Bool {
  cover_conditions(summary.conditions, program, block) and every at, links in summary.outputs {
    cover_output(links, program, block, block.input_count + at)
  }
}

pub spec fn are_true(program: Program, callees: Map<Size, Summary>) -> Bool {
  every id, summary in callees {
    program.blocks.get(id) is some(block) and is_true(program, block, summary)
  }
}

// Leads from a call's result to the arguments that it depends on.
fn links_through(
  program: Program,
  block: Block,
  source: NodeId,
  output: Size,
  callees: Map<Size, Summary>,
) -> List<Link> {
  proved require are_true(program, callees)
  claim routes.cover_arguments(result, program, block, :result(source, output))

  call = block.call_at(source)
  inner = callees[call.block].outputs[output]
  inner.map(link => Link { ..link, operand: call.arguments[link.operand] })
}

fn links_of(program: Program, block: Block, id: NodeId, callees: Map<Size, Summary>) -> List<Link> {
  proved require are_true(program, callees)
  claim routes.cover_operands(result, block.nodes[id].op)
  claim routes.cover_arguments(result, program, block, block.nodes[id].op)

  match block.nodes[id].op {
    // Any value may be the one that's read on the next tick, even the first.
    :previous(operand) | :last(operand, none) => [
      Link { operand, passage: needs.fixed(:every_tick) },
    ]
    :last(value, some(start)) => [
      Link { operand: value, passage: needs.fixed(:every_tick) },
      Link { operand: start, passage: needs.unchanged },
    ]
    :initialize(first, rest) => [
      Link { operand: first, passage: needs.unchanged },
      Link { operand: rest, passage: needs.fixed(:after_first(0)) },
    ]
    :sample(operand, _, _) => [Link { operand, passage: Passage { shift: -1 } }]
    :merge(_, arms) | :join(_, arms, none) =>
      arms.map(arm => Link { operand: arm.value, passage: Passage { shift: 1 } })
    // A signal that one arm defines keeps that arm's clock, and so its first tick.
    :join(_, arms, some(only)) => {
      least = Need.after_first(if arms.all(arm => arm.condition == only) { 0 } else { 1 })
      arms.map(arm => Link { operand: arm.value, passage: Passage { least, shift: 0 } })
    }
    :result(source, output) => links_through(program, block, source, output, callees)
    :switch(_, _) | :call(_) => []
    :input | :constant(_) | :defined(_) | :view(_, _) | :mention(_) | :apply(_, _) =>
      block.nodes[id].op.operands().map(operand => Link { operand, passage: needs.unchanged })
  }
}

fn links_in(program: Program, block: Block, callees: Map<Size, Summary>) -> List<List<Link>> {
  proved require are_true(program, callees)
  claim cover_block(result, program, block)

  List.filled_by(block.nodes.size, id => links_of(program, block, id, callees))
}

fn seed(node: NodeId, need: Need, sink: NodeId) -> Seed {
  Seed { node, reach: Reach { passage: needs.fixed(need), sink } }
}

// A condition decides which signals exist, so it's needed even where they aren't.
fn condition_seeds(program: Program, block: Block, callees: Map<Size, Summary>) -> List<Seed> {
  proved require are_true(program, callees)
  claim seed_trails(result, program, block)

  var seeds = List<Seed>()
  for port in block.ports {
    some(:when(condition)) = port.clock else continue
    seeds.push(seed(condition.signal, :every_tick, condition.signal))
  }

  for id, node in block.nodes {
    invariant seed_ports(seeds, block.ports)
    invariant every done in block.nodes[..id] { seed_node(seeds, callees, done.op) }

    add_seeds(edit seeds, id, node.op, callees)
  }

  prove every trail: Trail {
    if is_trail(program, block, trail) {
      has_seed(seeds, start_of(last_route(trail)), need_on_entry(program, block, trail))
    }
  }

  seeds
}

fn add_seeds(edit seeds: List<Seed>, id: NodeId, op: Op, callees: Map<Size, Summary>) {
  claim seed_node(seeds, callees, op)
  claim every node: NodeId, needed: Level {
    if has_seed(old seeds, node, needed) { has_seed(seeds, node, needed) }
  }

  if op is :sample(_, test, _) | :merge(test, _) | :switch(test, _) {
    seeds.push(seed(test, :every_tick, test))
  }

  :call(call) = op else return
  asked = callees[call.block].conditions
  for input, need in asked {
    invariant seed_inputs(seeds, call, asked[..input])

    if need is some(known) { seeds.push(seed(call.arguments[input], known, id)) }
  }
}

fn spoiler_label(program: Program, block: Block, spoiler: NodeId) -> Label {
  node = block.nodes[spoiler]
  text: Text = match node.op {
    :merge(_, _) | :join(_, _, _) =>
      "that arm may first be chosen on a later tick, which a `->` outside doesn't cover"
    :result(source, _) => "`{program.blocks[block.call_at(source).block].name.text}` can pass the gap on to a later tick"
    else => "this delays the gap to a later tick, which a `->` outside doesn't cover"
  }

  Label { span: node.span, text }
}

fn gap_and_remedy(block: Block, delay: NodeId) -> (Text, Text) {
  if block.nodes[delay].op is :last(value, _) and block.nodes[value].op is :mention(signal) {
    name = block.signals[signal].name
    return (
      "has no value until `{name}` has existed",
      "give this `last` a start, as in `last(x, 0)`",
    )
  }

  ("has no value on its first tick", "give this `pre` a first value, as in `(0 -> pre x)`")
}

fn explain(program: Program, block: Block, delay: NodeId, reach: Reach) -> Problem {
  sink = block.nodes[reach.sink]
  user = match sink.op {
    :mention(signal) => "the condition `{block.signals[signal].name}`"
    :call(call) => "a condition in `{program.blocks[call.block].name.text}`"
    else => "the output `{block.signals[reach.sink].name}`"
  }

  span = block.nodes[delay].span
  (text, help) = gap_and_remedy(block, delay)
  var labels: List<Label> = [Label { span, text }]
  if reach.includes_first_tick() and reach.spoiler is some(spoiler) {
    labels.push(spoiler_label(program, block, spoiler))
  }

  labels.push(Label { span: sink.span, text: "{user} depends on it" })
  Problem {
    kind: :history,
    span,
    message: "{user} depends on a previous value that doesn't exist yet",
    labels,
    help,
  }
}

// The block's clocks have to agree. This reports each `pre` or `last` that may be needed before it
// has a value.
pub fn check_history(
  program: Program,
  block: Block,
  clocks: [Clock],
  callees: Map<Size, Summary>,
  edit found: List<Problem>,
) {
  proved require are_true(program, callees)
  claim found.size >= old found.size
  claim if found.size == old found.size { no_output_reads_a_gap(program, block) }
  claim if found.size == old found.size { no_condition_reads_a_gap(program, block) }
  claim if found.size == old found.size { gaps.nothing_recalls_too_early(program, block, clocks) }

  var seeds = condition_seeds(program, block, callees)
  spec of_conditions = seeds
  for output in block.input_count..block.ports.size {
    invariant every done in block.input_count..output { seeds.has(seed(done, :every_tick, done)) }

    seeds.push(seed(output, :every_tick, output))
  }

  links = links_in(program, block, callees)
  reached = needs.spread(block, links, seeds)
  for id, reach in reached {
    if block.nodes[id].op is :previous(_) and reach.includes_first_tick() {
      found.push(explain(program, block, id, reach))
    }
  }

  search = recall.Search { block, clocks, links, seeds, reached }
  for (id, reach) in search.early_lasts() { found.push(explain(program, block, id, reach)) }

  prove if found.size == old found.size {
    gaps.nothing_recalls_too_early(program, block, clocks)
  } by {
    no_early_last_is_missed(program, search, of_conditions)
  }

  prove if found.size == old found.size { no_output_reads_a_gap(program, block) } by {
    no_gap_is_reached(program, block, links, reached)
  }

  prove if found.size == old found.size { no_condition_reads_a_gap(program, block) } by {
    prove every trail: Trail {
      if is_trail(program, block, trail) {
        not reads_a_gap(program, block, last_route(trail), need_on_entry(program, block, trail))
      }
    } by {
      no_trail_is_missed(program, block, links, of_conditions, reached, trail)
    }
  }
}

// Leads from an output straight to the inputs that it depends on.
fn links_to_inputs(
  program: Program,
  block: Block,
  links: [List<Link>],
  output: NodeId,
) -> List<Link> {
  proved require cover_block(links, program, block)
  claim cover_output(result, program, block, output)

  start = Seed { node: output, reach: Reach { passage: needs.unchanged, sink: output } }
  reached = needs.spread(block, links, [start])
  found = reached.filter_map((operand, reach) => {
    if operand < block.input_count { Link { operand, passage: reach.passage } } else { none }
  })

  prove every route: Route, level: Level {
    if carries_value(program, block, route)
        and start_of(route) == output
        and end_of(route) < block.input_count {
      asks(found, level, end_of(route), need_along(program, block, route, level))
    }
  } by {
    routes.no_route_is_missed(program, block, links, reached, level, route, level)
  }

  found
}

fn needs_of_conditions(
  program: Program,
  block: Block,
  links: [List<Link>],
  callees: Map<Size, Summary>,
) -> List<Need?> {
  proved require are_true(program, callees) and cover_block(links, program, block)
  claim cover_conditions(result, program, block)

  seeds = condition_seeds(program, block, callees)
  reached = needs.spread(block, links, seeds)
  prove every trail: Trail {
    if is_trail(program, block, trail) {
      has_reached(
        reached,
        none,
        end_of(last_route(trail)),
        need_along(program, block, last_route(trail), need_on_entry(program, block, trail)),
      )
    }
  } by {
    no_trail_is_missed(program, block, links, seeds, reached, trail)
  }

  List<Need?>.filled_by(block.input_count, input => reached.get(input)?.passage.least)
}

pub fn summarize(program: Program, block: Block, callees: Map<Size, Summary>) -> Summary {
  proved require are_true(program, callees)
  claim is_true(program, block, result)

  links = links_in(program, block, callees)
  outputs = List.filled_by(block.ports.size - block.input_count, output => {
    links_to_inputs(program, block, links, block.input_count + output)
  })

  Summary { outputs, conditions: needs_of_conditions(program, block, links, callees) }
}
