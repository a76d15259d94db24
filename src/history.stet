// `pre x` has no value on the first tick of its clock, and `last(x)` has none until `x` has
// existed. No output or condition may need either of them before it has a value.
part history_lemmas

import ./clock_tree { ClockTree }
import ./flow { Route, end_of, is_output, op_at, start_of }
import ./gap_search {
  Link, Need, Passage, Reach, Search, Seed, after_first, cover_block, has_reached,
}
import ./gaps { Trail, carries_value, is_trail, last_route }
import ./network { Block, Call, CalleeClocks, Clock, NodeId, Op, Port, Program }
import ./ports
import ./presence
import ./problems { Label, Problem }
import ./recall
import ./runs { Checked, Run, tick_along, tick_along_trail }

// What a block needs of its inputs: for each output, a link to each input that it depends on, and
// for each input, what the block's conditions need of it. The needs come from `ports.for_callers`.
pub data Summary { outputs: List<List<Link>>, conditions: List<Need> }

// Whether some links ask for each input on all the ticks when the routes from an output read it.
spec fn cover_output(links: [Link], program: Program, block: Block, run: Run, output: Int) -> Bool {
  every route: Route, now: Int {
    if carries_value(program, block, route)
        and start_of(route) == output
        and end_of(route) < block.input_count
        and tick_along(program, block, run, route, now) is some(read_on) {
      any link in links {
        link.operand == end_of(route)
          and (ports.is_asked(block.input_count, run, link.passage.least, read_on)
            or (link.passage.is_open and read_on == now))
      }
    }
  }
}

// Whether each input is asked for on all the ticks when the conditions read it.
spec fn cover_conditions(asked: [Need], program: Program, block: Block, run: Run) -> Bool {
  every trail: Trail, now: Int {
    if is_trail(program, block, trail)
        and end_of(last_route(trail)) < block.input_count
        and tick_along_trail(program, block, run, trail, now) is some(read_on) {
      asked.get(end_of(last_route(trail))) is some(need)
        and ports.is_asked(block.input_count, run, need, read_on)
    }
  }
}

pub spec fn is_true(program: Program, block: Block, run: Run, summary: Summary) -> Bool {
  cover_conditions(summary.conditions, program, block, run) and every at, links in summary.outputs {
    cover_output(links, program, block, run, block.input_count + at)
  }
}

pub spec fn are_true(program: Program, clocks: CalleeClocks, callees: Map<Size, Summary>) -> Bool {
  every checked: Checked, block: Block, run: Run {
    if runs.builds_on(checked, program, clocks)
        and runs.is_run(checked, block, run)
        and callees.get(run.signature.block) is some(summary) {
      is_true(program, block, run, summary)
    }
  }
}

// Leads from a call's result to the arguments that it depends on.
fn links_through(
  program: Program,
  tree: ClockTree,
  source: NodeId,
  output: Size,
  callees: Map<Size, Summary>,
) -> List<Link> {
  claim every run: Run {
    if fits(program, tree.block, tree.clocks, callees, run) {
      gap_search.cover_arguments(result, program, tree, run, :result(source, output))
    }
  }

  call = tree.block.call_at(source)
  inner = callees[call.block].outputs[output]
  links = inner.map(link => Link {
    operand: call.arguments[link.operand],
    passage: Passage {
      ..link.passage,
      least: ports.at_call(tree, source, call, link.passage.least),
    },
  })

  prove every run: Run {
    if fits(program, tree.block, tree.clocks, callees, run) {
      gap_search.cover_arguments(links, program, tree, run, :result(source, output))
    }
  } by {
    summaries_cover_arguments(program, tree, callees, run, source, call, output, inner, links)
  }

  links
}

fn links_of(
  program: Program,
  tree: ClockTree,
  id: NodeId,
  callees: Map<Size, Summary>,
) -> List<Link> {
  claim every run: Run {
    if fits(program, tree.block, tree.clocks, callees, run) {
      gap_search.cover_operands(result, tree, run, id, tree.block.nodes[id].op)
        and gap_search.cover_arguments(result, program, tree, run, tree.block.nodes[id].op)
    }
  }

  op = tree.block.nodes[id].op
  match op {
    // Any value may be the one that's read on the next tick, even the first.
    :previous(operand) | :last(operand, none) => [
      Link { operand, passage: gap_search.fixed(:every_tick) },
    ]
    :last(value, some(start)) => [
      Link { operand: value, passage: gap_search.fixed(:every_tick) },
      Link { operand: start },
    ]
    :initialize(first, rest) => [
      Link { operand: first },
      Link { operand: rest, passage: gap_search.fixed(after_first(id)) },
    ]
    // A `->` that reads a faster signal only covers that signal's first tick.
    :sample(operand, _, _) | :view(operand) => [
      Link { operand, passage: Passage { least: after_first(operand) } },
    ]
    :merge(_, arms) | :join(_, arms, _) => arms.map(arm => Link { operand: arm.value })
    :result(source, output) => links_through(program, tree, source, output, callees)
    :switch(_, _) | :call(_) => []
    :input | :constant(_) | :defined(_) | :mention(_) | :apply(_, _) =>
      op.operands().map(operand => Link { operand })
  }
}

fn links_in(program: Program, tree: ClockTree, callees: Map<Size, Summary>) -> List<List<Link>> {
  claim every run: Run {
    if fits(program, tree.block, tree.clocks, callees, run) {
      cover_block(result, program, tree, run)
    }
  }

  List.filled_by(tree.block.nodes.size, id => links_of(program, tree, id, callees))
}

fn seed(node: NodeId, take need: Need, sink: NodeId) -> Seed {
  Seed { node, reach: Reach { passage: gap_search.fixed(need), sink } }
}

// A condition decides which signals exist, so it's needed even where they aren't.
fn condition_seeds(tree: ClockTree, callees: Map<Size, Summary>) -> List<Seed> {
  claim seed_conditions(result, tree, callees)

  var seeds = List<Seed>()
  for port in tree.block.ports {
    some(:when(condition)) = port.clock else continue
    seeds.push(seed(condition.signal, :every_tick, condition.signal))
  }

  for id, node in tree.block.nodes {
    invariant seed_ports(seeds, tree.block.ports)
    invariant every done in 0..id {
      seed_node(seeds, tree, callees, done, tree.block.nodes[done].op)
    }

    add_seeds(edit seeds, tree, id, node.op, callees)
  }

  seeds
}

fn add_seeds(
  edit seeds: List<Seed>,
  tree: ClockTree,
  id: NodeId,
  op: Op,
  callees: Map<Size, Summary>,
) {
  claim seed_node(seeds, tree, callees, id, op)
  claim (old seeds).is_prefix_of(seeds)

  if op is :sample(_, test, _) | :merge(test, _) | :switch(test, _) {
    seeds.push(seed(test, :every_tick, test))
  }

  :call(call) = op else return
  asked = callees[call.block].conditions
  for input, need in asked {
    invariant seed_inputs(seeds, tree, id, call, asked[..input])

    if need is :no_tick { continue }
    seeds.push(seed(call.arguments[input], ports.at_call(tree, id, call, need), id))
  }
}

fn spoiler_label(program: Program, block: Block, spoiler: NodeId) -> Label {
  node = block.nodes[spoiler]
  text: Text = match node.op {
    :merge(_, _) | :join(_, _, _) =>
      "that arm may first be chosen on a later tick, which a `->` outside doesn't cover"
    :result(source, _) => "`{program.blocks[block.call_at(source).block].name.text}` can pass the gap on to a later tick"
    else => "this delays the gap to a later tick, which a `->` outside doesn't cover"
  }

  Label { span: node.span, text }
}

fn gap_and_remedy(block: Block, delay: NodeId) -> (Text, Text) {
  if block.nodes[delay].op is :last(value, _) and block.nodes[value].op is :mention(signal) {
    name = block.signals[signal].name
    return (
      "has no value until `{name}` has existed",
      "give this `last` a start, as in `last(x, 0)`",
    )
  }

  ("has no value on its first tick", "give this `pre` a first value, as in `(0 -> pre x)`")
}

fn explain(program: Program, tree: ClockTree, delay: NodeId, reach: Reach) -> Problem {
  block = tree.block
  sink = block.nodes[reach.sink]
  user = match sink.op {
    :mention(signal) => "the condition `{block.signals[signal].name}`"
    :call(call) => "a condition in `{program.blocks[call.block].name.text}`"
    else => "the output `{block.signals[reach.sink].name}`"
  }

  span = block.nodes[delay].span
  (text, help) = gap_and_remedy(block, delay)
  var labels: List<Label> = [Label { span, text }]
  if not reach.passage.least.waits_for(tree, delay) and reach.spoiler is some(spoiler) {
    labels.push(spoiler_label(program, block, spoiler))
  }

  labels.push(Label { span: sink.span, text: "{user} depends on it" })
  Problem {
    kind: :history,
    span,
    message: "{user} depends on a previous value that doesn't exist yet",
    labels,
    help,
  }
}

// Returns each `pre` that may be needed on its first tick.
fn early_pres(search: Search) -> List<(NodeId, Reach)> {
  claim if result.is_empty() { has_safe_pres(search) }

  search.reached.filter_map((id, reach) => {
    is_early = search.tree.block.nodes[id].op is :previous(_)
      and not reach.passage.least.waits_for(search.tree, id)
    if is_early { (id, reach.culprit(search.tree, id)) } else { none }
  })
}

// The block's clocks have to agree. This reports each `pre` or `last` that may be needed before it
// has a value.
pub fn check_history(
  program: Program,
  tree: ClockTree,
  callees: Map<Size, Summary>,
  edit found: List<Problem>,
) {
  claim found.size >= old found.size
  claim every run: Run {
    if found.size == old found.size and fits(program, tree.block, tree.clocks, callees, run) {
      runs.takes_no_missing_value(program, tree.block, run)
    }
  }

  block = tree.block
  var seeds = condition_seeds(tree, callees)
  spec of_conditions = seeds
  for output in block.input_count..block.ports.size {
    invariant every done in block.input_count..output { seeds.has(seed(done, :every_tick, done)) }

    seeds.push(seed(output, :every_tick, output))
  }

  links = links_in(program, tree, callees)
  reached = gap_search.spread(tree, links, seeds)
  search = Search { tree, links, seeds, reached }
  early = early_pres(search) + recall.early_lasts(search)
  found.append(early.map(((id, reach)) => explain(program, tree, id, reach)))

  prove every run: Run {
    if early.is_empty() and fits(program, block, tree.clocks, callees, run) {
      runs.takes_no_missing_value(program, block, run)
    }
  } by {
    no_gap_is_missed(program, search, callees, of_conditions, run)
  }
}

// Leads from an output straight to the inputs that it depends on.
fn links_to_inputs(
  program: Program,
  tree: ClockTree,
  links: [List<Link>],
  output: NodeId,
) -> List<Link> {
  claim every run: Run {
    if run.signature.clocks == tree.clocks and cover_block(links, program, tree, run) {
      cover_output(result, program, tree.block, run, output)
    }
  }

  start = Reach { passage: Passage { least: after_first(output) }, sink: output }
  reached = gap_search.spread(tree, links, [Seed { node: output, reach: start }])
  found = reached.filter_map((operand, reach) => {
    if operand >= tree.block.input_count { return none }
    least = ports.for_callers(tree, operand, reach.passage.least)
    Link { operand, passage: Passage { ..reach.passage, least } }
  })

  prove every run: Run, route: Route, now: Int {
    if cover_block(links, program, tree, run)
        and carries_value(program, tree.block, route)
        and start_of(route) == output {
      has_reached(
        tree,
        run,
        reached,
        now,
        end_of(route),
        tick_along(program, tree.block, run, route, now),
      )
    }
  } by {
    gap_search.no_route_is_missed(program, tree, run, links, reached, now, route, now)
  }

  found
}

fn needs_of_conditions(
  program: Program,
  tree: ClockTree,
  links: [List<Link>],
  callees: Map<Size, Summary>,
) -> List<Need> {
  claim every run: Run {
    if fits(program, tree.block, tree.clocks, callees, run)
        and cover_block(links, program, tree, run) {
      cover_conditions(result, program, tree.block, run)
    }
  }

  seeds = condition_seeds(tree, callees)
  reached = gap_search.spread(tree, links, seeds)
  prove every run: Run, trail: Trail, now: Int {
    if fits(program, tree.block, tree.clocks, callees, run)
        and cover_block(links, program, tree, run)
        and is_trail(program, tree.block, trail) {
      has_reached(
        tree,
        run,
        reached,
        none,
        end_of(last_route(trail)),
        tick_along_trail(program, tree.block, run, trail, now),
      )
    }
  } by {
    trails_begin_at_seeds(program, tree, callees, seeds, run, trail, now)
    if tick_on_entry(program, tree.block, run, trail, now) is some(first) {
      gap_search.no_route_is_missed(
        program,
        tree,
        run,
        links,
        reached,
        none,
        last_route(trail),
        first,
      )
    }
  }

  List<Need>.filled_by(tree.block.input_count, input => {
    ports.for_callers(tree, input, reached.get(input)?.passage.least else :no_tick)
  })
}

pub fn summarize(program: Program, tree: ClockTree, callees: Map<Size, Summary>) -> Summary {
  claim every run: Run {
    if fits(program, tree.block, tree.clocks, callees, run) {
      is_true(program, tree.block, run, result)
    }
  }

  block = tree.block
  links = links_in(program, tree, callees)
  outputs = List.filled_by(block.ports.size - block.input_count, output => {
    links_to_inputs(program, tree, links, block.input_count + output)
  })

  Summary { outputs, conditions: needs_of_conditions(program, tree, links, callees) }
}
