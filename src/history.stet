// `pre x` has no value on the first tick of its clock. No output or condition may need it then.
import ./needs { Link, Need, Passage, Reach, Seed }
import ./network { Block, NodeId, Program }
import ./problems { Label, Problem }
import ./routes { end_of, is_route, need_along }

// What a block needs of its inputs: for each output, a link to each input that it depends on, and
// for each input, what the block's conditions need of it.
pub data Summary { outputs: List<List<Link>>, conditions: List<Need?> }

fn links_of(block: Block, id: NodeId, callees: Map<Size, Summary>) -> List<Link> {
  match block.nodes[id].op {
    // Any value may be the one that's read on the next tick, even the first.
    :previous(operand) => [Link { operand, passage: needs.fixed(:every_tick) }]
    :initialize(first, rest) => [
      Link { operand: first, passage: needs.unchanged },
      Link { operand: rest, passage: needs.fixed(:after_first(0)) },
    ]
    :sample(operand, _, _) => [Link { operand, passage: Passage { shift: -1 } }]
    :merge(_, arms) => arms.map(arm => Link { operand: arm.value, passage: Passage { shift: 1 } })
    :result(source, output) => {
      call = block.call_at(source)
      callees[call.block].outputs[output].map(link => Link {
        ..link,
        operand: call.arguments[link.operand],
      })
    }
    :call(_) => []
    :input | :constant(_) | :defined(_) | :mention(_) | :apply(_, _) =>
      block.nodes[id].op.operands().map(operand => Link { operand, passage: needs.unchanged })
  }
}

pub fn links_in(block: Block, callees: Map<Size, Summary>) -> List<List<Link>> {
  List.filled_by(block.nodes.size, id => links_of(block, id, callees))
}

fn seed(node: NodeId, need: Need, sink: NodeId) -> Seed {
  Seed { node, reach: Reach { passage: needs.fixed(need), sink } }
}

// A condition decides which signals exist, so it's needed even where they aren't.
fn condition_seeds(block: Block, callees: Map<Size, Summary>) -> List<Seed> {
  var seeds = List<Seed>()
  for port in block.ports {
    some(:when(condition)) = port.clock else continue
    seeds.push(seed(condition.signal, :every_tick, condition.signal))
  }

  for id, node in block.nodes {
    if node.op is :sample(_, test, _) | :merge(test, _) {
      seeds.push(seed(test, :every_tick, test))
    }

    :call(call) = node.op else continue
    for input, need in callees[call.block].conditions {
      if need is some(known) { seeds.push(seed(call.arguments[input], known, id)) }
    }
  }

  seeds
}

fn spoiler_label(program: Program, block: Block, spoiler: NodeId) -> Label {
  node = block.nodes[spoiler]
  text: Text = match node.op {
    :merge(_, _) =>
      "that arm may first be chosen on a later tick, which a `->` outside doesn't cover"
    :result(source, _) => "`{program.blocks[block.call_at(source).block].name.text}` can pass the gap on to a later tick"
    else => "this delays the gap to a later tick, which a `->` outside doesn't cover"
  }

  Label { span: node.span, text }
}

fn explain(program: Program, block: Block, previous: NodeId, reach: Reach) -> Problem {
  sink = block.nodes[reach.sink]
  user = match sink.op {
    :mention(signal) => "the condition `{block.signals[signal].text}`"
    :call(call) => "a condition in `{program.blocks[call.block].name.text}`"
    else => "the output `{block.signals[reach.sink].text}`"
  }

  span = block.nodes[previous].span
  var labels: List<Label> = [Label { span, text: "has no value on its first tick" }]
  if reach.spoiler is some(spoiler) { labels.push(spoiler_label(program, block, spoiler)) }
  labels.push(Label { span: sink.span, text: "{user} depends on it" })
  Problem {
    kind: :history,
    span,
    message: "{user} depends on a previous value that doesn't exist yet",
    labels,
    help: "give this `pre` a first value, as in `(0 -> pre x)`",
  }
}

// Whether a route from `start` ends at a `pre`, and needs it on its first tick.
spec fn reads_a_gap(block: Block, links: [List<Link>], start: NodeId, route: [Link]) -> Bool {
  is_route(links, start, route)
    and block.nodes.get(end_of(start, route))?.op is some(:previous(_))
    and not routes.at_most(need_along(route, none), 0)
}

pub spec fn no_output_reads_a_gap(block: Block, links: [List<Link>]) -> Bool {
  every output in block.input_count..block.ports.size {
    every route: List<Link> { not reads_a_gap(block, links, output, route) }
  }
}

proof fn no_gap_is_reached(block: Block, links: [List<Link>], reached: Map<NodeId, Reach>) {
  require every node: NodeId { routes.is_settled(links, reached, node) }
  require every output in block.input_count..block.ports.size {
    reached.get(output) is some(reach) and reach.passage.least is :every_tick
  }

  require every id, reach in reached {
    block.nodes.get(id)?.op is not some(:previous(_)) or not reach.includes_first_tick()
  }

  claim no_output_reads_a_gap(block, links)

  prove every output in block.input_count..block.ports.size {
    every route: List<Link> { not reads_a_gap(block, links, output, route) }
  } by {
    if is_route(links, output, route) { routes.no_route_is_missed(links, reached, output, route) }
  }
}

// The block's clocks have to agree. This reports each `pre` whose first value may be needed.
pub fn check_history(
  program: Program,
  block: Block,
  callees: Map<Size, Summary>,
  edit found: List<Problem>,
) {
  claim found.size >= old found.size
  claim if found.size == old found.size { no_output_reads_a_gap(block, links_in(block, callees)) }

  var seeds = condition_seeds(block, callees)
  for output in block.input_count..block.ports.size {
    invariant every done in block.input_count..output { seeds.has(seed(done, :every_tick, done)) }

    seeds.push(seed(output, :every_tick, output))
  }

  links = links_in(block, callees)
  reached = needs.spread(links, seeds)
  for id, reach in reached {
    if block.nodes[id].op is :previous(_) and reach.includes_first_tick() {
      found.push(explain(program, block, id, reach))
    }
  }

  prove if found.size == old found.size { no_output_reads_a_gap(block, links) } by {
    no_gap_is_reached(block, links, reached)
  }
}

pub fn summarize(block: Block, callees: Map<Size, Summary>) -> Summary {
  links = links_in(block, callees)
  var outputs = List<List<Link>>()
  for output in block.input_count..block.ports.size {
    start = Seed { node: output, reach: Reach { passage: needs.unchanged, sink: output } }
    outputs.push(needs.spread(links, [start]).filter_map((operand, reach) => {
      if operand < block.input_count { Link { operand, passage: reach.passage } } else { none }
    }))
  }

  reached = needs.spread(links, condition_seeds(block, callees))
  conditions = List<Need?>.filled_by(block.input_count, input => reached.get(input)?.passage.least)
  Summary { outputs, conditions }
}
