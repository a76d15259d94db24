// Every feedback cycle has to pass through a delay.
import ./flow { Route, end_of, has_no_instant_cycle, is_instant, is_output, op_at, start_of }
import ./loops
import ./network { Block, NodeId, Program }
import ./problems { Label, Problem }

// For each output of a block, the inputs whose values it takes on the same tick. The conditions of
// its clock aren't listed for that alone, since a caller's merge reads those itself.
pub type Feedthrough = List<List<NodeId>>

// Whether `needs` leaves out no input that an output takes on the same tick.
pub spec fn lists_every_need(program: Program, block: Block, needs: Feedthrough) -> Bool {
  every route: Route {
    if is_instant(program, block, route)
        and is_output(block, start_of(route))
        and end_of(route) < block.input_count {
      needs.get(start_of(route) - block.input_count) is some(inputs) and inputs.has(end_of(route))
    }
  }
}

pub spec fn are_true(program: Program, callees: Map<Size, Feedthrough>) -> Bool {
  every id, needs in callees {
    program.blocks.get(id) is some(block) and lists_every_need(program, block, needs)
  }
}

// Whether `reads` has each node that an instant route can go to next from `id`.
spec fn has_every_hop(program: Program, block: Block, id: NodeId, reads: [NodeId]) -> Bool {
  every route: Route {
    if route is :step(before, to) | :through(before, _, to)
        and end_of(before) == id
        and is_instant(program, block, route) {
      reads.has(to)
    }
  }
}

spec fn has_all_hops(program: Program, block: Block, reads: [List<NodeId>]) -> Bool {
  reads.size == block.nodes.size
    and every id in 0..reads.size { has_every_hop(program, block, id, reads[id]) }
}

proof fn routes_descend(
  program: Program,
  block: Block,
  reads: [List<NodeId>],
  ranks: [u32],
  route: Route,
) {
  require has_all_hops(program, block, reads) and loops.is_ranked(reads, ranks)
  require is_instant(program, block, route)
  claim route is :at(_)
    or (ranks.get(start_of(route)) is some(first)
      and ranks.get(end_of(route)) is some(last)
      and last < first)

  if route is :step(before, to) | :through(before, _, to) {
    routes_descend(program, block, reads, ranks, before)
  }
}

proof fn routes_stay_reached(
  program: Program,
  block: Block,
  reads: [List<NodeId>],
  reached: [NodeId],
  route: Route,
) {
  require has_all_hops(program, block, reads) and loops.is_closed(reads, reached)
  require is_instant(program, block, route) and reached.has(start_of(route))
  claim reached.has(end_of(route))

  if route is :step(before, to) | :through(before, _, to) {
    routes_stay_reached(program, block, reads, reached, before)
  }
}

// The nodes that a node needs on the same tick. It also needs the conditions of its clock, but a
// value can only get back to one of those through a merge, which reads that condition itself.
fn instant_reads(
  program: Program,
  block: Block,
  id: NodeId,
  callees: Map<Size, Feedthrough>,
) -> List<NodeId> {
  proved require are_true(program, callees)
  claim has_every_hop(program, block, id, result)

  match block.nodes[id].op {
    :previous(_) | :last(_, none) => []
    :last(_, some(start)) => [start]
    :result(source, output) => {
      call = block.call_at(source)
      callees[call.block][output].map(input => call.arguments[input])
    }
    else => block.nodes[id].op.operands()
  }
}

// `path` begins and ends at a signal.
fn explain(program: Program, block: Block, path: [Int]) -> Problem {
  var labels = List<Label>(), reader = path[0], through = "", span = block.nodes[path[0]].span
  for id in path {
    node = block.nodes[id]

    // If several arms define the signal, this finds the equation that's on the cycle.
    if labels.is_empty() and node.op is :defined(_) { span = node.span }
    if node.op is :result(source, _) {
      through.add(", through `{program.blocks[block.call_at(source).block].name.text}`")
    } else if node.op is :mention(signal) {
      text = "`{block.signals[reader].name}` needs `{block.signals[signal].name}`{through}"
      labels.push(Label { span: node.span, text })
      reader = signal
      through.clear()
    }
  }

  Problem {
    kind: :feedback,
    span,
    message: "`{block.signals[path[0]].name}` needs its own value on the same tick",
    labels,
    help: "delay one step of the cycle with `pre`",
  }
}

// The inputs that a node takes on the same tick.
fn inputs_read(
  program: Program,
  block: Block,
  reads: [List<NodeId>],
  node: NodeId,
) -> List<NodeId> {
  proved require has_all_hops(program, block, reads)
  claim every route: Route {
    if is_instant(program, block, route)
        and start_of(route) == node
        and end_of(route) < block.input_count {
      result.has(end_of(route))
    }
  }

  reached = loops.reached_from(reads, node)
  prove every route: Route {
    if is_instant(program, block, route) and start_of(route) == node { reached.has(end_of(route)) }
  } by {
    routes_stay_reached(program, block, reads, reached, route)
  }

  reached.filter(id => id < block.input_count).sorted()
}

// Returns none if it finds a problem.
pub fn check_feedback(
  program: Program,
  block: Block,
  callees: Map<Size, Feedthrough>,
  edit found: List<Problem>,
) -> Feedthrough? {
  proved require are_true(program, callees)
  claim if result is some(needs) {
    has_no_instant_cycle(program, block) and lists_every_need(program, block, needs)
  }

  claim (result is none) == (found.size > old found.size)
  claim found.size >= old found.size

  reads = List.filled_by(block.nodes.size, id => instant_reads(program, block, id, callees))
  prove has_all_hops(program, block, reads)
  paths = loops.find_loops(reads)
  for path in paths { found.push(explain(program, block, path)) }
  if not paths.is_empty() { return none }

  prove every ranks: List<u32> {
    if loops.is_ranked(reads, ranks) { has_no_instant_cycle(program, block) }
  } by {
    prove every route: Route {
      if is_instant(program, block, route) and start_of(route) == end_of(route) { route is :at(_) }
    } by {
      routes_descend(program, block, reads, ranks, route)
    }
  }

  List.filled_by(block.ports.size - block.input_count, output => {
    inputs_read(program, block, reads, block.input_count + output)
  })
}
